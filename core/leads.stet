// What a list has yet to look at, best first.
import ./words { Word }

// The parts from `first` up to `end`, which are children of one piece. `level` is that piece's, and
// `away` is how far its center is from the node that was asked about.
pub data Siblings { first: Size, end: Size, level: u8, away: Int }

// One mark, or else all of the marks in some siblings. `rank` is that of the best of them.
pub data Lead<W: Word> { rank: W.Rank, siblings: Siblings? = none }

pub type Leads<W: Word> { heap: Heap<Lead<W>> }

pub fn Leads.new() -> Leads<W> { Leads { heap: Heap() } }

pub fn Leads.add(edit self, lead: Lead<W>) { @heap.push(lead, is_better) }

pub fn Leads.take_best(edit self) -> Lead<W>? { @heap.pop(is_better) }

fn is_better<W: Word>(lead: Lead<W>, other: Lead<W>) -> Bool { lead.rank < other.rank }
