// What a list has yet to look at, best first.
part proofs/leads

import ./blocks { slot_count }
import ./words { Sign, Word, exact, scaled }
import ./model/atlas { Atlas }
import ./model/marks { Marks, rank_at }

// The parts from `first` up to `end`, which are children of one piece. `level` is that piece's, and
// `away` is how far its center is from the node that was asked about.
pub data Siblings { first: Size, end: Size, level: u8, away: Int, piece: ProofOnly<Int> }

// One mark, or else all of the marks in some siblings. `rank` is that of the best of them.
pub data Lead<W: Word> { rank: W.Rank, siblings: Siblings? = none }

// The marks that the siblings hold, and the place and the sign that they're ranked by.
pub spec data Question { all: Marks, from: Int, sign: Int }

pub type Leads<W: Word> { heap: Heap<Lead<W>>, pub readonly asked: ProofOnly<Question> }
  claim is_heap(@heap.items(), is_better)
  claim every lead in @heap.items() { lead.is_right(@asked) }

pub fn Leads.new(asked: ProofOnly<Question>) -> Leads<W> {
  claim result.asked == asked and every position: Int { result.count_of(position) == 0 }

  Leads { heap: Heap(), asked }
}

pub fn Leads.add(edit self, lead: Lead<W>) {
  proved require lead.is_right(@asked)
  claim @weight() == (old self).weight() + lead.weight(@asked.all.atlas)
  claim every position: Int {
    @count_of(position) == (old self).count_of(position) + Int(lead.has(@asked.all, position))
  }

  @heap.push(lead, is_better)
}

pub fn Leads.take_best(edit self) -> Lead<W>? {
  spec model = (old @asked).all.atlas
  claim if result is some(lead) {
    lead.is_right(@asked) and (old self).weight() == @weight() + lead.weight(model)
  }

  claim every position: Int {
    if result is some(lead) {
      (old self).count_of(position) == @count_of(position) + Int(lead.has(@asked.all, position))
        and ((old self).count_of(position) == 0 or exact<W>(lead.rank) <= @asked.rank(position))
    } else {
      (old self).count_of(position) == 0
    }
  }

  lead = try @heap.pop(is_better)
  proof { (old self).has_none_better(lead) }
  lead
}

fn is_better<W: Word>(lead: Lead<W>, other: Lead<W>) -> Bool { lead.rank < other.rank }
