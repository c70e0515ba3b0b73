# Reviews

## 2027-01-08, at fb3ae93
**No bug found.** All of this was tried from another project that had added the package.

- Compared every question with a newly written full walk, on 25,000 trees of up to 150,000 nodes.
  They had 14 shapes and 12 kinds of length, including all 0, all equal, and either side of the
  32-bit limit. Marks went from few to all to none, often just after the last answer was unmarked.
  Rounds had repeated and overlapping stops. Also checked that the listed centers halve their
  pieces, and that a tree with one link moved is refused just when it has come apart.
- Timed all 168 pairs of shape and length with a million nodes, all marked. The worst mean times
  were about 0.5 s to build, 110 µs for a count from ten stops, and 120 ms from 100,000 stops.
- Tried paths of 2^25 and 2^25 + 1 nodes, other shapes of up to 33 million, a path as long as the
  largest Int, the least and greatest bounds, an empty tree, and one stop repeated a million times.
- Tried unknown stops, changing a copy of a tree, asking from several cores at once, and a list's
  test that asks the tree a question or fails.
- Ran slow/importing.sh, and released six more programs that each use only a few of the calls.

### For the owner to decide
1. **Is a mark that several stops reach counted once?** This is the open question in NOTES.md. On
   the ticket's tree, the round 1, 3 has a count of 1 within 3, since both stops reach only node 2.
   If "the total" meant the sum of the stops' counts, it would be 2. I read SPEC.md as the program
   does.
2. **Do users need to prove that their own code never panics?** As README.md warns, a user's
   `claim never panics` isn't proved if it covers `mark`, `unmark`, `nearest`, `farthest` or
   `nearest_to_round`, and their release fails. I saw that for all five. For `mark` and `unmark`,
   the refusal took about six minutes. None of those calls panicked when run.

## 2027-01-08, a second review, at 247ea7f
**No bug found.** This looked where the review above didn't, again from other projects that had
added the package.

- Compared every question with a new full walk, after every one to three changes, on over 18,000
  trees of up to 400,000 nodes. Those were shared among a plain build, a development build, one
  without AVX-512, JavaScript and WASI, with some runs on one core and under valgrind. Branches had
  sizes either side of a block's, and lengths were bunched at many scales or near the words' limits.
- Tried `Tree.new`, whose tour isn't proved, on all 390,625 lists of four links among five nodes,
  and on 12,800 lists whose sizes were at the edges of its legs, jobs and chunks. Half of those had
  links repeated, crossed, moved or looped to their own node. It accepted just the trees, and each
  node that it called unreachable was so.
- Looked for slow calls, where the last review took means, on 288 trees of a million marks. Taking
  each call's best of three runs, the slowest count from ten stops took 250 µs, or 140 µs with a short
  reach. The slowest `farthest`, just after its answer was unmarked, took about 20 µs.
- Measured memory. The most that a million nodes took was 270 MB, on 63 trees that included many
  with 64-bit words. It stayed under 100 MB through 20 million changes to one such tree with short
  links, and through 2,000 builds of a tree of 200,000 nodes. A round of a million stops took 0.35 s.
- Shared a tree among simulated tasks. Wrapped it in a library that `must only panic explicitly`,
  released that for Python, and asked it the ticket's rounds. Four threads built trees at once, and a
  million nodes needed no more stack than none: both ran in 160 KB, and neither in 128 KB.
- A list's test that changes the tree is refused by the compiler.

### For the owner to decide
The two questions above are still open. There's one more, which is minor:

3. **Should `Link` and `Mark` be usable from other languages?** A user's `export fn` that takes a
   `[Link]` or returns a `List<Mark>` is refused as `not-exportable`, though `RoundMark` is accepted.
   Copying them to and from the user's own types works. SPEC.md and README.md name no other language,
   so I don't count it as a bug.
