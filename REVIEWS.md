# Reviews

## 2027-01-08, at fb3ae93
**No bug found.** All of this was tried from another project that had added the package.

- Compared every question with a newly written full walk, on 25,000 trees of up to 150,000 nodes.
  They had 14 shapes and 12 kinds of length, including all 0, all equal, and either side of the
  32-bit limit. Marks went from few to all to none, often just after the last answer was unmarked.
  Rounds had repeated and overlapping stops. Also checked that the listed centers halve their
  pieces, and that a tree with one link moved is refused just when it has come apart.
- Timed all 168 pairs of shape and length with a million nodes, all marked. The worst mean times
  were about 0.5 s to build, 110 µs for a count from ten stops, and 120 ms from 100,000 stops.
- Tried paths of 2^25 and 2^25 + 1 nodes, other shapes of up to 33 million, a path as long as the
  largest Int, the least and greatest bounds, an empty tree, and one stop repeated a million times.
- Tried unknown stops, changing a copy of a tree, asking from several cores at once, and a list's
  test that asks the tree a question or fails.
- Ran slow/importing.sh, and released six more programs that each use only a few of the calls.

### For the owner to decide
1. **Is a mark that several stops reach counted once?** This is the open question in NOTES.md. On
   the ticket's tree, the round 1, 3 has a count of 1 within 3, since both stops reach only node 2.
   If "the total" meant the sum of the stops' counts, it would be 2. I read SPEC.md as the program
   does.
2. **Do users need to prove that their own code never panics?** As README.md warns, a user's
   `claim never panics` isn't proved if it covers `mark`, `unmark`, `nearest`, `farthest` or
   `nearest_to_round`, and their release fails. I saw that for all five. For `mark` and `unmark`,
   the refusal took about six minutes. None of those calls panicked when run.
