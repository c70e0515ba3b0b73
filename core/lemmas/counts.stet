// Facts about which counts a cell covers.
part of counts

proof fn next_covering_skips_none(cell: Size) {
  require cell < 1 << 48
  claim next_covering(cell) > cell
  claim first_covered(next_covering(cell)) <= first_covered(cell)
  claim every between in cell + 1..next_covering(cell) { first_covered(between) > cell }
}

proof fn aligned_cell(at: Size, level: Int) {
  require 0 <= level < 57, at % (2 << level) == 0, at + (1 << level) <= 1 << 56
  claim first_covered(at + (1 << level) - 1) == at
}
