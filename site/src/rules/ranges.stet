// Claims count and filter over `range_list`, which is only a spec and can't run. Code does the same
// over this, so that the prover sees that the two lists are one.
pub fn numbers_in(from: Int, to: Int) -> List<Int> {
  require from <= to
  claim result == range_list(from, to)

  List.filled_by(to - from, at => from + at)
}
