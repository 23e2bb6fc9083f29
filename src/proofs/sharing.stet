// A lemma about adding up flows.
part of sharing

proof fn earlier_flows_are_ignored(
  draw: F64,
  parents: [Size],
  a: [F64],
  b: [F64],
  node: Int,
  first: Int,
) {
  require a.size == b.size and first >= 0
  require every i in first..a.size { identical(a[i], b[i]) }
  claim identical(
    with_outflow(draw, parents, a, node, first),
    with_outflow(draw, parents, b, node, first),
  )
  decreases parents.size - first

  if first < parents.size {
    earlier_flows_are_ignored(draw, parents, a, b, node, first + 1)
  }
}
