// Lemmas for the claims in zones.stet.
part of zones

proof fn one_more_change(
  node: Node,
  before: Node,
  changes: [Change],
  at: Int,
  name: Name,
  was: Node,
) {
  require 0 <= at < changes.size and is_left(before, changes[..at], name, was)
  require if changes[at].name == name {
    node.follows(before, changes[at].action)
  } else {
    identical(node, before)
  }

  claim is_left(node, changes[..at + 1], name, was)
}

proof fn equal_node_is_left(node: Node, same: Node, changes: [Change], name: Name, was: Node) {
  require is_left(node, changes, name, was)
  claim if node == same { is_left(same, changes, name, was) }

  if node == same {
    prove every kind: Kind, value: List<u8> { node.holds(kind, value) == same.holds(kind, value) }
  }
}
