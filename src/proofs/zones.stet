// Lemmas for the claims in zones.stet.
part of zones

proof fn one_more_change(
  node: Node,
  before: Node,
  changes: [Change],
  at: Int,
  name: Name,
  was: Node,
) {
  require 0 <= at < changes.size and is_left(before, changes[..at], name, was)
  require if changes[at].name == name {
    node.follows(before, changes[at].action)
  } else {
    identical(node, before)
  }

  claim is_left(node, changes[..at + 1], name, was)
}

proof fn equal_node_is_left(node: Node, same: Node, changes: [Change], name: Name, was: Node) {
  require is_left(node, changes, name, was)
  claim if node == same { is_left(same, changes, name, was) }

  if node == same {
    prove every kind: Kind, value: List<u8> { node.holds(kind, value) == same.holds(kind, value) }
  }
}

// Whether no change edits this set, or deletes everything at its name.
pub spec fn spares(changes: [Change], name: Name, kind: Kind) -> Bool {
  every change in changes {
    change.name != name or (change.action.kind() is some(edited) and edited != kind)
  }
}

pub proof fn unedited_set_stays(was: Zones, after: Zones, update: Update, name: Name, kind: Kind) {
  require after.results_from(was, update) and spares(update.changes, name, kind)
  claim after.has_same_set(was, update.apex, name, kind)

  spared_set_is_left(
    after.node(update.apex, name),
    update.changes,
    name,
    was.node(update.apex, name),
    kind,
  )
}

proof fn spared_set_is_left(node: Node, changes: [Change], name: Name, was: Node, kind: Kind) {
  require is_left(node, changes, name, was) and spares(changes, name, kind)
  claim every value: List<u8> { node.holds(kind, value) == was.holds(kind, value) }
  claim if node.has(kind) { node.ttl(kind) == was.ttl(kind) }
}

proof fn left_node_has(node: Node, was: Zones, update: Update, name: Name, kind: Kind) {
  require is_left(node, update.changes, name, was.node(update.apex, name))
  claim node.has(kind) == was.would_have(update, name, kind)

  prove every value: List<u8> {
    node.holds(kind, value) == was.would_hold(update, name, kind, value)
  }

  if node.sets.get(kind) is some(set) { prove node.holds(kind, set.values.keys()[0]) }
}
