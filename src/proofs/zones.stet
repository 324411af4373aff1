// Lemmas for the claims in zones.stet.
part of zones

proof fn one_more_change(
  node: Node,
  before: Node,
  changes: [Change],
  at: Int,
  name: Name,
  was: Node,
) {
  require 0 <= at < changes.size and is_left(before, changes[..at], name, was)
  require if changes[at].name == name {
    node.follows(before, changes[at].action)
  } else {
    identical(node, before)
  }

  claim is_left(node, changes[..at + 1], name, was)
}

proof fn equal_node_is_left(node: Node, same: Node, changes: [Change], name: Name, was: Node) {
  require is_left(node, changes, name, was)
  claim if node == same { is_left(same, changes, name, was) }

  if node == same {
    prove every kind: Kind, value: List<u8> { node.holds(kind, value) == same.holds(kind, value) }
  }
}

// Whether no change edits this set, or deletes everything at its name.
pub spec fn spares(changes: [Change], name: Name, kind: Kind) -> Bool {
  every change in changes {
    change.name != name or (change.action.kind() is some(edited) and edited != kind)
  }
}

// Whatever a key's update holds, each set that the key wasn't granted keeps its records and its
// TTL.
pub proof fn leaves_the_rest(
  access: Access,
  key: Name,
  update: Update,
  was: Zones,
  after: Zones,
  name: Name,
  kind: Kind,
) {
  require access.permits(key, update.changes) and after.results_from(was, update)
  require not access.lets(key, name, kind)
  claim after.has_same_set(was, update.apex, name, kind)

  unedited_set_stays(was, after, update, name, kind)
}

pub proof fn unedited_set_stays(was: Zones, after: Zones, update: Update, name: Name, kind: Kind) {
  require after.results_from(was, update) and spares(update.changes, name, kind)
  claim after.has_same_set(was, update.apex, name, kind)

  spared_set_is_left(
    after.node(update.apex, name),
    update.changes,
    name,
    was.node(update.apex, name),
    kind,
  )
}

proof fn spared_set_is_left(node: Node, changes: [Change], name: Name, was: Node, kind: Kind) {
  require is_left(node, changes, name, was) and spares(changes, name, kind)
  claim every value: List<u8> { node.holds(kind, value) == was.holds(kind, value) }
  claim if node.has(kind) { node.ttl(kind) == was.ttl(kind) }
}

proof fn left_node_has(node: Node, was: Zones, update: Update, name: Name, kind: Kind) {
  require is_left(node, update.changes, name, was.node(update.apex, name))
  claim node.has(kind) == was.would_have(update, name, kind)

  if node.sets.get(kind) is some(set) { prove node.holds(kind, set.values.keys()[0]) }
}

// An update that's accepted would leave no alias beside another kind of record.
pub proof fn accepted_alias_is_alone(
  was: Zones,
  after: Zones,
  update: Update,
  policy: Policy,
  key: Name?,
  name: Name,
  kind: Kind,
) {
  require after.kept_the_rules(was, update, policy, key) and was.zones.row(update.apex) is not none
  require was.node(update.apex, name).keeps_alias_alone() and kind != protocol.cname
  claim not (was.would_have(update, name, protocol.cname) and was.would_have(update, name, kind))

  prove every node: Node {
    if is_left(node, update.changes, name, was.node(update.apex, name))
        and not node.shares_an_alias() {
      not (was.would_have(update, name, protocol.cname) and was.would_have(update, name, kind))
    }
  }
}

// Deleting sets at the end of an update takes just those from what its first changes leave.
pub proof fn deleted_sets_go(
  was: Zones,
  after: Zones,
  update: Update,
  whole: Update,
  name: Name,
  kind: Kind,
  value: List<u8>,
) {
  size = update.changes.size

  require after.results_from(was, whole) and whole.apex == update.apex
  require whole.changes.size >= size and whole.changes[..size] == update.changes
  require every change in whole.changes[size..] { change.action is :delete_set(_) }

  node = after.node(update.apex, name)
  claim node.holds(kind, value)
    == (was.would_hold(update, name, kind, value)
      and not whole.changes[size..].has(Change { name, action: :delete_set(kind) }))
  claim if node.has(kind) { node.ttl(kind) == was.ttl_after(update, name, kind) }

  before = was.node(update.apex, name)
  leave_deletions(
    whole.changes,
    size,
    name,
    kind,
    value,
    before.holds(kind, value),
    before.ttl(kind),
  )
}

proof fn leave_deletions(
  changes: [Change],
  size: Int,
  name: Name,
  kind: Kind,
  value: List<u8>,
  was_there: Bool,
  ttl: u32?,
) {
  require 0 <= size <= changes.size
  require every change in changes[size..] { change.action is :delete_set(_) }
  claim leave(changes, name, kind, value, was_there)
    == (leave(changes[..size], name, kind, value, was_there)
      and not changes[size..].has(Change { name, action: :delete_set(kind) }))
  claim leave_ttl(changes, name, kind, ttl) == leave_ttl(changes[..size], name, kind, ttl)

  if size < changes.size {
    leave_deletions(changes[..changes.size - 1], size, name, kind, value, was_there, ttl)
  }
}
