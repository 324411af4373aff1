// Tests an update's preconditions, and makes its changes.
part of zones

// Makes all of an update's changes, or fails and makes none.
pub fn Zones.apply(edit self, update: Update, policy: Policy, key: Name?) {
  // A refused update leaves every zone exactly as it was.
  claim if fails { identical(self, old self) }

  // An update is refused only for a failed precondition, or a result that would break a rule.
  claim if fails refusal { (old self).has_grounds(update, policy, key, refusal.rcode) }

  claim if succeeds { @results_from(old self, update) }
  claim if succeeds { @kept_the_rules(old self, update, policy, key) }
  claim @kept_to_limits(old self)

  // No update takes away a zone's last working name server.
  claim if (old self).has_working_server(update.apex, policy) {
    @has_working_server(update.apex, policy)
  }

  // A narrow key never grows a zone beyond 7 MiB.
  claim if policy.access.is_narrow(key, update.apex) {
    @leaves_room_for_others(old self, update.apex)
  }

  apex = update.apex
  for condition in update.conditions {
    if @condition_failure(apex, condition) is some(refusal) { fail refusal }
  }

  changed = @changed_nodes(apex, update.changes)
  if changed.is_empty() { return }

  zone = @zone(apex)
  size = @check_result(apex, changed, zone.size, policy, key)
  @put_nodes(apex, changed)
  @zones.put(apex, Zone { ..zone, serial: zone.serial +% 1, size })
  prove every name, node in changed {
    is_left(@node(apex, name), update.changes, name, (old self).node(apex, name))
  } by {
    equal_node_is_left(node, @node(apex, name), update.changes, name, (old self).node(apex, name))
  }
}

// Returns none if the condition holds.
fn Zones.condition_failure(self, apex: Name, condition: Condition) -> Refusal? {
  claim (result is none) == @meets(apex, condition)
  claim if result is some(refusal) { refusal.rcode == rcode_if_unmet(condition) }

  match condition {
    :name_in_use(name) if @node(apex, name).is_empty() => :name_missing
    :name_unused(name) if not @node(apex, name).is_empty() => :name_present
    :set_exists(name, kind) if @values(apex, name, kind).is_empty() => :set_missing
    :set_absent(name, kind) if not @values(apex, name, kind).is_empty() => :set_present
    :set_equals(name, kind, values) if @values(apex, name, kind) != values => :set_differs
    else => none
  }
}

fn Zones.values(self, apex: Name, name: Name, kind: Kind) -> Set<List<u8>> {
  if name == apex and kind == protocol.soa { return Set.of([@soa(apex).value]) }
  @node(apex, name).sets.get(kind)?.values else Set()
}

// Returns the names that an update's changes would alter, with what they'd leave at each.
pub fn Zones.preview(self, update: Update) -> Map<Name, Node> {
  claim every name: Name, kind: Kind {
    (result.get(name) else @node(update.apex, name)).has(kind) == @would_have(update, name, kind)
  }

  changed = @changed_nodes(update.apex, update.changes)
  prove every name: Name, kind: Kind {
    (changed.get(name) else @node(update.apex, name)).has(kind) == @would_have(update, name, kind)
  } by {
    left_node_has(changed.get(name) else @node(update.apex, name), self, update, name, kind)
  }

  changed
}

// Returns what the changes would leave at each name that would end up different.
fn Zones.changed_nodes(self, apex: Name, changes: [Change]) -> Map<Name, Node> {
  claim @would_change(apex, changes, result)

  var drafts = Map<Name, Node>()
  for at, change in changes {
    invariant every name: Name {
      is_left(drafts.get(name) else @node(apex, name), changes[..at], name, @node(apex, name))
    }

    spec before = drafts
    drafts.get_or_insert_by(change.name, () => @node(apex, change.name)).apply(change.action)
    prove every name: Name {
      is_left(drafts.get(name) else @node(apex, name), changes[..at + 1], name, @node(apex, name))
    } by {
      one_more_change(
        drafts.get(name) else @node(apex, name),
        before.get(name) else @node(apex, name),
        changes,
        at,
        name,
        @node(apex, name),
      )
    }
  }

  prove every name: Name {
    is_left(drafts.get(name) else @node(apex, name), changes, name, @node(apex, name))
  }

  prove every name, node in drafts {
    if node == @node(apex, name) { is_left(@node(apex, name), changes, name, @node(apex, name)) }
  } by {
    equal_node_is_left(node, @node(apex, name), changes, name, @node(apex, name))
  }

  drafts.retain((name, node) => node != @node(apex, name))
  drafts
}

fn Zones.put_nodes(edit self, apex: Name, changed: Map<Name, Node>) {
  claim every name: Name {
    row = @nodes.row((apex, name))
    match changed.get(name) {
      some(node) => if node.is_empty() { row is none } else { identical(row, some(node)) }
      none => identical(row, (old self).nodes.row((apex, name)))
    }
  }

  claim every other: Name, name: Name {
    other == apex or identical(@nodes.row((other, name)), (old self).nodes.row((other, name)))
  }

  for name, node in changed {
    if node.is_empty() { @nodes.remove((apex, name)) } else { @nodes.put((apex, name), node) }
  }
}
