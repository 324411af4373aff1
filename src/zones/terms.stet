// The words that the claims about zones use. They restate the rules apart from the code, so that
// one slip can't change both.
part of zones

// ## What changes leave

// Whether a record is there after these changes, given whether it was before.
spec fn leave(changes: [Change], name: Name, kind: Kind, value: List<u8>, was_there: Bool) -> Bool {
  last = changes.last() else return was_there
  so_far = leave(changes[..changes.size - 1], name, kind, value, was_there)
  if last.name == name { last.action.leaves(kind, value, so_far) } else { so_far }
}

// The TTL of a set that's there after these changes, given the one that it had before.
spec fn leave_ttl(changes: [Change], name: Name, kind: Kind, ttl: u32?) -> u32? {
  last = changes.last() else return ttl
  so_far = leave_ttl(changes[..changes.size - 1], name, kind, ttl)
  if last.name == name { last.action.leaves_ttl(kind, so_far) } else { so_far }
}

// Whether `node` has just the records and TTLs that these changes leave at a name that had `was`.
spec fn is_left(node: Node, changes: [Change], name: Name, was: Node) -> Bool {
  opaque
  has_records = every kind: Kind, value: List<u8> {
    node.holds(kind, value) == leave(changes, name, kind, value, was.holds(kind, value))
  }

  has_ttls = every kind: Kind {
    if node.has(kind) {
      node.ttl(kind) == leave_ttl(changes, name, kind, was.ttl(kind))
    }
  }

  has_records and has_ttls
}

// Whether `changed` has what the changes leave at just the names where they make a difference.
spec fn Zones.would_change(self, apex: Name, changes: [Change], changed: Map<Name, Node>) -> Bool {
  all_differ = every name, node in changed { node != @node(apex, name) }
  all_differ and every name: Name {
    is_left(changed.get(name) else @node(apex, name), changes, name, @node(apex, name))
  }
}

// Whether a record would be there after an update's changes, if nothing refused them.
pub spec fn Zones.would_hold(
  self,
  update: Update,
  name: Name,
  kind: Kind,
  value: List<u8>,
) -> Bool {
  leave(update.changes, name, kind, value, @node(update.apex, name).holds(kind, value))
}

pub spec fn Zones.would_have(self, update: Update, name: Name, kind: Kind) -> Bool {
  opaque
  any value: List<u8> { @would_hold(update, name, kind, value) }
}

pub spec fn Zones.ttl_after(self, update: Update, name: Name, kind: Kind) -> u32? {
  leave_ttl(update.changes, name, kind, @node(update.apex, name).ttl(kind))
}

// ## Preconditions

// What each precondition means (RFC 2136, section 2.4).
spec fn Zones.meets(self, apex: Name, condition: Condition) -> Bool {
  match condition {
    :name_in_use(name) => @node(apex, name).sets.size > 0
    :name_unused(name) => @node(apex, name).sets.size == 0
    :set_exists(name, kind) => @has_set(apex, name, kind)
    :set_absent(name, kind) => not @has_set(apex, name, kind)
    :set_equals(name, kind, values) => every value: List<u8> {
      values.has(value)
        == if name == apex and kind == protocol.soa {
          value == @soa(apex).value
        } else {
          @holds(apex, name, kind, value)
        }
    }
  }
}

spec fn Zones.meets_all(self, update: Update) -> Bool {
  every condition in update.conditions { @meets(update.apex, condition) }
}

spec fn Zones.has_set(self, apex: Name, name: Name, kind: Kind) -> Bool {
  (name == apex and kind == protocol.soa) or @node(apex, name).sets.has(kind)
}

spec fn Zones.holds(self, apex: Name, name: Name, kind: Kind, value: List<u8>) -> Bool {
  @nodes.row((apex, name)) is some(node) and node.holds(kind, value)
}

// The answer to a precondition that doesn't hold (RFC 2136, section 3.2.5).
spec fn rcode_if_unmet(condition: Condition) -> Rcode {
  match condition {
    :name_in_use(_) => :no_such_name
    :name_unused(_) => :name_exists
    :set_exists(_, _) | :set_equals(_, _, _) => :no_such_set
    :set_absent(_, _) => :set_exists
  }
}

// ## The rules on an update's result

// All of the rules and limits that NOTES.md puts on an update's result, for a zone of this size.
spec fn Zones.permits(
  self,
  apex: Name,
  changed: Map<Name, Node>,
  size: Int,
  policy: Policy,
  key: Name?,
) -> Bool {
  opaque
  each_is_allowed = every name, node in changed {
    not node.shares_an_alias() and (name != apex or node.has(protocol.ns)) and node.fits()
  }

  growth = @growth(apex, changed)
  mebibytes = if growth > 0 and policy.access.is_narrow(key, apex) { 7 } else { 8 }
  keeps_a_server =
    @would_have_working_server(apex, changed, policy) or not @has_working_server(apex, policy)
  each_is_allowed and size + growth <= mebibytes * 1024 * 1024 and keeps_a_server
}

spec fn Zones.growth(self, apex: Name, changed: Map<Name, Node>) -> Int {
  changed.entry_list()
    .sum(entry => weight(entry.key, entry.value) - weight(entry.key, @node(apex, entry.key)))
}

spec fn weight(name: Name, node: Node) -> Int {
  if node.sets.size == 0 { 0 } else { Text(name).size + node.weight() }
}

// Whether a name server works, given what the zone holds at its host's name.
spec fn server_works(host: Name, node: Node, apex: Name, policy: Policy) -> Bool {
  is_elsewhere = not host.is_within(apex)
    or any inner in policy.inner_zones { host.is_within(inner) }
  host != names.root and (node.has(protocol.a) or node.has(protocol.aaaa) or is_elsewhere)
}

pub spec fn Zones.has_working_server(self, apex: Name, policy: Policy) -> Bool {
  any server in @node(apex, apex).records(apex, protocol.ns) {
    host = target_of(server)
    server_works(host, @node(apex, host), apex, policy)
  }
}

// Whether it would have one with these nodes in place of its own.
spec fn Zones.would_have_working_server(
  self,
  apex: Name,
  changed: Map<Name, Node>,
  policy: Policy,
) -> Bool {
  any server in (changed.get(apex) else @node(apex, apex)).records(apex, protocol.ns) {
    host = target_of(server)
    server_works(host, changed.get(host) else @node(apex, host), apex, policy)
  }
}

pub spec fn Zones.leaves_room_for_others(self, was: Zones, apex: Name) -> Bool {
  before = was.zones.row(apex) else return true
  @zones.row(apex) is some(after) and after.size <= max(before.size, 7 * 1024 * 1024)
}

// ## What a verdict means

// What NOERROR promises, along with `kept_the_rules`.
pub spec fn Zones.results_from(self, was: Zones, update: Update) -> Bool {
  apex = update.apex

  // Each name has just the records and TTLs that the changes, taken in order, leave it.
  made_changes = every name: Name {
    is_left(@node(apex, name), update.changes, name, was.node(apex, name))
  }

  // No other zone changes.
  left_others = @zones.differs_only_at(was.zones, apex) and every other: Name, name: Name {
    other == apex or identical(@nodes.row((other, name)), was.nodes.row((other, name)))
  }

  // The serial advances by one if any name's records changed. The rest of the SOA record stays.
  kept_count = if was.zones.row(apex) is some(before) {
    @zones.row(apex) is some(after)
      and after.authority == before.authority
      and after.serial
        == if @has_same_records(was, apex) { before.serial } else { before.serial +% 1 }
  } else {
    true
  }

  was.meets_all(update) and made_changes and left_others and kept_count
}

// Whether the update kept to the rules and the limits, and the zone's size followed its records.
pub spec fn Zones.kept_the_rules(
  self,
  was: Zones,
  update: Update,
  policy: Policy,
  key: Name?,
) -> Bool {
  apex = update.apex
  before = was.zones.row(apex) else return true
  after = @zones.row(apex) else return false
  any changed: Map<Name, Node> {
    was.would_change(apex, update.changes, changed)
      and (changed.size == 0 or was.permits(apex, changed, before.size, policy, key))
      and after.size == before.size + was.growth(apex, changed)
  }
}

// Whether an update has earned this error. It's that of the first precondition that fails, or if
// they all hold, it's REFUSED for a result that isn't permitted.
pub spec fn Zones.has_grounds(
  self,
  update: Update,
  policy: Policy,
  key: Name?,
  rcode: Rcode,
) -> Bool {
  opaque
  apex = update.apex
  fails_a_condition = any at, condition in update.conditions {
    not @meets(apex, condition)
      and rcode == rcode_if_unmet(condition)
      and every i in 0..at { @meets(apex, update.conditions[i]) }
  }

  breaks_a_rule = any changed: Map<Name, Node> {
    @would_change(apex, update.changes, changed)
      and changed.size > 0
      and @zones.row(apex) is some(zone)
      and not @permits(apex, changed, zone.size, policy, key)
  }

  fails_a_condition or (@meets_all(update) and rcode == :refused and breaks_a_rule)
}

// ## Before and after any change

// What any change at all may do to a zone. Its serial advances by one if its records or its SOA
// changed, and otherwise stays. It's never removed, and it begins with a name server.
pub spec fn Zones.follows_at(self, was: Zones, apex: Name) -> Bool {
  after = @zones.row(apex) else return was.zones.row(apex) is none
  before = was.zones.row(apex) else return after.serial == 1 and @node(apex, apex).has(protocol.ns)
  is_same = after.authority == before.authority and @has_same_records(was, apex)
  after.serial == if is_same { before.serial } else { before.serial +% 1 }
}

// Whether each name that has changed is within the size limits, with all of its sets.
pub spec fn Zones.kept_to_limits(self, was: Zones) -> Bool {
  every apex: Name, name: Name {
    row = @nodes.row((apex, name))
    row is not some(node) or node.fits() or identical(row, was.nodes.row((apex, name)))
  }
}

pub spec fn Zones.is_untouched_at(self, was: Zones, apex: Name) -> Bool {
  identical(@zones.row(apex), was.zones.row(apex)) and every name: Name {
    identical(@nodes.row((apex, name)), was.nodes.row((apex, name)))
  }
}

spec fn Zones.has_same_records(self, other: Zones, apex: Name) -> Bool {
  every name: Name { @node(apex, name) == other.node(apex, name) }
}

pub spec fn Zones.has_same_set(self, other: Zones, apex: Name, name: Name, kind: Kind) -> Bool {
  (node, other_node) = (@node(apex, name), other.node(apex, name))
  has_records = every value: List<u8> { node.holds(kind, value) == other_node.holds(kind, value) }
  has_records and (not node.has(kind) or node.ttl(kind) == other_node.ttl(kind))
}
