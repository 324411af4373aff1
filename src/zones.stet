// The stored zones. Other modules can change them only through the methods here.
part proofs/zones

import server/store
import ./grants { Access }
import ./names { Name }
import ./nodes { Node }
import ./policies { Policy }
import ./protocol { Kind, Rcode, Record, target_of }
import ./updates { Change, Condition, Refusal, Update }

// The SOA's refresh, retry and expire times, in seconds. Only a secondary server would use them.
const transfer_timers: [u32; 3] = [7_200, 3_600, 1_209_600]

// So that one client can't use up the memory that all of them share.
const max_zone_size = 8 << 20

// A narrow key can't grow a zone beyond this, which leaves the rest for those who look after it.
const max_narrow_size = 7 << 20

// What the config says of a zone's SOA record. `ttl` is also how long a resolver may remember that
// a record is absent.
pub data Authority { primary: Name, contact: Name, ttl: u32 }

// `size` is the total `footprint` of the zone's nodes.
pub data Zone { authority: Authority, serial: u32, size: Int }

fn footprint(name: Name, node: Node) -> Int {
  claim result == weight(name, node)

  if node.is_empty() { 0 } else { Text(name).size + node.size() }
}

// A zone is known by its apex, which is the name at its top. A node's key is its zone's apex and
// its own name, and a name with no records has no row.
pub type Zones {
  pub readonly zones: store.Table<Name, Zone> = store.Table(),
  pub readonly nodes: store.Table<(Name, Name), Node> = store.Table(),
}

pub Zones is store.Tables

pub fn Zones.new() -> Zones { Zones {} }

pub fn Zones.zone(self, apex: Name) -> Zone {
  @zones.get(apex) else panic("each zone in the config is created at startup")
}

pub fn Zones.node(self, apex: Name, name: Name) -> Node {
  claim if @nodes.row((apex, name)) is some(row) {
    identical(result, row)
  } else {
    result.sets.size == 0
  }

  @nodes.get((apex, name)) else Node()
}

// Whether there are records at this name or below it, which is what makes it exist for a query.
pub fn Zones.has_names_within(self, apex: Name, name: Name) -> Bool {
  @nodes.all().under(apex).from((apex, name)).limit(1).keys().any(key => key.1.is_within(name))
}

pub fn Zones.soa(self, apex: Name) -> Record {
  Zone { authority, serial, .. } = @zone(apex)
  var value = authority.primary.to_wire() + authority.contact.to_wire()
  value.put_be32(serial)
  for timer in transfer_timers { value.put_be32(timer) }
  value.put_be32(authority.ttl)
  Record { name: apex, kind: protocol.soa, ttl: authority.ttl, value }
}

// Creates the zone if it's new, and otherwise brings its SOA record in line with the config. The
// name servers are only for a new zone, since updates may have changed them since.
pub fn Zones.configure(edit self, apex: Name, authority: Authority, name_servers: [Name]) {
  require not name_servers.is_empty()
  require not Node.of_name_servers(name_servers, authority.ttl).is_too_large()

  // A restart changes no record that an update made, and no other zone.
  claim every other: Name, name: Name {
    (other == apex and name == apex and (old self).zones.row(apex) is none)
      or identical(@nodes.row((other, name)), (old self).nodes.row((other, name)))
  }

  claim @zones.differs_only_at((old self).zones, apex)
  claim @zones.row(apex) is some(zone) and zone.authority == authority
  claim @follows_at(old self, apex)
  claim @kept_to_limits(old self)

  if @zones.get(apex) is some(zone) {
    if zone.authority != authority {
      @zones.put(apex, Zone { ..zone, authority, serial: zone.serial +% 1 })
    }

    return
  }

  node = Node.of_name_servers(name_servers, authority.ttl)
  @zones.insert(apex, Zone { authority, serial: 1, size: footprint(apex, node) })
  @nodes.put((apex, apex), node)
}

// ## Updates

// Makes all of an update's changes, or fails and makes none.
pub fn Zones.apply(edit self, update: Update, policy: Policy, key: Name?) {
  // A refused update leaves every zone exactly as it was.
  claim if fails { identical(self, old self) }

  // An update is refused only for a failed precondition, or a result that would break a rule.
  claim if fails refusal { (old self).has_grounds(update, policy, key, refusal.rcode) }

  claim if succeeds { @results_from(old self, update) }
  claim @kept_to_limits(old self)

  // No update takes away a zone's last working name server.
  claim if (old self).is_reachable(update.apex, policy) { @is_reachable(update.apex, policy) }

  // A narrow key never grows a zone beyond 7 MiB.
  claim if policy.access.is_narrow(key, update.apex) {
    @leaves_room_for_others(old self, update.apex)
  }

  apex = update.apex
  for condition in update.conditions {
    if @objection(apex, condition) is some(refusal) { fail refusal }
  }

  changed = @changed_nodes(apex, update.changes)
  if changed.is_empty() { return }

  zone = @zone(apex)
  size = @checked_size(apex, changed, zone.size)
  if size > max(zone.size, max_narrow_size) and policy.access.is_narrow(key, apex) {
    fail Refusal.zone_too_large
  }

  if not @has_working_server(apex, changed, policy) and @has_working_server(apex, Map(), policy) {
    fail Refusal.no_working_name_server
  }

  @put_nodes(apex, changed)
  @zones.put(apex, Zone { ..zone, serial: zone.serial +% 1, size })
  prove every name, node in changed {
    is_left(@node(apex, name), update.changes, name, (old self).node(apex, name))
  } by {
    equal_node_is_left(node, @node(apex, name), update.changes, name, (old self).node(apex, name))
  }
}

// Returns the size that the zone would have with these nodes, or fails if they'd break a rule.
fn Zones.checked_size(self, apex: Name, changed: Map<Name, Node>, size_now: Int) -> Int {
  claim succeeds == @permits(apex, changed, size_now)
  claim if succeeds { result == size_now + @growth(apex, changed) }
  claim if fails refusal { refusal.rcode == :refused }

  var size = size_now
  for name, node in changed {
    if not node.keeps_alias_alone() { fail Refusal.alias_not_alone }
    if name == apex and not node.has(protocol.ns) { fail Refusal.no_name_server }
    if node.is_too_large() { fail Refusal.name_too_large }
    size += footprint(name, node) - footprint(name, @node(apex, name))
  }

  if size > max_zone_size { fail Refusal.zone_too_large }
  size
}

// Whether the zone would have a name server that works, with these nodes in place of its own.
fn Zones.has_working_server(self, apex: Name, changed: Map<Name, Node>, policy: Policy) -> Bool {
  claim result == @is_reachable_with(apex, changed, policy)

  (changed.get(apex) else @node(apex, apex)).records(apex, protocol.ns).any(server => {
    host = target_of(server)
    if host == names.root { return false }
    if not host.is_within(apex) { return true }
    node = changed.get(host) else @node(apex, host)
    node.has(protocol.a) or node.has(protocol.aaaa) or policy.is_in_inner_zone(host)
  })
}

fn Zones.put_nodes(edit self, apex: Name, changed: Map<Name, Node>) {
  claim every name: Name {
    row = @nodes.row((apex, name))
    match changed.get(name) {
      some(node) => if node.is_empty() { row is none } else { identical(row, some(node)) }
      none => identical(row, (old self).nodes.row((apex, name)))
    }
  }

  claim every other: Name, name: Name {
    other == apex or identical(@nodes.row((other, name)), (old self).nodes.row((other, name)))
  }

  for name, node in changed {
    if node.is_empty() { @nodes.remove((apex, name)) } else { @nodes.put((apex, name), node) }
  }
}

// Returns none if the condition holds.
fn Zones.objection(self, apex: Name, condition: Condition) -> Refusal? {
  claim (result is none) == @meets(apex, condition)
  claim if result is some(refusal) { refusal.rcode == rcode_if_unmet(condition) }

  match condition {
    :name_in_use(name) if @node(apex, name).is_empty() => :name_missing
    :name_unused(name) if not @node(apex, name).is_empty() => :name_present
    :set_exists(name, kind) if @values(apex, name, kind).is_empty() => :set_missing
    :set_absent(name, kind) if not @values(apex, name, kind).is_empty() => :set_present
    :set_equals(name, kind, values) if @values(apex, name, kind) != values => :set_differs
    else => none
  }
}

fn Zones.values(self, apex: Name, name: Name, kind: Kind) -> Set<List<u8>> {
  if name == apex and kind == protocol.soa { return Set.of([@soa(apex).value]) }
  @node(apex, name).sets.get(kind)?.values else Set()
}

// Returns the names that an update's changes would alter, with what they'd leave at each.
pub fn Zones.preview(self, update: Update) -> Map<Name, Node> {
  claim every name: Name, kind: Kind {
    (result.get(name) else @node(update.apex, name)).has(kind) == @would_have(update, name, kind)
  }

  changed = @changed_nodes(update.apex, update.changes)
  prove every name: Name, kind: Kind {
    (changed.get(name) else @node(update.apex, name)).has(kind) == @would_have(update, name, kind)
  } by {
    left_node_has(changed.get(name) else @node(update.apex, name), self, update, name, kind)
  }

  changed
}

// Returns what the changes would leave at each name that would end up different.
fn Zones.changed_nodes(self, apex: Name, changes: [Change]) -> Map<Name, Node> {
  claim @would_change(apex, changes, result)

  var drafts = Map<Name, Node>()
  for at, change in changes {
    invariant every name: Name {
      is_left(drafts.get(name) else @node(apex, name), changes[..at], name, @node(apex, name))
    }

    spec before = drafts
    drafts.get_or_insert_by(change.name, () => @node(apex, change.name)).apply(change.action)
    prove every name: Name {
      is_left(drafts.get(name) else @node(apex, name), changes[..at + 1], name, @node(apex, name))
    } by {
      one_more_change(
        drafts.get(name) else @node(apex, name),
        before.get(name) else @node(apex, name),
        changes,
        at,
        name,
        @node(apex, name),
      )
    }
  }

  prove every name: Name {
    is_left(drafts.get(name) else @node(apex, name), changes, name, @node(apex, name))
  }

  prove every name, node in drafts {
    if node == @node(apex, name) { is_left(@node(apex, name), changes, name, @node(apex, name)) }
  } by {
    equal_node_is_left(node, @node(apex, name), changes, name, @node(apex, name))
  }

  drafts.retain((name, node) => node != @node(apex, name))
  drafts
}

// ## The words that the claims use

// All that NOERROR promises.
pub spec fn Zones.results_from(self, was: Zones, update: Update) -> Bool {
  apex = update.apex

  // Each name has just the records and TTLs that the changes, taken in order, leave it.
  made_changes = every name: Name {
    is_left(@node(apex, name), update.changes, name, was.node(apex, name))
  }

  // No other zone changes.
  left_others = @zones.differs_only_at(was.zones, apex) and every other: Name, name: Name {
    other == apex or identical(@nodes.row((other, name)), was.nodes.row((other, name)))
  }

  // The serial advances by one if any name's records changed. The rest of the SOA record stays.
  kept_count = if was.zones.row(apex) is some(before) {
    @zones.row(apex) is some(after)
      and after.authority == before.authority
      and after.serial
        == if @has_same_records(was, apex) { before.serial } else { before.serial +% 1 }
  } else {
    true
  }

  was.meets_all(update)
    and made_changes
    and left_others
    and kept_count
    and @is_permitted_after(was, update)
}

// Whether the zone has a name server that works, by the rule in NOTES.md.
pub spec fn Zones.is_reachable(self, apex: Name, policy: Policy) -> Bool {
  @is_reachable_with(apex, Map(), policy)
}

spec fn Zones.is_reachable_with(
  self,
  apex: Name,
  changed: Map<Name, Node>,
  policy: Policy,
) -> Bool {
  any server in (changed.get(apex) else @node(apex, apex)).records(apex, protocol.ns) {
    host = target_of(server)
    node = changed.get(host) else @node(apex, host)
    is_elsewhere = not host.is_within(apex)
      or any inner in policy.inner_zones { host.is_within(inner) }
    host != names.root and (node.has(protocol.a) or node.has(protocol.aaaa) or is_elsewhere)
  }
}

pub spec fn Zones.leaves_room_for_others(self, was: Zones, apex: Name) -> Bool {
  before = was.zones.row(apex) else return true
  @zones.row(apex) is some(after) and after.size <= max(before.size, 7 * 1024 * 1024)
}

spec fn Zones.holds(self, apex: Name, name: Name, kind: Kind, value: List<u8>) -> Bool {
  @nodes.row((apex, name)) is some(node) and node.holds(kind, value)
}

// Whether a record would be there after an update's changes, if nothing refused them.
pub spec fn Zones.would_hold(
  self,
  update: Update,
  name: Name,
  kind: Kind,
  value: List<u8>,
) -> Bool {
  leave(update.changes, name, kind, value, @node(update.apex, name).holds(kind, value))
}

pub spec fn Zones.would_have(self, update: Update, name: Name, kind: Kind) -> Bool {
  opaque
  any value: List<u8> { @would_hold(update, name, kind, value) }
}

pub spec fn Zones.ttl_after(self, update: Update, name: Name, kind: Kind) -> u32? {
  leave_ttl(update.changes, name, kind, @node(update.apex, name).ttl(kind))
}

pub spec fn Zones.has_same_set(self, other: Zones, apex: Name, name: Name, kind: Kind) -> Bool {
  (node, other_node) = (@node(apex, name), other.node(apex, name))
  has_records = every value: List<u8> { node.holds(kind, value) == other_node.holds(kind, value) }
  has_records and (not node.has(kind) or node.ttl(kind) == other_node.ttl(kind))
}

spec fn Zones.has_same_records(self, other: Zones, apex: Name) -> Bool {
  every name: Name { @node(apex, name) == other.node(apex, name) }
}

// Whether `node` has just the records and TTLs that these changes leave at a name that had `was`.
spec fn is_left(node: Node, changes: [Change], name: Name, was: Node) -> Bool {
  opaque
  has_records = every kind: Kind, value: List<u8> {
    node.holds(kind, value) == leave(changes, name, kind, value, was.holds(kind, value))
  }

  has_ttls = every kind: Kind {
    if node.has(kind) {
      node.ttl(kind) == leave_ttl(changes, name, kind, was.ttl(kind))
    }
  }

  has_records and has_ttls
}

// What any change at all may do to a zone. Its serial advances by one if its records or its SOA
// changed, and otherwise stays. It's never removed, and it begins with a name server.
pub spec fn Zones.follows_at(self, was: Zones, apex: Name) -> Bool {
  after = @zones.row(apex) else return was.zones.row(apex) is none
  before = was.zones.row(apex) else return after.serial == 1 and @node(apex, apex).has(protocol.ns)
  is_same = after.authority == before.authority and @has_same_records(was, apex)
  after.serial == if is_same { before.serial } else { before.serial +% 1 }
}

// Whether each name that has changed is within the size limits, with all of its sets.
pub spec fn Zones.kept_to_limits(self, was: Zones) -> Bool {
  every apex: Name, name: Name {
    row = @nodes.row((apex, name))
    row is not some(node) or node.fits() or identical(row, was.nodes.row((apex, name)))
  }
}

pub spec fn Zones.is_untouched_at(self, was: Zones, apex: Name) -> Bool {
  identical(@zones.row(apex), was.zones.row(apex)) and every name: Name {
    identical(@nodes.row((apex, name)), was.nodes.row((apex, name)))
  }
}

// Whether a record is there after these changes, given whether it was before.
spec fn leave(changes: [Change], name: Name, kind: Kind, value: List<u8>, was_there: Bool) -> Bool {
  last = changes.last() else return was_there
  so_far = leave(changes[..changes.size - 1], name, kind, value, was_there)
  if last.name == name { last.action.leaves(kind, value, so_far) } else { so_far }
}

// The TTL of a set that's there after these changes, given the one that it had before.
spec fn leave_ttl(changes: [Change], name: Name, kind: Kind, ttl: u32?) -> u32? {
  last = changes.last() else return ttl
  so_far = leave_ttl(changes[..changes.size - 1], name, kind, ttl)
  if last.name == name { last.action.leaves_ttl(kind, so_far) } else { so_far }
}

spec fn Zones.has_set(self, apex: Name, name: Name, kind: Kind) -> Bool {
  (name == apex and kind == protocol.soa) or @node(apex, name).sets.has(kind)
}

// What each precondition means (RFC 2136, section 2.4).
spec fn Zones.meets(self, apex: Name, condition: Condition) -> Bool {
  match condition {
    :name_in_use(name) => @node(apex, name).sets.size > 0
    :name_unused(name) => @node(apex, name).sets.size == 0
    :set_exists(name, kind) => @has_set(apex, name, kind)
    :set_absent(name, kind) => not @has_set(apex, name, kind)
    :set_equals(name, kind, values) => every value: List<u8> {
      values.has(value)
        == if name == apex and kind == protocol.soa {
          value == @soa(apex).value
        } else {
          @holds(apex, name, kind, value)
        }
    }
  }
}

// The answer to a precondition that doesn't hold (RFC 2136, section 3.2.5).
spec fn rcode_if_unmet(condition: Condition) -> Rcode {
  match condition {
    :name_in_use(_) => :no_such_name
    :name_unused(_) => :name_exists
    :set_exists(_, _) | :set_equals(_, _, _) => :no_such_set
    :set_absent(_, _) => :set_exists
  }
}

// Whether an update has earned this error. It's that of the first precondition that fails, or if
// they all hold, it's REFUSED for a result that isn't permitted.
pub spec fn Zones.has_grounds(
  self,
  update: Update,
  policy: Policy,
  key: Name?,
  rcode: Rcode,
) -> Bool {
  opaque
  apex = update.apex
  fails_a_condition = any at, condition in update.conditions {
    not @meets(apex, condition)
      and rcode == rcode_if_unmet(condition)
      and every i in 0..at { @meets(apex, update.conditions[i]) }
  }

  breaks_a_rule = any changed: Map<Name, Node> {
    @would_change(apex, update.changes, changed)
      and changed.size > 0
      and @zones.row(apex) is some(zone)
      and (not @permits(apex, changed, zone.size)
        or (policy.access.is_narrow(key, apex)
          and @growth(apex, changed) > 0
          and zone.size + @growth(apex, changed) > 7 * 1024 * 1024)
        or (@is_reachable(apex, policy) and not @is_reachable_with(apex, changed, policy)))
  }

  fails_a_condition or (@meets_all(update) and rcode == :refused and breaks_a_rule)
}

spec fn Zones.meets_all(self, update: Update) -> Bool {
  every condition in update.conditions { @meets(update.apex, condition) }
}

// Whether the update kept to the rules and the limits, and the zone's size followed its records.
spec fn Zones.is_permitted_after(self, was: Zones, update: Update) -> Bool {
  apex = update.apex
  before = was.zones.row(apex) else return true
  after = @zones.row(apex) else return false
  any changed: Map<Name, Node> {
    was.would_change(apex, update.changes, changed)
      and (changed.size == 0 or was.permits(apex, changed, before.size))
      and after.size == before.size + was.growth(apex, changed)
  }
}

// Whether `changed` has what the changes leave at just the names where they make a difference.
spec fn Zones.would_change(self, apex: Name, changes: [Change], changed: Map<Name, Node>) -> Bool {
  all_differ = every name, node in changed { node != @node(apex, name) }
  all_differ and every name: Name {
    is_left(changed.get(name) else @node(apex, name), changes, name, @node(apex, name))
  }
}

// The rules and limits of NOTES.md, for a zone of this size.
spec fn Zones.permits(self, apex: Name, changed: Map<Name, Node>, size: Int) -> Bool {
  opaque
  each_is_allowed = every name, node in changed {
    not node.shares_an_alias() and (name != apex or node.has(protocol.ns)) and node.fits()
  }

  each_is_allowed and size + @growth(apex, changed) <= 8 * 1024 * 1024
}

spec fn Zones.growth(self, apex: Name, changed: Map<Name, Node>) -> Int {
  changed.entry_list()
    .sum(entry => weight(entry.key, entry.value) - weight(entry.key, @node(apex, entry.key)))
}

spec fn weight(name: Name, node: Node) -> Int {
  if node.sets.size == 0 { 0 } else { Text(name).size + node.weight() }
}
