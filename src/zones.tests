import server/saved_state
import ./client { address, alias, filler, name_server, named, note }
import ./grants { Grant }
import ./protocol { a, cname, ns, txt }
import ./samples { add, delete, delete_name, delete_set, zones_with }
import ./state { State }

const apex = Name("test.a.")

fn Zones.run(edit self, update: Update) { @apply(update, samples.policy(), none) }

fn Zones.change(edit self, changes: List<Change>) { @run(Update { apex, changes }) }

fn Zones.serial(self) -> u32 { @zone(apex).serial }

fn Zones.at(self, name: Str, kind: protocol.Kind) -> List<Record> {
  @node(apex, named(name)).records(named(name), kind)
}

fn Zones.is_same_as(self, other: Zones) -> Bool {
  @zones.all().to_list() == other.zones.all().to_list()
    and @nodes.all().to_list() == other.nodes.all().to_list()
}

test "an update's changes are made in order, and advance the serial once" {
  var zones = samples.new_zones()
  zones.change([
    add(address("www.a.test", 1)),
    delete_set("www.a.test", a),
    add(address("www.a.test", 2)),
    add(note("a.test", "hello")),
  ])
  expect zones.at("www.a.test", a) == [address("www.a.test", 2)]
  expect zones.at("a.test", txt) == [note("a.test", "hello")]
  expect zones.serial() == 2 and zones.zone(named("b.test")).serial == 1
}

test "an update that leaves the records as they were leaves the serial too" {
  (first, second) = (address("www.a.test", 1), address("www.a.test", 2))
  before = zones_with([first, second])
  no_changes: List<List<Change>> = [
    [],
    [add(first)],
    [delete(address("www.a.test", 3)), delete_name("old.a.test")],
    [delete_name("www.a.test"), add(second), add(first)],
    [add(note("new.a.test", "x")), delete_set("new.a.test", txt)],
    [add(Record { ..first, ttl: 5 }), add(second)],
  ]
  for changes in no_changes {
    var zones = copy before
    zones.change(changes)
    expect zones.is_same_as(before)
  }
}

test "a new TTL is a change, and the serial wraps around" {
  var zones = zones_with([address("www.a.test", 1)])
  zones.zones.put(apex, Zone { ..zones.zone(apex), serial: 0xffff_ffff })
  zones.change([add(Record { ..address("www.a.test", 1), ttl: 5 })])
  expect zones.serial() == 0
}

test "an update that would break a rule makes none of its changes" {
  before = zones_with([address("www.a.test", 1), alias("ftp.a.test", "www.a.test")])
  for (change, refusal) in [
    (add(alias("www.a.test", "b.test")), Refusal.alias_not_alone),
    (add(note("ftp.a.test", "x")), Refusal.alias_not_alone),
    (add(alias("a.test", "b.test")), Refusal.alias_not_alone),
    (delete(name_server("a.test", "ns.test")), Refusal.no_name_server),
    (delete_set("a.test", ns), Refusal.no_name_server),
    (delete_name("a.test"), Refusal.no_name_server),
  ] {
    var zones = copy before
    expect zones.change([add(note("new.a.test", "x")), change]) fails e and e == refusal
    expect zones.is_same_as(before)
  }
}

test "the rules are about the result, so one update can swap an alias or every name server" {
  var zones = zones_with([address("www.a.test", 1)])
  zones.change([add(alias("www.a.test", "b.test")), delete_set("www.a.test", a)])
  expect zones.at("www.a.test", cname) == [alias("www.a.test", "b.test")]

  zones.change([delete_set("a.test", ns), add(name_server("a.test", "ns2.test"))])
  expect zones.at("a.test", ns) == [name_server("a.test", "ns2.test")]
}

test "a name server works by an address at its own name, even one that's only glue" {
  host = each("a.test", "*.a.test", "ns.sub.a.test")
  var zones = zones_with([name_server("sub.a.test", "ns.sub.a.test")])
  replacement = [delete_set("a.test", ns), add(name_server("a.test", host))]
  expect zones.change(replacement + [add(address("x.{host}", 1))]) fails :no_working_name_server
  zones.change(replacement + [add(address(host, 1))])
  expect zones.change([delete_set(host, a), add(note(host, "x"))]) fails :no_working_name_server
}

test "a name goes with its last record, and a delegation may lose its last name server" {
  var zones = zones_with([name_server("sub.a.test", "ns.test")])
  zones.change([delete(name_server("sub.a.test", "ns.test"))])
  expect not zones.has_names_within(apex, named("sub.a.test"))
}

test "the config doesn't bring back a name server that an update removed" {
  var zones = zones_with([name_server("a.test", "ns2.test")])
  zones.change([delete(name_server("a.test", "ns.test"))])
  before = copy zones
  zones.configure(apex, zones.zone(apex).authority, [named("ns.test")])
  expect zones.is_same_as(before)
}

fn addresses_are(name: Str, hosts: [u8]) -> Condition {
  :set_equals(named(name), a, Set.of(hosts.map(host => address(name, host).value)))
}

test "an update goes ahead if its conditions hold, and otherwise changes nothing" {
  before = zones_with([
    address("www.a.test", 1),
    address("www.a.test", 2),
    address("host.lab.a.test", 1),
    address("*.a.test", 1),
    alias("ftp.a.test", "www.a.test"),
  ])
  (www, unknown) = (named("www.a.test"), named("unknown.a.test"))
  cases: List<(Condition, Refusal?)> = [
    (:name_in_use(www), none),
    (:name_in_use(unknown), :name_missing),
    (:name_in_use(named("lab.a.test")), :name_missing),
    (:name_unused(unknown), none),
    (:name_unused(www), :name_present),
    (:set_exists(www, a), none),
    (:set_exists(apex, protocol.soa), none),
    (:set_exists(www, txt), :set_missing),
    (:set_exists(named("ftp.a.test"), a), :set_missing),
    (:set_absent(www, txt), none),
    (:set_absent(www, a), :set_present),
    (addresses_are("www.a.test", [2, 1]), none),
    (addresses_are("www.a.test", [1]), :set_differs),
    (addresses_are("www.a.test", [1, 2, 3]), :set_differs),
    (addresses_are("unknown.a.test", [1]), :set_differs),
  ]
  for (condition, expected) in cases {
    var zones = copy before
    update = Update {
      apex,
      conditions: [:name_in_use(apex), condition],
      changes: [delete_name("www.a.test")],
    }

    if expected is some(refusal) {
      expect zones.run(update) fails e and e == refusal
      expect zones.is_same_as(before)
    } else {
      zones.run(update)
      expect zones.at("www.a.test", a).is_empty()
    }
  }
}

test "the first condition that fails gives the error, even if a change would break a rule too" {
  var zones = samples.new_zones()
  conditions: List<Condition> = [:name_unused(apex), :set_exists(apex, a)]
  changes = [delete_name("a.test")]
  expect zones.run(Update { apex, conditions, changes }) fails :name_present
  expect zones.run(Update { apex, conditions: conditions.reversed(), changes }) fails :set_missing
}

test "a condition on the SOA record holds only until the zone changes" {
  var zones = samples.new_zones()
  unchanged = Condition.set_equals(apex, protocol.soa, Set.of([zones.soa(apex).value]))
  update = Update { apex, conditions: [unchanged], changes: [add(address("www.a.test", 1))] }
  zones.run(update)
  expect zones.run(update) fails :set_differs
}

test "a set and a name have a largest size" {
  var zones = zones_with(List.filled_by(4, i => filler("big.a.test", u16(1_000 + i), 3_788)))
  expect zones.change([add(filler("other.a.test", 1_000, 3_789))]) fails :name_too_large
  expect zones.change([add(filler("big.a.test", 1_000, 0))]) fails :name_too_large
  expect zones.change([add(filler("big.a.test", 1_004, 1_173))]) fails :name_too_large
  zones.change([add(filler("big.a.test", 1_004, 1_172))])
}

test "a full zone takes a new record only in place of an old one" {
  var zones = zones_with([address("old.a.test", 1)])
  zones.zones.put(apex, Zone { ..zones.zone(apex), size: max_zone_size })
  expect zones.change([add(address("new.a.test", 1))]) fails :zone_too_large
  zones.change([add(address("new.a.test", 1)), delete_name("old.a.test")])
  expect zones.zone(apex).size == max_zone_size

  zones.change([delete_name("new.a.test")])
  expect zones.zone(apex).size == max_zone_size - "new.a.test.".size - 16
}

// A grant for the key "job", and whether it lifts the lower limit.
table Leave   | name: Str    | kinds: List<Kind>? | is_wide: Bool {
  whole       | "a.test"     | none               | true
  typed       | "a.test"     | [txt, a, ns]       | false
  below       | "www.a.test" | none               | false
  typed_below | "www.a.test" | [txt]              | false
}

test "a narrow key may grow a zone just to 7 MiB, and any other sender to 8" {
  var policy = samples.policy(), zones = zones_with([note("www.a.test", "xx")])
  leaves = [each(Leave.all), each(Leave.all)]
  policy.access.grants = [Grant { key: named("other"), name: apex }]
    + leaves.map(held => Grant { key: named("job"), name: named(held.name), kinds: held.kinds })

  key = each(none, some(named("job")))
  size = (each(7, 8) << 20) + each(-1, 0, 1)
  growth = each(-1, 0, 1)
  if size > 8 << 20 { return }
  zones.zones.put(apex, Zone { ..zones.zone(apex), size })

  changes = [delete_set("www.a.test", txt), add(note("www.a.test", "y".repeat(2 + growth)))]
  limit = if key is none or leaves.any(held => held.is_wide) { 8 << 20 } else { 7 << 20 }
  if growth > 0 and size + growth > limit {
    expect zones.apply(Update { apex, changes }, policy, key) fails :zone_too_large
  } else {
    zones.apply(Update { apex, changes }, policy, key)
    expect zones.zone(apex).size == size + growth
  }
}

// Whether the store would save an edit of the apex that didn't go through `apply`.
fn passes_rules(action: nodes.Edit) -> Bool {
  before = State { zones: samples.new_zones() }
  var after = copy before, node = before.zones.node(apex, apex)
  var tx = saved_state.fake_tx("", Moment.epoch())
  node.apply(action)
  if node.is_empty() {
    after.zones.nodes.remove((apex, apex))
  } else {
    after.zones.nodes.put((apex, apex), node)
  }

  saved_state.run_rules(before, after, edit tx)
  tx.broken_rule is none
}

test "the store's own rules refuse a shared alias, and a zone with no name server" {
  expect passes_rules(:add(txt, 60, [0]))
  expect not passes_rules(:add(cname, 60, [0]))
  expect not passes_rules(:delete_set(ns))
}
