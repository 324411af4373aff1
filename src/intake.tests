import ./client { address, encode, entry, named, note, parsed, update_of }
import ./protocol { a, soa, txt }
import ./samples { add, delete, delete_name, delete_set }

const www = Name("test.a.www.")

fn admit_from(caller: Str, message: [u8]) -> Update {
  request = parsed(message) else fail Refusal.malformed
  admit(samples.config(), addr.parse(caller) else panic("not an address"), request, message)
}

fn admitted(message: [u8]) -> Update { admit_from("10.1.0.1", message) }

fn one_of_everything() -> Update {
  Update {
    apex: named("a.test"),
    conditions: [
      :name_in_use(www),
      :name_unused(named("new.a.test")),
      :set_exists(www, a),
      :set_absent(www, txt),
      :set_equals(www, a, Set.of([address("a.test", 1).value, address("a.test", 2).value])),
    ],
    changes: [
      delete(address("www.a.test", 1)),
      add(note("a.test", "Hello")),
      delete_set("www.a.test", a),
      delete_name("old.a.test"),
    ],
  }
}

test "every kind of condition and change is read" {
  expect admitted(encode(one_of_everything())) == one_of_everything()
}

test "only the zone's own networks may update it" {
  message = update_of("a.test", [], [])
  for caller in ["10.1.0.0", "10.1.255.255", "::ffff:10.1.0.1", "2001:db8::1"] {
    expect admit_from(caller, message).changes.is_empty()
  }

  for caller in ["10.0.255.255", "10.2.0.0", "127.0.0.1", "::a01:1", "2001:db9::1"] {
    expect admit_from(caller, message) fails :not_allowed
  }

  expect admitted(update_of("b.test", [], [])) fails :not_allowed
}

test "an update has to name a zone's apex, in the class IN, with the kind SOA" {
  expect admitted(update_of(each("c.test", "www.a.test"), [], [])) fails :unknown_zone

  var message = update_of("a.test", [], [])
  message[23] = 3
  expect admitted(message) fails :unknown_zone
  message[21] = 1
  expect admitted(message) fails :malformed
}

test "an update can't test or change a name in another zone" {
  name = named(each("b.test", "test", "aa.test", "inner.a.test", "www.inner.a.test"))
  outside = entry(name, any_kind, class_any)
  expect admitted(update_of("a.test", [outside], [])) fails :outside_zone
  expect admitted(update_of("a.test", [], [outside])) fails :outside_zone
}

test "a condition has no TTL, and has a value only in the class IN" {
  for condition in [
    entry(www, a, class_any, ttl: 1),
    entry(www, a, class_any, value: [1, 2, 3, 4]),
    entry(www, a, class_none, value: [1, 2, 3, 4]),
    entry(www, a, class_internet),
    entry(www, any_kind, class_internet),
    entry(www, 252, class_any),
    entry(www, a, 3),
  ] {
    expect admitted(update_of("a.test", [condition], [])) fails :malformed
  }
}

test "a change's class, TTL and value have to agree" {
  for change in [
    entry(www, a, class_internet, 1 << 31, [1, 2, 3, 4]),
    entry(www, a, class_internet, 60, [1, 2, 3]),
    entry(www, any_kind, class_internet),
    entry(www, protocol.opt, class_internet),
    entry(www, a, class_none, 1, [1, 2, 3, 4]),
    entry(www, any_kind, class_none),
    entry(www, a, class_any, ttl: 1),
    entry(www, a, class_any, value: [1, 2, 3, 4]),
    entry(www, 252, class_any),
    entry(www, a, 3, 60, [1, 2, 3, 4]),
  ] {
    expect admitted(update_of("a.test", [], [change])) fails :malformed
  }
}

test "an update can't touch an SOA or a DNAME record" {
  expect admitted(
    update_of("a.test", [], [entry(named("a.test"), soa, class_any)])
  ) fails :soa_is_fixed
  expect admitted(
    update_of("a.test", [], [entry(www, 39, class_internet, 60, [0])])
  ) fails :dname_unsupported
}

test "a damaged update is refused, or stays inside its zone" (damage: List<(u8, u8)>) {
  var message = encode(one_of_everything())
  for (at, byte) in damage.first_items(3) { message[Int(at) % message.size] = byte }
  update = admitted(message) catch _ { return }
  expect update.changes.all(change => change.name.is_within(named("a.test")))
}
