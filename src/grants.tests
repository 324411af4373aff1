import ./client { address, named, note }
import ./protocol { a, any_kind, txt }
import ./samples { add, delete, delete_name, delete_set }

const access = Access {
  grants: [
    Grant { key: Name("certbot."), name: Name("test.a.acme."), kinds: [txt, any_kind] },
    Grant { key: Name("certbot."), name: Name("test.a.www."), kinds: [a] },
    Grant { key: Name("deploy."), name: Name("test.a.") },
  ],
  allow_unsigned: false,
}

fn check_as(key: Str, changes: [Change]) { access.check(named(key), changes) }

test "a grant covers its name and those below it, for its types" {
  check_as("certbot", [
    add(note("acme.a.test", "x")),
    delete(note("y.x.ACME.a.test", "x")),
    delete_set("*.acme.a.test", txt),
    add(address("www.a.test", 1)),
  ])
  check_as("deploy", [delete_name("a.test"), add(address("acme.a.test", 1))])
}

test "the first change that isn't covered is the one that's reported" {
  for change in [
    add(note("a.test", "x")),
    add(note("acme2.a.test", "x")),
    add(note("xacme.a.test", "x")),
    add(note("acme.x.a.test", "x")),
    Change { ..add(note("a.test", "x")), name: named("a.test").child("acme.x") },
    add(note("www.a.test", "x")),
    add(address("acme.a.test", 1)),
    delete(address("acme.a.test", 1)),
    delete_set("acme.a.test", a),
    delete_name("acme.a.test"),
  ] {
    check_as("certbot", [add(note("acme.a.test", "x")), change, delete_name("a.test")]) catch e {
      expect e.first == change
      continue
    }

    panic("a change wasn't refused")
  }
}

test "even an update with no changes needs a grant" {
  check_as("certbot", [])
  expect check_as("other", []) fails NotGranted { first: none }
  expect access.check(none, []) fails NotGranted { first: none }
}

test "allowing unsigned updates gives no key anything more" {
  relaxed = Access { ..access, allow_unsigned: true }
  changes = [delete_name("www.a.test")]
  relaxed.check(none, changes)
  expect access.check(none, changes) fails NotGranted { .. }
  expect relaxed.check(named(each("certbot", "other")), changes) fails NotGranted { .. }
}
