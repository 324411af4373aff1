import ./client { name_server, named }
import ./protocol { a, any_kind, ns, soa }
import ./samples

fn ask(zones: Zones, name: Str, kind: Kind, class: u16 = 1) -> Reply {
  answer(samples.config(), zones, Question { name: named(name), kind, class, bytes: [] })
}

fn answered(answers: List<Record>) -> Reply { Reply { is_authoritative: true, answers } }

fn nothing(zones: Zones, rcode: protocol.Rcode) -> Reply {
  Reply { rcode, is_authoritative: true, authority: [zones.soa(named("a.test"))] }
}

test "a new zone has its SOA record and its name servers" {
  zones = samples.new_zones()
  expect ask(zones, "a.test", soa) == answered([zones.soa(named("a.test"))])
  expect ask(zones, "a.test", each(ns, any_kind)) == answered([name_server("a.test", "ns.test")])
}

test "a missing name is told from a missing kind of record" {
  zones = samples.new_zones()
  expect ask(zones, "a.test", a) == nothing(zones, :no_error)
  expect ask(zones, "www.a.test", each(a, soa)) == nothing(zones, :no_such_name)
}

test "the innermost zone answers" {
  zones = samples.new_zones()
  expect ask(zones, "www.inner.a.test", a).authority == [zones.soa(named("inner.a.test"))]
}

test "other zones and classes are refused, and transfers aren't implemented" {
  zones = samples.new_zones()
  expect ask(zones, each("test", "c.test", "aa.test"), a) == Reply { rcode: :refused }
  expect ask(zones, "a.test", ns, class: 3) == Reply { rcode: :refused }
  expect ask(zones, "a.test", each(251, 252)) == Reply { rcode: :not_implemented }
}
