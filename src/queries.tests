import ./client { address, alias, name_server, named, note, parsed, query, receive, with_edns }
import ./protocol { a, any_kind, cname, ds, ns, soa, txt }
import ./replies
import ./samples { zones_with }
import ./updates { Update }

fn ask(zones: Zones, name: Str, kind: Kind, class: u16 = 1, transport: Transport = :udp) -> Reply {
  answer(samples.config(), zones, Question { name: named(name), kind, class, bytes: [] }, transport)
}

fn answered(answers: List<Record>) -> Reply { Reply { is_authoritative: true, answers } }

fn nothing(zones: Zones, rcode: protocol.Rcode) -> Reply {
  Reply { rcode, is_authoritative: true, authority: [zones.soa(named("a.test"))] }
}

test "a new zone has its SOA record and its name servers" {
  zones = samples.new_zones()
  expect ask(zones, "a.test", soa) == answered([zones.soa(named("a.test"))])
  expect ask(zones, "a.test", each(ns, any_kind)) == answered([name_server("a.test", "ns.test")])
}

test "a missing name is told from a missing kind of record" {
  zones = samples.new_zones()
  expect ask(zones, "a.test", a) == nothing(zones, :no_error)
  expect ask(zones, "www.a.test", each(a, soa)) == nothing(zones, :no_such_name)
}

test "a malformed CAA value that's already stored is still served, as its set grows" {
  stored = Record { name: named("a.test"), kind: 257, ttl: 60, value: [0, 0] }
  added = Record { ..stored, value: [0, 1, 'i'] }
  var zones = zones_with([stored])
  zones.apply(Update { apex: stored.name, changes: [samples.add(added)] }, samples.policy(), none)
  expect ask(zones, "a.test", 257) == answered([stored, added])
}

test "the innermost zone answers" {
  zones = samples.new_zones()
  expect ask(zones, "www.inner.a.test", a).authority == [zones.soa(named("inner.a.test"))]
}

test "other zones and classes are refused, and transfers aren't implemented" {
  zones = samples.new_zones()
  expect ask(zones, each("test", "c.test", "aa.test"), a) == Reply { rcode: :refused }
  expect ask(zones, "a.test", ns, class: 3) == Reply { rcode: :refused }
  expect ask(zones, "a.test", each(251, 252)) == Reply { rcode: :not_implemented }
}

test "a name with only names below it exists" {
  zones = zones_with([address("host.lab.a.test", 1), address("lab-2.a.test", 2)])
  expect ask(zones, "lab.a.test", each(a, any_kind)) == nothing(zones, :no_error)
  expect ask(zones, each("la.a.test", "x.lab.a.test"), a) == nothing(zones, :no_such_name)
}

test "a name between two of the server's zones exists" {
  zones = samples.new_zones()
  expect ask(zones, "down.a.test", a) == nothing(zones, :no_error)
  expect ask(zones, "x.down.a.test", a) == nothing(zones, :no_such_name)
}

test "aliases are followed inside the zone" {
  chain = [alias("ftp.a.test", "web.a.test"), alias("web.a.test", "www.a.test")]
  www = address("www.a.test", 1)
  zones = zones_with([chain[0], chain[1], www])
  expect ask(zones, "ftp.a.test", a) == answered([chain[0], chain[1], www])
  expect ask(zones, "ftp.a.test", each(cname, any_kind)) == answered([chain[0]])
  expect ask(zones, "ftp.a.test", txt) == Reply { ..nothing(zones, :no_error), answers: chain }

  broken = zones_with(chain)
  expect ask(broken, "ftp.a.test", a) == Reply { ..nothing(broken, :no_such_name), answers: chain }
}

test "an alias is the whole answer if it loops, leaves the zone or is delegated" {
  www = alias("www.a.test", each("www.a.test", "b.test", "inner.a.test", "c.test", "x.sub.a.test"))
  zones = zones_with([www, name_server("sub.a.test", "ns.test")])
  expect ask(zones, "www.a.test", a) == answered([www])
}

test "a long chain of aliases is cut off" {
  chain = List.filled_by(20, i => alias("{i}.a.test", "{i + 1}.a.test"))
  expect ask(zones_with(chain), "0.a.test", a) == answered(chain[..16])
}

test "a wildcard stands in only for names that don't exist, below its own parent" {
  zones = zones_with([
    address("*.a.test", 1),
    note("host.lab.a.test", "x"),
    alias("*.apps.a.test", "www.a.test"),
    note("x.*.empty.a.test", "x"),
  ])
  expect ask(zones, "x.y.a.test", a) == answered([address("x.y.a.test", 1)])
  expect ask(zones, "x.y.a.test", txt) == nothing(zones, :no_error)
  expect ask(zones, each("a.test", "lab.a.test", "host.lab.a.test", "y.empty.a.test"), a)
    == nothing(zones, :no_error)
  expect ask(zones, each("x.lab.a.test", "x.*.a.test"), a) == nothing(zones, :no_such_name)
  expect ask(zones, "shop.apps.a.test", a)
    == answered([alias("shop.apps.a.test", "www.a.test"), address("www.a.test", 1)])
}

test "a delegated name gets a referral, with its servers' addresses" {
  (server, glue) = (name_server("sub.a.test", "ns.sub.a.test"), address("ns.sub.a.test", 1))
  signer = Record { ..note("sub.a.test", "digest"), kind: ds }
  zones = zones_with([server, glue, signer])
  expect ask(zones, each("sub.a.test", "ns.sub.a.test", "x.y.sub.a.test"), each(a, ns))
    == Reply { authority: [server], additional: [glue] }
  expect ask(zones, "sub.a.test", ds) == answered([signer])
}

test "a referral leaves out addresses that an inner zone has since hidden" {
  server = name_server("sub.a.test", "ns.inner.a.test")
  zones = zones_with([server, address("ns.inner.a.test", 1)])
  expect ask(zones, "sub.a.test", a) == Reply { authority: [server] }
}

test "a referral stops gathering addresses only once they can't fit in any reply" {
  servers = List.filled_by(4, i => name_server("sub.a.test", "{i}.a.test"))
  glue = List.filled_by(512, i => address("{i % 4}.a.test", u8(i / 4)))
  expect ask(zones_with(servers + glue[..256]), "sub.a.test", a).additional.size == 256

  reply = ask(zones_with(servers + glue), "sub.a.test", a)
  expect reply == Reply { is_truncated: true }
  request = parsed(with_edns(query("sub.a.test", a), 65_535)) else panic("a bad request")
  expect receive(replies.write(request, reply, :udp)).is_truncated
}

test "by TCP, a referral has as many addresses as fit in 65,535 bytes" {
  servers = List.filled_by(24, i => name_server("sub.a.test", "{i}.a.test"))
  glue = List.filled_by(4_800, i => address("{i / 200}.a.test", u8(i % 200)))
  expect ask(zones_with(servers + glue[..4_000]), "sub.a.test", a, transport: :tcp).additional
    == glue[..4_000]

  reply = ask(zones_with(servers + glue), "sub.a.test", a, transport: :tcp)
  expect reply == Reply { is_truncated: true }
  request = parsed(query("sub.a.test", a)) else panic("a bad request")
  expect receive(replies.write(request, reply, :tcp)).is_truncated
}

// The root's name takes one byte, so its addresses are smaller than any others.
test "a referral with the smallest addresses leaves none out" {
  var config = samples.config(), zones = Zones()
  zone = config.zones[named("a.test")]
  config.zones[names.root] = zone
  zones.configure(names.root, zone.authority, zone.name_servers)

  servers = [".", "x", "y"].map(host => name_server("sub", host))
  glue = List.filled_by(237, i => address(".", u8(i)))
    + List.filled_by(20, i => address("x", u8(i)))
    + [address("y", 1)]
  update = Update { apex: names.root, changes: (servers + glue).map(record => samples.add(record)) }
  zones.apply(update, zone.policy, none)

  request = parsed(with_edns(query("sub", a), 4_096)) else panic("a bad request")
  reply = receive(replies.write(request, answer(config, zones, request.question, :udp), :udp))
  expect not reply.is_truncated and reply.additional.size == glue.size
}
