// What an update does, who may send one, and what races and failures leave of it.
import tasks
import server/scenarios { checkpoint, power_loss, send_sigterm, set_disk_fault, start, wait }
import ../client { address, alias, deploy, name_server, named, note, with_sig0 }
import ../main { restart_with, with_server }
import ../protocol { Record, a, ns, txt }
import ../samples { add, delete, delete_set }
import ../updates { Condition }
import ./configs { Zone, keyed_config, open_a, plain_config, without_keys }
import ./steps { look_up, serial, take_www, update, update_b, verdict, verdict_as, verdict_at }

with scenarios

test "queries see a confirmed update, even after a power failure" {
  with_server(plain_config, () => {
    since = checkpoint()
    expect verdict("script", take_www(1)) == :no_error
    expect since.was_logged("update of a.test. from 127.0.0.1: applied, serial 2")
    expect look_up("WWW.a.test", a).answers == [address("www.a.test", 1)]

    power_loss()
    start([])
    expect verdict("script", take_www(2)) == :name_exists
    expect look_up("www.a.test", a).answers == [address("www.a.test", 1)]
    expect look_up("who.a.test", txt).answers == [note("who.a.test", "1")]
    expect serial() == 2 and serial("b.test") == 1
  })
}

test "a script can make its update depend on the SOA record that it read" {
  with_server(plain_config, () => {
    seen = look_up("a.test", protocol.soa).answers[0]
    unchanged = Condition.set_equals(seen.name, seen.kind, Set.of([seen.value]))
    expect verdict("script", update([add(address("www.a.test", 1))], [unchanged])) == :no_error
    expect verdict("script", update([add(address("www.a.test", 2))], [unchanged])) == :no_such_set
  })
}

test "an added record gives its set its TTL, which has to be less than 2^31" {
  (first, second) = (address("www.a.test", 1), Record { ..address("www.a.test", 2), ttl: 120 })
  with_server(plain_config, () => {
    expect verdict("script", update([add(first)])) == :no_error
    for id in 1..=2 {
      expect verdict("script", update([add(second)], id: u8(id))) == :no_error and serial() == 3
      expect look_up("www.a.test", a).answers == [Record { ..first, ttl: 120 }, second]
    }

    expect verdict("script", update([add(Record { ..first, ttl: 2_147_483_648 })])) == :format_error
    expect verdict("script", update([add(Record { ..first, ttl: 2_147_483_647 })])) == :no_error
    expect serial() == 4
  })
}

fn authorization(value: [u8]) -> Record {
  Record { name: named("b.test"), kind: 257, ttl: 60, value: copy value }
}

test "a CAA record is served only if its tag is letters and digits" {
  good = authorization(concat([[0, 5], "issue", "ca.example"]))
  with_server(keyed_config, () => {
    for bad in [authorization([0, 0]), authorization([0, 3, 0x61, 0x20, 0x62])] {
      expect verdict_as(deploy, update_b([add(bad)])) == :format_error
    }

    expect verdict_as(deploy, update_b([add(good)])) == :no_error
    expect look_up("b.test", 257).answers == [good] and serial("b.test") == 2
  })
}

test "a bad CAA value is malformed in a deletion or a precondition, but its set may be deleted" {
  bad = authorization([0, 0])
  holds_bad = Condition.set_equals(bad.name, bad.kind, Set.of([bad.value]))
  with_server(keyed_config, () => {
    expect verdict_as(deploy, update_b([delete(bad)])) == :format_error
    expect verdict_as(deploy, update_b([], [holds_bad])) == :format_error
    expect verdict_as(deploy, update_b([delete_set("b.test", bad.kind)])) == :no_error
    expect serial("b.test") == 1
  })
}

// ## Who may update

test "a stranger changes nothing, and learns nothing from a precondition" {
  with_server(plain_config, () => {
    changes = [add(address("www.b.test", 1))]
    expect verdict("stranger", update(changes, zone: "b.test")) == :refused
    expect verdict("stranger", update(changes, [:name_unused(named("b.test"))], zone: "b.test"))
      == :refused
    expect verdict("stranger", update(changes, zone: "a.test")) == :not_in_zone
    expect look_up("www.b.test", a).rcode == :no_such_name and serial("b.test") == 1
  })
}

test "each machine may update just the zones that list it" {
  listing_b = Zone { name: "b.test", allow_updates: ["10.0.0.2/32"] }
  with_server(without_keys([open_a, listing_b]), () => {
    message = update([add(address("www.b.test", 1))], zone: "b.test")
    expect verdict_at("listed", take_www(1)) == :refused
    expect verdict_at("stranger", message) == :refused
    expect serial() == 1 and serial("b.test") == 1

    expect verdict_at("listed", message) == :no_error
    expect serial("b.test") == 2
  })
}

test "an update that's signed by SIG(0) isn't applied" {
  with_server(plain_config, () => {
    expect verdict("script", with_sig0(take_www(1))) == :not_authorized
    expect serial() == 1
  })
}

// ## Races

test "when scripts race for a name, exactly one gets it" {
  with_server(plain_config, () => {
    simulate(only: [], () => {
      verdicts = tasks.map_index(3, i => verdict("script-{i}", take_www(u8(i))))
      winner = verdicts.find(:no_error) else panic("nobody won")
      expect verdicts.count(rcode => rcode == :name_exists) == 2
      expect look_up("www.a.test", a).answers == [address("www.a.test", u8(winner))]
      expect look_up("who.a.test", txt).answers == [note("who.a.test", "{winner}")]
      expect serial() == 2
    })
  })
}

test "two updates that are fine alone can't break a rule together" {
  with_server(plain_config, () => {
    expect verdict("script", update([add(name_server("a.test", "ns2.test"))])) == :no_error
    changes = [
      delete(name_server("a.test", "ns.test")),
      delete(name_server("a.test", "ns2.test")),
      add(alias("www.a.test", "b.test")),
      add(address("www.a.test", 1)),
    ]
    simulate(only: [], () => {
      verdicts = tasks.map_index(4, i => verdict("script-{i}", update([changes[i]])))
      for pair in verdicts.chunks(2) { expect pair.has(:no_error) and pair.has(:refused) }
      expect look_up("a.test", ns).answers.size == 1 and serial() == 4
    })
  })
}

// ## A failing or slow disk

test "with a full disk, an update is logged and gets no reply, and queries go on" {
  with_server(plain_config, () => {
    set_disk_fault(:full)
    since = checkpoint()
    expect verdict("script", take_www(1)) is none
    expect since.was_logged("can't save an update of a.test.")
    expect look_up("www.a.test", a).rcode == :no_such_name

    set_disk_fault(:ok)
    expect verdict("script", take_www(1)) == :no_error
  })
}

test "an update whose sync fails gets no reply, since a restart may find it" {
  with_server(plain_config, () => {
    set_disk_fault(:error)
    expect verdict("script", take_www(1)) is none

    set_disk_fault(:ok)
    restart_with(plain_config)
    expect verdict("script", take_www(1)) == :no_error
    expect look_up("www.a.test", a).answers == [address("www.a.test", 1)] and serial() == 2
  })
}

test "a query doesn't see an update that's still being saved, and a shutdown waits for it" {
  with_server(plain_config, () => {
    set_disk_fault(:slow(1s))
    since = checkpoint()
    (rcode, _) = tasks.all(
      () => verdict("script", take_www(1)),
      () => {
        wait(100ms)
        expect look_up("www.a.test", a).rcode == :no_such_name
        send_sigterm()
      },
    )
    expect rcode == :no_error and since.exit_codes() == [0]
  })
}

test "behind a slow disk, only 512 updates wait, and queries go on" {
  set_time_limit(120s)
  with_server(plain_config, () => {
    set_disk_fault(:slow(1s))
    (verdicts, _) = tasks.all(
      () => tasks.map_index(520, i => {
        wait(1ms * i)
        verdict("script-{i}", update([add(address("{i}.a.test", 1))]))
      }),
      () => {
        wait(600ms)
        expect serial() == 1
      },
    )
    expect verdicts[..512].all(rcode => rcode == :no_error)
    expect verdicts[512..].all(rcode => rcode is none)
    expect serial() == 513
  })
}

test "whatever fails, an update is whole or absent, and a confirmed one is kept" {
  with_server(plain_config, () => {
    rcode = simulate(() => verdict("script", take_www(1)))

    found =
      (look_up("www.a.test", a).answers.size, look_up("who.a.test", txt).answers.size, serial())
    match rcode {
      some(:no_error) => expect found == (1, 1, 2)
      else => expect rcode is none and (found == (1, 1, 2) or found == (0, 0, 1))
    }
  })
}
