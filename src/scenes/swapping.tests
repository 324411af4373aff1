// Swapping a name's addresses for an alias, and back.
import tasks
import server/scenarios { checkpoint, power_loss, set_disk_fault, start, wait }
import ../client { address, address6, alias, certbot, deploy, named, note }
import ../main { restart_with, with_server }
import ../protocol { Rcode, a, cname, txt }
import ../samples { add, delete, delete_set }
import ../updates { Change }
import ./configs { Grant, Zone, deploy_grant, keyed_config, open_a, swapping_b, with_both_keys }
import ./steps {
  exchange, expect_b_free, expect_holds, free_www, look_up, serial, signed, take_www, tcp_verdict,
  to_cdn, update, update_b, verdict, verdict_as,
}

with scenarios

const www_b = "www.b.test"

// Starts with www in b.test at one address, and the serial at 2.
fn with_swaps(zone_b: Zone, scene: fn()) {
  with_server(keyed_config, () => {
    expect verdict_as(deploy, take_www(1, "b.test")) == :no_error
    restart_with(with_both_keys([open_a, zone_b]))
    scene()
  })
}

// b.test, where certbot may change these types at any name.
fn certbot_may(types: List<Text>) -> Zone {
  Zone { ..swapping_b, grants: [deploy_grant, Grant { key: "certbot", types }] }
}

fn expect_withheld(change: Change, uncovered: Str) {
  since = checkpoint()
  expect verdict_as(certbot, update_b([change])) == :refused
  expect since.was_logged("with key certbot. from 127.0.0.1: not_granted, {uncovered}, serial")
}

// One query shows which of the two a name has, and would get NXDOMAIN if it had neither.
fn is_alias_now() -> Bool {
  reply = look_up(www_b, a)
  expect reply.rcode == :no_error
  expect reply.answers == [to_cdn()] or reply.answers == [address(www_b, 1)]
  reply.answers == [to_cdn()]
}

test "addresses are swapped for an alias and back, and a late copy doesn't swap them again" {
  addresses = [address(www_b, 2), address(www_b, 3), address6(www_b, 2)]
  with_swaps(swapping_b, () => {
    expect_holds(www_b, [address(www_b, 1)], 2)
    first = signed(deploy, update_b([add(to_cdn())]))
    expect exchange(deploy, first).rcode == :no_error
    expect look_up(www_b, a).answers == [to_cdn()]
    expect_holds(www_b, [to_cdn()], 3)

    back = update_b([add(addresses[0]), add(addresses[2])], [:set_exists(named(www_b), cname)])
    expect tcp_verdict("tool", back) == :no_error
    expect_holds(www_b, [addresses[0], addresses[2]], 4)
    expect verdict_as(deploy, update_b([add(addresses[1])])) == :no_error

    power_loss()
    start([])
    expect exchange(deploy, first).rcode == :no_error
    expect_holds(www_b, addresses, 5)
  })
}

test "nothing is swapped if both are added, the alias is deleted again or a precondition fails" {
  with_swaps(swapping_b, () => {
    for (message, rcode) in [
      (update_b([add(to_cdn()), add(address(www_b, 4))]), Rcode.refused),
      (update_b([add(address(www_b, 4)), add(to_cdn())]), Rcode.refused),
      (update_b([add(to_cdn()), delete(to_cdn())]), Rcode.no_error),
      (update_b([add(to_cdn())], [:set_absent(named(www_b), a)]), Rcode.set_exists),
    ] {
      expect verdict_as(deploy, message) == rcode
      expect_holds(www_b, [address(www_b, 1)], 2)
    }
  })
}

test "no other record gives way, unless the update deletes it" {
  x = "x.b.test"
  with_swaps(swapping_b, () => {
    expect verdict_as(deploy, update_b([add(address(x, 1)), add(note(x, "1"))])) == :no_error
    expect verdict_as(deploy, update_b([add(to_cdn()), add(to_cdn(x))])) == :refused
    expect verdict_as(deploy, update_b([add(to_cdn("b.test"))])) == :refused
    expect_holds(x, [address(x, 1), note(x, "1")], 3)
    expect_holds(www_b, [address(www_b, 1)], 3)

    changes = [add(to_cdn(x)), delete_set(x, txt), add(to_cdn())]
    expect verdict_as(deploy, update_b(changes)) == :no_error
    for name in [x, www_b] { expect_holds(name, [to_cdn(name)], 4) }

    expect verdict_as(deploy, update_b([add(note(x, "2"))])) == :refused
    expect verdict_as(deploy, update_b([add(note(x, "2")), add(address6(x, 5))])) == :no_error
    expect_holds(x, [address6(x, 5), note(x, "2")], 5)
  })
}

test "only a zone with the setting swaps, and changing that changes no record or verdict" {
  message = update_b([add(to_cdn())])
  with_swaps(swapping_b, () => {
    expect verdict("script", take_www(1)) == :no_error
    expect verdict("script", update([add(to_cdn("www.a.test"))])) == :refused and serial() == 2

    restart_with(with_both_keys([open_a, Zone { ..swapping_b, swap_aliases: false }]))
    expect verdict("script", message) == :refused
    restart_with(with_both_keys([open_a, swapping_b]))
    expect verdict("script", message) == :refused
    expect_holds(www_b, [address(www_b, 1)], 2)

    expect verdict_as(deploy, message) == :no_error
    restart_with(keyed_config)
    expect verdict_as(deploy, update_b([add(address(www_b, 2))])) == :refused
    expect_holds(www_b, [to_cdn()], 3)
  })
}

test "a key swaps away only the sets that it's granted, and needs no grant for one that's absent" {
  with_swaps(certbot_may(["CNAME"]), () => {
    expect_withheld(add(to_cdn()), "www.b.test. A")
    expect_holds(www_b, [address(www_b, 1)], 2)
    expect verdict_as(certbot, update_b([add(to_cdn("new.b.test"))])) == :no_error

    restart_with(with_both_keys([open_a, certbot_may(["A", "AAAA"])]))
    expect_withheld(add(address("new.b.test", 1)), "new.b.test. CNAME")
    expect verdict_as(certbot, update_b([add(address6(www_b, 1))])) == :no_error

    restart_with(with_both_keys([open_a, certbot_may(["A", "CNAME"])]))
    expect_withheld(add(alias(www_b, "other.example")), "www.b.test. AAAA")
    expect_holds(www_b, [address(www_b, 1), address6(www_b, 1)], 4)
    expect verdict_as(certbot, update_b([add(address("new.b.test", 2))])) == :no_error
    expect_holds("new.b.test", [address("new.b.test", 2)], 5)
    expect verdict_as(certbot, update_b([add(to_cdn("new.b.test"))], id: 8)) == :no_error
    expect_holds("new.b.test", [to_cdn("new.b.test")], 6)
  })
}

test "a swap's grants are tested after the preconditions, and their refusal is remembered" {
  with_swaps(certbot_may(["CNAME"]), () => {
    guarded = update_b([add(to_cdn())], [:name_unused(named(www_b))])
    since = checkpoint()
    expect verdict_as(certbot, guarded) == :name_exists
    expect since.was_logged("with key certbot. from 127.0.0.1: name_present, serial 2")

    request = signed(certbot, update_b([add(to_cdn())]))
    expect exchange(certbot, request).rcode == :refused
    expect verdict_as(deploy, free_www(2, "b.test")) == :no_error
    expect exchange(certbot, request).rcode == :refused
    expect_b_free()
  })
}

test "while scripts swap a name both ways at once, a resolver always gets one or the other" {
  records = [to_cdn(), address(www_b, 1)]
  with_swaps(swapping_b, () => {
    set_disk_fault(:slow(100ms))
    simulate(only: [], () => {
      _ = tasks.map_index(5, i => {
        if i < 4 {
          expect verdict("script-{i}", update_b([add(records[i % 2])], id: u8(i))) == :no_error
        } else {
          for _ in 0..12 {
            _ = is_alias_now()
            wait(40ms)
          }
        }
      })
    })

    // Each swap advances the serial once, and the first was to the alias.
    last = serial("b.test") else panic("no serial")
    expect 3 <= last <= 6
    expect_holds(www_b, [records[if last % 2 == 1 { 0 } else { 1 }]], last)
  })
}

test "whatever fails, a swap is whole or absent, and a confirmed one is kept" {
  with_swaps(swapping_b, () => {
    rcode = simulate(() => verdict("script", update_b([add(to_cdn())])))
    if is_alias_now() {
      expect rcode is none | some(:no_error)
      expect_holds(www_b, [to_cdn()], 3)
    } else {
      expect rcode is none
      expect_holds(www_b, [address(www_b, 1)], 2)
    }
  })
}
