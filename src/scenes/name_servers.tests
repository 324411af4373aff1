// The rule that no update takes away a zone's last working name server.
import tasks
import server/scenarios { checkpoint }
import ../client { address, address6, deploy, filler, name_server, note }
import ../main { restart_with, with_server }
import ../protocol { a, ns }
import ../samples { add, delete, delete_set }
import ../updates { Change }
import ./configs { Zone, open_a, plain_config, swapping_b, with_both_keys, without_keys }
import ./steps {
  exchange, expect_holds, look_up, serial, signed, to_cdn, update, update_b, verdict, verdict_as,
}

with scenarios

const ns_b = "ns.b.test"

fn replace_name_servers(zone: Str, server: Str) -> List<Change> {
  [delete_set(zone, ns), add(name_server(zone, server))]
}

// Starts with ns.b.test as b.test's only name server, at one address, and the serial at 2.
fn with_own_name_server(scene: fn()) {
  with_server(with_both_keys([swapping_b]), () => {
    changes = replace_name_servers("b.test", ns_b) + [add(address(ns_b, 53))]
    expect verdict_as(deploy, update_b(changes)) == :no_error
    scene()
  })
}

test "no update takes away a zone's last working name server" {
  updates: List<List<Change>> = [
    [add(to_cdn(ns_b))],
    [delete_set(ns_b, a)],
    [delete_set(ns_b, a), add(address("*.b.test", 53))],
    replace_name_servers("b.test", "."),
    replace_name_servers("b.test", "none.b.test"),
  ]
  with_own_name_server(() => {
    for changes in updates {
      since = checkpoint()
      expect verdict_as(deploy, update_b(changes)) == :refused
      expect since.was_logged("no_working_name_server")
      expect_holds(ns_b, [address(ns_b, 53)], 2)
      expect look_up("b.test", ns).answers == [name_server("b.test", ns_b)]
    }
  })
}

test "a name server may lose its address once another works, but an earlier refusal stands" {
  with_own_name_server(() => {
    expect verdict_as(deploy, update_b([delete_set(ns_b, a), add(address6(ns_b, 53))])) == :no_error
    request = signed(deploy, update_b([add(to_cdn(ns_b))]))
    expect exchange(deploy, request).rcode == :refused

    second = name_server("b.test", "ns1.agency.example")
    expect verdict_as(deploy, update_b([add(second)])) == :no_error
    expect exchange(deploy, request).rcode == :refused
    expect_holds(ns_b, [address6(ns_b, 53)], 4)

    expect verdict_as(deploy, update_b([add(to_cdn(ns_b))], id: 8)) == :no_error
    expect_holds(ns_b, [to_cdn(ns_b)], 5)
  })
}

test "a zone takes any update until it has a name server that works" {
  (apex, server) = ("c.test", "ns.c.test")
  with_server(without_keys([Zone { name: apex, name_servers: [server] }]), () => {
    expect verdict("script", update([add(note(apex, "1"))], zone: apex)) == :no_error
    expect serial(apex) == 2
    expect verdict("script", update([add(address(server, 53))], zone: apex)) == :no_error
    expect verdict("script", update([delete(address(server, 53))], zone: apex)) == :refused
    expect serial(apex) == 3
  })
}

test "a name server's host is checked unless the config has it in an inner zone" {
  changes = replace_name_servers("a.test", "ns.inner.a.test")
  nested = without_keys([open_a, Zone { name: "inner.a.test" }])
  with_server(plain_config, () => {
    restart_with(nested)
    restart_with(plain_config)
    expect verdict("script", update(changes)) == :refused

    restart_with(nested)
    expect verdict("script", update(changes, id: 8)) == :no_error
  })
}

test "a name server that a delegation hides still works while its host has an address" {
  delegation = name_server(ns_b, "ns1.agency.example")
  with_own_name_server(() => {
    expect verdict("script", update_b([add(delegation)])) == :no_error
    referral = look_up(ns_b, a)
    expect referral.authority == [delegation]
    expect referral.answers.is_empty() and referral.additional.is_empty()

    since = checkpoint()
    expect verdict("script", update_b([delete_set(ns_b, a)])) == :refused
    expect since.was_logged("update of b.test. from 127.0.0.1: no_working_name_server, serial 3")

    expect verdict("script", update_b([delete_set(ns_b, ns)])) == :no_error
    expect_holds(ns_b, [address(ns_b, 53)], 4)
  })
}

test "an update that would break another rule too is logged for that one" {
  cases: List<(List<Change>, Str)> = [
    ([delete_set("b.test", ns)], "no_name_server"),
    ([add(to_cdn(ns_b))], "alias_not_alone"),
    ([delete_set(ns_b, a), add(filler("big.b.test", 65_280, 3_789))], "name_too_large"),
  ]
  with_own_name_server(() => {
    restart_with(with_both_keys([Zone { ..swapping_b, swap_aliases: false }]))
    for (changes, word) in cases {
      since = checkpoint()
      expect verdict("script", update_b(changes)) == :refused
      expect since.was_logged("update of b.test. from 127.0.0.1: {word}, serial 2")
    }
  })
}

test "when scripts each take away a working name server at once, one is left" {
  outside = name_server("b.test", "ns1.agency.example")
  changes = [add(to_cdn(ns_b)), delete(outside)]
  with_own_name_server(() => {
    expect verdict_as(deploy, update_b([add(outside)])) == :no_error
    simulate(only: [], () => {
      verdicts = tasks.map_index(2, i => verdict("script-{i}", update_b([changes[i]])))
      expect verdicts.has(:no_error) and verdicts.has(:refused) and serial("b.test") == 4
    })
  })
}
