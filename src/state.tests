import ./client { address, named }
import ./samples { add }

const start = Moment.epoch()

// Settles an update that adds one address, where a zone has room for two verdicts.
fn State.add_host(edit self, zone: Str, number: u8, now: Moment) -> Rcode {
  update = Update { apex: named(zone), changes: [add(address("www.{zone}", number))] }
  id = verdicts.fingerprint(update.apex, :v4(1), [number])
  @settle(id, update, now, max_verdicts: 2).rcode()
}

test "an update whose verdict can't be remembered isn't made or confirmed until there's room" {
  var state = State { zones: samples.new_zones() }
  expect state.add_host("a.test", 1, start) == :no_error
  expect state.add_host("a.test", 2, start + 1m) == :no_error
  expect state.add_host("a.test", 3, start + 5m - 1ms) == :server_failure
  expect state.add_host("a.test", 1, start + 5m - 1ms) == :no_error
  expect state.add_host("b.test", 3, start + 5m - 1ms) == :no_error
  expect state.zones.zone(named("a.test")).serial == 3

  expect state.add_host("a.test", 3, start + 5m) == :no_error
  expect state.zones.zone(named("a.test")).serial == 4
}
