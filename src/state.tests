import addr
import ./client { address, named }
import ./envelopes { Credential }
import ./samples { add }

const start = Moment.epoch()
const caller = addr.Addr.v4(1)

// Settles an update that adds one address, where there's room for two verdicts.
fn State.add_host(edit self, zone: Str, number: u8, now: Moment) -> Rcode {
  update = Update { apex: named(zone), changes: [add(address("www.{zone}", number))] }
  id = envelopes.fingerprint(update.apex, caller, [number])
  @settle(Envelope { id, caller }, update, samples.policy(zone), now, max_verdicts: 2).rcode()
}

test "an update whose verdict can't be remembered isn't made or confirmed until there's room" {
  var state = State { zones: samples.new_zones() }
  expect state.add_host("a.test", 1, start) == :no_error
  expect state.add_host("a.test", 2, start + 1m) == :no_error
  expect state.add_host("a.test", 3, start + 5m - 1ms) == :server_failure
  expect state.add_host("a.test", 1, start + 5m - 1ms) == :no_error
  expect state.add_host("b.test", 3, start + 5m - 1ms) == :no_error
  expect state.zones.zone(named("a.test")).serial == 3

  expect state.add_host("a.test", 3, start + 5m) == :no_error
  expect state.zones.zone(named("a.test")).serial == 4
}

// The root is a name that a key may have.
table Sender | key: Name? {
  unsigned   | none
  deploy     | Name("deploy.")
  certbot    | Name("certbot.")
  root       | Name("")
}

// A room here holds more verdicts than one update clears.
const room_size = 20

data Burst { wait: Wait, is_in_b: Bool, sender: Sender, count: Count }
type Wait = Int where 0 <= it <= 5
type Count = Int where 1 <= it <= 24

// Sends each burst of new updates after a wait of some minutes.
fn check_rooms(bursts: [Burst]) {
  var state = State { zones: samples.new_zones() }, now = start, sent = 0
  var decided = Map<(Bool, Sender), List<Moment>>()
  for Burst { wait, is_in_b, sender, count } in bursts {
    now += 1m * wait
    zone = if is_in_b { "b.test" } else { "a.test" }
    (update, policy) = (Update { apex: named(zone), changes: [] }, samples.policy(zone))
    edit own = decided.get_or_insert((is_in_b, sender), [])
    own.retain(moment => now - moment < 5m)
    for _ in 0..count {
      sent += 1
      id = envelopes.signed_fingerprint(update.apex, "{sent}")
      credential = sender.key.map(key => Credential { key, deadline: now + 5m })
      envelope = Envelope { id, caller, credential }
      outcome = state.settle(envelope, update, policy, now, max_verdicts: room_size)
      expect outcome == if own.size < room_size { :applied } else { :no_room }
      if outcome is :applied { own.push(now) }
    }
  }
}

test "an update lacks room only while its own sender's verdicts fill it" (bursts: List<Burst>) {
  check_rooms(bursts.first_items(20))
}

test "room comes back on time, even behind another sender's older verdicts" {
  other = Burst { wait: 0, is_in_b: false, sender: each(Sender.all), count: 24 }
  own = Burst { ..other, sender: each(Sender.all) }
  check_rooms([other, Burst { ..own, wait: 1 }, Burst { ..own, wait: 5 }])
}

data Attempt { number: Number, clock: Minutes }
type Number = Int where 0 <= it < 40
type Minutes = Int where 0 <= it <= 60

// Each number is a signed update with a deadline of its own, which passed its time check.
fn State.try_signed(edit self, number: Number, now: Moment) -> Outcome {
  update = Update { apex: named("a.test"), changes: [add(address("www.a.test", u8(number)))] }
  id = envelopes.signed_fingerprint(update.apex, [u8(number)])
  credential = Credential { key: named("deploy"), deadline: start + 1m * number }
  @settle(Envelope { id, caller, credential }, update, samples.policy(), now)
}

test "however the clock jumps, no signed update is tried twice" (attempts: List<Attempt>) {
  var state = State { zones: samples.new_zones() }, tried = Set<Int>(), latest = start
  for Attempt { number, clock } in attempts {
    now = start + 1m * clock
    latest = max(latest, now)
    match state.try_signed(number, now) {
      :applied => expect tried.add(number)
      :repeated(rcode) => expect rcode == :no_error and tried.has(number)
      outcome => expect outcome is :too_late and start + 1m * number <= latest
    }
  }

  expect Int(state.zones.zone(named("a.test")).serial) == 1 + tried.size
}

test "a copy whose verdict expires while it waits for its turn isn't tried" {
  var state = State { zones: samples.new_zones() }
  expect state.try_signed(9, start) is :applied
  expect state.try_signed(9, start + 9m - 1ms) == :repeated(:no_error)
  expect state.try_signed(9, start + 9m) is :too_late
}
