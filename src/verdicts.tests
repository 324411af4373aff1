import ./client { named }
import ./envelopes { fingerprint }

const start = Moment.epoch()

fn id_of(zone: Str, number: u8) -> Fingerprint { fingerprint(named(zone), :v4(1), [number]) }

fn envelope_of(zone: Str, number: u8) -> Envelope {
  Envelope { id: id_of(zone, number), caller: :v4(1) }
}

test "a verdict is for one message from one address, for five minutes" {
  var verdicts = Verdicts()
  verdicts.remember(envelope_of("a.test", 1), :name_exists, start)
  expect verdicts.recall(id_of("a.test", 1), start + 5m - 1ms) == :name_exists
  expect verdicts.recall(id_of("a.test", 1), start - 1h) == :name_exists
  expect verdicts.recall(id_of("a.test", 1), start + 5m) is none
  expect verdicts.recall(id_of("a.test", 2), start) is none
  expect verdicts.recall(fingerprint(named("a.test"), :v4(2), [1]), start) is none
}

test "a full room waits for its oldest verdict to expire, and other zones don't" {
  var verdicts = Verdicts()
  for i in 0..30 {
    verdicts.remember(envelope_of("a.test", u8(i)), :no_error, start + 1s * i)
  }

  expect not verdicts.make_room(named("a.test"), none, start + 5m - 1ms, limit: 30)
  expect verdicts.make_room(named("inner.a.test"), none, start, limit: 30)
  expect verdicts.make_room(named("test"), none, start, limit: 30)

  expect verdicts.make_room(named("a.test"), none, start + 5m, limit: 30)
  expect verdicts.rows.size() == 29

  for _ in 0..2 {
    expect verdicts.make_room(named("a.test"), none, start + 1h, limit: 30)
  }

  expect verdicts.rows.size() == 0
}
