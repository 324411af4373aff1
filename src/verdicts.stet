// Remembers what each update was told, so that a retransmission is told the same.
import server/store
import ./envelopes { Envelope, Fingerprint }
import ./names { Name }
import ./protocol { Rcode }
import ./spans { Spans }

pub const lifetime = 5m

// In each zone, each key has its own room, and unsigned updates together have another. So one busy
// script can't lock out the others.
pub const max_per_room = 100_000

// Each new verdict clears up to this many old ones, which keeps ahead of them with no long pause.
const sweep_size = 16

// A signed update has a `key`, and a `deadline` when its time stops being accepted. A verdict that
// was saved before keys had rooms has no `key`.
data Verdict { rcode: Rcode, expires: Moment, deadline: Moment? = none, key: Name? = none }

// No key's room is "unsigned", since each label of a name ends with a dot.
fn room_of(key: Name?) -> Text {
  if key is some(name) { Text(name) } else { "unsigned" }
}

data VerdictIndexes { expiry: store.Index<(Name, Text, Moment)> }

VerdictIndexes is store.Indexes<Fingerprint, Verdict> {
  fn add_keys(edit self, id: Fingerprint, verdict: Verdict) {
    @expiry.add((id.0, room_of(verdict.key), verdict.expires))
  }
}

pub type Verdicts {
  rows: store.Table<Fingerprint, Verdict, store.InMemory, VerdictIndexes> = store.Table(),

  // The deadlines of each zone's signed verdicts that have been cleared. They've all passed, so
  // they matter only if the clock is set back, which would make a replay timely again.
  forgotten: store.Table<Name, Spans> = store.Table(),
}

pub Verdicts is store.Tables

pub fn Verdicts.new() -> Verdicts { Verdicts {} }

pub fn Verdicts.recall(self, id: Fingerprint, now: Moment) -> Rcode? {
  verdict = try @rows.get(id)
  if now < verdict.expires { verdict.rcode } else { none }
}

// Whether a signed update with this deadline may have been tried, however long ago.
pub fn Verdicts.may_have_tried(self, id: Fingerprint, deadline: Moment) -> Bool {
  @rows.get(id)?.deadline == deadline or (@forgotten.get(id.0) is some(past) and past.has(deadline))
}

// Whether an update's verdict takes a place in this key's room, or in the one for unsigned updates.
pub spec fn Verdicts.is_in_room(self, id: Fingerprint, key: Name?) -> Bool {
  @rows.row(id) is some(verdict) and verdict.key == key
}

// How many verdicts are in a room, with any that have expired and aren't cleared yet.
pub fn Verdicts.count(self, apex: Name, key: Name?) -> Int {
  @rows.all_by(it => it.expiry).under((apex, room_of(key))).count()
}

// Clears some of a room's expired verdicts, and returns whether it can take another. A verdict is
// never dropped early to make room.
pub fn Verdicts.make_room(edit self, apex: Name, key: Name?, now: Moment, limit: Int) -> Bool {
  for id in @rows.all_by(it => it.expiry).under((apex, room_of(key))).limit(sweep_size).keys() {
    if @recall(id, now) is not none { break }
    @forget(id)
  }

  @count(apex, key) < limit
}

fn Verdicts.forget(edit self, id: Fingerprint) {
  if @rows.get(id)?.deadline is some(deadline) {
    var past = @forgotten.get(id.0) else Spans()
    past.add(deadline)
    @forgotten.put(id.0, past)
  }

  @rows.remove(id)
}

// A signed update's verdict lasts at least until its deadline.
pub fn Verdicts.remember(edit self, envelope: Envelope, rcode: Rcode, now: Moment) {
  deadline = envelope.credential?.deadline
  expires = max(now + lifetime, deadline else now)
  @rows.put(envelope.id, Verdict { rcode, expires, deadline, key: envelope.key() })
}
