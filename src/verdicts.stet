// Remembers what each update was told, so that a retransmission is told the same.
import addr { Addr }
import sha256
import server/store
import ./names { Name }
import ./protocol { Rcode }

pub const lifetime = 5m

// Each zone has its own room, so one client's busy script can't lock out the others.
pub const max_per_zone = 100_000

// Each new verdict clears up to this many old ones, which keeps ahead of them with no long pause.
const sweep_size = 16

// Identifies an update: its zone's apex, and a hash of what its copies have in common.
pub type Fingerprint = (Name, [u8; 32])

// An unsigned update's copies have the same bytes, and come from the same address.
pub fn fingerprint(apex: Name, caller: Addr, message: [u8]) -> Fingerprint {
  (apex, sha256.sha256(concat(["{caller} ", message])))
}

// A signed one's have the same MAC, whatever their address, their ID or the spelling of their key.
pub fn signed_fingerprint(apex: Name, mac: [u8]) -> Fingerprint {
  (apex, sha256.sha256(concat(["signed ", mac])))
}

data Verdict { rcode: Rcode, expires: Moment }

data VerdictIndexes { expiry: store.Index<(Name, Moment)> }

VerdictIndexes is store.Indexes<Fingerprint, Verdict> {
  fn add_keys(edit self, id: Fingerprint, verdict: Verdict) { @expiry.add((id.0, verdict.expires)) }
}

pub type Verdicts {
  rows: store.Table<Fingerprint, Verdict, store.InMemory, VerdictIndexes> = store.Table(),
}

pub Verdicts is store.Tables

pub fn Verdicts.new() -> Verdicts { Verdicts {} }

pub fn Verdicts.recall(self, id: Fingerprint, now: Moment) -> Rcode? {
  verdict = try @rows.get(id)
  if now < verdict.expires { verdict.rcode } else { none }
}

// How many verdicts a zone has, with any that have expired and aren't cleared yet.
pub spec fn Verdicts.count(self, apex: Name) -> Int { @rows.count_in(:under(apex)) }

// Clears some of a zone's expired verdicts, and returns whether there's room for another. A verdict
// is never dropped early to make room.
pub fn Verdicts.make_room(edit self, apex: Name, now: Moment, limit: Int) -> Bool {
  for id in @rows.all_by(it => it.expiry).under(apex).limit(sweep_size).keys() {
    if @recall(id, now) is not none { break }
    @rows.remove(id)
  }

  @rows.count_under(apex) < limit
}

// `deadline` is when a signed update's time stops being accepted. Its verdict lasts at least as
// long.
pub fn Verdicts.remember(
  edit self,
  id: Fingerprint,
  rcode: Rcode,
  now: Moment,
  deadline: Moment? = none,
) {
  @rows.put(id, Verdict { rcode, expires: max(now + lifetime, deadline else now) })
}
