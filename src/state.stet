// The stored data, and the rules that every change to it has to follow.
import server/saved_state
import server/store
import ./protocol { Rcode }
import ./updates { Refusal, Update }
import ./verdicts { Fingerprint, Verdicts }
import ./zones { Zones }

pub data State { zones: Zones = Zones.new(), verdicts: Verdicts = Verdicts.new() }
pub State is store.Tables

pub const database = saved_state.Database<State>.new()

pub State is saved_state.Stored {
  fn rules(_before: State, _after: State, edit _tx: saved_state.Tx) {}
}

pub type Outcome =
  | applied
  | refused(Refusal)
  | repeated(Rcode)
  | no_room  // The update wasn't tried, because its verdict couldn't have been remembered.

pub fn Outcome.rcode(self) -> Rcode {
  match self {
    :applied => :no_error
    :refused(refusal) => refusal.rcode
    :repeated(rcode) => rcode
    :no_room => :server_failure
  }
}

// Decides an update, unless it has been decided already. Its changes and its verdict are in one
// change to the store, so a crash can't keep one and lose the other.
pub fn State.settle(edit self, id: Fingerprint, update: Update, now: Moment) -> Outcome {
  if @verdicts.recall(id, now) is some(rcode) { return :repeated(rcode) }
  if not @verdicts.make_room(update.apex, now) { return :no_room }

  var outcome = Outcome.applied
  @zones.apply(update) catch refusal { outcome = :refused(refusal) }
  @verdicts.remember(id, outcome.rcode(), now)
  outcome
}
