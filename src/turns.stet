// Gets an update's verdict from the store, where changes take turns.
import semaphore { Semaphore }
import server/rules
import server/saved_state
import ./envelopes { Envelope, Fingerprint }
import ./log_lines
import ./policies { Policy }
import ./protocol { Rcode }
import ./state { State, database }
import ./swaps
import ./updates { Update }
import ./verdicts { Verdicts }

// Only so many updates may wait for the disk, so that a slow one leaves tasks for queries.
pub const max_waiting_updates = 512
pub shared port WaitingUpdates = Semaphore

// Anyone can replay a signed update, so those with a wrong time or address have their own room.
pub const max_waiting_refusals = 256
pub shared port WaitingRefusals = Semaphore

pub fn saved_verdict(id: Fingerprint) -> Rcode? {
  // The answer is what's remembered of this update at the present time.
  claim before Verdicts.recall(_, sought, now) { sought == id and Clock.now returned now }
  claim Verdicts.recall returned result

  database.state().verdicts.recall(id, Clock.now())
}

// An earlier copy of a signed update may have had a better time or address, and still be on its way
// to the disk. So this takes a turn behind it, and returns none if the store can't say.
pub fn refuse_unless_tried(id: Fingerprint, refusal: Rcode) -> Rcode? {
  claim if result is some(rcode) {
    any verdict_in_turn(sought) returned verdict {
      sought == id and rcode == (verdict else refusal)
    }
  }

  semaphore.with_permit(WaitingRefusals, 0s, () => verdict_in_turn(id) else refusal) catch _ {
    none
  }
}

fn verdict_in_turn(id: Fingerprint) -> Rcode? {
  claim if succeeds { Verdicts.recall returned result }
  claim before Verdicts.recall(_, sought, _) { sought == id }

  database.change(rules.no_caller(), (state, tx) => {
    claim identical(state, old state)

    state.verdicts.recall(id, tx.now)
  })
}

// Returns once the verdict is on disk. Updates take turns, so no other comes between this one's
// preconditions and its changes.
pub fn save(envelope: Envelope, update: Update, policy: Policy) -> Rcode {
  // The answer is what `settle` said of this very update, with any swap that's planned for the
  // zones as they are in its turn, in a change that the store has saved.
  claim before State.settle(state, sent, settled, used, _, _) {
    identical((sent, used), (envelope, policy))
      and any swaps.plan(zones, planned, planned_by, key) returned swap {
        identical((zones, planned, planned_by, key), (state.zones, update, policy, envelope.key()))
          and identical(settled, if swap is :made(whole) { whole } else { update })
      }
  }

  // A key that may make the update's own changes may make all that are settled.
  claim before State.settle(update: settled) {
    if policy.access.permits(envelope.key(), update.changes) {
      policy.access.permits(envelope.key(), settled.changes)
    }
  }

  claim if succeeds {
    any State.settle returned outcome { outcome.rcode() == result }
  }

  claim if succeeds {
    saved_state.Database<State>.change<Rcode>(_, _) returned result
  }

  database.change(rules.no_caller(), (state, tx) => {
    // Its five minutes start now, and its sender has all the room that NOTES.md gives it.
    claim before State.settle(now: began, max_verdicts: room) {
      began == (old tx).now and room == 100_000
    }

    swap = swaps.plan(state.zones, update, policy, envelope.key())
    whole = if swap is :made(longer) { longer } else { update }
    outcome = state.settle(envelope, whole, policy, tx.now)
    serial = state.zones.zone(update.apex).serial
    tx.log_after_commit(log_lines.settled(envelope, update.apex, swap, outcome, serial))
    outcome.rcode()
  })
}
