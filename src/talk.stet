// Works out the reply to a message.
import addr { Addr }
import error
import semaphore { Semaphore }
import server/rules
import server/saved_state
import ./config { Config }
import ./envelopes { Envelope, Fingerprint }
import ./intake
import ./log_lines
import ./policies { Policy }
import ./protocol { Rcode, Transport }
import ./queries
import ./replies { Reply }
import ./requests { Header, Request }
import ./signatures { Signature, Signing }
import ./state { State, database }
import ./swaps
import ./updates { Update }
import ./verdicts { Verdicts }

pub const time_limit = 5s  // For each message. A shutdown waits for those that have begun.

// Only so many updates may wait for the disk, so that a slow one leaves tasks for queries.
pub const max_waiting_updates = 512
pub shared port WaitingUpdates = Semaphore

// Anyone can replay a signed update, so those with a wrong time or address have their own room.
pub const max_waiting_refusals = 256
pub shared port WaitingRefusals = Semaphore

pub data Message { caller: Addr, transport: Transport, bytes: List<u8> }

// Returns none if there's to be no reply.
pub fn respond(config: Config, message: Message) -> List<u8>? {
  // The reply to an update carries its verdict, and without a verdict there's no reply.
  claim every run_update(_, asked, _, _) returned verdict {
    match verdict {
      some(rcode) => result is some(bytes) and replies.answers_with(bytes, asked.header, rcode)
      none => result is none
    }
  }

  // Only a query is told NOERROR without that verdict.
  claim before replies.header_only(_, rcode, _) { rcode != :no_error }
  claim before replies.write(asked, reply, _, _) {
    reply.rcode != :no_error
      or asked.header.opcode() is :query
      or run_update returned some(:no_error)
  }

  // An update goes on only if it's unsigned, or with a signature that's right for its own bytes.
  claim before signatures.check(keys, bytes) {
    identical(keys, config.keys) and bytes == message.bytes
  }

  claim before run_update(_, _, sent, signature) {
    sent == message and match signature {
      some(signed) => signatures.check returned :right(signed)
      none => signatures.check returned :unsigned
    }
  }

  header = try requests.read_header(message.bytes)
  signing = signatures.check(config.keys, message.bytes)
  if header.opcode() is :other { return turn_away(config, header, signing, :not_implemented) }
  if signing is :malformed { return turn_away(config, header, signing, :format_error) }
  request = requests.read(header, message.bytes)
    else return turn_away(config, header, signing, :format_error)

  reply = if objection(request, signing, Clock.now()) is some(rcode) {
    Reply { rcode }
  } else if header.opcode() is :query {
    queries.answer(config, database.state().zones, request.question, message.transport)
  } else {
    signature = if signing is :right(checked) { some(checked) } else { none }
    Reply { rcode: try run_update(config, request, message, signature) }
  }

  seal = signing.seal(config.keys, reply.rcode, Clock.now())
  replies.write(request, reply, message.transport, seal)
}

fn turn_away(config: Config, header: Header, signing: Signing, rcode: Rcode) -> List<u8> {
  replies.header_only(header, rcode, signing.seal(config.keys, rcode, Clock.now()))
}

// Returns the error for a request that's to go no further, whatever it asks.
fn objection(request: Request, signing: Signing, now: Moment) -> Rcode? {
  if signing is :unknown_key(_) | :wrong_mac(_) { return :not_authorized }

  // An update's time is checked later, since a retransmission's may have run out.
  unsupported = unsupported_feature(request)
  if request.header.opcode() is :update and unsupported is none { return none }
  if signing is :right(signature) and not signature.is_timely(now) {
    :bad_time
  } else {
    unsupported
  }
}

fn unsupported_feature(request: Request) -> Rcode? {
  if request.edns is some(edns) and edns.version != 0 { return :bad_version }

  // There are no public keys to check it with.
  if request.has_sig0 { :not_authorized } else { none }
}

// Returns none if there's to be no reply, so that the client sends the update again. Any
// signature has a right MAC.
fn run_update(config: Config, request: Request, message: Message, signature: Signature?) -> Rcode? {
  // Nothing is saved but an update that was admitted for this caller.
  claim before save(envelope: sent, update: saved) {
    last intake.admit(caller: sent.caller) returned admitted and identical(admitted, saved)
  }

  // It's saved with its own signature's key and deadline, under its own zone's policy.
  claim before save(envelope: sent, update: saved, policy: used) {
    sent.key() == signature?.key
      and sent.credential?.deadline == signature?.deadline()
      and config.zones.get(saved.apex) is some(zone)
      and identical(used, zone.policy)
  }

  // Its key, or its lack of one, permits it there, and any signature was timely just now.
  claim before save(update: saved, policy: used) {
    used.access.permits(signature?.key, saved.changes)
  }

  claim before save {
    signature is not some(signed) or any Clock.now() returned now { signed.is_timely(now) }
  }

  // It's the sender's own address and bytes that are checked, and that a verdict is kept under.
  claim before intake.admit(_, from, _, bytes) { from == message.caller and bytes == message.bytes }
  claim before envelopes.fingerprint(_, from, bytes) {
    from == message.caller and bytes == message.bytes
  }

  // A signed update's verdict is kept under its zone and its MAC alone.
  claim before envelopes.signed_fingerprint(apex, mac) {
    apex == request.question.name and signature is some(signed) and mac == signed.mac
  }

  claim if signature is none {
    envelopes.signed_fingerprint never called
  } else {
    envelopes.fingerprint never called
  }

  claim before saved_verdict(sought) {
    envelopes.fingerprint returned sought or envelopes.signed_fingerprint returned sought
  }

  claim before refuse_unless_tried(sought, _) { envelopes.signed_fingerprint returned sought }
  claim before save(envelope: sent) {
    envelopes.fingerprint returned sent.id or envelopes.signed_fingerprint returned sent.id
  }

  // NOERROR comes only from a change that was saved, just now or for an earlier copy.
  claim if result == :no_error {
    save returned :no_error
      or saved_verdict returned some(:no_error)
      or verdict_in_turn returned some(:no_error)
  }

  // An answer is the store's, or says why the update wasn't admitted or granted. Any other, even an
  // error, could be made false by another copy of the update. So could a signed one's address.
  claim if result is some(rcode) {
    save returned rcode
      or saved_verdict returned some(rcode)
      or refuse_unless_tried returned some(rcode)
      or (rcode == :refused and any intake.admit(_, _, _, _) returned admitted {
        is_forbidden(config, admitted, signature)
      })
      or any intake.admit(_, _, _, _) failed refusal {
        refusal.rcode == rcode and (signature is none or refusal is not :not_allowed)
      }
  }

  // A verdict that was saved is the one that's given.
  claim every save returned rcode { result == rcode }
  claim every saved_verdict(_) returned verdict { verdict is none or result == verdict }
  claim every verdict_in_turn(_) returned verdict { verdict is none or result == verdict }

  caller = message.caller
  id = match signature {
    some(signed) => envelopes.signed_fingerprint(request.question.name, signed.mac)
    none => envelopes.fingerprint(request.question.name, caller, message.bytes)
  }

  // This comes first, so that a saved verdict stands even if the disk has since failed, or the
  // config has changed.
  if saved_verdict(id) is some(rcode) { return rcode }
  if signature is some(signed) and not signed.is_timely(Clock.now()) {
    return refuse_unless_tried(id, :bad_time)
  }

  update = intake.admit(config, caller, request, message.bytes) catch refusal {
    if signature is not none and refusal is :not_allowed {
      return refuse_unless_tried(id, :refused)
    }

    return refusal.rcode
  }

  envelope = Envelope { id, caller, credential: signature?.credential() }
  policy = config.zones[update.apex].policy
  policy.access.check(envelope.key(), update.changes) catch refusal {
    Log.line(log_lines.not_granted(envelope, update.apex, refusal))
    return :refused
  }

  semaphore.with_permit(WaitingUpdates, 0s, () => save(envelope, update, policy)) catch e {
    if e is error.Error(failure) {
      Log.line(log_lines.not_saved(envelope, update.apex, failure))
    }

    // Even if this copy had no effect, a restart may find an earlier one whose sync failed.
    none
  }
}

spec fn is_forbidden(config: Config, update: Update, signature: Signature?) -> Bool {
  config.zones.get(update.apex) is some(zone)
    and not zone.policy.access.permits(signature?.key, update.changes)
}

fn saved_verdict(id: Fingerprint) -> Rcode? {
  // The answer is what's remembered of this update at the present time.
  claim before Verdicts.recall(_, sought, now) { sought == id and Clock.now returned now }
  claim Verdicts.recall returned result

  database.state().verdicts.recall(id, Clock.now())
}

// An earlier copy of a signed update may have had a better time or address, and still be on its way
// to the disk. So this takes a turn behind it, and returns none if the store can't say.
fn refuse_unless_tried(id: Fingerprint, refusal: Rcode) -> Rcode? {
  claim if result is some(rcode) {
    any verdict_in_turn(sought) returned verdict {
      sought == id and rcode == (verdict else refusal)
    }
  }

  semaphore.with_permit(WaitingRefusals, 0s, () => verdict_in_turn(id) else refusal) catch _ {
    none
  }
}

fn verdict_in_turn(id: Fingerprint) -> Rcode? {
  claim if succeeds { Verdicts.recall returned result }
  claim before Verdicts.recall(_, sought, _) { sought == id }

  database.change(rules.no_caller(), (state, tx) => {
    claim identical(state, old state)

    state.verdicts.recall(id, tx.now)
  })
}

// Returns once the verdict is on disk. Updates take turns, so no other comes between this one's
// preconditions and its changes.
fn save(envelope: Envelope, update: Update, policy: Policy) -> Rcode {
  // The answer is what `settle` said of this very update, with any swap that's planned for the
  // zones as they are in its turn, in a change that the store has saved.
  claim before State.settle(state, sent, settled, used, _, _) {
    identical((sent, used), (envelope, policy))
      and any swaps.plan(zones, planned, planned_by, key) returned swap {
        identical((zones, planned, planned_by, key), (state.zones, update, policy, envelope.key()))
          and identical(settled, if swap is :made(whole) { whole } else { update })
      }
  }

  // A key that may make the update's own changes may make all that are settled.
  claim before State.settle(update: settled) {
    if policy.access.permits(envelope.key(), update.changes) {
      policy.access.permits(envelope.key(), settled.changes)
    }
  }

  claim if succeeds {
    any State.settle returned outcome { outcome.rcode() == result }
  }

  claim if succeeds {
    saved_state.Database<State>.change<Rcode>(_, _) returned result
  }

  database.change(rules.no_caller(), (state, tx) => {
    // Its five minutes start now, and its sender has all the room that NOTES.md gives it.
    claim before State.settle(now: began, max_verdicts: room) {
      began == (old tx).now and room == 100_000
    }

    swap = swaps.plan(state.zones, update, policy, envelope.key())
    whole = if swap is :made(longer) { longer } else { update }
    outcome = state.settle(envelope, whole, policy, tx.now)
    serial = state.zones.zone(update.apex).serial
    tx.log_after_commit(log_lines.settled(envelope, update.apex, swap, outcome, serial))
    outcome.rcode()
  })
}
