// Decides whether an update may go to the store, by its time, its caller, its key's grants and
// whether there's room for it to wait.
import error
import semaphore
import ./config { Config }
import ./envelopes { Envelope }
import ./intake
import ./log_lines
import ./protocol { Rcode }
import ./requests { Message, Request }
import ./signatures { Signature }
import ./turns { WaitingUpdates, refuse_unless_tried, save, saved_verdict }
import ./updates { Update }

// Returns none if there's to be no reply, so that the client sends the update again. Any
// signature has a right MAC.
pub fn run_update(
  config: Config,
  request: Request,
  message: Message,
  signature: Signature?,
) -> Rcode? {
  // Nothing is saved but an update that was admitted for this caller.
  claim before save(envelope: sent, update: saved) {
    last intake.admit(caller: sent.caller) returned admitted and identical(admitted, saved)
  }

  // It's saved with its own signature's key and deadline, under its own zone's policy.
  claim before save(envelope: sent, update: saved, policy: used) {
    sent.key() == signature?.key
      and sent.credential?.deadline == signature?.deadline()
      and config.zones.get(saved.apex) is some(zone)
      and identical(used, zone.policy)
  }

  // Its key, or its lack of one, permits it there, and any signature was timely just now.
  claim before save(update: saved, policy: used) {
    used.access.permits(signature?.key, saved.changes)
  }

  claim before save {
    signature is not some(signed) or any Clock.now() returned now { signed.is_timely(now) }
  }

  // It's the sender's own address and bytes that are checked, and that a verdict is kept under.
  claim before intake.admit(caller: from, message: bytes) {
    from == message.caller and bytes == message.bytes
  }

  claim before envelopes.fingerprint(_, from, bytes) {
    from == message.caller and bytes == message.bytes
  }

  // A signed update's verdict is kept under its zone and its MAC alone.
  claim before envelopes.signed_fingerprint(apex, mac) {
    apex == request.question.name and signature is some(signed) and mac == signed.mac
  }

  claim if signature is none {
    envelopes.signed_fingerprint never called
  } else {
    envelopes.fingerprint never called
  }

  claim before saved_verdict(sought) {
    envelopes.fingerprint returned sought or envelopes.signed_fingerprint returned sought
  }

  claim before refuse_unless_tried(sought, _) { envelopes.signed_fingerprint returned sought }
  claim before save(envelope: sent) {
    envelopes.fingerprint returned sent.id or envelopes.signed_fingerprint returned sent.id
  }

  // NOERROR comes only from a change that was saved, just now or for an earlier copy.
  claim if result == :no_error {
    save returned :no_error
      or saved_verdict returned some(:no_error)
      or turns.verdict_in_turn returned some(:no_error)
  }

  // An answer is the store's, or says why the update wasn't admitted or granted. Any other, even an
  // error, could be made false by another copy of the update. So could a signed one's address.
  claim if result is some(rcode) {
    save returned rcode
      or saved_verdict returned some(rcode)
      or refuse_unless_tried returned some(rcode)
      or (rcode == :refused
        and any intake.admit returned admitted { is_forbidden(config, admitted, signature) })
      or any intake.admit failed refusal {
        refusal.rcode == rcode and (signature is none or refusal is not :not_allowed)
      }
  }

  // A verdict that was saved is the one that's given.
  claim every save returned rcode { result == rcode }
  claim every saved_verdict(_) returned verdict { verdict is none or result == verdict }
  claim every turns.verdict_in_turn(_) returned verdict { verdict is none or result == verdict }

  caller = message.caller
  id = match signature {
    some(signed) => envelopes.signed_fingerprint(request.question.name, signed.mac)
    none => envelopes.fingerprint(request.question.name, caller, message.bytes)
  }

  // This comes first, so that a saved verdict stands even if the disk has since failed, or the
  // config has changed.
  if saved_verdict(id) is some(rcode) { return rcode }
  if signature is some(signed) and not signed.is_timely(Clock.now()) {
    return refuse_unless_tried(id, :bad_time)
  }

  update = intake.admit(config, caller, request, message.bytes) catch refusal {
    if signature is not none and refusal is :not_allowed {
      return refuse_unless_tried(id, :refused)
    }

    return refusal.rcode
  }

  envelope = Envelope { id, caller, credential: signature?.credential() }
  policy = config.zones[update.apex].policy
  policy.access.check(envelope.key(), update.changes) catch refusal {
    Log.line(log_lines.not_granted(envelope, update.apex, refusal))
    return :refused
  }

  semaphore.with_permit(WaitingUpdates, 0s, () => save(envelope, update, policy)) catch e {
    if e is error.Error(failure) {
      Log.line(log_lines.not_saved(envelope, update.apex, failure))
    }

    // Even if this copy had no effect, a restart may find an earlier one whose sync failed.
    none
  }
}

spec fn is_forbidden(config: Config, update: Update, signature: Signature?) -> Bool {
  config.zones.get(update.apex) is some(zone)
    and not zone.policy.access.permits(signature?.key, update.changes)
}
