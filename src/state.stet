// The stored data, and the rules that every change to it has to follow.
import server/saved_state
import server/store
import ./envelopes { Envelope, Fingerprint }
import ./names { Name }
import ./policies { Policy }
import ./protocol { Rcode }
import ./updates { Refusal, Update }
import ./verdicts { Verdicts }
import ./zones { Zones }

pub data State { zones: Zones = Zones.new(), verdicts: Verdicts = Verdicts.new() }
pub State is store.Tables

pub const database = saved_state.Database<State>.new()

pub State is saved_state.Stored {
  // This runs after every change, and nothing is saved if a rule is broken.
  fn rules(before: State, after: State, edit tx: saved_state.Tx) {
    aliases_are_alone = after.zones.nodes.all_changes(
      before.zones.nodes,
      (_, _, changed) => changed is not some(node) or node.keeps_alias_alone(),
    )
    kept_aliases = tx.keeps_rule("an alias never shares its name", aliases_are_alone)
    proved require kept_aliases

    has_name_servers = after.zones.nodes.all_changes(
      before.zones.nodes,
      ((apex, name), _, changed) => name != apex
        or (changed is some(node) and node.has(protocol.ns)),
    )
    kept_name_servers = tx.keeps_rule("a zone never loses its last name server", has_name_servers)
    proved require kept_name_servers

    // These are proved, and never run.
    if not tx.skips_proof {
      // The serial advances when a zone changes, and only then.
      proved require every apex: Name { after.zones.follows_at(before.zones, apex) }

      // Whatever writes a name's records leaves it and each of its sets within the size limits.
      proved require after.zones.kept_to_limits(before.zones)
    }
  }
}

pub type Outcome =
  | applied
  | refused(Refusal)
  | repeated(Rcode)
  | no_room  // The update wasn't tried, because its verdict couldn't have been remembered.
  // It wasn't tried, because it may be a copy of a signed one whose verdict has expired.
  | too_late

pub fn Outcome.rcode(self) -> Rcode {
  // Only an update that was applied is confirmed, now or the first time that it came.
  claim (result == :no_error) == (self is :applied | :repeated(:no_error))

  // An update that wasn't tried gets no verdict, so its script sends it again.
  claim if self is :no_room { result == :server_failure }

  match self {
    :applied => :no_error
    :refused(refusal) => refusal.rcode
    :repeated(rcode) => rcode
    :no_room => :server_failure
    :too_late => :bad_time
  }
}

// Decides an update, unless it has been decided already. Its changes and its verdict are in one
// change to the store, so a crash can't keep one and lose the other.
pub fn State.settle(
  edit self,
  envelope: Envelope,
  update: Update,
  policy: Policy,
  now: Moment,
  max_verdicts: Int = verdicts.max_per_room,
) -> Outcome {
  // A retransmission gets the verdict that's remembered, and changes nothing.
  claim if (old self).verdicts.recall(envelope.id, now) is some(rcode) {
    result == :repeated(rcode) and identical(self, old self)
  }

  // No other update is taken for a retransmission, and each is tried unless its own room is
  // full, or it's signed and may have been tried before.
  claim if result is :repeated(_) { (old self).verdicts.recall(envelope.id, now) is not none }
  claim if result is :no_room { @verdicts.count(update.apex, envelope.key()) >= max_verdicts }
  claim if result is :too_late {
    envelope.credential is some(signed)
      and (old self).verdicts.may_have_tried(envelope.id, signed.deadline)
      and identical(self, old self)
  }

  // An update takes one place in its own sender's room, and none in any other.
  claim if result is :applied | :refused(_) { @verdicts.is_in_room(envelope.id, envelope.key()) }
  claim every other: Fingerprint, key: Name? {
    if (other != envelope.id or key != envelope.key()) and @verdicts.is_in_room(other, key) {
      (old self).verdicts.is_in_room(other, key)
    }
  }

  // A signed update is tried at most once, whatever the clock says: trying it leaves a mark that
  // stops it from being tried again, and no other update takes that mark away.
  claim if envelope.credential is some(signed) and result is :applied | :refused(_) {
    not (old self).verdicts.may_have_tried(envelope.id, signed.deadline)
      and @verdicts.may_have_tried(envelope.id, signed.deadline)
  }

  claim every other: Fingerprint, end: Moment {
    if (other != envelope.id or envelope.credential?.deadline == end)
        and (old self).verdicts.may_have_tried(other, end) {
      @verdicts.may_have_tried(other, end)
    }
  }

  // A verdict is remembered for just five minutes, or until its signature's deadline if that's
  // later, whichever other updates are settled meanwhile.
  claim if result is :applied | :refused(_) {
    every later: Moment {
      is_kept =
        later < now + 5m or (envelope.credential is some(signed) and later < signed.deadline)
      @verdicts.recall(envelope.id, later) == if is_kept { some(result.rcode()) } else { none }
    }
  }

  claim every other: Fingerprint, later: Moment {
    if later >= now and (old self).verdicts.recall(other, later) is some(rcode) {
      @verdicts.recall(other, later) == rcode
    }
  }

  // No verdict is remembered but the one that was just decided.
  claim every other: Fingerprint, later: Moment {
    if (other != envelope.id or result is :no_room | :too_late)
        and @verdicts.recall(other, later) is some(rcode) {
      (old self).verdicts.recall(other, later) == rcode
    }
  }

  // A new verdict of NOERROR means that the update was made, and any other was earned.
  claim if result is not :repeated(_) and result.rcode() == :no_error {
    @zones.results_from((old self).zones, update)
      and @zones.kept_the_rules((old self).zones, update, policy, envelope.key())
  }

  claim if result is :applied | :refused(_) and result.rcode() != :no_error {
    (old self).zones.has_grounds(update, policy, envelope.key(), result.rcode())
  }

  // Whatever its verdict, it doesn't take away the zone's last working name server.
  claim if (old self).zones.has_working_server(update.apex, policy) {
    @zones.has_working_server(update.apex, policy)
  }

  // Nor does a narrow key's update grow the zone beyond 7 MiB.
  claim if policy.access.is_narrow(envelope.key(), update.apex) {
    @zones.leaves_room_for_others((old self).zones, update.apex)
  }

  // A caller who is told of a failure can count on the zones being as they were.
  claim if result.rcode() != :no_error { identical(@zones, (old self).zones) }

  if @verdicts.recall(envelope.id, now) is some(rcode) { return :repeated(rcode) }
  if envelope.credential is some(signed)
      and @verdicts.may_have_tried(envelope.id, signed.deadline) {
    return :too_late
  }

  if not @verdicts.make_room(update.apex, envelope.key(), now, max_verdicts) { return :no_room }

  var outcome = Outcome.applied
  @zones.apply(update, policy, envelope.key()) catch refusal { outcome = :refused(refusal) }
  @verdicts.remember(envelope, outcome.rcode(), now)
  outcome
}
