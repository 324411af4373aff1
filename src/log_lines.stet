// Words the log's lines about updates.
import error
import ./envelopes { Envelope }
import ./grants { NotGranted }
import ./names { Name }
import ./protocol
import ./state { Outcome }
import ./swaps { Swap }

pub fn not_granted(envelope: Envelope, apex: Name, refusal: NotGranted) -> LogLine {
  "{subject(envelope, apex)} from {envelope.caller}: {describe_refusal(refusal)}"
}

pub fn not_saved(envelope: Envelope, apex: Name, failure: error.Error) -> LogLine {
  "can't save an {subject(envelope, apex)}: {failure}"
}

pub fn settled(
  envelope: Envelope,
  apex: Name,
  swap: Swap,
  outcome: Outcome,
  serial: u32,
) -> LogLine {
  // A swap that's withheld leaves an alias beside an address, so the zone refuses the update for
  // that. But it's the missing grant that an operator has to mend. Any other outcome, such as a
  // failed precondition, was reached before the alias was looked at, so it's logged as itself.
  if swap is :withheld(refusal) and outcome is :refused(:alias_not_alone) {
    "{not_granted(envelope, apex, refusal)}, serial {serial}"
  } else {
    "{subject(envelope, apex)} from {envelope.caller}: {describe_outcome(outcome)}, serial {serial}"
  }
}

fn subject(envelope: Envelope, apex: Name) -> LogLine {
  signed = envelope.credential else return "update of {apex.display()}"
  "update of {apex.display()} with key {signed.key.display()}"
}

fn describe_outcome(outcome: Outcome) -> Str {
  match outcome {
    :applied => "applied"
    :refused(refusal) => refusal.name
    :repeated(_) => "repeated"
    :no_room => "too_many_updates"
    :too_late => "possible_replay"
  }
}

fn describe_refusal(refusal: NotGranted) -> LogLine {
  change = refusal.first else return "not_granted"
  kind = if change.action.kind() is some(one) { protocol.kind_name(one) } else { "ANY" }
  "not_granted, {change.name.display()} {kind}"
}
