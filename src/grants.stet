// What each key may change in a zone.
import ./names { Name }
import ./protocol { Kind }
import ./updates { Change }

// A key's leave to change a name and those below it. With no `kinds`, it's for all of them.
pub data Grant { key: Name, name: Name, kinds: List<Kind>? = none }

pub data Access { grants: List<Grant> = [], allows_unsigned: Bool = true }

// Why an update is refused. `first` is the first of its changes that no grant covers, if any.
pub data NotGranted { first: Change? }

// Fails unless these changes may be made with this key, or with none if they're unsigned.
pub fn Access.check(self, key: Name?, changes: [Change]) {
  if key is none and @allows_unsigned { return }

  held = @grants.filter(grant => key == grant.key)
  for change in changes {
    if not held.any(grant => grant.covers(change)) { fail NotGranted { first: change } }
  }

  if held.is_empty() { fail NotGranted { first: none } }
}

fn Grant.covers(self, change: Change) -> Bool {
  if not change.name.is_within(@name) { return false }
  kinds = @kinds else return true
  change.action.kind() is some(kind) and kinds.has(kind)
}
