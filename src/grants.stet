// What each key may change in a zone.
import ./names { Name }
import ./protocol { Kind }
import ./updates { Change }

// A key's leave to change a name and those below it. With no `kinds`, it's for all of them.
pub data Grant { key: Name, name: Name, kinds: List<Kind>? = none }

pub data Access { grants: List<Grant> = [], allow_unsigned: Bool = true }

// Why an update is refused. `first` is the first of its changes that no grant covers, if any.
pub data NotGranted { first: Change? }

// Fails unless these changes may be made with this key, or with none if they're unsigned.
pub fn Access.check(self, key: Name?, changes: [Change]) {
  claim succeeds == @permits(key, changes)

  if key is none and @allow_unsigned { return }

  held = @grants.filter(grant => key == grant.key)
  for change in changes {
    if not held.any(grant => grant.covers(change)) { fail NotGranted { first: change } }
  }

  if held.is_empty() { fail NotGranted { first: none } }
}

// Whether this is a key that has no grant for the whole of the zone, with every type.
pub fn Access.is_narrow(self, key: Name?, apex: Name) -> Bool {
  // A key that's kept from any set in the zone is narrow.
  claim every name: Name, kind: Kind {
    if key is some(signer) and name.is_within(apex) and not @lets(signer, name, kind) { result }
  }

  // One that may delete everything at the apex isn't, and nor is an unsigned update.
  claim if key is none or @permits(key, [Change { name: apex, action: :delete_all }]) { not result }

  signer = key else return false
  not @grants.any(
    grant => grant.key == signer and apex.is_within(grant.name) and grant.kinds is none
  )
}

fn Grant.covers(self, change: Change) -> Bool {
  if not change.name.is_within(@name) { return false }
  kinds = @kinds else return true
  change.action.kind() is some(kind) and kinds.has(kind)
}

// Whether a grant lets this key change the records of one kind at one name.
pub spec fn Access.lets(self, key: Name, name: Name, kind: Kind) -> Bool {
  any grant in @grants {
    grant.key == key
      and name.is_within(grant.name)
      and (grant.kinds is not some(kinds) or kinds.has(kind))
  }
}

// The rules in NOTES.md.
pub spec fn Access.permits(self, key: Name?, changes: [Change]) -> Bool {
  signer = key else return @allow_unsigned
  has_a_grant = any grant in @grants { grant.key == signer }
  has_a_grant and every change in changes {
    match change.action {
      :add(kind, _, _) | :delete_record(kind, _) | :delete_set(kind) =>
        @lets(signer, change.name, kind)
      :delete_all => any grant in @grants {
        grant.key == signer and change.name.is_within(grant.name) and grant.kinds is none
      }
    }
  }
}
