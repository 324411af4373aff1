// What an update asks for, and why it may be refused.
import ./names { Name }
import ./nodes { Edit }
import ./protocol { Kind, Rcode }

// A precondition. It's about the records at exactly that name, so no wildcard or alias is followed,
// and a name that only has names below it isn't in use.
pub type Condition =
  | name_in_use(name: Name)
  | name_unused(name: Name)
  | set_exists(name: Name, kind: Kind)
  | set_absent(name: Name, kind: Kind)
  | set_equals(name: Name, kind: Kind, values: Set<List<u8>>)

pub data Change { name: Name, action: Edit }

// The conditions are tested first, and then the changes are made in order.
pub data Update { apex: Name, conditions: List<Condition> = [], changes: List<Change> }

pub table Refusal        | rcode: Rcode {
  malformed              | :format_error
  unknown_zone           | :not_authorized
  not_allowed            | :refused
  outside_zone           | :not_in_zone
  soa_is_fixed           | :refused
  dname_unsupported      | :refused
  name_missing           | :no_such_name
  name_present           | :name_exists
  set_missing            | :no_such_set
  set_present            | :set_exists
  set_differs            | :no_such_set
  alias_not_alone        | :refused
  no_name_server         | :refused
  no_working_name_server | :refused
  name_too_large         | :refused
  zone_too_large         | :refused
}
