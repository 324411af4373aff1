// What an update asks for, and why it may be refused.
import ./names { Name }
import ./nodes { Edit }
import ./protocol { Rcode }

pub data Change { name: Name, action: Edit }

// The changes are made in order.
pub data Update { apex: Name, changes: List<Change> }

pub table Refusal | rcode: Rcode {
  alias_not_alone | :refused
  no_name_server  | :refused
}
