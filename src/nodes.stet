// The records at one name, and the ways to edit them.
import server/store
import ./names { Name }
import ./protocol { Kind, Record }

// A set fits in the largest reply by UDP. This leaves room for the header, the longest question and
// an OPT record.
pub const max_set_size = 3_800

// Each change to a name rewrites all of its records.
const max_node_size = 16 << 10

// The records of one kind at one name. They share a TTL (RFC 2181), and have no order.
pub data RecordSet { ttl: u32, values: Set<List<u8>> } where not values.is_empty()

// Returns how many bytes the set takes in a reply.
fn RecordSet.size(self) -> Int { @values.keys().sum(value => 12 + value.size) }

spec fn RecordSet.weight(self) -> Int { @values.keys().sum(value => value.size + 12) }

pub type Node { pub readonly sets: Map<Kind, RecordSet> = Map() }
pub Node is store.Row

pub type Edit =
  | add(kind: Kind, ttl: u32, value: List<u8>)
  | delete_record(kind: Kind, value: List<u8>)
  | delete_set(kind: Kind)
  | delete_all

// Returns the kind that this edits, or none if it's all of them.
pub fn Edit.kind(self) -> Kind? {
  match self {
    :add(kind, _, _) | :delete_record(kind, _) | :delete_set(kind) => kind
    :delete_all => none
  }
}

// Whether a record is there after this edit of its name, given whether it was before.
pub spec fn Edit.leaves(self, kind: Kind, value: List<u8>, was_there: Bool) -> Bool {
  match self {
    :add(added, _, new_value) if added == kind =>
      new_value == value or (was_there and kind != protocol.cname)
    :add(_, _, _) => was_there
    :delete_record(deleted, old_value) => was_there and not (deleted == kind and old_value == value)
    :delete_set(deleted) => was_there and deleted != kind
    :delete_all => false
  }
}

// The TTL that a set has after this edit of its name, if it's still there, given the one it had.
pub spec fn Edit.leaves_ttl(self, kind: Kind, ttl: u32?) -> u32? {
  if self is :add(added, new_ttl, _) and added == kind { new_ttl } else { ttl }
}

pub fn Node.new() -> Node { Node {} }

pub fn Node.of_name_servers(hosts: [Name], ttl: u32) -> Node {
  require not hosts.is_empty()
  claim result.has(protocol.ns) and result.keeps_alias_alone()

  var node = Node()
  node.sets[protocol.ns] = RecordSet { ttl, values: Set.of(hosts.map(host => host.to_wire())) }
  node
}

pub fn Node.is_empty(self) -> Bool { @sets.is_empty() }

pub fn Node.has(self, kind: Kind) -> Bool { @sets.has(kind) }

pub spec fn Node.holds(self, kind: Kind, value: List<u8>) -> Bool {
  @sets.get(kind) is some(set) and set.values.has(value)
}

pub spec fn Node.ttl(self, kind: Kind) -> u32? { @sets.get(kind)?.ttl }

// Whether there's an alias beside any other record, which may be another alias.
pub spec fn Node.shares_an_alias(self) -> Bool {
  opaque
  any target: List<u8>, kind: Kind, value: List<u8> {
    @holds(protocol.cname, target)
      and @holds(kind, value)
      and (kind != protocol.cname or value != target)
  }
}

// Whether this has no alias, or else has one and nothing more.
pub fn Node.keeps_alias_alone(self) -> Bool {
  claim result == not @shares_an_alias()

  alias = @sets.get(protocol.cname) else return true
  @sets.size == 1 and alias.values.size == 1
}

pub spec fn Node.weight(self) -> Int {
  opaque
  @sets.values().sum(set => set.weight())
}

// The limits in NOTES.md.
pub spec fn Node.fits(self) -> Bool {
  opaque
  @weight() <= 16 * 1024 and every _, set in @sets { set.weight() <= 3_800 }
}

pub fn Node.size(self) -> Int {
  claim result == @weight()

  @sets.values().sum(set => set.size())
}

pub fn Node.is_too_large(self) -> Bool {
  claim result == not @fits()

  @size() > max_node_size or @sets.any((_, set) => set.size() > max_set_size)
}

// Returns the records of one kind, as they'd be at `name`.
pub fn Node.records(self, name: Name, kind: Kind) -> List<Record> {
  set = @sets.get(kind) else return []
  set.values.map(value => Record { name, kind, ttl: set.ttl, value })
}

// Whether this has just the records and TTLs that the edit leaves of `was`.
pub spec fn Node.follows(self, was: Node, change: Edit) -> Bool {
  opaque
  has_records = every kind: Kind, value: List<u8> {
    @holds(kind, value) == change.leaves(kind, value, was.holds(kind, value))
  }

  has_ttls = every kind: Kind {
    if @has(kind) { @ttl(kind) == change.leaves_ttl(kind, was.ttl(kind)) }
  }

  has_records and has_ttls
}

// Adding a record gives its whole set the new TTL, and adding an alias replaces the one before.
// Deleting what isn't there does nothing.
pub fn Node.apply(edit self, change: Edit) {
  claim @follows(old self, change)

  match change {
    :add(kind, ttl, value) => {
      var values = if kind == protocol.cname { Set<List<u8>>() } else { @take_values(kind) }
      values.add(value)
      @sets[kind] = RecordSet { ttl, values }
    }
    :delete_record(kind, value) => {
      RecordSet { ttl, values } = @sets.swap_remove(kind) else return
      var rest = values
      rest.swap_remove(value)
      if not rest.is_empty() { @sets[kind] = RecordSet { ttl, values: rest } }
    }
    :delete_set(kind) => _ = @sets.swap_remove(kind)
    :delete_all => @sets.clear()
  }
}

fn Node.take_values(edit self, kind: Kind) -> Set<List<u8>> {
  set = @sets.swap_remove(kind) else return Set()
  set.values
}
