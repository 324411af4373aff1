// Swaps a name's addresses for an alias, or back, by adding deletions to the end of an update.
import ./grants { NotGranted }
import ./names { Name }
import ./nodes { Node }
import ./policies { Policy }
import ./protocol { Kind, a, aaaa, cname }
import ./updates { Change, Update }
import ./zones { Zones }

pub type Swap =
  | nothing
  | made(Update)          // The update, with the deletions after its own changes.
  | withheld(NotGranted)  // Nothing gives way, so the update will be refused.

// A swap deletes records, so a key needs the same grants as if it had sent those deletions itself.
pub fn plan(zones: Zones, update: Update, policy: Policy, key: Name?) -> Swap {
  // A zone without the setting never swaps, and one with it does whenever the key may.
  claim if not policy.swap_aliases { result is :nothing }
  claim if result is :nothing and policy.swap_aliases { makes_way([], zones, update) }
  claim if result is :withheld(_) {
    any deletions: List<Change> {
      makes_way(deletions, zones, update)
        and deletions.size > 0
        and not policy.access.permits(key, deletions)
    }
  }

  claim if result is :made(whole) { is_swap_of(whole, zones, update) }

  // A swap gives a key nothing that it wasn't granted.
  claim if result is :made(whole) and policy.access.permits(key, update.changes) {
    policy.access.permits(key, whole.changes)
  }

  if not policy.swap_aliases { return :nothing }
  deletions = deletions_for(zones, update)
  if deletions.is_empty() { return :nothing }
  policy.access.check(key, deletions) catch refusal { return :withheld(refusal) }
  :made(Update { ..update, changes: update.changes + deletions })
}

// Returns the deletions that would make way for the aliases and addresses that an update adds.
fn deletions_for(zones: Zones, update: Update) -> List<Change> {
  claim makes_way(result, zones, update)

  added = additions(update.changes)
  nodes = zones.preview(update)
  var deletions = List<Change>()
  for name, node in nodes {
    invariant every done: Name, kind: Kind {
      if nodes.has(done) and not _rest.has(done) and gives_way(zones, update, done, kind) {
        deletions.has(Change { name: done, action: :delete_set(kind) })
      }
    }

    adds_alias = added.has((name, cname))
    adds_address = added.has((name, a)) or added.has((name, aaaa))
    kinds = displaced_kinds(node, adds_alias, adds_address)
    prove every kind: Kind { kinds.has(kind) == gives_way(zones, update, name, kind) }
    deletions.append(kinds.map(kind => Change { name, action: :delete_set(kind) }))
  }

  prove every name: Name, kind: Kind {
    if gives_way(zones, update, name, kind) and zones.node(update.apex, name).keeps_alias_alone() {
      nodes.has(name)
    }
  }

  deletions
}

fn additions(changes: [Change]) -> Set<(Name, Kind)> {
  claim every name: Name, kind: Kind { result.has((name, kind)) == adds(changes, name, kind) }

  var added = Set<(Name, Kind)>()
  for change in changes {
    if change.action is :add(kind, _, _) { added.add((change.name, kind)) }
  }

  added
}

// `node` is what the update's own changes would leave at a name.
fn displaced_kinds(node: Node, adds_alias: Bool, adds_address: Bool) -> List<Kind> {
  has_both = node.has(cname) and (node.has(a) or node.has(aaaa))
  if not has_both or adds_alias == adds_address { return [] }
  if adds_alias { [a, aaaa].filter(kind => node.has(kind)) } else { [cname] }
}

// ## The words that the claims use

spec fn adds(changes: [Change], name: Name, kind: Kind) -> Bool {
  any change in changes {
    change.name == name and change.action is :add(added, _, _) and added == kind
  }
}

// The rule in NOTES.md, for one set.
spec fn gives_way(was: Zones, update: Update, name: Name, kind: Kind) -> Bool {
  opaque
  adds_alias = adds(update.changes, name, cname)
  adds_address = adds(update.changes, name, a) or adds(update.changes, name, aaaa)
  leaves_alias = was.would_have(update, name, cname)
  leaves_address = was.would_have(update, name, a) or was.would_have(update, name, aaaa)
  was.would_have(update, name, kind)
    and if kind == cname {
      leaves_address and adds_address and not adds_alias
    } else {
      (kind == a or kind == aaaa) and leaves_alias and adds_alias and not adds_address
    }
}

// Whether these delete just the sets that give way. No name that's stored shares an alias.
spec fn makes_way(deletions: [Change], was: Zones, update: Update) -> Bool {
  has_no_others = every change in deletions {
    change.action is :delete_set(kind) and gives_way(was, update, change.name, kind)
  }

  has_no_others and every name: Name, kind: Kind {
    if gives_way(was, update, name, kind) and was.node(update.apex, name).keeps_alias_alone() {
      deletions.has(Change { name, action: :delete_set(kind) })
    }
  }
}

// Whether `whole` is the update, followed by the deletions that make way for it.
pub spec fn is_swap_of(whole: Update, was: Zones, update: Update) -> Bool {
  size = update.changes.size
  whole.apex == update.apex
    and identical(whole.conditions, update.conditions)
    and whole.changes.size > size
    and whole.changes[..size] == update.changes
    and makes_way(whole.changes[size..], was, update)
}

// ## What a swap leaves

// A name has the records and TTLs that the update's own changes leave, less the sets that give way.
pub proof fn takes_just_what_gives_way(
  was: Zones,
  after: Zones,
  update: Update,
  whole: Update,
  name: Name,
  kind: Kind,
  value: List<u8>,
) {
  require is_swap_of(whole, was, update) and after.results_from(was, whole)
  require was.node(update.apex, name).keeps_alias_alone()

  node = after.node(update.apex, name)
  claim node.holds(kind, value)
    == (was.would_hold(update, name, kind, value) and not gives_way(was, update, name, kind))
  claim if node.has(kind) { node.ttl(kind) == was.ttl_after(update, name, kind) }

  zones.deleted_sets_go(was, after, update, whole, name, kind, value)
}

// A swap never takes a site down or loses its mail: a name that loses a record to one lost an alias
// or an address, and has the other.
pub proof fn leaves_a_site_up(
  was: Zones,
  after: Zones,
  update: Update,
  whole: Update,
  name: Name,
  kind: Kind,
  value: List<u8>,
) {
  require is_swap_of(whole, was, update) and after.results_from(was, whole)

  node = after.node(update.apex, name)
  claim if was.would_hold(update, name, kind, value) and not node.holds(kind, value) {
    ((kind == a or kind == aaaa) and node.has(cname))
      or (kind == cname and (node.has(a) or node.has(aaaa)))
  }

  prove every other: Kind, kept: List<u8> {
    if was.would_hold(update, name, other, kept) and not gives_way(was, update, name, other) {
      node.holds(other, kept)
    }
  } by {
    zones.deleted_sets_go(was, after, update, whole, name, other, kept)
  }
}

// An update that's accepted without the setting has nothing to swap, so it has the same result.
pub proof fn spares_what_was_accepted(
  was: Zones,
  after: Zones,
  update: Update,
  policy: Policy,
  key: Name?,
  name: Name,
  kind: Kind,
) {
  require after.kept_the_rules(was, update, policy, key) and was.zones.row(update.apex) is not none
  require was.node(update.apex, name).keeps_alias_alone()
  claim not gives_way(was, update, name, kind)

  // A set gives way only where an alias would sit beside one of these.
  zones.accepted_alias_is_alone(was, after, update, policy, key, name, a)
  zones.accepted_alias_is_alone(was, after, update, policy, key, name, aaaa)
}
