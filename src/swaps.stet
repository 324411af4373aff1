// Swaps a name's addresses for an alias, or back, by adding deletions to the end of an update.
import ./config { ZoneConfig }
import ./grants { NotGranted }
import ./names { Name }
import ./nodes { Node }
import ./protocol { Kind, a, aaaa, cname }
import ./updates { Change, Update }
import ./zones { Zones }

pub type Swap =
  | nothing
  | made(Update)          // The update, with the deletions after its own changes.
  | withheld(NotGranted)  // Nothing gives way, so the update will be refused.

// A swap deletes records, so a key needs the same grants as if it had sent those deletions itself.
pub fn plan(zones: Zones, update: Update, zone: ZoneConfig, key: Name?) -> Swap {
  if not zone.swaps_aliases { return :nothing }
  deletions = deletions_for(zones, update)
  if deletions.is_empty() { return :nothing }
  zone.access.check(key, deletions) catch refusal { return :withheld(refusal) }
  :made(Update { ..update, changes: update.changes + deletions })
}

// Returns the deletions that would make way for the aliases and addresses that an update adds.
fn deletions_for(zones: Zones, update: Update) -> List<Change> {
  var added = Set<(Name, Kind)>(), deletions = List<Change>()
  for change in update.changes {
    if change.action is :add(kind, _, _) { added.add((change.name, kind)) }
  }

  for name, node in zones.changed_nodes(update.apex, update.changes) {
    adds_alias = added.has((name, cname))
    adds_address = added.has((name, a)) or added.has((name, aaaa))
    for kind in displaced_kinds(node, adds_alias, adds_address) {
      deletions.push(Change { name, action: :delete_set(kind) })
    }
  }

  deletions
}

// `node` is what the update's own changes would leave at a name.
fn displaced_kinds(node: Node, adds_alias: Bool, adds_address: Bool) -> List<Kind> {
  has_both = node.has(cname) and (node.has(a) or node.has(aaaa))
  if not has_both or adds_alias == adds_address { return [] }
  if adds_alias { [a, aaaa].filter(kind => node.has(kind)) } else { [cname] }
}
