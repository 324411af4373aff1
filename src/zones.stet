// The stored zones. Other modules can change them only through the methods here and in its parts.
part zones/updating, zones/rules, zones/terms, proofs/zones

import server/store
import ./grants { Access }
import ./names { Name }
import ./nodes { Node }
import ./policies { Policy }
import ./protocol { Kind, Rcode, Record, target_of }
import ./updates { Change, Condition, Refusal, Update }

// The SOA's refresh, retry and expire times, in seconds. Only a secondary server would use them.
const transfer_timers: [u32; 3] = [7_200, 3_600, 1_209_600]

// What the config says of a zone's SOA record. `ttl` is also how long a resolver may remember that
// a record is absent.
pub data Authority { primary: Name, contact: Name, ttl: u32 }

// `size` is the total `footprint` of the zone's nodes.
pub data Zone { authority: Authority, serial: u32, size: Int }

fn footprint(name: Name, node: Node) -> Int {
  claim result == weight(name, node)

  if node.is_empty() { 0 } else { Text(name).size + node.size() }
}

// A zone is known by its apex, which is the name at its top. A node's key is its zone's apex and
// its own name, and a name with no records has no row.
pub type Zones {
  pub readonly zones: store.Table<Name, Zone> = store.Table(),
  pub readonly nodes: store.Table<(Name, Name), Node> = store.Table(),
}

pub Zones is store.Tables

pub fn Zones.new() -> Zones { Zones {} }

pub fn Zones.zone(self, apex: Name) -> Zone {
  @zones.get(apex) else panic("each zone in the config is created at startup")
}

pub fn Zones.node(self, apex: Name, name: Name) -> Node {
  claim if @nodes.row((apex, name)) is some(row) {
    identical(result, row)
  } else {
    result.sets.size == 0
  }

  @nodes.get((apex, name)) else Node()
}

// Whether there are records at this name or below it, which is what makes it exist for a query.
pub fn Zones.has_names_within(self, apex: Name, name: Name) -> Bool {
  @nodes.all().under(apex).from((apex, name)).limit(1).keys().any(key => key.1.is_within(name))
}

pub fn Zones.soa(self, apex: Name) -> Record {
  Zone { authority, serial, .. } = @zone(apex)
  var value = authority.primary.to_wire() + authority.contact.to_wire()
  value.put_be32(serial)
  for timer in transfer_timers { value.put_be32(timer) }
  value.put_be32(authority.ttl)
  Record { name: apex, kind: protocol.soa, ttl: authority.ttl, value }
}

// Creates the zone if it's new, and otherwise brings its SOA record in line with the config. The
// name servers are only for a new zone, since updates may have changed them since.
pub fn Zones.configure(edit self, apex: Name, authority: Authority, name_servers: [Name]) {
  require not name_servers.is_empty()
  require not Node.of_name_servers(name_servers, authority.ttl).is_too_large()

  // A restart changes no record that an update made, and no other zone.
  claim every other: Name, name: Name {
    (other == apex and name == apex and (old self).zones.row(apex) is none)
      or identical(@nodes.row((other, name)), (old self).nodes.row((other, name)))
  }

  claim @zones.differs_only_at((old self).zones, apex)
  claim @zones.row(apex) is some(zone) and zone.authority == authority
  claim @follows_at(old self, apex)
  claim @kept_to_limits(old self)

  if @zones.get(apex) is some(zone) {
    if zone.authority != authority {
      @zones.put(apex, Zone { ..zone, authority, serial: zone.serial +% 1 })
    }

    return
  }

  node = Node.of_name_servers(name_servers, authority.ttl)
  @zones.insert(apex, Zone { authority, serial: 1, size: footprint(apex, node) })
  @nodes.put((apex, apex), node)
}
