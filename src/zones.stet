// The stored zones. Other modules can change them only through the methods here.
import server/store
import ./names { Name }
import ./protocol { Record }

// The SOA's refresh, retry and expire times, in seconds. Only a secondary server would use them.
const transfer_timers: [u32; 3] = [7_200, 3_600, 1_209_600]

// What the config says of a zone's SOA record. `ttl` is also how long a resolver may remember that
// a record is absent.
pub data Authority { primary: Name, contact: Name, ttl: u32 }

pub data Zone { authority: Authority, serial: u32 }

pub type Zones { pub readonly zones: store.Table<Name, Zone> = store.Table() }
pub Zones is store.Tables

pub fn Zones.new() -> Zones { Zones {} }

pub fn Zones.zone(self, apex: Name) -> Zone {
  @zones.get(apex) else panic("each zone in the config is created at startup")
}

pub fn Zones.soa(self, apex: Name) -> Record {
  Zone { authority, serial, .. } = @zone(apex)
  var value = authority.primary.to_wire() + authority.contact.to_wire()
  value.put_be32(serial)
  for timer in transfer_timers { value.put_be32(timer) }
  value.put_be32(authority.ttl)
  Record { name: apex, kind: protocol.soa, ttl: authority.ttl, value }
}

// Creates the zone if it's new, and otherwise brings its SOA record in line with the config.
pub fn Zones.configure(edit self, apex: Name, authority: Authority) {
  zone = @zones.get(apex) else return @zones.insert(apex, Zone { authority, serial: 1 })
  if zone.authority != authority {
    @zones.put(apex, Zone { ..zone, authority, serial: zone.serial +% 1 })
  }
}
