// Zones and changes for the other tests to start from.
import addr
import ./client { certbot, deploy, named }
import ./config { Config, ZoneConfig }
import ./names { Name }
import ./policies { Policy }
import ./protocol { Kind, Record }
import ./secrets { Secret }
import ./updates { Change, Update }
import ./zones { Authority, Zones }

pub fn zone_config(networks: Str) -> ZoneConfig {
  allow_updates = addr.parse_nets(networks) catch _ { panic("not a list of networks") }
  ZoneConfig {
    authority: Authority { primary: named("ns.test"), contact: named("ops.test"), ttl: 60 },
    name_servers: [named("ns.test")],
    policy: Policy { allow_updates },
  }
}

pub fn config() -> Config {
  Config(Map.of_pairs([
    (named("a.test"), zone_config("10.1.0.0/16,2001:db8::/32")),
    (named("b.test"), zone_config("10.2.0.0/16")),
    (named("deep.down.a.test"), zone_config("10.4.0.0/16")),
    (named("inner.a.test"), zone_config("10.3.0.0/16")),
  ]))
}

pub fn policy(zone: Str = "a.test") -> Policy { config().zones[named(zone)].policy }

pub fn keys() -> Map<Name, Secret> {
  Map.of(
    [deploy, certbot],
    signer => (named(signer.key), secrets.parse(signer.base64_secret) else panic("a bad secret")),
  )
}

pub fn new_zones() -> Zones {
  var zones = Zones()
  for apex, zone in config().zones { zones.configure(apex, zone.authority, zone.name_servers) }
  zones
}

// Returns new zones, with these records added to a.test.
pub fn zones_with(records: [Record]) -> Zones {
  var zones = new_zones()
  changes = records.map(record => add(record))
  zones.apply(Update { apex: named("a.test"), changes }, policy(), none)
  zones
}

pub fn add(record: Record) -> Change {
  Change { name: record.name, action: :add(record.kind, record.ttl, record.value) }
}

pub fn delete(record: Record) -> Change {
  Change { name: record.name, action: :delete_record(record.kind, record.value) }
}

pub fn delete_set(name: Str, kind: Kind) -> Change {
  Change { name: named(name), action: :delete_set(kind) }
}

pub fn delete_name(name: Str) -> Change { Change { name: named(name), action: :delete_all } }
