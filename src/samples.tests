// Zones for the other tests to start from.
import ./client { named }
import ./config { Config, ZoneConfig }
import ./zones { Authority, Zones }

pub fn config() -> Config {
  zone = ZoneConfig {
    authority: Authority { primary: named("ns.test"), contact: named("ops.test"), ttl: 60 },
    name_servers: [named("ns.test")],
  }

  Config { zones: Map.of(["a.test", "b.test", "inner.a.test"], name => (named(name), zone)) }
}

pub fn new_zones() -> Zones {
  var zones = Zones()
  for apex, zone in config().zones { zones.configure(apex, zone.authority, zone.name_servers) }
  zones
}
