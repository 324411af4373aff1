// All that makes a config bad, besides what its types rule out. The first fault is the one that's
// reported.
part of config

// A complaint quotes nothing from a key, since even its name may be a misplaced secret.
fn check_keys(keys: [KeyEntry]) {
  var seen = Set<Name>()
  for at, key in keys {
    if not seen.add(name_of(key.name)) {
      fail settings.invalid("--config", "key {at + 1} repeats a name")
    }

    if secrets.parse(key.secret) is none {
      fail settings.invalid(
        "--config",
        "key {at + 1} needs base64 of at least {secrets.min_size} bytes",
      )
    }
  }
}

fn check_zones(entries: [ZoneEntry]) {
  var seen = Set<Name>()
  for zone in entries {
    apex = name_of(zone.name)
    if not seen.add(apex) { fail settings.invalid("--config", "lists {zone.name} twice") }

    which: LogLine = "zone {apex.display()}"
    hosts = zone.name_servers.map(text => name_of(text))
    if Node.of_name_servers(hosts, u32(zone.ttl)).is_too_large() {
      limit = describe_size(nodes.max_set_size)
      fail settings.invalid("--config", "{which} has `name_servers` of over {limit} as a set")
    }

    if zone.allow_unsigned == false and zone.grants is none {
      fail settings.invalid(
        "--config",
        "{which} needs `grants`, since its `allow_unsigned` is false",
      )
    }
  }
}

// A LogLine would put quotes around the text that `with_commas` returns.
fn describe_size(size: Int) -> LogLine {
  require 1_000 <= size < 1_000_000

  "{size / 1_000},{(size % 1_000).zero_pad(3)} bytes"
}

// This needs all of the zones and keys, so it comes last. A complaint doesn't quote a grant's key,
// where someone may have put the secret.
fn check_grants(config: Config) {
  for apex, zone in config.zones {
    for at, grant in zone.policy.access.grants {
      which: LogLine = "grant {at + 1} of {apex.display()}"
      if not config.keys.has(grant.key) {
        fail settings.invalid("--config", "{which} has an unknown key")
      }

      if config.zone_of(grant.name) != apex {
        fail settings.invalid("--config", "{which} has a name outside its zone")
      }
    }
  }
}
