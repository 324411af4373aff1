// The config file, which lists the zones to serve and the keys that may sign.
part config/checks

import addr
import json { Json }
import settings
import ./grants { Access, Grant }
import ./names { Name }
import ./nodes { Node }
import ./policies { Policy }
import ./protocol { Kind }
import ./secrets { Secret }
import ./zones { Authority }

type NameText = Text where names.parse(it) is not none, "must be a domain name"
type Ttl = Int where 0 <= it <= 0x7fff_ffff

type KindText = Text
  where protocol.parse_kind(it) is not none, "must be a type such as TXT or TYPE65"

type KindList = List<KindText> where not it.is_empty(), "can't be empty"

// Leaving a field out grants more, so a null that some tool wrote isn't taken for that.
data GrantEntry { key: NameText, name: NameText?, types: KindList? }
GrantEntry is Json { null_is_none = false }

data ZoneEntry {
  name: NameText,
  name_servers: List<NameText>,
  contact: NameText,
  ttl: Ttl = 300,
  allow_updates: List<addr.Net>,
  grants: List<GrantEntry>?,
  allow_unsigned: Bool?,
  swap_aliases: Bool = false,
} where not name_servers.is_empty(), "a zone needs a name server"

ZoneEntry is Json { null_is_none = false }

data KeyEntry is Json { name: NameText, secret: Text }

data ConfigFile is Json { keys: List<KeyEntry> = [], zones: List<ZoneEntry> }

pub data ZoneConfig { authority: Authority, name_servers: List<Name>, policy: Policy }
  where not name_servers.is_empty()
    and not Node.of_name_servers(name_servers, authority.ttl).is_too_large()

pub data Config { zones: Map<Name, ZoneConfig>, keys: Map<Name, Secret> }

fn name_of(text: NameText) -> Name { names.parse(text) else panic("its type says that it parses") }

fn kind_of(text: KindText) -> Kind {
  protocol.parse_kind(text) else panic("its type says that it parses")
}

pub fn read(path: Path) -> Config {
  file = settings.json_file<ConfigFile>(path)
  check_keys(file.keys)
  check_zones(file.zones)
  config = Config(
    Map.of(file.zones, entry => (name_of(entry.name), zone_config_of(entry))),
    Map.of(file.keys, entry => (name_of(entry.name), secret_of(entry))),
  )
  check_grants(config)
  config
}

fn secret_of(key: KeyEntry) -> Secret {
  secrets.parse(key.secret) else panic("`check_keys` has passed it")
}

fn zone_config_of(zone: ZoneEntry) -> ZoneConfig {
  name_servers = zone.name_servers.map(text => name_of(text))
  ZoneConfig {
    authority: Authority {
      primary: name_servers[0],
      contact: name_of(zone.contact),
      ttl: u32(zone.ttl),
    },
    name_servers,
    policy: Policy {
      allow_updates: zone.allow_updates,
      access: access_of(zone),
      swap_aliases: zone.swap_aliases,
    },
  }
}

fn access_of(zone: ZoneEntry) -> Access {
  // `allow_unsigned` always means what it says. If it's left out, it's grants that close a zone.
  claim result.allow_unsigned == (zone.allow_unsigned else (zone.grants is none))

  entries = zone.grants else return Access { allow_unsigned: zone.allow_unsigned != false }
  Access {
    grants: entries.map(entry => Grant {
      key: name_of(entry.key),
      name: name_of(entry.name else zone.name),
      kinds: entry.types.map(types => types.map(text => kind_of(text))),
    }),
    allow_unsigned: zone.allow_unsigned == true,
  }
}

// Tells each zone's policy of the zones inside it.
pub fn Config.new(
  take zones: Map<Name, ZoneConfig>,
  take keys: Map<Name, Secret> = Map(),
) -> Config {
  // It adds only zones that are really inside, since a name server's host in one isn't checked.
  claim if lists_only_inner_zones(old zones) { lists_only_inner_zones(result.zones) }

  var config = Config { zones, keys }
  for apex in config.zones.keys() {
    invariant every name: Name { config.zones.has(name) == (old zones).has(name) }
    invariant if lists_only_inner_zones(old zones) { lists_only_inner_zones(config.zones) }

    if apex.parent() is some(parent) and config.zone_of(parent) is some(outer) {
      prove apex != outer and apex.is_within(outer)
      config.zones[outer].policy.inner_zones.push(apex)
    }
  }

  config
}

spec fn lists_only_inner_zones(served: Map<Name, ZoneConfig>) -> Bool {
  every apex, zone in served {
    every inner in zone.policy.inner_zones {
      served.has(inner) and inner != apex and inner.is_within(apex)
    }
  }
}

// Returns the apex of the innermost zone that the name is in.
pub fn Config.zone_of(self, name: Name) -> Name? {
  claim if result is some(found) { @zones.has(found) and name.is_within(found) }
  claim if @zones.has(name) { result == name }

  var apex = copy name
  while not @zones.has(apex) {
    invariant name.is_within(apex) and (apex == name or not @zones.has(name))

    apex = try apex.parent()
  }

  apex
}

// A name above another of this server's zones exists, even if its own zone has nothing there.
pub fn Config.has_zone_within(self, name: Name) -> Bool {
  @zones.any((apex, _) => apex.is_within(name))
}
