// The config file, which lists the zones to serve.
import addr
import json { Json }
import settings
import ./names { Name }
import ./zones { Authority }

type NameText = Text where names.parse(it) is not none, "must be a domain name"
type Ttl = Int where 0 <= it <= 0x7fff_ffff

data ZoneEntry is Json {
  name: NameText,
  name_servers: List<NameText>,
  contact: NameText,
  ttl: Ttl = 300,
  allow_updates: List<addr.Net>,
} where not name_servers.is_empty(), "a zone needs a name server"

data ConfigFile is Json { zones: List<ZoneEntry> }

pub data ZoneConfig {
  authority: Authority,
  name_servers: List<Name>,
  allow_updates: List<addr.Net>,
}

pub data Config { zones: Map<Name, ZoneConfig> }

fn name_of(text: NameText) -> Name { names.parse(text) else panic("its type says that it parses") }

pub fn read(path: Path) -> Config {
  var zones = Map<Name, ZoneConfig>()
  for entry in settings.json_file<ConfigFile>(path).zones {
    apex = name_of(entry.name)
    if zones.has(apex) {
      fail settings.invalid("--config", "lists {entry.name} twice")
    }

    name_servers = entry.name_servers.map(text => name_of(text))
    authority = Authority {
      primary: name_servers[0],
      contact: name_of(entry.contact),
      ttl: u32(entry.ttl),
    }

    zones[apex] = ZoneConfig { authority, name_servers, allow_updates: entry.allow_updates }
  }

  Config { zones }
}

// Returns the apex of the innermost zone that the name is in.
pub fn Config.zone_of(self, name: Name) -> Name? {
  claim if result is some(found) { @zones.has(found) and name.is_within(found) }
  claim if @zones.has(name) { result == name }

  var apex = copy name
  while not @zones.has(apex) {
    invariant name.is_within(apex) and (apex == name or not @zones.has(name))

    apex = try apex.parent()
  }

  apex
}

// A name above another of this server's zones exists, even if its own zone has nothing there.
pub fn Config.has_zone_within(self, name: Name) -> Bool {
  @zones.any((apex, _) => apex.is_within(name))
}
