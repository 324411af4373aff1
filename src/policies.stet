// What the config says of the updates to one zone.
import addr
import ./grants { Access }
import ./names { Name }

pub data Policy {
  allow_updates: List<addr.Net>,
  access: Access = Access {},
  swap_aliases: Bool = false,
  inner_zones: List<Name> = [],  // The apexes of the config's zones that are directly inside it.
}

pub fn Policy.is_in_inner_zone(self, name: Name) -> Bool {
  @inner_zones.any(inner => name.is_within(inner))
}
