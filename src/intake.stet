// Checks an update's caller against its zone, and reads its sections (RFC 2136, sections 2 and 3).
// Nothing here depends on what the zone holds.
import addr { Addr }
import ./config { Config }
import ./names { Name }
import ./nodes { Edit }
import ./protocol { Kind, any_kind, class_any, class_internet, class_none }
import ./requests { Entry, Request }
import ./updates { Change, Condition, Refusal, Update }
import ./values

const max_ttl = 0x7fff_ffff

// In an update, the question names the zone, the answers are the preconditions, and the authority
// section has the changes.
pub fn admit(config: Config, caller: Addr, request: Request, message: [u8]) -> Update {
  // An update gets through only for a zone that lists its caller's address.
  claim if succeeds {
    config.zones.get(result.apex) is some(zone)
      and any network in zone.policy.allow_updates { network.contains(caller) }
  }

  // A caller that the zone lists is never turned away for its address.
  claim if fails :not_allowed {
    config.zones.get(request.question.name) is some(zone)
      and every network in zone.policy.allow_updates { not network.contains(caller) }
  }

  // It's for the zone that it names, has as many changes as were sent, and each is inside that
  // zone.
  claim if succeeds {
    result.apex == request.question.name
      and result.changes.size == request.authority.size
      and every change in result.changes { config.zone_of(change.name) == result.apex }
  }

  apex = request.question.name
  if request.question.kind != protocol.soa { fail Refusal.malformed }
  if request.question.class != class_internet { fail Refusal.unknown_zone }
  zone = config.zones.get(apex) else fail Refusal.unknown_zone
  if not zone.policy.allow_updates.any(network => network.contains(caller)) {
    fail Refusal.not_allowed
  }

  conditions = read_conditions(config, apex, message, request.answers)
  changes = request.authority.map(entry => Change {
    name: read_name(config, apex, message, entry),
    action: read_edit(message, entry),
  })

  Update { apex, conditions, changes }
}

// A name in another of this server's zones is outside, even if that zone is below this one.
fn read_name(config: Config, apex: Name, message: [u8], entry: Entry) -> Name {
  (name, _) = names.read(message, entry.name_at) else fail Refusal.malformed
  if config.zone_of(name) != apex { fail Refusal.outside_zone }
  name
}

fn read_value(message: [u8], entry: Entry) -> List<u8> {
  if protocol.is_meta(entry.kind) { fail Refusal.malformed }
  values.read(message, entry) else fail Refusal.malformed
}

// Reads an entry that has no value. Returns its kind, or none if it stands for the whole name.
fn read_scope(entry: Entry) -> Kind? {
  if entry.end != entry.value_at { fail Refusal.malformed }
  if entry.kind == any_kind { return none }
  if protocol.is_meta(entry.kind) { fail Refusal.malformed }
  entry.kind
}

// The entries with values are gathered into whole sets, which are tested last.
fn read_conditions(config: Config, apex: Name, message: [u8], entries: [Entry]) -> List<Condition> {
  var conditions = List<Condition>(), sets = Map<(Name, Kind), Set<List<u8>>>()
  for entry in entries {
    if entry.ttl != 0 { fail Refusal.malformed }
    name = read_name(config, apex, message, entry)
    if entry.class == class_internet {
      sets.get_or_insert((name, entry.kind), Set()).add(read_value(message, entry))
    } else if entry.class == class_any {
      conditions.push(
        if read_scope(entry) is some(kind) { :set_exists(name, kind) } else { :name_in_use(name) }
      )
    } else if entry.class == class_none {
      conditions.push(
        if read_scope(entry) is some(kind) { :set_absent(name, kind) } else { :name_unused(name) }
      )
    } else {
      fail Refusal.malformed
    }
  }

  for (name, kind), set in sets { conditions.push(:set_equals(name, kind, set)) }
  conditions
}

fn read_edit(message: [u8], entry: Entry) -> Edit {
  if entry.kind == protocol.soa { fail Refusal.soa_is_fixed }

  // A DNAME redirects all the names below it, which queries here wouldn't do.
  if entry.kind == protocol.dname { fail Refusal.dname_unsupported }

  if entry.class == class_internet and entry.ttl <= max_ttl {
    :add(entry.kind, entry.ttl, read_value(message, entry))
  } else if entry.class == class_none and entry.ttl == 0 {
    :delete_record(entry.kind, read_value(message, entry))
  } else if entry.class == class_any and entry.ttl == 0 {
    if read_scope(entry) is some(kind) { :delete_set(kind) } else { :delete_all }
  } else {
    fail Refusal.malformed
  }
}
