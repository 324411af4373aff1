// Answers ordinary queries (RFC 1034, section 4.3.2, with wildcards as in RFC 4592).
import ./config { Config }
import ./names { Name }
import ./nodes { Node }
import ./protocol { Kind, Record, Transport, target_of }
import ./replies { Reply }
import ./requests { Question }
import ./zones { Zones }

const max_aliases = 16
const min_address_size = 15  // In a reply, at a name of one byte.

pub fn answer(config: Config, zones: Zones, question: Question, transport: Transport) -> Reply {
  Question { name, kind, class, .. } = question
  if class != protocol.class_internet { return Reply { rcode: :refused } }
  if protocol.is_meta(kind) and kind != protocol.any_kind {
    return Reply { rcode: :not_implemented }
  }

  apex = config.zone_of(name) else return Reply { rcode: :refused }

  var reply = Reply { is_authoritative: true }, current = copy name
  loop {
    match locate(config, zones, apex, current, kind) {
      :missing => return Reply { ..reply, rcode: :no_such_name, authority: [zones.soa(apex)] }
      :delegated(cut) => return if reply.answers.is_empty() {
        referral(config, zones, apex, cut, transport)
      } else {
        reply
      }
      :found(node) => {
        found = records_for(zones, apex, node, current, kind)
        if not found.is_empty() { return Reply { ..reply, answers: reply.answers + found } }
        [alias] = node.records(current, protocol.cname)[..]
          else return Reply { ..reply, authority: [zones.soa(apex)] }

        // The resolver takes over from an alias that leaves the zone, loops or goes on too long.
        current = target_of(alias)
        reply.answers.push(alias)
        is_loop = reply.answers.any(record => record.name == current)
        if config.zone_of(current) != apex or is_loop or reply.answers.size == max_aliases {
          return reply
        }
      }
    }
  }
}

type Location = found(Node) | delegated(cut: Name) | missing

// Walks down from the apex to the name. The first name on the way that has name servers begins
// someone else's zone, and the first that doesn't exist is where a wildcard may stand in.
fn locate(config: Config, zones: Zones, apex: Name, name: Name, kind: Kind) -> Location {
  var current = copy apex, node = zones.node(apex, apex)
  labels = name.labels()
  for _, label in reverse labels[..labels.size - apex.labels().size] {
    child = current.child(label)
    if not zones.has_names_within(apex, child) and not config.has_zone_within(child) {
      wildcard = current.child("*")
      if not zones.has_names_within(apex, wildcard) { return :missing }
      return :found(zones.node(apex, wildcard))
    }

    // A delegation's DS records belong to the parent.
    node = zones.node(apex, child)
    if node.has(protocol.ns) and not (child == name and kind == protocol.ds) {
      return :delegated(child)
    }

    current = child
  }

  :found(node)
}

// A query for any kind gets just one set (RFC 8482), which keeps the reply small.
fn records_for(zones: Zones, apex: Name, node: Node, name: Name, kind: Kind) -> List<Record> {
  if name == apex and kind == protocol.soa { return [zones.soa(apex)] }
  if kind != protocol.any_kind { return node.records(name, kind) }
  node.records(name, node.sets.keys().min() else return [])
}

// Returns a delegation's name servers, with those of their addresses that the zone has.
fn referral(config: Config, zones: Zones, apex: Name, cut: Name, transport: Transport) -> Reply {
  // Unless it's truncated, it has every name server, and every address that the zone has for one.
  claim if not result.is_truncated {
    result.authority == zones.node(apex, cut).records(cut, protocol.ns)
      and every server in result.authority {
        has_addresses(result.additional, config, zones, apex, target_of(server))
      }
  }

  authority = zones.node(apex, cut).records(cut, protocol.ns)
  var additional = List<Record>()
  for server in authority {
    host = target_of(server)
    if config.zone_of(host) != apex { continue }  // What's left under an inner zone is hidden.
    node = zones.node(apex, host)
    additional += node.records(host, protocol.a) + node.records(host, protocol.aaaa)

    // Once they can't fit, gathering the rest would be wasted work.
    if additional.size * min_address_size > transport.max_reply_size {
      return Reply { is_truncated: true }
    }
  }

  Reply { authority, additional }
}

spec fn has_addresses(
  records: [Record],
  config: Config,
  zones: Zones,
  apex: Name,
  host: Name,
) -> Bool {
  if config.zone_of(host) != apex { return true }
  node = zones.node(apex, host)
  has_v4 = every record in node.records(host, protocol.a) { records.has(record) }
  has_v4 and every record in node.records(host, protocol.aaaa) { records.has(record) }
}
