// Answers ordinary queries.
import ./config { Config }
import ./names { Name }
import ./protocol { Kind, Record }
import ./replies { Reply }
import ./requests { Question }
import ./zones { Zones }

pub fn answer(config: Config, zones: Zones, question: Question) -> Reply {
  Question { name, kind, class, .. } = question
  if class != protocol.class_internet { return Reply { rcode: :refused } }
  if protocol.is_meta(kind) and kind != protocol.any_kind {
    return Reply { rcode: :not_implemented }
  }

  apex = config.zone_of(name) else return Reply { rcode: :refused }

  if not zones.has_names_within(apex, name) {
    return Reply { rcode: :no_such_name, is_authoritative: true, authority: [zones.soa(apex)] }
  }

  answers = records_for(zones, apex, name, kind)
  Reply {
    is_authoritative: true,
    answers,
    authority: if answers.is_empty() { [zones.soa(apex)] } else { [] },
  }
}

// A query for any kind gets just one set (RFC 8482), which keeps the reply small.
fn records_for(zones: Zones, apex: Name, name: Name, kind: Kind) -> List<Record> {
  if name == apex and kind == protocol.soa { return [zones.soa(apex)] }
  node = zones.node(apex, name)
  if kind != protocol.any_kind { return node.records(name, kind) }
  node.records(name, node.sets.keys().min() else return [])
}
