// Answers ordinary queries.
import ./config { Config }
import ./protocol
import ./replies { Reply }
import ./requests { Question }
import ./zones { Zones }

pub fn answer(config: Config, zones: Zones, question: Question) -> Reply {
  if question.class != protocol.class_internet { return Reply { rcode: :refused } }
  apex = config.zone_of(question.name) else return Reply { rcode: :refused }
  if question.name != apex or question.kind != protocol.soa {
    return Reply { rcode: :not_implemented }
  }

  Reply { is_authoritative: true, answers: [zones.soa(apex)] }
}
