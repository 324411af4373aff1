// Works out the reply to a message.
import ./config { Config }
import ./gate
import ./protocol { Rcode }
import ./queries
import ./replies { Reply }
import ./requests { Header, Message, Opcode, Request }
import ./signatures { Signing }
import ./state { database }

pub const time_limit = 5s  // For each message. A shutdown waits for those that have begun.

// Returns none if there's to be no reply.
pub fn respond(config: Config, message: Message) -> List<u8>? {
  // The reply to an update carries its verdict, and without a verdict there's no reply.
  claim every gate.run_update(request: asked) returned verdict {
    match verdict {
      some(rcode) => result is some(bytes) and replies.answers_with(bytes, asked.header, rcode)
      none => result is none
    }
  }

  // Only a query is told NOERROR without that verdict.
  claim before replies.header_only(_, rcode, _) { rcode != :no_error }
  claim before replies.write(asked, reply, _, _) {
    reply.rcode != :no_error
      or asked.header.opcode() is :query
      or gate.run_update returned some(:no_error)
  }

  // An update goes on only if it's unsigned, or with a signature that's right for its own bytes.
  claim before signatures.check(keys, bytes) {
    identical(keys, config.keys) and bytes == message.bytes
  }

  claim before gate.run_update(message: sent, signature: checked) {
    sent == message and match checked {
      some(signed) => signatures.check returned :right(signed)
      none => signatures.check returned :unsigned
    }
  }

  header = try requests.read_header(message.bytes)
  signing = signatures.check(config.keys, message.bytes)
  if header.opcode() is :other { return turn_away(config, header, signing, :not_implemented) }
  if signing is :malformed { return turn_away(config, header, signing, :format_error) }
  request = requests.read(header, message.bytes)
    else return turn_away(config, header, signing, :format_error)

  reply = match route(header.opcode(), signing.error(Clock.now()), unsupported_feature(request)) {
    :error(rcode) => Reply { rcode }
    :query => queries.answer(config, database.state().zones, request.question, message.transport)
    :update => {
      signature = if signing is :right(checked) { some(checked) } else { none }
      Reply { rcode: try gate.run_update(config, request, message, signature) }
    }
  }

  seal = signing.seal(config.keys, reply.rcode, Clock.now())
  replies.write(request, reply, message.transport, seal)
}

fn turn_away(config: Config, header: Header, signing: Signing, rcode: Rcode) -> List<u8> {
  replies.header_only(header, rcode, signing.seal(config.keys, rcode, Clock.now()))
}

type Route = error(Rcode) | query | update

// An update with a bad time still goes to the gate, since it may be a retransmission whose verdict
// is remembered. One with an unsupported feature can't have been tried.
table route(opcode: Opcode, signature_error: Rcode?, unsupported: Rcode?) -> Route {
  :update | none or some(:bad_time) | none        => :update
  _       | some(rcode)             | _           => :error(rcode)
  _       | none                    | some(rcode) => :error(rcode)
  _       | none                    | none        => :query
}

fn unsupported_feature(request: Request) -> Rcode? {
  if request.edns is some(edns) and edns.version != 0 { return :bad_version }

  // There are no public keys to check it with.
  if request.has_sig0 { :not_authorized } else { none }
}
