// Writes replies.
import ./protocol { Rcode, Record }
import ./requests { Header, Request }

const is_reply_flag: u16 = 0x8000
const is_authoritative_flag: u16 = 0x0400
const repeated_flags: u16 = 0x7900  // The opcode, and whether recursion was desired.

pub data Reply {
  rcode: Rcode = :no_error,
  is_authoritative: Bool = false,
  answers: List<Record> = [],
}

fn write_header(header: Header, rcode: Rcode, flags: u16, counts: [Int; 4]) -> List<u8> {
  var bytes = List<u8>()
  bytes.put_be16(header.id)
  bytes.put_be16(is_reply_flag | (header.flags & repeated_flags) | flags | rcode.number)
  for count in counts { bytes.put_be16(u16(count)) }
  bytes
}

// The reply to a request that couldn't be read.
pub fn header_only(header: Header, rcode: Rcode) -> List<u8> {
  write_header(header, rcode, 0, [0; 4])
}

pub fn write(request: Request, reply: Reply) -> List<u8> {
  flags = if reply.is_authoritative { is_authoritative_flag } else { 0 }
  var bytes = write_header(request.header, reply.rcode, flags, [1, reply.answers.size, 0, 0])
  bytes.extend(request.question.bytes)
  for record in reply.answers {
    bytes.extend(record.name.to_wire())
    bytes.put_be16(record.kind)
    bytes.put_be16(protocol.class_internet)
    bytes.put_be32(record.ttl)
    bytes.put_be16(u16(record.value.size))
    bytes.extend(record.value)
  }

  bytes
}
