// Writes replies.
import ./names { Name }
import ./protocol { Rcode, Record, Transport, header_size }
import ./requests { Header, Request }
import ./signatures { Seal }

const is_reply_flag: u16 = 0x8000
const is_authoritative_flag: u16 = 0x0400
const is_truncated_flag: u16 = 0x0200
const repeated_flags: u16 = 0x7910  // The opcode, "recursion desired" and "checking disabled".

const plain_reply_size = 512  // What every client can take.
const opt_size = 11

pub data Reply {
  rcode: Rcode = :no_error,
  is_authoritative: Bool = false,
  is_truncated: Bool = false,  // Its records are already known not to fit.
  answers: List<Record> = [],
  authority: List<Record> = [],
  additional: List<Record> = [],
}

// A pointer has 14 bits, so it can't reach a name that's further into the message.
type Offset = Int where 0 <= it < 1 << 14

// `offsets` has where each name was first written, for later ones to point to.
type Writer { bytes: List<u8>, offsets: Map<Name, Offset> = Map() }

fn Writer.put_name(edit self, name: Name) {
  claim (old @bytes).is_prefix_of(@bytes)

  var rest = copy name
  for label in name.labels() {
    if @offsets.get(rest) is some(offset) { return @bytes.put_be16(0xc000 | u16(offset)) }
    if Offset.of(@bytes.size) is some(offset) { @offsets[rest] = offset }
    @bytes.push(u8(label.size))
    @bytes.extend(label)
    rest = rest.parent() else panic("a name with a label has a parent")
  }

  @bytes.push(0)
}

fn Writer.put_record(edit self, record: Record, class: u16) {
  claim (old @bytes).is_prefix_of(@bytes)

  @put_name(record.name)
  @bytes.put_be16(record.kind)
  @bytes.put_be16(class)
  @bytes.put_be32(record.ttl)
  @bytes.put_be16(u16(record.value.size))
  @bytes.extend(record.value)
}

// Whether a message has this request's ID, is marked as a reply, and has the rcode's low four bits.
pub spec fn answers_with(message: [u8], header: Header, rcode: Rcode) -> Bool {
  message.size >= 12
    and message[0] * 256 + message[1] == header.id
    and message[2] >= 128
    and message[3] % 16 == rcode.number % 16
}

spec fn is_marked_truncated(message: [u8]) -> Bool { message.size >= 12 and message[2] % 4 >= 2 }

fn write_header(header: Header, rcode: Rcode, flags: u16, counts: [Int; 4]) -> List<u8> {
  claim if (flags & 0xf) == 0 { answers_with(result, header, rcode) }
  claim if (flags & is_truncated_flag) != 0 { is_marked_truncated(result) }

  var bytes = List<u8>()
  bytes.put_be16(header.id)
  bytes.put_be16(is_reply_flag | (header.flags & repeated_flags) | flags | (rcode.number & 0xf))
  for count in counts { bytes.put_be16(u16(count)) }
  bytes
}

// The reply to a request that couldn't be read.
pub fn header_only(header: Header, rcode: Rcode, seal: Seal?) -> List<u8> {
  sealed(write_header(header, rcode, 0, [0; 4]), seal)
}

fn sealed(take bytes: List<u8>, seal: Seal?) -> List<u8> {
  if seal is some(last) { last.put_on(bytes) } else { bytes }
}

// A reply that's too large for the client is sent with no records, and marked as truncated, so that
// part of a record set is never taken for all of it.
pub fn write(request: Request, reply: Reply, transport: Transport, seal: Seal? = none) -> List<u8> {
  claim answers_with(result, request.header, reply.rcode)
  claim if reply.is_truncated { is_marked_truncated(result) }

  flags = if reply.is_authoritative { is_authoritative_flag } else { 0 }
  room = room_for(request, transport) - (seal?.size() else 0)
  if not reply.is_truncated and write_whole(request, reply, flags, room) is some(bytes) {
    return sealed(bytes, seal)
  }

  // A key with a long name may leave no room even for the question.
  bytes = write_whole(request, Reply { rcode: reply.rcode }, flags | is_truncated_flag, room)
    else write_header(request.header, reply.rcode, flags | is_truncated_flag, [0; 4])
  sealed(bytes, seal)
}

// Returns how large a reply may be, less its OPT record.
fn room_for(request: Request, transport: Transport) -> Int {
  size = match transport {
    :udp => (request.edns?.max_reply_size else 0).clamp(plain_reply_size, transport.max_reply_size)
    :tcp => transport.max_reply_size
  }

  Int(size) - if request.edns is none { 0 } else { opt_size }
}

// Returns none if the question and the records don't fit.
fn write_whole(request: Request, reply: Reply, flags: u16, room: Int) -> List<u8>? {
  claim if (flags & 0xf) == 0 and result is some(bytes) {
    answers_with(bytes, request.header, reply.rcode)
  }

  claim if (flags & is_truncated_flag) != 0 and result is some(bytes) { is_marked_truncated(bytes) }

  additional_count = reply.additional.size + Int(request.edns is not none)
  counts = [1, reply.answers.size, reply.authority.size, additional_count]
  var writer = Writer { bytes: write_header(request.header, reply.rcode, flags, counts) }

  // The question is written for its offsets, and then replaced by the client's own spelling.
  writer.put_name(request.question.name)
  writer.bytes.truncate(header_size)
  writer.bytes.extend(request.question.bytes)
  if writer.bytes.size > room { return none }

  for record in reply.answers + reply.authority + reply.additional {
    writer.put_record(record, protocol.class_internet)
    if writer.bytes.size > room { return none }
  }

  if request.edns is not none {
    // An OPT record has the rcode's high bits in its TTL, and a datagram's size in its class.
    ttl = u32(reply.rcode.number >> 4) << 24
    writer.put_record(
      Record { name: names.root, kind: protocol.opt, ttl, value: [] },
      Transport.udp.max_reply_size,
    )
  }

  writer.bytes
}
