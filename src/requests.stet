// Splits a message into its sections. The records' names aren't expanded here, since that's work
// that any stranger could ask for.
import addr { Addr }
import ./names { Name }
import ./protocol { Kind, Transport, header_size }

// A datagram, or one of a connection's messages, as it arrived.
pub data Message { caller: Addr, transport: Transport, bytes: List<u8> }

pub type Opcode = query | update | other

pub data Header { id: u16, flags: u16 }

pub data Question {
  name: Name,
  kind: Kind,
  class: u16,
  bytes: List<u8>,  // A reply repeats these, since some resolvers check the name's case.
}

// A record in a request, with the positions of its name and its value.
pub data Entry { name_at: Size, kind: Kind, class: u16, ttl: u32, value_at: Size, end: Size }

// What a client says of itself in an OPT record (RFC 6891).
pub data Edns { max_reply_size: u16, version: u8 }

pub data Request {
  header: Header,
  question: Question,
  answers: List<Entry>,
  authority: List<Entry>,
  edns: Edns?,
  has_sig0: Bool,  // It's signed with a public key (RFC 2931).
}

pub fn Header.opcode(self) -> Opcode {
  match (@flags >> 11) & 0xf {
    0 => :query
    5 => :update
    else => :other
  }
}

// Returns none for a message that gets no reply. That includes a reply, since two servers that
// answered each other's would never stop.
pub fn read_header(message: [u8]) -> Header? {
  if message.size < header_size { return none }
  header = Header { id: try message.be16(0), flags: try message.be16(2) }
  if (header.flags & 0x8000) == 0 { header } else { none }
}

// Returns none if the message is malformed.
pub fn read(header: Header, message: [u8]) -> Request? {
  if message.be16(4) != 1 { return none }
  (name, at) = try names.read(message, header_size)
  question = Question {
    name,
    kind: try message.be16(at),
    class: try message.be16(at + 2),
    bytes: copy message[header_size..at + 4],
  }

  var next = at + 4
  answers = try read_section(message, edit next, try message.be16(6))
  authority = try read_section(message, edit next, try message.be16(8))
  additional = try read_section(message, edit next, try message.be16(10))
  if next != message.size { return none }

  var edns: Edns? = none
  for entry in additional {
    if entry.kind != protocol.opt { continue }
    if edns is not none or message[entry.name_at] != 0 { return none }
    edns = Edns { max_reply_size: entry.class, version: entry.ttl.be_bytes()[1] }
  }

  has_sig0 = additional.any(entry => entry.kind == protocol.sig)
  Request { header, question, answers, authority, edns, has_sig0 }
}

// Returns the records of all three sections, however many questions there are, or none if they
// don't just fill the message.
pub fn read_all_entries(message: [u8]) -> List<Entry>? {
  var next = header_size, entries = List<Entry>()
  for _ in 0..try message.be16(4) { next = (try names.skip(message, next)) + 4 }
  for count_at in [6, 8, 10] {
    entries += try read_section(message, edit next, try message.be16(count_at))
  }

  if next == message.size { entries } else { none }
}

// Reads `count` records, and moves `at` past them.
pub fn read_section(message: [u8], edit at: Int, count: u16) -> List<Entry>? {
  var entries = List<Entry>()
  for _ in 0..count {
    fields_at = try names.skip(message, at)
    value_at = fields_at + 10
    end = value_at + Int(try message.be16(fields_at + 8))
    if end > message.size { return none }
    entries.push(Entry {
      name_at: at,
      kind: try message.be16(fields_at),
      class: try message.be16(fields_at + 2),
      ttl: try message.be32(fields_at + 4),
      value_at,
      end,
    })

    at = end
  }

  entries
}
