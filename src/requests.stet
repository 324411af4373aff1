// Reads a datagram's header and question.
import ./names { Name }
import ./protocol { Kind, header_size }

pub type Opcode = query | other

pub data Header { id: u16, flags: u16 }

pub data Question {
  name: Name,
  kind: Kind,
  class: u16,
  bytes: List<u8>,  // A reply repeats these, since some resolvers check the name's case.
}

pub data Request { header: Header, question: Question }

pub fn Header.opcode(self) -> Opcode {
  if ((@flags >> 11) & 0xf) == 0 { :query } else { :other }
}

// Returns none for a datagram that gets no reply. That includes a reply, since two servers that
// answered each other's would never stop.
pub fn read_header(message: [u8]) -> Header? {
  if message.size < header_size { return none }
  header = Header { id: try message.be16(0), flags: try message.be16(2) }
  if (header.flags & 0x8000) == 0 { header } else { none }
}

// Returns none if the message is malformed.
pub fn read(header: Header, message: [u8]) -> Request? {
  if message.be16(4) != 1 { return none }
  (name, at) = try names.read(message, header_size)
  question = Question {
    name,
    kind: try message.be16(at),
    class: try message.be16(at + 2),
    bytes: copy message[header_size..at + 4],
  }

  Request { header, question }
}
