// The protocol's numbers, and the parts that requests and replies share.
import ./names { Name }

pub const header_size = 12

pub table Transport | max_reply_size: u16 {
  udp               | 4_096
  tcp               | 65_535
}

// A record's type. One that isn't named here is stored and served all the same (RFC 3597).
pub type Kind = u16

pub const a: Kind = 1
pub const ns: Kind = 2
pub const cname: Kind = 5
pub const soa: Kind = 6
pub const txt: Kind = 16
pub const sig: Kind = 24
pub const aaaa: Kind = 28
pub const dname: Kind = 39
pub const opt: Kind = 41
pub const ds: Kind = 43
pub const tsig: Kind = 250
pub const any_kind: Kind = 255

const kind_names: List<(Text, Kind)> = [
  ("A", a),
  ("AAAA", aaaa),
  ("CAA", 257),
  ("CNAME", cname),
  ("MX", 15),
  ("NS", ns),
  ("PTR", 12),
  ("SRV", 33),
  ("TXT", txt),
]

// Reads a kind as people write it, such as "MX" or "TYPE65".
pub fn parse_kind(text: Str) -> Kind? {
  if kind_names.first_where(pair => pair.0 == text) is some((_, kind)) { return kind }
  u16.of(try (try text.strip_prefix("TYPE")).to_u64())
}

pub fn kind_name(kind: Kind) -> Text {
  if kind_names.first_where(pair => pair.1 == kind) is some((name, _)) {
    name
  } else {
    "TYPE{kind}"
  }
}

// Whether this number means something only in a message, so that no stored record can have it.
pub fn is_meta(kind: Kind) -> Bool { kind == 0 or kind == opt or 128 <= kind <= 255 }

pub const class_internet: u16 = 1
pub const class_none: u16 = 254
pub const class_any: u16 = 255

pub table Rcode   | number: u16 {
  no_error        | 0
  format_error    | 1
  server_failure  | 2
  no_such_name    | 3
  not_implemented | 4
  refused         | 5
  name_exists     | 6
  set_exists      | 7
  no_such_set     | 8
  not_authorized  | 9
  not_in_zone     | 10
  bad_version     | 16
  bad_time        | 9  // NOTAUTH, with BADTIME in the reply's signature.
}

// A record in the class IN. Any names in its value are in lower case, and aren't compressed.
pub data Record { name: Name, kind: Kind, ttl: u32, value: List<u8> }

pub fn target_of(record: Record) -> Name {
  (name, _) = names.read(record.value, 0) else panic("an alias or a name server holds a name")
  name
}
