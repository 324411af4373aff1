// Checks a record's value, and puts it in the one form that's stored and compared.
import ./names
import ./protocol { Kind }
import ./requests { Entry }

// A string is a length byte and that many more. `strings` is one or more of them, and a `tag` is a
// string of one or more ASCII letters and digits.
type Field = fixed(Size) | name | string | strings | tag | rest

// This has every kind whose names a client may compress (RFC 3597, section 4), since their pointers
// would mean nothing in another message.
fn layout(kind: Kind) -> List<Field> {
  match kind {
    1 => [:fixed(4)]                                     // A
    28 => [:fixed(16)]                                   // AAAA
    2 | 3 | 4 | 5 | 7 | 8 | 9 | 12 => [:name]            // NS, MD, MF, CNAME, MB, MG, MR, PTR
    6 => [:name, :name, :fixed(20)]                      // SOA
    13 => [:string, :string]                             // HINFO
    14 | 17 => [:name, :name]                            // MINFO, RP
    15 | 18 | 21 | 36 => [:fixed(2), :name]              // MX, AFSDB, RT, KX
    16 | 99 => [:strings]                                // TXT, SPF
    24 => [:fixed(18), :name, :rest]                     // SIG
    26 => [:fixed(2), :name, :name]                      // PX
    30 => [:name, :rest]                                 // NXT
    33 => [:fixed(6), :name]                             // SRV
    35 => [:fixed(4), :string, :string, :string, :name]  // NAPTR
    257 => [:fixed(1), :tag, :rest]                      // CAA
    else => [:rest]
  }
}

// Returns the value with its names expanded and in lower case, or none if it doesn't fit its kind.
pub fn read(message: [u8], entry: Entry) -> List<u8>? {
  bytes = message[..entry.end]
  var value = List<u8>(), at = entry.value_at
  for field in layout(entry.kind) {
    end = match field {
      :name => {
        (name, next) = try names.read(bytes, at)
        value.extend(name.to_wire())
        at = next
        continue
      }
      :fixed(size) => at + size
      :string => try end_of_string(bytes, at)
      :strings => try end_of_strings(bytes, at)
      :tag => try end_of_tag(bytes, at)
      :rest => bytes.size
    }

    value.extend(try bytes.slice(at, end))
    at = end
  }

  if at == bytes.size { value } else { none }
}

fn end_of_string(bytes: [u8], at: Int) -> Int? { at + 1 + Int(try bytes.get(at)) }

fn end_of_strings(bytes: [u8], start: Int) -> Int? {
  var at = try end_of_string(bytes, start)
  while at < bytes.size { at = try end_of_string(bytes, at) }
  at
}

fn end_of_tag(bytes: [u8], at: Int) -> Int? {
  end = try end_of_string(bytes, at)
  tag = try bytes.slice(at + 1, end)
  if not tag.is_empty() and tag.all(byte => byte.is_letter() or byte.is_digit()) {
    end
  } else {
    none
  }
}
