// Domain names, as people write them and as messages carry them.

const max_label_size = 63
const max_name_size = 255
const plain = ascii_set_where(c => c is 'a'..='z' | '0'..='9' | '-' | '_' | '*')

// A name's labels from the root down, in lower case, each followed by a dot. So WWW.example.com is
// "com.example.www.", and the names below it sort directly after it. An unusual byte, such as a dot
// inside a label, is written as %xx.
pub type Name = distinct Text

pub const root = Name("")

pub fn Name.child(self, label: [u8]) -> Name {
  var key = Text(self)
  for byte in label {
    lower = byte.lower_ascii()
    if plain.has(lower) { key.push_char(Char(lower)) } else { key.add("%{Int(lower).hex(2)}") }
  }

  key.push('.')
  Name(key)
}

// Returns none for the root.
pub fn Name.parent(self) -> Name? {
  key = Text(self)
  labels = try key.strip_suffix(".")
  dot = labels.find_last('.') else return root
  Name(labels[..dot + 1])
}

// Whether this is `ancestor`, or is below it.
pub fn Name.is_within(self, ancestor: Name) -> Bool { Text(self).starts_with(Text(ancestor)) }

// Returns the labels in the order that they're written, so "www" comes before "com".
pub fn Name.labels(self) -> List<List<u8>> {
  var labels = List<List<u8>>()
  for label in Text(self).split('.') {
    if label.is_empty() { continue }
    labels.push(label.bytes.percent_decode() else panic("`child` wrote the escapes"))
  }

  labels.reverse()
  labels
}

// Returns the name as a message carries it, with no compression.
pub fn Name.to_wire(self) -> List<u8> {
  var bytes = List<u8>()
  for label in @labels() {
    bytes.push(u8(label.size))
    bytes.extend(label)
  }

  bytes.push(0)
  bytes
}

// Returns the name as people write it, with the escapes left in.
pub fn Name.display(self) -> Text {
  labels = Text(self).split('.').filter(label => not label.is_empty())
  "{labels.reversed().join(".")}."
}

fn from_labels(labels: [[u8]]) -> Name {
  var name = root
  for _, label in reverse labels { name = name.child(label) }
  name
}

// Reads a name such as "example.com", with or without its last dot.
pub fn parse(text: Str) -> Name? {
  if text == "." { return root }
  labels = text.trim_suffix(".").bytes.split('.').list()
  for label in labels {
    if not (1 <= label.size <= max_label_size) { return none }
    if not label.all(byte => plain.has(byte.lower_ascii())) { return none }
  }

  if labels.sum(label => 1 + label.size) + 1 > max_name_size { return none }
  from_labels(labels)
}

// Returns the position after the name at `start`, without following its pointer.
pub fn skip(message: [u8], start: Size) -> Size? {
  var at = start
  loop {
    length = Int(try message.get(at))
    if length == 0 { return at + 1 }
    if length >= 0xc0 { return at + 2 }
    if length > max_label_size { return none }
    at += 1 + length
  }
}

// Reads the name at `start`, following its compression pointers. Returns it with the position of
// the next field, or none if it's malformed.
pub fn read(message: [u8], start: Size) -> (Name, Size)? {
  var labels = List<[u8]>(), at = start, began = start, size = 1, jumps = 0
  var end: Size? = none
  loop {
    length = Int(try message.get(at))
    if length == 0 { return (from_labels(labels), end else at + 1) }

    if length >= 0xc0 {
      // A pointer leads back to an earlier name, past the header, and never into the labels that it
      // ends. No name needs more pointers than it could have labels.
      target = Int(try message.be16(at)) & 0x3fff
      jumps += 1
      if not (12 <= target < began) or jumps > max_name_size / 2 { return none }
      if end is none { end = at + 2 }
      (at, began) = (target, target)
    } else {
      size += 1 + length
      if length > max_label_size or size > max_name_size { return none }
      labels.push(try message.slice(at + 1, at + 1 + length))
      at += 1 + length
    }
  }
}
