import ./client { named }

// Puts a header's worth of bytes first, so that `body` starts at 12.
fn message_of(body: [u8]) -> List<u8> { concat([[u8(0); 12][..], body]) }

test "case and the last dot don't matter" {
  expect named("WWW.Example.com") == named("www.example.com.")
  expect named("WWW.Example.com").display() == "www.example.com."
  expect named(".") == root and root.to_wire() == [0]
}

test "a name is within another only at a label's edge" {
  expect named("www.example.com").is_within(named("example.com"))
  expect named("example.com").is_within(named("example.com"))
  expect not named("badexample.com").is_within(named("example.com"))
  expect not named("example2.com").is_within(named("example.com"))
  expect not named("com").child("example.www").is_within(named("example.com"))
}

test "a name's parents end at the root" {
  expect named("www.example.com").parent() == named("example.com")
  expect named("com").parent() == root
  expect root.parent() is none
}

test "labels and names have the protocol's limits" {
  long = "{"a".repeat(63)}.".repeat(3)
  longest = named("{long}{"b".repeat(61)}")
  expect read(longest.to_wire(), 0) == (longest, 255)
  expect read(longest.child("c").to_wire(), 0) is none
  for text in ["", "a..b", ".a", "a b", "a".repeat(64), "{long}{"b".repeat(62)}"] {
    expect parse(text) is none
  }
}

test "a pointer is followed, and the next field is after the first one" {
  message = message_of([3, 'c', 'o', 'm', 0, 1, 'A', 0xc0, 12, 1, 'b', 0xc0, 17])
  expect read(message, 21) == (named("b.a.com"), 25)
}

test "a name that loops, points ahead or is cut short is malformed" {
  expect read(message_of([0xc0, 12]), 12) is none
  expect read(message_of([1, 'a', 0xc0, 12]), 12) is none
  expect read(message_of([1, 0, 0xc0, 13]), 12) is none
  expect read(message_of([0xc0, 14, 0]), 12) is none
  expect read(message_of([0xc0, 0]), 12) is none
  expect read(message_of([3, 'a']), 12) is none
  expect read(message_of([0x40, 0]), 12) is none
}

test "a name has at most 127 pointers" {
  var message = message_of([0, 0])
  for i in 0..128 { message.put_be16(u16(0xc000 + 12 + 2 * i)) }
  expect read(message, message.size - 4) == (root, message.size - 2)
  expect read(message, message.size - 2) is none
}

test "a label may hold any bytes" (first: u8, rest: List<u8>) {
  label = concat([[first][..], rest.first_items(62)])
  name = named("com").child(label)
  expect name.labels() == [label.lower_ascii(), copy "com".bytes]
  expect name.parent() == named("com")
  expect read(name.to_wire(), 0) == (name, label.size + 6)
}
