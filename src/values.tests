import ./client { named, query }

// Reads a value that comes after a question about A.test, whose name is at 12, and before some
// zeros that aren't part of it.
fn value_of(kind: Kind, value: [u8]) -> List<u8>? {
  start = query("A.test", kind)
  end = start.size + value.size
  entry = Entry { name_at: 12, kind, class: 1, ttl: 0, value_at: start.size, end }
  read(concat([start, value, [0, 0, 0, 0]]), entry)
}

test "a name in a value is expanded, and put in lower case" {
  host = named("m.a.test").to_wire()
  expect value_of(each(2, 5, 12), [1, 'M', 0xc0, 12]) == host
  expect value_of(15, [0, 10, 1, 'M', 0xc0, 12]) == concat([[0, 10], host])
  expect value_of(33, [0, 1, 0, 2, 0, 3, 1, 'M', 0xc0, 12]) == concat([[0, 1, 0, 2, 0, 3], host])
}

// Each case has what comes before the names, how many there are, and what follows them.
test "every kind that may have compressed names has them expanded" {
  cases: List<(List<Kind>, List<u8>, Int, List<u8>)> = [
    ([2, 3, 4, 5, 7, 8, 9, 12], [], 1, []),
    ([6], [], 2, List.filled(20, u8('A'))),
    ([14, 17], [], 2, []),
    ([15, 18, 21, 36], ['A', 'A'], 1, []),
    ([24], List.filled(18, u8('A')), 1, [0xc0, 12]),
    ([26], ['A', 'A'], 2, []),
    ([30], [], 1, [0xc0, 12]),
    ([35], ['A', 'A', 'A', 'A', 1, 'U', 0, 2, 0xc0, 12], 1, []),
  ]
  for (kinds, head, count, tail) in cases {
    sent = List.filled<List<u8>>(count, [1, 'M', 0xc0, 12]).flat_map(name => name)
    kept = List.filled(count, named("m.a.test")).flat_map(name => name.to_wire())
    for kind in kinds {
      expect value_of(kind, head + sent + tail) == head + kept + tail
    }
  }
}

test "other values are kept as they came" {
  cases: List<(Kind, List<u8>)> = [
    (1, [192, 0, 2, 1]),
    (28, List.filled(16, u8('A'))),
    (16, [1, 'A', 0, 2, 0xc0, 12]),
    (13, [1, 'A', 2, 0xc0, 12]),
    (257, [0, 1, 'i', 'C', 'A']),
    (65_280, [0xc0, 12]),
    (65_280, []),
  ]
  for (kind, value) in cases { expect value_of(kind, value) == value }
}

test "a value that's too short or too long for its kind is malformed" {
  cases: List<(Kind, List<u8>)> = [
    (1, [192, 0, 2]),
    (1, [192, 0, 2, 1, 0]),
    (28, [192, 0, 2, 1]),
    (5, []),
    (5, [1, 'a']),
    (5, [0, 0]),
    (13, [1, 'a']),
    (15, [0]),
    (16, []),
    (16, [1, 'a', 2, 'b']),
    (257, [0]),
    (257, [0, 2, 'a']),
  ]
  for (kind, value) in cases { expect value_of(kind, value) is none }
}

// A CAA value has to be kept as it came if its tag is well formed (RFC 8659), and else refused.
fn check_caa(flags: u8, tag: [u8], rest: [u8]) {
  allowed = "abcdefghijklmnopqrstuvwxyzABCDEFGHIJKLMNOPQRSTUVWXYZ0123456789"
  is_tag = not tag.is_empty() and tag.all(byte => allowed.bytes.has(byte))
  value = concat([[flags, u8(tag.size)][..], tag, rest])
  expect value_of(257, value) == if is_tag { some(value) } else { none }
}

test "a CAA value is well formed just when its tag is" (flags: u8, tag: List<u8>, rest: List<u8>) {
  check_caa(flags, tag.first_items(255), rest)
}

test "a CAA tag may have any letter or digit, and no other byte, in each place" {
  for size in [1, 2, 16, 255] {
    for at in [0, size / 2, size - 1] {
      for byte in 0..256 {
        var tag = List.filled(size, u8('a'))
        tag[at] = u8(byte)
        check_caa(0, tag, "; any value")
      }
    }
  }
}
