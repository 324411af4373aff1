import ./client { entry, named, parsed, query, with_additional, with_edns }
import ./protocol { txt }

test "a request is malformed if it's cut short, or has bytes left over" {
  whole = with_edns(query("a.test", txt), 1232)
  expect parsed(whole)?.edns == Edns { max_reply_size: 1232, version: 0 }
  for size in 0..whole.size { expect parsed(whole[..size]) is none }
  expect parsed(whole + [0]) is none
}

test "a request has one question, and at most one OPT record, which is at the root" {
  var message = query("a.test", txt)
  expect parsed(with_edns(with_edns(message, 512), 512)) is none
  expect parsed(with_additional(message, entry(named("a.test"), 41, 512))) is none
  message[5] = each(0, 2)
  expect parsed(message) is none
}

// A reply points into its question, which has to be written out for that to work.
test "a question's name has no pointer, even into one of its own labels" {
  header = query("a.test", txt)[..12]
  label = named("x.y.a.test").to_wire()
  expect parsed(concat([header, [u8(label.size)], label, [0xc0, 13, 0, 16, 0, 1]])) is none
}
