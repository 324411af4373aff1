import ./client { note, parsed, query, receive, with_edns }
import ./protocol { txt }

fn reply_to(message: [u8], reply: Reply, transport: Transport = :udp) -> List<u8> {
  write(parsed(message) else panic("a bad request"), reply, transport)
}

// Returns answers that take `size` bytes in a reply to a question about a.test.
fn answers_of_size(size: Int) -> List<Record> {
  [Record { ..note("a.test", ""), value: List.filled(size - 12, u8(0)) }]
}

test "names point to the question, and to each other" {
  reply = Reply {
    answers: [note("www.a.test", "x")],
    authority: [note("b.a.test", "y")],
    additional: [note("c.b.a.test", "z"), note("other", "")],
  }

  bytes = reply_to(query("wWw.A.test", txt), reply)
  expect bytes[12..].starts_with("\u{3}wWw\u{1}A")
  expect bytes.size == 28 + 14 + 16 + 16 + 18

  received = receive(bytes)
  expect received.answers == reply.answers and received.authority == reply.authority
  expect received.additional == reply.additional
}

test "a reply is whole up to the client's size, and past that has no records" {
  plain = query("a.test", txt)
  for (transport, message, limit) in [
    (Transport.udp, plain, 512),
    (Transport.udp, with_edns(plain, 0), 512),
    (Transport.udp, with_edns(plain, 1_232), 1_232),
    (Transport.udp, with_edns(plain, 65_535), 4_096),
    (Transport.tcp, plain, 65_535),
    (Transport.tcp, with_edns(plain, 512), 65_535),
  ] {
    room = limit - message.size
    whole = reply_to(message, Reply { answers: answers_of_size(room) }, transport)
    expect whole.size == limit and not receive(whole).is_truncated

    cut = reply_to(message, Reply { answers: answers_of_size(room + 1) }, transport)
    expect cut.size == message.size and receive(cut).is_truncated
  }
}

test "names are read back as they were, on either side of a pointer's reach" {
  // The filler ends at 24 + size, and the last place that a pointer can reach is 16,383.
  reply = Reply {
    answers: answers_of_size(each(16_350..16_370)),
    additional: [note("x.y.b.test", "1"), note("x.y.b.test", "2"), note("z.y.b.test", "3")],
  }

  expect receive(reply_to(query("a.test", txt), reply, :tcp)).additional == reply.additional
}
