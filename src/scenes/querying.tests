// Requests that get an error, and answers that are too large for a datagram.
import server/scenarios
import ../client {
  address, alias, filler, name_server, named, note, query, receive, with_edns, with_sig0,
}
import ../main { with_server }
import ../protocol { Record, a, txt }
import ../samples { add }
import ./configs { plain_config }
import ./steps { Padding, call, long_name, look_up, resolve, send, serial, update, verdict }

with scenarios

test "an unknown version of EDNS and SIG(0) are turned away" {
  with_server(plain_config, () => {
    soa_query = query("a.test", protocol.soa)
    expect receive(send("client", with_edns(soa_query, 1232))).rcode == :no_error
    expect receive(send("client", with_edns(soa_query, 1232, version: 1))).rcode == :bad_version
    expect receive(send("client", with_sig0(soa_query))).rcode == :not_authorized
  })
}

test "a reply or a scrap gets no reply, and other bad requests get an error" {
  with_server(plain_config, () => {
    soa_query = query("a.test", protocol.soa)
    expect send("client", send("client", soa_query)).is_empty()
    expect send("client", soa_query[..11]).is_empty()
    expect send("client", soa_query[..23]) == [0, 7, 0x81, 1, 0, 0, 0, 0, 0, 0, 0, 0]
    expect send("client", [0, 7, 0x10, 0, 0, 0, 0, 0, 0, 0, 0, 0]).starts_with([0, 7, 0x90, 4])
  })
}

test "a reply holds sixteen aliases, and the last one's target isn't looked up" {
  chain = List.filled_by(16, i => alias("h{i}.a.test", "h{i + 1}.a.test"))
  records = chain + [address("h16.a.test", 1)]
  with_server(plain_config, () => {
    expect verdict("script", update(records.map(record => add(record)))) == :no_error
    [whole, cut] = call("resolver", [query("h1.a.test", a), query("h0.a.test", a)])[..]
      else panic("not two replies")
    expect whole.answers == records[1..] and serial() == 2
    expect cut.rcode == :no_error and cut.answers == chain
  })
}

test "the largest set can be read at the longest name" {
  name = [63, 63, 63, 54].map(size => "x".repeat(size)).join(".") + ".a.test"
  record = filler(name, 1_000, 3_788)
  expect record.name.to_wire().size == 255
  with_server(plain_config, () => {
    expect verdict("script", update([add(record)])) == :no_error
    expect receive(send("reader", with_edns(query(name, 1_000), 4_096))).answers == [record]
    expect look_up(name, 1_000).is_truncated
  })
}

test "a set that's too large for a datagram is read by TCP" {
  records = List.filled_by(15, i => note("t.a.test", "{i}".pad_end(68, 'x')))
  plain = query("t.a.test", txt)
  with_server(plain_config, () => {
    expect verdict("script", update(records.map(record => add(record)))) == :no_error
    expect serial() == 2
    by_udp = receive(send("reader", with_edns(plain, 1_232)))
    expect by_udp.is_truncated and by_udp.answers.is_empty()

    by_tcp = call("resolver", [with_edns(plain, 1_232), plain])
    expect by_tcp.size == 2
    for reply in by_tcp { expect reply.answers == records and not reply.is_truncated }
  })
}

type SetSize = Int where 1 <= it <= 237
type ChainSize = Int where 0 <= it <= 15

// Each set is as large as the limit allows, less `spare` bytes in each value.
test "a resolver reads the whole of any confirmed set" (
  count: SetSize,
  spare: u16,
  padding: Padding,
  aliases: ChainSize,
  edns_size: u16?,
) {
  owners = List.filled_by(aliases + 1, i => long_name("{i}", padding))
  chain = List.filled_by(aliases, i => alias(owners[i], owners[i + 1]))
  value_size = max(3_800 / count - 12 - Int(spare), 1)
  set = List.filled_by(count, i => Record {
    name: named(owners[aliases]),
    kind: 1_000,
    ttl: 60,
    value: List.filled(value_size, u8(i)),
  })

  with_server(plain_config, () => {
    for records in (chain + set).chunks(100) {
      expect verdict("script", update(records.map(record => add(record)))) == :no_error
    }

    reply = resolve(owners[0], 1_000, edns_size)
    expect reply.answers == chain + set and not reply.is_truncated
  })
}

type ServerCount = Int where 1 <= it <= 24
type LabelSize = Int where 2 <= it <= 63

test "a resolver reads the whole of any referral that fits, and none of one that doesn't" (
  count: ServerCount,
  addresses: SetSize,
  label_size: LabelSize,
  edns_size: u16?,
) {
  hosts = List.filled_by(count, i => "{i}".pad_end(label_size, 'x') + ".sub.a.test")
  servers = hosts.map(server => name_server("sub.a.test", server))
  glue = hosts.flat_map(server => List.filled_by(addresses, i => address(server, u8(i))))
  with_server(plain_config, () => {
    for records in (servers + glue).chunks(700) {
      expect verdict("script", update(records.map(record => add(record)))) == :no_error
    }

    reply = resolve("www.sub.a.test", a, edns_size)
    if reply.is_truncated {
      uncompressed =
        (servers + glue).sum(record => record.name.to_wire().size + 10 + record.value.size)
      expect query("www.sub.a.test", a).size + uncompressed + 11 > 65_535
      expect reply.authority.is_empty() and reply.additional.is_empty()
    } else {
      expect reply.authority == servers and reply.additional == glue
    }
  })
}
