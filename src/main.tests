// These tests run the real main on a simulated network, disk and clock.
import codec
import tasks
import server/scenarios {
  checkpoint, close, listen_at, move_clock, power_loss, run_command, send_sigterm, set_disk_fault,
  start, udp_listen_at, wait, write_bytes, write_bytes_until, write_file,
}
import ./client {
  Signer, address, address6, alias, certbot, certbot_secret, deploy, deploy_secret, filler, framed,
  name_server, named, note, query, receive, unframed, with_edns, with_sig0,
}
import ./protocol { Rcode, Record, a, cname, ns, txt }
import ./samples { add, delete, delete_name, delete_set }
import ./scenes/configs {
  ConfigFile, Grant, Key, Zone, certbot_grant, certbot_key, deploy_grant, deploy_key, distant_b,
  keyed_b, keyed_config, open_a, plain_config, with_both_keys, without_keys,
}
import ./scenes/steps {
  Padding, call, exchange, exchange_by_tcp, expect_b_free, expect_holds, free_www, long_name,
  look_up, rejection, resolve, send, send_from, serial, signed, take_www, tcp_verdict, to_cdn,
  trusted, update, update_b, verdict, verdict_as, verdict_at,
}
import ./updates { Change, Condition }

with scenarios

pub const flags: [Str] = ["--listen", "0.0.0.0:8090", "--config", "zones.json", "--data", "data"]

pub fn with_server(file: ConfigFile, scene: fn()) {
  scenarios.run(main, settings: flags, files: [("zones.json", file.text())], scene)
}

// The scene has to run the server itself.
pub fn before_start(config_text: Str, scene: fn()) {
  scenarios.run(main, autostart: false, files: [("zones.json", config_text)], scene)
}

pub fn restart_with(file: ConfigFile) {
  send_sigterm()
  write_file("zones.json", file.text())
  start(flags.map(flag => Text(flag)))
}

test "a zone in the config has an SOA record" {
  with_server(plain_config, () => {
    soa_query = query("A.test", protocol.soa)
    reply = send("reader", soa_query)
    expect reply[..12] == [0, 7, 0x85, 0, 0, 1, 0, 1, 0, 0, 0, 0]
    expect reply[12..24] == soa_query[12..]
    expect serial() == 1
  })
}

test "an unknown version of EDNS and SIG(0) are turned away" {
  with_server(plain_config, () => {
    soa_query = query("a.test", protocol.soa)
    expect receive(send("client", with_edns(soa_query, 1232))).rcode == :no_error
    expect receive(send("client", with_edns(soa_query, 1232, version: 1))).rcode == :bad_version
    expect receive(send("client", with_sig0(soa_query))).rcode == :not_authorized
  })
}

test "a reply or a scrap gets no reply, and other bad requests get an error" {
  with_server(plain_config, () => {
    soa_query = query("a.test", protocol.soa)
    expect send("client", send("client", soa_query)).is_empty()
    expect send("client", soa_query[..11]).is_empty()
    expect send("client", soa_query[..23]) == [0, 7, 0x81, 1, 0, 0, 0, 0, 0, 0, 0, 0]
    expect send("client", [0, 7, 0x10, 0, 0, 0, 0, 0, 0, 0, 0, 0]).starts_with([0, 7, 0x90, 4])
  })
}

// ## Updates

test "queries see a confirmed update, even after a power failure" {
  with_server(plain_config, () => {
    since = checkpoint()
    expect verdict("script", take_www(1)) == :no_error
    expect since.was_logged("update of a.test. from 127.0.0.1: applied, serial 2")
    expect look_up("WWW.a.test", a).answers == [address("www.a.test", 1)]

    power_loss()
    start([])
    expect verdict("script", take_www(2)) == :name_exists
    expect look_up("www.a.test", a).answers == [address("www.a.test", 1)]
    expect look_up("who.a.test", txt).answers == [note("who.a.test", "1")]
    expect serial() == 2 and serial("b.test") == 1
  })
}

test "a stranger changes nothing, and learns nothing from a precondition" {
  with_server(plain_config, () => {
    changes = [add(address("www.b.test", 1))]
    expect verdict("stranger", update(changes, zone: "b.test")) == :refused
    expect verdict("stranger", update(changes, [:name_unused(named("b.test"))], zone: "b.test"))
      == :refused
    expect verdict("stranger", update(changes, zone: "a.test")) == :not_in_zone
    expect look_up("www.b.test", a).rcode == :no_such_name and serial("b.test") == 1
  })
}

test "an update that's signed by SIG(0) isn't applied" {
  with_server(plain_config, () => {
    expect verdict("script", with_sig0(take_www(1))) == :not_authorized
    expect serial() == 1
  })
}

test "when scripts race for a name, exactly one gets it" {
  with_server(plain_config, () => {
    simulate(only: [], () => {
      verdicts = tasks.map_index(3, i => verdict("script-{i}", take_www(u8(i))))
      winner = verdicts.find(:no_error) else panic("nobody won")
      expect verdicts.count(rcode => rcode == :name_exists) == 2
      expect look_up("www.a.test", a).answers == [address("www.a.test", u8(winner))]
      expect look_up("who.a.test", txt).answers == [note("who.a.test", "{winner}")]
      expect serial() == 2
    })
  })
}

test "two updates that are fine alone can't break a rule together" {
  with_server(plain_config, () => {
    expect verdict("script", update([add(name_server("a.test", "ns2.test"))])) == :no_error
    changes = [
      delete(name_server("a.test", "ns.test")),
      delete(name_server("a.test", "ns2.test")),
      add(alias("www.a.test", "b.test")),
      add(address("www.a.test", 1)),
    ]
    simulate(only: [], () => {
      verdicts = tasks.map_index(4, i => verdict("script-{i}", update([changes[i]])))
      for pair in verdicts.chunks(2) { expect pair.has(:no_error) and pair.has(:refused) }
      expect look_up("a.test", ns).answers.size == 1 and serial() == 4
    })
  })
}

test "with a full disk, an update is logged and gets no reply, and queries go on" {
  with_server(plain_config, () => {
    set_disk_fault(:full)
    since = checkpoint()
    expect verdict("script", take_www(1)) is none
    expect since.was_logged("can't save an update of a.test.")
    expect look_up("www.a.test", a).rcode == :no_such_name

    set_disk_fault(:ok)
    expect verdict("script", take_www(1)) == :no_error
  })
}

test "an update whose sync fails gets no reply, since a restart may find it" {
  with_server(plain_config, () => {
    set_disk_fault(:error)
    expect verdict("script", take_www(1)) is none

    set_disk_fault(:ok)
    restart_with(plain_config)
    expect verdict("script", take_www(1)) == :no_error
    expect look_up("www.a.test", a).answers == [address("www.a.test", 1)] and serial() == 2
  })
}

test "a retransmission gets no error while a restart may find its first copy" {
  with_server(plain_config, () => {
    set_disk_fault(:error)
    expect verdict("script", take_www(1)) is none
    expect verdict("script", take_www(1)) is none

    set_disk_fault(:ok)
    expect verdict("script", take_www(1)) == :no_error
    expect look_up("www.a.test", a).answers == [address("www.a.test", 1)] and serial() == 2
  })
}

test "a query doesn't see an update that's still being saved, and a shutdown waits for it" {
  with_server(plain_config, () => {
    set_disk_fault(:slow(1s))
    since = checkpoint()
    (rcode, _) = tasks.all(
      () => verdict("script", take_www(1)),
      () => {
        wait(100ms)
        expect look_up("www.a.test", a).rcode == :no_such_name
        send_sigterm()
      },
    )
    expect rcode == :no_error and since.exit_codes() == [0]
  })
}

test "behind a slow disk, only 512 updates wait, and queries go on" {
  set_time_limit(120s)
  with_server(plain_config, () => {
    set_disk_fault(:slow(1s))
    (verdicts, _) = tasks.all(
      () => tasks.map_index(520, i => {
        wait(1ms * i)
        verdict("script-{i}", update([add(address("{i}.a.test", 1))]))
      }),
      () => {
        wait(600ms)
        expect serial() == 1
      },
    )
    expect verdicts[..512].all(rcode => rcode == :no_error)
    expect verdicts[512..].all(rcode => rcode is none)
    expect serial() == 513
  })
}

test "whatever fails, an update is whole or absent, and a confirmed one is kept" {
  with_server(plain_config, () => {
    rcode = simulate(() => verdict("script", take_www(1)))

    found =
      (look_up("www.a.test", a).answers.size, look_up("who.a.test", txt).answers.size, serial())
    match rcode {
      some(:no_error) => expect found == (1, 1, 2)
      else => expect rcode is none and (found == (1, 1, 2) or found == (0, 0, 1))
    }
  })
}

test "the largest set can be read at the longest name" {
  name = [63, 63, 63, 54].map(size => "x".repeat(size)).join(".") + ".a.test"
  record = filler(name, 1_000, 3_788)
  expect record.name.to_wire().size == 255
  with_server(plain_config, () => {
    expect verdict("script", update([add(record)])) == :no_error
    expect receive(send("reader", with_edns(query(name, 1_000), 4_096))).answers == [record]
    expect look_up(name, 1_000).is_truncated
  })
}

// ## The SOA record and the config

test "a script can make its update depend on the SOA record that it read" {
  with_server(plain_config, () => {
    seen = look_up("a.test", protocol.soa).answers[0]
    unchanged = Condition.set_equals(seen.name, seen.kind, Set.of([seen.value]))
    expect verdict("script", update([add(address("www.a.test", 1))], [unchanged])) == :no_error
    expect verdict("script", update([add(address("www.a.test", 2))], [unchanged])) == :no_such_set
  })
}

// ## Retransmissions

test "a retransmission gets its first verdict, from any port and after a power failure" {
  with_server(plain_config, () => {
    expect verdict("script", take_www(1)) == :no_error
    expect verdict("script", take_www(2)) == :name_exists
    expect verdict("script", take_www(1)) == :no_error
    expect verdict("script", free_www(3)) == :no_error

    power_loss()
    start([])
    expect verdict("new-socket", take_www(1)) == :no_error
    expect verdict("new-socket", take_www(2)) == :name_exists
    expect look_up("www.a.test", a).rcode == :no_such_name and serial() == 3
  })
}

test "a verdict lasts five minutes, and isn't renewed by a retransmission" {
  with_server(plain_config, () => {
    expect verdict("script", take_www(1)) == :no_error
    move_clock(295s)
    expect verdict("script", take_www(1)) == :no_error
    move_clock(5s)
    expect verdict("script", take_www(1)) == :name_exists
  })
}

test "another ID or other contents make another update" {
  with_server(plain_config, () => {
    expect verdict("script", free_www(1)) == :no_error
    expect verdict("script", take_www(1)) == :no_error
    expect look_up("www.a.test", a).answers.size == 1
    expect verdict("script", free_www(2)) == :no_error
    expect look_up("www.a.test", a).rcode == :no_such_name
  })
}

test "a verdict stands when the disk is full, or the caller is no longer allowed" {
  with_server(plain_config, () => {
    expect verdict("script", take_www(1)) == :no_error
    set_disk_fault(:full)
    expect verdict("script", take_www(2)) is none
    expect verdict("script", take_www(1)) == :no_error

    set_disk_fault(:ok)
    restart_with(without_keys([Zone { ..open_a, allow_updates: ["127.0.0.2/32"] }, distant_b]))
    expect verdict("script", take_www(1)) == :no_error
    expect verdict("script", free_www(3)) == :refused
  })
}

test "a refusal of the caller isn't remembered" {
  message = update([add(address("www.b.test", 1))], zone: "b.test")
  with_server(plain_config, () => {
    expect verdict("script", message) == :refused
    restart_with(without_keys([open_a, Zone { ..distant_b, allow_updates: ["127.0.0.1/32"] }]))
    expect verdict("script", message) == :no_error and serial("b.test") == 2
  })
}

test "copies that arrive together are applied once, and none is confirmed before it's saved" {
  with_server(plain_config, () => {
    set_disk_fault(:slow(1s))
    simulate(only: [], () => {
      began = checkpoint().at
      _ = tasks.map_index(3, i => {
        wait(200ms * i)
        expect verdict("copy-{i}", take_www(1)) == :no_error
        expect checkpoint().at - began >= 1_000
      })

      expect serial() == 2
    })
  })
}

test "whatever fails, a script that keeps retransmitting succeeds once" {
  with_server(plain_config, () => {
    simulate(() => {
      for rcode in tasks.map_index(2, i => verdict("copy-{i}", take_www(1))) {
        expect rcode is none | some(:no_error)
      }
    })

    expect verdict("script", take_www(1)) == :no_error
    power_loss()
    start([])
    expect look_up("www.a.test", a).answers == [address("www.a.test", 1)] and serial() == 2
  })
}

// ## Callers on other machines

test "each machine may update just the zones that list it" {
  listing_b = Zone { name: "b.test", allow_updates: ["10.0.0.2/32"] }
  with_server(without_keys([open_a, listing_b]), () => {
    message = update([add(address("www.b.test", 1))], zone: "b.test")
    expect verdict_at("listed", take_www(1)) == :refused
    expect verdict_at("stranger", message) == :refused
    expect serial() == 1 and serial("b.test") == 1

    expect verdict_at("listed", message) == :no_error
    expect serial("b.test") == 2
  })
}

test "the same bytes from another address are another update" {
  with_server(without_keys([Zone { name: "a.test", allow_updates: ["10.0.0.2/31"] }]), () => {
    expect verdict_at("first", take_www(1)) == :no_error
    expect verdict_at("second", take_www(1)) == :name_exists
    expect verdict_at("stranger", take_www(1)) == :refused

    expect verdict_at("first", take_www(1)) == :no_error
    expect verdict_at("second", take_www(1)) == :name_exists
    expect serial() == 2
  })
}

// ## TCP

test "a set that's too large for a datagram is read by TCP" {
  records = List.filled_by(15, i => note("t.a.test", "{i}".pad_end(68, 'x')))
  plain = query("t.a.test", txt)
  with_server(plain_config, () => {
    expect verdict("script", update(records.map(record => add(record)))) == :no_error
    expect serial() == 2
    by_udp = receive(send("reader", with_edns(plain, 1_232)))
    expect by_udp.is_truncated and by_udp.answers.is_empty()

    by_tcp = call("resolver", [with_edns(plain, 1_232), plain])
    expect by_tcp.size == 2
    for reply in by_tcp { expect reply.answers == records and not reply.is_truncated }
  })
}

test "an update may arrive in pieces, and is remembered whichever way each copy comes" {
  with_server(plain_config, () => {
    stream = framed(take_www(1))
    for byte in stream[..stream.size - 1] {
      expect write_bytes("tool", [byte], 1ms).bytes().is_empty()
    }

    last = write_bytes("tool", stream[stream.size - 1..], 1s)
    expect unframed(last.bytes()).map(reply => receive(reply).rcode) == [:no_error]
    expect verdict("script", take_www(1)) == :no_error
    expect verdict("script", take_www(2)) == :name_exists

    power_loss()
    start([])
    expect tcp_verdict("again", take_www(1)) == :no_error
    expect tcp_verdict("again", take_www(3)) == :name_exists and serial() == 2
    expect tcp_verdict("again", free_www(4)) == :no_error
    expect tcp_verdict("again", take_www(2)) == :name_exists and serial() == 3
  })
}

test "a connection's messages are handled in order, and no reply waits for a later one" {
  www = query("www.a.test", a)
  with_server(plain_config, () => {
    set_disk_fault(:slow(1s))
    expect call("tool", [www, take_www(1), www]).map(reply => reply.rcode) == [:no_such_name]
    [saved, after] = call("tool", [])[..] else panic("not two more replies")
    expect saved.rcode == :no_error and after.answers == [address("www.a.test", 1)]
  })
}

test "an error by TCP is the one that a datagram gets, and leaves the connection open" {
  www = query("www.a.test", a)
  messages = [
    update([add(address("www.b.test", 1))], zone: "b.test"),
    query("a.test", 252),
    with_sig0(take_www(1)),
    with_edns(www, 1_232, version: 1),
    copy www[..20],
    [0, 7, 0x10, 0, 0, 0, 0, 0, 0, 0, 0, 0],
    with_edns(www, 1_232),
  ]
  with_server(plain_config, () => {
    for message in messages {
      reply = write_bytes("tool", framed(message), 1s)
      expect reply.bytes() == framed(send("script", message)) and not reply.is_closed()
    }
  })
}

test "where a datagram would get no reply, the connection closes after its earlier replies" {
  www = query("www.a.test", a)
  with_server(plain_config, () => {
    answer = send("reader", www)
    unanswered = each([], copy www[..3], answer, take_www(1))
    if unanswered == take_www(1) { set_disk_fault(:full) }
    reply =
      write_bytes_until("tool", framed(www) + framed(unanswered) + framed(www), 1s, _ => false)
    expect reply.bytes() == framed(answer) and reply.is_closed()
  })
}

test "a message that never arrives whole changes nothing" {
  with_server(plain_config, () => {
    message = take_www(1)
    stream = framed(each(message, message + [0]))
    _ = write_bytes("tool", stream[..stream.size - 1], 1s)
    close("tool")
    wait(1s)
    expect serial() == 1
  })
}

test "when scripts race for a name by UDP and TCP, one gets it, and its copies agree" {
  with_server(plain_config, () => {
    simulate(only: [], () => {
      verdicts = tasks.map_index(4, i => {
        message = take_www(u8(i / 2))
        if i % 2 == 0 { verdict("script-{i}", message) } else { tcp_verdict("tool-{i}", message) }
      })

      expect verdicts[0] == verdicts[1] and verdicts[2] == verdicts[3]
      expect verdicts.has(:no_error) and verdicts.has(:name_exists) and serial() == 2
    })
  })
}

test "whatever fails, an update by TCP is kept if it's confirmed, and is applied once" {
  with_server(plain_config, () => {
    rcode = simulate(() => tcp_verdict("tool", take_www(1)))
    expect rcode is none or (rcode == :no_error and serial() == 2)
    expect tcp_verdict("again", take_www(1)) == :no_error and serial() == 2
  })
}

test "a shutdown waits for an update by TCP" {
  with_server(plain_config, () => {
    set_disk_fault(:slow(4s))
    since = checkpoint()
    (rcode, _) = tasks.all(
      () => tcp_verdict("tool", take_www(1)),
      () => {
        wait(100ms)
        send_sigterm()
      },
    )
    expect rcode == :no_error and since.exit_codes() == [0]
  })
}

test "a shutdown doesn't wait for a connection that's idle or stalled" {
  with_server(plain_config, () => {
    expect tcp_verdict("idle", take_www(1)) == :no_error
    _ = write_bytes("silent", [], 1ms)
    _ = write_bytes("stalled", framed(free_www(2))[..each(1, 2, 9)], 1ms)
    since = checkpoint()
    send_sigterm()
    expect since.exit_codes() == [0] and checkpoint().at - since.at < 1_000
  })
}

test "the server doesn't start unless UDP and TCP can have the same port" {
  before_start(plain_config.text(), () => {
    expect run_command(flags.join(" ").replace("8090", "0")).exit_code == 2
    if each(true, false) { listen_at("other", 8090) } else { udp_listen_at("other", 8090) }
    result = run_command(flags.join(" "))
    expect result.exit_code == 1 and result.stdout.is_empty()
  })
}

test "a client that's silent or stalls within a message is disconnected after ten seconds" {
  www = framed(query("www.a.test", a))
  with_server(plain_config, () => {
    sent = (www + www)[..each(0, 1, 2, 9, www.size, www.size + 9)]
    expect not write_bytes_until("client", sent, 9s, _ => false).is_closed()
    expect write_bytes_until("client", [], 2s, _ => false).is_closed()
  })
}

test "a message has 25 seconds to arrive, but a connection that's in use stays open" {
  www = query("www.a.test", a)
  with_server(plain_config, () => {
    for _ in 0..8 {
      expect not write_bytes_until("busy", framed(www), 9s, _ => false).is_closed()
    }

    closings = framed(www)[..7].map(byte => write_bytes("slow", [byte], 4s).is_closed())
    expect closings.find(true) == 6
  })
}

test "an address has 256 connections, and gets their room back" {
  set_time_limit(120s)
  www = query("www.a.test", a)
  with_server(plain_config, () => {
    rcodes = tasks.map_index(260, i => {
      wait(1ms * i)
      tcp_verdict("client-{i}", www)
    })

    expect rcodes[..256].all(rcode => rcode == :no_such_name)
    expect rcodes[256..].all(rcode => rcode is none)
    close("client-0")
    wait(100ms)
    expect tcp_verdict("late", www) == :no_such_name
  })
}

test "behind a slow disk, one address's connections leave room for other updates" {
  set_time_limit(120s)
  with_server(plain_config, () => {
    set_disk_fault(:slow(1s))
    _ = tasks.all(
      () => tasks.map_index(520, i => {
        wait(1ms * i)
        tcp_verdict("tool-{i}", update([add(address("{i}.a.test", 1))]))
      }),
      () => {
        wait(600ms)
        expect verdict("script", take_www(1)) == :no_error
      },
    )
    expect serial() == 258
  })
}

type SetSize = Int where 1 <= it <= 237
type ChainSize = Int where 0 <= it <= 15

// Each set is as large as the limit allows, less `spare` bytes in each value.
test "a resolver reads the whole of any confirmed set" (
  count: SetSize,
  spare: u16,
  padding: Padding,
  aliases: ChainSize,
  edns_size: u16?,
) {
  owners = List.filled_by(aliases + 1, i => long_name("{i}", padding))
  chain = List.filled_by(aliases, i => alias(owners[i], owners[i + 1]))
  value_size = max(3_800 / count - 12 - Int(spare), 1)
  set = List.filled_by(count, i => Record {
    name: named(owners[aliases]),
    kind: 1_000,
    ttl: 60,
    value: List.filled(value_size, u8(i)),
  })

  with_server(plain_config, () => {
    for records in (chain + set).chunks(100) {
      expect verdict("script", update(records.map(record => add(record)))) == :no_error
    }

    reply = resolve(owners[0], 1_000, edns_size)
    expect reply.answers == chain + set and not reply.is_truncated
  })
}

type ServerCount = Int where 1 <= it <= 24
type LabelSize = Int where 2 <= it <= 63

test "a resolver reads the whole of any referral that fits, and none of one that doesn't" (
  count: ServerCount,
  addresses: SetSize,
  label_size: LabelSize,
  edns_size: u16?,
) {
  hosts = List.filled_by(count, i => "{i}".pad_end(label_size, 'x') + ".sub.a.test")
  servers = hosts.map(server => name_server("sub.a.test", server))
  glue = hosts.flat_map(server => List.filled_by(addresses, i => address(server, u8(i))))
  with_server(plain_config, () => {
    for records in (servers + glue).chunks(700) {
      expect verdict("script", update(records.map(record => add(record)))) == :no_error
    }

    reply = resolve("www.sub.a.test", a, edns_size)
    if reply.is_truncated {
      uncompressed =
        (servers + glue).sum(record => record.name.to_wire().size + 10 + record.value.size)
      expect query("www.sub.a.test", a).size + uncompressed + 11 > 65_535
      expect reply.authority.is_empty() and reply.additional.is_empty()
    } else {
      expect reply.authority == servers and reply.additional == glue
    }
  })
}

// ## Signatures

test "another program's query is answered at its own time, and gets BADTIME at any other" {
  message = client.signed_elsewhere()
  with_server(keyed_config, () => {
    move_clock(Moment.from_seconds(1_700_000_000) - Clock.now())
    expect exchange(deploy, message).answers == look_up("b.test", protocol.soa).answers

    move_clock(24h)
    expect exchange(deploy, message).rcode == :bad_time
    expect deploy.open(message, send("script", message)).time == 1_700_000_000

    var forged = copy message
    forged[96] = 0xbd
    expect rejection(deploy, forged) == 16
    expect send("script", with_edns(message, 512)) == [0x12, 0x34, 0x80, 1, 0, 0, 0, 0, 0, 0, 0, 0]
  })
}

test "a bad key or MAC is reported before a bad time, and changes nothing" {
  with_server(keyed_config, () => {
    for (signer, error) in [
      (Signer { ..deploy, key: "nobody" }, 17),
      (Signer { ..deploy, algorithm: "hmac-sha512" }, 17),
      (Signer { ..certbot, key: "deploy" }, 16),
      (Signer { ..deploy, mac_size: 16 }, 16),
    ] {
      for message in [query("b.test", protocol.soa), take_www(1)] {
        for ahead in [0s, 1h] {
          expect Int(rejection(signer, signed(signer, message, ahead))) == error
        }
      }
    }

    expect serial() == 1
  })
}

test "a query's time has to be within its fudge, and within 300 seconds" {
  with_server(keyed_config, () => {
    for (ahead, fudge, rcode) in [
      (-200s, 300, Rcode.no_error),
      (-200s, 100, Rcode.bad_time),
      (400s, 3_600, Rcode.bad_time),
    ] {
      signer = Signer { ..certbot, fudge: u16(fudge) }
      expect exchange(signer, signed(signer, query("a.test", ns), ahead)).rcode == rcode
    }
  })
}

test "an error is signed too, even for a request that can't be read" {
  www = query("www.a.test", a)
  with_server(keyed_config, () => {
    for message in [
      www,
      query("elsewhere", a),
      query("a.test", 252),
      with_edns(www, 1_232, version: 1),
      with_sig0(www),
      with_edns(with_edns(www, 512), 512),
      [0, 7, 0, 0, 0, 0, 0, 0, 0, 0, 0, 0],
      [0, 7, 0x10, 0, 0, 0, 0, 0, 0, 0, 0, 0],
    ] {
      request = signed(deploy, message)
      opened = deploy.open(request, send("script", request))
      expect (opened.mac_size, opened.error) == (32, 0)
      expect opened.rest == send("script", message)
    }
  })
}

test "a signature counts toward a reply's size" {
  (fits, too_large) = (filler("s.a.test", 65_280, 395), filler("t.a.test", 65_280, 396))
  with_server(keyed_config, () => {
    expect verdict("script", update([add(fits), add(too_large)])) == :no_error
    request = signed(deploy, query("s.a.test", 65_280))
    expect send("script", request).size == 512 and exchange(deploy, request).answers == [fits]

    cut_request = signed(deploy, query("t.a.test", 65_280))
    cut = exchange(deploy, cut_request)
    expect cut.is_truncated and cut.answers.is_empty()
    expect look_up("t.a.test", 65_280).answers == [too_large]
    expect exchange_by_tcp(deploy, cut_request).answers == [too_large]
  })
}

test "with the longest names, it's the question that's left out and not the signature" {
  name = long_name("x", 240)
  signer = Signer { ..deploy, key: name }
  stranger = Signer { ..signer, algorithm: name }
  with_server(ConfigFile { keys: [Key { ..deploy_key, name }], zones: [open_a] }, () => {
    request = signed(signer, query(name, a))
    reply = send("script", request)
    expect reply.size <= 512 and signer.open(request, reply).mac_size == 32
    expect reply[2..12] == [0x87, 3, 0, 0, 0, 0, 0, 0, 0, 1]
    expect exchange_by_tcp(signer, request).rcode == :no_such_name

    unknown = signed(stranger, query(name, a))
    expect stranger.open(unknown, send("script", unknown)).error == 17
  })
}

// ## Grants

test "a zone with grants refuses an unsigned update, until it allows those" {
  message = update_b([add(address("x.b.test", 1))])
  with_server(with_both_keys([open_a, each(keyed_b, Zone { ..keyed_b, grants: [] })]), () => {
    since = checkpoint()
    expect verdict("script", message) == :refused and serial("b.test") == 1
    expect since.was_logged("update of b.test. from 127.0.0.1: not_granted, x.b.test. A")
    expect verdict("script", update_b([], [:name_unused(named("b.test"))])) == :refused
    expect verdict("script", update_b([add(address("x.a.test", 1))])) == :not_in_zone
    expect verdict("script", take_www(1)) == :no_error

    restart_with(with_both_keys([open_a, Zone { ..keyed_b, allow_unsigned: true }]))
    expect verdict("script", message) == :no_error and serial("b.test") == 2
  })
}

test "a signed update needs a grant in its zone, and an address that the zone lists" {
  message = update_b([add(address("www.b.test", 1))])
  with_server(keyed_config, () => {
    since = checkpoint()
    expect verdict_as(deploy, message) == :no_error and serial("b.test") == 2
    expect since.was_logged("update of b.test. with key deploy. from 127.0.0.1: applied, serial 2")

    request = signed(deploy, update_b([add(address("x.b.test", 1))]))
    expect verdict_at("listed", message) == :refused
    expect trusted(deploy, request, send_from("stranger", request)).rcode == :refused
    expect serial("b.test") == 2
    expect trusted(deploy, request, send_from("listed", request)).rcode == :no_error

    expect verdict_as(deploy, take_www(1)) == :refused
    expect verdict_as(deploy, update([])) == :refused and serial() == 1
    expect since.log_lines().any(line => line.ends_with("deploy. from 127.0.0.1: not_granted"))
    expect verdict("script", take_www(1)) == :no_error and serial() == 2
  })
}

test "certbot may test anything, but changes only its challenges" {
  challenge = "_acme-challenge.b.test"
  changes = [add(note(challenge, "1")), add(note("x.{challenge}", "2"))]
  with_server(keyed_config, () => {
    request = signed(Signer { ..certbot, key: "CertBot" }, update_b(changes, [
      :name_in_use(named("b.test")),
    ]))
    expect exchange_by_tcp(certbot, request).rcode == :no_error and serial("b.test") == 2

    for (message, uncovered) in [
      (update_b([add(note("www.b.test", "3"))]), "www.b.test. TXT"),
      (update_b([add(address(challenge, 1))]), "{challenge}. A"),
      (update_b([delete_name(challenge)]), "{challenge}. ANY"),
      (
        update_b(
          [add(note(challenge, "4")), delete_set("none.b.test", a)],
          [:name_in_use(named("none.b.test"))],
        ),
        "none.b.test. A",
      ),
    ] {
      since = checkpoint()
      expect verdict_as(certbot, message) == :refused
      expect since.was_logged("with key certbot. from 127.0.0.1: not_granted, {uncovered}")
    }

    expect verdict_as(certbot, update_b([add(note("www.a.test", "5"))])) == :not_in_zone
    expect look_up(challenge, txt).answers == [note(challenge, "1")] and serial("b.test") == 2
  })
}

test "a refusal over grants isn't remembered" {
  with_server(keyed_config, () => {
    request = signed(certbot, update_b([add(address("_acme-challenge.b.test", 1))]))
    expect exchange(certbot, request).rcode == :refused
    wider = Grant { ..certbot_grant, types: ["TXT", "TYPE1"] }
    restart_with(with_both_keys([open_a, Zone { ..keyed_b, grants: [deploy_grant, wider] }]))
    expect exchange(certbot, request).rcode == :no_error and serial("b.test") == 2
  })
}

// ## Signed retransmissions

test "a signed copy gets its verdict after a power failure, whatever its address or ID" {
  with_server(keyed_config, () => {
    var request = signed(deploy, take_www(1, "b.test"))
    loser = signed(deploy, take_www(1, "b.test"), 1s)
    expect exchange(deploy, request).rcode == :no_error
    expect exchange(deploy, loser).rcode == :name_exists
    expect verdict_as(deploy, free_www(2, "b.test")) == :no_error
    power_loss()
    start([])

    request[0] = 99
    request[take_www(1, "b.test").size + 1] = 'D'
    for machine in ["listed", "stranger"] {
      expect trusted(deploy, request, send_from(machine, request)).rcode == :no_error
      expect trusted(deploy, loser, send_from(machine, loser)).rcode == :name_exists
    }

    // This is last, since a second simulated machine gets no datagrams once there's a connection.
    expect exchange_by_tcp(deploy, request).rcode == :no_error
    expect_b_free()
  })
}

test "a signed verdict lasts five minutes, and then for as long as its time is accepted" {
  (ahead, fudge, lasts) = each((290s, 300, 590s), (0s, 2, 300s), (-290s, 300, 300s))
  signer = Signer { ..deploy, fudge: u16(fudge) }
  with_server(keyed_config, () => {
    request = signed(signer, take_www(1, "b.test"), ahead)
    expect exchange(signer, request).rcode == :no_error
    expect verdict_as(deploy, free_www(2, "b.test")) == :no_error

    move_clock(lasts - 5s)

    // This clears any verdicts that have expired.
    expect verdict_as(deploy, free_www(2, "b.test")) == :no_error
    expect exchange(signer, request).rcode == :no_error
    move_clock(10s)
    expect exchange(signer, request).rcode == :bad_time
    expect_b_free()
  })
}

test "a new update with a bad time isn't made or remembered" {
  with_server(keyed_config, () => {
    request = signed(deploy, take_www(1, "b.test"), 400s)
    expect exchange(deploy, request).rcode == :bad_time
    expect exchange(deploy, signed(deploy, take_www(1, "b.test"), -400s)).rcode == :bad_time
    expect_b_free(1)
    move_clock(200s)
    expect exchange(deploy, request).rcode == :no_error
  })
}

test "a signed verdict outlasts its grant, but not its key or its secret" {
  with_server(keyed_config, () => {
    request = signed(deploy, take_www(1, "b.test"))
    expect exchange(deploy, request).rcode == :no_error
    expect verdict_as(deploy, free_www(2, "b.test")) == :no_error

    restart_with(with_both_keys([open_a, Zone { ..keyed_b, grants: [] }]))
    expect exchange(deploy, request).rcode == :no_error
    restart_with(ConfigFile {
      keys: [Key { ..deploy_key, name: "renamed" }, certbot_key],
      zones: [open_a, Zone { ..keyed_b, grants: [Grant { key: "renamed" }, certbot_grant] }],
    })

    expect rejection(deploy, request) == 17
    restart_with(ConfigFile {
      ..keyed_config,
      keys: [Key { ..deploy_key, secret: certbot_secret }, certbot_key],
    })

    expect rejection(deploy, request) == 16
    restart_with(keyed_config)
    expect exchange(deploy, request).rcode == :no_error
    expect_b_free()
  })
}

test "whatever fails, signed copies that are sent together are applied once" {
  with_server(keyed_config, () => {
    request = signed(deploy, take_www(1, "b.test"))
    simulate(() => {
      _ = tasks.map_index(2, i => {
        message = [u8(i)] + request[1..]
        reply = send("copy-{i}", message)
        expect reply.is_empty() or receive(deploy.open(message, reply).rest).rcode == :no_error
      })
    })

    expect exchange(deploy, request, "last").rcode == :no_error and serial("b.test") == 2
  })
}

test "setting the clock back doesn't let a forgotten update be replayed" {
  with_server(keyed_config, () => {
    request = signed(deploy, take_www(1, "b.test"))
    expect exchange(deploy, request).rcode == :no_error
    jump = each(10m, 24h * 365)
    move_clock(jump)
    expect verdict_as(deploy, free_www(2, "b.test")) == :no_error
    move_clock(10m)
    expect verdict_as(deploy, free_www(2, "b.test")) == :no_error
    power_loss()
    start([])

    move_clock(5s - jump - 10m)
    since = checkpoint()
    expect exchange(deploy, request).rcode == :bad_time and since.was_logged("possible_replay")
    expect_b_free()
    expect verdict_as(deploy, take_www(1, "b.test")) == :no_error
  })
}

test "a copy with a bad time or address gets the verdict of one that's still being saved" {
  hasty = Signer { ..deploy, fudge: 0 }
  with_server(keyed_config, () => {
    set_disk_fault(:slow(3s))
    request = signed(hasty, take_www(1, "b.test"))
    replies = tasks.map_index(3, i => {
      wait([0s, 100ms, 2s][i])
      if i == 1 { send_from("stranger", request) } else { send("copy-{i}", request) }
    })

    for reply in replies { expect trusted(hasty, request, reply).rcode == :no_error }
    expect serial("b.test") == 2
  })
}

test "a late copy gets no error while its first copy's fate is unknown" {
  hasty = Signer { ..deploy, fudge: 2 }
  with_server(keyed_config, () => {
    request = signed(hasty, take_www(1, "b.test"))
    set_disk_fault(:error)
    since = checkpoint()
    expect send("script", request).is_empty()
    expect since.was_logged("can't save an update of b.test. with key deploy.")
    expect send("script", request).is_empty()

    // By now the store has undone the first copy for good, so an error is the truth.
    set_disk_fault(:ok)
    expect exchange(hasty, request).rcode == :bad_time
    restart_with(keyed_config)
    expect_b_free(1)
  })
}

test "with a full disk, a signed update is still refused for its time" {
  with_server(keyed_config, () => {
    set_disk_fault(:full)
    expect send("script", signed(deploy, take_www(1, "b.test"))).is_empty()
    expect exchange(deploy, signed(deploy, take_www(1, "b.test"), 1h)).rcode == :bad_time
  })
}

test "behind a slow disk, replays leave room for updates" {
  set_time_limit(120s)
  with_server(keyed_config, () => {
    stale = signed(deploy, take_www(1, "b.test"), -1h)
    set_disk_fault(:slow(1s))
    replies = tasks.map_index(522, i => {
      wait(1ms * i)
      send("script-{i}", if i == 0 or i == 521 { take_www(u8(i % 2)) } else { stale })
    })

    expect replies[1..521].count(reply => not reply.is_empty()) == 256
    expect receive(replies[521]).rcode == :name_exists
  })
}

test "no secret is in a reply, the log or the data" {
  with_server(keyed_config, () => {
    since = checkpoint()
    replies = [
      signed(deploy, take_www(1, "b.test")),
      signed(certbot, take_www(1, "b.test")),
      signed(deploy, take_www(1, "b.test"), 1h),
      signed(Signer { ..certbot, key: "deploy" }, take_www(1, "b.test")),
      signed(Signer { ..certbot, key: "nobody" }, take_www(1, "b.test")),
    ].flat_map(request => send("script", request))
    seen = concat([replies, since.log_lines().join(" "), since.output()])
    for text in [deploy_secret, certbot_secret] {
      raw = (codec.from_base64(text) else panic("not base64")).utf8_lossy()
      expect not seen.contains(text) and not seen.contains(raw)

      // The one file is the config.
      expect scenarios.count_files_containing(text) == 1
      expect scenarios.count_files_containing(raw) == 0
    }
  })
}

// ## Swaps

pub const www_b = "www.b.test"

const swapping_b = Zone { ..keyed_b, swap_aliases: true, allow_unsigned: true }

// Starts with www in b.test at one address, and the serial at 2.
fn with_swaps(zone_b: Zone, scene: fn()) {
  with_server(keyed_config, () => {
    expect verdict_as(deploy, take_www(1, "b.test")) == :no_error
    restart_with(with_both_keys([open_a, zone_b]))
    scene()
  })
}

test "addresses are swapped for an alias and back, and a late copy doesn't swap them again" {
  addresses = [address(www_b, 2), address(www_b, 3), address6(www_b, 2)]
  with_swaps(swapping_b, () => {
    expect_holds(www_b, [address(www_b, 1)], 2)
    first = signed(deploy, update_b([add(to_cdn())]))
    expect exchange(deploy, first).rcode == :no_error
    expect look_up(www_b, a).answers == [to_cdn()]
    expect_holds(www_b, [to_cdn()], 3)

    back = update_b([add(addresses[0]), add(addresses[2])], [:set_exists(named(www_b), cname)])
    expect tcp_verdict("tool", back) == :no_error
    expect_holds(www_b, [addresses[0], addresses[2]], 4)
    expect verdict_as(deploy, update_b([add(addresses[1])])) == :no_error

    power_loss()
    start([])
    expect exchange(deploy, first).rcode == :no_error
    expect_holds(www_b, addresses, 5)
  })
}

test "nothing is swapped if both are added, the alias is deleted again or a precondition fails" {
  with_swaps(swapping_b, () => {
    for (message, rcode) in [
      (update_b([add(to_cdn()), add(address(www_b, 4))]), Rcode.refused),
      (update_b([add(address(www_b, 4)), add(to_cdn())]), Rcode.refused),
      (update_b([add(to_cdn()), delete(to_cdn())]), Rcode.no_error),
      (update_b([add(to_cdn())], [:set_absent(named(www_b), a)]), Rcode.set_exists),
    ] {
      expect verdict_as(deploy, message) == rcode
      expect_holds(www_b, [address(www_b, 1)], 2)
    }
  })
}

test "no other record gives way, unless the update deletes it" {
  x = "x.b.test"
  with_swaps(swapping_b, () => {
    expect verdict_as(deploy, update_b([add(address(x, 1)), add(note(x, "1"))])) == :no_error
    expect verdict_as(deploy, update_b([add(to_cdn()), add(to_cdn(x))])) == :refused
    expect verdict_as(deploy, update_b([add(to_cdn("b.test"))])) == :refused
    expect_holds(x, [address(x, 1), note(x, "1")], 3)
    expect_holds(www_b, [address(www_b, 1)], 3)

    changes = [add(to_cdn(x)), delete_set(x, txt), add(to_cdn())]
    expect verdict_as(deploy, update_b(changes)) == :no_error
    for name in [x, www_b] { expect_holds(name, [to_cdn(name)], 4) }

    expect verdict_as(deploy, update_b([add(note(x, "2"))])) == :refused
    expect verdict_as(deploy, update_b([add(note(x, "2")), add(address6(x, 5))])) == :no_error
    expect_holds(x, [address6(x, 5), note(x, "2")], 5)
  })
}

test "only a zone with the setting swaps, and changing that changes no record or verdict" {
  message = update_b([add(to_cdn())])
  with_swaps(swapping_b, () => {
    expect verdict("script", take_www(1)) == :no_error
    expect verdict("script", update([add(to_cdn("www.a.test"))])) == :refused and serial() == 2

    restart_with(with_both_keys([open_a, Zone { ..swapping_b, swap_aliases: false }]))
    expect verdict("script", message) == :refused
    restart_with(with_both_keys([open_a, swapping_b]))
    expect verdict("script", message) == :refused
    expect_holds(www_b, [address(www_b, 1)], 2)

    expect verdict_as(deploy, message) == :no_error
    restart_with(keyed_config)
    expect verdict_as(deploy, update_b([add(address(www_b, 2))])) == :refused
    expect_holds(www_b, [to_cdn()], 3)
  })
}

// b.test, where certbot may change these types at any name.
fn certbot_may(types: List<Text>) -> Zone {
  Zone { ..swapping_b, grants: [deploy_grant, Grant { key: "certbot", types }] }
}

fn expect_withheld(change: Change, uncovered: Str) {
  since = checkpoint()
  expect verdict_as(certbot, update_b([change])) == :refused
  expect since.was_logged("with key certbot. from 127.0.0.1: not_granted, {uncovered}, serial")
}

test "a key swaps away only the sets that it's granted, and needs no grant for one that's absent" {
  with_swaps(certbot_may(["CNAME"]), () => {
    expect_withheld(add(to_cdn()), "www.b.test. A")
    expect_holds(www_b, [address(www_b, 1)], 2)
    expect verdict_as(certbot, update_b([add(to_cdn("new.b.test"))])) == :no_error

    restart_with(with_both_keys([open_a, certbot_may(["A", "AAAA"])]))
    expect_withheld(add(address("new.b.test", 1)), "new.b.test. CNAME")
    expect verdict_as(certbot, update_b([add(address6(www_b, 1))])) == :no_error

    restart_with(with_both_keys([open_a, certbot_may(["A", "CNAME"])]))
    expect_withheld(add(alias(www_b, "other.example")), "www.b.test. AAAA")
    expect_holds(www_b, [address(www_b, 1), address6(www_b, 1)], 4)
    expect verdict_as(certbot, update_b([add(address("new.b.test", 2))])) == :no_error
    expect_holds("new.b.test", [address("new.b.test", 2)], 5)
    expect verdict_as(certbot, update_b([add(to_cdn("new.b.test"))], id: 8)) == :no_error
    expect_holds("new.b.test", [to_cdn("new.b.test")], 6)
  })
}

test "a swap's grants are tested after the preconditions, and their refusal is remembered" {
  with_swaps(certbot_may(["CNAME"]), () => {
    guarded = update_b([add(to_cdn())], [:name_unused(named(www_b))])
    since = checkpoint()
    expect verdict_as(certbot, guarded) == :name_exists
    expect since.was_logged("with key certbot. from 127.0.0.1: name_present, serial 2")

    request = signed(certbot, update_b([add(to_cdn())]))
    expect exchange(certbot, request).rcode == :refused
    expect verdict_as(deploy, free_www(2, "b.test")) == :no_error
    expect exchange(certbot, request).rcode == :refused
    expect_b_free()
  })
}

// One query shows which of the two a name has, and would get NXDOMAIN if it had neither.
fn is_alias_now() -> Bool {
  reply = look_up(www_b, a)
  expect reply.rcode == :no_error
  expect reply.answers == [to_cdn()] or reply.answers == [address(www_b, 1)]
  reply.answers == [to_cdn()]
}

test "while scripts swap a name both ways at once, a resolver always gets one or the other" {
  records = [to_cdn(), address(www_b, 1)]
  with_swaps(swapping_b, () => {
    set_disk_fault(:slow(100ms))
    simulate(only: [], () => {
      _ = tasks.map_index(5, i => {
        if i < 4 {
          expect verdict("script-{i}", update_b([add(records[i % 2])], id: u8(i))) == :no_error
        } else {
          for _ in 0..12 {
            _ = is_alias_now()
            wait(40ms)
          }
        }
      })
    })

    // Each swap advances the serial once, and the first was to the alias.
    last = serial("b.test") else panic("no serial")
    expect 3 <= last <= 6
    expect_holds(www_b, [records[if last % 2 == 1 { 0 } else { 1 }]], last)
  })
}

test "whatever fails, a swap is whole or absent, and a confirmed one is kept" {
  with_swaps(swapping_b, () => {
    rcode = simulate(() => verdict("script", update_b([add(to_cdn())])))
    if is_alias_now() {
      expect rcode is none | some(:no_error)
      expect_holds(www_b, [to_cdn()], 3)
    } else {
      expect rcode is none
      expect_holds(www_b, [address(www_b, 1)], 2)
    }
  })
}

// ## Name servers that work

const ns_b = "ns.b.test"

fn replace_name_servers(zone: Str, server: Str) -> List<Change> {
  [delete_set(zone, ns), add(name_server(zone, server))]
}

// Starts with ns.b.test as b.test's only name server, at one address, and the serial at 3.
fn with_own_name_server(scene: fn()) {
  with_swaps(swapping_b, () => {
    changes = replace_name_servers("b.test", ns_b) + [add(address(ns_b, 53))]
    expect verdict_as(deploy, update_b(changes)) == :no_error
    scene()
  })
}

test "no update takes away a zone's last working name server" {
  updates: List<List<Change>> = [
    [add(to_cdn(ns_b))],
    [delete_set(ns_b, a)],
    [delete_set(ns_b, a), add(address("*.b.test", 53))],
    replace_name_servers("b.test", "."),
    replace_name_servers("b.test", "none.b.test"),
  ]
  with_own_name_server(() => {
    for changes in updates {
      since = checkpoint()
      expect verdict_as(deploy, update_b(changes)) == :refused
      expect since.was_logged("no_working_name_server")
      expect_holds(ns_b, [address(ns_b, 53)], 3)
      expect look_up("b.test", ns).answers == [name_server("b.test", ns_b)]
    }
  })
}

test "a name server may lose its address once another works, but an earlier refusal stands" {
  with_own_name_server(() => {
    expect verdict_as(deploy, update_b([delete_set(ns_b, a), add(address6(ns_b, 53))])) == :no_error
    request = signed(deploy, update_b([add(to_cdn(ns_b))]))
    expect exchange(deploy, request).rcode == :refused

    second = name_server("b.test", "ns1.agency.example")
    expect verdict_as(deploy, update_b([add(second)])) == :no_error
    expect exchange(deploy, request).rcode == :refused
    expect_holds(ns_b, [address6(ns_b, 53)], 5)

    expect verdict_as(deploy, update_b([add(to_cdn(ns_b))], id: 8)) == :no_error
    expect_holds(ns_b, [to_cdn(ns_b)], 6)
  })
}

test "a zone takes any update until it has a name server that works" {
  (apex, server) = ("c.test", "ns.c.test")
  with_server(without_keys([Zone { name: apex, name_servers: [server] }]), () => {
    expect verdict("script", update([add(note(apex, "1"))], zone: apex)) == :no_error
    expect serial(apex) == 2
    expect verdict("script", update([add(address(server, 53))], zone: apex)) == :no_error
    expect verdict("script", update([delete(address(server, 53))], zone: apex)) == :refused
    expect serial(apex) == 3
  })
}

test "a name server's host is checked unless the config has it in an inner zone" {
  changes = replace_name_servers("a.test", "ns.inner.a.test")
  nested = without_keys([open_a, Zone { name: "inner.a.test" }])
  with_server(plain_config, () => {
    restart_with(nested)
    restart_with(plain_config)
    expect verdict("script", update(changes)) == :refused

    restart_with(nested)
    expect verdict("script", update(changes, id: 8)) == :no_error
  })
}

test "when scripts each take away a working name server at once, one is left" {
  outside = name_server("b.test", "ns1.agency.example")
  changes = [add(to_cdn(ns_b)), delete(outside)]
  with_own_name_server(() => {
    expect verdict_as(deploy, update_b([add(outside)])) == :no_error
    simulate(only: [], () => {
      verdicts = tasks.map_index(2, i => verdict("script-{i}", update_b([changes[i]])))
      expect verdicts.has(:no_error) and verdicts.has(:refused) and serial("b.test") == 5
    })
  })
}

// ## CAA records

fn authorization(value: [u8]) -> Record {
  Record { name: named("b.test"), kind: 257, ttl: 60, value: copy value }
}

test "a CAA record is served only if its tag is letters and digits" {
  good = authorization(concat([[0, 5], "issue", "ca.example"]))
  with_server(keyed_config, () => {
    for bad in [authorization([0, 0]), authorization([0, 3, 0x61, 0x20, 0x62])] {
      expect verdict_as(deploy, update_b([add(bad)])) == :format_error
    }

    expect verdict_as(deploy, update_b([add(good)])) == :no_error
    expect look_up("b.test", 257).answers == [good] and serial("b.test") == 2
  })
}
