// These tests run the real main on a simulated network, disk and clock.
import codec
import tasks
import server/scenarios {
  checkpoint, close, listen_at, move_clock, power_loss, run_command, send_sigterm, set_disk_fault,
  start, udp_listen_at, wait, write_bytes, write_bytes_until, write_file,
}
import ./client {
  Signer, address, address6, alias, certbot, certbot_secret, deploy, deploy_secret, filler, framed,
  name_server, named, note, query, receive, unframed, with_edns, with_sig0,
}
import ./protocol { Rcode, a, cname, ns, txt }
import ./samples { add, delete, delete_name, delete_set }
import ./scenes/configs {
  ConfigFile, Grant, Key, Zone, certbot_grant, deploy_grant, deploy_key, keyed_b, keyed_config,
  open_a, plain_config, with_both_keys, without_keys,
}
import ./scenes/steps {
  call, exchange, exchange_by_tcp, expect_b_free, expect_holds, free_www, long_name, look_up,
  rejection, send, send_from, serial, signed, take_www, tcp_verdict, to_cdn, trusted, update,
  update_b, verdict, verdict_as, verdict_at,
}
import ./updates { Change }

with scenarios

pub const flags: [Str] = ["--listen", "0.0.0.0:8090", "--config", "zones.json", "--data", "data"]

pub fn with_server(file: ConfigFile, scene: fn()) {
  scenarios.run(main, settings: flags, files: [("zones.json", file.text())], scene)
}

// The scene has to run the server itself.
pub fn before_start(config_text: Str, scene: fn()) {
  scenarios.run(main, autostart: false, files: [("zones.json", config_text)], scene)
}

pub fn restart_with(file: ConfigFile) {
  send_sigterm()
  write_file("zones.json", file.text())
  start(flags.map(flag => Text(flag)))
}

test "a zone in the config has an SOA record" {
  with_server(plain_config, () => {
    soa_query = query("A.test", protocol.soa)
    reply = send("reader", soa_query)
    expect reply[..12] == [0, 7, 0x85, 0, 0, 1, 0, 1, 0, 0, 0, 0]
    expect reply[12..24] == soa_query[12..]
    expect serial() == 1
  })
}

// ## TCP

test "an update may arrive in pieces, and is remembered whichever way each copy comes" {
  with_server(plain_config, () => {
    stream = framed(take_www(1))
    for byte in stream[..stream.size - 1] {
      expect write_bytes("tool", [byte], 1ms).bytes().is_empty()
    }

    last = write_bytes("tool", stream[stream.size - 1..], 1s)
    expect unframed(last.bytes()).map(reply => receive(reply).rcode) == [:no_error]
    expect verdict("script", take_www(1)) == :no_error
    expect verdict("script", take_www(2)) == :name_exists

    power_loss()
    start([])
    expect tcp_verdict("again", take_www(1)) == :no_error
    expect tcp_verdict("again", take_www(3)) == :name_exists and serial() == 2
    expect tcp_verdict("again", free_www(4)) == :no_error
    expect tcp_verdict("again", take_www(2)) == :name_exists and serial() == 3
  })
}

test "a connection's messages are handled in order, and no reply waits for a later one" {
  www = query("www.a.test", a)
  with_server(plain_config, () => {
    set_disk_fault(:slow(1s))
    expect call("tool", [www, take_www(1), www]).map(reply => reply.rcode) == [:no_such_name]
    [saved, after] = call("tool", [])[..] else panic("not two more replies")
    expect saved.rcode == :no_error and after.answers == [address("www.a.test", 1)]
  })
}

test "an error by TCP is the one that a datagram gets, and leaves the connection open" {
  www = query("www.a.test", a)
  messages = [
    update([add(address("www.b.test", 1))], zone: "b.test"),
    query("a.test", 252),
    with_sig0(take_www(1)),
    with_edns(www, 1_232, version: 1),
    copy www[..20],
    [0, 7, 0x10, 0, 0, 0, 0, 0, 0, 0, 0, 0],
    with_edns(www, 1_232),
  ]
  with_server(plain_config, () => {
    for message in messages {
      reply = write_bytes("tool", framed(message), 1s)
      expect reply.bytes() == framed(send("script", message)) and not reply.is_closed()
    }
  })
}

test "where a datagram would get no reply, the connection closes after its earlier replies" {
  www = query("www.a.test", a)
  with_server(plain_config, () => {
    answer = send("reader", www)
    unanswered = each([], copy www[..3], answer, take_www(1))
    if unanswered == take_www(1) { set_disk_fault(:full) }
    reply =
      write_bytes_until("tool", framed(www) + framed(unanswered) + framed(www), 1s, _ => false)
    expect reply.bytes() == framed(answer) and reply.is_closed()
  })
}

test "a message that never arrives whole changes nothing" {
  with_server(plain_config, () => {
    message = take_www(1)
    stream = framed(each(message, message + [0]))
    _ = write_bytes("tool", stream[..stream.size - 1], 1s)
    close("tool")
    wait(1s)
    expect serial() == 1
  })
}

test "when scripts race for a name by UDP and TCP, one gets it, and its copies agree" {
  with_server(plain_config, () => {
    simulate(only: [], () => {
      verdicts = tasks.map_index(4, i => {
        message = take_www(u8(i / 2))
        if i % 2 == 0 { verdict("script-{i}", message) } else { tcp_verdict("tool-{i}", message) }
      })

      expect verdicts[0] == verdicts[1] and verdicts[2] == verdicts[3]
      expect verdicts.has(:no_error) and verdicts.has(:name_exists) and serial() == 2
    })
  })
}

test "whatever fails, an update by TCP is kept if it's confirmed, and is applied once" {
  with_server(plain_config, () => {
    rcode = simulate(() => tcp_verdict("tool", take_www(1)))
    expect rcode is none or (rcode == :no_error and serial() == 2)
    expect tcp_verdict("again", take_www(1)) == :no_error and serial() == 2
  })
}

test "a shutdown waits for an update by TCP" {
  with_server(plain_config, () => {
    set_disk_fault(:slow(4s))
    since = checkpoint()
    (rcode, _) = tasks.all(
      () => tcp_verdict("tool", take_www(1)),
      () => {
        wait(100ms)
        send_sigterm()
      },
    )
    expect rcode == :no_error and since.exit_codes() == [0]
  })
}

test "a shutdown doesn't wait for a connection that's idle or stalled" {
  with_server(plain_config, () => {
    expect tcp_verdict("idle", take_www(1)) == :no_error
    _ = write_bytes("silent", [], 1ms)
    _ = write_bytes("stalled", framed(free_www(2))[..each(1, 2, 9)], 1ms)
    since = checkpoint()
    send_sigterm()
    expect since.exit_codes() == [0] and checkpoint().at - since.at < 1_000
  })
}

test "the server doesn't start unless UDP and TCP can have the same port" {
  before_start(plain_config.text(), () => {
    expect run_command(flags.join(" ").replace("8090", "0")).exit_code == 2
    if each(true, false) { listen_at("other", 8090) } else { udp_listen_at("other", 8090) }
    result = run_command(flags.join(" "))
    expect result.exit_code == 1 and result.stdout.is_empty()
  })
}

test "a client that's silent or stalls within a message is disconnected after ten seconds" {
  www = framed(query("www.a.test", a))
  with_server(plain_config, () => {
    sent = (www + www)[..each(0, 1, 2, 9, www.size, www.size + 9)]
    expect not write_bytes_until("client", sent, 9s, _ => false).is_closed()
    expect write_bytes_until("client", [], 2s, _ => false).is_closed()
  })
}

test "a message has 25 seconds to arrive, but a connection that's in use stays open" {
  www = query("www.a.test", a)
  with_server(plain_config, () => {
    for _ in 0..8 {
      expect not write_bytes_until("busy", framed(www), 9s, _ => false).is_closed()
    }

    closings = framed(www)[..7].map(byte => write_bytes("slow", [byte], 4s).is_closed())
    expect closings.find(true) == 6
  })
}

test "an address has 256 connections, and gets their room back" {
  set_time_limit(120s)
  www = query("www.a.test", a)
  with_server(plain_config, () => {
    rcodes = tasks.map_index(260, i => {
      wait(1ms * i)
      tcp_verdict("client-{i}", www)
    })

    expect rcodes[..256].all(rcode => rcode == :no_such_name)
    expect rcodes[256..].all(rcode => rcode is none)
    close("client-0")
    wait(100ms)
    expect tcp_verdict("late", www) == :no_such_name
  })
}

test "behind a slow disk, one address's connections leave room for other updates" {
  set_time_limit(120s)
  with_server(plain_config, () => {
    set_disk_fault(:slow(1s))
    _ = tasks.all(
      () => tasks.map_index(520, i => {
        wait(1ms * i)
        tcp_verdict("tool-{i}", update([add(address("{i}.a.test", 1))]))
      }),
      () => {
        wait(600ms)
        expect verdict("script", take_www(1)) == :no_error
      },
    )
    expect serial() == 258
  })
}

// ## Signatures

test "another program's query is answered at its own time, and gets BADTIME at any other" {
  message = client.signed_elsewhere()
  with_server(keyed_config, () => {
    move_clock(Moment.from_seconds(1_700_000_000) - Clock.now())
    expect exchange(deploy, message).answers == look_up("b.test", protocol.soa).answers

    move_clock(24h)
    expect exchange(deploy, message).rcode == :bad_time
    expect deploy.open(message, send("script", message)).time == 1_700_000_000

    var forged = copy message
    forged[96] = 0xbd
    expect rejection(deploy, forged) == 16
    expect send("script", with_edns(message, 512)) == [0x12, 0x34, 0x80, 1, 0, 0, 0, 0, 0, 0, 0, 0]
  })
}

test "a bad key or MAC is reported before a bad time, and changes nothing" {
  with_server(keyed_config, () => {
    for (signer, error) in [
      (Signer { ..deploy, key: "nobody" }, 17),
      (Signer { ..deploy, algorithm: "hmac-sha512" }, 17),
      (Signer { ..certbot, key: "deploy" }, 16),
      (Signer { ..deploy, mac_size: 16 }, 16),
    ] {
      for message in [query("b.test", protocol.soa), take_www(1)] {
        for ahead in [0s, 1h] {
          expect Int(rejection(signer, signed(signer, message, ahead))) == error
        }
      }
    }

    expect serial() == 1
  })
}

test "a query's time has to be within its fudge, and within 300 seconds" {
  with_server(keyed_config, () => {
    for (ahead, fudge, rcode) in [
      (-200s, 300, Rcode.no_error),
      (-200s, 100, Rcode.bad_time),
      (400s, 3_600, Rcode.bad_time),
    ] {
      signer = Signer { ..certbot, fudge: u16(fudge) }
      expect exchange(signer, signed(signer, query("a.test", ns), ahead)).rcode == rcode
    }
  })
}

test "an error is signed too, even for a request that can't be read" {
  www = query("www.a.test", a)
  with_server(keyed_config, () => {
    for message in [
      www,
      query("elsewhere", a),
      query("a.test", 252),
      with_edns(www, 1_232, version: 1),
      with_sig0(www),
      with_edns(with_edns(www, 512), 512),
      [0, 7, 0, 0, 0, 0, 0, 0, 0, 0, 0, 0],
      [0, 7, 0x10, 0, 0, 0, 0, 0, 0, 0, 0, 0],
    ] {
      request = signed(deploy, message)
      opened = deploy.open(request, send("script", request))
      expect (opened.mac_size, opened.error) == (32, 0)
      expect opened.rest == send("script", message)
    }
  })
}

test "a signature counts toward a reply's size" {
  (fits, too_large) = (filler("s.a.test", 65_280, 395), filler("t.a.test", 65_280, 396))
  with_server(keyed_config, () => {
    expect verdict("script", update([add(fits), add(too_large)])) == :no_error
    request = signed(deploy, query("s.a.test", 65_280))
    expect send("script", request).size == 512 and exchange(deploy, request).answers == [fits]

    cut_request = signed(deploy, query("t.a.test", 65_280))
    cut = exchange(deploy, cut_request)
    expect cut.is_truncated and cut.answers.is_empty()
    expect look_up("t.a.test", 65_280).answers == [too_large]
    expect exchange_by_tcp(deploy, cut_request).answers == [too_large]
  })
}

test "with the longest names, it's the question that's left out and not the signature" {
  name = long_name("x", 240)
  signer = Signer { ..deploy, key: name }
  stranger = Signer { ..signer, algorithm: name }
  with_server(ConfigFile { keys: [Key { ..deploy_key, name }], zones: [open_a] }, () => {
    request = signed(signer, query(name, a))
    reply = send("script", request)
    expect reply.size <= 512 and signer.open(request, reply).mac_size == 32
    expect reply[2..12] == [0x87, 3, 0, 0, 0, 0, 0, 0, 0, 1]
    expect exchange_by_tcp(signer, request).rcode == :no_such_name

    unknown = signed(stranger, query(name, a))
    expect stranger.open(unknown, send("script", unknown)).error == 17
  })
}

// ## Grants

test "a zone with grants refuses an unsigned update, until it allows those" {
  message = update_b([add(address("x.b.test", 1))])
  with_server(with_both_keys([open_a, each(keyed_b, Zone { ..keyed_b, grants: [] })]), () => {
    since = checkpoint()
    expect verdict("script", message) == :refused and serial("b.test") == 1
    expect since.was_logged("update of b.test. from 127.0.0.1: not_granted, x.b.test. A")
    expect verdict("script", update_b([], [:name_unused(named("b.test"))])) == :refused
    expect verdict("script", update_b([add(address("x.a.test", 1))])) == :not_in_zone
    expect verdict("script", take_www(1)) == :no_error

    restart_with(with_both_keys([open_a, Zone { ..keyed_b, allow_unsigned: true }]))
    expect verdict("script", message) == :no_error and serial("b.test") == 2
  })
}

test "a signed update needs a grant in its zone, and an address that the zone lists" {
  message = update_b([add(address("www.b.test", 1))])
  with_server(keyed_config, () => {
    since = checkpoint()
    expect verdict_as(deploy, message) == :no_error and serial("b.test") == 2
    expect since.was_logged("update of b.test. with key deploy. from 127.0.0.1: applied, serial 2")

    request = signed(deploy, update_b([add(address("x.b.test", 1))]))
    expect verdict_at("listed", message) == :refused
    expect trusted(deploy, request, send_from("stranger", request)).rcode == :refused
    expect serial("b.test") == 2
    expect trusted(deploy, request, send_from("listed", request)).rcode == :no_error

    expect verdict_as(deploy, take_www(1)) == :refused
    expect verdict_as(deploy, update([])) == :refused and serial() == 1
    expect since.log_lines().any(line => line.ends_with("deploy. from 127.0.0.1: not_granted"))
    expect verdict("script", take_www(1)) == :no_error and serial() == 2
  })
}

test "certbot may test anything, but changes only its challenges" {
  challenge = "_acme-challenge.b.test"
  changes = [add(note(challenge, "1")), add(note("x.{challenge}", "2"))]
  with_server(keyed_config, () => {
    request = signed(Signer { ..certbot, key: "CertBot" }, update_b(changes, [
      :name_in_use(named("b.test")),
    ]))
    expect exchange_by_tcp(certbot, request).rcode == :no_error and serial("b.test") == 2

    for (message, uncovered) in [
      (update_b([add(note("www.b.test", "3"))]), "www.b.test. TXT"),
      (update_b([add(address(challenge, 1))]), "{challenge}. A"),
      (update_b([delete_name(challenge)]), "{challenge}. ANY"),
      (
        update_b(
          [add(note(challenge, "4")), delete_set("none.b.test", a)],
          [:name_in_use(named("none.b.test"))],
        ),
        "none.b.test. A",
      ),
    ] {
      since = checkpoint()
      expect verdict_as(certbot, message) == :refused
      expect since.was_logged("with key certbot. from 127.0.0.1: not_granted, {uncovered}")
    }

    expect verdict_as(certbot, update_b([add(note("www.a.test", "5"))])) == :not_in_zone
    expect look_up(challenge, txt).answers == [note(challenge, "1")] and serial("b.test") == 2
  })
}

test "a refusal over grants isn't remembered" {
  with_server(keyed_config, () => {
    request = signed(certbot, update_b([add(address("_acme-challenge.b.test", 1))]))
    expect exchange(certbot, request).rcode == :refused
    wider = Grant { ..certbot_grant, types: ["TXT", "TYPE1"] }
    restart_with(with_both_keys([open_a, Zone { ..keyed_b, grants: [deploy_grant, wider] }]))
    expect exchange(certbot, request).rcode == :no_error and serial("b.test") == 2
  })
}

// ## Signed retransmissions

test "no secret is in a reply, the log or the data" {
  with_server(keyed_config, () => {
    since = checkpoint()
    replies = [
      signed(deploy, take_www(1, "b.test")),
      signed(certbot, take_www(1, "b.test")),
      signed(deploy, take_www(1, "b.test"), 1h),
      signed(Signer { ..certbot, key: "deploy" }, take_www(1, "b.test")),
      signed(Signer { ..certbot, key: "nobody" }, take_www(1, "b.test")),
    ].flat_map(request => send("script", request))
    seen = concat([replies, since.log_lines().join(" "), since.output()])
    for text in [deploy_secret, certbot_secret] {
      raw = (codec.from_base64(text) else panic("not base64")).utf8_lossy()
      expect not seen.contains(text) and not seen.contains(raw)

      // The one file is the config.
      expect scenarios.count_files_containing(text) == 1
      expect scenarios.count_files_containing(raw) == 0
    }
  })
}

// ## Swaps

pub const www_b = "www.b.test"

const swapping_b = Zone { ..keyed_b, swap_aliases: true, allow_unsigned: true }

// Starts with www in b.test at one address, and the serial at 2.
fn with_swaps(zone_b: Zone, scene: fn()) {
  with_server(keyed_config, () => {
    expect verdict_as(deploy, take_www(1, "b.test")) == :no_error
    restart_with(with_both_keys([open_a, zone_b]))
    scene()
  })
}

test "addresses are swapped for an alias and back, and a late copy doesn't swap them again" {
  addresses = [address(www_b, 2), address(www_b, 3), address6(www_b, 2)]
  with_swaps(swapping_b, () => {
    expect_holds(www_b, [address(www_b, 1)], 2)
    first = signed(deploy, update_b([add(to_cdn())]))
    expect exchange(deploy, first).rcode == :no_error
    expect look_up(www_b, a).answers == [to_cdn()]
    expect_holds(www_b, [to_cdn()], 3)

    back = update_b([add(addresses[0]), add(addresses[2])], [:set_exists(named(www_b), cname)])
    expect tcp_verdict("tool", back) == :no_error
    expect_holds(www_b, [addresses[0], addresses[2]], 4)
    expect verdict_as(deploy, update_b([add(addresses[1])])) == :no_error

    power_loss()
    start([])
    expect exchange(deploy, first).rcode == :no_error
    expect_holds(www_b, addresses, 5)
  })
}

test "nothing is swapped if both are added, the alias is deleted again or a precondition fails" {
  with_swaps(swapping_b, () => {
    for (message, rcode) in [
      (update_b([add(to_cdn()), add(address(www_b, 4))]), Rcode.refused),
      (update_b([add(address(www_b, 4)), add(to_cdn())]), Rcode.refused),
      (update_b([add(to_cdn()), delete(to_cdn())]), Rcode.no_error),
      (update_b([add(to_cdn())], [:set_absent(named(www_b), a)]), Rcode.set_exists),
    ] {
      expect verdict_as(deploy, message) == rcode
      expect_holds(www_b, [address(www_b, 1)], 2)
    }
  })
}

test "no other record gives way, unless the update deletes it" {
  x = "x.b.test"
  with_swaps(swapping_b, () => {
    expect verdict_as(deploy, update_b([add(address(x, 1)), add(note(x, "1"))])) == :no_error
    expect verdict_as(deploy, update_b([add(to_cdn()), add(to_cdn(x))])) == :refused
    expect verdict_as(deploy, update_b([add(to_cdn("b.test"))])) == :refused
    expect_holds(x, [address(x, 1), note(x, "1")], 3)
    expect_holds(www_b, [address(www_b, 1)], 3)

    changes = [add(to_cdn(x)), delete_set(x, txt), add(to_cdn())]
    expect verdict_as(deploy, update_b(changes)) == :no_error
    for name in [x, www_b] { expect_holds(name, [to_cdn(name)], 4) }

    expect verdict_as(deploy, update_b([add(note(x, "2"))])) == :refused
    expect verdict_as(deploy, update_b([add(note(x, "2")), add(address6(x, 5))])) == :no_error
    expect_holds(x, [address6(x, 5), note(x, "2")], 5)
  })
}

test "only a zone with the setting swaps, and changing that changes no record or verdict" {
  message = update_b([add(to_cdn())])
  with_swaps(swapping_b, () => {
    expect verdict("script", take_www(1)) == :no_error
    expect verdict("script", update([add(to_cdn("www.a.test"))])) == :refused and serial() == 2

    restart_with(with_both_keys([open_a, Zone { ..swapping_b, swap_aliases: false }]))
    expect verdict("script", message) == :refused
    restart_with(with_both_keys([open_a, swapping_b]))
    expect verdict("script", message) == :refused
    expect_holds(www_b, [address(www_b, 1)], 2)

    expect verdict_as(deploy, message) == :no_error
    restart_with(keyed_config)
    expect verdict_as(deploy, update_b([add(address(www_b, 2))])) == :refused
    expect_holds(www_b, [to_cdn()], 3)
  })
}

// b.test, where certbot may change these types at any name.
fn certbot_may(types: List<Text>) -> Zone {
  Zone { ..swapping_b, grants: [deploy_grant, Grant { key: "certbot", types }] }
}

fn expect_withheld(change: Change, uncovered: Str) {
  since = checkpoint()
  expect verdict_as(certbot, update_b([change])) == :refused
  expect since.was_logged("with key certbot. from 127.0.0.1: not_granted, {uncovered}, serial")
}

test "a key swaps away only the sets that it's granted, and needs no grant for one that's absent" {
  with_swaps(certbot_may(["CNAME"]), () => {
    expect_withheld(add(to_cdn()), "www.b.test. A")
    expect_holds(www_b, [address(www_b, 1)], 2)
    expect verdict_as(certbot, update_b([add(to_cdn("new.b.test"))])) == :no_error

    restart_with(with_both_keys([open_a, certbot_may(["A", "AAAA"])]))
    expect_withheld(add(address("new.b.test", 1)), "new.b.test. CNAME")
    expect verdict_as(certbot, update_b([add(address6(www_b, 1))])) == :no_error

    restart_with(with_both_keys([open_a, certbot_may(["A", "CNAME"])]))
    expect_withheld(add(alias(www_b, "other.example")), "www.b.test. AAAA")
    expect_holds(www_b, [address(www_b, 1), address6(www_b, 1)], 4)
    expect verdict_as(certbot, update_b([add(address("new.b.test", 2))])) == :no_error
    expect_holds("new.b.test", [address("new.b.test", 2)], 5)
    expect verdict_as(certbot, update_b([add(to_cdn("new.b.test"))], id: 8)) == :no_error
    expect_holds("new.b.test", [to_cdn("new.b.test")], 6)
  })
}

test "a swap's grants are tested after the preconditions, and their refusal is remembered" {
  with_swaps(certbot_may(["CNAME"]), () => {
    guarded = update_b([add(to_cdn())], [:name_unused(named(www_b))])
    since = checkpoint()
    expect verdict_as(certbot, guarded) == :name_exists
    expect since.was_logged("with key certbot. from 127.0.0.1: name_present, serial 2")

    request = signed(certbot, update_b([add(to_cdn())]))
    expect exchange(certbot, request).rcode == :refused
    expect verdict_as(deploy, free_www(2, "b.test")) == :no_error
    expect exchange(certbot, request).rcode == :refused
    expect_b_free()
  })
}

// One query shows which of the two a name has, and would get NXDOMAIN if it had neither.
fn is_alias_now() -> Bool {
  reply = look_up(www_b, a)
  expect reply.rcode == :no_error
  expect reply.answers == [to_cdn()] or reply.answers == [address(www_b, 1)]
  reply.answers == [to_cdn()]
}

test "while scripts swap a name both ways at once, a resolver always gets one or the other" {
  records = [to_cdn(), address(www_b, 1)]
  with_swaps(swapping_b, () => {
    set_disk_fault(:slow(100ms))
    simulate(only: [], () => {
      _ = tasks.map_index(5, i => {
        if i < 4 {
          expect verdict("script-{i}", update_b([add(records[i % 2])], id: u8(i))) == :no_error
        } else {
          for _ in 0..12 {
            _ = is_alias_now()
            wait(40ms)
          }
        }
      })
    })

    // Each swap advances the serial once, and the first was to the alias.
    last = serial("b.test") else panic("no serial")
    expect 3 <= last <= 6
    expect_holds(www_b, [records[if last % 2 == 1 { 0 } else { 1 }]], last)
  })
}

test "whatever fails, a swap is whole or absent, and a confirmed one is kept" {
  with_swaps(swapping_b, () => {
    rcode = simulate(() => verdict("script", update_b([add(to_cdn())])))
    if is_alias_now() {
      expect rcode is none | some(:no_error)
      expect_holds(www_b, [to_cdn()], 3)
    } else {
      expect rcode is none
      expect_holds(www_b, [address(www_b, 1)], 2)
    }
  })
}

// ## Name servers that work

const ns_b = "ns.b.test"

fn replace_name_servers(zone: Str, server: Str) -> List<Change> {
  [delete_set(zone, ns), add(name_server(zone, server))]
}

// Starts with ns.b.test as b.test's only name server, at one address, and the serial at 3.
fn with_own_name_server(scene: fn()) {
  with_swaps(swapping_b, () => {
    changes = replace_name_servers("b.test", ns_b) + [add(address(ns_b, 53))]
    expect verdict_as(deploy, update_b(changes)) == :no_error
    scene()
  })
}

test "no update takes away a zone's last working name server" {
  updates: List<List<Change>> = [
    [add(to_cdn(ns_b))],
    [delete_set(ns_b, a)],
    [delete_set(ns_b, a), add(address("*.b.test", 53))],
    replace_name_servers("b.test", "."),
    replace_name_servers("b.test", "none.b.test"),
  ]
  with_own_name_server(() => {
    for changes in updates {
      since = checkpoint()
      expect verdict_as(deploy, update_b(changes)) == :refused
      expect since.was_logged("no_working_name_server")
      expect_holds(ns_b, [address(ns_b, 53)], 3)
      expect look_up("b.test", ns).answers == [name_server("b.test", ns_b)]
    }
  })
}

test "a name server may lose its address once another works, but an earlier refusal stands" {
  with_own_name_server(() => {
    expect verdict_as(deploy, update_b([delete_set(ns_b, a), add(address6(ns_b, 53))])) == :no_error
    request = signed(deploy, update_b([add(to_cdn(ns_b))]))
    expect exchange(deploy, request).rcode == :refused

    second = name_server("b.test", "ns1.agency.example")
    expect verdict_as(deploy, update_b([add(second)])) == :no_error
    expect exchange(deploy, request).rcode == :refused
    expect_holds(ns_b, [address6(ns_b, 53)], 5)

    expect verdict_as(deploy, update_b([add(to_cdn(ns_b))], id: 8)) == :no_error
    expect_holds(ns_b, [to_cdn(ns_b)], 6)
  })
}

test "a zone takes any update until it has a name server that works" {
  (apex, server) = ("c.test", "ns.c.test")
  with_server(without_keys([Zone { name: apex, name_servers: [server] }]), () => {
    expect verdict("script", update([add(note(apex, "1"))], zone: apex)) == :no_error
    expect serial(apex) == 2
    expect verdict("script", update([add(address(server, 53))], zone: apex)) == :no_error
    expect verdict("script", update([delete(address(server, 53))], zone: apex)) == :refused
    expect serial(apex) == 3
  })
}

test "a name server's host is checked unless the config has it in an inner zone" {
  changes = replace_name_servers("a.test", "ns.inner.a.test")
  nested = without_keys([open_a, Zone { name: "inner.a.test" }])
  with_server(plain_config, () => {
    restart_with(nested)
    restart_with(plain_config)
    expect verdict("script", update(changes)) == :refused

    restart_with(nested)
    expect verdict("script", update(changes, id: 8)) == :no_error
  })
}

test "when scripts each take away a working name server at once, one is left" {
  outside = name_server("b.test", "ns1.agency.example")
  changes = [add(to_cdn(ns_b)), delete(outside)]
  with_own_name_server(() => {
    expect verdict_as(deploy, update_b([add(outside)])) == :no_error
    simulate(only: [], () => {
      verdicts = tasks.map_index(2, i => verdict("script-{i}", update_b([changes[i]])))
      expect verdicts.has(:no_error) and verdicts.has(:refused) and serial("b.test") == 5
    })
  })
}
