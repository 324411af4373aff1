// Signed requests and their replies, and what each key is granted.
import codec
import server/scenarios { checkpoint, move_clock }
import ../client {
  Signer, address, certbot, certbot_secret, deploy, deploy_secret, filler, named, note, query,
  with_edns, with_sig0,
}
import ../main { restart_with, with_server }
import ../protocol { Rcode, a, ns, txt }
import ../samples { add, delete_name, delete_set }
import ./configs {
  ConfigFile, Grant, Key, Zone, certbot_grant, deploy_grant, deploy_key, keyed_b, keyed_config,
  open_a, with_both_keys,
}
import ./steps {
  exchange, exchange_by_tcp, long_name, look_up, rejection, send, send_from, serial, signed,
  take_www, trusted, update, update_b, verdict, verdict_as, verdict_at,
}

with scenarios

test "another program's query is answered at its own time, and gets BADTIME at any other" {
  message = client.signed_elsewhere()
  with_server(keyed_config, () => {
    move_clock(Moment.from_seconds(1_700_000_000) - Clock.now())
    expect exchange(deploy, message).answers == look_up("b.test", protocol.soa).answers

    move_clock(24h)
    expect exchange(deploy, message).rcode == :bad_time
    expect deploy.open(message, send("script", message)).time == 1_700_000_000

    var forged = copy message
    forged[96] = 0xbd
    expect rejection(deploy, forged) == 16
    expect send("script", with_edns(message, 512)) == [0x12, 0x34, 0x80, 1, 0, 0, 0, 0, 0, 0, 0, 0]
  })
}

test "a bad key or MAC is reported before a bad time, and changes nothing" {
  with_server(keyed_config, () => {
    for (signer, error) in [
      (Signer { ..deploy, key: "nobody" }, 17),
      (Signer { ..deploy, algorithm: "hmac-sha512" }, 17),
      (Signer { ..certbot, key: "deploy" }, 16),
      (Signer { ..deploy, mac_size: 16 }, 16),
    ] {
      for message in [query("b.test", protocol.soa), take_www(1)] {
        for ahead in [0s, 1h] {
          expect Int(rejection(signer, signed(signer, message, ahead))) == error
        }
      }
    }

    expect serial() == 1
  })
}

test "a query's time has to be within its fudge, and within 300 seconds" {
  with_server(keyed_config, () => {
    for (ahead, fudge, rcode) in [
      (-200s, 300, Rcode.no_error),
      (-200s, 100, Rcode.bad_time),
      (400s, 3_600, Rcode.bad_time),
    ] {
      signer = Signer { ..certbot, fudge: u16(fudge) }
      expect exchange(signer, signed(signer, query("a.test", ns), ahead)).rcode == rcode
    }
  })
}

test "an update with an unknown version of EDNS gets BADVERS, unless its time is bad" {
  message = with_edns(update_b([add(address("v.b.test", 1))]), 1_232, version: 1)
  with_server(keyed_config, () => {
    expect exchange(deploy, signed(deploy, message)).rcode == :bad_version
    expect exchange(deploy, signed(deploy, message, -400s)).rcode == :bad_time
    expect look_up("v.b.test", a).rcode == :no_such_name
  })
}

test "an error is signed too, even for a request that can't be read" {
  www = query("www.a.test", a)
  with_server(keyed_config, () => {
    for message in [
      www,
      query("elsewhere", a),
      query("a.test", 252),
      with_edns(www, 1_232, version: 1),
      with_sig0(www),
      with_edns(with_edns(www, 512), 512),
      [0, 7, 0, 0, 0, 0, 0, 0, 0, 0, 0, 0],
      [0, 7, 0x10, 0, 0, 0, 0, 0, 0, 0, 0, 0],
    ] {
      request = signed(deploy, message)
      opened = deploy.open(request, send("script", request))
      expect (opened.mac_size, opened.error) == (32, 0)
      expect opened.rest == send("script", message)
    }
  })
}

test "a signature counts toward a reply's size" {
  (fits, too_large) = (filler("s.a.test", 65_280, 395), filler("t.a.test", 65_280, 396))
  with_server(keyed_config, () => {
    expect verdict("script", update([add(fits), add(too_large)])) == :no_error
    request = signed(deploy, query("s.a.test", 65_280))
    expect send("script", request).size == 512 and exchange(deploy, request).answers == [fits]

    cut_request = signed(deploy, query("t.a.test", 65_280))
    cut = exchange(deploy, cut_request)
    expect cut.is_truncated and cut.answers.is_empty()
    expect look_up("t.a.test", 65_280).answers == [too_large]
    expect exchange_by_tcp(deploy, cut_request).answers == [too_large]
  })
}

test "with the longest names, it's the question that's left out and not the signature" {
  name = long_name("x", 240)
  signer = Signer { ..deploy, key: name }
  stranger = Signer { ..signer, algorithm: name }
  with_server(ConfigFile { keys: [Key { ..deploy_key, name }], zones: [open_a] }, () => {
    request = signed(signer, query(name, a))
    reply = send("script", request)
    expect reply.size <= 512 and signer.open(request, reply).mac_size == 32
    expect reply[2..12] == [0x87, 3, 0, 0, 0, 0, 0, 0, 0, 1]
    expect exchange_by_tcp(signer, request).rcode == :no_such_name

    unknown = signed(stranger, query(name, a))
    expect stranger.open(unknown, send("script", unknown)).error == 17
  })
}

test "no secret is in a reply, the log or the data" {
  with_server(keyed_config, () => {
    since = checkpoint()
    replies = [
      signed(deploy, take_www(1, "b.test")),
      signed(certbot, take_www(1, "b.test")),
      signed(deploy, take_www(1, "b.test"), 1h),
      signed(Signer { ..certbot, key: "deploy" }, take_www(1, "b.test")),
      signed(Signer { ..certbot, key: "nobody" }, take_www(1, "b.test")),
    ].flat_map(request => send("script", request))
    seen = concat([replies, since.log_lines().join(" "), since.output()])
    for text in [deploy_secret, certbot_secret] {
      raw = (codec.from_base64(text) else panic("not base64")).utf8_lossy()
      expect not seen.contains(text) and not seen.contains(raw)

      // The one file is the config.
      expect scenarios.count_files_containing(text) == 1
      expect scenarios.count_files_containing(raw) == 0
    }
  })
}

// ## Grants

test "a zone with grants refuses an unsigned update, until it allows those" {
  message = update_b([add(address("x.b.test", 1))])
  with_server(with_both_keys([open_a, each(keyed_b, Zone { ..keyed_b, grants: [] })]), () => {
    since = checkpoint()
    expect verdict("script", message) == :refused and serial("b.test") == 1
    expect since.was_logged("update of b.test. from 127.0.0.1: not_granted, x.b.test. A")
    expect verdict("script", update_b([], [:name_unused(named("b.test"))])) == :refused
    expect verdict("script", update_b([add(address("x.a.test", 1))])) == :not_in_zone
    expect verdict("script", take_www(1)) == :no_error

    restart_with(with_both_keys([open_a, Zone { ..keyed_b, allow_unsigned: true }]))
    expect verdict("script", message) == :no_error and serial("b.test") == 2
  })
}

test "a signed update needs a grant in its zone, and an address that the zone lists" {
  message = update_b([add(address("www.b.test", 1))])
  with_server(keyed_config, () => {
    since = checkpoint()
    expect verdict_as(deploy, message) == :no_error and serial("b.test") == 2
    expect since.was_logged("update of b.test. with key deploy. from 127.0.0.1: applied, serial 2")

    request = signed(deploy, update_b([add(address("x.b.test", 1))]))
    expect verdict_at("listed", message) == :refused
    expect trusted(deploy, request, send_from("stranger", request)).rcode == :refused
    expect serial("b.test") == 2
    expect trusted(deploy, request, send_from("listed", request)).rcode == :no_error

    expect verdict_as(deploy, take_www(1)) == :refused
    expect verdict_as(deploy, update([])) == :refused and serial() == 1
    expect since.log_lines().any(line => line.ends_with("deploy. from 127.0.0.1: not_granted"))
    expect verdict("script", take_www(1)) == :no_error and serial() == 2
  })
}

test "certbot may test anything, but changes only its challenges" {
  challenge = "_acme-challenge.b.test"
  changes = [add(note(challenge, "1")), add(note("x.{challenge}", "2"))]
  with_server(keyed_config, () => {
    request = signed(Signer { ..certbot, key: "CertBot" }, update_b(changes, [
      :name_in_use(named("b.test")),
    ]))
    expect exchange_by_tcp(certbot, request).rcode == :no_error and serial("b.test") == 2

    for (message, uncovered) in [
      (update_b([add(note("www.b.test", "3"))]), "www.b.test. TXT"),
      (update_b([add(address(challenge, 1))]), "{challenge}. A"),
      (update_b([delete_name(challenge)]), "{challenge}. ANY"),
      (
        update_b(
          [add(note(challenge, "4")), delete_set("none.b.test", a)],
          [:name_in_use(named("none.b.test"))],
        ),
        "none.b.test. A",
      ),
    ] {
      since = checkpoint()
      expect verdict_as(certbot, message) == :refused
      expect since.was_logged("with key certbot. from 127.0.0.1: not_granted, {uncovered}")
    }

    expect verdict_as(certbot, update_b([add(note("www.a.test", "5"))])) == :not_in_zone
    expect look_up(challenge, txt).answers == [note(challenge, "1")] and serial("b.test") == 2
  })
}

test "a refusal over grants isn't remembered" {
  with_server(keyed_config, () => {
    request = signed(certbot, update_b([add(address("_acme-challenge.b.test", 1))]))
    expect exchange(certbot, request).rcode == :refused
    wider = Grant { ..certbot_grant, types: ["TXT", "TYPE1"] }
    restart_with(with_both_keys([open_a, Zone { ..keyed_b, grants: [deploy_grant, wider] }]))
    expect exchange(certbot, request).rcode == :no_error and serial("b.test") == 2
  })
}
