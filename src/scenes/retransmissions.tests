// Copies of an update, which get its first verdict and aren't applied again.
import tasks
import server/scenarios { checkpoint, move_clock, power_loss, set_disk_fault, start, wait }
import ../client { Signer, address, certbot_secret, deploy, receive }
import ../main { restart_with, with_server }
import ../protocol { a }
import ../samples { add }
import ./configs {
  ConfigFile, Grant, Key, Zone, certbot_grant, certbot_key, deploy_key, distant_b, keyed_b,
  keyed_config, open_a, plain_config, with_both_keys, without_keys,
}
import ./steps {
  exchange, exchange_by_tcp, expect_b_free, free_www, look_up, rejection, send, send_from, serial,
  signed, take_www, trusted, update, verdict, verdict_as, verdict_at,
}

with scenarios

// ## Unsigned

test "a retransmission gets its first verdict, from any port and after a power failure" {
  with_server(plain_config, () => {
    expect verdict("script", take_www(1)) == :no_error
    expect verdict("script", take_www(2)) == :name_exists
    expect verdict("script", take_www(1)) == :no_error
    expect verdict("script", free_www(3)) == :no_error

    power_loss()
    start([])
    expect verdict("new-socket", take_www(1)) == :no_error
    expect verdict("new-socket", take_www(2)) == :name_exists
    expect look_up("www.a.test", a).rcode == :no_such_name and serial() == 3
  })
}

test "a verdict lasts five minutes, and isn't renewed by a retransmission" {
  with_server(plain_config, () => {
    expect verdict("script", take_www(1)) == :no_error
    move_clock(295s)
    expect verdict("script", take_www(1)) == :no_error
    move_clock(5s)
    expect verdict("script", take_www(1)) == :name_exists
  })
}

test "another ID or other contents make another update" {
  with_server(plain_config, () => {
    expect verdict("script", free_www(1)) == :no_error
    expect verdict("script", take_www(1)) == :no_error
    expect look_up("www.a.test", a).answers.size == 1
    expect verdict("script", free_www(2)) == :no_error
    expect look_up("www.a.test", a).rcode == :no_such_name
  })
}

test "the same bytes from another address are another update" {
  with_server(without_keys([Zone { name: "a.test", allow_updates: ["10.0.0.2/31"] }]), () => {
    expect verdict_at("first", take_www(1)) == :no_error
    expect verdict_at("second", take_www(1)) == :name_exists
    expect verdict_at("stranger", take_www(1)) == :refused

    expect verdict_at("first", take_www(1)) == :no_error
    expect verdict_at("second", take_www(1)) == :name_exists
    expect serial() == 2
  })
}

test "a verdict stands when the disk is full, or the caller is no longer allowed" {
  with_server(plain_config, () => {
    expect verdict("script", take_www(1)) == :no_error
    set_disk_fault(:full)
    expect verdict("script", take_www(2)) is none
    expect verdict("script", take_www(1)) == :no_error

    set_disk_fault(:ok)
    restart_with(without_keys([Zone { ..open_a, allow_updates: ["127.0.0.2/32"] }, distant_b]))
    expect verdict("script", take_www(1)) == :no_error
    expect verdict("script", free_www(3)) == :refused
  })
}

test "a refusal of the caller isn't remembered" {
  message = update([add(address("www.b.test", 1))], zone: "b.test")
  with_server(plain_config, () => {
    expect verdict("script", message) == :refused
    restart_with(without_keys([open_a, Zone { ..distant_b, allow_updates: ["127.0.0.1/32"] }]))
    expect verdict("script", message) == :no_error and serial("b.test") == 2
  })
}

test "copies that arrive together are applied once, and none is confirmed before it's saved" {
  with_server(plain_config, () => {
    set_disk_fault(:slow(1s))
    simulate(only: [], () => {
      began = checkpoint().at
      _ = tasks.map_index(3, i => {
        wait(200ms * i)
        expect verdict("copy-{i}", take_www(1)) == :no_error
        expect checkpoint().at - began >= 1_000
      })

      expect serial() == 2
    })
  })
}

test "a retransmission gets no error while a restart may find its first copy" {
  with_server(plain_config, () => {
    set_disk_fault(:error)
    expect verdict("script", take_www(1)) is none
    expect verdict("script", take_www(1)) is none

    set_disk_fault(:ok)
    expect verdict("script", take_www(1)) == :no_error
    expect look_up("www.a.test", a).answers == [address("www.a.test", 1)] and serial() == 2
  })
}

test "whatever fails, a script that keeps retransmitting succeeds once" {
  with_server(plain_config, () => {
    simulate(() => {
      for rcode in tasks.map_index(2, i => verdict("copy-{i}", take_www(1))) {
        expect rcode is none | some(:no_error)
      }
    })

    expect verdict("script", take_www(1)) == :no_error
    power_loss()
    start([])
    expect look_up("www.a.test", a).answers == [address("www.a.test", 1)] and serial() == 2
  })
}

// ## Signed

test "a signed copy gets its verdict after a power failure, whatever its address or ID" {
  with_server(keyed_config, () => {
    var request = signed(deploy, take_www(1, "b.test"))
    loser = signed(deploy, take_www(1, "b.test"), 1s)
    expect exchange(deploy, request).rcode == :no_error
    expect exchange(deploy, loser).rcode == :name_exists
    expect verdict_as(deploy, free_www(2, "b.test")) == :no_error
    power_loss()
    start([])

    request[0] = 99
    request[take_www(1, "b.test").size + 1] = 'D'
    for machine in ["listed", "stranger"] {
      expect trusted(deploy, request, send_from(machine, request)).rcode == :no_error
      expect trusted(deploy, loser, send_from(machine, loser)).rcode == :name_exists
    }

    // This is last, since a second simulated machine gets no datagrams once there's a connection.
    expect exchange_by_tcp(deploy, request).rcode == :no_error
    expect_b_free()
  })
}

test "a signed verdict lasts five minutes, and then for as long as its time is accepted" {
  (ahead, fudge, lasts) = each((290s, 300, 590s), (0s, 2, 300s), (-290s, 300, 300s))
  signer = Signer { ..deploy, fudge: u16(fudge) }
  with_server(keyed_config, () => {
    request = signed(signer, take_www(1, "b.test"), ahead)
    expect exchange(signer, request).rcode == :no_error
    expect verdict_as(deploy, free_www(2, "b.test")) == :no_error

    move_clock(lasts - 5s)

    // This clears any verdicts that have expired.
    expect verdict_as(deploy, free_www(2, "b.test")) == :no_error
    expect exchange(signer, request).rcode == :no_error
    move_clock(10s)
    expect exchange(signer, request).rcode == :bad_time
    expect_b_free()
  })
}

test "a new update with a bad time isn't made or remembered" {
  with_server(keyed_config, () => {
    request = signed(deploy, take_www(1, "b.test"), 400s)
    expect exchange(deploy, request).rcode == :bad_time
    expect exchange(deploy, signed(deploy, take_www(1, "b.test"), -400s)).rcode == :bad_time
    expect_b_free(1)
    move_clock(200s)
    expect exchange(deploy, request).rcode == :no_error
  })
}

test "a signed verdict outlasts its grant, but not its key or its secret" {
  with_server(keyed_config, () => {
    request = signed(deploy, take_www(1, "b.test"))
    expect exchange(deploy, request).rcode == :no_error
    expect verdict_as(deploy, free_www(2, "b.test")) == :no_error

    restart_with(with_both_keys([open_a, Zone { ..keyed_b, grants: [] }]))
    expect exchange(deploy, request).rcode == :no_error
    restart_with(ConfigFile {
      keys: [Key { ..deploy_key, name: "renamed" }, certbot_key],
      zones: [open_a, Zone { ..keyed_b, grants: [Grant { key: "renamed" }, certbot_grant] }],
    })

    expect rejection(deploy, request) == 17
    restart_with(ConfigFile {
      ..keyed_config,
      keys: [Key { ..deploy_key, secret: certbot_secret }, certbot_key],
    })

    expect rejection(deploy, request) == 16
    restart_with(keyed_config)
    expect exchange(deploy, request).rcode == :no_error
    expect_b_free()
  })
}

test "whatever fails, signed copies that are sent together are applied once" {
  with_server(keyed_config, () => {
    request = signed(deploy, take_www(1, "b.test"))
    simulate(() => {
      _ = tasks.map_index(2, i => {
        message = [u8(i)] + request[1..]
        reply = send("copy-{i}", message)
        expect reply.is_empty() or receive(deploy.open(message, reply).rest).rcode == :no_error
      })
    })

    expect exchange(deploy, request, "last").rcode == :no_error and serial("b.test") == 2
  })
}

test "setting the clock back doesn't let a forgotten update be replayed" {
  with_server(keyed_config, () => {
    request = signed(deploy, take_www(1, "b.test"))
    expect exchange(deploy, request).rcode == :no_error
    jump = each(10m, 24h * 365)
    move_clock(jump)
    expect verdict_as(deploy, free_www(2, "b.test")) == :no_error
    move_clock(10m)
    expect verdict_as(deploy, free_www(2, "b.test")) == :no_error
    power_loss()
    start([])

    move_clock(5s - jump - 10m)
    since = checkpoint()
    expect exchange(deploy, request).rcode == :bad_time and since.was_logged("possible_replay")
    expect_b_free()
    expect verdict_as(deploy, take_www(1, "b.test")) == :no_error
  })
}

test "a copy with a bad time or address gets the verdict of one that's still being saved" {
  hasty = Signer { ..deploy, fudge: 0 }
  with_server(keyed_config, () => {
    set_disk_fault(:slow(3s))
    request = signed(hasty, take_www(1, "b.test"))
    replies = tasks.map_index(3, i => {
      wait([0s, 100ms, 2s][i])
      if i == 1 { send_from("stranger", request) } else { send("copy-{i}", request) }
    })

    for reply in replies { expect trusted(hasty, request, reply).rcode == :no_error }
    expect serial("b.test") == 2
  })
}

test "a late copy gets no error while its first copy's fate is unknown" {
  hasty = Signer { ..deploy, fudge: 2 }
  with_server(keyed_config, () => {
    request = signed(hasty, take_www(1, "b.test"))
    set_disk_fault(:error)
    since = checkpoint()
    expect send("script", request).is_empty()
    expect since.was_logged("can't save an update of b.test. with key deploy.")
    expect send("script", request).is_empty()

    // By now the store has undone the first copy for good, so an error is the truth.
    set_disk_fault(:ok)
    expect exchange(hasty, request).rcode == :bad_time
    restart_with(keyed_config)
    expect_b_free(1)
  })
}

test "with a full disk, a signed update is still refused for its time" {
  with_server(keyed_config, () => {
    set_disk_fault(:full)
    expect send("script", signed(deploy, take_www(1, "b.test"))).is_empty()
    expect exchange(deploy, signed(deploy, take_www(1, "b.test"), 1h)).rcode == :bad_time
  })
}

test "behind a slow disk, replays leave room for updates" {
  set_time_limit(120s)
  with_server(keyed_config, () => {
    stale = signed(deploy, take_www(1, "b.test"), -1h)
    set_disk_fault(:slow(1s))
    replies = tasks.map_index(522, i => {
      wait(1ms * i)
      send("script-{i}", if i == 0 or i == 521 { take_www(u8(i % 2)) } else { stale })
    })

    expect replies[1..521].count(reply => not reply.is_empty()) == 256
    expect receive(replies[521]).rcode == :name_exists
  })
}
