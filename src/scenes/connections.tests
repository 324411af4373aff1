// Messages by TCP, and the limits on connections.
import tasks
import server/scenarios {
  checkpoint, close, power_loss, send_sigterm, set_disk_fault, start, wait, write_bytes,
  write_bytes_until,
}
import ../client { address, framed, query, receive, unframed, with_edns, with_sig0 }
import ../main { with_server }
import ../protocol { a }
import ../samples { add }
import ./configs { plain_config }
import ./steps { call, free_www, send, serial, take_www, tcp_verdict, update, verdict }

with scenarios

test "an update may arrive in pieces, and is remembered whichever way each copy comes" {
  with_server(plain_config, () => {
    stream = framed(take_www(1))
    for byte in stream[..stream.size - 1] {
      expect write_bytes("tool", [byte], 1ms).bytes().is_empty()
    }

    last = write_bytes("tool", stream[stream.size - 1..], 1s)
    expect unframed(last.bytes()).map(reply => receive(reply).rcode) == [:no_error]
    expect verdict("script", take_www(1)) == :no_error
    expect verdict("script", take_www(2)) == :name_exists

    power_loss()
    start([])
    expect tcp_verdict("again", take_www(1)) == :no_error
    expect tcp_verdict("again", take_www(3)) == :name_exists and serial() == 2
    expect tcp_verdict("again", free_www(4)) == :no_error
    expect tcp_verdict("again", take_www(2)) == :name_exists and serial() == 3
  })
}

test "a connection's messages are handled in order, and no reply waits for a later one" {
  www = query("www.a.test", a)
  with_server(plain_config, () => {
    set_disk_fault(:slow(1s))
    expect call("tool", [www, take_www(1), www]).map(reply => reply.rcode) == [:no_such_name]
    [saved, after] = call("tool", [])[..] else panic("not two more replies")
    expect saved.rcode == :no_error and after.answers == [address("www.a.test", 1)]
  })
}

test "an error by TCP is the one that a datagram gets, and leaves the connection open" {
  www = query("www.a.test", a)
  messages = [
    update([add(address("www.b.test", 1))], zone: "b.test"),
    query("a.test", 252),
    with_sig0(take_www(1)),
    with_edns(www, 1_232, version: 1),
    copy www[..20],
    [0, 7, 0x10, 0, 0, 0, 0, 0, 0, 0, 0, 0],
    with_edns(www, 1_232),
  ]
  with_server(plain_config, () => {
    for message in messages {
      reply = write_bytes("tool", framed(message), 1s)
      expect reply.bytes() == framed(send("script", message)) and not reply.is_closed()
    }
  })
}

test "where a datagram would get no reply, the connection closes after its earlier replies" {
  www = query("www.a.test", a)
  with_server(plain_config, () => {
    answer = send("reader", www)
    unanswered = each([], copy www[..3], answer, take_www(1))
    if unanswered == take_www(1) { set_disk_fault(:full) }
    reply =
      write_bytes_until("tool", framed(www) + framed(unanswered) + framed(www), 1s, _ => false)
    expect reply.bytes() == framed(answer) and reply.is_closed()
  })
}

test "a message that never arrives whole changes nothing" {
  with_server(plain_config, () => {
    message = take_www(1)
    stream = framed(each(message, message + [0]))
    _ = write_bytes("tool", stream[..stream.size - 1], 1s)
    close("tool")
    wait(1s)
    expect serial() == 1
  })
}

test "when scripts race for a name by UDP and TCP, one gets it, and its copies agree" {
  with_server(plain_config, () => {
    simulate(only: [], () => {
      verdicts = tasks.map_index(4, i => {
        message = take_www(u8(i / 2))
        if i % 2 == 0 { verdict("script-{i}", message) } else { tcp_verdict("tool-{i}", message) }
      })

      expect verdicts[0] == verdicts[1] and verdicts[2] == verdicts[3]
      expect verdicts.has(:no_error) and verdicts.has(:name_exists) and serial() == 2
    })
  })
}

test "whatever fails, an update by TCP is kept if it's confirmed, and is applied once" {
  with_server(plain_config, () => {
    rcode = simulate(() => tcp_verdict("tool", take_www(1)))
    expect rcode is none or (rcode == :no_error and serial() == 2)
    expect tcp_verdict("again", take_www(1)) == :no_error and serial() == 2
  })
}

// ## Shutting down

test "a shutdown waits for an update by TCP" {
  with_server(plain_config, () => {
    set_disk_fault(:slow(4s))
    since = checkpoint()
    (rcode, _) = tasks.all(
      () => tcp_verdict("tool", take_www(1)),
      () => {
        wait(100ms)
        send_sigterm()
      },
    )
    expect rcode == :no_error and since.exit_codes() == [0]
  })
}

test "a shutdown doesn't wait for a connection that's idle or stalled" {
  with_server(plain_config, () => {
    expect tcp_verdict("idle", take_www(1)) == :no_error
    _ = write_bytes("silent", [], 1ms)
    _ = write_bytes("stalled", framed(free_www(2))[..each(1, 2, 9)], 1ms)
    since = checkpoint()
    send_sigterm()
    expect since.exit_codes() == [0] and checkpoint().at - since.at < 1_000
  })
}

// ## Limits

test "a client that's silent or stalls within a message is disconnected after ten seconds" {
  www = framed(query("www.a.test", a))
  with_server(plain_config, () => {
    sent = (www + www)[..each(0, 1, 2, 9, www.size, www.size + 9)]
    expect not write_bytes_until("client", sent, 9s, _ => false).is_closed()
    expect write_bytes_until("client", [], 2s, _ => false).is_closed()
  })
}

test "a message has 25 seconds to arrive, but a connection that's in use stays open" {
  www = query("www.a.test", a)
  with_server(plain_config, () => {
    for _ in 0..8 {
      expect not write_bytes_until("busy", framed(www), 9s, _ => false).is_closed()
    }

    closings = framed(www)[..7].map(byte => write_bytes("slow", [byte], 4s).is_closed())
    expect closings.find(true) == 6
  })
}

test "an address has 256 connections, and gets their room back" {
  set_time_limit(120s)
  www = query("www.a.test", a)
  with_server(plain_config, () => {
    rcodes = tasks.map_index(260, i => {
      wait(1ms * i)
      tcp_verdict("client-{i}", www)
    })

    expect rcodes[..256].all(rcode => rcode == :no_such_name)
    expect rcodes[256..].all(rcode => rcode is none)
    close("client-0")
    wait(100ms)
    expect tcp_verdict("late", www) == :no_such_name
  })
}

test "behind a slow disk, one address's connections leave room for other updates" {
  set_time_limit(120s)
  with_server(plain_config, () => {
    set_disk_fault(:slow(1s))
    _ = tasks.all(
      () => tasks.map_index(520, i => {
        wait(1ms * i)
        tcp_verdict("tool-{i}", update([add(address("{i}.a.test", 1))]))
      }),
      () => {
        wait(600ms)
        expect verdict("script", take_www(1)) == :no_error
      },
    )
    expect serial() == 258
  })
}
