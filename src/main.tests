// These tests run the real main on a simulated network, disk and clock.
import server/scenarios {
  checkpoint, run_command, send_sigterm, start, udp_connect_to, write_bytes, write_file,
}
import ./client { Received, query, receive, with_edns, with_signature }
import ./protocol { Kind }

with scenarios

const flags: [Str] = ["--listen", "0.0.0.0:8090", "--config", "zones.json", "--data", "data"]

const config_file = """
  \{"zones": [
    \{"name": "a.test", "name_servers": ["ns.test"], "contact": "ops.test",
      "allow_updates": ["127.0.0.1/32"]},
    \{"name": "b.test", "name_servers": ["ns.test"], "contact": "ops.test",
      "allow_updates": ["10.9.0.0/16"]}
  ]}
  """

fn with_server(scene: fn()) {
  scenarios.run(main, settings: flags, files: [("zones.json", config_file)], scene)
}

fn restart_with(new_config: Str) {
  send_sigterm()
  write_file("zones.json", new_config)
  start(flags.map(flag => Text(flag)))
}

// Returns the next datagram to arrive, which is empty if none does.
fn send(client: Str, message: [u8]) -> List<u8> {
  udp_connect_to(client, 8090)
  write_bytes(client, message, 10s).bytes()
}

fn look_up(name: Str, kind: Kind) -> Received { receive(send("reader", query(name, kind))) }

fn serial(zone: Str = "a.test") -> u32? {
  soa = look_up(zone, protocol.soa).answers[0].value
  soa.be32(soa.size - 20)
}

test "a zone in the config has an SOA record" {
  with_server(() => {
    soa_query = query("A.test", protocol.soa)
    reply = send("reader", soa_query)
    expect reply[..12] == [0, 7, 0x85, 0, 0, 1, 0, 1, 0, 0, 0, 0]
    expect reply[12..24] == soa_query[12..]
    expect serial() == 1
  })
}

test "an unknown version of EDNS and a signature are turned away" {
  with_server(() => {
    soa_query = query("a.test", protocol.soa)
    expect receive(send("client", with_edns(soa_query, 1232))).rcode == :no_error
    expect receive(send("client", with_edns(soa_query, 1232, version: 1))).rcode == :bad_version
    expect receive(send("client", with_signature(soa_query))).rcode == :not_authorized
  })
}

test "a restart advances the serial only if the config changed the SOA record" {
  with_server(() => {
    restart_with(config_file)
    expect serial() == 1
    restart_with(config_file.replace("ops.test", "help.test"))
    expect serial() == 2
  })
}

test "a reply or a scrap gets no reply, and other bad requests get an error" {
  with_server(() => {
    soa_query = query("a.test", protocol.soa)
    expect send("client", send("client", soa_query)).is_empty()
    expect send("client", soa_query[..11]).is_empty()
    expect send("client", soa_query[..23]) == [0, 7, 0x81, 1, 0, 0, 0, 0, 0, 0, 0, 0]
    expect send("client", [0, 7, 0x10, 0, 0, 0, 0, 0, 0, 0, 0, 0]).starts_with([0, 7, 0x90, 4])
  })
}

test "a bad config stops the server from starting" {
  (good, bad, complaint) = each(
    ("b.test", "A.test.", "twice"),
    ("b.test", "b..test", "domain name"),
    (`["ns.test"]`, "[]", "name server"),
    ("10.9.0.0/16", "10.9.0.0/33", "allow_updates"),
    ("contact", "contract", "contract"),
  )
  files: [(Str, [u8])] = [("zones.json", config_file.replace(good, bad))]
  scenarios.run(main, autostart: false, files: files, () => {
    result = run_command(flags.join(" "))
    expect result.exit_code == 2 and result.stderr.contains(complaint)
  })
}
