// Starts the real main on a simulated network, disk and clock. The tests that use it are called
// scenes, and most are in scenes/, by subject.
import server/scenarios { listen_at, run_command, send_sigterm, start, udp_listen_at, write_file }
import ./client { query }
import ./protocol
import ./scenes/configs { ConfigFile, plain_config }
import ./scenes/steps { send, serial }

with scenarios

pub const flags: [Str] = ["--listen", "0.0.0.0:8090", "--config", "zones.json", "--data", "data"]

pub fn with_server(file: ConfigFile, scene: fn()) {
  scenarios.run(main, settings: flags, files: [("zones.json", file.text())], scene)
}

// The scene has to run the server itself.
pub fn before_start(config_text: Str, scene: fn()) {
  scenarios.run(main, autostart: false, files: [("zones.json", config_text)], scene)
}

pub fn restart_with(file: ConfigFile) {
  send_sigterm()
  write_file("zones.json", file.text())
  start(flags.map(flag => Text(flag)))
}

test "a zone in the config has an SOA record" {
  with_server(plain_config, () => {
    soa_query = query("A.test", protocol.soa)
    reply = send("reader", soa_query)
    expect reply[..12] == [0, 7, 0x85, 0, 0, 1, 0, 1, 0, 0, 0, 0]
    expect reply[12..24] == soa_query[12..]
    expect serial() == 1
  })
}

test "the server doesn't start unless UDP and TCP can have the same port" {
  before_start(plain_config.text(), () => {
    expect run_command(flags.join(" ").replace("8090", "0")).exit_code == 2
    if each(true, false) { listen_at("other", 8090) } else { udp_listen_at("other", 8090) }
    result = run_command(flags.join(" "))
    expect result.exit_code == 1 and result.stdout.is_empty()
  })
}
