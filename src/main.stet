// dns --listen HOST:PORT --config FILE --data FOLDER
//
// An authoritative DNS server over UDP and TCP, whose zones are changed by dynamic updates
// (RFC 2136).
import cli
import net
import semaphore { Semaphore }
import serving
import settings
import system
import tasks
import server/rules
import server/saved_state
import ./config { Config }
import ./gate
import ./names { Name }
import ./state { database }
import ./talk
import ./tcp
import ./turns { WaitingRefusals, WaitingUpdates }
import ./udp
import ./zones

// Once the zones are configured, `run_update` is the only way to change one, so its claims cover
// every update.
claim never uses saved_state.Database.change except [
  configure_zones,
  turns.save,
  turns.verdict_in_turn,
]

claim never uses gate.run_update except [talk.respond]
claim never uses turns.save except [gate.run_update]
claim never uses state.State.settle except [turns.save]
claim never uses zones.Zones.apply except [state.State.settle]
claim never uses zones.Zones.configure except [configure_zones]

data Options is cli.Cli {
  listen: net.Address,  // where to receive queries and updates
  config: cli.File,     // the JSON file that lists the zones
  data: cli.File,       // the folder that holds the zones and their journal
}

fn configure_zones(served: Config) {
  database.change(rules.no_caller(), (state, _) => {
    spec was = state.zones
    for apex, zone in served.zones {
      invariant every other: Name { state.zones.follows_at(was, other) }
      invariant every other: Name {
        if _rest.has(other) { state.zones.is_untouched_at(was, other) }
      }

      state.zones.configure(apex, zone.authority, zone.name_servers)
    }
  })
}

fn serve_until_stopped(address: net.Address, served: Config) {
  _serving = serving.begin()
  udp_socket = net.listen_udp(address.host, address.port)
  tcp_socket = net.listen(address.host, address.port)
  Console.line("listening on {address}")
  _ = tasks.all(() => udp.serve(udp_socket, served), () => tcp.serve(tcp_socket, served))
}

// The exit code is 2 for a bad option or config, 3 if the data is in use, 4 if it's damaged, and 1
// for any other failure.
fn main() {
  system.private_file_modes()
  options = cli.read<Options>("dns")
  if options.listen.port.number() == 0 {
    fail settings.invalid("--listen", "needs a port other than 0, for UDP and TCP to share")
  }

  served = config.read(options.config.path())
  with saved_state.Store = database.open_in(options.data.path()) {
    database.upkeep().run(() => {
      configure_zones(served)
      with WaitingUpdates = Semaphore.new(turns.max_waiting_updates),
          WaitingRefusals = Semaphore.new(turns.max_waiting_refusals) {
        serve_until_stopped(options.listen, served)
      }
    })
  }
}
