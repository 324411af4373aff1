// Receives datagrams, and replies to each.
import error
import net
import tasks
import ./config { Config }
import ./requests { Message }
import ./talk

const max_datagram_size = 65_535

data Datagram { sender: net.Peer, bytes: List<u8> }

// Runs until a shutdown, or fails if the socket does.
pub fn serve(socket: net.Socket, config: Config) {
  was_told_to_stop = tasks.cancel_when(
    () => {
      reply_to_all(socket, config)
      tasks.is_canceled()
    },
    () => { _ = Signal.wait_for_term() },
  )
  if not was_told_to_stop { fail error.other("the UDP socket failed") }
}

fn reply_to_all(socket: net.Socket, config: Config) {
  tasks.workers<Datagram>(
    limits: tasks.request_limits,
    () => next_datagram(socket),
    datagram => tasks.uncanceled(talk.time_limit, () => reply_to(socket, config, datagram)),
  )
}

fn next_datagram(socket: net.Socket) -> tasks.Next<Datagram> {
  var bytes = List<u8>()
  match Udp.receive(socket, edit bytes, max_datagram_size) {
    :ok(_, sender) => :ok(Datagram { sender, bytes })
    :refused | :timed_out => :not_yet
    :closed | :canceled | :malformed => :done
  }
}

fn reply_to(socket: net.Socket, config: Config, datagram: Datagram) {
  // The caller is the datagram's sender.
  claim before talk.respond(_, asked) {
    datagram.sender.endpoint()?.address == asked.caller and datagram.bytes == asked.bytes
  }

  // An IPv4 sender has an IPv4 address here, even on an IPv6 socket.
  caller = (datagram.sender.endpoint() else panic("a UDP sender has an address")).address
  message = Message { caller, transport: :udp, bytes: datagram.bytes }

  // If a reply is lost, the client asks again.
  if talk.respond(config, message) is some(reply) { _ = Udp.reply(socket, datagram.sender, reply) }
}
