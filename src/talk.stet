// Receives datagrams, and replies to each.
import net
import tasks
import ./config { Config }
import ./queries
import ./replies { Reply }
import ./requests
import ./state { database }

const max_datagram_size = 65_535

data Datagram { sender: net.Peer, bytes: List<u8> }

// Runs until it's canceled, or the socket fails.
pub fn serve(socket: net.Socket, config: Config) {
  tasks.workers<Datagram>(
    limits: tasks.request_limits,
    () => next_datagram(socket),
    datagram => {
      // If a reply is lost, the client asks again.
      if respond(config, datagram) is some(reply) { _ = Udp.reply(socket, datagram.sender, reply) }
    },
  )
}

fn next_datagram(socket: net.Socket) -> tasks.Next<Datagram> {
  var bytes = List<u8>()
  match Udp.receive(socket, edit bytes, max_datagram_size) {
    :ok(_, sender) => :ok(Datagram { sender, bytes })
    :refused | :timed_out => :not_yet
    :closed | :canceled | :malformed => :done
  }
}

fn respond(config: Config, datagram: Datagram) -> List<u8>? {
  header = try requests.read_header(datagram.bytes)
  if header.opcode() is :other { return replies.header_only(header, :not_implemented) }
  request =
    requests.read(header, datagram.bytes) else return replies.header_only(header, :format_error)
  if request.edns is some(edns) and edns.version != 0 {
    return replies.write(request, Reply { rcode: :bad_version })
  }

  // There are no keys to check a signature with, and its sender wouldn't trust an unsigned reply.
  if request.is_signed {
    return replies.write(request, Reply { rcode: :not_authorized })
  }

  replies.write(request, queries.answer(config, database.state().zones, request.question))
}
