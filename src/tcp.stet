// Takes connections, and replies to each one's messages in order (RFC 7766).
import addr { Addr }
import error
import net
import tasks
import server/listener { Connection }
import server/slots
import ./config { Config }
import ./requests { Message }
import ./talk

const max_silence = 10s

// A connection has one update in hand at most, so an address can't take all of the room for updates
// that are waiting for the disk. The listener's own limit applies only once it's nearly full.
const per_address = slots.Limit { name: "connections", max_per_key: 256 }

const options = listener.Options {
  max_connections: 2_048,
  max_per_address: per_address.max_per_key,
  evict_when_full: :any_idle,
  files_per_connection: 0,
  memory_per_connection: 256 << 10,  // A message and its reply, and their buffers.
  idle_timeout: max_silence,
  write_timeout: max_silence,
  request_read_timeout: 25s,
  shutdown_timeout: 1s,  // This doesn't count the time that an update waits for the disk.
}

// Runs until a shutdown has let the connections finish, or fails if the socket does.
pub fn serve(socket: net.Conn, config: Config) {
  listener.serve_on(
    socket,
    options,
    () => Net.accept(socket),
    connection => handle(edit connection, config),
    (_, _) => {},
  )
  if not listener.is_stopping() { fail error.other("the TCP socket failed") }
}

fn handle(edit connection: Connection, config: Config) {
  // The caller of each message is the connection's address.
  claim before talk.respond(_, message) { Connection.address returned some(message.caller) }

  caller = connection.address() else return
  slots.try_run(per_address, "{caller}", () => reply_to_all(edit connection, config, caller))
    else fail listener.EndReason.aborted
}

// Returning closes the connection, once the client has been sent its replies.
fn reply_to_all(edit connection: Connection, config: Config, caller: Addr) {
  // Only a message that has arrived whole is handled.
  claim before talk.respond(_, message) { last read_message returned message.bytes }

  loop {
    connection.mark_idle()
    message = Message { caller, transport: :tcp, bytes: read_message(edit connection) }
    reply = tasks.uncanceled(talk.time_limit, () => talk.respond(config, message)) else return
    connection.send(concat([u16(reply.size).be_bytes()[..], reply]))
    connection.flush()  // The next message may have to wait for the disk.
  }
}

fn read_message(edit connection: Connection) -> List<u8> {
  // A message is all of the bytes that its length announced, and no more are taken.
  claim if succeeds {
    connection.consumed
      == old connection.consumed + [u8(result.size / 256), u8(result.size % 256)] + result
  }

  size = connection.read_exact(2).be16(0) else panic("two bytes were read")
  connection.read_exact(size)
}
