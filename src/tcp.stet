// Takes connections, and replies to each one's messages in order (RFC 7766).
import error
import net
import tasks
import server/listener { Connection }
import ./config { Config }
import ./talk { Message }

const options = listener.Options { files_per_connection: 0, shutdown_timeout: 1s }

// Runs until a shutdown has let the connections finish, or fails if the socket does.
pub fn serve(socket: net.Conn, config: Config) {
  listener.serve_on(
    socket,
    options,
    () => Net.accept(socket),
    connection => handle(edit connection, config),
    (_, _) => {},
  )
  if not listener.is_stopping() { fail error.other("the TCP socket failed") }
}

// Returning closes the connection, once the client has been sent its replies.
fn handle(edit connection: Connection, config: Config) {
  caller = connection.address() else return
  loop {
    connection.mark_idle()
    message = Message { caller, transport: :tcp, bytes: read_message(edit connection) }
    reply = tasks.uncanceled(talk.time_limit, () => talk.respond(config, message)) else return
    connection.send(concat([u16(reply.size).be_bytes()[..], reply]))
    connection.flush()  // The next message may have to wait for the disk.
  }
}

fn read_message(edit connection: Connection) -> List<u8> {
  size = connection.read_exact(2).be16(0) else panic("two bytes were read")
  connection.read_exact(size)
}
