// Connects a Session to its socket.
import net
import server/listener
import ./protocol { max_line_size }
import ./session { Session }

pub const options: listener.Options = listener.Options {
  max_connections: 1024,
  files_per_connection: 0,
  idle_timeout: forever,  // An owner may be silent for as long as nobody pastes.
  read_timeout: 30s,
  request_read_timeout: 30s,
  shutdown_timeout: 4s,
}

pub fn handle_connection(edit connection: listener.Connection) {
  session = Session.new()
  loop {
    connection.mark_idle()

    // A bad line closes the connection, since the client may be speaking some other protocol.
    command = protocol.parse_command(connection.read_line(max_line_size))
      else return connection.send("ERROR bad-request\n")
    var out = List<u8>()
    session.run(command).write(edit out)
    connection.send(out)
  }
}

// The listener calls this whenever a connection ends, unless handle_connection returned normally.
pub fn send_goodbye(socket: net.Conn, reason: listener.EndReason) {
  match reason {
    :full => _ = Net.write(socket, "ERROR full\n")
    :too_long => _ = Net.write(socket, "ERROR bad-request\n")
    :draining | :idle | :stopped(_) | :closed | :aborted => {}
  }
}
