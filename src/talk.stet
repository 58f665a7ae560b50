// Connects a Session to its socket.
import net
import shared_state
import server/listener
import ./clipboard { Shared, news_for }
import ./fetching { max_open_fetches, max_piece_size }
import ./offers { ClientId }
import ./protocol { Message, max_line_size }
import ./session { Session }

// An owner that also pastes may be writing pieces, and not reading, while the server writes to it.
const max_unread_input = 2 * max_open_fetches * max_piece_size

pub const options: listener.Options = listener.Options {
  max_connections: 1024,
  files_per_connection: 0,
  memory_per_connection: 4 * max_piece_size,
  idle_timeout: forever,  // An owner may be silent for as long as nobody pastes.
  read_timeout: 30s,
  request_read_timeout: 30s,
  shutdown_timeout: 4s,
}

pub fn handle_connection(edit connection: listener.Connection) {
  var session = Session.new(), out = List<Message>()
  loop {
    patience = session.advance(edit out)
    send(edit connection, edit out)
    if session.has_left() { return }
    connection.mark_idle()
    if not wait_for_command(edit connection, session.id(), patience) { continue }

    // A bad line closes the connection, since the client may be speaking some other protocol.
    command = protocol.parse_command(connection.read_line(max_line_size))
      else return connection.send("ERROR bad-request\n")
    session.run(command, read_body(edit connection, command.body_size()), edit out)
  }
}

// One large `read_exact` would reserve its memory, which can cost a millisecond for each piece.
// `memory_per_connection` has already allowed for it.
fn read_body(edit connection: listener.Connection, size: Size) -> List<u8> {
  var body = List<u8>()
  body.reserve(size)
  while body.size < size {
    body.extend(connection.read_exact(min(size - body.size, 64 << 10)))
  }

  body
}

fn send(edit connection: listener.Connection, edit messages: List<Message>) {
  if messages.is_empty() { return }
  var bytes = List<u8>()
  for message in messages { message.write(edit bytes) }

  messages.clear()
  connection.send_while_reading(bytes, max_unread_input)
}

// Returns false if there's news for the client, or time runs out, before a command begins to
// arrive.
fn wait_for_command(
  edit connection: listener.Connection,
  client: ClientId,
  patience: Duration,
) -> Bool {
  connection.wait_for_input_or(
    news_for(client),
    patience,
    () => shared_state.read(Shared, clipboard => clipboard.has_news_for(client)),
  ) is :input
}

// The listener calls this whenever a connection ends, unless handle_connection returned normally.
pub fn send_goodbye(socket: net.Conn, reason: listener.EndReason) {
  match reason {
    :full => _ = Net.write(socket, "ERROR full\n")
    :too_long => _ = Net.write(socket, "ERROR bad-request\n")
    :draining => _ = Net.write(socket, "ERROR stopping\n")
    :idle | :stopped(_) | :closed | :aborted => {}
  }
}
