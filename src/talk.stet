// Connects a Session to its socket.
import net
import tasks
import server/listener
import ./budget { Budget, max_clients, memory_per_slot }
import ./inbox { BadLine, Inbox }
import ./intake { Intake }
import ./protocol { Message }
import ./session { Session }

pub fn listener_options(clients: Size) -> listener.Options {
  listener.Options {
    max_connections: clients,
    files_per_connection: 0,
    memory_per_connection: memory_per_slot,
    idle_timeout: forever,  // An owner may be silent for as long as nobody pastes.
    shutdown_timeout: 4s,
  }
}

// How many clients the listener could take, going by this process's memory and file descriptors.
pub fn listener_slots() -> Size {
  Size(listener_options(max_clients).effective_max_connections())
}

pub fn handle_connection(edit connection: listener.Connection, budget: Budget) {
  var session = Session.new(), out = List<Message>()
  var intake = Intake.new(connection.socket, Inbox.new(budget.piece_size, budget.max_postponed))
  loop {
    patience = session.advance(edit out)
    send(edit connection, edit out, edit intake, session)
    if session.has_left() { return }
    if not intake.wait_for_request(edit connection, session, patience) { continue }

    // A bad line closes the connection, since the client may be speaking some other protocol.
    request = intake.read_request(edit connection, session) catch BadLine(_) {
      return connection.send("ERROR bad-request\n")
    }

    session.run(request.command, take request.body, edit out)
  }
}

fn send(
  edit connection: listener.Connection,
  edit messages: List<Message>,
  edit intake: Intake,
  session: Session,
) {
  if messages.is_empty() { return }
  var bytes = List<u8>()
  for message in messages { message.write(edit bytes) }

  messages.clear()
  tasks.cancel_when_with(
    edit intake,
    () => {
      connection.send(bytes)
      connection.flush()
    },
    listening => listening.listen(session),
  )
  session.start_rescue_clock()  // Any FETCH among the messages has now been written.
}

// The listener calls this whenever a connection ends, unless handle_connection returned normally.
pub fn send_goodbye(socket: net.Conn, reason: listener.EndReason) {
  match reason {
    :full => _ = Net.write(socket, "ERROR full\n")
    :too_long => _ = Net.write(socket, "ERROR bad-request\n")
    :draining => _ = Net.write(socket, "ERROR stopping\n")
    :idle | :stopped(_) | :closed | :aborted => {}
  }
}
