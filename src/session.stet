// One client's side of the server. Nothing here waits, or knows about sockets.
import shared_state
import ./clipboard { Shared }
import ./offers { ClientId }
import ./protocol { Command, Message }

// However a connection ends, even in a panic, its Member is dropped, and that runs the cleanup.
unique type Member { id: ClientId } cleanup leave(id)

fn leave(client: ClientId) {
  shared_state.change(Shared, (clipboard, _) => clipboard.leave(client))
}

pub type Session { member: Member }

pub fn Session.new() -> Session {
  Session { member: Member { id: shared_state.change(Shared, (clipboard, _) => clipboard.join()) } }
}

// Carries out a command, and returns its reply.
pub fn Session.run(self, command: Command) -> Message {
  client = @member.id
  match command {
    :announce(offers) =>
      :copied(shared_state.change(Shared, (clipboard, _) => clipboard.announce(client, offers)))
    :list_formats => shared_state.read(
      Shared,
      clipboard => Message.formats(clipboard.current, clipboard.formats()),
    )
  }
}
