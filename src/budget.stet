// Shares the process's memory out as the server starts, so that pastes can't take what a rescue
// needs. The sizes here are upper bounds, which test/slow_pastes.stet checks on the built server.
import ./fetching { PieceSize }
import ./vault

// An owner, and someone to paste from it.
const min_clients = 2

// How many bytes of its commands a client may send while it isn't reading.
const least_postponed = 16 << 10
const most_postponed = 16 << 20

pub data Budget { piece_size: PieceSize, clients: Size, max_postponed: Size }

// The runtime starts to stop tasks at three quarters of its limit, and keeps a sixteenth itself.
fn usable(limit: Size) -> Size { limit / 16 * 11 }

// A client may be sending one piece while it's sent another, which a conversion may have made three
// times as long. The allocator adds up to a third. The rest is for its buffers and a selection.
fn client_share(piece_size: PieceSize) -> Size { (1 + 3) * piece_size * 4 / 3 + (640 << 10) }

// Converting a piece briefly takes more, but only one task runs at a time.
fn working_share(piece_size: PieceSize) -> Size { 6 * piece_size + (512 << 10) }

// Returns none if a process with this limit can't hold `memory` and serve anyone.
pub fn share_out(limit: Size, memory: Size, piece_size: PieceSize, max_clients: Size) -> Budget? {
  require max_clients > 0

  spare = usable(limit) - (try vault.footprint(memory, piece_size)) - working_share(piece_size)
  share = client_share(piece_size)
  if spare < min_clients * share { return none }
  clients = min(spare / share, max_clients)

  // What's left over goes to commands, whose queue takes up to three times their size as it grows.
  extra = (spare / clients - share) / 3
  Budget { piece_size, clients, max_postponed: min(least_postponed + extra, most_postponed) }
}

test "with the default options and 8 GiB, there's room for 1,024 clients" {
  expect share_out(8 << 30, 256 << 20, 256 << 10, 1024)?.clients == 1024
}

test "no more is shared out than the process has" (limit: u32, memory: u32, piece_size: PieceSize) {
  budget = share_out(Size(limit), Size(memory), piece_size, 1024) else return
  expect min_clients <= budget.clients <= 1024
  expect Size(memory) + budget.clients * (4 * piece_size + budget.max_postponed)
    < Size(limit) * 7 / 10
}
