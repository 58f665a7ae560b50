// Shares the process's memory out as the server starts, so that pastes can't take what a rescue
// needs. The sizes here are upper bounds, which test/slow_pastes.stet checks on the built server.
import ./fetching { PieceSize, max_piece_size }
import ./offers { max_formats }

// An owner, and someone to paste from it.
const min_clients = 2

// However much memory there is, no more are admitted.
pub const max_clients = 1024

// How many bytes of its commands a client may send while it isn't reading.
const least_postponed = 16 << 10
const most_postponed = 16 << 20

pub data Budget {
  piece_size: PieceSize,
  clients: Size,  // how many are admitted
  max_postponed: Size,
}

// The runtime starts to stop tasks at three quarters of its limit, and keeps a sixteenth itself.
fn usable(process_memory: Size) -> Size { process_memory / 16 * 11 }

// The most of the process's memory that a full vault takes, or none if that's too large to count.
// By measurement, a piece's bookkeeping is about 100 bytes, and the allocator adds up to a third to
// its size unless that's a large power of two. test/memory.stet checks that this is enough.
fn vault_share(memory: Size, piece_size: PieceSize) -> Size? {
  is_exact = piece_size >= 64 << 10 and (piece_size & (piece_size - 1)) == 0

  // Each group's last piece may be of any size.
  inexact = if is_exact { min(memory, max_formats * piece_size) } else { memory }
  bookkeeping = try Size.of(i128(memory.ceil_div(piece_size)) * 128)
  Size.of(memory + inexact / 3 + bookkeeping)
}

// A client may be sending one piece while it's sent another, which a conversion may have made three
// times as long. The allocator adds up to a third. The rest is for its buffers and a selection.
fn client_share(piece_size: PieceSize) -> Size { (1 + 3) * piece_size * 4 / 3 + (640 << 10) }

// The listener has a cap of its own: it only has slots for the clients that fit in half of the
// process's memory, at this much each. That's the four pieces above at the largest size, whatever
// --piece-size is, so 1,024 slots take 8 GiB. It limits the clients, but sets nothing more aside.
pub const memory_per_slot = (1 + 3) * max_piece_size

// Converting a piece briefly takes more, but only one task runs at a time.
fn working_share(piece_size: PieceSize) -> Size { 6 * piece_size + (512 << 10) }

// Returns none if the process can't save `memory` bytes and serve anyone. It admits no more clients
// than the listener has slots.
pub fn share_out(
  process_memory: Size,
  memory: Size,
  piece_size: PieceSize,
  slots: Size,
) -> Budget? {
  require slots > 0

  spare = usable(process_memory) - (try vault_share(memory, piece_size)) - working_share(piece_size)
  share = client_share(piece_size)
  if spare < min_clients * share { return none }
  clients = min(spare / share, slots)

  // What's left over goes to commands, whose queue takes up to three times their size as it grows.
  extra = (spare / clients - share) / 3
  Budget { piece_size, clients, max_postponed: min(least_postponed + extra, most_postponed) }
}

test "with the default options and 8 GiB, there's room for 1,024 clients" {
  expect share_out(8 << 30, 256 << 20, 256 << 10, 1024)?.clients == 1024
}

test "no more is shared out than the process has" (limit: u32, memory: u32, piece_size: PieceSize) {
  budget = share_out(Size(limit), Size(memory), piece_size, 1024) else return
  expect min_clients <= budget.clients <= 1024
  expect Size(memory) + budget.clients * (4 * piece_size + budget.max_postponed)
    < Size(limit) * 7 / 10
}

test "the largest --memory's share doesn't overflow" {
  expect vault_share(1 << 56, each(1, 3, 1 << 20)) is none
}

test "the default settings need little more than their --memory" {
  expect vault_share(256 << 20, 256 << 10) is some(bytes) and bytes < 268 << 20
}
