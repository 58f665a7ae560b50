// The terms in which pieces are fetched from an owner.
import ./offers { Name, SelectionId }

pub const max_piece_size = 1 << 20

// How long a reader waits for one piece.
pub const fetch_timeout: Duration = 30s

// How many unanswered fetches an owner is sent for pastes. The rest wait their turn.
pub const max_open_fetches = 8

pub type PieceSize = Int where 1 <= it <= max_piece_size
pub type Piece = Frozen<List<u8>>

// Pairs an owner's answer with its Fetch. No ticket is used twice, so a late answer can't be taken
// for another.
pub type Ticket = Int

// Asks an owner for one piece.
pub data Fetch { ticket: Ticket, selection: SelectionId, name: Name, offset: Size, size: Size }

// What an owner is sent without asking. After `release`, it can free that selection.
pub type Notice = fetch(Fetch) | release(SelectionId)

// Why a paste didn't finish. README.md explains each.
pub type Failure = unavailable | gone | refused | corrupt | changed | malformed | timeout | canceled

// After one of these, nothing is wrong with what the paste has sent, and the rest may yet be had.
pub fn Failure.is_resumable(self) -> Bool { self is :timeout | :refused | :corrupt | :canceled }

pub type Answer = piece(Piece) | failed(Failure)
