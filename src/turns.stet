// Limits the fetches that an owner has to answer for pastes. One keeps its turn after its paste has
// ended, since the owner doesn't know that and still has the work to do.
import ./fetching { Ticket, fetch_timeout, max_open_fetches }

// A turn that's never answered ends by itself, or an owner that lost its fetches would get no more.
data Turn { ticket: Ticket, end: MonotonicTime }

pub type Turns { taken: List<Turn> = [] }
  claim @taken.size <= max_open_fetches

pub fn Turns.new() -> Turns { Turns {} }

// Returns false if no turn is free.
pub fn Turns.start(edit self, ticket: Ticket, now: MonotonicTime) -> Bool {
  if @taken.size == max_open_fetches { return false }
  @taken.push(Turn { ticket, end: now + fetch_timeout })
  true
}

pub fn Turns.end_answered(edit self, ticket: Ticket) {
  @taken.retain(turn => turn.ticket != ticket)
}

pub fn Turns.end_overdue(edit self, now: MonotonicTime) { @taken.retain(turn => now < turn.end) }

// How long it is until a turn is overdue.
pub fn Turns.patience(self, now: MonotonicTime) -> Duration {
  oldest = @taken.first() else return forever
  oldest.end - now
}
