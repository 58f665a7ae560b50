// Decides when a fetch is sent to its owner, and when it has timed out. Its life is this:
//
// 1. `next_piece` queues it, in its reader's task. A paste's 30 seconds start then.
// 2. `take_fetches` gives it to its owner's task to write. A paste's has to wait for a turn.
// 3. `start_rescue_clock` starts a rescue's 30 seconds, once that task has written it.
// 4. `deliver` passes its answer on, or `time_out_fetches` fails it. The owner's task calls both,
//    since no other knows how much of the owner's input has been read. src/intake.stet finds that
//    out, watching just the `oldest_fetch`.
part of clipboard

// Why a client is reading, which decides how its fetches are queued.
//
// A rescue never waits for a turn, since what it doesn't get in time is lost for good.
//
// A group may be saved while a paste's fetch is queued. RESUME promises to ask the owner only for
// what hasn't been saved, so that fetch is dropped. PASTE has no such promise, so its fetch may
// still be sent, and then holds a turn. Either paste carries on from the copy.
table Purpose   | waits_for_turn: Bool | is_dropped_once_saved: Bool {
  paste         | true                 | false
  resumed_paste | true                 | true
  rescue        | false                | false
}

// A fetch's 30 seconds.
type Countdown = starts_when_written | ends_at(MonotonicTime)

// A rescue's has to wait, because an owner that's slow to read hasn't been asked yet.
fn Purpose.countdown(self, now: MonotonicTime) -> Countdown {
  if self is :rescue { :starts_when_written } else { :ends_at(now + fetch_timeout) }
}

// ## Sending

// Returns the fetches to send now, oldest first.
fn Clipboard.take_fetches(edit self, owner: ClientId, now: MonotonicTime) -> List<Fetch> {
  var queue = List<(Ticket, ClientId, Countdown)>()
  for client in @readers_of(owner) {
    if @readers.at(client).stage is :queued(ticket, countdown) {
      queue.push((ticket, client, countdown))
    }
  }

  queue.sort_by(((ticket, _, _)) => ticket)
  edit turns = @clients.at_to_edit(owner).turns
  turns.end_overdue(now)
  var fetches = List<Fetch>()
  for (ticket, client, countdown) in queue {
    edit reader = @readers.at_to_edit(client)

    // Its group was saved while it waited. It has been woken, and asks again if the copy has gone.
    if reader.purpose.is_dropped_once_saved and @vault.has_whole(reader.selection, reader.offer) {
      reader.stage = :not_asked
      continue
    }

    if reader.purpose.waits_for_turn and not turns.start(ticket, now) { continue }
    reader.stage = :sent(ticket, countdown)
    fetches.push(Fetch {
      ticket,
      selection: reader.selection,
      name: reader.offer.name,
      offset: reader.offset,
      size: reader.next_size(@piece_size),
    })
  }

  fetches
}

// How soon the client has to take its notices again, even if there's no news.
pub fn Clipboard.notice_patience(self, client: ClientId, now: MonotonicTime) -> Duration {
  @clients.at(client).turns.patience(now)
}

// Call this once the fetches that were taken have been written.
pub fn Clipboard.start_rescue_clock(edit self, owner: ClientId, now: MonotonicTime) {
  edit reader = @readers.at_to_edit(owner)
  if reader.stage is :sent(ticket, :starts_when_written) {
    reader.stage = :sent(ticket, :ends_at(now + fetch_timeout))
  }
}

// ## Timing out

// The fetch that the reader is waiting on and its deadline, if its 30 seconds have started.
fn Reader.timed_fetch(self) -> (Ticket, MonotonicTime)? {
  match @stage {
    :queued(ticket, :ends_at(deadline)) | :sent(ticket, :ends_at(deadline)) => (ticket, deadline)
    :queued(_, :starts_when_written) | :sent(_, :starts_when_written) => none
    :not_asked | :answered(_) => none
  }
}

// The fetch that the owner has to answer soonest, and its deadline.
pub fn Clipboard.oldest_fetch(self, owner: ClientId) -> (Ticket, MonotonicTime)? {
  fetches = @readers_of(owner).filter_map(client => @readers.at(client).timed_fetch())
  copy try fetches.min_by(((ticket, deadline)) => (deadline, ticket))
}

// Fails the fetches that were due by `heard_until`. Every answer that had arrived by then has to
// have been delivered.
pub fn Clipboard.time_out_fetches(
  edit self,
  edit tx: Tx,
  owner: ClientId,
  heard_until: MonotonicTime,
) {
  // It only fails a reader that was still waiting at its deadline.
  claim every client: ClientId {
    if (old @readers).get(client) is some(was) and @readers.get(client) != was {
      was.timed_fetch() is some((_, deadline)) and deadline <= heard_until
    }
  }

  for client in @readers_of(owner) {
    edit reader = @readers.at_to_edit(client)
    if reader.timed_fetch() is some((_, deadline)) and deadline <= heard_until {
      reader.stage = :answered(:failed(:timeout))
      @wake(edit tx, client)
    }
  }
}
