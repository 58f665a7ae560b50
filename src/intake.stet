// Takes in what a client sends, and decides when something that it owes is late. A clock can't tell
// that by itself, since the server may not have read what has arrived.
import net
import sockets { Sockets }
import tasks
import server/listener
import ./clipboard { news_for }
import ./fetching { Ticket, fetch_timeout }
import ./inbox { Inbox, Request }
import ./session { Session }

const message_timeout: Duration = 30s
const read_size = 64 << 10

// While the server is held up, a client may be unable to send. So a deadline that the server gets
// to late is put off by as long again, up to this.
const max_grace: Duration = 2s

data Deadline { due: MonotonicTime, overdue: Overdue? = none }

// All that had arrived when the server noticed is in the first `arrived` bytes of the input.
data Overdue { noticed: MonotonicTime, arrived: Size }

type Verdict = wait(Duration) | missed(noticed: MonotonicTime)

pub type Intake {
  socket: net.ConnId,
  inbox: Inbox,
  oldest_fetch: (Ticket, Deadline)? = none,
  next_check: MonotonicTime,  // No fetch is due before this.
}

pub fn Intake.new(socket: net.ConnId, take inbox: Inbox) -> Intake {
  Intake { socket, inbox, next_check: Clock.monotonic() }
}

pub fn Intake.is_empty(self) -> Bool { @inbox.is_empty() }

// Returns false if there's news for the session, or time runs out, before a request begins to
// arrive.
pub fn Intake.wait_for_request(
  edit self,
  edit connection: listener.Connection,
  session: Session,
  patience: Duration,
) -> Bool {
  timeout = min(patience, @time_out_fetches(session))
  if @inbox.is_empty() {
    connection.mark_idle()
    @receive(edit connection, session, timeout, () => session.has_news())
  } else if not tasks.yield_now() {
    fail listener.EndReason.draining
  }

  not @inbox.is_empty()
}

pub fn Intake.read_request(
  edit self,
  edit connection: listener.Connection,
  session: Session,
) -> Request {
  var deadline = Deadline { due: Clock.monotonic() + message_timeout }
  loop {
    if @inbox.next() is some(request) { return request }
    :wait(patience) = @judge(edit deadline) else fail listener.EndReason.idle
    @receive(edit connection, session, min(patience, @time_out_fetches(session)), () => false)
  }
}

// This leaves nothing in the connection's own buffer, so the socket has all that the inbox lacks.
fn Intake.receive(
  edit self,
  edit connection: listener.Connection,
  session: Session,
  timeout: Duration,
  should_stop: concurrent nonblocking fn() -> Bool,
) {
  event = connection.wait_for_input_or(news_for(session.id()), timeout, should_stop)
  if event is :input and connection.buffered_size() == 0 { connection.fill_buffer() }
  @inbox.add(connection.buffered())
  connection.skip(connection.buffered_size())
}

// Runs beside a write until it's canceled. The client may be sending answers, and not reading.
pub fn Intake.listen(edit self, session: Session) {
  // Most writes don't wait, and then requests stay in order.
  if tasks.sleep(1ms) is not :woke { return }
  var bytes = List<u8>()
  while not tasks.is_canceled() {
    while @inbox.next_answer() is some(answer) { session.answer(answer.command, answer.body) }

    patience = @time_out_fetches(session)
    if not @inbox.has_room() { break }
    event = tasks.limit_waits(patience, () => Net.read(@socket, edit bytes, read_size))
    @inbox.add(bytes)
    bytes.clear()
    if event is :closed | :malformed { break }
  }

  _ = tasks.sleep(forever)
}

// Fails the fetches that the client hasn't answered in time, and returns how soon to call it again.
// Only the oldest is watched, so an owner that's catching up has a new grace with each answer.
fn Intake.time_out_fetches(edit self, session: Session) -> Duration {
  now = Clock.monotonic()
  while @next_check <= now {
    // If there's none, any that's asked for later has its 30 seconds still to come.
    (ticket, due) = session.oldest_fetch() else (0, now + fetch_timeout)
    if now < due {
      @next_check = due
      break
    }

    var deadline = if @oldest_fetch is some((watched, kept)) and watched == ticket {
      kept
    } else {
      Deadline { due }
    }

    verdict = @judge(edit deadline)
    @oldest_fetch = (ticket, deadline)
    match verdict {
      :wait(patience) => return patience
      :missed(noticed) => session.time_out_fetches(noticed)
    }
  }

  @next_check - now
}

// A deadline is only missed once all that had arrived has been searched. The socket of a client
// that floods the server is never empty, but it only held so much.
fn Intake.judge(self, edit deadline: Deadline) -> Verdict {
  now = Clock.monotonic()
  if now >= deadline.due and deadline.overdue is none {
    deadline.overdue = Overdue { noticed: now, arrived: @inbox.received + @socket_capacity() }
    deadline.due = now + min(now - deadline.due, max_grace)
  }

  if now < deadline.due { return :wait(deadline.due - now) }
  overdue = deadline.overdue else panic("it has been noticed")
  arrived = if Net.peek(@socket) is :quiet { @inbox.received } else { overdue.arrived }
  if @inbox.searched() >= arrived { :missed(overdue.noticed) } else { :wait(1ms) }
}

// If the system won't say, this is the most that Linux allows by default.
fn Intake.socket_capacity(self) -> Size {
  :ok(:number(bytes)) = Sockets.get_option(@socket, :receive_buffer) else return 32 << 20
  Size(bytes)
}
