// Takes in what a client sends, and decides when something that it owes is late. A clock can't tell
// that by itself, since the server may not have read what has arrived.
import net
import sockets { Sockets }
import tasks
import server/listener
import ./clipboard { news_for }
import ./fetching { Ticket, fetch_timeout }
import ./inbox { Inbox, Request }
import ./session { Session }

const message_timeout: Duration = 30s
const read_size = 64 << 10

// While the server is held up, a client may be unable to send. So a deadline that the server gets
// to late is put off by as long again, up to this.
const max_grace: Duration = 2s

// How soon a deadline is judged again if only unread input stands in the way. The caller reads that
// input in this wait, which ends as soon as there's some. It isn't 0, so that a caller that can't
// read doesn't spin.
const recheck_interval: Duration = 1ms

// The grace starts when the server first notices that the deadline is past.
data Deadline { due: MonotonicTime, grace: Grace? = none }

// All that had arrived when the server noticed is in the first `arrived` bytes of the input.
data Grace { noticed: MonotonicTime, end: MonotonicTime, arrived: Size }

type Verdict = wait(Duration) | missed(noticed: MonotonicTime)

pub type Intake {
  socket: net.ConnId,
  inbox: Inbox,
  watched: (Ticket, Deadline)? = none,  // the last fetch that was found to be due
  next_check: MonotonicTime,            // No fetch is due before this.
}

pub fn Intake.new(socket: net.ConnId, take inbox: Inbox) -> Intake {
  Intake { socket, inbox, next_check: Clock.monotonic() }
}

// Returns false if there's news for the session, or time runs out, before a request begins to
// arrive.
pub fn Intake.wait_for_request(
  edit self,
  edit connection: listener.Connection,
  session: Session,
  patience: Duration,
) -> Bool {
  timeout = min(patience, @watch_fetches(session))
  if @inbox.is_empty() {
    connection.mark_idle()
    @receive(edit connection, session, timeout, () => session.has_news())
  } else if not tasks.yield_now() {
    fail listener.EndReason.draining
  }

  not @inbox.is_empty()
}

pub fn Intake.read_request(
  edit self,
  edit connection: listener.Connection,
  session: Session,
) -> Request {
  var deadline = Deadline { due: Clock.monotonic() + message_timeout }
  loop {
    if @inbox.next() is some(request) { return request }
    :wait(patience) = @judge(edit deadline) else fail listener.EndReason.idle
    @receive(edit connection, session, min(patience, @watch_fetches(session)), () => false)
  }
}

// This leaves nothing in the connection's own buffer, so the socket has all that the inbox lacks.
fn Intake.receive(
  edit self,
  edit connection: listener.Connection,
  session: Session,
  timeout: Duration,
  should_stop: concurrent nonblocking fn() -> Bool,
) {
  event = connection.wait_for_input_or(news_for(session.id()), timeout, should_stop)
  if event is :input and connection.buffered_size() == 0 { connection.fill_buffer() }
  @inbox.add(connection.buffered())
  connection.skip(connection.buffered_size())
}

// Runs beside a write until it's canceled. The client may be sending answers, and not reading.
pub fn Intake.listen(edit self, session: Session) {
  // Most writes don't wait, and then requests stay in order.
  if tasks.sleep(1ms) is not :woke { return }
  var bytes = List<u8>()
  while not tasks.is_canceled() {
    while @inbox.next_answer() is some(answer) { session.answer(answer.command, answer.body) }

    patience = @watch_fetches(session)
    if not @inbox.has_room() { break }
    event = tasks.limit_waits(patience, () => Net.read(@socket, edit bytes, read_size))
    @inbox.add(bytes)
    bytes.clear()
    if event is :closed | :malformed { break }
  }

  _ = tasks.sleep(forever)
}

// ## Deadlines

// Has the session time out the fetches that the client has missed, and returns how soon to call
// this again. Only the oldest is watched, so an owner that's catching up has a new grace with each
// answer.
fn Intake.watch_fetches(edit self, session: Session) -> Duration {
  now = Clock.monotonic()
  while @next_check <= now {
    match session.oldest_fetch() {
      // Any that's asked for later has its 30 seconds still to come.
      none => @next_check = now + fetch_timeout
      some((_, due)) if now < due => @next_check = due
      some((ticket, due)) => match @judge_fetch(ticket, due) {
        :wait(patience) => return patience
        :missed(noticed) => session.time_out_fetches(noticed)
      }
    }
  }

  @next_check - now
}

// A fetch keeps its grace from one call to the next.
fn Intake.judge_fetch(edit self, ticket: Ticket, due: MonotonicTime) -> Verdict {
  var deadline = Deadline { due }
  if @watched is some((watched, kept)) and watched == ticket { deadline = kept }
  verdict = @judge(edit deadline)
  @watched = (ticket, deadline)
  verdict
}

// A deadline is only missed once its grace is over, and all that had arrived has been searched. The
// socket of a client that floods the server is never empty, but it only held so much.
fn Intake.judge(self, edit deadline: Deadline) -> Verdict {
  now = Clock.monotonic()
  if now < deadline.due { return :wait(deadline.due - now) }
  grace = deadline.grace else @new_grace(deadline.due, now)
  deadline.grace = grace
  if now < grace.end { return :wait(grace.end - now) }

  arrived = if Net.peek(@socket) is :quiet { @inbox.received } else { grace.arrived }
  if @inbox.searched() >= arrived { :missed(grace.noticed) } else { :wait(recheck_interval) }
}

fn Intake.new_grace(self, due: MonotonicTime, now: MonotonicTime) -> Grace {
  Grace {
    noticed: now,
    end: now + min(now - due, max_grace),
    arrived: @inbox.received + @socket_capacity(),
  }
}

// If the system won't say, this is the most that Linux allows by default.
fn Intake.socket_capacity(self) -> Size {
  :ok(:number(bytes)) = Sockets.get_option(@socket, :receive_buffer) else return 32 << 20
  Size(bytes)
}
