// One client's side of the server. Nothing here waits, or knows about sockets.
import crc
import shared_state
import ./audit { Audit }
import ./clipboard { Progress, Shared }
import ./fetching { Answer, Failure, Ticket }
import ./offers { ClientId, Name }
import ./paste { Paste }
import ./protocol { Command, Message }

// However a connection ends, even in a panic, its Member is dropped, and that runs the cleanup.
unique type Member { id: ClientId } cleanup leave(id)

fn leave(client: ClientId) {
  shared_state.change(Shared, (clipboard, tx) => clipboard.leave(edit tx, client))
}

// A stopped paste is only kept here, so the clipboard treats it like any other that has ended.
// After QUIT, a session is saving, then waiting for the pastes that need it, and then it has left.
type Activity = idle | pasting(Paste) | stopped(Paste) | saving(Audit) | lingering | left

pub type Session { member: Member, activity: Activity = :idle }

pub fn Session.new() -> Session {
  Session { member: Member { id: shared_state.change(Shared, (clipboard, _) => clipboard.join()) } }
}

pub fn Session.id(self) -> ClientId { @member.id }

pub fn Session.has_left(self) -> Bool { @activity is :left }

pub fn Session.has_news(self) -> Bool {
  client = @id()
  not @has_left() and shared_state.read(Shared, clipboard => clipboard.has_news_for(client))
}

fn Session.is_quitting(self) -> Bool { @activity is :saving(_) | :lingering | :left }

fn Session.is_busy(self) -> Bool { @activity is not :idle | :stopped(_) }

// Carries out a command. `body` is the bytes that followed its line.
pub fn Session.run(edit self, command: Command, take body: List<u8>, edit out: List<Message>) {
  client = @id()
  match command {
    :announce(_) | :quit if @is_quitting() => out.push(:busy)
    :announce(sources) => {
      id = shared_state.change(
        Shared,
        (clipboard, tx) => clipboard.announce(edit tx, client, sources),
      )
      out.push(:copied(id))
    }
    :list_formats => out.push(list_formats())
    :paste(name) => out.push(@start_paste(name))
    :resume => out.push(@resume_paste())

    // A paste may end while its CANCEL is on the way, so one with no paste isn't an error.
    :cancel => if @activity is :pasting(_) { @fail_paste(:canceled, edit out) }
    :quit => {
      if @activity is :pasting(_) { @fail_paste(:canceled, edit out) }
      @continue_rescue(edit out)
    }
    :piece(_, _, _) | :refuse(_) => @answer(command, body)
  }
}

// An answer has no reply, so it can be given while the server is still writing to the client.
pub fn Session.answer(self, command: Command, take body: List<u8>) {
  if @has_left() { return }  // The server may be writing BYE.
  match command {
    :piece(ticket, _, checksum) => {
      is_sound = crc.crc32(0, body) == checksum
      @deliver(ticket, if is_sound { :piece(Frozen.of(body)) } else { :failed(:corrupt) })
    }
    :refuse(ticket) => @deliver(ticket, :failed(:refused))
    else => panic("it isn't an answer")
  }
}

fn list_formats() -> Message {
  shared_state.read(Shared, clipboard => Message.formats(clipboard.current, clipboard.formats()))
}

fn Session.deliver(self, ticket: Ticket, answer: Answer) {
  client = @id()
  shared_state.change(Shared, (clipboard, tx) => clipboard.deliver(edit tx, client, ticket, answer))
}

// Does up to a piece's worth of work. Returns how long the session may wait for news or a command
// before it has to be advanced again. Once it has left, it mustn't be advanced or given a command.
pub fn Session.advance(edit self, edit out: List<Message>) -> Duration {
  client = @id()
  now = Clock.monotonic()
  (notices, patience) = shared_state.change(
    Shared,
    (clipboard, _) => (clipboard.take_notices(client, now), clipboard.notice_patience(client, now)),
  )
  for notice in notices { out.push(:notice(notice)) }

  min(patience, @advance_activity(edit out))
}

fn Session.advance_activity(edit self, edit out: List<Message>) -> Duration {
  client = @id()
  match @activity {
    :idle | :stopped(_) => forever
    :left => panic("the session is over")
    :saving(_) => @advance_rescue(edit out)
    :lingering => {
      if shared_state.change(
        Shared,
        (clipboard, tx) => clipboard.leave_if_unneeded(edit tx, client),
      ) {
        out.push(:bye)
        @activity = :left
      }

      forever
    }
    :pasting(_) => @advance_paste(edit out) catch failure {
      @fail_paste(failure, edit out)
      0s
    }
  }
}

// ## Timing the client's answers
// Each of these calls its namesake in src/timing.stet, with this client as the owner.

pub fn Session.start_rescue_clock(self) {
  if @activity is not :saving(_) { return }
  client = @id()
  now = Clock.monotonic()
  shared_state.change(Shared, (clipboard, _) => clipboard.start_rescue_clock(client, now))
}

pub fn Session.oldest_fetch(self) -> (Ticket, MonotonicTime)? {
  client = @id()
  shared_state.read(Shared, clipboard => clipboard.oldest_fetch(client))
}

pub fn Session.time_out_fetches(self, heard_until: MonotonicTime) {
  client = @id()
  shared_state.change(
    Shared,
    (clipboard, tx) => clipboard.time_out_fetches(edit tx, client, heard_until),
  )
}

// ## Pasting

fn Session.start_paste(edit self, name: Name) -> Message {
  if @is_busy() { return :busy }
  @activity = :idle  // Even a PASTE that doesn't begin takes the place of a stopped one.
  client = @id()
  (selection, route) = shared_state.change(
    Shared,
    (clipboard, _) => (clipboard.current, clipboard.start_paste(client, name)),
  ) catch failure {
    return :failed(failure)
  }

  @activity = :pasting(Paste.new(selection, route))
  :begin(selection, route)
}

fn Session.resume_paste(edit self) -> Message {
  if @is_busy() { return :busy }
  client = @id()
  :stopped(paste) = replace(edit @activity, :idle) else return :failed(:unavailable)
  shared_state.change(
    Shared,
    (clipboard, _) => clipboard.resume_paste(client, paste),
  ) catch failure {
    return :failed(failure)
  }

  @activity = :pasting(paste)
  :begin(paste.selection, paste.route)
}

fn Session.advance_paste(edit self, edit out: List<Message>) -> Duration fails Failure {
  client = @id()
  :pasting(paste) = edit @activity else panic("there's no paste")
  if paste.has_read_all() {
    paste.finish(edit out)
    _ = @end_paste()
    return 0s
  }

  match next_piece(client) {
    :ready(piece) => {
      paste.add(piece, edit out)
      0s
    }
    :wait => forever
  }
}

fn next_piece(client: ClientId) -> Progress fails Failure {
  now = Clock.monotonic()
  shared_state.change(Shared, (clipboard, tx) => clipboard.next_piece(edit tx, client, now))
}

fn Session.fail_paste(edit self, failure: Failure, edit out: List<Message>) {
  out.push(:failed(failure))
  paste = @end_paste()
  if failure.is_resumable() { @activity = :stopped(paste) }
}

fn Session.end_paste(edit self) -> Paste {
  client = @id()
  shared_state.change(Shared, (clipboard, tx) => clipboard.stop_reading(edit tx, client))
  :pasting(paste) = replace(edit @activity, :idle) else panic("there's no paste")
  paste
}

// ## Quitting

fn Session.continue_rescue(edit self, edit out: List<Message>) {
  client = @id()
  match shared_state.change(Shared, (clipboard, _) => clipboard.continue_rescue(client)) {
    :save(offer, texts) => @activity = :saving(Audit.new(offer, texts))
    :done(saved) => {
      out.push(:saved(saved.map(source => source.name)))
      @activity = :lingering
    }
  }
}

fn Session.advance_rescue(edit self, edit out: List<Message>) -> Duration {
  client = @id()
  :saving(audit) = edit @activity else panic("nothing is being saved")
  if not audit.has_read_all() {
    progress = save_piece(client) catch _ { return @end_group([], edit out) }
    match progress {
      :ready(piece) => audit.add(piece.value)
      :wait => return forever
    }
  }

  if audit.has_read_all() { @end_group(audit.finish(), edit out) } else { 0s }
}

fn save_piece(client: ClientId) -> Progress fails Failure {
  now = Clock.monotonic()
  shared_state.change(Shared, (clipboard, tx) => clipboard.save_piece(edit tx, client, now))
}

fn Session.end_group(edit self, unfaithful: [Name], edit out: List<Message>) -> Duration {
  client = @id()
  shared_state.change(Shared, (clipboard, tx) => clipboard.stop_saving(edit tx, client, unfaithful))
  @continue_rescue(edit out)
  0s
}
