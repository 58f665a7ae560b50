// The state that all connections share. A change runs on a draft, so if it fails or panics, the
// state stays as it was and the other connections carry on.
part rescuing, timing

import shared_state { SharedState, Table, Tx, Visitor }
import tasks
import ./fetching { Answer, Failure, Fetch, Notice, Piece, PieceSize, Ticket, fetch_timeout }
import ./offers { ClientId, Name, Offer, SelectionId, Source }
import ./paste { Paste }
import ./plan
import ./routes { Route }
import ./selection { Selection }
import ./turns { Turns }
import ./vault { Vault }

const news = tasks.Notify.new()

pub shared port Shared = SharedState<Clipboard>

// How far the piece at a reader's offset has got. src/timing.stet says when it moves on.
type Stage = not_asked | queued(Ticket, Countdown) | sent(Ticket, Countdown) | answered(Answer)

// A client's place in the group that it's reading. It stays with one selection to the end.
data Reader {
  selection: SelectionId,
  offer: Offer,
  purpose: Purpose = :paste,
  offset: Size = 0,
  stage: Stage = :not_asked,
}

data Client { has_news: Bool = false, turns: Turns = Turns.new() }

// A reader either gets its piece, or waits for news of it.
pub type Progress = ready(Piece) | wait

pub type Clipboard {
  piece_size: PieceSize,
  vault: Vault,
  last_client: ClientId = 0,
  last_ticket: Ticket = 0,
  pub readonly current: SelectionId = 0,                // It's 0 until something is copied.
  selections: Table<SelectionId, Selection> = Table(),  // the current one, and any still being read
  readers: Table<ClientId, Reader> = Table(),
  clients: Table<ClientId, Client> = Table(),  // those that are connected
}
  // A selection looks in the vault under its own number.
  claim every id: SelectionId {
    if @selections.get(id) is some(selection) { selection.id == id }
  }
  // The current selection only loses a whole copy by being replaced, or to a rescue that needs
  // room.
  claim every method except [announce, continue_rescue] {
    @current == old @current and every offer: Offer {
      if (old @vault).has_whole(@current, offer) { @vault.has_whole(@current, offer) }
    }
  }
  // Whatever anyone does, a reader stays with its selection and its group until it stops.
  claim every method except [start_paste, resume_paste, continue_rescue] {
    every client: ClientId {
      if @readers.get(client) is some(reader) {
        (old @readers).get(client) is some(was)
          and reader.selection == was.selection
          and reader.offer == was.offer
      }
    }
  }
  // It only moves on by being given a piece.
  claim every method except [start_paste, resume_paste, continue_rescue, next_piece, save_piece] {
    every client: ClientId {
      if @readers.get(client) is some(reader) {
        (old @readers).get(client)?.offset == reader.offset
      }
    }
  }

fn Clipboard.visit_tables(edit self, edit visitor: Visitor) {
  @vault.visit_tables(edit visitor)
  @selections.visit(edit visitor)
  @readers.visit(edit visitor)
  @clients.visit(edit visitor)
}

pub fn new(piece_size: PieceSize, memory: Size) -> SharedState<Clipboard> {
  shared_state.new(Clipboard { piece_size, vault: Vault.new(memory) }, Clipboard.visit_tables)
}

// ## Clients

pub fn Clipboard.join(edit self) -> ClientId {
  @last_client += 1
  @clients.put(@last_client, Client {})
  @last_client
}

// This does nothing if the client has already left.
pub fn Clipboard.leave(edit self, edit tx: Tx, client: ClientId) {
  @stop_reading(edit tx, client)
  for reader in @readers_of(client) { @wake(edit tx, reader) }
  for id in @selections.keys_where((_, selection) => selection.owner == client) {
    @selections.at_to_edit(id).owner = none
    @vault.drop_unfinished(id)
    @recheck_use(edit tx, id)
  }

  @clients.remove(client)
}

// What a client's task waits on, until `has_news_for` is true.
pub fn news_for(client: ClientId) -> tasks.Notify { news.derive(client) }

pub fn Clipboard.has_news_for(self, client: ClientId) -> Bool { @clients.at(client).has_news }

// Returns what the client hasn't yet been told about its own selections, and marks its news as
// seen.
pub fn Clipboard.take_notices(edit self, client: ClientId, now: MonotonicTime) -> List<Notice> {
  @clients.at_to_edit(client).has_news = false
  @take_fetches(client, now).map(fetch => Notice.fetch(fetch))
    + @take_released(client).map(id => Notice.release(id))
}

fn Clipboard.wake(edit self, edit tx: Tx, client: ClientId) {
  @clients.at_to_edit(client).has_news = true
  tx.wake_all(news_for(client))
}

// ## Selections

// Makes a new selection the current one.
pub fn Clipboard.announce(
  edit self,
  edit tx: Tx,
  owner: ClientId,
  sources: [Source],
) -> SelectionId {
  claim result == @current and @current == old @current + 1
  claim @selections.get(@current) == Selection { id: @current, owner, sources }

  previous = @current
  @current += 1
  @selections.put(@current, Selection { id: @current, owner, sources })
  if previous != 0 { @recheck_use(edit tx, previous) }
  @current
}

fn Clipboard.is_in_use(self, id: SelectionId) -> Bool {
  spec is_being_read = any client: ClientId { @readers.get(client)?.selection == id }
  claim result == (id == @current or is_being_read)

  id == @current or @readers.any((_, reader) => reader.selection == id)
}

// Call this when a selection loses a use. If its owner is there, it's kept until they've been told.
fn Clipboard.recheck_use(edit self, edit tx: Tx, id: SelectionId) {
  if id != @current {
    clients = @readers.keys_where((_, reader) => reader.selection == id)
    @vault.keep_only(id, clients.map(client => @readers.at(client).offer))
    @vault.drop_unfinished(id)
  }

  if @selections.at(id).owner is some(owner) {
    @wake(edit tx, owner)
  } else if not @is_in_use(id) {
    @selections.remove(id)
  }
}

// Forgets the owner's selections that will never be fetched from again, and returns them.
fn Clipboard.take_released(edit self, owner: ClientId) -> List<SelectionId> {
  released =
    @selections.keys_where((id, selection) => selection.owner == owner and not @is_in_use(id))
  for id in released { @selections.remove(id) }

  released.sorted()
}

// The formats in which the current selection can be pasted.
pub fn Clipboard.formats(self) -> List<Route> {
  claim if @selections.get(@current) is some(selection) { result == selection.formats(@vault) }

  selection = @selections.get(@current) else return []
  selection.formats(@vault)
}

// ## Reading

// Starts the client on a format of the current selection.
pub fn Clipboard.start_paste(edit self, client: ClientId, name: Name) -> Route fails Failure {
  // A paste begins exactly if FORMATS lists its format, and with the label that's listed.
  spec listed = (old self).formats()
  claim succeeds == listed.any(route => route.name == name)
  claim if succeeds {
    result.name == name and every route in listed { route.name != name or route == result }
  }

  // It reads that route's group in the current selection, from its start, and disturbs nobody.
  claim every other: ClientId {
    other == client or @readers.get(other) == (old @readers).get(other)
  }

  claim if succeeds {
    @readers.get(client) == Reader { selection: old @current, offer: result.offer }
  }

  selection = @selections.get(@current) else fail Failure.unavailable
  route = selection.route_for(@vault, name) else fail Failure.unavailable
  @readers.put(client, Reader { selection: @current, offer: route.offer })
  route
}

// Puts the client back where its paste stopped. Nothing was kept for it meanwhile.
pub fn Clipboard.resume_paste(edit self, client: ClientId, paste: Paste) fails Failure {
  // It carries on exactly if it lacks nothing, or if the rest can be had from a selection that's
  // still in use.
  spec lacks_nothing = paste.read.bytes.size == paste.route.offer.size
  spec can_be_had = (old @selections).get(paste.selection) is some(selection)
    and (old self).is_in_use(paste.selection)
    and (selection.owner is not none or (old @vault).has_whole(paste.selection, paste.route.offer))
  claim if lacks_nothing or can_be_had { succeeds } else { fails :gone }

  // It reads the same group in the same selection, from the first byte that it lacks.
  claim if succeeds and not lacks_nothing {
    @readers.get(client) == Reader {
      selection: paste.selection,
      offer: paste.route.offer,
      purpose: :resumed_paste,
      offset: paste.read.size,
    }
  }

  // The client of an original is sent no byte twice, and misses none.
  claim if succeeds and not lacks_nothing and paste.route.fidelity is :original {
    @readers.get(client) is some(reader) and reader.offset == paste.sent.bytes.size
  }

  claim every other: ClientId {
    (other == client and succeeds and not lacks_nothing)
      or @readers.get(other) == (old @readers).get(other)
  }

  if paste.has_read_all() { return }
  id = paste.selection
  offer = paste.route.offer
  if not @is_in_use(id) { fail Failure.gone }
  if @selections.at(id).owner is none and not @vault.has_whole(id, offer) { fail Failure.gone }
  @readers.put(client, Reader {
    selection: id,
    offer,
    purpose: :resumed_paste,
    offset: paste.read.size,
  })
}

// Returns the reader's next piece if it's saved or has arrived, and otherwise sees that it's been
// asked for.
pub fn Clipboard.next_piece(
  edit self,
  edit tx: Tx,
  client: ClientId,
  now: MonotonicTime,
) -> Progress fails Failure {
  // A reader whose group has been saved is given the copy's next bytes, at once. Any other is only
  // given the piece that was delivered to it.
  claim if (old @readers).get(client) is some(was) {
    if (old @vault).has_whole(was.selection, was.offer) {
      succeeds
        and result is :ready(piece)
        and piece.value.size > 0
        and appears_at((old @vault).contents(was.selection, was.offer), piece.value, was.offset)
    } else {
      if succeeds and result is :ready(piece) { was.stage == :answered(:piece(piece)) }
    }
  }

  // It doesn't time out by its own clock, since its piece may be waiting to be read.
  claim if fails :timeout {
    (old @readers).get(client)?.stage == :answered(:failed(:timeout))
  }

  // It moves on by just what it's given.
  claim if succeeds and (old @readers).get(client) is some(was) {
    @readers.get(client) is some(reader)
      and reader.offset == was.offset + if result is :ready(piece) { piece.value.size } else { 0 }
  }

  claim every other: ClientId {
    other == client or @readers.get(other) == (old @readers).get(other)
  }

  edit reader = @readers.at_to_edit(client)
  owner = @selections.at(reader.selection).owner
  if @vault.piece(reader.selection, reader.offer, reader.offset) is some(piece) {
    reader.move_past(piece)
    return :ready(piece)
  }

  match copy reader.stage {
    :answered(:piece(piece)) => {
      reader.move_past(piece)
      :ready(piece)
    }
    :answered(:failed(failure)) => fail failure
    :queued(_, _) | :sent(_, _) => if owner is none { fail Failure.gone } else { :wait }
    :not_asked => {
      @last_ticket += 1
      reader.stage = :queued(@last_ticket, reader.purpose.countdown(now))
      @wake(edit tx, owner else fail Failure.gone)
      :wait
    }
  }
}

pub fn Clipboard.stop_reading(edit self, edit tx: Tx, client: ClientId) {
  selection = @readers.get(client)?.selection else return
  @readers.remove(client)
  @recheck_use(edit tx, selection)
}

fn Reader.move_past(edit self, piece: Piece) {
  @offset += piece.value.size
  @stage = :not_asked
}

fn Reader.next_size(self, piece_size: PieceSize) -> Size { min(piece_size, @offer.size - @offset) }

// ## Fetching from owners

// The clients that are reading any of the owner's selections.
fn Clipboard.readers_of(self, owner: ClientId) -> List<ClientId> {
  @readers.keys_where((_, reader) => @selections.at(reader.selection).owner == owner)
}

// Passes an owner's answer to its reader. It's dropped if the reader has stopped waiting, or if the
// ticket was sent to someone else.
pub fn Clipboard.deliver(edit self, edit tx: Tx, owner: ClientId, ticket: Ticket, answer: Answer) {
  // It only reaches a reader that was waiting on this ticket, and a piece has to be the size that
  // was asked for.
  claim every client: ClientId {
    if (old @readers).get(client) is some(was) and @readers.get(client) != was {
      was.stage is :sent(sent, _)
        and sent == ticket
        and @readers.get(client)?.stage is some(:answered(given))
        and (given is :failed(_)
          or (given == answer
            and given is :piece(piece)
            and piece.value.size == min(@piece_size, was.offer.size - was.offset)))
    }
  }

  @clients.at_to_edit(owner).turns.end_answered(ticket)
  @wake(edit tx, owner)  // A turn may have come free.
  client = @readers_of(owner)
      .first_where(each => @readers.at(each).stage is :sent(sent, _) and sent == ticket)
    else return
  edit reader = @readers.at_to_edit(client)
  has_wrong_size = answer is :piece(piece) and piece.value.size != reader.next_size(@piece_size)
  reader.stage = :answered(if has_wrong_size { :failed(:corrupt) } else { answer })
  @wake(edit tx, client)
}
