// Three applications copy, paste, quit, crash and misbehave in any order, and all that they're told
// is checked against NOTES.md's rules. A session only runs when the server would have woken it.
import crc
import ./fetching { max_open_fetches }
import ./model { latin1, utf8 }
import ./protocol { Command, Message }
import ./samples { offer_of }
import ./session { Session }

const memory = 12
const names: List<Text> = [utf8, latin1, "text/html", "small", "large", "string", "tiny", "huge"]

// A COPY may give these formats a second name.
const aliases: List<(Text, Text)> = [("string", utf8), ("tiny", "small"), ("huge", "large")]

type Who = Int where 0 <= it < 3
type Which = Int where 0 <= it < 8
type Manner = honest | refusing | garbled | from_other_contents

type Step =
  | announce(Who, formats: [Bool; 5], has_euro: Bool, has_aliases: Bool)
  | paste(Who, Which)
  | cancel(Who)
  | resume(Who)
  | quit(Who)
  | crash(Who)
  | run(Who)
  | answer(Who, Manner)
  | everyone_works

data Copied {
  id: SelectionId,
  contents: Map<Text, List<u8>>,
  has_aliases: Bool,
  is_released: Bool = false,
  has_changed: Bool = false,  // whether a piece has come from other contents
  spoiled: List<Text> = [],   // the formats with a piece that wasn't honestly supplied after QUIT
  saved: List<Name>? = none,  // what SAVED named
}

// Only Latin-1 can be unfaithful here, by lacking the euro sign of the UTF-8.
fn Copied.sources(self) -> List<Source> {
  firsts = @contents.map((name, contents) => Source {
    name,
    offer: offer_of(name, contents),
    is_faithful: name != latin1 or (@contents.get(utf8) else contents) == contents,
  })

  if not @has_aliases { return firsts }
  firsts
    + aliases.filter_map(
      ((name, first)) => firsts
        .first_where(each => each.name == first)
        .map(each => Source { ..each, name })
    )
}

fn Copied.source(self, name: Str) -> Source {
  @sources().first_where(source => source.name == name) else panic("not announced")
}

// `may_fail` is set once something has happened that excuses a failure.
data Pasting { selection: SelectionId, route: Route, bytes: List<u8> = [], may_fail: Bool = false }

type App {
  session: Session,
  has_work: Bool = false,
  fetches: Deque<Fetch> = Deque(),
  pasting: Pasting? = none,
  stopped: Pasting? = none,  // what RESUME would carry on
  owned: List<SelectionId> = [],
  is_quitting: Bool = false,
}

fn App.new() -> App { App { session: Session.new() } }

type World { apps: List<App>, copies: List<Copied> = [] }

fn World.new() -> World { World { apps: List.filled_by(3, _ => App.new()) } }

// Every selection's contents are different.
fn contents_of(name: Str, id: SelectionId, has_euro: Bool) -> List<u8> {
  text = match name {
    "text/html" => "<b>{id}"
    "small" => "s{id}"
    "large" => "{id}".pad_end(memory + 1, '.')
    else => if has_euro and name == utf8 { "{id} €" } else { "{id} ?" }
  }

  text.into_bytes()
}

fn World.take_step(edit self, step: Step) {
  match step {
    :announce(who, formats, has_euro, has_aliases) => @announce(who, formats, has_euro, has_aliases)
    :paste(who, which) => @paste(who, names[which])
    :resume(who) => @resume(who)
    :cancel(who) => @command(who, :cancel)
    :quit(who) => {
      // A rescue may need the memory of a selection that has been replaced.
      current = @copies.size
      @excuse_pastes(pasting => pasting.selection != current)
      @apps[who].is_quitting = true
      @command(who, :quit)
    }
    :crash(who) => {
      owned = copy @apps[who].owned
      @excuse_pastes(pasting => owned.has(pasting.selection))
      @apps[who] = App.new()
    }
    :run(who) => _ = @run_if_woken(who)
    :answer(who, manner) => _ = @answer(who, manner)
    :everyone_works => _ = @work()
  }

  expect @saved_size() <= memory
  @check_formats()
}

// The originals on offer are all that were announced until their owner leaves, and then all that
// SAVED named.
fn World.check_formats(self) {
  copied = @copies.last() else return
  originals = shared_state
    .read(Shared, state => state.formats())
    .filter(route => route.fidelity is :original)
    .map(route => (route.name, route.offer))
  if @has_owner(copied.id) {
    expect originals == copied.sources().map(source => (source.name, source.offer))
  } else if copied.saved is some(saved) {
    expect originals == saved.map(name => (name, copied.source(name).offer))
  }
}

fn World.announce(
  edit self,
  who: Who,
  formats: [Bool; 5],
  has_euro: Bool,
  has_aliases: Bool = false,
) {
  if @apps[who].is_quitting { return }
  var copied = Copied { id: @copies.size + 1, contents: Map(), has_aliases }
  for which, name in names[..formats.size] {
    if formats[which] {
      copied.contents[name] = contents_of(name, copied.id, has_euro)
    }
  }

  @apps[who].owned.push(copied.id)
  @copies.push(copied)
  @command(who, :announce(copied.sources().map(source => source.as_announced())))
}

fn World.paste(edit self, who: Who, name: Name) {
  @apps[who].stopped = none
  @command(who, :paste(name))
}

// A resumed paste keeps the bytes that it had, so its END is checked against all of them.
fn World.resume(edit self, who: Who) {
  var out = List<Message>()
  @apps[who].session.run(:resume, [], edit out)
  if @apps[who].pasting is not none or @apps[who].is_quitting {
    expect out == [:busy]
  } else if @apps[who].stopped.take() is some(stopped) {
    id = stopped.selection
    is_replaced = id != @copies.size
    if out == [:failed(:gone)] {
      expect not @has_owner(id) or (is_replaced and not @is_being_pasted(id))
      expect not shared_state.read(Shared, state => state.vault.has_whole(id, stopped.route.offer))
    } else {
      expect out == [:begin(id, stopped.route)]

      // Whatever stopped it doesn't excuse another failure.
      may_fail = @copies[id - 1].has_changed or (is_replaced and @apps.any(app => app.is_quitting))
      @apps[who].pasting = Pasting { ..stopped, may_fail }
    }
  } else {
    expect out == [:failed(:unavailable)]
  }

  @run(who)
}

fn World.answer(edit self, who: Who, manner: Manner) -> Bool {
  fetch = @apps[who].fetches.pop_front() else return false
  if manner is not :honest {
    @excuse_pastes(pasting => pasting.selection == fetch.selection)
    if @apps[who].is_quitting { @copies[fetch.selection - 1].spoiled.push(fetch.name) }
  }

  contents = @copies[fetch.selection - 1].contents.get(fetch.name) else panic("not announced")
  var body = copy contents[fetch.offset..][..fetch.size]
  var checksum = crc.crc32(0, body)
  if manner is :garbled | :from_other_contents { body[0] ^= 1 }
  if manner is :from_other_contents {
    checksum = crc.crc32(0, body)
    @copies[fetch.selection - 1].has_changed = true
  }

  if manner is :refusing {
    @command(who, :refuse(fetch.ticket))
  } else {
    @command(who, :piece(fetch.ticket, body.size, checksum), body)
  }

  true
}

fn World.excuse_pastes(edit self, is_excused: fn(Pasting) -> Bool) {
  for edit app in @apps {
    if edit app.pasting is some(pasting) and is_excused(pasting) { pasting.may_fail = true }
  }
}

fn World.command(edit self, who: Who, command: Command, take body: List<u8> = []) {
  var out = List<Message>()
  @apps[who].session.run(command, body, edit out)
  for message in out { @hear(who, message) }

  @run(who)
}

fn World.run_if_woken(edit self, who: Who) -> Bool {
  id = @apps[who].session.id()
  is_woken = @apps[who].has_work or shared_state.read(Shared, state => state.has_news_for(id))
  if is_woken { @run(who) }
  is_woken
}

fn World.run(edit self, who: Who) {
  var out = List<Message>()
  @apps[who].has_work = @apps[who].session.advance(edit out) == 0s
  for message in out { @hear(who, message) }
}

// Gives everyone a turn, and returns whether anyone had anything to do.
fn World.work(edit self) -> Bool {
  var was_busy = false
  for who in 0..3 {
    if @run_if_woken(who) { was_busy = true }
    if @answer(who, :honest) { was_busy = true }
  }

  was_busy
}

fn World.hear(edit self, who: Who, message: Message) {
  match message {
    :begin(selection, route) => {
      expect selection == @copies.size and @apps[who].pasting is none
      is_announced = @copies[selection - 1].sources().any(each => each.name == route.name)
      if is_announced and @has_owner(selection) { expect route.fidelity is :original }
      @apps[who].pasting = Pasting { selection, route }
    }
    :data(piece) => {
      edit pasting = @apps[who].pasting else panic("data outside a paste")
      pasting.bytes.extend(piece.value)
    }
    :end(size, checksum) => {
      pasting = @apps[who].pasting.take() else panic("an end outside a paste")
      expect (size, checksum) == (pasting.bytes.size, crc.crc32(0, pasting.bytes))
      @check_contents(pasting)
    }
    :failed(:unavailable) => expect @apps[who].pasting is none
    :failed(failure) => {
      pasting = @apps[who].pasting.take() else panic("a failure outside a paste")
      expect failure is :canceled or pasting.may_fail
      if failure is :refused | :corrupt | :canceled { @apps[who].stopped = pasting }
    }
    :notice(:fetch(fetch)) => {
      expect @apps[who].owned.has(fetch.selection) and not @copies[fetch.selection - 1].is_released
      is_wanted = @apps.any(
        app => app.pasting is some(pasting)
          and (pasting.selection, pasting.route.offer.name) == (fetch.selection, fetch.name)
      )
      expect is_wanted or @apps[who].is_quitting
      @apps[who].fetches.push_back(fetch)
    }
    :notice(:release(id)) => {
      expect id != @copies.size and not @is_being_pasted(id)
      @copies[id - 1].is_released = true
    }
    :bye => @apps[who] = App.new()
    :copied(id) => expect id == @copies.size
    :saved(saved) => @check_saved(who, saved)
    :formats(_, _) | :busy => {}
  }
}

// Only the current selection is saved, and no set of what its owner would supply is better.
fn World.check_saved(edit self, who: Who, saved: [Name]) {
  if not @apps[who].owned.has(@copies.size) {
    expect saved.is_empty()
    return
  }

  edit copied = @copies[@copies.size - 1]
  announced = copied.sources()
  kept = announced.filter(source => saved.has(source.name))
  expect kept.size == saved.size and copied.saved is none
  supplied = announced.filter(source => not copied.spoiled.has(source.offer.name))
  model.expect_best(announced, supplied, kept, memory)
  copied.saved = copy saved
}

fn World.check_contents(self, pasting: Pasting) {
  name = pasting.route.name
  first = aliases.first_where(alias => alias.0 == name)?.1 else "{name}"
  original = @copies[pasting.selection - 1].contents.get(first)
  if original is some(contents) and pasting.route.fidelity is not :lossy {
    expect pasting.bytes == contents
  } else {
    expect pasting.bytes.words().first() == "{pasting.selection}".bytes
  }
}

fn World.has_owner(self, id: SelectionId) -> Bool { @apps.any(app => app.owned.has(id)) }

fn World.is_being_pasted(self, id: SelectionId) -> Bool {
  @apps.any(app => app.pasting?.selection == id)
}

fn saved_size_of(copied: Copied) -> Int {
  offers = copied.contents.map((name, contents) => offer_of(name, contents))
  shared_state.read(
    Shared,
    state => offers.sum(offer => if state.vault.has_whole(copied.id, offer) {
      offer.size
    } else {
      0
    }),
  )
}

fn World.saved_size(self) -> Int { @copies.sum(copied => saved_size_of(copied)) }

// Lets all that's under way finish, which it has to do without any timeout.
fn World.settle(edit self) {
  while @work() {}

  expect @apps.all(app => app.pasting is none and not app.is_quitting)

  // Stopped pastes hold on to nothing that has been replaced.
  for copied in @copies {
    if copied.id == @copies.size { continue }
    expect saved_size_of(copied) == 0 and (copied.is_released or not @has_owner(copied.id))
  }
}

fn play(steps: [Step]) {
  with Shared = new(2, memory) {
    var world = World.new()
    for step in steps { world.take_step(step) }

    world.settle()
    for who in 0..3 { world.resume(who) }

    world.settle()

    // Whatever is on offer can be had whole, before everyone leaves and after.
    for _ in 0..2 {
      for route in shared_state.read(Shared, state => state.formats()) {
        if not names.has(route.name) { continue }
        world.paste(0, route.name)
        expect world.apps[0].pasting is not none
        world.settle()
      }

      for who in 0..3 { world.take_step(:quit(who)) }

      world.settle()
    }

    // Nothing is left over but the current selection.
    expect shared_state.read(
      Shared,
      state => state.readers.is_empty() and state.selections.size() <= 1,
    )
    expect world.copies.all(copied => copied.id == world.copies.size or saved_size_of(copied) == 0)
  }
}

test "the rules hold, whatever applications do" (steps: List<Step>) { play(steps) }

const everything: [Bool; 5] = [true; 5]

test "the rules hold, whatever happens in the middle of a rescue" (
  steps: List<Step>,
  has_euro: Bool,
  has_aliases: Bool,
) {
  start: List<Step> = [
    :announce(0, everything, has_euro, has_aliases),
    :paste(1, if has_aliases { 5 } else { 0 }),
    :paste(2, if has_aliases { 7 } else { 4 }),
    :quit(0),
  ]
  play(start + steps)
}

test "the rules hold, whatever happens while a replaced selection is pasted from its copy" (
  steps: List<Step>,
  has_aliases: Bool,
) {
  saving: List<Step> = [:announce(0, everything, true, has_aliases), :quit(0)]
  replacing: List<Step> = [
    :paste(1, if has_aliases { 5 } else { 0 }),
    :announce(2, everything, false, has_aliases),
  ]
  play(saving + List.filled(50, Step.everyone_works) + replacing + steps)
}

test "the rules hold, whatever happens before and after two pastes are resumed" (
  formats: [Which; 2],
  is_saved: Bool,
  before: List<Step>,
  after: List<Step>,
) {
  var start: List<Step> = [:announce(0, everything, true, true)]
  if is_saved {
    start += [Step.quit(0)] + List.filled(50, Step.everyone_works)
  }

  start += [Step.paste(1, formats[0]), :paste(2, formats[1])]
  if not is_saved { start += List.filled(2, Step.everyone_works) }
  start += [Step.cancel(1), :cancel(2)]
  play(start + before + [Step.resume(1), :resume(2)] + after)
}

test "a replaced selection's copy is only there to resume while another paste reads it" {
  with Shared = new(2, memory) {
    var world = World.new()
    world.announce(0, [true, false, false, true, false], true)
    world.take_step(:quit(0))
    world.settle()
    world.paste(1, utf8)
    world.take_step(:cancel(1))

    other = each(utf8, "small")
    world.paste(2, other)
    world.announce(0, everything, true)
    world.resume(1)
    expect world.is_being_pasted(1) and (world.apps[1].pasting is not none) == (other == utf8)
    world.settle()
  }
}

test "a paste from a replaced selection's copy fails only if a rescue needs that room" {
  with Shared = new(2, memory) {
    var world = World.new()
    world.announce(0, [true, false, false, false, false], true)
    world.take_step(:quit(0))
    world.settle()
    world.command(1, :paste(utf8))

    needs_room = each(false, true)
    world.announce(2, [needs_room, false, needs_room, true, false], true)
    world.take_step(:quit(2))
    while world.run_if_woken(2) or world.answer(2, :honest) {}

    var out = List<Message>()
    for _ in 0..5 { _ = world.apps[1].session.advance(edit out) }

    expect out.last() is some(last)
      and if needs_room { last is :failed(:gone) } else { last is :end(5, _) }
  }
}

// ## Turns

// Starts a new client on a format, and asks for its first piece.
fn Clipboard.add_waiting_paste(edit self, edit tx: Tx, name: Str) -> ClientId {
  client = @join()
  _ = @start_paste(client, name)
  expect @next_piece(edit tx, client, Clock.monotonic()) is :wait
  client
}

// A new client copies one format and quits, and the server starts on it.
fn Clipboard.add_quitting_owner(edit self, edit tx: Tx, contents: Str) -> ClientId {
  owner = @join()
  _ = @announce(edit tx, owner, [Source.new(offer_of("a", contents))])
  expect @continue_rescue(owner) is :save(_, _)
  owner
}

fn Clipboard.take_only_fetch(edit self, owner: ClientId) -> Fetch {
  notices = @take_notices(owner, Clock.monotonic())
  [:fetch(fetch)] = notices else panic("expected one fetch")
  fetch
}

test "a waiting paste that switches to the saved copy holds its turn until that's answered" {
  var state = Clipboard { piece_size: 2, vault: Vault.new(2) }, tx = Tx.for_test()
  now = Clock.monotonic()
  owner = state.join()
  _ = state.announce(edit tx, owner, [
    Source.new(offer_of("small", "ab")),
    Source.new(offer_of("large", "abc")),
  ])
  viewers = List.filled_by(max_open_fetches - 1, _ => state.add_waiting_paste(edit tx, "small"))
  expect state.take_notices(owner, now).size == viewers.size

  // The owner answers only the rescue's fetch.
  expect state.continue_rescue(owner) is :save(_, _)
  expect state.save_piece(edit tx, owner, now) is :wait
  ticket = state.take_only_fetch(owner).ticket
  state.deliver(edit tx, owner, ticket, :piece(Frozen.of(copy "ab".bytes)))
  expect state.save_piece(edit tx, owner, now) is :ready(_)
  state.stop_saving(edit tx, owner, [])

  // There's one turn left for two more pastes.
  for _ in 0..2 { _ = state.add_waiting_paste(edit tx, "large") }

  expect state.take_only_fetch(owner).name == "large" and not state.has_news_for(owner)

  expect state.next_piece(edit tx, viewers[0], now) is :ready(_)
  expect state.take_notices(owner, now).is_empty()
  state.deliver(edit tx, owner, 1, :failed(:refused))
  expect state.take_only_fetch(owner).name == "large"
}

test "a queued fetch whose group has been saved is only dropped if its paste was resumed" {
  var state = Clipboard { piece_size: 2, vault: Vault.new(2) }, tx = Tx.for_test()
  now = Clock.monotonic()
  owner = state.add_quitting_owner(edit tx, "ab")
  viewer = state.join()
  route = state.start_paste(viewer, "a")
  is_resumed = each(false, true)
  if is_resumed { state.resume_paste(viewer, Paste.new(1, route)) }
  expect state.next_piece(edit tx, viewer, now) is :wait

  state.vault.append(1, route.offer, Frozen.of(copy "ab".bytes))
  state.stop_saving(edit tx, owner, [])
  expect state.take_notices(owner, now).size == if is_resumed { 0 } else { 1 }
  expect state.next_piece(edit tx, viewer, now) is :ready(piece) and piece.value == "ab"
}

// ## Room for a rescue

test "a rescue that was cut short holds no room that would cost an older paste its copy" {
  var state = Clipboard { piece_size: 2, vault: Vault.new(4) }, tx = Tx.for_test()
  now = Clock.monotonic()
  first = state.add_quitting_owner(edit tx, "ab")
  state.vault.append(1, offer_of("a", "ab"), Frozen.of(copy "ab".bytes))
  state.stop_saving(edit tx, first, [])
  expect state.leave_if_unneeded(edit tx, first)
  viewer = state.join()
  _ = state.start_paste(viewer, "a")

  // The second selection is still being pasted when the third ends its rescue.
  second = state.add_quitting_owner(edit tx, "cd")
  _ = state.add_waiting_paste(edit tx, "a")
  _ = state.add_quitting_owner(edit tx, "ef")
  expect state.save_piece(edit tx, second, now) fails :canceled
  state.stop_saving(edit tx, second, [])

  expect state.next_piece(edit tx, viewer, now) is :ready(piece) and piece.value == "ab"
}
