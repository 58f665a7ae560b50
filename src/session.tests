// Whole rescues, as their owner and a later viewer see them, checked against model.tests, and
// resumed pastes, checked against ones that never stopped.
import tasks
import ./fetching { Fetch, fetch_timeout }
import ./model { html, latin1, utf16, utf8 }
import ./offers { Name, Offer, Source }
import ./routes { Route }
import ./samples { offer_of }

// ## An owner's formats

// Versions of a text that differ in this make each other unfaithful.
type Wording = plain | euro | byte_order_mark | malformed

// How an owner fails to supply the last piece of a format.
type Fault = refuses | garbles | changes | is_silent | refuses_second_time

data Format { name: Text, contents: List<u8>, fault: Fault? = none, aliases: List<Text> = [] }

fn Format.new(name: Str, length: Size, wording: Wording, fault: Fault? = none) -> Format {
  text = "abcdefghi"[..length] + match wording {
    :plain | :malformed => ""
    :euro => if name == latin1 { "?" } else { "€" }
    :byte_order_mark => if name == utf16 or name == utf8 { "\u{feff}" } else { "" }
  }

  is_malformed = wording is :malformed and (name == utf8 or name == utf16)
  contents = encoded(name, text) + if is_malformed { [0xff] } else { [] }
  Format { name, contents, fault }
}

fn encoded(name: Str, text: Str) -> List<u8> {
  if name != utf16 { return copy text.bytes }
  text.char_list().flat_map(char => copy u16(Int(char)).le_bytes()[..])
}

// What the contents say under this name, or none if they're malformed.
fn Format.text_as(self, name: Str) -> Text? {
  if name == latin1 { return Text.from_latin1(@contents) }
  if name != utf16 { return @contents.utf8().map(text => "{text}") }
  if @contents.size % 2 == 1 { return none }
  Text.from_utf16(@contents.chunks(2).map(pair => u16(pair[0]) | u16(pair[1]) << 8))
}

fn Format.has(self, name: Str) -> Bool { @name == name or @aliases.has(name) }

fn text_named(formats: [Format], name: Str) -> Text? {
  (try formats.first_where(format => format.has(name))).text_as(name)
}

fn Format.offer(self) -> Offer { offer_of(@name, @contents) }

// The aliases come last, and in the opposite order to their groups.
fn announced_as(formats: [Format]) -> List<Source> {
  formats.map(format => Source.new(format.offer()))
    + formats.reversed()
      .flat_map(format => format.aliases.map(name => Source { name, offer: format.offer() }))
}

// A text is faithful if it's well formed, and its owner's UTF-8 and UTF-16 say the same.
fn sources_of(formats: [Format]) -> List<Source> {
  unicode = [utf8, utf16].filter(name => formats.any(format => format.has(name)))
  announced_as(formats).map(source => {
    text = text_named(formats, source.name)
    Source {
      ..source,
      is_faithful: text is not none and unicode.all(name => text_named(formats, name) == text),
    }
  })
}

// ## Playing the owner and a viewer

// Runs a command, and returns all that's sent until the session has to wait.
fn Session.ask(edit self, command: Command, take body: List<u8> = []) -> List<Message> {
  var out = List<Message>()
  @run(command, body, edit out)
  out + @catch_up()
}

fn Session.catch_up(edit self) -> List<Message> {
  var out = List<Message>()
  @time_out_fetches(Clock.monotonic())
  while not @has_left() and (@advance(edit out) == 0s or @has_news()) {}

  @start_rescue_clock()
  out
}

// What an owner has done in a rescue, and been told.
data Handover {
  supplied: List<Text> = [],  // the formats that it has supplied whole, in order
  failed: List<Text> = [],
  saved: List<Name>? = none,
  unanswered: Fetch? = none,
}

fn Handover.answer(edit self, edit owner: Session, fetch: Fetch, format: Format) -> List<Message> {
  var body = copy format.contents[fetch.offset..][..fetch.size]
  checksum = crc.crc32(0, body)
  is_last = fetch.offset + fetch.size == format.contents.size
  is_spared = format.fault is some(:refuses_second_time) and not @supplied.has(format.name)
  fault = (if is_last and not is_spared { format.fault } else { none }) else {
    if is_last { @supplied.push(format.name) }
    return owner.ask(:piece(fetch.ticket, body.size, checksum), body)
  }

  @failed.push(format.name)
  body[0] ^= 1
  match fault {
    :refuses | :refuses_second_time => owner.ask(:refuse(fetch.ticket))
    :garbles => owner.ask(:piece(fetch.ticket, body.size, checksum), body)
    :changes => owner.ask(:piece(fetch.ticket, body.size, crc.crc32(0, body)), body)
    :is_silent => {
      _ = tasks.sleep(fetch_timeout)
      owner.catch_up()
    }
  }
}

// An owner copies the formats and quits. It disconnects if it's asked for more than so many pieces.
fn hand_over(formats: [Format], max_answers: Size? = none) -> Handover {
  var owner = Session.new(), handover = Handover {}, answers = 0
  expect owner.ask(:announce(announced_as(formats))) is [:copied(_)]
  var heard = owner.ask(:quit)
  while heard is [:notice(:fetch(fetch))] {
    // What has failed isn't asked for again, and nothing is fetched without end.
    expect not handover.failed.has(fetch.name) and handover.supplied.size < formats.size.pow(2)
    if max_answers == answers { return Handover { ..handover, unanswered: fetch } }
    answers += 1
    format = formats.first_where(each => each.name == fetch.name) else panic("not announced")
    heard = handover.answer(edit owner, copy fetch, format)
  }

  [:saved(saved), :bye] = heard else panic("expected SAVED and BYE")
  handover.saved = copy saved
  handover
}

fn routes_on_offer() -> List<Route> {
  heard = Session.new().ask(:list_formats)
  [:formats(_, routes)] = heard else panic("expected FORMATS")
  copy routes
}

// The paste has to begin as FORMATS said that it would, and succeed.
fn pasted(route: Route) -> List<u8> {
  heard = Session.new().ask(:paste(route.name))
  expect heard.first() is some(:begin(_, begun)) and begun == route
  bytes = heard.flat_map(message => if message is :data(piece) { copy piece.value } else { [] })
  expect heard.last() is some(:end(size, checksum))
    and (size, checksum) == (bytes.size, crc.crc32(0, bytes))
  bytes
}

// Exactly what can be had from the saved formats is on offer, is truly labeled and can be pasted.
fn check_offers(formats: [Format], kept: [Source]) {
  routes = routes_on_offer()
  announced = sources_of(formats)
  names = model.names_for(announced).filter(name => model.quality(announced, kept, name) > 0)
  expect routes.map(route => "{route.name}").sorted() == names.sorted()

  // The originals are first, and the names that follow a text are last.
  originals = kept.map(source => "{source.name}")
  followers = names.filter(name => not originals.has(name) and not model.is_text(name))
  expect routes.first_items(originals.size).map(route => "{route.name}") == originals
  expect routes.last_items(followers.size).map(route => "{route.name}") == followers
  for route in routes {
    expect (route.fidelity is :original) == originals.has(route.name)
    expect (route.fidelity is :lossy) == (model.quality(announced, kept, route.name) == 1)
    bytes = pasted(route)
    if followers.has(route.name) {
      name = model.leader(announced, kept, route.name)
      expect routes.first_where(each => each.name == name) is some(leader)
        and bytes == pasted(leader)
    }

    if route.fidelity is :lossy { continue }
    if formats.first_where(format => format.has(route.name)) is some(original) {
      expect bytes == original.contents
    } else {
      expect [utf8, utf16, latin1].any(
        name => text_named(formats, name) is some(text) and bytes == encoded(route.name, text)
      )
    }
  }
}

// Returns the names that SAVED gave.
fn check_rescue(formats: [Format], memory: Size) -> List<Text> {
  with Shared = clipboard.new(4, memory) {
    handover = hand_over(formats)
    saved = handover.saved else panic("the rescue didn't end")
    announced = sources_of(formats)
    kept = announced.filter(source => saved.has(source.name))
    expect kept.map(source => source.name) == saved
    candidates = announced.filter(source => not handover.failed.has(source.offer.name))
    model.expect_best(announced, candidates, kept, memory)
    check_offers(formats, kept)
    saved.map(name => "{name}")
  }
}

// ## The set that a rescue ends with

type Length = Int where 0 <= it <= 6
type Memory = Int where 0 <= it <= 30

data TextSlot { wording: Wording, fault: Fault? }
data OtherSlot { length: Length, fault: Fault? }

// What an owner has. Its plain texts are versions of one, so they're often faithful.
data Stock { length: Length, texts: [TextSlot?; 3], others: [OtherSlot?; 4] }

fn Stock.formats(self) -> List<Format> {
  var formats = List<Format>()
  for i, name in [utf8, utf16, latin1] {
    slot = @texts[i] else continue
    formats.push(Format.new(name, @length, slot.wording, slot.fault))
  }

  for i, name in [html, "a", "b", "c"] {
    slot = @others[i] else continue
    formats.push(Format.new(name, slot.length, :plain, slot.fault))
  }

  formats
}

test "a rescue ends with the best set of what its owner would supply" (
  stock: Stock,
  memory: Memory,
) {
  _ = check_rescue(stock.formats(), memory)
}

type Pick = Int where 0 <= it < 7

// Which format each of `alias_names` is an alias of, unless it's a format itself.
type Aliases = [Pick?; 10]

const alias_names: List<Text> = ["p", latin1, "q", utf16, utf8, html, "r", "s", "t", "u"]

fn Stock.with_aliases(self, aliases: Aliases) -> List<Format> {
  var formats = @formats()
  for i, name in alias_names {
    pick = aliases[i] else continue
    if formats.is_empty() or formats.any(format => format.has(name)) { continue }
    formats[pick % formats.size].aliases.push(name)
  }

  formats
}

test "a rescue ends with the best set of groups" (stock: Stock, aliases: Aliases, memory: Memory) {
  _ = check_rescue(stock.with_aliases(aliases), memory)
}

test "a rescue can choose again after an unfaithful text, and again after a refusal" {
  fault = each(Fault.refuses, :garbles, :changes, :is_silent)
  formats = [
    Format.new(latin1, 3, :euro),
    Format.new(utf8, 3, :euro, fault),
    Format.new(utf16, 3, :euro),
  ]
  expect check_rescue(formats, 8) == [utf16]
}

// ## An owner that disconnects partway

// What an owner had done when it disconnected, and the originals that were then on offer.
data Cut { handover: Handover, kept: List<Source> }

fn cut_after(formats: [Format], memory: Size, answers: Size) -> Cut {
  with Shared = clipboard.new(4, memory) {
    handover = hand_over(formats, answers)
    originals = routes_on_offer().filter(route => route.fidelity is :original)
    kept = sources_of(formats).filter(each => originals.any(route => route.offer == each.offer))
    check_offers(formats, kept)
    Cut { handover, kept }
  }
}

// Holds one answer's effect to NOTES.md's rule on when a whole copy gives way.
fn check_losses(formats: [Format], memory: Size, before: Cut, after: Cut) {
  // The server only knows that a text is unfaithful once it has had all of it, which takes no
  // fetch if it's empty.
  known = sources_of(formats).map(each => Source {
    ..each,
    is_faithful: each.is_faithful
      or (each.offer.size > 0 and not after.handover.supplied.has(each.offer.name)),
  })

  arrived = after.handover.supplied[before.handover.supplied.size..]
  had = known.filter(each => arrived.has(each.offer.name) or has_offer(before.kept, each))
  lost = had.filter(each => not has_offer(after.kept, each))
  if lost.is_empty() { return }

  // Another format was being started, and there was no room to keep any one of them beside it.
  fetch = after.handover.unanswered else panic("a copy was dropped with nothing left to fetch")
  next = known.first_where(each => each.offer.name == fetch.name) else panic("not announced")
  expect fetch.offset == 0 and not had.has(next)
  expect lost.all(each => model.size_of(after.kept + [each, next]) > memory)

  // They're the largest that its set leaves out. No set is better than that one, and none that's as
  // good keeps more whole copies.
  candidates = known.filter(each => not after.handover.failed.has(each.offer.name))
  sets = model.sets_that_fit(candidates, memory)
  best = sets.map(set => rank(known, set, had)).max()
  expect sets.any(
    set => rank(known, set, had) == best and set.has(next) and are_largest_left_out(lost, had, set)
  )
}

fn rank(announced: [Source], set: [Source], whole: [Source]) -> ((Int, Bool, Int), Int) {
  (model.merit(announced, set), model.groups_of(set.filter(each => whole.has(each))).size)
}

fn are_largest_left_out(lost: [Source], whole: [Source], set: [Source]) -> Bool {
  left_out = model.groups_of(whole.filter(each => not set.has(each))).sorted_by(offer => offer.size)
  groups = model.groups_of(lost)
  groups.all(offer => left_out.last_items(groups.size).has(offer))
}

fn has_offer(sources: [Source], source: Source) -> Bool {
  sources.any(each => each.offer == source.offer)
}

// Returns the originals that are left by a disconnection at each FETCH, and then by none.
fn check_cuts(formats: [Format], memory: Size) -> List<Text> {
  var cuts: List<Cut> = [cut_after(formats, memory, 0)]
  while cuts[cuts.size - 1].handover.saved is none {
    cuts.push(cut_after(formats, memory, cuts.size))
    check_losses(formats, memory, cuts[cuts.size - 2], cuts[cuts.size - 1])
  }

  cuts.map(cut => cut.kept.map(each => "{each.name}").join(" "))
}

test "a whole copy only gives way when a better set needs its room" (stock: Stock, memory: Memory) {
  _ = check_cuts(stock.formats(), memory)
}

test "a whole group only gives way when a better set needs its room" (
  stock: Stock,
  aliases: Aliases,
  memory: Memory,
) {
  _ = check_cuts(stock.with_aliases(aliases), memory)
}

fn group(name: Str, length: Size, names: Size, fault: Fault? = none) -> Format {
  Format {
    ..Format.new(name, length, :plain, fault),
    aliases: List.filled_by(names - 1, i => "{name}{i}"),
  }
}

test "after a refusal, a whole group doesn't give way to a lighter set that's only as good" {
  formats = [group("a", 3, 2), group("b", 6, 5, :refuses), group("c", 6, 3), group("d", 7, 5)]
  expect check_rescue(formats, 9) == ["a", "c", "c0", "c1", "a0"]
  _ = check_cuts(formats, 9)
}

// Drawn cases seldom have a text that's supplied for its followers, so this tries every memory.
test "texts with aliases are rescued by the same rules, at every memory" {
  wording = each(Wording.plain, :euro)
  formats = [
    Format {
      ..Format.new(utf8, 2, wording, if each(false, true) { :refuses } else { none }),
      aliases: ["p", "q"],
    },
    Format { ..Format.new(latin1, 2, wording), aliases: ["r"] },
    Format.new(utf16, 2, wording),
    group("a", 2, each(2, 4)),
  ]
  for memory in 0..=formats.sum(format => format.contents.size) {
    _ = check_rescue(formats, memory)
    _ = check_cuts(formats, memory)
  }
}

test "a copy that a new plan leaves out stays while there's room, and may be wanted again" {
  formats = [
    Format.new(utf8, 0, :malformed),
    Format.new(utf16, 0, :euro),
    Format.new("a", 2, :plain),
  ]
  expect check_cuts(formats, 4) == ["", utf8, "{utf8} {utf16}"]
}

// Drawn cases seldom tie, so this tries every memory up to one that holds everything.
test "a text that Latin-1 can't hold is rescued by the same rules, at every memory" {
  formats = [
    Format.new(each(utf8, utf16), 2, :euro, if each(false, true) { :refuses } else { none }),
    Format.new(latin1, 2, :euro),
    Format.new(each("a", html), 2, :plain),
    Format.new("b", each(1, 3), :plain),
  ]
  for memory in 0..=formats.sum(format => format.contents.size) {
    _ = check_rescue(formats, memory)
    _ = check_cuts(formats, memory)
  }
}

// ## An owner that others keep busy

type CrowdSize = Int where 0 <= it <= 20
type Habit = waits | cancels | disconnects

// The pastes that other clients begin between two of the owner's answers.
data Burst { pastes: CrowdSize, habit: Habit }

// An owner that answers its fetches in order, and takes a tenth of the time limit over each.
type BusyOwner {
  session: Session,
  formats: List<Format>,
  fetches: Deque<Fetch> = Deque(),
  viewers: List<Session> = [],
  saved: List<Name>? = none,
}

fn BusyOwner.hear(edit self, messages: [Message]) {
  for message in messages {
    if message is :notice(:fetch(fetch)) { @fetches.push_back(fetch) }
    if message is :saved(names) { @saved = copy names }
  }

  // However their pastes have ended, it never has more than eight to answer beside the rescue's.
  expect @fetches.count(fetch => fetch.name == "big") <= 8
}

fn BusyOwner.add_viewers(edit self, burst: Burst) {
  for _ in 0..burst.pastes {
    var viewer = Session.new()
    _ = viewer.ask(:paste("big"))
    @hear(@session.catch_up())
    if burst.habit is :cancels { _ = viewer.ask(:cancel) }
    if burst.habit is not :disconnects { @viewers.push(viewer) }
  }
}

fn BusyOwner.answer_next(edit self) {
  fetch = @fetches.pop_front() else return
  _ = tasks.sleep(fetch_timeout / 10)
  @catch_up()
  if @session.has_left() { return }
  format = @formats.first_where(each => each.name == fetch.name) else panic("not announced")
  body = copy format.contents[fetch.offset..][..fetch.size]
  @hear(@session.ask(:piece(fetch.ticket, body.size, crc.crc32(0, body)), body))
  @catch_up()
}

fn BusyOwner.catch_up(edit self) {
  for edit viewer in @viewers { _ = viewer.catch_up() }

  @hear(@session.catch_up())
}

test "whatever others paste, an owner that keeps answering has its best set saved" (
  before: [Burst; 3],
  during: [Burst; 3],
) {
  formats = [Format.new("a", 1, :plain), Format.new("b", 5, :plain), Format.new("big", 9, :plain)]
  with Shared = clipboard.new(4, 8) {
    var owner = BusyOwner { session: Session.new(), formats }
    _ = owner.session.ask(:announce(announced_as(formats)))
    for burst in before {
      owner.add_viewers(burst)
      owner.answer_next()
    }

    owner.hear(owner.session.ask(:quit))
    for burst in during {
      owner.add_viewers(burst)
      owner.answer_next()
    }

    while owner.saved is none and not owner.fetches.is_empty() { owner.answer_next() }

    expect owner.saved == formats[..2].map(format => format.offer().name)
  }
}

// ## A paste that's resumed

type Stop = refusal | wrong_checksum | wrong_size | silence | cancel | cancel_after_answer

// An owner of one format, and a viewer that's pasting from it.
type Pair { owner: Session, viewer: Session, format: Format }

fn Pair.new(format: Format) -> Pair {
  var owner = Session.new()
  _ = owner.ask(:announce(announced_as([format])))
  Pair { owner, viewer: Session.new(), format }
}

// The owner has to have been sent just one fetch, and for this offset.
fn Pair.fetch_at(edit self, offset: Size) -> Fetch {
  heard = @owner.catch_up()
  [:notice(:fetch(fetch))] = heard else panic("expected one fetch")
  expect fetch.offset == offset
  fetch
}

fn Pair.supply(edit self, fetch: Fetch) {
  body = copy @format.contents[fetch.offset..][..fetch.size]
  expect @owner.ask(:piece(fetch.ticket, body.size, crc.crc32(0, body)), body).is_empty()
}

// However the paste stops, the owner supplies the piece too late.
fn Pair.stop_and_resume(edit self, fetch: Fetch, stop: Stop) -> List<Message> {
  match stop {
    :refusal => _ = @owner.ask(:refuse(fetch.ticket))
    :wrong_checksum => _ = @owner.ask(:piece(fetch.ticket, 0, 1))
    :wrong_size => @supply(Fetch { ..fetch, size: fetch.size - 1 })
    :silence => {
      _ = tasks.sleep(fetch_timeout)
      expect @owner.catch_up().is_empty()
    }
    :cancel => {}
    :cancel_after_answer => @supply(fetch)
  }

  heard = if stop is :cancel | :cancel_after_answer {
    @viewer.ask(:cancel)
  } else {
    @viewer.catch_up()
  }

  expect heard is [:failed(_)]
  @supply(fetch)
  @viewer.ask(:resume)
}

// Returns all that follows the BEGINs of a paste that stops in these ways before each piece.
fn paste_with_stops(format: Format, name: Str, piece_size: Size, stops: [Stop]) -> List<Message> {
  with Shared = clipboard.new(piece_size, 0) {
    var pair = Pair.new(format), heard = List<Message>()
    beginning = pair.viewer.ask(:paste(name))
    expect beginning is [:begin(_, _)]
    for offset in 0..format.contents.size by piece_size {
      for stop in stops {
        expect pair.stop_and_resume(pair.fetch_at(offset), stop) == beginning
      }

      pair.supply(pair.fetch_at(offset))
      heard += pair.viewer.catch_up()
    }

    heard
  }
}

test "wherever and however often a paste stops, it has the DATA and END of one that doesn't" {
  from = each(utf8, utf16, latin1, html)
  text = "<tr><td a='>'>é<!--x--><td>&euro; €</tr>&lt"
  face: List<u8> = if from == utf16 { [0x3d, 0xd8, 0x00, 0xde] } else { copy "😀".bytes }
  format = Format { name: from, contents: face + encoded(from, text) }
  to = each(utf8, utf16, latin1)
  piece_size = each(1, 3)

  unstopped = paste_with_stops(format, to, piece_size, [])
  expect unstopped.last() is some(:end(_, _))
  expect paste_with_stops(format, to, piece_size, Stop.all) == unstopped
}

test "a paste that was canceled after its last piece ends without its selection" {
  with Shared = clipboard.new(4, 0) {
    var pair = Pair.new(Format { name: html, contents: copy "a&lt".bytes }), heard = List<Message>()
    beginning = pair.viewer.ask(:paste(utf8))
    pair.supply(pair.fetch_at(0))
    _ = pair.viewer.advance(edit heard)
    expect heard is [:data(first)] and first.value == "a"
    expect pair.viewer.ask(:cancel) == [:failed(:canceled)]
    expect pair.owner.ask(:announce([])) == [:copied(2), :notice(:release(1))]

    // The converter still held the end of the text.
    rest = paste_with_stops(pair.format, utf8, 4, [])[1..]
    expect rest is [:data(_), :end(_, _)] and pair.viewer.ask(:resume) == beginning + rest
  }
}
