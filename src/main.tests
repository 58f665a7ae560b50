// These tests run the real main on a simulated network and clock.
import net
import tasks
import server/scenarios { checkpoint, close, send_sigterm, wait, write_bytes }
import ./scenes/helpers {
  announce, chunk, crowded_copy, end, latin1, long_name, offer, paste_first_piece, paste_saved,
  paste_whole, piece, receive, send, serve, size_and_checksum, utf16, utf8, with_server,
}

// ## Connections and copying

test "the latest selection is on offer until its owner disconnects" with scenarios {
  with_server(() => {
    expect send("viewer", "FORMATS\n") == "FORMATS 0\n"
    expect send("first", "COPY a 1 0\n") == "COPIED 1\n"
    expect send("second", "COPY b 1 0 c 2 0\n") == "COPIED 2\n"
    close("first")
    wait(10m)
    expect send("viewer", "FORMATS\n") == "FORMATS 2 b original c original\n"

    close("second")
    wait(1s)
    expect send("viewer", "FORMATS\n") == "FORMATS 2\n"
  })
}

test "clients that copy at once each get their own selection" with scenarios {
  with_server(() => {
    replies = simulate(only: [], () => tasks.map_index(3, i => send("app-{i}", "COPY a 1 0\n")))
    expect replies.map(reply => reply.lines()[0]).sorted() == ["COPIED 1", "COPIED 2", "COPIED 3"]
  })
}

test "a bad line closes the connection" with scenarios {
  with_server(() => {
    reply = write_bytes(
      "app",
      each("CUT", "COPY a", "x".repeat(40_000).bytes, "x".repeat(70_000).bytes) + "\nFORMATS\n",
      1s,
    )
    expect reply.bytes() == "ERROR bad-request\n"
    expect reply.is_closed()
  })
}

test "a client has 30 seconds to finish a message, however it trickles in" with scenarios {
  with_server(() => {
    _ = send("app", "COPY a 1 0\n")
    _ = send("app", each("FORM", "PIECE 1 4 0\n"))
    wait(20s)
    _ = send("app", "A")
    wait(5s)
    expect send("viewer", "FORMATS\n") == "FORMATS 1 a original\n"
    wait(5s)
    expect send("viewer", "FORMATS\n") == "FORMATS 1\n"
  })
}

test "a client that reads nothing for 60 seconds is disconnected" with scenarios {
  with_server(() => {
    offers = List.filled_by(128, i => "{long_name(i)} 1 0").join(" ")
    _ = send("app", "COPY {offers}\n")
    _ = write_bytes("app", "FORMATS\n".repeat(10), 0s)
    wait(55s)
    expect send("viewer", "FORMATS\n").contains("original")
    wait(10s)
    expect send("viewer", "FORMATS\n") == "FORMATS 1\n"
  })
}

test "there's room for 1,024 clients, and one more when any of them leaves" with scenarios {
  with_server(() => {
    for i in 0..1024 { expect send("client-{i}", "FORMATS\n") == "FORMATS 0\n" }

    expect send("extra", "FORMATS\n") == "ERROR full\n"
    close("client-0")
    wait(1s)
    expect send("next", "FORMATS\n") == "FORMATS 0\n"
  })
}

test "a shutdown doesn't wait for an idle owner" with scenarios {
  with_server(() => {
    expect send("app", "COPY a 1 0\n") == "COPIED 1\n"
    since = checkpoint()
    send_sigterm()
    expect since.exit_codes() == [0]
    expect checkpoint().at - since.at < 1000
  })
}

// ## Pasting

test "a paste is fetched a piece at a time" with scenarios {
  with_server(() => {
    paste_first_piece()
    expect send("viewer", "PASTE a\n") == "ERROR busy\n"
    expect send("app", piece(2, "ef")) == ""
    expect receive("viewer") == chunk("ef") + end("abcdef")
    expect send("viewer", "PASTE b\n") == "FAILED unavailable\n"
  })
}

test "a paste isn't cached, and only its own format is fetched" with scenarios {
  with_server(() => {
    announce("app", [("a", "abc"), ("b", "xyz")])
    for ticket in 1..=2 {
      _ = send("viewer", "FORMATS\n")
      expect receive("app") == ""
      _ = send("viewer", "PASTE b\n")
      expect receive("app") == "FETCH {ticket} 1 b 0 3\n"
      expect send("app", piece(ticket, "xyz")) == ""
      expect receive("viewer") == chunk("xyz") + end("xyz")
    }
  })
}

test "an owner can paste its own selection" with scenarios {
  with_server(() => {
    _ = send("app", "COPY {offer("a", "abc")} {offer("empty", "")}\n")
    expect send("app", "PASTE A\n") == "BEGIN 1 a original\nFETCH 1 1 a 0 3\n"
    expect send("app", piece(1, "abc")) == chunk("abc") + end("abc")
    expect send("app", "PASTE empty\n") == "BEGIN 1 empty original\nEND 0 00000000\n"
  })
}

test "a paste keeps its selection when something new is copied" with scenarios {
  with_server(() => {
    paste_first_piece()
    expect send(each("app", "other"), "COPY {offer("a", "uvwxyz")}\n") == "COPIED 2\n"
    _ = send("app", piece(2, "ef"))
    expect receive("viewer") == chunk("ef") + end("abcdef")
  })
}

test "a paste fails plainly if its owner's answer is no good" with scenarios {
  with_server(() => {
    paste_first_piece()
    (answer, outcome) = each(
      (copy "REFUSE 2\n".bytes, "FAILED refused\n"),
      (copy "PIECE 2 2 0\nef".bytes, "FAILED corrupt\n"),
      (piece(2, "e"), "FAILED corrupt\n"),
      (piece(2, "efg"), "FAILED corrupt\n"),
      (piece(2, "yz"), chunk("yz") + "FAILED changed\n"),
    )
    _ = send("app", answer)
    expect receive("viewer") == outcome
  })
}

test "a paste fails plainly if its owner disconnects" with scenarios {
  with_server(() => {
    paste_first_piece()
    _ = send("app", each("", "PIECE 2 2 0\ne"))
    close("app")
    expect receive("viewer") == "FAILED gone\n"
  })
}

test "only the owner can answer a ticket, and only once" with scenarios {
  with_server(() => {
    paste_first_piece()
    _ = send("stranger", piece(2, "yz"))
    _ = send("app", piece(1, "yz"))
    expect receive("viewer") == ""
    _ = send("app", piece(2, "ef"))
    expect receive("viewer") == chunk("ef") + end("abcdef")
  })
}

// ## Releasing and canceling

test "a replaced selection is released at once if nobody is pasting it" with scenarios {
  with_server(() => {
    _ = send("app", "COPY a 1 0\n")
    expect send("app", "COPY b 1 0\n") == "COPIED 2\nRELEASE 1\n"
    _ = send("other", "COPY\n")
    expect receive("app") == "RELEASE 2\n"
  })
}

test "a replaced selection is released when its last paste ends" with scenarios {
  with_server(() => {
    paste_first_piece()
    _ = send("other", "COPY b 1 0\n")
    expect receive("app") == ""

    var heard = ""
    match each(0..3) {
      0 => heard = send("app", piece(2, "ef"))
      1 => expect send("viewer", "CANCEL\n") == "FAILED canceled\n"
      else => close("viewer")
    }

    expect heard + receive("app") == "RELEASE 1\n"
  })
}

test "a canceled paste's late piece doesn't reach the next paste" with scenarios {
  with_server(() => {
    paste_first_piece()
    expect send("viewer", "CANCEL\nCANCEL\nPASTE a\n") == "FAILED canceled\nBEGIN 1 a original\n"
    expect send("app", piece(2, "ef")) == "FETCH 3 1 a 0 4\n"
    expect receive("viewer") == ""
  })
}

// ## Slow owners

test "a paste fails plainly after 30 seconds without its piece, whatever else is said"
    with scenarios {
  with_server(() => {
    paste_first_piece()
    wait(25s)
    expect send("viewer", "FORMATS\n") == "FORMATS 1 a original\n"
    wait(5s)
    expect receive("viewer") == "FAILED timeout\n"
  })
}

test "an owner is asked for eight pieces at a time, in the order they were wanted" with scenarios {
  with_server(() => {
    _ = send("app", "COPY {offer("a", "abcdef")}\n")
    for i in 1..=10 { _ = send("viewer-{i}", "PASTE a\n") }

    expect receive("app") == List.filled_by(8, i => "FETCH {i + 1} 1 a 0 4\n").join("")
    expect send("app", piece(1, "abcd")) == "FETCH 9 1 a 0 4\n"
    _ = send("viewer-2", "CANCEL\n")
    expect receive("app") == ""
    _ = send("stranger", "REFUSE 2\n")
    expect receive("app") == ""
    expect send("app", piece(2, "abcd")) == "FETCH 10 1 a 0 4\n"
    expect send("app", "REFUSE 3\n") == "FETCH 11 1 a 4 2\n"
  })
}

test "canceled pastes don't pile up fetches for their owner" with scenarios {
  with_server(() => {
    announce("app", [("a", "abc")])
    for _ in 0..10 {
      _ = send("viewer", "PASTE a\n")
      _ = send("viewer", "CANCEL\n")
    }

    expect receive("app").lines().size == 8
  })
}

test "a fetch that's never answered gives up its turn after 30 seconds" with scenarios {
  with_server(() => {
    announce("app", [("a", "abc")])
    for _ in 0..8 {
      _ = send("viewer", "PASTE a\n")
      _ = send("viewer", "CANCEL\n")
    }

    expect receive("app").lines().size == 8
    wait(20s)
    _ = send("viewer", "PASTE a\n")
    wait(5s)
    expect receive("app") == ""
    wait(5s)
    expect receive("app") == "FETCH 9 1 a 0 3\n"
  })
}

test "a shutdown tells a paste that it's over" with scenarios {
  with_server(() => {
    paste_first_piece()
    send_sigterm()
    expect receive("viewer") == "ERROR stopping\n"
  })
}

// ## A server that's late

// The test's own connections carry on meanwhile.
fn pause_server(time: Duration) { scenarios.main_host().pause(time) }

// Unlike a named connection, this one can write without reading.
type Socket { conn: net.Conn }

fn Socket.new() -> Socket { Socket { conn: net.connect("127.0.0.1", scenarios.port) } }

fn Socket.post(self, text: [u8]) {
  expect tasks.idle_write_timeout(60s, () => Net.write(@conn, text)) is :sent
}

// Reads until the server has been quiet for 200 ms.
fn Socket.receive(self) -> Text {
  var heard = List<u8>()
  while tasks.limit_waits(200ms, () => Net.read(@conn, edit heard, 1 << 16)) is :ok(_) {}

  heard.utf8_lossy()
}

fn Socket.send(self, text: [u8]) -> Text {
  @post(text)
  @receive()
}

test "pieces that arrive while the server is paused still count" with scenarios {
  with_server(piece_size: 100, () => {
    expect send("app", "COPY a 5 3610a686\n") == "COPIED 1\n"
    expect send("viewer", "PASTE a\n") == "BEGIN 1 a original\n"
    expect send("app", "QUIT\n") == "FETCH 1 1 a 0 5\nFETCH 2 1 a 0 5\n"
    pause_server(33s)
    expect send("app", piece(1, "hello") + piece(2, "hello")) == ""
    wait(33s)
    expect receive("app") == "SAVED a\nBYE\n"
    expect receive("viewer") == chunk("hello") + end("hello")
    expect send("viewer", "FORMATS\n") == "FORMATS 1 a original\n"
  })
}

test "a piece counts even if its owner is slow to read a paste of its own" with scenarios {
  with_server(piece_size: 100_000, memory: 300_000, () => {
    app = Socket.new()
    expect app.send("COPY a 5 3610a686\n") == "COPIED 1\n"
    expect send("viewer", "PASTE a\n") == "BEGIN 1 a original\n"
    expect app.receive() == "FETCH 1 1 a 0 5\n"
    big = "e".repeat(300_000)
    announce("other", [("big", big)], selection: 2)
    expect serve("other", "QUIT\n", [("big", big)]) == "SAVED big\nBYE\n"

    app.post("PASTE big\n")
    wait(1s)
    app.post(piece(1, "hello"))
    wait(35s)
    expect app.receive().contains(end(big))
    expect receive("viewer") == chunk("hello") + end("hello")
  })
}

// These count from the FETCH.
type EarlySecond = Int where 0 <= it <= 28
type Second = Int where 0 <= it <= 50

// What keeps the server from an owner's answer.
data Obstacles {
  pause: (EarlySecond, Second)?,
  is_owner_unread: Bool,  // The owner asks for more than its connection holds, and doesn't read it.
  chatter: [u8; 3],       // what the owner says first
}

const chatter: List<Text> = ["", "FORMATS\n", "CANCEL\n", "REFUSE 99\n", "PIECE 99 2 0\n\n\n"]

fn new_owner() -> Socket {
  app = Socket.new()
  expect app.send(crowded_copy()) == "COPIED 1\n"
  app
}

// Plays out the 30 seconds after a FETCH, and any pause, with 3 seconds to spare.
fn Obstacles.play(self, app: Socket, answer_at: EarlySecond?) {
  if @is_owner_unread { app.post("FORMATS\n".repeat(5)) }
  (pause_start, pause_end) = @pause else (0, 0)
  for second in 0..max(31, pause_end + 3) {
    if second == pause_start and pause_end > second {
      pause_server(Duration.from_seconds(pause_end - second))
    }

    if second == (answer_at else 0) {
      app.post(@chatter.map(pick => copy chatter[Int(pick) % chatter.size]).join(""))
    }

    if second == answer_at { app.post(piece(1, "abc")) }
    wait(1s)
  }
}

test "whatever holds the server up, a paste times out exactly if its piece wasn't sent in time" (
  obstacles: Obstacles,
  answer_at: EarlySecond?,
) with scenarios {
  with_server(() => {
    app = new_owner()
    expect send("viewer", "PASTE a\n") == "BEGIN 1 a original\n"
    expect app.receive() == "FETCH 1 1 a 0 3\n"
    obstacles.play(app, answer_at)
    expect receive("viewer")
      == if answer_at is none { "FAILED timeout\n" } else { chunk("abc") + end("abc") }
  })
}

test "whatever holds the server up, a rescue saves exactly what was sent in time" (
  obstacles: Obstacles,
  answer_at: EarlySecond?,
) with scenarios {
  with_server(() => {
    app = new_owner()
    expect app.send("QUIT\n") == "FETCH 1 1 a 0 3\n"
    obstacles.play(app, answer_at)
    heard = if answer_at is none and obstacles.is_owner_unread {
      app.send(piece(1, "abc"))
    } else {
      app.receive()
    }

    expect heard.lines().filter(line => not line.starts_with("FORMATS"))
      == [if answer_at is none { "SAVED" } else { "SAVED a" }, "BYE"]
  })
}

test "a pause costs nothing to pieces that couldn't be sent until it was over" with scenarios {
  // The connection holds less than one piece, and some of the pastes are waiting for a turn.
  contents = "e".repeat(100_000)
  with_server(piece_size: contents.size, () => {
    app = Socket.new()
    _ = app.send("COPY {offer("a", contents)}\n")
    for i in 1..=10 { _ = send("viewer-{i}", "PASTE a\n") }

    pause_server(33s)
    for ticket in 1..=10 {
      app.post(piece(ticket, contents))
      wait(1s)
    }

    for i in 1..=10 { expect receive("viewer-{i}").ends_with(end(contents)) }
  })
}

test "a rescue's 30 seconds don't start until its FETCH could be written" with scenarios {
  with_server(() => {
    app = new_owner()
    app.post("FORMATS\nQUIT\nFORMATS\n")
    wait(45s)
    expect app.receive().ends_with("FETCH 1 1 a 0 3\n")
    wait(25s)
    expect app.send(piece(1, "abc")) == "SAVED a\nBYE\n"
  })
}

test "an answer that arrives while BYE is being written is dropped" with scenarios {
  with_server(() => {
    app = new_owner()
    expect app.send("QUIT\n") == "FETCH 1 1 a 0 3\n"
    app.post(concat(["FORMATS\n", piece(1, "abc"), "FORMATS\nREFUSE 99\n"]))
    wait(1s)
    expect app.receive().ends_with("BYE\n")
  })
}

test "a piece that's still trickling in after 30 seconds is late" with scenarios {
  with_server(() => {
    app = new_owner()
    _ = send("viewer", "PASTE a\n")
    if each(false, true) { app.post("FORMATS\n".repeat(5)) }
    wait(10s)
    for byte in piece(1, "abc") {
      app.post([byte])
      wait(1.1s)
    }

    expect receive("viewer") == "FAILED timeout\n"
  })
}

// ## Conversions

test "a derived format is converted as its source arrives" with scenarios {
  with_server(() => {
    _ = send("app", "COPY {offer("text/html", "<b>a&lt;b")}\n")
    expect send("viewer", "FORMATS\n")
      == "FORMATS 1 text/html original {utf8} lossy {utf16} lossy {latin1} lossy\n"
    expect send("viewer", "PASTE {utf8}\n") == "BEGIN 1 {utf8} lossy\n"
    expect receive("app") == "FETCH 1 1 text/html 0 4\n"
    for i, part in ["<b>a", "&lt;", "b"] { _ = send("app", piece(i + 1, part)) }

    expect receive("viewer") == chunk("a") + chunk("<") + chunk("b") + end("a<b")
  })
}

test "an original is used however it's spelled, and a failed one isn't replaced" with scenarios {
  with_server(() => {
    _ = send("app", "COPY {offer("text/html", "a")} {offer("text/plain;charset=UTF-8", "*a*")}\n")
    expect send("viewer", "PASTE {utf8}\n") == "BEGIN 1 {utf8} original\n"
    expect receive("app") == "FETCH 1 1 {utf8} 0 3\n"
    expect send("app", "REFUSE 1\n") == ""
    expect receive("viewer") == "FAILED refused\n"
  })
}

test "a lossless paste fails rather than lose anything" with scenarios {
  with_server(() => {
    _ = send("app", "COPY {offer(utf16, "a\0b")}\n")
    expect send("viewer", "PASTE {utf8}\n") == "BEGIN 1 {utf8} lossless\n"
    _ = send("app", piece(1, "a\0b"))
    expect receive("viewer") == chunk("a") + "FAILED malformed\n"
  })
}

// ## Quitting

test "the most formats that fit outlive their owner, and no others are offered" with scenarios {
  with_server(() => {
    formats = [("big", "0123456789"), ("a", "abcdef"), ("b", "xyz"), ("empty", "")]
    announce("app", formats)
    expect serve("app", "QUIT\n", formats) == "SAVED a b empty\nBYE\n"
    expect send("viewer", "FORMATS\n") == "FORMATS 1 a original b original empty original\n"
    expect send("viewer", "PASTE a\n")
      == "BEGIN 1 a original\n" + chunk("abcd") + chunk("ef") + end("abcdef")
    expect send("viewer", "PASTE big\n") == "FAILED unavailable\n"
  })
}

test "a format that isn't handed over gives its room to another" with scenarios {
  with_server(() => {
    announce("app", [("a", "abcdef"), ("b", "0123456")])
    supplied = [(each("a", "not a"), "ABCDEF"), ("b", "0123456")]
    expect serve("app", "QUIT\n", supplied) == "SAVED b\nBYE\n"
  })
}

test "a format whose piece is 30 seconds late gives its room to another" with scenarios {
  with_server(() => {
    announce("app", [("a", "abcdef"), ("b", "0123456")])
    expect send("app", "QUIT\n") == "FETCH 1 1 a 0 4\n"
    wait(25s)
    expect receive("app") == ""
    wait(5s)
    expect receive("app") == "FETCH 2 1 b 0 4\n"
    expect send("app", piece(1, "abcd")) == ""
    expect serve("app", piece(2, "0123"), [("b", "0123456")]) == "SAVED b\nBYE\n"
  })
}

test "a rescue doesn't wait in line behind pastes" with scenarios {
  with_server(() => {
    announce("app", [("a", "abc"), ("big", "0123456789a")])
    for i in 1..=10 { _ = send("viewer-{i}", "PASTE big\n") }

    expect receive("app").lines().size == 8
    expect send("app", "QUIT\n") == "FETCH 11 1 a 0 3\n"
    expect send("app", piece(11, "abc")) == "SAVED a\n"
  })
}

test "Latin-1 stands in for UTF-8 only if it gives the same text" with scenarios {
  with_server(() => {
    (text, saved) = each(("cost 5?", latin1), ("cost 5€", utf8))
    formats = [(latin1, "cost 5?"), (utf8, text)]
    announce("app", formats)
    expect serve("app", "QUIT\n", formats) == "SAVED {saved}\nBYE\n"
    expect send("viewer", "PASTE {utf8}\n").ends_with(end(text))
  })
}

test "a stand-in for an original that didn't fit is labeled lossy" with scenarios {
  with_server(() => {
    formats = [(latin1, "????"), (utf8, "€€€€")]
    announce("app", formats)
    expect serve("app", "QUIT\n", formats) == "SAVED {latin1}\nBYE\n"
    expect send("viewer", "FORMATS\n") == "FORMATS 1 {latin1} original {utf8} lossy {utf16} lossy\n"
  })
}

test "an owner that dies while it quits leaves only the formats that are whole" with scenarios {
  with_server(() => {
    announce("app", [("a", "abcdef"), ("b", "xyz")])
    expect send("app", "QUIT\n") == "FETCH 1 1 b 0 3\n"
    expect send("app", "QUIT\nCOPY\nPASTE a\n") == "ERROR busy\n".repeat(3)
    expect send("app", piece(1, "xyz")) == "FETCH 2 1 a 0 4\n"
    expect send("app", piece(2, "abcd")) == "FETCH 3 1 a 4 2\n"
    close("app")
    wait(1s)
    expect send("viewer", "FORMATS\n") == "FORMATS 1 b original\n"
  })
}

// Each of these preserves three formats until it's found to differ from the other, and then two.
const marked_utf16: [u8] = [0xff, 0xfe, 'a', 0, 'b', 0, 'c', 0, 'd', 0]

test "a whole copy gives way to a better set, and not to one that's only as good" with scenarios {
  with_server(() => {
    _ = send("app", "COPY {offer(utf8, "abcd")} {offer(utf16, marked_utf16)}\n")
    expect send("app", "QUIT\n") == "FETCH 1 1 {utf8} 0 4\n"
    expect send("app", piece(1, "abcd")) == "FETCH 2 1 {utf16} 0 4\n"
    if each(true, false) {
      close("app")
      wait(1s)
      expect send("viewer", "FORMATS\n") == "FORMATS 1\n"
      return
    }

    var heard = ""
    for i, part in marked_utf16.chunks(4) { heard = send("app", piece(i + 2, part)) }

    expect heard == "SAVED {utf16}\nBYE\n"
  })
}

test "a paste that's under way carries on from the saved copy" with scenarios {
  with_server(() => {
    paste_first_piece()
    expect serve("app", "QUIT\n", [("a", "abcdef")]) == "SAVED a\nBYE\n"
    expect receive("viewer") == chunk("ef") + end("abcdef")
  })
}

test "an owner is kept until a paste that's too big to save has finished" with scenarios {
  with_server(() => {
    formats = [("big", "0123456789a")]
    announce("app", formats)
    _ = send("viewer", "PASTE big\n")
    expect send("app", "QUIT\n") == "FETCH 1 1 big 0 4\nSAVED\n"
    expect serve("app", piece(1, "0123"), formats) == "BYE\n"
    expect receive("viewer").ends_with(end("0123456789a"))
    expect send("viewer", "FORMATS\n") == "FORMATS 1\n"
  })
}

test "a new copy ends the rescue of the old one" with scenarios {
  with_server(() => {
    announce("app", [("a", "abcdef")])
    _ = send("app", "QUIT\n")
    announce("other", [("b", "0123456789")], selection: 2)
    expect receive("app") == "SAVED\nRELEASE 1\nBYE\n"
    expect serve("other", "QUIT\n", [("b", "0123456789")]) == "SAVED b\nBYE\n"
  })
}

test "a client that owns nothing quits at once, which cancels its paste" with scenarios {
  with_server(() => {
    paste_first_piece()
    reply = write_bytes("viewer", "QUIT\n", 1s)
    expect reply.bytes() == "FAILED canceled\nSAVED\nBYE\n" and reply.is_closed()
  })
}

// ## The exact text

test "the owner's UTF-8 is saved in place of more originals that preserve no more" with scenarios {
  with_server(memory: 5, () => {
    formats = [(utf8, "5 €"), (latin1, "5 ?"), ("image/png", "xy")]
    announce("app", formats)
    expect serve("app", "QUIT\n", formats) == "SAVED {utf8}\nBYE\n"
    expect send("viewer", "FORMATS\n")
      == "FORMATS 1 {utf8} original {utf16} lossless {latin1} lossy\n"
    expect paste_saved(utf8) == ("original", "5 €")
  })
}

test "the owner's UTF-16 is saved in place of more originals that preserve no more" with scenarios {
  with_server(memory: 12, () => {
    greeting = "\u{1f}\u{4}\u{40}\u{4}\u{38}\u{4}\u{32}\u{4}\u{35}\u{4}\u{42}\u{4}"
    formats = [(utf16, greeting), (latin1, "??????"), ("image/png", "xy")]
    announce("app", formats)
    expect serve("app", "QUIT\n", formats) == "SAVED {utf16}\nBYE\n"
    expect paste_saved(utf8) == ("lossless", "Привет")
  })
}

test "a set that preserves more formats is saved, even if the text is then lossy" with scenarios {
  with_server(memory: 5, () => {
    formats = [(utf8, "5 €"), (latin1, "5 ?"), ("a/x", "x"), ("a/y", "y")]
    announce("app", formats)
    expect serve("app", "QUIT\n", formats) == "SAVED {latin1} a/x a/y\nBYE\n"
    expect paste_saved(utf8) == ("lossy", "5 ?")
  })
}

test "copies that gave way to the exact text are saved after all if it's refused" with scenarios {
  with_server(memory: 5, () => {
    formats = [(utf8, "5 €"), (latin1, "5 ?"), ("image/png", "xy")]
    announce("app", formats)
    expect serve("app", "QUIT\n", formats[1..]) == "SAVED {latin1} image/png\nBYE\n"
    expect paste_saved(latin1) == ("original", "5 ?")
    expect paste_saved("image/png") == ("original", "xy")
  })
}

// ## Aliases

test "an alias is an original like any other, and its group is fetched once" with scenarios {
  with_server(piece_size: 100, memory: 5, () => {
    expect send("app", "COPY {utf8} 5 3610a686 text/plain = {utf8} UTF8_STRING = TEXT/PLAIN\n")
      == "COPIED 1\n"
    formats = "FORMATS 1 {utf8} original text/plain original utf8_string original "
      + "{utf16} lossless {latin1} lossy\n"
    expect send("viewer", "FORMATS\n") == formats
    expect send("viewer", "PASTE UTF8_STRING\n") == "BEGIN 1 utf8_string original\n"
    expect receive("app") == "FETCH 1 1 {utf8} 0 5\n"
    expect send("app", piece(1, "hello")) == ""
    expect receive("viewer") == chunk("hello") + end("hello")

    expect send("app", "QUIT\n") == "FETCH 2 1 {utf8} 0 5\n"
    expect send("app", piece(2, "hello")) == "SAVED {utf8} text/plain utf8_string\nBYE\n"
    expect send("viewer", "FORMATS\n") == formats
    for name in [utf8, "text/plain", "utf8_string"] {
      expect paste_saved(name) == ("original", "hello")
    }
  })
}

test "a group's names are saved or fail together, and each counts" with scenarios {
  pictures = "image/bmp image/x-bmp image/x-ms-bmp"
  (memory, supplied, saved) = each((6, 3, pictures), (7, 3, "a/x " + pictures), (7, 2, "a/x a/y"))
  with_server(memory: memory, () => {
    formats = [("a/x", "x"), ("a/y", "yy"), ("image/bmp", "pixels")]
    announce("app", formats, "image/x-bmp = image/bmp image/x-ms-bmp = image/bmp")
    expect serve("app", "QUIT\n", formats[..supplied]) == "SAVED {saved}\nBYE\n"
    for name in pictures.words() {
      if supplied == 3 {
        expect paste_saved(name) == ("original", "pixels")
      } else {
        expect send("viewer", "PASTE {name}\n") == "FAILED unavailable\n"
      }
    }
  })
}

test "two groups beat the one with the most names for its size" with scenarios {
  with_server(piece_size: 100, memory: 10, () => {
    formats = [("a", "aaaaaa"), ("b", "bbbbb"), ("c", "ccccc")]
    announce("app", formats, "a1 = a a2 = a a3 = a c1 = c b1 = b c2 = c b2 = b")
    expect send("app", "QUIT\n") == "FETCH 1 1 b 0 5\n"
    expect send("app", piece(1, "bbbbb")) == "FETCH 2 1 c 0 5\n"
    expect send("app", piece(2, "ccccc")) == "SAVED b c c1 b1 c2 b2\nBYE\n"
  })
}

// 漢字 in UTF-16LE.
const kanji_utf16 = "\"oW["

test "an alias that's named as a text format is converted" with scenarios {
  with_server(piece_size: 100, memory: 6, () => {
    formats = [("utf8_string", "漢字")]
    announce("app", formats, "{utf8} = utf8_string")
    expect send("viewer", "PASTE {utf16}\n") == "BEGIN 1 {utf16} lossless\n"
    expect receive("app") == "FETCH 1 1 utf8_string 0 6\n"
    expect send("app", piece(1, "漢字")) == ""
    expect receive("viewer") == chunk(kanji_utf16) + end(kanji_utf16)
    expect serve("app", "QUIT\n", formats) == "SAVED utf8_string {utf8}\nBYE\n"
    expect paste_saved(utf16) == ("lossless", kanji_utf16)
  })
}

test "a conversion supplies the other names of a text that wasn't saved" with scenarios {
  with_server(memory: 4, () => {
    formats = [("utf8_string", "漢字"), (utf16, kanji_utf16)]
    copied = "{offer("utf8_string", "漢字")} {utf8} = utf8_string {offer(utf16, kanji_utf16)}"
    expect send("app", "COPY {copied}\n") == "COPIED 1\n"
    expect serve("app", "QUIT\n", formats) == "SAVED {utf16}\nBYE\n"
    expect send("viewer", "FORMATS\n")
      == "FORMATS 1 {utf16} original {utf8} lossless {latin1} lossy utf8_string lossless\n"
    expect paste_saved("utf8_string") == ("lossless", "漢字")
  })
}

test "the exact text wins a tie with Latin-1 and its alias, which is then lossy" with scenarios {
  with_server(piece_size: 100, memory: 5, () => {
    formats = [(utf8, "5 €"), (latin1, "5 ?")]
    announce("app", formats, "STRING = {latin1}")
    expect serve("app", "QUIT\n", formats) == "SAVED {utf8}\nBYE\n"
    expect send("viewer", "PASTE STRING\n") == "BEGIN 1 string lossy\n" + chunk("5 ?") + end("5 ?")
  })
}

test "formats that only share a size and a crc stay separate" with scenarios {
  with_server(piece_size: 100, memory: 8, () => {
    formats = [("a", "plumless"), ("b", "buckeroo")]
    expect send("app", "COPY a 8 4ddb0c25 b 8 4ddb0c25\n") == "COPIED 1\n"
    for i, (name, contents) in formats {
      expect send("viewer", "PASTE {name}\n") == "BEGIN 1 {name} original\n"
      expect receive("app") == "FETCH {i + 1} 1 {name} 0 8\n"
      _ = send("app", piece(i + 1, contents))
      expect receive("viewer") == chunk(contents) + end(contents)
    }

    expect serve("app", "QUIT\n", formats) == "SAVED a\nBYE\n"
    expect paste_saved("a") == ("original", "plumless")
    expect send("viewer", "PASTE b\n") == "FAILED unavailable\n"
  })
}

// Each is an alias of the one before.
fn long_aliases(count: Size) -> Text {
  List.filled_by(count, i => "{long_name(i + 1)} = {long_name(i)}").join(" ")
}

test "a COPY with a bad alias leaves the clipboard as it was" with scenarios {
  with_server(() => {
    announce("viewer", [("x", "x")])
    formats = each(
      "b = a a 5 3610a686",
      "a = a",
      "a 5 3610a686 b =",
      "a 5 3610a686 A = a",
      "{long_name(0)} 5 3610a686 {long_aliases(128)}",
    )
    expect send("app", "COPY {formats}\n") == "ERROR bad-request\n"
    expect send("viewer", "FORMATS\n") == "FORMATS 1 x original\n"
  })
}

test "a format may have 127 aliases with the longest names" with scenarios {
  with_server(() => {
    first = long_name(0)
    announce("app", [(first, "hello")], long_aliases(127))
    names = List.filled_by(128, i => long_name(i)).join(" ")
    expect serve("app", "QUIT\n", [(first, "hello")]) == "SAVED {names}\nBYE\n"
  })
}

test "a paste of an alias keeps a quitting owner, unless its group is saved" with scenarios {
  is_saved = each(false, true)
  with_server(piece_size: 100, memory: if is_saved { 3 } else { 2 }, () => {
    announce("app", [("a", "abc")], "b = a")
    expect send("viewer", "PASTE b\n") == "BEGIN 1 b original\n"
    expect receive("app") == "FETCH 1 1 a 0 3\n"
    if is_saved {
      expect serve("app", "QUIT\n", [("a", "abc")]) == "SAVED a b\nBYE\n"
    } else {
      expect send("app", "QUIT\n") == "SAVED\n"
      expect send("app", piece(1, "abc")) == "BYE\n"
    }

    expect receive("viewer") == chunk("abc") + end("abc")
  })
}

// ## Tables

test "a table that's pasted as text keeps its rows and columns" with scenarios {
  (source, text) = each(
    ("<tr><td>a</td><td></td><td>c</td></tr>", "a\t\tc"),
    ("<tr><td><p>a</p></td><td><p>b</p></td></tr>", "a\tb"),
    (
      "<table><tr><td>a</td><td></td><td>c</td></tr><tr><td></td><td>b</td><td></td></tr></table>",
      "a\t\tc\n\tb\t",
    ),
    (
      "<p>x</p><table><tr><th></th><th>Q1</th></tr><tr><td></td><td></td></tr>"
        + "<tr><td>North<td>5</table><p>y</p>",
      "x\n\tQ1\n\t\nNorth\t5\ny",
    ),
    (
      "<table><tr> <td> <p>a</p> </td> <td><br></td> <td><p>b</p><br><p>c</p></td> </tr></table>",
      "a\t\tb\nc",
    ),
    (
      "<table><tr><td>a</td></tr><tr><td></td></tr><tr></tr><tr><td>c<br></td></tr></table>",
      "a\n\nc",
    ),
  )
  with_server(piece_size: each(1, 1000), memory: 1000, () => {
    formats = [("text/html", source[..])]
    announce("app", formats)
    expect serve("app", "QUIT\n", formats) == "SAVED text/html\nBYE\n"
    expect paste_saved(utf8) == ("lossy", text)
  })
}

// ## Resuming

const digits = "0123456789"
const begin_digits = "BEGIN 1 a original\n"
const end_digits = "END 10 a684c7c6\n"

fn refuse(ticket: Int) {
  expect send("app", "REFUSE {ticket}\n") == ""
  expect receive("viewer") == "FAILED refused\n"
}

test "a stopped paste carries on from its next byte, however much later" with scenarios {
  with_server(memory: 100, () => {
    paste_first_piece(digits)
    (connection, line, reason) = each(
      ("app", "REFUSE 2\n", "refused"),
      ("app", "PIECE 2 4 0\n4567", "corrupt"),
      ("app", "", "timeout"),
      ("viewer", "CANCEL\n", "canceled"),
    )
    heard = send(connection, line)
    wait(1h)
    expect heard + receive("viewer") == "FAILED {reason}\n"

    expect send("viewer", "CANCEL\nFORMATS\nRESUME\n") == "FORMATS 1 a original\n" + begin_digits
    expect receive("app") == "FETCH 3 1 a 4 4\n"
    expect send("app", piece(3, "4567")) == "FETCH 4 1 a 8 2\n"
    expect send("app", piece(4, "89")) == ""
    expect receive("viewer") == chunk("4567") + chunk("89") + end_digits
    expect send("viewer", "RESUME\n") == "FAILED unavailable\n"
  })
}

test "a resumed paste ignores its old fetch, and can be resumed again" with scenarios {
  with_server(memory: 100, () => {
    paste_first_piece(digits)
    expect send("viewer", "CANCEL\n") == "FAILED canceled\n"
    expect send("viewer", "RESUME\n") == begin_digits
    expect receive("app") == "FETCH 3 1 a 4 4\n"
    (first, second) = each((2, 3), (3, 2))
    expect send("app", piece(first, "4567") + piece(second, "4567")) == "FETCH 4 1 a 8 2\n"
    expect send("app", "PIECE 4 2 0\n89") == ""
    expect receive("viewer") == chunk("4567") + "FAILED corrupt\n"

    expect send("viewer", "RESUME\n") == begin_digits
    expect receive("app") == "FETCH 5 1 a 8 2\n"
    expect send("app", piece(5, "89")) == ""
    expect receive("viewer") == chunk("89") + end_digits
  })
}

test "a stopped paste keeps no owner waiting, and carries on if it was saved" with scenarios {
  (memory, saved, reply) = each(
    (100, "SAVED a", begin_digits + chunk("4567") + chunk("89") + end_digits),
    (9, "SAVED", "FAILED gone\n"),
  )
  with_server(memory: memory, () => {
    paste_first_piece(digits)
    refuse(2)
    expect serve("app", "QUIT\n", [("a", digits)]) == "{saved}\nBYE\n"
    expect send("viewer", "RESUME\n") == reply
    expect send("viewer", "RESUME\n") == "FAILED unavailable\n"
  })
}

test "RESUME only carries on the last PASTE of its own connection" with scenarios {
  with_server(memory: 100, () => {
    paste_first_piece(digits)
    expect send("viewer", "RESUME\n") == "ERROR busy\n"
    refuse(2)
    expect send("other", "RESUME\n") == "FAILED unavailable\n"
    expect send("other", "RESUME a\n") == "ERROR bad-request\n"
    expect send("viewer", "PASTE b\nRESUME\n") == "FAILED unavailable\n".repeat(2)
  })
}

test "a conversion is resumed in the middle of a character" with scenarios {
  with_server(memory: 100, () => {
    text = "ab€cd"
    announce("app", [(utf8, text)])
    expect send("viewer", "PASTE {utf16}\n") == "BEGIN 1 {utf16} lossless\n"
    _ = send("app", piece(1, text.bytes[..4]))
    expect receive("viewer") == chunk("a\0b\0")
    refuse(2)

    expect send("viewer", "RESUME\n") == "BEGIN 1 {utf16} lossless\n"
    expect receive("app") == "FETCH 3 1 {utf8} 4 3\n"
    expect send("app", piece(3, text.bytes[4..])) == ""
    rest: List<u8> = [0xac, 0x20, 0x63, 0, 0x64, 0]
    expect write_bytes("viewer", "", 1s).bytes()
      == concat(["DATA {size_and_checksum(rest)}\n", rest, "END 10 c87ca821\n"])
  })
}

test "a resumed paste fails for good if its owner changes the contents or leaves" with scenarios {
  with_server(() => {
    paste_first_piece()
    refuse(2)
    expect send("viewer", "RESUME\n") == "BEGIN 1 a original\n"
    if each(false, true) {
      close("app")
      expect receive("viewer") == "FAILED gone\n"
    } else {
      _ = send("app", piece(3, "yz"))
      expect receive("viewer") == chunk("yz") + "FAILED changed\n"
    }

    expect send("viewer", "RESUME\n") == "FAILED unavailable\n"
  })
}

test "a resumed paste keeps its label, so it fails for good on malformed text" with scenarios {
  with_server(() => {
    formats = [(utf16, "a\0b")]
    announce("app", formats)
    expect send("viewer", "PASTE {utf8}\n") == "BEGIN 1 {utf8} lossless\n"
    expect send("viewer", "CANCEL\n") == "FAILED canceled\n"
    expect serve("app", "QUIT\n", formats) == "SAVED {utf16}\nBYE\n"
    expect send("viewer", "FORMATS\n").contains("{utf8} lossy")
    expect send("viewer", "RESUME\n")
      == "BEGIN 1 {utf8} lossless\n" + chunk("a") + "FAILED malformed\n"
    expect send("viewer", "RESUME\n") == "FAILED unavailable\n"
  })
}

test "an original that wasn't saved isn't resumed from its stand-in" with scenarios {
  with_server(() => {
    formats = [(latin1, "????"), (utf8, "€€€€")]
    announce("app", formats)
    expect send("viewer", "PASTE {utf8}\nCANCEL\n") == "BEGIN 1 {utf8} original\nFAILED canceled\n"
    expect serve("app", "QUIT\n", formats) == "SAVED {latin1}\nBYE\n"
    expect send("viewer", "RESUME\n") == "FAILED gone\n"
  })
}

test "a stopped paste doesn't put off the release of its selection" with scenarios {
  with_server(() => {
    paste_first_piece(digits)
    refuse(2)
    expect send("viewer", "COPY a 10 a684c7c6\nRESUME\n") == "COPIED 2\nFAILED gone\n"
    expect receive("app") == "RELEASE 1\n"
  })
}

test "a replaced selection can be resumed while another paste holds it" with scenarios {
  with_server(() => {
    paste_first_piece(digits)
    refuse(2)
    expect send("other", "PASTE a\nCOPY a 1 0\n") == begin_digits + "COPIED 2\n"
    expect send("viewer", "RESUME\n") == begin_digits
    expect send("other", "CANCEL\n") == "FAILED canceled\n"
    expect receive("app") == "FETCH 3 1 a 0 4\nFETCH 4 1 a 4 4\n"
    expect serve("app", piece(4, "4567"), [("a", digits)]) == "RELEASE 1\n"
    expect receive("viewer") == chunk("4567") + chunk("89") + end_digits
  })
}

test "a client that has sent QUIT can't resume" with scenarios {
  with_server(memory: each(0, 100), () => {
    paste_first_piece(digits)
    expect send("app", "PASTE a\nQUIT\n").contains("FAILED canceled\n")
    expect send("app", "RESUME\n") == "ERROR busy\n"
  })
}

test "a resumed paste that's waiting its turn fetches nothing once it's saved" with scenarios {
  with_server(() => {
    _ = send("app", crowded_copy())
    for _ in 0..8 { _ = send("viewer", "PASTE a\n") + send("viewer", "CANCEL\n") }

    expect send("viewer", "RESUME\n") == "BEGIN 1 a original\n"
    expect receive("app").lines().size == 8
    expect send("app", "QUIT\n") == "FETCH 10 1 a 0 3\n"

    // The viewer isn't reading, so a turn comes free before its paste has found the copy.
    _ = write_bytes("viewer", "FORMATS\n".repeat(10), 0s)
    expect send("app", piece(10, "abc") + piece(1, "abc")) == "SAVED a\nBYE\n"
    heard = receive("viewer")
    expect heard.count(chunk("abc")) == 1 and heard.count(end("abc")) == 1
  })
}

// ## Races

test "pastes that race a quit and a new copy each get one selection whole" with scenarios {
  with_server(() => {
    announce("app", [("a", "abcdef")])
    (farewell, _, pastes) = simulate(
      only: [],
      () => tasks.all(
        () => serve("app", "QUIT\n", [("a", "abcdef")]),
        () => serve("other", "COPY {offer("a", "uvwxyz")}\n", [("a", "uvwxyz")]),
        () => tasks.map_index(2, i => paste_whole("viewer-{i}")),
      ),
    )

    expect farewell.ends_with("BYE\n")
    for paste in pastes {
      expect paste == "BEGIN 1 a original\n" + chunk("abcd") + chunk("ef") + end("abcdef")
        or paste == "BEGIN 2 a original\n" + chunk("uvwx") + chunk("yz") + end("uvwxyz")
    }
  })
}

test "resumes that race their owner's quit each get just the rest" with scenarios {
  with_server(() => {
    paste_first_piece(digits)
    refuse(2)
    expect send("other", "PASTE a\nCANCEL\n") == begin_digits + "FAILED canceled\n"
    (farewell, pastes) = simulate(
      only: [],
      () => tasks.all(
        () => serve("app", "QUIT\n", [("a", digits)]),
        () => tasks.map(["viewer", "other"], connection => paste_whole(connection, "RESUME\n")),
      ),
    )

    rest = chunk("4567") + chunk("89") + end_digits
    expect farewell == "SAVED a\nBYE\n"
    expect pastes == [begin_digits + rest, begin_digits + chunk("0123") + rest]
  })
}
