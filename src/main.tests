// These tests run the real main on a simulated network and clock.
import crc
import tasks
import server/scenarios { checkpoint, close, send_sigterm, wait, write_bytes }

const utf8 = "text/plain;charset=utf-8"
const utf16 = "text/plain;charset=utf-16le"
const latin1 = "text/plain;charset=iso-8859-1"

fn with_server(scenario: fn()) {
  scenarios.run(main, settings: ["--port", "8090", "--piece-size", "4"], scenario)
}

// Sends text on the named connection, which stays open, and returns what arrives within a second.
fn send(connection: Str, text: Str) -> Text {
  write_bytes(connection, text, 1s).bytes().utf8_lossy()
}

fn receive(connection: Str) -> Text { send(connection, "") }

fn size_and_checksum(contents: Str) -> Text { "{contents.size} {crc.crc32(0, contents).hex(8)}" }

fn offer(name: Str, contents: Str) -> Text { "{name} {size_and_checksum(contents)}" }

fn piece(ticket: Int, contents: Str) -> Text {
  "PIECE {ticket} {size_and_checksum(contents)}\n{contents}"
}

fn chunk(contents: Str) -> Text { "DATA {size_and_checksum(contents)}\n{contents}" }

fn end(contents: Str) -> Text { "END {size_and_checksum(contents)}\n" }

// "app" copies "abcdef", and "viewer" pastes the first of its two pieces.
fn paste_first_piece() {
  expect send("app", "COPY {offer("a", "abcdef")}\n") == "COPIED 1\n"
  expect send("viewer", "PASTE a\n") == "BEGIN 1 a original\n"
  expect receive("app") == "FETCH 1 1 a 0 4\n"
  expect send("app", piece(1, "abcd")) == "FETCH 2 1 a 4 2\n"
  expect receive("viewer") == chunk("abcd")
}

// ## Connections and copying

test "the latest selection is on offer until its owner disconnects" with scenarios {
  with_server(() => {
    expect send("viewer", "FORMATS\n") == "FORMATS 0\n"
    expect send("first", "COPY a 1 0\n") == "COPIED 1\n"
    expect send("second", "COPY b 1 0 c 2 0\n") == "COPIED 2\n"
    close("first")
    wait(10m)
    expect send("viewer", "FORMATS\n") == "FORMATS 2 b original c original\n"

    close("second")
    wait(1s)
    expect send("viewer", "FORMATS\n") == "FORMATS 2\n"
  })
}

test "clients that copy at once each get their own selection" with scenarios {
  with_server(() => {
    replies = simulate(only: [], () => tasks.map_index(3, i => send("app-{i}", "COPY a 1 0\n")))
    expect replies.map(reply => reply.lines()[0]).sorted() == ["COPIED 1", "COPIED 2", "COPIED 3"]
  })
}

test "a bad line closes the connection" with scenarios {
  with_server(() => {
    reply = write_bytes("app", each("CUT", "COPY a", "x".repeat(40_000).bytes) + "\nFORMATS\n", 1s)
    expect reply.bytes() == "ERROR bad-request\n"
    expect reply.is_closed()
  })
}

test "a shutdown doesn't wait for an idle owner" with scenarios {
  with_server(() => {
    expect send("app", "COPY a 1 0\n") == "COPIED 1\n"
    since = checkpoint()
    send_sigterm()
    expect since.exit_codes() == [0]
    expect checkpoint().at - since.at < 1000
  })
}

// ## Pasting

test "a paste is fetched a piece at a time" with scenarios {
  with_server(() => {
    paste_first_piece()
    expect send("viewer", "PASTE a\n") == "ERROR busy\n"
    expect send("app", piece(2, "ef")) == ""
    expect receive("viewer") == chunk("ef") + end("abcdef")
    expect send("viewer", "PASTE b\n") == "FAILED unavailable\n"
  })
}

test "an owner can paste its own selection" with scenarios {
  with_server(() => {
    _ = send("app", "COPY {offer("a", "abc")} {offer("empty", "")}\n")
    expect send("app", "PASTE A\n") == "BEGIN 1 a original\nFETCH 1 1 a 0 3\n"
    expect send("app", piece(1, "abc")) == chunk("abc") + end("abc")
    expect send("app", "PASTE empty\n") == "BEGIN 1 empty original\nEND 0 00000000\n"
  })
}

test "a paste keeps its selection when something new is copied" with scenarios {
  with_server(() => {
    paste_first_piece()
    expect send(each("app", "other"), "COPY {offer("a", "uvwxyz")}\n") == "COPIED 2\n"
    _ = send("app", piece(2, "ef"))
    expect receive("viewer") == chunk("ef") + end("abcdef")
  })
}

test "a paste fails plainly if its owner's answer is no good" with scenarios {
  with_server(() => {
    paste_first_piece()
    (answer, outcome) = each(
      ("REFUSE 2\n", "FAILED refused\n"),
      ("PIECE 2 2 0\nef", "FAILED corrupt\n"),
      (piece(2, "e"), "FAILED corrupt\n"),
      (piece(2, "efg"), "FAILED corrupt\n"),
      (piece(2, "yz"), chunk("yz") + "FAILED changed\n"),
    )
    _ = send("app", answer)
    expect receive("viewer") == outcome
  })
}

test "a paste fails plainly if its owner disconnects" with scenarios {
  with_server(() => {
    paste_first_piece()
    _ = send("app", each("", "PIECE 2 2 0\ne"))
    close("app")
    expect receive("viewer") == "FAILED gone\n"
  })
}

test "only the owner can answer a ticket, and only once" with scenarios {
  with_server(() => {
    paste_first_piece()
    _ = send("stranger", piece(2, "yz"))
    _ = send("app", piece(1, "yz"))
    expect receive("viewer") == ""
    _ = send("app", piece(2, "ef"))
    expect receive("viewer") == chunk("ef") + end("abcdef")
  })
}

// ## Releasing and canceling

test "a replaced selection is released at once if nobody is pasting it" with scenarios {
  with_server(() => {
    _ = send("app", "COPY a 1 0\n")
    expect send("app", "COPY b 1 0\n") == "COPIED 2\nRELEASE 1\n"
    _ = send("other", "COPY\n")
    expect receive("app") == "RELEASE 2\n"
  })
}

test "a replaced selection is released when its last paste ends" with scenarios {
  with_server(() => {
    paste_first_piece()
    _ = send("other", "COPY b 1 0\n")
    expect receive("app") == ""

    var heard = ""
    match each(0..3) {
      0 => heard = send("app", piece(2, "ef"))
      1 => expect send("viewer", "CANCEL\n") == "FAILED canceled\n"
      else => close("viewer")
    }

    expect heard + receive("app") == "RELEASE 1\n"
  })
}

test "a canceled paste's late piece doesn't reach the next paste" with scenarios {
  with_server(() => {
    paste_first_piece()
    expect send("viewer", "CANCEL\nCANCEL\nPASTE a\n") == "FAILED canceled\nBEGIN 1 a original\n"
    expect send("app", piece(2, "ef")) == "FETCH 3 1 a 0 4\n"
    expect receive("viewer") == ""
  })
}

// ## Slow owners

test "a paste fails plainly after 30 seconds without its piece, whatever else is said"
    with scenarios {
  with_server(() => {
    paste_first_piece()
    wait(25s)
    expect send("viewer", "FORMATS\n") == "FORMATS 1 a original\n"
    wait(5s)
    expect receive("viewer") == "FAILED timeout\n"
  })
}

test "an owner is asked for eight pieces at a time, in the order they were wanted" with scenarios {
  with_server(() => {
    _ = send("app", "COPY {offer("a", "abcdef")}\n")
    for i in 1..=10 { _ = send("viewer-{i}", "PASTE a\n") }

    expect receive("app") == List.filled_by(8, i => "FETCH {i + 1} 1 a 0 4\n").join("")
    expect send("app", piece(1, "abcd")) == "FETCH 9 1 a 0 4\n"
    _ = send("viewer-2", "CANCEL\n")
    expect receive("app") == "FETCH 10 1 a 0 4\n"
    expect send("app", "REFUSE 3\n") == "FETCH 11 1 a 4 2\n"
  })
}

test "a shutdown tells a paste that it's over" with scenarios {
  with_server(() => {
    paste_first_piece()
    send_sigterm()
    expect receive("viewer") == "ERROR stopping\n"
  })
}

// ## Conversions

test "a derived format is converted as its source arrives" with scenarios {
  with_server(() => {
    _ = send("app", "COPY {offer("text/html", "<b>a&lt;b")}\n")
    expect send("viewer", "FORMATS\n")
      == "FORMATS 1 text/html original {utf8} lossy {utf16} lossy {latin1} lossy\n"
    expect send("viewer", "PASTE {utf8}\n") == "BEGIN 1 {utf8} lossy\n"
    expect receive("app") == "FETCH 1 1 text/html 0 4\n"
    for i, part in ["<b>a", "&lt;", "b"] { _ = send("app", piece(i + 1, part)) }

    expect receive("viewer") == chunk("a") + chunk("<") + chunk("b") + end("a<b")
  })
}

test "an original is used however it's spelled, and a failed one isn't replaced" with scenarios {
  with_server(() => {
    _ = send("app", "COPY {offer("text/html", "a")} {offer("text/plain;charset=UTF-8", "*a*")}\n")
    expect send("viewer", "PASTE {utf8}\n") == "BEGIN 1 {utf8} original\n"
    expect receive("app") == "FETCH 1 1 {utf8} 0 3\n"
    expect send("app", "REFUSE 1\n") == ""
    expect receive("viewer") == "FAILED refused\n"
  })
}

test "a lossless paste fails rather than lose anything" with scenarios {
  with_server(() => {
    _ = send("app", "COPY {offer(utf16, "a\0b")}\n")
    expect send("viewer", "PASTE {utf8}\n") == "BEGIN 1 {utf8} lossless\n"
    _ = send("app", piece(1, "a\0b"))
    expect receive("viewer") == chunk("a") + "FAILED malformed\n"
  })
}
