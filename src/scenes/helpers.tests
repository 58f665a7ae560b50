// What the scenes share. A scene runs the real main on a simulated network and clock.
import crc
import server/scenarios { write_bytes, write_bytes_until }
import ../main

pub const utf8 = "text/plain;charset=utf-8"
pub const utf16 = "text/plain;charset=utf-16le"
pub const latin1 = "text/plain;charset=iso-8859-1"

pub fn with_server(piece_size: Size = 4, memory: Size = 10, scenario: fn()) {
  scenarios.run(
    main.main,
    settings: ["--port", "8090", "--piece-size", "{piece_size}", "--memory", "{memory}"],
    scenario,
  )
}

// Sends text on the named connection, which stays open, and returns what arrives within a second.
pub fn send(connection: Str, text: [u8]) -> Text {
  write_bytes(connection, text, 1s).bytes().utf8_lossy()
}

pub fn receive(connection: Str) -> Text { send(connection, "") }

// ## Messages

pub fn size_and_checksum(contents: [u8]) -> Text {
  "{contents.size} {crc.crc32(0, contents).hex(8)}"
}

pub fn offer(name: Str, contents: [u8]) -> Text { "{name} {size_and_checksum(contents)}" }

pub fn piece(ticket: Int, contents: [u8]) -> List<u8> {
  concat(["PIECE {ticket} {size_and_checksum(contents)}\n", contents])
}

pub fn chunk(contents: Str) -> Text { "DATA {size_and_checksum(contents)}\n{contents}" }

pub fn end(contents: [u8]) -> Text { "END {size_and_checksum(contents)}\n" }

pub fn long_name(index: Int) -> Text { index.zero_pad(255) }

// A COPY of "abc" as `a`, and of so many formats that are too big to save that FORMATS has a long
// reply.
pub fn crowded_copy() -> Text {
  too_big = List.filled_by(127, i => "{long_name(i)} 11 0").join(" ")
  "COPY {offer("a", "abc")} {too_big}\n"
}

fn number(word: Str) -> Int { word.to_int() else panic("not a number") }

// ## Playing an owner

// Copies the formats, and then these aliases, which has to make the selection with this number.
pub fn announce(connection: Str, formats: [(Str, Str)], aliases: Str = "", selection: Int = 1) {
  offers = formats.map(((name, contents)) => offer(name, contents)).join(" ")
  line = "COPY {offers} {aliases}"
  expect send(connection, "{line.trim_end()}\n") == "COPIED {selection}\n"
}

// Sends a message as an owner of these formats, and answers fetches until they stop. It refuses any
// other format. Returns the other lines that arrive.
pub fn serve(connection: Str, message: [u8], formats: [(Str, Str)]) -> Text {
  var heard = "", next = copy message
  while not next.is_empty() {
    for reply in send(connection, replace(edit next, [])).lines() {
      ["FETCH", ticket, _, name, offset, size] = reply.words().list() else {
        heard.add("{reply}\n")
        continue
      }

      if formats.first_where(format => format.0 == name) is some((_, contents)) {
        next.extend(piece(number(ticket), contents.bytes[number(offset)..][..number(size)]))
      } else {
        next.extend("REFUSE {ticket}\n")
      }
    }
  }

  heard
}

// ## Playing a viewer

// "app" copies "abcd", "viewer" begins to paste it, and "app" reads the FETCH.
pub fn start_short_paste() {
  expect send("app", "COPY a 4 ed82cd11\n") == "COPIED 1\n"
  expect send("viewer", "PASTE a\n") == "BEGIN 1 a original\n"
  expect receive("app") == "FETCH 1 1 a 0 4\n"
}

// "app" copies the contents as `a`, and "viewer" pastes their first four bytes. "app" has then read
// the FETCH for the next piece, whose ticket is 2.
pub fn paste_first_piece(contents: Str = "abcdef") {
  announce("app", [("a", contents)])
  expect send("viewer", "PASTE a\n") == "BEGIN 1 a original\n"
  expect receive("app") == "FETCH 1 1 a 0 4\n"
  expect send("app", piece(1, contents[..4])) == "FETCH 2 1 a 4 {min(4, contents.size - 4)}\n"
  expect receive("viewer") == chunk(contents[..4])
}

// Pastes a format that needs no owner, which has to succeed. Returns its label and its text.
pub fn paste_saved(name: Str) -> (Text, Text) {
  (label, contents) = paste_saved_bytes(name)
  (label, contents.utf8_lossy())
}

pub fn paste_saved_bytes(name: Str) -> (Text, List<u8>) {
  heard = write_bytes("viewer", "PASTE {name}\n", 1s).bytes()
  var rest = heard[..], label = "", contents = List<u8>()
  while rest != end(contents) {
    (line, some(after)) = rest.cut('\n') else panic("the paste didn't end")
    rest = after
    match line.utf8_lossy().words().list() {
      ["BEGIN", _, _, fidelity] => label = fidelity
      ["DATA", size, _] => {
        contents.extend(rest[..number(size)])
        rest = rest[number(size)..]
      }
      else => panic("the paste didn't succeed")
    }
  }

  (label, contents)
}

// Returns all that the paste is sent, however long its owner takes.
pub fn paste_whole(connection: Str, line: Str = "PASTE a\n") -> Text {
  write_bytes_until(connection, line, 10s, reply => reply.bytes().contains("END"))
    .bytes()
    .utf8_lossy()
}
