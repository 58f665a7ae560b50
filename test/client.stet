// Talks to the built server over real sockets, for the scripts in this folder.
import crc
import net
import random
import server/listener

// A format's contents are the same block over and over. Its size is odd, so that pieces differ.
const block_size = 1_000_003

const noise: List<u8> = noisy_blocks()

pub data Format { name: Text, size: Size, aliases: List<Text> = [] }

pub data Client {
  socket: net.Conn,
  connection: listener.Connection,
  blocks: [u8],  // what it supplies, and expects to be pasted: the block, at least twice over
  fetched: Size = 0,
  pasted: Size = 0,
}

fn noisy_blocks() -> List<u8> {
  var rng = random.new(1)
  block = rng.bytes(block_size)
  block + block
}

pub fn number(word: Str) -> Size { Size(word.to_int() else panic("not a number: {word}")) }

pub fn check(actual: Str, expected: Str) {
  if actual != expected { panic("expected {expected}, but got {actual}") }
}

pub fn Client.new(port: net.Port, blocks: [u8] = noise) -> Client {
  socket = net.connect("127.0.0.1", port)
  connection = listener.wrap_outgoing(socket.id(), 60s)
  Client { socket, connection, blocks }
}

fn contents(blocks: [u8], offset: Size, size: Size) -> [u8] {
  blocks[offset % block_size..][..size]
}

// A format's size and crc, as a COPY and an END give them.
fn Client.size_and_checksum(self, size: Size) -> Text {
  var checksum: u32 = 0
  for offset in 0..size by block_size {
    checksum = crc.crc32(checksum, contents(@blocks, offset, min(block_size, size - offset)))
  }

  "{size} {checksum.hex(8)}"
}

pub fn Client.end_line(self, format: Format) -> Text { "END {@size_and_checksum(format.size)}" }

pub fn Client.say(edit self, line: Str) {
  @connection.send("{line}\n")
  @connection.flush()
}

// Answers fetches, and returns the next other line.
pub fn Client.hear(edit self) -> Text {
  loop {
    line = @connection.read_line(1 << 16).utf8_lossy()
    if not @answer(line) { return line }
  }
}

// Returns false if the line isn't a fetch.
fn Client.answer(edit self, line: Str) -> Bool {
  ["FETCH", ticket, _, _, offset, size] = line.words().list() else return false
  piece = contents(@blocks, number(offset), number(size))
  @fetched += piece.size
  @connection.send(concat(["PIECE {ticket} {size} {crc.crc32(0, piece).hex(8)}\n", piece]))
  true
}

pub fn Client.answer_next(edit self) {
  line = @connection.read_line(1 << 16).utf8_lossy()
  if not @answer(line) { panic("expected a FETCH, but got {line}") }
  @connection.flush()
}

pub fn Client.announce(edit self, formats: [Format]) {
  offers = formats.map(format => "{format.name} {@size_and_checksum(format.size)}")
  aliases = formats.flat_map(format => format.aliases.map(alias => "{alias} = {format.name}"))
  @say("COPY {(offers + aliases).join(" ")}")
  check(@hear().first_bytes(6), "COPIED")
}

pub fn Client.quit(edit self, saved: Str) {
  @say("QUIT")
  check(@hear(), "SAVED {saved}")
  check(@hear(), "BYE")
}

pub fn Client.start_paste(edit self, name: Str) {
  @pasted = 0
  @say("PASTE {name}")
  check(@hear().first_bytes(5), "BEGIN")
}

// Returns the line that ends the paste.
pub fn Client.read_paste(edit self) -> Text {
  loop {
    line = @hear()
    if not @take_data(line) { return line }
  }
}

// Checks each byte that follows the line. Returns false if it isn't a DATA.
pub fn Client.take_data(edit self, line: Str) -> Bool {
  ["DATA", size, _] = line.words().list() else return false
  piece = @connection.read_exact(number(size))
  if piece != contents(@blocks, @pasted, piece.size) { panic("wrong bytes at {@pasted}") }
  @pasted += piece.size
  true
}

// The paste has to succeed.
pub fn Client.finish_paste(edit self, format: Format) { check(@read_paste(), @end_line(format)) }

pub fn Client.paste(edit self, format: Format) {
  @start_paste(format.name)
  @finish_paste(format)
}
