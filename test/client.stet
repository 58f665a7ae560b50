// Talks to the built server over real sockets, for the scripts in this folder.
import crc
import net
import random
import server/listener

// A format's contents are the same block of noise over and over. Its size is odd, so that pieces
// differ.
const block_size = 1_000_003

pub data Format { name: Text, size: Size, aliases: List<Text> = [] }

pub data Client {
  socket: net.Conn,
  connection: listener.Connection,
  fetched: Size = 0,
  pasted: Size = 0,
}

pub fn noise() -> List<u8> {
  var rng = random.new(1)
  block = List.filled_by(block_size, _ => u8(rng.below(256)))
  block + block
}

fn contents(blocks: [u8], offset: Size, size: Size) -> [u8] {
  blocks[offset % block_size..][..size]
}

pub fn checksum_of(blocks: [u8], size: Size) -> u32 {
  var checksum: u32 = 0
  for offset in 0..size by block_size {
    checksum = crc.crc32(checksum, contents(blocks, offset, min(block_size, size - offset)))
  }

  checksum
}

pub fn number(word: Str) -> Size { Size(word.to_int() else panic("not a number: {word}")) }

pub fn check(actual: Str, expected: Str) {
  if actual != expected { panic("expected {expected}, but got {actual}") }
}

pub fn Client.new(port: net.Port) -> Client {
  socket = net.connect("127.0.0.1", port)
  connection = listener.wrap_outgoing(socket.id(), 60s)
  Client { socket, connection }
}

pub fn Client.say(edit self, line: Str) {
  @connection.send("{line}\n")
  @connection.flush()
}

// Answers fetches, and returns the next other line.
pub fn Client.hear(edit self, blocks: [u8]) -> Text {
  loop {
    line = @connection.read_line(1 << 16).utf8_lossy()
    if not @answer(blocks, line) { return line }
  }
}

// Returns false if the line isn't a fetch.
fn Client.answer(edit self, blocks: [u8], line: Str) -> Bool {
  ["FETCH", ticket, _, _, offset, size] = line.words().list() else return false
  piece = contents(blocks, number(offset), number(size))
  @fetched += piece.size
  @connection.send(concat(["PIECE {ticket} {size} {crc.crc32(0, piece).hex(8)}\n", piece]))
  true
}

pub fn Client.answer_next(edit self, blocks: [u8]) {
  line = @connection.read_line(1 << 16).utf8_lossy()
  if not @answer(blocks, line) { panic("expected a FETCH, but got {line}") }
  @connection.flush()
}

pub fn Client.announce(edit self, blocks: [u8], formats: [Format]) {
  offers =
    formats.map(format => "{format.name} {format.size} {checksum_of(blocks, format.size).hex(8)}")
  aliases = formats.flat_map(format => format.aliases.map(alias => "{alias} = {format.name}"))
  @say("COPY {(offers + aliases).join(" ")}")
  check(@hear(blocks).first_bytes(6), "COPIED")
}

pub fn Client.quit(edit self, blocks: [u8], saved: Str) {
  @say("QUIT")
  check(@hear(blocks), "SAVED {saved}")
  check(@hear(blocks), "BYE")
}

pub fn Client.start_paste(edit self, blocks: [u8], name: Str) {
  @pasted = 0
  @say("PASTE {name}")
  check(@hear(blocks).first_bytes(5), "BEGIN")
}

// Returns the line that ends the paste.
pub fn Client.finish_paste(edit self, blocks: [u8]) -> Text {
  loop {
    line = @hear(blocks)
    if not @take_data(blocks, line) { return line }
  }
}

// Checks each byte that follows the line. Returns false if it isn't a DATA.
pub fn Client.take_data(edit self, blocks: [u8], line: Str) -> Bool {
  ["DATA", size, _] = line.words().list() else return false
  piece = @connection.read_exact(number(size))
  if piece != contents(blocks, @pasted, piece.size) { panic("wrong bytes at {@pasted}") }
  @pasted += piece.size
  true
}

pub fn Client.paste(edit self, blocks: [u8], format: Format) {
  @start_paste(blocks, format.name)
  check(@finish_paste(blocks), "END {format.size} {checksum_of(blocks, format.size).hex(8)}")
}
