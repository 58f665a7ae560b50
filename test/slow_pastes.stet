// Crowds a built server that has little memory with pastes that aren't being read, as its owner
// quits.
import net
import tasks
import ./client { Client, Format, check, number }
import ./launching { Setup, stop }

const utf8 = "text/plain;charset=utf-8"
const utf16 = "text/plain;charset=utf-16le"

// The owner's text is one byte over and over, and each becomes `output`.
data Conversion { from: Text, byte: u8, to: Text, output: Text }

const widening = Conversion { from: utf8, byte: 'e', to: utf16, output: "e\0" }

// No conversion makes more of a byte than this one.
const replacing = Conversion { from: "text/html", byte: 0xff, to: utf8, output: "\u{fffd}" }

// Each is a process's memory limit and a piece size.
const servers: List<(Literal, Size)> = [
  ("32M", 4096),
  ("32M", 262_144),
  ("32M", 1 << 20),
  ("64M", 65_537),
  ("64M", 524_289),
  ("96M", 1 << 20),
]

// Returns none if the server is full.
fn start_viewer(port: net.Port, name: Str) -> Client? {
  var viewer = Client.new(port)
  viewer.say("PASTE {name}")
  line = viewer.hear()
  if line == "ERROR full" { return none }
  check(line.first_bytes(5), "BEGIN")
  viewer
}

fn finish_paste(edit viewer: Client, conversion: Conversion, size: Size) {
  longest = conversion.output.repeat(1 << 20)
  var pasted = 0, line = viewer.hear()
  while line.words().list() is ["DATA", bytes, _] {
    piece = viewer.connection.read_exact(number(bytes))
    if not longest.bytes.starts_with(piece) { panic("wrong bytes after {pasted}") }

    pasted += piece.size
    line = viewer.hear()
  }

  check(line.cut_last(' ').0, "END {pasted}")
  check("{pasted}", "{size * conversion.output.size}")
}

// The text fills --memory. It has to be saved, and each paste that began has to finish. None is
// read until the owner has left.
fn crowd(small: Setup, memory: Size, conversion: Conversion, max_viewers: Size) {
  server = Setup { ..small, memory }.start()
  blocks = List.filled(3 << 20, conversion.byte)
  var owner = Client.new(small.port, blocks), viewers = List<Client>()
  owner.announce([Format { name: conversion.from, size: memory }])
  while viewers.size < max_viewers {
    viewers.push(start_viewer(small.port, conversion.to) else break)
  }

  if viewers.is_empty() { panic("nobody can paste from {small}") }
  _ = tasks.sleep(500ms)
  owner.quit(conversion.from)
  tasks.each(edit viewers, (_, viewer) => finish_paste(edit viewer, conversion, memory))
  stop(server)
}

fn main() {
  small = Setup { ..Setup.from_env(), limit: "64M", piece_size: 1 << 20 }
  crowd(small, min(32 << 20, small.most_memory()), widening, 7)

  // However the process is shared out, it holds all the clients that it lets in.
  for (limit, piece_size) in servers {
    each = Setup { ..small, limit, piece_size }
    most = each.most_memory()
    for memory in [most, most / 2] { crowd(each, memory, replacing, 1024) }
  }
}
