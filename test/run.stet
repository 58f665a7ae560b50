// Runs the built server over real sockets, at its default sizes.
import net
import tasks
import ./client { Client, Format, check, checksum_of, noise }
import ./launching { Setup, stop }

const memory = 256 << 20

fn hand_over_a_full_memory(port: net.Port, blocks: [u8]) {
  too_big = Format { name: "too-big", size: memory + 1 }
  full = Format { name: "full", size: memory }
  var owner = Client.new(port), viewer = Client.new(port)
  owner.announce(blocks, [too_big, full])
  owner.paste(blocks, too_big)
  owner.quit(blocks, "full")
  viewer.paste(blocks, full)

  // A paste that never has to wait still notices a CANCEL.
  viewer.start_paste(blocks, "full")
  viewer.say("CANCEL")
  check(viewer.finish_paste(blocks), "FAILED canceled")

  // One that isn't being read holds up nobody, and can't keep the memory from the next rescue.
  viewer.start_paste(blocks, "full")
  var next_owner = Client.new(port)
  next_owner.announce(blocks, [full])
  next_owner.quit(blocks, "full")
  check(viewer.finish_paste(blocks), "FAILED gone")
}

fn hand_over_the_most_formats(port: net.Port, blocks: [u8]) {
  formats = List.filled_by(128, i => Format { name: i.zero_pad(255), size: i * 1000 })
  var owner = Client.new(port), viewer = Client.new(port)
  owner.announce(blocks, formats)
  owner.quit(blocks, formats.map(format => format.name).join(" "))
  for format in formats { viewer.paste(blocks, format) }
}

// A replaced selection's copy is kept for a paste of its alias.
fn hand_over_an_alias(port: net.Port, blocks: [u8]) {
  picture = Format { name: "image/bmp", size: 200 << 20, aliases: ["image/x-bmp"] }
  var owner = Client.new(port), viewer = Client.new(port), next_owner = Client.new(port)
  owner.announce(blocks, [picture])
  owner.quit(blocks, "image/bmp image/x-bmp")
  check("{owner.fetched}", "{picture.size}")

  viewer.start_paste(blocks, "image/x-bmp")
  next_owner.announce(blocks, [Format { name: "small", size: 1 << 20 }])
  next_owner.quit(blocks, "small")
  check(
    viewer.finish_paste(blocks),
    "END {picture.size} {checksum_of(blocks, picture.size).hex(8)}",
  )
}

// The longest line that a COPY needs.
fn hand_over_the_most_aliases(port: net.Port, blocks: [u8]) {
  names = List.filled_by(128, i => i.zero_pad(255))
  var owner = Client.new(port), viewer = Client.new(port)
  owner.announce(blocks, [Format { name: names[0], size: 1 << 20, aliases: copy names[1..] }])
  owner.quit(blocks, names.join(" "))
  viewer.paste(blocks, Format { name: names[127], size: 1 << 20 })
}

// There are 2^64 sets of these groups, and the server chooses again after each that it saves.
fn choose_among_the_most_groups(port: net.Port, blocks: [u8]) {
  formats =
    List.filled_by(64, i => Format { name: "a{i}", size: (8 << 20) + i * i, aliases: ["b{i}"] })
  var owner = Client.new(port)
  owner.announce(blocks, formats)
  saved = formats[..31]
  owner.quit(
    blocks,
    (saved.map(format => format.name) + saved.map(format => format.aliases[0])).join(" "),
  )
}

// The owner quits as soon as the pastes have begun, and is kept until they can all finish.
fn paste_in_a_crowd(port: net.Port, blocks: [u8]) {
  format = Format { name: "shared", size: 2 << 20 }
  var owner = Client.new(port), viewers = List<Client>()
  owner.announce(blocks, [format])
  for _ in 0..200 {
    var viewer = Client.new(port)
    viewer.start_paste(blocks, format.name)
    viewers.push(viewer)
  }

  owner.quit(blocks, format.name)
  ending = "END {format.size} {checksum_of(blocks, format.size).hex(8)}"
  tasks.each(edit viewers, (_, viewer) => check(viewer.finish_paste(blocks), ending))
}

// An owner that closes its sending side has disconnected.
fn close_the_sending_side(port: net.Port, blocks: [u8]) {
  var owner = Client.new(port), viewer = Client.new(port)
  owner.announce(blocks, [Format { name: "a", size: 1 }])
  viewer.start_paste(blocks, "a")
  Net.shutdown(owner.socket)
  check(viewer.finish_paste(blocks), "FAILED gone")
  viewer.say("PASTE a")
  check(viewer.hear(blocks), "FAILED unavailable")
}

fn ask_for_too_much_memory(setup: Setup) {
  if (Setup { ..setup, memory: 1 << 56 }).launch() is not :exited(2) {
    panic("the server took more memory than it can hold")
  }
}

fn main() {
  setup = Setup.from_env()
  ask_for_too_much_memory(setup)

  server = setup.start()
  blocks = noise()
  hand_over_a_full_memory(setup.port, blocks)
  hand_over_the_most_formats(setup.port, blocks)
  hand_over_an_alias(setup.port, blocks)
  hand_over_the_most_aliases(setup.port, blocks)
  choose_among_the_most_groups(setup.port, blocks)
  paste_in_a_crowd(setup.port, blocks)
  close_the_sending_side(setup.port, blocks)
  stop(server)
}
