// Gives the built server the most that its default options allow: a full memory, the most formats
// and names, and a crowd of pastes.
import net
import tasks
import ./client { Client, Format, check }
import ./launching { Setup, stop }

const memory = 256 << 20

fn hand_over_a_full_memory(port: net.Port) {
  too_big = Format { name: "too-big", size: memory + 1 }
  full = Format { name: "full", size: memory }
  var owner = Client.new(port), viewer = Client.new(port)
  owner.announce([too_big, full])
  owner.paste(too_big)
  owner.quit("full")
  viewer.paste(full)

  // A paste that never has to wait still notices a CANCEL.
  viewer.start_paste("full")
  viewer.say("CANCEL")
  check(viewer.read_paste(), "FAILED canceled")

  // One that isn't being read holds up nobody, and can't keep the memory from the next rescue.
  viewer.start_paste("full")
  var next_owner = Client.new(port)
  next_owner.announce([full])
  next_owner.quit("full")
  check(viewer.read_paste(), "FAILED gone")
}

fn hand_over_the_most_formats(port: net.Port) {
  formats = List.filled_by(128, i => Format { name: i.zero_pad(255), size: i * 1000 })
  var owner = Client.new(port), viewer = Client.new(port)
  owner.announce(formats)
  owner.quit(formats.map(format => format.name).join(" "))
  for format in formats { viewer.paste(format) }
}

// A replaced selection's copy is kept for a paste of its alias.
fn hand_over_an_alias(port: net.Port) {
  picture = Format { name: "image/bmp", size: 200 << 20, aliases: ["image/x-bmp"] }
  var owner = Client.new(port), viewer = Client.new(port), next_owner = Client.new(port)
  owner.announce([picture])
  owner.quit("image/bmp image/x-bmp")
  check("{owner.fetched}", "{picture.size}")

  viewer.start_paste("image/x-bmp")
  next_owner.announce([Format { name: "small", size: 1 << 20 }])
  next_owner.quit("small")
  viewer.finish_paste(picture)
}

// The longest line that a COPY needs.
fn hand_over_the_most_aliases(port: net.Port) {
  names = List.filled_by(128, i => i.zero_pad(255))
  var owner = Client.new(port), viewer = Client.new(port)
  owner.announce([Format { name: names[0], size: 1 << 20, aliases: copy names[1..] }])
  owner.quit(names.join(" "))
  viewer.paste(Format { name: names[127], size: 1 << 20 })
}

// There are 2^64 sets of these groups, and the server chooses again after each that it saves.
fn choose_among_the_most_groups(port: net.Port) {
  formats =
    List.filled_by(64, i => Format { name: "a{i}", size: (8 << 20) + i * i, aliases: ["b{i}"] })
  var owner = Client.new(port)
  owner.announce(formats)
  saved = formats[..31]
  owner.quit((saved.map(format => format.name) + saved.map(format => format.aliases[0])).join(" "))
}

// The owner quits as soon as the pastes have begun, and is kept until they can all finish.
fn paste_in_a_crowd(port: net.Port) {
  format = Format { name: "shared", size: 2 << 20 }
  var owner = Client.new(port), viewers = List<Client>()
  owner.announce([format])
  for _ in 0..200 {
    var viewer = Client.new(port)
    viewer.start_paste(format.name)
    viewers.push(viewer)
  }

  owner.quit(format.name)
  tasks.each(edit viewers, (_, viewer) => viewer.finish_paste(format))
}

// An owner that closes its sending side has disconnected.
fn close_the_sending_side(port: net.Port) {
  var owner = Client.new(port), viewer = Client.new(port)
  owner.announce([Format { name: "a", size: 1 }])
  viewer.start_paste("a")
  Net.shutdown(owner.socket)
  check(viewer.read_paste(), "FAILED gone")
  viewer.say("PASTE a")
  check(viewer.hear(), "FAILED unavailable")
}

fn main() {
  setup = Setup.from_env()
  server = setup.start()
  hand_over_a_full_memory(setup.port)
  hand_over_the_most_formats(setup.port)
  hand_over_an_alias(setup.port)
  hand_over_the_most_aliases(setup.port)
  choose_among_the_most_groups(setup.port)
  paste_in_a_crowd(setup.port)
  close_the_sending_side(setup.port)
  stop(server)
}
