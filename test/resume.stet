// Resumes a huge paste on the built server, after waiting out a real 30-second timeout.
import ./client { Client, Format, check, checksum_of, noise }
import ./launching { Setup, stop }

// Passes on a piece at a time, until the viewer has so many bytes.
fn relay(edit owner: Client, edit viewer: Client, blocks: [u8], size: Size) {
  while viewer.pasted < size {
    owner.answer_next(blocks)
    line = viewer.hear(blocks)
    if not viewer.take_data(blocks, line) { panic("expected a DATA, but got {line}") }
  }
}

fn main() {
  setup = Setup.from_env()
  server = setup.start()
  blocks = noise()

  format = Format { name: "huge", size: 200 << 20 }
  var owner = Client.new(setup.port), viewer = Client.new(setup.port)
  owner.announce(blocks, [format])
  viewer.start_paste(blocks, format.name)
  relay(edit owner, edit viewer, blocks, 150 << 20)
  check(viewer.hear(blocks), "FAILED timeout")

  // The owner wakes, and answers the fetch that it had stalled at.
  owner.answer_next(blocks)
  owner.fetched = 0
  viewer.say("RESUME")
  check(viewer.hear(blocks), "BEGIN 1 huge original")
  relay(edit owner, edit viewer, blocks, format.size)
  check(viewer.hear(blocks), "END {format.size} {checksum_of(blocks, format.size).hex(8)}")
  owner.announce(blocks, [])  // This would answer any fetch that's left.
  check("{owner.fetched}", "{50 << 20}")
  stop(server)
}
