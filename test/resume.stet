// Resumes a huge paste on the built server, after waiting out a real 30-second timeout.
import ./client { Client, Format, check }
import ./launching { Setup, stop }

// Passes on a piece at a time, until the viewer has so many bytes.
fn relay(edit owner: Client, edit viewer: Client, size: Size) {
  while viewer.pasted < size {
    owner.answer_next()
    line = viewer.hear()
    if not viewer.take_data(line) { panic("expected a DATA, but got {line}") }
  }
}

fn main() {
  setup = Setup.from_env()
  server = setup.start()

  format = Format { name: "huge", size: 200 << 20 }
  var owner = Client.new(setup.port), viewer = Client.new(setup.port)
  owner.announce([format])
  viewer.start_paste(format.name)
  relay(edit owner, edit viewer, 150 << 20)
  check(viewer.hear(), "FAILED timeout")

  // The owner wakes, and answers the fetch that it had stalled at.
  owner.answer_next()
  owner.fetched = 0
  viewer.say("RESUME")
  check(viewer.hear(), "BEGIN 1 huge original")
  relay(edit owner, edit viewer, format.size)
  check(viewer.hear(), viewer.end_line(format))
  owner.announce([])  // This would answer any fetch that's left.
  check("{owner.fetched}", "{50 << 20}")
  stop(server)
}
