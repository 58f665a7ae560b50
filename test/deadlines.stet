// Takes the built server past a real 30-second deadline, with a pause and with a flood.
import exec
import tasks
import unix
import ./client { Client, Format, check }
import ./launching { Setup, stop }

fn signal(server: exec.Child, kind: unix.SignalKind) {
  if Exec.signal(server, kind, false) is not :done { panic("the server has gone") }
}

// The owner is asked for a piece for each paste and for its rescue, and answers in the pause.
fn pause_a_rescue(setup: Setup) {
  server = setup.start()
  format = Format { name: "a", size: 20 << 20 }
  var owner = Client.new(setup.port), viewers = List.filled_by(3, _ => Client.new(setup.port))
  owner.announce([format])
  for edit viewer in viewers { viewer.start_paste(format.name) }

  owner.say("QUIT")
  _ = tasks.sleep(1s)
  signal(server, :stop)
  _ = tasks.all(
    () => {
      check(owner.hear(), "SAVED a")
      check(owner.hear(), "BYE")
    },
    () => {
      _ = tasks.sleep(33s)
      signal(server, :cont)
    },
  )

  for edit viewer in viewers { viewer.finish_paste(format) }

  stop(server)
}

// An owner whose socket is never empty can't put its timeout off for as long as it likes.
fn flood_past_a_deadline(setup: Setup) {
  server = setup.start()
  var owner = Client.new(setup.port), viewer = Client.new(setup.port)
  owner.announce([Format { name: "a", size: 1 }])
  viewer.start_paste("a")
  _ = tasks.sleep(29s)
  flood = "CANCEL\n".repeat(100_000)
  tasks.cancel_when(
    () => check(viewer.hear(), "FAILED timeout"),
    () => {
      while Net.write(owner.socket, flood) is :sent {}
    },
  )
  Net.close(owner.socket)
  stop(server)
}

fn main() {
  setup = Setup.from_env()
  _ = tasks.all(
    () => pause_a_rescue(setup),
    () => flood_past_a_deadline(Setup { ..setup, port: setup.port + 1 }),
  )
}
