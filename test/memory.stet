// Runs the built server in a process with little memory.
import exec
import net
import settings
import tasks
import ./harness { Client, Format, noise, stop }

// Returns none if the server refuses these settings.
fn start_small(program: Str, port: net.Port, piece_size: Size, size: Size) -> exec.Child? {
  command = exec.any_program(program, [
    "--port",
    "{port}",
    "--piece-size",
    "{piece_size}",
    "--memory",
    "{size}",
  ])
  limit = exec.EnvVar { name: "STET_MEMORY", value: "32M" }
  :started(server) = exec.start(command, exec.Start { output: :pipe, settings: [limit] })
    else panic("the server didn't start")
  if Exec.stream(server, :output)?.next() is not none { return server }
  if tasks.limit_waits(10s, () => Exec.wait(server)) is not :exited(2) {
    panic("it didn't exit with 2")
  }

  none
}

// The largest --memory that the server starts with, to within 64 KiB.
fn most_memory(program: Str, port: net.Port, piece_size: Size) -> Size {
  var accepted = 0, refused = 32 << 20
  while refused - accepted > 64 << 10 {
    size = (accepted + refused) / 2
    if start_small(program, port, piece_size, size) is some(server) {
      stop(server)
      accepted = size
    } else {
      refused = size
    }
  }

  accepted
}

// The server has to accept at least `least_mib`, so that refusing everything wouldn't pass.
data Fill { piece_size: Size, formats: Size = 1, least_mib: Size = 16 }

const fills: List<Fill> = [
  Fill { piece_size: 128, least_mib: 9 },
  Fill { piece_size: 257, least_mib: 11 },
  Fill { piece_size: 1025, least_mib: 15 },
  Fill { piece_size: 8192, formats: 128 },
  Fill { piece_size: 65_536, least_mib: 19 },
  Fill { piece_size: 65_537 },
  Fill { piece_size: 262_144 },
  Fill { piece_size: 524_289 },
  Fill { piece_size: 1 << 20, formats: 128 },
]

// Whatever its piece size, a server that starts can save all of its --memory.
fn fill_the_most_memory(program: Str, port: net.Port, blocks: [u8], fill: Fill) {
  size = most_memory(program, port, fill.piece_size)
  if size < fill.least_mib << 20 { panic("only {size} bytes are allowed for {fill}") }
  server = start_small(program, port, fill.piece_size, size) else panic("it started before")
  formats = List.filled_by(fill.formats, i => Format { name: "{i}", size: size / fill.formats })
  var owner = Client.new(port)
  owner.announce(blocks, formats)
  owner.quit(blocks, formats.map(format => format.name).join(" "))
  stop(server)
}

fn main() {
  program = Env.get("PROGRAM") else panic("PROGRAM isn't set")
  port = settings.port("PORT") else panic("PORT isn't set")
  blocks = noise()
  for fill in fills { fill_the_most_memory(program, port, blocks, fill) }
}
