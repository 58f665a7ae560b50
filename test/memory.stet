// Runs the built server in a process with little memory.
import ./client { Client, Format }
import ./launching { Setup, stop }

// The server has to accept at least `least_mib`, so that refusing everything wouldn't pass.
data Fill { limit: Literal = "32M", piece_size: Size, formats: Size = 1, least_mib: Size = 16 }

const fills: List<Fill> = [
  Fill { piece_size: 128, least_mib: 8 },
  Fill { piece_size: 257, least_mib: 10 },
  Fill { piece_size: 1025, least_mib: 13 },
  Fill { piece_size: 8192, formats: 128, least_mib: 14 },
  Fill { piece_size: 65_536 },
  Fill { piece_size: 65_537, least_mib: 14 },
  Fill { piece_size: 262_144, least_mib: 11 },
  Fill { piece_size: 524_289, least_mib: 8 },
  Fill { piece_size: 1 << 20, formats: 128, least_mib: 2 },
  Fill { limit: "64M", piece_size: 524_289, least_mib: 25 },
  Fill { limit: "64M", piece_size: 1 << 20, formats: 128, least_mib: 19 },
]

// Whatever its piece size, a server that starts can save all of its --memory.
fn fill_the_most_memory(setup: Setup, fill: Fill) {
  small = Setup { ..setup, limit: fill.limit, piece_size: fill.piece_size }
  size = small.most_memory()
  if size < fill.least_mib << 20 { panic("only {size} bytes are allowed for {fill}") }
  server = Setup { ..small, memory: size }.start()
  formats = List.filled_by(fill.formats, i => Format { name: "{i}", size: size / fill.formats })
  var owner = Client.new(setup.port)
  owner.announce(formats)
  owner.quit(formats.map(format => format.name).join(" "))
  stop(server)
}

fn main() {
  setup = Setup.from_env()
  for fill in fills { fill_the_most_memory(setup, fill) }
}
