// A clipboard server. README.md describes its protocol.
import cli
import net
import runtime
import tasks
import server/config
import server/listener
import ./budget { max_clients, share_out }
import ./clipboard { Shared }
import ./fetching { PieceSize }
import ./talk

// Serves a clipboard to the programs on this machine.
data Options is cli.Cli {
  port: net.Port,                   // where to listen, on 127.0.0.1
  memory: Size = 268_435_456,       // how many bytes to keep for applications that have quit
  piece_size: PieceSize = 262_144,  // how many bytes to fetch at a time
}

// The exit code is 2 for a bad option, and 1 for any other failure.
fn main() {
  options = cli.read<Options>("clipboard")
  process_memory = Size(runtime.read(:memory_limit) else Size.largest())
  budget = share_out(process_memory, options.memory, options.piece_size, talk.listener_slots())
    else fail config.exit_error(
      2,
      "--memory is more than this process can hold at this --piece-size",
    )
  if budget.clients < max_clients { Log.line("there's room for {budget.clients} clients") }

  with Shared = clipboard.new(options.piece_size, options.memory) {
    has_listened = listener.serve(
      "127.0.0.1",
      options.port,
      talk.listener_options(budget.clients),
      port => Console.line("listening on 127.0.0.1:{port}"),
      connection => talk.handle_connection(edit connection, budget),
      talk.send_goodbye,
    )
    if not has_listened { tasks.quit(1) }
  }
}
