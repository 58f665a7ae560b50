// A clipboard server. README.md describes its protocol.
import cli
import net
import runtime
import tasks
import server/config
import server/listener
import ./budget
import ./clipboard { Shared }
import ./fetching { PieceSize }
import ./talk

// Serves a clipboard to the programs on this machine.
data Options is cli.Cli {
  port: net.Port,                   // where to listen, on 127.0.0.1
  memory: Size = 268_435_456,       // how many bytes to keep for applications that have quit
  piece_size: PieceSize = 262_144,  // how many bytes to fetch at a time
}

// The exit code is 2 for a bad option, and 1 for any other failure.
fn main() {
  options = cli.read<Options>("clipboard")
  limit = Size(runtime.read(:memory_limit) else Size.largest())
  most_clients = Size(talk.options.effective_max_connections())
  shares = budget.share_out(limit, options.memory, options.piece_size, most_clients)
    else fail config.exit_error(
      2,
      "--memory is more than this process can hold at this --piece-size",
    )
  if shares.clients < talk.max_clients { Log.line("there's room for {shares.clients} clients") }

  with Shared = clipboard.new(options.piece_size, options.memory) {
    has_listened = listener.serve(
      "127.0.0.1",
      options.port,
      listener.Options { ..talk.options, max_connections: shares.clients },
      port => Console.line("listening on 127.0.0.1:{port}"),
      connection => talk.handle_connection(edit connection, shares),
      talk.send_goodbye,
    )
    if not has_listened { tasks.quit(1) }
  }
}
