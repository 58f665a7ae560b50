// Starts and stops the built server, for the scripts in this folder.
import exec
import net
import settings
import tasks

// How to run the server. What's none is left at its default.
pub data Setup {
  program: Text,
  port: net.Port,
  memory: Size? = none,
  piece_size: Size? = none,
  limit: Literal? = none,  // on all of the process's memory, written like "32M"
  is_log_piped: Bool = false,
}

// A server that exits has printed nothing, so it hasn't said that it's listening.
pub type Launch = listening(exec.Child) | exited(code: Int)

// `stet test` gives each script the server's path, and a free port with a few more after it.
pub fn Setup.from_env() -> Setup {
  program = Env.get("PROGRAM") else panic("PROGRAM isn't set")
  port = settings.port("PORT") else panic("PORT isn't set")
  Setup { program: copy Str(program), port }
}

fn Setup.arguments(self) -> List<Text> {
  var arguments: List<Text> = ["--port", "{@port}"]
  if @memory is some(size) { arguments.extend(["--memory", "{size}"]) }
  if @piece_size is some(size) { arguments.extend(["--piece-size", "{size}"]) }
  arguments
}

pub fn Setup.launch(self) -> Launch { @launch_with(@arguments()) }

pub fn Setup.launch_with(self, arguments: [Text]) -> Launch {
  var start = exec.Start { output: :pipe, error: if @is_log_piped { :pipe } else { :inherit } }
  if @limit is some(limit) {
    start.settings.push(exec.EnvVar { name: "STET_MEMORY", value: "{limit}" })
  }

  :started(server) = exec.start(exec.any_program(@program, arguments), start)
    else panic("the server couldn't be run")
  if Exec.stream(server, :output)?.next() is not none { return :listening(server) }
  :exited(code) = tasks.limit_waits(10s, () => Exec.wait(server))
    else panic("the server neither listened nor exited")
  :exited(code)
}

pub fn Setup.start(self) -> exec.Child {
  :listening(server) = @launch() else panic("the server didn't start with {self}")
  server
}

pub fn stop(take server: exec.Child) {
  if exec.stop(server, :term, 10s) is not :exited(0) { panic("the server didn't stop cleanly") }
}

// The largest --memory that the server starts with, to within 64 KiB.
pub fn Setup.most_memory(self) -> Size {
  mebibytes = @limit?.trim_suffix("M").to_int() else panic("the process has no limit")
  var accepted = 0, refused = Size(mebibytes << 20)
  while refused - accepted > 64 << 10 {
    size = (accepted + refused) / 2
    match (Setup { ..self, memory: size }).launch() {
      :listening(server) => {
        stop(server)
        accepted = size
      }
      :exited(2) => refused = size
      :exited(code) => panic("the server exited with {code}, and not 2")
    }
  }

  accepted
}
