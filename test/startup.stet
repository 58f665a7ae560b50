// Checks which settings the built server refuses as it starts, and how many clients it admits.
import ./client { Client, check }
import ./launching { Launch, Setup, stop }

fn check_exit(launch: Launch, code: Int, cause: Str) {
  if launch is :exited(actual) and actual == code { return }
  panic("the server didn't exit with {code} for {cause}")
}

fn refuse_bad_options(setup: Setup) {
  check_exit(setup.launch_with([]), 2, "no --port")
  for option in ["--piece-size 0", "--piece-size 1048577", "--memory -1", "--memory {1 << 56}"] {
    arguments = "--port {setup.port} {option}".words().map(word => "{word}")
    check_exit(setup.launch_with(arguments), 2, option)
  }
}

fn refuse_a_port_in_use(setup: Setup) {
  server = setup.start()
  check_exit(setup.launch(), 1, "a port that's in use")
  stop(server)
}

fn fill_a_small_process(setup: Setup) {
  server = Setup { ..setup, limit: "512M", is_log_piped: true }.start()
  log = Exec.stream(server, :error)?.next() else panic("the server logged nothing")
  if not log.contains("there's room for 42 clients") { panic("it logged {log.utf8_lossy()}") }

  var admitted = List<Client>()
  for _ in 0..42 { admitted.push(ask_for_formats(setup, "FORMATS 0")) }

  _ = ask_for_formats(setup, "ERROR full")
  admitted.clear()
  stop(server)
}

fn ask_for_formats(setup: Setup, reply: Str) -> Client {
  var client = Client.new(setup.port)
  client.say("FORMATS")
  check(client.hear(), reply)
  client
}

fn main() {
  setup = Setup.from_env()
  refuse_bad_options(setup)
  refuse_a_port_in_use(setup)
  fill_a_small_process(setup)
}
