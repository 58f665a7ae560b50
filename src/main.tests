// These tests run the real main on a simulated network and clock.
import tasks
import server/scenarios { checkpoint, close, send_sigterm, wait, write_bytes }

fn with_server(scenario: fn()) { scenarios.run(main, settings: ["--port", "8090"], scenario) }

// Sends text on the named connection, which stays open, and returns what arrives within a second.
fn send(connection: Str, text: Str) -> Text {
  write_bytes(connection, text, 1s).bytes().utf8_lossy()
}

test "the latest selection is on offer until its owner disconnects" with scenarios {
  with_server(() => {
    expect send("viewer", "FORMATS\n") == "FORMATS 0\n"
    expect send("first", "COPY a 1 0\n") == "COPIED 1\n"
    expect send("second", "COPY b 1 0 c 2 0\n") == "COPIED 2\n"
    close("first")
    wait(10m)
    expect send("viewer", "FORMATS\n") == "FORMATS 2 b original c original\n"

    close("second")
    wait(1s)
    expect send("viewer", "FORMATS\n") == "FORMATS 2\n"
  })
}

test "clients that copy at once each get their own selection" with scenarios {
  with_server(() => {
    replies = simulate(only: [], () => tasks.map_index(3, i => send("app-{i}", "COPY a 1 0\n")))
    expect replies.map(reply => reply.lines()[0]).sorted() == ["COPIED 1", "COPIED 2", "COPIED 3"]
  })
}

test "a bad line closes the connection" with scenarios {
  with_server(() => {
    reply = write_bytes("app", each("CUT", "COPY a", "x".repeat(40_000).bytes) + "\nFORMATS\n", 1s)
    expect reply.bytes() == "ERROR bad-request\n"
    expect reply.is_closed()
  })
}

test "a shutdown doesn't wait for an idle owner" with scenarios {
  with_server(() => {
    expect send("app", "COPY a 1 0\n") == "COPIED 1\n"
    since = checkpoint()
    send_sigterm()
    expect since.exit_codes() == [0]
    expect checkpoint().at - since.at < 1000
  })
}
