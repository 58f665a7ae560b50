// Connecting, copying and shutting down, with the real main on a simulated network and clock. The
// other scenes are in src/scenes.
import tasks
import server/scenarios { checkpoint, close, send_sigterm, wait, write_bytes }
import ./scenes/helpers { long_name, paste_first_piece, receive, send, with_server }

test "the latest selection is on offer until its owner disconnects" with scenarios {
  with_server(() => {
    expect send("viewer", "FORMATS\n") == "FORMATS 0\n"
    expect send("first", "COPY a 1 0\n") == "COPIED 1\n"
    expect send("second", "COPY b 1 0 c 2 0\n") == "COPIED 2\n"
    close("first")
    wait(10m)
    expect send("viewer", "FORMATS\n") == "FORMATS 2 b original c original\n"

    close("second")
    wait(1s)
    expect send("viewer", "FORMATS\n") == "FORMATS 2\n"
  })
}

test "clients that copy at once each get their own selection" with scenarios {
  with_server(() => {
    replies = simulate(only: [], () => tasks.map_index(3, i => send("app-{i}", "COPY a 1 0\n")))
    expect replies.map(reply => reply.lines()[0]).sorted() == ["COPIED 1", "COPIED 2", "COPIED 3"]
  })
}

test "a bad line closes the connection" with scenarios {
  with_server(() => {
    reply = write_bytes(
      "app",
      each("CUT", "COPY a", "x".repeat(40_000).bytes, "x".repeat(70_000).bytes) + "\nFORMATS\n",
      1s,
    )
    expect reply.bytes() == "ERROR bad-request\n"
    expect reply.is_closed()
  })
}

test "a client has 30 seconds to finish a message, however it trickles in" with scenarios {
  with_server(() => {
    _ = send("app", "COPY a 1 0\n")
    _ = send("app", each("FORM", "PIECE 1 4 0\n"))
    wait(20s)
    _ = send("app", "A")
    wait(5s)
    expect send("viewer", "FORMATS\n") == "FORMATS 1 a original\n"
    wait(5s)
    expect send("viewer", "FORMATS\n") == "FORMATS 1\n"
  })
}

test "a client that reads nothing for 60 seconds is disconnected" with scenarios {
  with_server(() => {
    offers = List.filled_by(128, i => "{long_name(i)} 1 0").join(" ")
    _ = send("app", "COPY {offers}\n")
    _ = write_bytes("app", "FORMATS\n".repeat(10), 0s)
    wait(55s)
    expect send("viewer", "FORMATS\n").contains("original")
    wait(10s)
    expect send("viewer", "FORMATS\n") == "FORMATS 1\n"
  })
}

test "there's room for 1,024 clients, and one more when any of them leaves" with scenarios {
  with_server(() => {
    for i in 0..1024 { expect send("client-{i}", "FORMATS\n") == "FORMATS 0\n" }

    expect send("extra", "FORMATS\n") == "ERROR full\n"
    close("client-0")
    wait(1s)
    expect send("next", "FORMATS\n") == "FORMATS 0\n"
  })
}

test "a shutdown doesn't wait for an idle owner" with scenarios {
  with_server(() => {
    expect send("app", "COPY a 1 0\n") == "COPIED 1\n"
    since = checkpoint()
    send_sigterm()
    expect since.exit_codes() == [0]
    expect checkpoint().at - since.at < 1000
  })
}

test "a shutdown tells a paste that it's over" with scenarios {
  with_server(() => {
    paste_first_piece()
    send_sigterm()
    expect receive("viewer") == "ERROR stopping\n"
  })
}
