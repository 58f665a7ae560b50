// When a fetch is sent, and when it times out.
import net
import tasks
import server/scenarios { wait }
import ./helpers {
  announce, chunk, crowded_copy, end, offer, paste_first_piece, piece, receive, send, serve,
  with_server,
}

// The test's own connections carry on meanwhile.
fn pause_server(time: Duration) { scenarios.main_host().pause(time) }

// Unlike a named connection, this one can write without reading.
type Socket { conn: net.Conn }

fn Socket.new() -> Socket { Socket { conn: net.connect("127.0.0.1", scenarios.port) } }

fn Socket.post(self, text: [u8]) {
  expect tasks.idle_write_timeout(60s, () => Net.write(@conn, text)) is :sent
}

// Reads until the server has been quiet for 200 ms.
fn Socket.receive(self) -> Text {
  var heard = List<u8>()
  while tasks.limit_waits(200ms, () => Net.read(@conn, edit heard, 1 << 16)) is :ok(_) {}

  heard.utf8_lossy()
}

fn Socket.send(self, text: [u8]) -> Text {
  @post(text)
  @receive()
}

// These count from the FETCH.
type EarlySecond = Int where 0 <= it <= 28
type Second = Int where 0 <= it <= 50

// What keeps the server from an owner's answer.
data Obstacles {
  pause: (EarlySecond, Second)?,
  is_owner_unread: Bool,  // The owner asks for more than its connection holds, and doesn't read it.
  chatter: [u8; 3],       // what the owner says first
}

const chatter: List<Text> = ["", "FORMATS\n", "CANCEL\n", "REFUSE 99\n", "PIECE 99 2 0\n\n\n"]

fn new_owner() -> Socket {
  app = Socket.new()
  expect app.send(crowded_copy()) == "COPIED 1\n"
  app
}

// Plays out the 30 seconds after a FETCH, and any pause, with 3 seconds to spare.
fn Obstacles.play(self, app: Socket, answer_at: EarlySecond?) {
  if @is_owner_unread { app.post("FORMATS\n".repeat(5)) }
  (pause_start, pause_end) = @pause else (0, 0)
  for second in 0..max(31, pause_end + 3) {
    if second == pause_start and pause_end > second {
      pause_server(Duration.from_seconds(pause_end - second))
    }

    if second == (answer_at else 0) {
      app.post(@chatter.map(pick => copy chatter[Int(pick) % chatter.size]).join(""))
    }

    if second == answer_at { app.post(piece(1, "abc")) }
    wait(1s)
  }
}

// ## Slow owners

test "a paste fails plainly after 30 seconds without its piece, whatever else is said"
    with scenarios {
  with_server(() => {
    paste_first_piece()
    wait(25s)
    expect send("viewer", "FORMATS\n") == "FORMATS 1 a original\n"
    wait(5s)
    expect receive("viewer") == "FAILED timeout\n"
  })
}

test "an owner is asked for eight pieces at a time, in the order they were wanted" with scenarios {
  with_server(() => {
    _ = send("app", "COPY {offer("a", "abcdef")}\n")
    for i in 1..=10 { _ = send("viewer-{i}", "PASTE a\n") }

    expect receive("app") == List.filled_by(8, i => "FETCH {i + 1} 1 a 0 4\n").join("")
    expect send("app", piece(1, "abcd")) == "FETCH 9 1 a 0 4\n"
    _ = send("viewer-2", "CANCEL\n")
    expect receive("app") == ""
    _ = send("stranger", "REFUSE 2\n")
    expect receive("app") == ""
    expect send("app", piece(2, "abcd")) == "FETCH 10 1 a 0 4\n"
    expect send("app", "REFUSE 3\n") == "FETCH 11 1 a 4 2\n"
  })
}

test "canceled pastes don't pile up fetches for their owner" with scenarios {
  with_server(() => {
    announce("app", [("a", "abc")])
    for _ in 0..10 {
      _ = send("viewer", "PASTE a\n")
      _ = send("viewer", "CANCEL\n")
    }

    expect receive("app").lines().size == 8
  })
}

test "a fetch that's never answered gives up its turn after 30 seconds" with scenarios {
  with_server(() => {
    announce("app", [("a", "abc")])
    for _ in 0..8 {
      _ = send("viewer", "PASTE a\n")
      _ = send("viewer", "CANCEL\n")
    }

    expect receive("app").lines().size == 8
    wait(20s)
    _ = send("viewer", "PASTE a\n")
    wait(5s)
    expect receive("app") == ""
    wait(5s)
    expect receive("app") == "FETCH 9 1 a 0 3\n"
  })
}

// ## A server that's late

test "pieces that arrive while the server is paused still count" with scenarios {
  with_server(piece_size: 100, () => {
    expect send("app", "COPY a 5 3610a686\n") == "COPIED 1\n"
    expect send("viewer", "PASTE a\n") == "BEGIN 1 a original\n"
    expect send("app", "QUIT\n") == "FETCH 1 1 a 0 5\nFETCH 2 1 a 0 5\n"
    pause_server(33s)
    expect send("app", piece(1, "hello") + piece(2, "hello")) == ""
    wait(33s)
    expect receive("app") == "SAVED a\nBYE\n"
    expect receive("viewer") == chunk("hello") + end("hello")
    expect send("viewer", "FORMATS\n") == "FORMATS 1 a original\n"
  })
}

test "a piece counts even if its owner is slow to read a paste of its own" with scenarios {
  with_server(piece_size: 100_000, memory: 300_000, () => {
    app = Socket.new()
    expect app.send("COPY a 5 3610a686\n") == "COPIED 1\n"
    expect send("viewer", "PASTE a\n") == "BEGIN 1 a original\n"
    expect app.receive() == "FETCH 1 1 a 0 5\n"
    big = "e".repeat(300_000)
    announce("other", [("big", big)], selection: 2)
    expect serve("other", "QUIT\n", [("big", big)]) == "SAVED big\nBYE\n"

    app.post("PASTE big\n")
    wait(1s)
    app.post(piece(1, "hello"))
    wait(35s)
    expect app.receive().contains(end(big))
    expect receive("viewer") == chunk("hello") + end("hello")
  })
}

test "whatever holds the server up, a paste times out exactly if its piece wasn't sent in time" (
  obstacles: Obstacles,
  answer_at: EarlySecond?,
) with scenarios {
  with_server(() => {
    app = new_owner()
    expect send("viewer", "PASTE a\n") == "BEGIN 1 a original\n"
    expect app.receive() == "FETCH 1 1 a 0 3\n"
    obstacles.play(app, answer_at)
    expect receive("viewer")
      == if answer_at is none { "FAILED timeout\n" } else { chunk("abc") + end("abc") }
  })
}

test "whatever holds the server up, a rescue saves exactly what was sent in time" (
  obstacles: Obstacles,
  answer_at: EarlySecond?,
) with scenarios {
  with_server(() => {
    app = new_owner()
    expect app.send("QUIT\n") == "FETCH 1 1 a 0 3\n"
    obstacles.play(app, answer_at)
    heard = if answer_at is none and obstacles.is_owner_unread {
      app.send(piece(1, "abc"))
    } else {
      app.receive()
    }

    expect heard.lines().filter(line => not line.starts_with("FORMATS"))
      == [if answer_at is none { "SAVED" } else { "SAVED a" }, "BYE"]
  })
}

test "a pause costs nothing to pieces that couldn't be sent until it was over" with scenarios {
  // The connection holds less than one piece, and some of the pastes are waiting for a turn.
  contents = "e".repeat(100_000)
  with_server(piece_size: contents.size, () => {
    app = Socket.new()
    _ = app.send("COPY {offer("a", contents)}\n")
    for i in 1..=10 { _ = send("viewer-{i}", "PASTE a\n") }

    pause_server(33s)
    for ticket in 1..=10 {
      app.post(piece(ticket, contents))
      wait(1s)
    }

    for i in 1..=10 { expect receive("viewer-{i}").ends_with(end(contents)) }
  })
}

test "a rescue's 30 seconds don't start until its FETCH could be written" with scenarios {
  with_server(() => {
    app = new_owner()
    app.post("FORMATS\nQUIT\nFORMATS\n")
    wait(45s)
    expect app.receive().ends_with("FETCH 1 1 a 0 3\n")
    wait(25s)
    expect app.send(piece(1, "abc")) == "SAVED a\nBYE\n"
  })
}

test "an answer that arrives while BYE is being written is dropped" with scenarios {
  with_server(() => {
    app = new_owner()
    expect app.send("QUIT\n") == "FETCH 1 1 a 0 3\n"
    app.post(concat(["FORMATS\n", piece(1, "abc"), "FORMATS\nREFUSE 99\n"]))
    wait(1s)
    expect app.receive().ends_with("BYE\n")
  })
}

test "a piece that's still trickling in after 30 seconds is late" with scenarios {
  with_server(() => {
    app = new_owner()
    _ = send("viewer", "PASTE a\n")
    if each(false, true) { app.post("FORMATS\n".repeat(5)) }
    wait(10s)
    for byte in piece(1, "abc") {
      app.post([byte])
      wait(1.1s)
    }

    expect receive("viewer") == "FAILED timeout\n"
  })
}
