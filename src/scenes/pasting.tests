// Pasting from an owner, and when its selection is released.
import tasks
import server/scenarios { close, write_bytes }
import ./helpers {
  announce, chunk, end, offer, paste_first_piece, paste_whole, piece, receive, send, serve,
  start_short_paste, with_server,
}

// ## Pasting

test "a paste is fetched a piece at a time" with scenarios {
  with_server(() => {
    paste_first_piece()
    expect send("viewer", "PASTE a\n") == "ERROR busy\n"
    expect send("app", piece(2, "ef")) == ""
    expect receive("viewer") == chunk("ef") + end("abcdef")
    expect send("viewer", "PASTE b\n") == "FAILED unavailable\n"
  })
}

test "a paste isn't cached, and only its own format is fetched" with scenarios {
  with_server(() => {
    announce("app", [("a", "abc"), ("b", "xyz")])
    for ticket in 1..=2 {
      _ = send("viewer", "FORMATS\n")
      expect receive("app") == ""
      _ = send("viewer", "PASTE b\n")
      expect receive("app") == "FETCH {ticket} 1 b 0 3\n"
      expect send("app", piece(ticket, "xyz")) == ""
      expect receive("viewer") == chunk("xyz") + end("xyz")
    }
  })
}

test "an owner can paste its own selection" with scenarios {
  with_server(() => {
    _ = send("app", "COPY {offer("a", "abc")} {offer("empty", "")}\n")
    expect send("app", "PASTE A\n") == "BEGIN 1 a original\nFETCH 1 1 a 0 3\n"
    expect send("app", piece(1, "abc")) == chunk("abc") + end("abc")
    expect send("app", "PASTE empty\n") == "BEGIN 1 empty original\nEND 0 00000000\n"
  })
}

test "a paste keeps its selection when something new is copied" with scenarios {
  with_server(() => {
    paste_first_piece()
    expect send(each("app", "other"), "COPY {offer("a", "uvwxyz")}\n") == "COPIED 2\n"
    _ = send("app", piece(2, "ef"))
    expect receive("viewer") == chunk("ef") + end("abcdef")
  })
}

test "a paste fails plainly if its owner's answer is no good" with scenarios {
  with_server(() => {
    paste_first_piece()
    (answer, outcome) = each(
      (copy "REFUSE 2\n".bytes, "FAILED refused\n"),
      (copy "PIECE 2 2 0\nef".bytes, "FAILED corrupt\n"),
      (piece(2, "e"), "FAILED corrupt\n"),
      (piece(2, "efg"), "FAILED corrupt\n"),
      (piece(2, "yz"), chunk("yz") + "FAILED changed\n"),
    )
    _ = send("app", answer)
    expect receive("viewer") == outcome
  })
}

test "a piece that's too long is corrupt, and none of it is read as a command" with scenarios {
  with_server(() => {
    start_short_paste()
    expect send("app", "PIECE 1 9 00000000\nQUIT\nabcd") == ""
    expect receive("viewer") == "FAILED corrupt\n"
    expect send("viewer", "RESUME\n") == "BEGIN 1 a original\n"
    expect receive("app") == "FETCH 2 1 a 0 4\n"
    expect send("app", piece(2, "abcd")) == ""
    expect receive("viewer") == chunk("abcd") + "END 4 ed82cd11\n"
  })
}

test "a piece of more than a mebibyte closes its owner's connection" with scenarios {
  with_server(() => {
    start_short_paste()
    reply = write_bytes("app", "PIECE 1 1048577 0\n", 1s)
    expect reply.bytes() == "ERROR bad-request\n" and reply.is_closed()
    expect receive("viewer") == "FAILED gone\n"
    expect send("viewer", "RESUME\n") == "FAILED unavailable\n"
    expect send("viewer", "FORMATS\n") == "FORMATS 1\n"
  })
}

test "a paste fails plainly if its owner disconnects" with scenarios {
  with_server(() => {
    paste_first_piece()
    _ = send("app", each("", "PIECE 2 2 0\ne"))
    close("app")
    expect receive("viewer") == "FAILED gone\n"
  })
}

test "only the owner can answer a ticket, and only once" with scenarios {
  with_server(() => {
    paste_first_piece()
    _ = send("stranger", piece(2, "yz"))
    _ = send("app", piece(1, "yz"))
    expect receive("viewer") == ""
    _ = send("app", piece(2, "ef"))
    expect receive("viewer") == chunk("ef") + end("abcdef")
  })
}

test "pastes that race a quit and a new copy each get one selection whole" with scenarios {
  with_server(() => {
    announce("app", [("a", "abcdef")])
    (farewell, _, pastes) = simulate(
      only: [],
      () => tasks.all(
        () => serve("app", "QUIT\n", [("a", "abcdef")]),
        () => serve("other", "COPY {offer("a", "uvwxyz")}\n", [("a", "uvwxyz")]),
        () => tasks.map_index(2, i => paste_whole("viewer-{i}")),
      ),
    )

    expect farewell.ends_with("BYE\n")
    for paste in pastes {
      expect paste == "BEGIN 1 a original\n" + chunk("abcd") + chunk("ef") + end("abcdef")
        or paste == "BEGIN 2 a original\n" + chunk("uvwx") + chunk("yz") + end("uvwxyz")
    }
  })
}

// ## Releasing and canceling

test "a replaced selection is released at once if nobody is pasting it" with scenarios {
  with_server(() => {
    _ = send("app", "COPY a 1 0\n")
    expect send("app", "COPY b 1 0\n") == "COPIED 2\nRELEASE 1\n"
    _ = send("other", "COPY\n")
    expect receive("app") == "RELEASE 2\n"
  })
}

test "a replaced selection is released when its last paste ends" with scenarios {
  with_server(() => {
    paste_first_piece()
    _ = send("other", "COPY b 1 0\n")
    expect receive("app") == ""

    var heard = ""
    match each(0..3) {
      0 => heard = send("app", piece(2, "ef"))
      1 => expect send("viewer", "CANCEL\n") == "FAILED canceled\n"
      else => close("viewer")
    }

    expect heard + receive("app") == "RELEASE 1\n"
  })
}

test "a canceled paste's late piece doesn't reach the next paste" with scenarios {
  with_server(() => {
    paste_first_piece()
    expect send("viewer", "CANCEL\nCANCEL\nPASTE a\n") == "FAILED canceled\nBEGIN 1 a original\n"
    expect send("app", piece(2, "ef")) == "FETCH 3 1 a 0 4\n"
    expect receive("viewer") == ""
  })
}
