// Carrying on a paste that has stopped.
import tasks
import server/scenarios { close, wait, write_bytes }
import ./helpers {
  announce, chunk, crowded_copy, end, latin1, paste_first_piece, paste_whole, piece, receive, send,
  serve, size_and_checksum, utf16, utf8, with_server,
}

const digits = "0123456789"
const begin_digits = "BEGIN 1 a original\n"
const end_digits = "END 10 a684c7c6\n"

fn refuse(ticket: Int) {
  expect send("app", "REFUSE {ticket}\n") == ""
  expect receive("viewer") == "FAILED refused\n"
}

test "a stopped paste carries on from its next byte, however much later" with scenarios {
  with_server(memory: 100, () => {
    paste_first_piece(digits)
    (connection, line, reason) = each(
      ("app", "REFUSE 2\n", "refused"),
      ("app", "PIECE 2 4 0\n4567", "corrupt"),
      ("app", "", "timeout"),
      ("viewer", "CANCEL\n", "canceled"),
    )
    heard = send(connection, line)
    wait(1h)
    expect heard + receive("viewer") == "FAILED {reason}\n"

    expect send("viewer", "CANCEL\nFORMATS\nRESUME\n") == "FORMATS 1 a original\n" + begin_digits
    expect receive("app") == "FETCH 3 1 a 4 4\n"
    expect send("app", piece(3, "4567")) == "FETCH 4 1 a 8 2\n"
    expect send("app", piece(4, "89")) == ""
    expect receive("viewer") == chunk("4567") + chunk("89") + end_digits
    expect send("viewer", "RESUME\n") == "FAILED unavailable\n"
  })
}

test "a resumed paste ignores its old fetch, and can be resumed again" with scenarios {
  with_server(memory: 100, () => {
    paste_first_piece(digits)
    expect send("viewer", "CANCEL\n") == "FAILED canceled\n"
    expect send("viewer", "RESUME\n") == begin_digits
    expect receive("app") == "FETCH 3 1 a 4 4\n"
    (first, second) = each((2, 3), (3, 2))
    expect send("app", piece(first, "4567") + piece(second, "4567")) == "FETCH 4 1 a 8 2\n"
    expect send("app", "PIECE 4 2 0\n89") == ""
    expect receive("viewer") == chunk("4567") + "FAILED corrupt\n"

    expect send("viewer", "RESUME\n") == begin_digits
    expect receive("app") == "FETCH 5 1 a 8 2\n"
    expect send("app", piece(5, "89")) == ""
    expect receive("viewer") == chunk("89") + end_digits
  })
}

test "a stopped paste keeps no owner waiting, and carries on if it was saved" with scenarios {
  (memory, saved, reply) = each(
    (100, "SAVED a", begin_digits + chunk("4567") + chunk("89") + end_digits),
    (9, "SAVED", "FAILED gone\n"),
  )
  with_server(memory: memory, () => {
    paste_first_piece(digits)
    refuse(2)
    expect serve("app", "QUIT\n", [("a", digits)]) == "{saved}\nBYE\n"
    expect send("viewer", "RESUME\n") == reply
    expect send("viewer", "RESUME\n") == "FAILED unavailable\n"
  })
}

test "RESUME only carries on the last PASTE of its own connection" with scenarios {
  with_server(memory: 100, () => {
    paste_first_piece(digits)
    expect send("viewer", "RESUME\n") == "ERROR busy\n"
    refuse(2)
    expect send("other", "RESUME\n") == "FAILED unavailable\n"
    expect send("other", "RESUME a\n") == "ERROR bad-request\n"
    expect send("viewer", "PASTE b\nRESUME\n") == "FAILED unavailable\n".repeat(2)
  })
}

test "a conversion is resumed in the middle of a character" with scenarios {
  with_server(memory: 100, () => {
    text = "ab€cd"
    announce("app", [(utf8, text)])
    expect send("viewer", "PASTE {utf16}\n") == "BEGIN 1 {utf16} lossless\n"
    _ = send("app", piece(1, text.bytes[..4]))
    expect receive("viewer") == chunk("a\0b\0")
    refuse(2)

    expect send("viewer", "RESUME\n") == "BEGIN 1 {utf16} lossless\n"
    expect receive("app") == "FETCH 3 1 {utf8} 4 3\n"
    expect send("app", piece(3, text.bytes[4..])) == ""
    rest: List<u8> = [0xac, 0x20, 0x63, 0, 0x64, 0]
    expect write_bytes("viewer", "", 1s).bytes()
      == concat(["DATA {size_and_checksum(rest)}\n", rest, "END 10 c87ca821\n"])
  })
}

test "a resumed paste fails for good if its owner changes the contents or leaves" with scenarios {
  with_server(() => {
    paste_first_piece()
    refuse(2)
    expect send("viewer", "RESUME\n") == "BEGIN 1 a original\n"
    if each(false, true) {
      close("app")
      expect receive("viewer") == "FAILED gone\n"
    } else {
      _ = send("app", piece(3, "yz"))
      expect receive("viewer") == chunk("yz") + "FAILED changed\n"
    }

    expect send("viewer", "RESUME\n") == "FAILED unavailable\n"
  })
}

test "a resumed paste keeps its label, so it fails for good on malformed text" with scenarios {
  with_server(() => {
    formats = [(utf16, "a\0b")]
    announce("app", formats)
    expect send("viewer", "PASTE {utf8}\n") == "BEGIN 1 {utf8} lossless\n"
    expect send("viewer", "CANCEL\n") == "FAILED canceled\n"
    expect serve("app", "QUIT\n", formats) == "SAVED {utf16}\nBYE\n"
    expect send("viewer", "FORMATS\n").contains("{utf8} lossy")
    expect send("viewer", "RESUME\n")
      == "BEGIN 1 {utf8} lossless\n" + chunk("a") + "FAILED malformed\n"
    expect send("viewer", "RESUME\n") == "FAILED unavailable\n"
  })
}

test "an original that wasn't saved isn't resumed from its stand-in" with scenarios {
  with_server(() => {
    formats = [(latin1, "????"), (utf8, "€€€€")]
    announce("app", formats)
    expect send("viewer", "PASTE {utf8}\nCANCEL\n") == "BEGIN 1 {utf8} original\nFAILED canceled\n"
    expect serve("app", "QUIT\n", formats) == "SAVED {latin1}\nBYE\n"
    expect send("viewer", "RESUME\n") == "FAILED gone\n"
  })
}

test "a stopped paste doesn't put off the release of its selection" with scenarios {
  with_server(() => {
    paste_first_piece(digits)
    refuse(2)
    expect send("viewer", "COPY a 10 a684c7c6\nRESUME\n") == "COPIED 2\nFAILED gone\n"
    expect receive("app") == "RELEASE 1\n"
  })
}

test "a replaced selection can be resumed while another paste holds it" with scenarios {
  with_server(() => {
    paste_first_piece(digits)
    refuse(2)
    expect send("other", "PASTE a\nCOPY a 1 0\n") == begin_digits + "COPIED 2\n"
    expect send("viewer", "RESUME\n") == begin_digits
    expect send("other", "CANCEL\n") == "FAILED canceled\n"
    expect receive("app") == "FETCH 3 1 a 0 4\nFETCH 4 1 a 4 4\n"
    expect serve("app", piece(4, "4567"), [("a", digits)]) == "RELEASE 1\n"
    expect receive("viewer") == chunk("4567") + chunk("89") + end_digits
  })
}

test "a client that has sent QUIT can't resume" with scenarios {
  with_server(memory: each(0, 100), () => {
    paste_first_piece(digits)
    expect send("app", "PASTE a\nQUIT\n").contains("FAILED canceled\n")
    expect send("app", "RESUME\n") == "ERROR busy\n"
  })
}

test "a resumed paste that's waiting its turn fetches nothing once it's saved" with scenarios {
  with_server(() => {
    _ = send("app", crowded_copy())
    for _ in 0..8 { _ = send("viewer", "PASTE a\n") + send("viewer", "CANCEL\n") }

    expect send("viewer", "RESUME\n") == "BEGIN 1 a original\n"
    expect receive("app").lines().size == 8
    expect send("app", "QUIT\n") == "FETCH 10 1 a 0 3\n"

    // The viewer isn't reading, so a turn comes free before its paste has found the copy.
    _ = write_bytes("viewer", "FORMATS\n".repeat(10), 0s)
    expect send("app", piece(10, "abc") + piece(1, "abc")) == "SAVED a\nBYE\n"
    heard = receive("viewer")
    expect heard.count(chunk("abc")) == 1 and heard.count(end("abc")) == 1
  })
}

test "resumes that race their owner's quit each get just the rest" with scenarios {
  with_server(() => {
    paste_first_piece(digits)
    refuse(2)
    expect send("other", "PASTE a\nCANCEL\n") == begin_digits + "FAILED canceled\n"
    (farewell, pastes) = simulate(
      only: [],
      () => tasks.all(
        () => serve("app", "QUIT\n", [("a", digits)]),
        () => tasks.map(["viewer", "other"], connection => paste_whole(connection, "RESUME\n")),
      ),
    )

    rest = chunk("4567") + chunk("89") + end_digits
    expect farewell == "SAVED a\nBYE\n"
    expect pastes == [begin_digits + rest, begin_digits + chunk("0123") + rest]
  })
}
