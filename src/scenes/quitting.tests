// What's saved when an owner quits.
import server/scenarios { close, wait, write_bytes }
import ./helpers {
  announce, chunk, end, latin1, offer, paste_first_piece, paste_saved, piece, receive, send, serve,
  start_short_paste, utf16, utf8, with_server,
}

// Each of these preserves three formats until it's found to differ from the other, and then two.
const marked_utf16: [u8] = [0xff, 0xfe, 'a', 0, 'b', 0, 'c', 0, 'd', 0]

// ## Quitting

test "the most formats that fit outlive their owner, and no others are offered" with scenarios {
  with_server(() => {
    formats = [("big", "0123456789"), ("a", "abcdef"), ("b", "xyz"), ("empty", "")]
    announce("app", formats)
    expect serve("app", "QUIT\n", formats) == "SAVED a b empty\nBYE\n"
    expect send("viewer", "FORMATS\n") == "FORMATS 1 a original b original empty original\n"
    expect send("viewer", "PASTE a\n")
      == "BEGIN 1 a original\n" + chunk("abcd") + chunk("ef") + end("abcdef")
    expect send("viewer", "PASTE big\n") == "FAILED unavailable\n"
  })
}

test "a format that isn't handed over gives its room to another" with scenarios {
  with_server(() => {
    announce("app", [("a", "abcdef"), ("b", "0123456")])
    supplied = [(each("a", "not a"), "ABCDEF"), ("b", "0123456")]
    expect serve("app", "QUIT\n", supplied) == "SAVED b\nBYE\n"
  })
}

test "an empty format with the wrong crc is neither pasted nor saved" with scenarios {
  with_server(() => {
    expect send("app", "COPY a 0 1 b 0 0\n") == "COPIED 1\n"
    expect send("viewer", "PASTE a\n") == "BEGIN 1 a original\nFAILED changed\n"
    expect send("app", "QUIT\n") == "SAVED b\nBYE\n"
    expect send("viewer", "FORMATS\n") == "FORMATS 1 b original\n"
  })
}

test "a format whose piece is 30 seconds late gives its room to another" with scenarios {
  with_server(() => {
    announce("app", [("a", "abcdef"), ("b", "0123456")])
    expect send("app", "QUIT\n") == "FETCH 1 1 a 0 4\n"
    wait(25s)
    expect receive("app") == ""
    wait(5s)
    expect receive("app") == "FETCH 2 1 b 0 4\n"
    expect send("app", piece(1, "abcd")) == ""
    expect serve("app", piece(2, "0123"), [("b", "0123456")]) == "SAVED b\nBYE\n"
  })
}

test "a rescue doesn't wait in line behind pastes" with scenarios {
  with_server(() => {
    announce("app", [("a", "abc"), ("big", "0123456789a")])
    for i in 1..=10 { _ = send("viewer-{i}", "PASTE big\n") }

    expect receive("app").lines().size == 8
    expect send("app", "QUIT\n") == "FETCH 11 1 a 0 3\n"
    expect send("app", piece(11, "abc")) == "SAVED a\n"
  })
}

test "Latin-1 stands in for UTF-8 only if it gives the same text" with scenarios {
  with_server(() => {
    (text, saved) = each(("cost 5?", latin1), ("cost 5€", utf8))
    formats = [(latin1, "cost 5?"), (utf8, text)]
    announce("app", formats)
    expect serve("app", "QUIT\n", formats) == "SAVED {saved}\nBYE\n"
    expect send("viewer", "PASTE {utf8}\n").ends_with(end(text))
  })
}

test "a stand-in for an original that didn't fit is labeled lossy" with scenarios {
  with_server(() => {
    formats = [(latin1, "????"), (utf8, "€€€€")]
    announce("app", formats)
    expect serve("app", "QUIT\n", formats) == "SAVED {latin1}\nBYE\n"
    expect send("viewer", "FORMATS\n") == "FORMATS 1 {latin1} original {utf8} lossy {utf16} lossy\n"
  })
}

test "an owner that dies while it quits leaves only the formats that are whole" with scenarios {
  with_server(() => {
    announce("app", [("a", "abcdef"), ("b", "xyz")])
    expect send("app", "QUIT\n") == "FETCH 1 1 b 0 3\n"
    expect send("app", "QUIT\nCOPY\nPASTE a\n") == "ERROR busy\n".repeat(3)
    expect send("app", piece(1, "xyz")) == "FETCH 2 1 a 0 4\n"
    expect send("app", piece(2, "abcd")) == "FETCH 3 1 a 4 2\n"
    close("app")
    wait(1s)
    expect send("viewer", "FORMATS\n") == "FORMATS 1 b original\n"
  })
}

test "a whole copy gives way to a better set, and not to one that's only as good" with scenarios {
  with_server(() => {
    _ = send("app", "COPY {offer(utf8, "abcd")} {offer(utf16, marked_utf16)}\n")
    expect send("app", "QUIT\n") == "FETCH 1 1 {utf8} 0 4\n"
    expect send("app", piece(1, "abcd")) == "FETCH 2 1 {utf16} 0 4\n"
    if each(true, false) {
      close("app")
      wait(1s)
      expect send("viewer", "FORMATS\n") == "FORMATS 1\n"
      return
    }

    var heard = ""
    for i, part in marked_utf16.chunks(4) { heard = send("app", piece(i + 2, part)) }

    expect heard == "SAVED {utf16}\nBYE\n"
  })
}

test "a paste that's under way carries on from the saved copy" with scenarios {
  with_server(() => {
    paste_first_piece()
    expect serve("app", "QUIT\n", [("a", "abcdef")]) == "SAVED a\nBYE\n"
    expect receive("viewer") == chunk("ef") + end("abcdef")
  })
}

test "an owner is kept until a paste that's too big to save has finished" with scenarios {
  with_server(() => {
    formats = [("big", "0123456789a")]
    announce("app", formats)
    _ = send("viewer", "PASTE big\n")
    expect send("app", "QUIT\n") == "FETCH 1 1 big 0 4\nSAVED\n"
    expect serve("app", piece(1, "0123"), formats) == "BYE\n"
    expect receive("viewer").ends_with(end("0123456789a"))
    expect send("viewer", "FORMATS\n") == "FORMATS 1\n"
  })
}

test "an owner is kept until a paste of its replaced selection has finished" with scenarios {
  with_server(() => {
    start_short_paste()
    expect send("other", "COPY\n") == "COPIED 2\n"
    expect send("app", "QUIT\n") == "SAVED\n"
    expect send("app", piece(1, "abcd")) == "RELEASE 1\nBYE\n"
    expect receive("viewer") == chunk("abcd") + "END 4 ed82cd11\n"
  })
}

test "an owner that never answers is let go when the paste that kept it times out" with scenarios {
  with_server(() => {
    expect send("app", "COPY a 11 fe7df5c1\n") == "COPIED 1\n"
    start = Clock.monotonic()
    expect send("viewer", "PASTE a\n") == "BEGIN 1 a original\n"
    expect receive("app") == "FETCH 1 1 a 0 4\n"
    expect send("app", "QUIT\n") == "SAVED\n"
    wait(start + 27.5s - Clock.monotonic())
    expect receive("app") == "" and receive("viewer") == ""
    expect receive("viewer") == "FAILED timeout\n"
    expect 30s <= Clock.monotonic() - start < 30.5s
    expect receive("app") == "BYE\n"
    expect send("viewer", "RESUME\n") == "FAILED gone\n"
  })
}

test "a new copy ends the rescue of the old one" with scenarios {
  with_server(() => {
    announce("app", [("a", "abcdef")])
    _ = send("app", "QUIT\n")
    announce("other", [("b", "0123456789")], selection: 2)
    expect receive("app") == "SAVED\nRELEASE 1\nBYE\n"
    expect serve("other", "QUIT\n", [("b", "0123456789")]) == "SAVED b\nBYE\n"
  })
}

test "a client that owns nothing quits at once, which cancels its paste" with scenarios {
  with_server(() => {
    paste_first_piece()
    reply = write_bytes("viewer", "QUIT\n", 1s)
    expect reply.bytes() == "FAILED canceled\nSAVED\nBYE\n" and reply.is_closed()
  })
}

// ## The exact text

test "the owner's UTF-8 is saved in place of more originals that preserve no more" with scenarios {
  with_server(memory: 5, () => {
    formats = [(utf8, "5 €"), (latin1, "5 ?"), ("image/png", "xy")]
    announce("app", formats)
    expect serve("app", "QUIT\n", formats) == "SAVED {utf8}\nBYE\n"
    expect send("viewer", "FORMATS\n")
      == "FORMATS 1 {utf8} original {utf16} lossless {latin1} lossy\n"
    expect paste_saved(utf8) == ("original", "5 €")
  })
}

test "the owner's UTF-16 is saved in place of more originals that preserve no more" with scenarios {
  with_server(memory: 12, () => {
    greeting = "\u{1f}\u{4}\u{40}\u{4}\u{38}\u{4}\u{32}\u{4}\u{35}\u{4}\u{42}\u{4}"
    formats = [(utf16, greeting), (latin1, "??????"), ("image/png", "xy")]
    announce("app", formats)
    expect serve("app", "QUIT\n", formats) == "SAVED {utf16}\nBYE\n"
    expect paste_saved(utf8) == ("lossless", "Привет")
  })
}

test "a set that preserves more formats is saved, even if the text is then lossy" with scenarios {
  with_server(memory: 5, () => {
    formats = [(utf8, "5 €"), (latin1, "5 ?"), ("a/x", "x"), ("a/y", "y")]
    announce("app", formats)
    expect serve("app", "QUIT\n", formats) == "SAVED {latin1} a/x a/y\nBYE\n"
    expect paste_saved(utf8) == ("lossy", "5 ?")
  })
}

test "copies that gave way to the exact text are saved after all if it's refused" with scenarios {
  with_server(memory: 5, () => {
    formats = [(utf8, "5 €"), (latin1, "5 ?"), ("image/png", "xy")]
    announce("app", formats)
    expect serve("app", "QUIT\n", formats[1..]) == "SAVED {latin1} image/png\nBYE\n"
    expect paste_saved(latin1) == ("original", "5 ?")
    expect paste_saved("image/png") == ("original", "xy")
  })
}
