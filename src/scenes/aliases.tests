// Formats that have several names.
import server/scenarios
import ./helpers {
  announce, chunk, end, latin1, long_name, offer, paste_saved, piece, receive, send, serve, utf16,
  utf8, with_server,
}

// 漢字 in UTF-16LE.
const kanji_utf16 = "\"oW["

// Each is an alias of the one before.
fn long_aliases(count: Size) -> Text {
  List.filled_by(count, i => "{long_name(i + 1)} = {long_name(i)}").join(" ")
}

test "an alias is an original like any other, and its group is fetched once" with scenarios {
  with_server(piece_size: 100, memory: 5, () => {
    expect send("app", "COPY {utf8} 5 3610a686 text/plain = {utf8} UTF8_STRING = TEXT/PLAIN\n")
      == "COPIED 1\n"
    formats = "FORMATS 1 {utf8} original text/plain original utf8_string original "
      + "{utf16} lossless {latin1} lossy\n"
    expect send("viewer", "FORMATS\n") == formats
    expect send("viewer", "PASTE UTF8_STRING\n") == "BEGIN 1 utf8_string original\n"
    expect receive("app") == "FETCH 1 1 {utf8} 0 5\n"
    expect send("app", piece(1, "hello")) == ""
    expect receive("viewer") == chunk("hello") + end("hello")

    expect send("app", "QUIT\n") == "FETCH 2 1 {utf8} 0 5\n"
    expect send("app", piece(2, "hello")) == "SAVED {utf8} text/plain utf8_string\nBYE\n"
    expect send("viewer", "FORMATS\n") == formats
    for name in [utf8, "text/plain", "utf8_string"] {
      expect paste_saved(name) == ("original", "hello")
    }
  })
}

test "a group's names are saved or fail together, and each counts" with scenarios {
  pictures = "image/bmp image/x-bmp image/x-ms-bmp"
  (memory, supplied, saved) = each((6, 3, pictures), (7, 3, "a/x " + pictures), (7, 2, "a/x a/y"))
  with_server(memory: memory, () => {
    formats = [("a/x", "x"), ("a/y", "yy"), ("image/bmp", "pixels")]
    announce("app", formats, "image/x-bmp = image/bmp image/x-ms-bmp = image/bmp")
    expect serve("app", "QUIT\n", formats[..supplied]) == "SAVED {saved}\nBYE\n"
    for name in pictures.words() {
      if supplied == 3 {
        expect paste_saved(name) == ("original", "pixels")
      } else {
        expect send("viewer", "PASTE {name}\n") == "FAILED unavailable\n"
      }
    }
  })
}

test "two groups beat the one with the most names for its size" with scenarios {
  with_server(piece_size: 100, memory: 10, () => {
    formats = [("a", "aaaaaa"), ("b", "bbbbb"), ("c", "ccccc")]
    announce("app", formats, "a1 = a a2 = a a3 = a c1 = c b1 = b c2 = c b2 = b")
    expect send("app", "QUIT\n") == "FETCH 1 1 b 0 5\n"
    expect send("app", piece(1, "bbbbb")) == "FETCH 2 1 c 0 5\n"
    expect send("app", piece(2, "ccccc")) == "SAVED b c c1 b1 c2 b2\nBYE\n"
  })
}

test "an alias that's named as a text format is converted" with scenarios {
  with_server(piece_size: 100, memory: 6, () => {
    formats = [("utf8_string", "漢字")]
    announce("app", formats, "{utf8} = utf8_string")
    expect send("viewer", "PASTE {utf16}\n") == "BEGIN 1 {utf16} lossless\n"
    expect receive("app") == "FETCH 1 1 utf8_string 0 6\n"
    expect send("app", piece(1, "漢字")) == ""
    expect receive("viewer") == chunk(kanji_utf16) + end(kanji_utf16)
    expect serve("app", "QUIT\n", formats) == "SAVED utf8_string {utf8}\nBYE\n"
    expect paste_saved(utf16) == ("lossless", kanji_utf16)
  })
}

test "a conversion supplies the other names of a text that wasn't saved" with scenarios {
  with_server(memory: 4, () => {
    formats = [("utf8_string", "漢字"), (utf16, kanji_utf16)]
    copied = "{offer("utf8_string", "漢字")} {utf8} = utf8_string {offer(utf16, kanji_utf16)}"
    expect send("app", "COPY {copied}\n") == "COPIED 1\n"
    expect serve("app", "QUIT\n", formats) == "SAVED {utf16}\nBYE\n"
    expect send("viewer", "FORMATS\n")
      == "FORMATS 1 {utf16} original {utf8} lossless {latin1} lossy utf8_string lossless\n"
    expect paste_saved("utf8_string") == ("lossless", "漢字")
  })
}

test "the exact text wins a tie with Latin-1 and its alias, which is then lossy" with scenarios {
  with_server(piece_size: 100, memory: 5, () => {
    formats = [(utf8, "5 €"), (latin1, "5 ?")]
    announce("app", formats, "STRING = {latin1}")
    expect serve("app", "QUIT\n", formats) == "SAVED {utf8}\nBYE\n"
    expect send("viewer", "PASTE STRING\n") == "BEGIN 1 string lossy\n" + chunk("5 ?") + end("5 ?")
  })
}

test "formats that only share a size and a crc stay separate" with scenarios {
  with_server(piece_size: 100, memory: 8, () => {
    formats = [("a", "plumless"), ("b", "buckeroo")]
    expect send("app", "COPY a 8 4ddb0c25 b 8 4ddb0c25\n") == "COPIED 1\n"
    for i, (name, contents) in formats {
      expect send("viewer", "PASTE {name}\n") == "BEGIN 1 {name} original\n"
      expect receive("app") == "FETCH {i + 1} 1 {name} 0 8\n"
      _ = send("app", piece(i + 1, contents))
      expect receive("viewer") == chunk(contents) + end(contents)
    }

    expect serve("app", "QUIT\n", formats) == "SAVED a\nBYE\n"
    expect paste_saved("a") == ("original", "plumless")
    expect send("viewer", "PASTE b\n") == "FAILED unavailable\n"
  })
}

test "a COPY with a bad alias leaves the clipboard as it was" with scenarios {
  with_server(() => {
    announce("viewer", [("x", "x")])
    formats = each(
      "b = a a 5 3610a686",
      "a = a",
      "a 5 3610a686 b =",
      "a 5 3610a686 A = a",
      "{long_name(0)} 5 3610a686 {long_aliases(128)}",
    )
    expect send("app", "COPY {formats}\n") == "ERROR bad-request\n"
    expect send("viewer", "FORMATS\n") == "FORMATS 1 x original\n"
  })
}

test "a format may have 127 aliases with the longest names" with scenarios {
  with_server(() => {
    first = long_name(0)
    announce("app", [(first, "hello")], long_aliases(127))
    names = List.filled_by(128, i => long_name(i)).join(" ")
    expect serve("app", "QUIT\n", [(first, "hello")]) == "SAVED {names}\nBYE\n"
  })
}

test "a paste of an alias keeps a quitting owner, unless its group is saved" with scenarios {
  is_saved = each(false, true)
  with_server(piece_size: 100, memory: if is_saved { 3 } else { 2 }, () => {
    announce("app", [("a", "abc")], "b = a")
    expect send("viewer", "PASTE b\n") == "BEGIN 1 b original\n"
    expect receive("app") == "FETCH 1 1 a 0 3\n"
    if is_saved {
      expect serve("app", "QUIT\n", [("a", "abc")]) == "SAVED a b\nBYE\n"
    } else {
      expect send("app", "QUIT\n") == "SAVED\n"
      expect send("app", piece(1, "abc")) == "BYE\n"
    }

    expect receive("viewer") == chunk("abc") + end("abc")
  })
}
