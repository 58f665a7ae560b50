// Pasting a format that's derived from another.
import server/scenarios
import ./helpers {
  announce, chunk, end, latin1, offer, paste_saved, paste_saved_bytes, piece, receive, send, serve,
  utf16, utf8, with_server,
}

test "a derived format is converted as its source arrives" with scenarios {
  with_server(() => {
    _ = send("app", "COPY {offer("text/html", "<b>a&lt;b")}\n")
    expect send("viewer", "FORMATS\n")
      == "FORMATS 1 text/html original {utf8} lossy {utf16} lossy {latin1} lossy\n"
    expect send("viewer", "PASTE {utf8}\n") == "BEGIN 1 {utf8} lossy\n"
    expect receive("app") == "FETCH 1 1 text/html 0 4\n"
    for i, part in ["<b>a", "&lt;", "b"] { _ = send("app", piece(i + 1, part)) }

    expect receive("viewer") == chunk("a") + chunk("<") + chunk("b") + end("a<b")
  })
}

test "an original is used however it's spelled, and a failed one isn't replaced" with scenarios {
  with_server(() => {
    _ = send("app", "COPY {offer("text/html", "a")} {offer("text/plain;charset=UTF-8", "*a*")}\n")
    expect send("viewer", "PASTE {utf8}\n") == "BEGIN 1 {utf8} original\n"
    expect receive("app") == "FETCH 1 1 {utf8} 0 3\n"
    expect send("app", "REFUSE 1\n") == ""
    expect receive("viewer") == "FAILED refused\n"
  })
}

test "a lossless paste fails rather than lose anything" with scenarios {
  with_server(() => {
    _ = send("app", "COPY {offer(utf16, "a\0b")}\n")
    expect send("viewer", "PASTE {utf8}\n") == "BEGIN 1 {utf8} lossless\n"
    _ = send("app", piece(1, "a\0b"))
    expect receive("viewer") == chunk("a") + "FAILED malformed\n"
  })
}

test "a table that's pasted as text keeps its rows and columns" with scenarios {
  (source, text) = each(
    ("<tr><td>a</td><td></td><td>c</td></tr>", "a\t\tc"),
    ("<tr><td><p>a</p></td><td><p>b</p></td></tr>", "a\tb"),
    (
      "<table><tr><td>a</td><td></td><td>c</td></tr><tr><td></td><td>b</td><td></td></tr></table>",
      "a\t\tc\n\tb\t",
    ),
    (
      "<p>x</p><table><tr><th></th><th>Q1</th></tr><tr><td></td><td></td></tr>"
        + "<tr><td>North<td>5</table><p>y</p>",
      "x\n\tQ1\n\t\nNorth\t5\ny",
    ),
    (
      "<table><tr> <td> <p>a</p> </td> <td><br></td> <td><p>b</p><br><p>c</p></td> </tr></table>",
      "a\t\tb\nc",
    ),
    (
      "<table><tr><td>a</td></tr><tr><td></td></tr><tr></tr><tr><td>c<br></td></tr></table>",
      "a\n\nc",
    ),
  )
  with_server(piece_size: each(1, 1000), memory: 1000, () => {
    formats = [("text/html", source[..])]
    announce("app", formats)
    expect serve("app", "QUIT\n", formats) == "SAVED text/html\nBYE\n"
    expect paste_saved(utf8) == ("lossy", text)
  })
}

test "kept white space outlasts scripts, comments and textareas, and reaches Latin-1"
    with scenarios {
  (source, name, text) = each(
    (
      `<div style="white-space:pre">a<script>"</div>"</script><!-- </div> -->`
        + "<textarea></div></textarea>  b</div>  c",
      utf8,
      copy "a</div>  b\nc".bytes,
    ),
    (
      `<span style="white-space:pre"><textarea>a  <b></textarea>  c</span>  d`,
      utf8,
      copy "a  <b>  c d".bytes,
    ),
    (
      `<div style="white-space:pre"><div>5 &euro;</div><br><div>  caf&eacute;</div></div>`,
      latin1,
      concat(["5 ?\n\n  caf", [0xe9]]),
    ),
  )
  with_server(piece_size: each(1, 4096), memory: 1000, () => {
    formats = [("text/html", source[..])]
    announce("app", formats)
    expect serve("app", "QUIT\n", formats) == "SAVED text/html\nBYE\n"
    expect paste_saved_bytes(name) == ("lossy", text)
  })
}
