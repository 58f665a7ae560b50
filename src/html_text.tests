fn text_of(parts: [Text]) -> Text {
  var extractor = TextExtractor.new(), text = ""
  for part in parts { text.add(extractor.add(part)) }

  text + extractor.finish()
}

test "tags are dropped, and references and spaces are resolved" {
  (source, text) = each(
    ("<b>caf&eacute;</b> &lt;3 &#x1F600;&#33;", "café <3 😀!"),
    ("  a \n  b  ", "a b"),
    ("<P>a</P>\n<p> b<br>c <br/><br>d</p>", "a\nb\nc\n\nd"),
    ("<table><tr><td>a</td> <td>b</td><tr><td>c</table>", "a\tb\nc"),
    ("a<pre>if b:\n  c</pre>d  e", "a\nif b:\n  c\nd e"),
    (`<a title="a > b" alt = '>' rel=it's>c</a>`, "c"),
    ("<!DOCTYPE html>a<!-- <p> -> --->b<!-->c", "abc"),
    ("a<script>if (b<c) d('<p>')<</SCRIPT >e<style>f</style>", "ae"),
    ("a < b & c &nonsense; AT&T <", "a < b & c &nonsense; AT&T <"),
    ("a&amp", "a&"),
    ("a<b c", "a"),
  )
  expect text_of([source]) == text
  expect text_of(source.char_list().map(char => "{char}")) == text
}

test "markup ends where a browser would end it" {
  source = each(
    "a<svg><title/></svg>b",
    "a<a href=/x?q='c>b</a>",
    "a<!-- c --!>b",
    "a<?c d='>b",
    "a<script>c('</scripts>'); d()</script>b",
  )
  expect text_of([source]) == "ab"
}

test "an endless name or reference isn't kept in memory" {
  var extractor = TextExtractor.new()
  _ = extractor.add(each("<", "&") + "a".repeat(1000))
  expect extractor.word.size <= max_word_size
}

const fragments: List<Text> = [
  "<", ">", "/", "&", ";", "#", "=", "'", "!--", "-", " ", "é", "br", "pre", "title", "lt",
]

test "where the pieces are cut never changes the text" (picks: List<u8>) {
  parts = picks.map(pick => copy fragments[Int(pick) % fragments.size])
  expect text_of(parts) == text_of([parts.join("")])
}
