fn text_of(parts: [Text]) -> Text {
  var extractor = TextExtractor.new(), text = ""
  for part in parts { text.add(extractor.add(part)) }

  text + extractor.finish()
}

test "tags are dropped, and references and spaces are resolved" {
  (source, text) = each(
    ("<b>caf&eacute;</b> &lt;3 &#x1F600;&#33;", "café <3 😀!"),
    ("  a \n  b  ", "a b"),
    ("<P>a</P>\n<p> b<br>c <br/><br>d</p>", "a\nb\nc\n\nd"),
    ("<table><tr><td>a</td> <td>b</td><tr><td>c</table>", "a\tb\nc"),
    ("a<pre>if b:\n  c</pre>d  e", "a\nif b:\n  c\nd e"),
    (`<a title="a > b" alt = '>' rel=it's>c</a>`, "c"),
    ("<!DOCTYPE html>a<!-- <p> -> --->b<!-->c", "abc"),
    ("a<script>if (b<c) d('<p>')<</SCRIPT >e<style>f</style>", "ae"),
    ("a < b & c &nonsense; AT&T <", "a < b & c &nonsense; AT&T <"),
    ("a&amp", "a&"),
    ("a<b c", "a"),
  )
  expect text_of([source]) == text
  expect text_of(source.char_list().map(char => "{char}")) == text
}

test "markup ends where a browser would end it" {
  source = each(
    "a<svg><title/></svg>b",
    "a<a href=/x?q='c>b</a>",
    "a<!-- c --!>b",
    "a<?c d='>b",
    "a<script>c('</scripts>'); d()</script>b",
  )
  expect text_of([source]) == "ab"
}

test "an endless name or reference isn't kept in memory" {
  var extractor = TextExtractor.new()
  _ = extractor.add(each("<", "&") + "a".repeat(1000))
  expect extractor.word.size <= max_word_size
}

const fragments: List<Text> = [
  "<", ">", "/", "&", ";", "#", "=", "'", "!--", "-", " ", "é", "br", "pre", "title", "lt",
]

test "where the pieces are cut never changes the text" (picks: List<u8>) {
  parts = picks.map(pick => copy fragments[Int(pick) % fragments.size])
  expect text_of(parts) == text_of([parts.join("")])
}

// ## Documents that are built from their parts, so that their text is known

// Each caller lists only choices that can't end what they're put in.
fn filling(picks: [u8], choices: [Str]) -> Text {
  picks.map(pick => choices[Int(pick) % choices.size]).join("")
}

type Value = absent | unquoted(List<u8>) | single_quoted(List<u8>) | double_quoted(List<u8>)
data Attribute { has_odd_name: Bool, is_spaced: Bool, value: Value }

fn Attribute.source(self) -> Text {
  name = if @has_odd_name { " /='n" } else { " n" }
  equals = if @is_spaced { " = " } else { "=" }
  name + match @value {
    :absent => ""
    :unquoted(picks) => "{equals}v{filling(picks, ["v", "=", "'", "\"", "/", "<"])}"
    :single_quoted(picks) => "{equals}'{filling(picks, ["v", "=", " ", "\"", "/", ">"])}'"
    :double_quoted(picks) => "{equals}\"{filling(picks, ["v", "=", " ", "'", "/", ">"])}\""
  }
}

type Hidden = script | style | title

// None of these shows any text.
type Markup =
  | tag(is_end: Bool, List<Attribute>)
  | comment(List<u8>, has_bang: Bool)
  | declaration(opener: u8, List<u8>)
  | hidden(Hidden, List<Attribute>, has_slash: Bool, List<u8>)
  | icon(List<Markup>, Hidden, List<Attribute>)

fn source_of(attributes: [Attribute]) -> Text { attributes.map(each => each.source()).join("") }

// A slash closes an element only in SVG.
fn Markup.source(self, is_in_svg: Bool = false) -> Text {
  match self {
    :tag(is_end, attributes) => "<{if is_end { "/" } else { "" }}a{source_of(attributes)}>"
    :comment(picks, has_bang) => {
      inside = filling(picks, ["c>", "c->", "c-!>", "-", "--!", "'", "<p "])
      "<!--c{inside}--{if has_bang { "!" } else { "" }}>"
    }
    :declaration(opener, picks) =>
      "<{filling([opener], ["?", "!c", "/3"])}{filling(picks, ["c", " ", "=", "'", "\"", "--"])}>"
    :hidden(element, attributes, has_slash, picks) => {
      name = element.name
      slash = if has_slash and not is_in_svg { " /" } else { " " }
      inside = filling(picks, ["c>", "<", "'", "</p>", "</{name}s>", "</{name}-", "</{name}<"])
      "<{name}{source_of(attributes)}{slash}>{if is_in_svg { "c" } else { inside }}</{name}>"
    }
    :icon(children, empty, attributes) => {
      inside = children.map(child => child.source(true)).join("")
      "<svg>{inside}<svg/><{empty.name}{source_of(attributes)} /></svg>"
    }
  }
}

test "all the text between markup is kept, and none of the markup" (parts: List<Markup>) {
  source = parts.map(part => "{part.source()}é").join("")
  expect text_of([source]) == "é".repeat(parts.size)
}
