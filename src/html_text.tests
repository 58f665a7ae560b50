import ./html_tag { max_html_name_size }

fn text_of(parts: [Text]) -> Text {
  var extractor = TextExtractor.new(), text = ""
  for part in parts { text.add(extractor.add(part)) }

  text + extractor.finish()
}

fn expect_text(source: Str, text: Str) {
  expect text_of([source]) == text
  expect text_of(source.char_list().map(char => "{char}")) == text
}

test "tags are dropped, and references and spaces are resolved" {
  (source, text) = each(
    ("<b>caf&eacute;</b> &lt;3 &#x1F600;&#33;", "café <3 😀!"),
    ("  a \n  b  ", "a b"),
    ("<P>a</P>\n<p> b<br>c <br/><br>d</p>", "a\nb\nc\n\nd"),
    ("<table><tr><td>a</td> <td>b</td><tr><td>c</table>", "a\tb\nc"),
    ("a<pre>if b:\n  c</pre>d  e", "a\nif b:\n  c\nd e"),
    (`<a title="a > b" alt = '>' rel=it's>c</a>`, "c"),
    ("<!DOCTYPE html>a<!-- <p> -> --->b<!-->c", "abc"),
    ("a<script>if (b<c) d('<p>')<</SCRIPT >e<style>f</style>", "ae"),
    ("a < b & c &nonsense; AT&T <", "a < b & c &nonsense; AT&T <"),
    ("a&amp", "a&"),
    ("a<b c", "a"),
  )
  expect_text(source, text)
}

test "markup ends where a browser would end it" {
  source = each(
    "a<svg><title/></svg>b",
    "a<a href=/x?q='c>b</a>",
    "a<!-- c --!>b",
    "a<?c d='>b",
    "a<script>c('</scripts>'); d()</script>b",
  )
  expect text_of([source]) == "ab"
}

test "what's in and around a table's cells doesn't move its values" {
  (source, text) = each(
    ("<table><tr><td><tr><td>a<tr><td></table>", "\na\n"),
    ("<tr></tr><br><tr><td>a</tr><br><tr><td>b", "a\nb"),
    ("<td>a</td><td></td><td>c", "a\t\tc"),
    ("<table><thead><th>a<th>b<tbody><td>c<tfoot><td>d</table>", "a\tb\nc\nd"),
    ("<tr><td>&#32;a&#9;b&#13;&#10;<td>&nbsp;<td>c", "a b\t\u{a0}\tc"),
    ("<table>x<tr><td>a</td>y<td>b</tr>z</table>", "x\na y\tb\nz"),
    ("<table><caption>x<br><br>y</caption><tr><td><td>a</table>", "x\n\ny\n\ta"),
    ("<tr><td>a<td><table><tr><td>b</table><td><td>c", "a\tb\t\tc"),
    ("<tr><td><pre>\ta\n\n b\n</pre><tr><td>c", "\ta\n\n b\nc"),
    ("<table><tr><td><pre> a</td>\n<td> b </table> x  y", " a\tb\nx y"),
    ("<pre><table>\n<tr>\n<td> a</td>\n<td>b</td></tr>\n</table> x  y</pre>", " a\tb\n x  y"),
  )
  expect_text(source, text)
}

test "outside a table, line breaks add up and stray tags start no cell" {
  expect_text("x<br><table><tr><td>a</table><br>y<br>", "x\na\n\ny\n")
  expect_text("<tr><td>a</tr><pre> x</pre><br>y", "a\n x\n\ny")
  expect_text("</td>a<tbody>b</td></td>c</tr><br>d", "ab\tc\n\nd")
}

test "a block keeps words apart" {
  (source, text) = each(
    ("<table><tr><td>Flat 4<address>12 High St</address></td></tr></table>", "Flat 4\n12 High St"),
    ("<table><tr><td><center>12</center><center>34</center></td></tr></table>", "12\n34"),
    ("<details><summary>Total</summary>due</details>", "Total\ndue"),
    ("1<figure>2</figure>3", "1\n2\n3"),
  )
  expect_text(source, text)
}

test "a list's options and SVG's texts are kept apart by a space" {
  (source, text) = each(
    (
      "<table><tr><td><select><option>1<option selected>2<option>3</select><td>b</table>",
      "1 2 3\tb",
    ),
    ("<svg><text x=0>12</text><text x=90>34</text></svg>", "12 34"),
    ("<svg><text>1<tspan>2</tspan></text></svg>", "12"),
    ("<td><select><optgroup><option>1</optgroup><optgroup><option>2</select><td>b", "1 2\tb"),
    ("1<text>2</text><svg/><text>3</text>", "123"),
  )
  expect_text(source, text)
}

test "text that only looks like markup is kept" {
  (source, text) = each(
    (
      "<p>a</p><textarea>use a <script> tag &amp; more</textarea><p>rest</p>",
      "a\nuse a <script> tag & more\nrest",
    ),
    ("<p>a</p><textarea>use a <!-- tag</textarea><p>rest</p>", "a\nuse a <!-- tag\nrest"),
    ("<table><tr><td><textarea>a <td> b</textarea><td>c</table>", "a <td> b\tc"),
    ("<svg><text><![CDATA[5 > 3]]></text></svg>", "5 > 3"),
  )
  expect_text(source, text)
}

test "a slash only ends a textarea in SVG, and only SVG has CDATA sections" {
  (source, text) = each(
    ("<textarea/><b></textarea><svg><textarea/><b>", "<b>"),
    ("<![CDATA[5 > 3]]><svg></svg><![CDATA[a]]>", "3]]>"),
    ("<svg><![cdata[a]]>b<![CDATA>c<![>d", "bcd"),
  )
  expect_text(source, text)
}

test "a <pre> lasts until its own end tag, or the end of its own cell" {
  (source, text) = each(
    ("<pre><pre>a</pre>if x:\n    y = 1\nz = 2</pre>", "a\nif x:\n    y = 1\nz = 2"),
    (
      "<table><tr><td><table><tr><td><pre>a</td></tr></table>\n</td><td>b</td></tr></table>",
      "a\tb",
    ),
    ("<pre><tr><td> a</td></tr></pre>b  c", " a\nb c"),
    ("<pre><table><td>a</pre>  b</table>  c</pre>  d", "a\n  b\n  c\nd"),
    ("</pre><pre> a</pre></pre> b", " a\nb"),
  )
  expect_text(source, text)
}

test "a style keeps white space, but not in a table" {
  (source, text) = each(
    (
      `<div style="white-space: pre;"><div>def f():</div><div>    return 1</div></div>a   b`,
      "def f():\n    return 1\na b",
    ),
    (`<p>a<span style="color:red;white-space:pre-wrap">  b</span>   c</p>`, "a  b c"),
    (
      "<table><tr><td style=\"white-space:pre-wrap\">\n a\tb\n"
        + "<td><span style=\"white-space:pre\">c\td</span></table>",
      "a b\tc d",
    ),
    ("<table><caption>a<span style=white-space:pre>  b</caption><td>c</table>d  e", "a b\nc\nd e"),
    ("<div style=white-space:pre><tr>\n<td> a</tr>\n<tr><td>b</tr></div>c  d", "a\nb\nc d"),
    ("<div style=white-space:pre><table><td><div>a</table> b</div> c", "a\n b\nc"),
    ("<p style=white-space:pre>a  b</p><span style=white-space:pre></span>c  d", "a b\nc d"),
  )
  expect_text(source, text)
}

test "an endless name or reference isn't kept in memory" {
  var extractor = TextExtractor.new()
  _ = extractor.add(each("<", "&", "<p ") + "a".repeat(1000))
  expect extractor.tag.name.size <= max_html_name_size
    and extractor.tag.attribute.size <= max_html_name_size
  expect extractor.reference.bytes.size <= 40
}

// A reference to a space, with so many bytes.
fn padded_space(size: Size) -> Text { "&#{32.zero_pad(size - 3)};" }

test "a reference is cut off after 40 bytes in text, and after 48 in a style" {
  expect_text("a{padded_space(40)}b", "a b")
  expect_text("a{padded_space(41)}b", "a ;b")
  expect_text("<div style='white-space:{padded_space(48)}pre'>a  b", "a  b")
  expect_text("<div style='white-space:{padded_space(49)}pre'>a  b", "a b")
}

const fragments: List<Text> = [
  "<", ">", "/", "&", ";", "#", "=", "'", "!--", "-", " ", "é", "br", "pre", "title", "lt",
  "<textarea>", "</text", "area", "<svg>", "<![CD", "ATA[", "]", "<span style=", "white-space:",
]

test "where the pieces are cut never changes the text" (picks: List<u8>) {
  parts = picks.map(pick => copy fragments[Int(pick) % fragments.size])
  expect text_of(parts) == text_of([parts.join("")])
}

// ## Documents that are built from their parts, so that their text is known

// Each caller lists only choices that can't end what they're put in.
fn filling(picks: [u8], choices: [Str]) -> Text {
  picks.map(pick => choices[Int(pick) % choices.size]).join("")
}

type Value = absent | unquoted(List<u8>) | single_quoted(List<u8>) | double_quoted(List<u8>)
data Attribute { has_odd_name: Bool, is_spaced: Bool, value: Value }

fn Attribute.source(self) -> Text {
  name = if @has_odd_name { " /='n" } else { " n" }
  equals = if @is_spaced { " = " } else { "=" }
  name + match @value {
    :absent => ""
    :unquoted(picks) => "{equals}v{filling(picks, ["v", "=", "'", "\"", "/", "<"])}"
    :single_quoted(picks) => "{equals}'{filling(picks, ["v", "=", " ", "\"", "/", ">"])}'"
    :double_quoted(picks) => "{equals}\"{filling(picks, ["v", "=", " ", "'", "/", ">"])}\""
  }
}

type Hidden = script | style | title

// None of these shows any text.
type Markup =
  | tag(is_end: Bool, List<Attribute>)
  | comment(List<u8>, has_bang: Bool)
  | declaration(opener: u8, List<u8>)
  | hidden(Hidden, List<Attribute>, has_slash: Bool, List<u8>)
  | icon(List<Markup>, Hidden, List<Attribute>)

fn source_of(attributes: [Attribute]) -> Text { attributes.map(each => each.source()).join("") }

// A slash closes an element only in SVG.
fn Markup.source(self, is_in_svg: Bool = false) -> Text {
  match self {
    :tag(is_end, attributes) => "<{if is_end { "/" } else { "" }}a{source_of(attributes)}>"
    :comment(picks, has_bang) => {
      inside = filling(picks, ["c>", "c->", "c-!>", "-", "--!", "'", "<p "])
      "<!--c{inside}--{if has_bang { "!" } else { "" }}>"
    }
    :declaration(opener, picks) =>
      "<{filling([opener], ["?", "!c", "/3"])}{filling(picks, ["c", " ", "=", "'", "\"", "--"])}>"
    :hidden(element, attributes, has_slash, picks) => {
      name = element.name
      slash = if has_slash and not is_in_svg { " /" } else { " " }
      inside = filling(picks, ["c>", "<", "'", "</p>", "</{name}s>", "</{name}-", "</{name}<"])
      "<{name}{source_of(attributes)}{slash}>{if is_in_svg { "c" } else { inside }}</{name}>"
    }
    :icon(children, empty, attributes) => {
      inside = children.map(child => child.source(true)).join("")
      "<svg>{inside}<svg/><{empty.name}{source_of(attributes)} /></svg>"
    }
  }
}

test "all the text between markup is kept, and none of the markup" (parts: List<Markup>) {
  source = parts.map(part => "{part.source()}é").join("")
  expect text_of([source]) == "é".repeat(parts.size)
}

// No run of these ends a textarea or a CDATA section, though many come close.
const lookalikes: List<Text> = [
  "<script>", "<style>", "<title>", "<!--", "<td>", "</table>", "<pre>", "<textarea>", "</svg>",
  "<![CDATA[", "<", "</", "</TextArea", "</textareas>", "]", "]]", "]>", "&lt;", "&", "&amp", " ",
  "\n", "é",
]

type Verbatim = textarea | cdata

test "what looks like markup in a textarea or in CDATA is pasted as if it had been escaped" (
  kind: Verbatim,
  picks: List<u8>,
  is_closed: Bool,
  surroundings: u8,
) {
  inside = picks
    .map(pick => copy lookalikes[Int(pick) % lookalikes.size])
    .join("")
    .replace("</TextArea ", "</TextArea- ")
    .replace("</TextArea\n", "</TextArea-\n")
    .replace("]]>", "]] >")
  (opening, closing, escaped) = match kind {
    :textarea => ("<textarea a='>'>", "</TEXTAREA\n>", inside.replace("<", "&lt;"))
    :cdata => ("<![CDATA[", "]]>", inside.replace("&", "&amp;").replace("<", "&lt;"))
  }

  before = filling([surroundings], ["<svg>a ", "<tr><td><svg>", "<pre><svg>"])
  after = if is_closed { "<b>b</svg><td>c" } else { "" }
  expect_text(before + opening + inside + (if is_closed { closing } else { "" }) + after, text_of([
    before + escaped + after,
  ]))
}

// ## Tables that are built from their cells, so that each value's place is known

// What may stand beside a word, a cell or a row.
type Padding = space(u8) | edge(u8) | inline(u8)

fn padding_source(padding: [Padding]) -> Text {
  sources = padding.map(each => match each {
    :space(pick) => filling([pick], [" ", "\t", "\r\n", "&#9;", "&#10;"])
    :edge(pick) => filling([pick], ["<br>", "<p>", "</p>", "<DIV>", "</li>", "<hr/>"])
    :inline(pick) => filling([pick], ["<b>", "</span>", "<!--<td>-->", "<style><tr></style>"])
  })

  sources.join("")
}

data Word { is_preformatted: Bool, after: List<Padding> }
data Cell { is_header: Bool, before: List<Padding>, words: List<Word>, ending: Ending }
data Row { before: List<Padding>, cells: List<Cell>, ending: Ending }

type Ending = left_out | tag(after: List<Padding>)

fn Ending.source(self, name: Str) -> Text {
  :tag(after) = self else return ""
  "</{name}>{padding_source(after)}"
}

// Returns its source and its text. Each of its words is the value.
fn Cell.written(self, value: Str) -> (Text, Text) {
  name = if @is_header { "TH" } else { "td" }
  var source = "<{name}>{padding_source(@before)}", text = ""
  for i, word in @words {
    if i > 0 { text.add(gap_between(@words[i - 1], word)) }
    text.add(if word.is_preformatted { " {value}  " } else { value })
    source.add(if word.is_preformatted { "<pre> {value}  </pre>" } else { value })
    source.add(padding_source(word.after))
  }

  (source + @ending.source(name), text)
}

fn gap_between(word: Word, next: Word) -> Text {
  if word.is_preformatted or next.is_preformatted { return "\n" }
  if word.after.any(each => each is :edge(_)) { return "\n" }
  if word.after.any(each => each is :space(_)) { " " } else { "" }
}

// Returns their source, and a line for each that has a cell.
fn written_rows(rows: [Row]) -> (Text, List<Text>) {
  var source = "", lines = List<Text>()
  for y, row in rows {
    cells = List.filled_by(row.cells.size, x => row.cells[x].written("{y}é{x}"))
    source.add("<tr>{padding_source(row.before)}{cells.map(cell => cell.0).join("")}")
    source.add(row.ending.source("tr"))
    if not cells.is_empty() { lines.push(cells.map(cell => cell.1).join("\t")) }
  }

  (source, lines)
}

test "each value in a table's rows keeps its row and its column" (rows: List<Row>) {
  (source, lines) = written_rows(rows)
  expect_text(source, lines.join("\n"))
}

type Section = prose | grid(before: List<Padding>, List<Row>, has_body: Bool)

test "tables keep their values in place, and leave the text around them alone" (
  sections: [Section; 3],
) {
  var source = "", lines = List<Text>()
  for section in sections {
    match section {
      :prose => {
        source.add("a  b<br><br>c&#9;<p>")
        lines.push("a b\n\nc\t")
      }
      :grid(before, rows, has_body) => {
        (inside, row_lines) = written_rows(rows)
        body = if has_body { "<tbody>{inside}</tbody>" } else { inside }
        source.add("<table>{padding_source(before)}{body}</table>")
        lines.extend(row_lines)
      }
    }
  }

  expect_text(source, lines.join("\n"))
}

test "however tables are merged, nested or broken, they lose no word and join no two" (
  gaps: List<(u8, List<u8>)>,
) {
  edges = ["<table>", "</table>", "<tr>", "</tr>", "<td>", "</td>", "<th colspan=2 rowspan=2>"]
  others = ["<td>", "<table>", "<tbody>", "</thead>", "<caption>", "</caption>", "<pre>", "<br>"]
  var source = "0"
  for i, (edge, picks) in gaps {
    source.add("{filling([edge], edges)}{filling(picks, others)}{i + 1}")
  }

  expect text_of([source]).words().list().join(" ")
    == List.filled_by(gaps.size + 1, i => "{i}").join(" ")
}

// ## Nested elements, so that it's known where white space is kept

// Each has whether it keeps white space.
const attribute_lists: List<(Text, Bool)> = [
  ("", false),
  (" style='white-space:pre'", true),
  (" hidden STYLE = \"color: red;\n White-Space\t:  PRE-WRAP ; top: 0\" id=a", true),
  (" id=a/ style=white-space:pre", true),
  (" a=''style='font-family: &quot;a;b&quot;, \"it&#39;s\"; white-space:&#32;pre' /", true),
  (" style='white-space: normal; /* a; */ white-space: pre /**/'", true),
  (" style='white-space: pre ! important; white-space: normal'", true),
  (" style='white-space: pre-wrap; white-space: -moz-pre-wrap'", true),
  (" style='background: url(a/*;{"b".repeat(100)}); white-space: pre' style=''", true),
  (" style='white-space: normal'", false),
  (" style='white-space: pre-line'", false),
  (" style='white-space: pre; white-space: nowrap'", false),
  (" style='mso-white-space: pre; white-space: p re; white-space: pres'", false),
  (" style='content: \"\\\";white-space:pre;\"; a: url(;white-space:pre;)'", false),
  (" style='content: &quot;;white-space:pre;&quot; /*;white-space:pre;*/'", false),
  (" data-style='white-space:pre' styles='white-space:pre' style a='white-space:pre'", false),
  (" style='' style='white-space:pre'", false),
]

type Wrapper = pre | div | span
type Node = probe | element(Wrapper, attributes: u8, List<Node>) | grid(List<Compartment>)

// A cell, which may end with a <pre> that's left open.
data Compartment { nodes: List<Node>, in_open_pre: List<Node>?, ending: u8 }

data Ancestry { has_pre: Bool = false, has_style: Bool = false, has_table: Bool = false }

// Adds whether each of their probes keeps its white space. One follows every node.
fn nested_source(nodes: [Node], ancestry: Ancestry, edit kept: List<Bool>) -> Text {
  var source = ""
  for node in nodes {
    match node {
      :probe => {}
      :element(wrapper, pick, children) => {
        (attributes, is_styled) = attribute_lists[Int(pick) % attribute_lists.size]
        inner = Ancestry {
          ..ancestry,
          has_pre: ancestry.has_pre or wrapper is :pre,
          has_style: ancestry.has_style or is_styled,
        }

        inside = nested_source([Node.probe] + children, inner, edit kept)
        source.add("<{wrapper.name}{attributes}>{inside}</{wrapper.name}>")
      }
      :grid(cells) => {
        source.add("<table>")
        for cell in cells { source.add(cell.source(ancestry, edit kept)) }

        source.add("</table>")
      }
    }

    source.add("(a\t b)")
    kept.push(ancestry.has_pre or (ancestry.has_style and not ancestry.has_table))
  }

  source
}

fn Compartment.source(self, ancestry: Ancestry, edit kept: List<Bool>) -> Text {
  inner = Ancestry { ..ancestry, has_table: true }
  var source = "<td>" + nested_source([Node.probe] + @nodes, inner, edit kept)
  if @in_open_pre is some(nodes) {
    source.add("<pre>" + nested_source(nodes, Ancestry { ..inner, has_pre: true }, edit kept))
  }

  source + filling([@ending], ["", "</td>", "</tr>", "<tr>", "</tbody>"])
}

fn check_nesting(nodes: [Node]) {
  var kept = List<Bool>()
  source = nested_source(nodes, Ancestry {}, edit kept)
  text = text_of([source])
  expect text.split('(').list()[1..].map(probe => probe.cut(')').0)
    == kept.map(is_kept => if is_kept { "a\t b"[..] } else { "a b"[..] })
  expect_text(source, text)
}

test "white space is kept just where an element around it says so" (nodes: List<Node>) {
  set_time_limit(120s)
  check_nesting(nodes)
}

test "only an element's own white-space counts, however its style is written" {
  check_nesting([:element(each(Wrapper.div, :span), u8(each(0..attribute_lists.size)), [])])
}

// ## Every element

// These lists follow the style sheet in the HTML standard's section on rendering.
const blocks = "html body address blockquote center dialog div figure figcaption footer form "
  + "header hr legend listing main p plaintext pre search xmp article aside h1 h2 h3 h4 h5 h6 "
  + "hgroup nav section dir dd dl dt menu ol ul li fieldset details summary"

const phrases = "a abbr b bdi bdo big cite code data del dfn em font i ins kbd label mark nobr "
  + "output s samp small span strike strong sub sup time tt u var wbr"

test "each element parts its words just as the page does, in a cell or outside one" {
  (names, gap) = each((blocks, "\n"), ("select option text", " "), (phrases + " tspan", ""))
  for name in names.words() {
    opening = if name is "text" | "tspan" { "<svg>" } else { "" }
    source = "{opening}1<{name}>2</{name.upper_ascii()}>3"
    text = "1{gap}2{gap}3"
    expect_text(source, text)
    expect_text("<table><tr><td>{source}<td>4</table>", "{text}\t4")

    // At the edges of a cell, it moves no value.
    expect_text("<tr><td>{opening}<{name}>1</{name}><td><{name}></{name}><td>2", "1\t\t2")
  }
}
