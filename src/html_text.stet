// Extracts the text from HTML. The library's tokenizer needs the whole document, where this takes
// it in pieces and remembers only a few bytes between them.
import html

// No tag that matters here has a longer name, and no named character reference is longer.
const max_word_size = 40

// What an element does to the text in and around it.
type Role = inline | block | cell | line_break | preformatted | hidden | svg

table role_of(name: Str) -> Role {
  "p" or "div" or "li" or "tr" or "dt" or "dd" or "hr" => :block
  "ul" or "ol" or "dl" or "table" or "blockquote" => :block
  "h1" or "h2" or "h3" or "h4" or "h5" or "h6" => :block
  "article" or "section" or "header" or "footer" or "aside" => :block
  "td" or "th"                                 => :cell
  "br"                                         => :line_break
  "pre"                                        => :preformatted
  "script" or "style" or "title"               => :hidden
  "svg"                                        => :svg
  else                                         => :inline
}

// What separates the next word from the last. Where several meet, the one listed last wins.
table Gap | text: Str {
  nothing | ""
  space   | " "
  tab     | "\t"
  line    | "\n"
}

type Place =
  | text
  | reference     // after "&"
  | tag_name      // after "<"
  | tag           // in a tag, where an attribute may begin
  | slash         // the same, just after a "/"
  | attribute     // in or after an attribute's name
  | before_value  // after an attribute's "="
  | unquoted
  | quoted(u8)
  | declaration  // such as <!DOCTYPE html> or <?xml?>, in which quotes mean nothing
  | comment(dashes: Int)
  | comment_bang           // after "--!" in a comment
  | hidden(matched: Size)  // in a script, say, with so much of its end tag seen

pub type TextExtractor {
  place: Place = :text,
  word: List<u8> = [],  // the reference or tag name being read, such as "&amp" or "/p"
  gap: Gap = :nothing,
  is_mid_line: Bool = false,
  is_preformatted: Bool = false,
  svg_depth: Size = 0,
}

pub fn TextExtractor.new() -> TextExtractor { TextExtractor {} }

// Returns the text that this part of the document completes.
pub fn TextExtractor.add(edit self, source: Str) -> Text {
  var out = List<u8>()
  for byte in source.bytes { @read(byte, edit out) }

  out.into_text() else panic("text is only cut at ASCII characters")
}

// Returns the rest of the text. A tag that's left open is dropped.
pub fn TextExtractor.finish(edit self) -> Text {
  var out = List<u8>()
  if @place is :reference { @end_reference(edit out) }
  if @place is :tag_name and @word.is_empty() { @write('<', edit out) }
  out.into_text() else panic("a reference stands for whole characters")
}

fn TextExtractor.read(edit self, byte: u8, edit out: List<u8>) {
  match @place {
    :text => @read_text(byte, edit out)
    :reference => @read_reference(byte, edit out)
    :tag_name => @read_tag_name(byte, edit out)
    :tag | :slash => @read_tag(byte, edit out)
    :attribute => match byte {
      '=' => @place = :before_value
      '/' | '>' => @read_tag(byte, edit out)
      else => {}
    }
    :before_value => match byte {
      '"' | '\'' => @place = :quoted(byte)
      '>' => @end_tag(edit out)
      else => if not byte.is_space() { @place = :unquoted }
    }
    :unquoted => if byte.is_space() or byte == '>' { @read_tag(byte, edit out) }
    :quoted(quote) => if byte == quote { @place = :tag }
    :declaration => if byte == '>' { @place = :text }
    :comment(dashes) => @place = match byte {
      '>' if dashes == 2 => :text
      '!' if dashes == 2 => :comment_bang
      '-' => :comment(min(dashes + 1, 2))
      else => :comment(0)
    }
    :comment_bang => @place = match byte {
      '>' => :text
      '-' => :comment(1)
      else => :comment(0)
    }
    :hidden(matched) => @read_hidden(matched, byte, edit out)
  }
}

fn TextExtractor.read_text(edit self, byte: u8, edit out: List<u8>) {
  @place = :text
  match byte {
    '<' => {
      @place = :tag_name
      @word.clear()
    }
    '&' => {
      @place = :reference
      @word = ['&']
    }
    else => if byte.is_space() and not @is_preformatted {
      @widen_gap(:space)
    } else {
      @write(byte, edit out)
    }
  }
}

fn TextExtractor.read_reference(edit self, byte: u8, edit out: List<u8>) {
  if @word.size == max_word_size or not (byte.is_letter() or byte.is_digit() or byte is '#' | ';') {
    @end_reference(edit out)
    return @read_text(byte, edit out)
  }

  @word.push(byte)
  if byte == ';' { @end_reference(edit out) }
}

fn TextExtractor.end_reference(edit self, edit out: List<u8>) {
  for byte in html.unescape(@word.utf8_lossy()).bytes { @write(byte, edit out) }

  @place = :text
}

fn TextExtractor.read_tag_name(edit self, byte: u8, edit out: List<u8>) {
  if @word.is_empty() and not (byte.is_letter() or byte is '/' | '!' | '?') {
    @write('<', edit out)  // It's no tag, as in "a < b".
    @read_text(byte, edit out)
  } else if starts_declaration(@word, byte) {
    @place = if byte == '>' { :text } else { :declaration }
  } else if ends_name(byte) and not @word.is_empty() {
    @read_tag(byte, edit out)
  } else if @word.size < max_word_size {
    @word.push(byte.lower_ascii())
    if @word == "!--" { @place = :comment(2) }
  }
}

// Whether "<", the word and this byte begin markup that's neither a tag nor a comment.
fn starts_declaration(word: [u8], byte: u8) -> Bool {
  if word == "/" { return not byte.is_letter() }
  if word.starts_with("!") { byte != '-' } else { word.is_empty() and byte == '?' }
}

fn ends_name(byte: u8) -> Bool { byte.is_space() or byte is '/' | '>' }

fn TextExtractor.read_tag(edit self, byte: u8, edit out: List<u8>) {
  match byte {
    '>' => @end_tag(edit out)
    '/' => @place = :slash
    else => @place = if byte.is_space() { :tag } else { :attribute }
  }
}

fn TextExtractor.end_tag(edit self, edit out: List<u8>) {
  is_start = not @word.starts_with("/")
  has_slash = @place is :slash  // as in <title/>, which closes an element only in SVG
  @place = :text
  match role_of(@word.utf8_lossy().trim_prefix("/")) {
    :inline => {}
    :block => @widen_gap(:line)
    :cell => @widen_gap(:tab)
    :line_break => {
      if @gap is not :line { @gap = :nothing }
      @write('\n', edit out)
    }
    :preformatted => {
      @widen_gap(:line)
      @is_preformatted = is_start
    }
    :hidden => if is_start and not (has_slash and @svg_depth > 0) {
      @word = concat(["</", @word])
      @place = :hidden(0)
    }
    :svg => if not is_start {
      @svg_depth = max(@svg_depth - 1, 0)  // An end tag may be stray.
    } else if not has_slash {
      @svg_depth += 1
    }
  }
}

// Skips to the end tag, whose start is in `word`.
fn TextExtractor.read_hidden(edit self, matched: Size, byte: u8, edit out: List<u8>) {
  if matched == @word.size and ends_name(byte) {
    _ = @word.remove(0)
    @read_tag(byte, edit out)
  } else if @word.get(matched) == byte.lower_ascii() {
    @place = :hidden(matched + 1)
  } else {
    @place = :hidden(if byte == '<' { 1 } else { 0 })
  }
}

fn TextExtractor.widen_gap(edit self, gap: Gap) {
  if @is_mid_line and Int(gap) > Int(@gap) { @gap = gap }
}

fn TextExtractor.write(edit self, byte: u8, edit out: List<u8>) {
  if @gap is not :nothing {
    out.extend(@gap.text)
    @gap = :nothing
  }

  out.push(byte)
  @is_mid_line = byte != '\n'
}
