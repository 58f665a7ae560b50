// Extracts the text from HTML. The library's tokenizer needs the whole document, where this takes
// it in pieces and remembers only a few bytes between them.
import html

// No tag that matters here has a longer name, and no named character reference is longer.
const max_word_size = 40

// What an element does to the text in and around it.
type Role = inline | block | cell | line_break | preformatted | hidden

table role_of(name: Str) -> Role {
  "p" or "div" or "li" or "tr" or "dt" or "dd" or "hr" => :block
  "ul" or "ol" or "dl" or "table" or "blockquote" => :block
  "h1" or "h2" or "h3" or "h4" or "h5" or "h6" => :block
  "article" or "section" or "header" or "footer" or "aside" => :block
  "td" or "th"                                 => :cell
  "br"                                         => :line_break
  "pre"                                        => :preformatted
  "script" or "style" or "title"               => :hidden
  else                                         => :inline
}

// What separates the next word from the last. Where several meet, the one listed last wins.
table Gap | text: Str {
  nothing | ""
  space   | " "
  tab     | "\t"
  line    | "\n"
}

type Place =
  | text
  | reference     // after "&"
  | tag_name      // after "<"
  | tag           // after a tag's name
  | before_value  // after an attribute's "="
  | quoted(u8)
  | comment(dashes: Int)
  | hidden(matched: Size)  // in a script, say, with so much of its end tag seen

pub type TextExtractor {
  place: Place = :text,
  word: List<u8> = [],  // the reference or tag name being read, such as "&amp" or "/p"
  gap: Gap = :nothing,
  is_mid_line: Bool = false,
  is_preformatted: Bool = false,
}

pub fn TextExtractor.new() -> TextExtractor { TextExtractor {} }

// Returns the text that this part of the document completes.
pub fn TextExtractor.add(edit self, source: Str) -> Text {
  var out = List<u8>()
  for byte in source.bytes { @read(byte, edit out) }

  out.into_text() else panic("text is only cut at ASCII characters")
}

// Returns the rest of the text. A tag that's left open is dropped.
pub fn TextExtractor.finish(edit self) -> Text {
  var out = List<u8>()
  if @place is :reference { @end_reference(edit out) }
  if @place is :tag_name and @word.is_empty() { @write('<', edit out) }
  out.into_text() else panic("a reference stands for whole characters")
}

fn TextExtractor.read(edit self, byte: u8, edit out: List<u8>) {
  match @place {
    :text => @read_text(byte, edit out)
    :reference => @read_reference(byte, edit out)
    :tag_name => @read_tag_name(byte, edit out)
    :tag => @read_tag(byte, edit out)
    :before_value => {
      if byte is '"' | '\'' {
        @place = :quoted(byte)
      } else if not byte.is_space() {
        @read_tag(byte, edit out)
      }
    }
    :quoted(quote) => if byte == quote { @place = :tag }
    :comment(dashes) => @place = match byte {
      '>' if dashes == 2 => :text
      '-' => :comment(min(dashes + 1, 2))
      else => :comment(0)
    }
    :hidden(matched) => @read_hidden(matched, byte)
  }
}

fn TextExtractor.read_text(edit self, byte: u8, edit out: List<u8>) {
  @place = :text
  match byte {
    '<' => {
      @place = :tag_name
      @word.clear()
    }
    '&' => {
      @place = :reference
      @word = ['&']
    }
    else => if byte.is_space() and not @is_preformatted {
      @widen_gap(:space)
    } else {
      @write(byte, edit out)
    }
  }
}

fn TextExtractor.read_reference(edit self, byte: u8, edit out: List<u8>) {
  if @word.size == max_word_size or not (byte.is_letter() or byte.is_digit() or byte is '#' | ';') {
    @end_reference(edit out)
    return @read_text(byte, edit out)
  }

  @word.push(byte)
  if byte == ';' { @end_reference(edit out) }
}

fn TextExtractor.end_reference(edit self, edit out: List<u8>) {
  for byte in html.unescape(@word.utf8_lossy()).bytes { @write(byte, edit out) }

  @place = :text
}

fn TextExtractor.read_tag_name(edit self, byte: u8, edit out: List<u8>) {
  if @word.is_empty() and not (byte.is_letter() or byte is '/' | '!' | '?') {
    @write('<', edit out)  // It's no tag, as in "a < b".
    @read_text(byte, edit out)
  } else if byte.is_space() or byte == '>' or (byte == '/' and not @word.is_empty()) {
    @read_tag(byte, edit out)
  } else if @word.size < max_word_size {
    @word.push(byte.lower_ascii())
    if @word == "!--" { @place = :comment(2) }
  }
}

fn TextExtractor.read_tag(edit self, byte: u8, edit out: List<u8>) {
  @place = if byte == '=' { :before_value } else { :tag }
  if byte != '>' { return }

  @place = :text
  is_start = not @word.starts_with("/")
  match role_of(@word.utf8_lossy().trim_prefix("/")) {
    :inline => {}
    :block => @widen_gap(:line)
    :cell => @widen_gap(:tab)
    :line_break => {
      if @gap is not :line { @gap = :nothing }
      @write('\n', edit out)
    }
    :preformatted => {
      @widen_gap(:line)
      @is_preformatted = is_start
    }
    :hidden => if is_start {
      @word = concat(["</", @word])
      @place = :hidden(0)
    }
  }
}

// Skips to the end tag, whose start is in `word`.
fn TextExtractor.read_hidden(edit self, matched: Size, byte: u8) {
  if byte.lower_ascii() != @word[matched] {
    @place = :hidden(if byte == '<' { 1 } else { 0 })
  } else if matched + 1 < @word.size {
    @place = :hidden(matched + 1)
  } else {
    _ = @word.remove(0)
    @place = :tag_name
  }
}

fn TextExtractor.widen_gap(edit self, gap: Gap) {
  if @is_mid_line and Int(gap) > Int(@gap) { @gap = gap }
}

fn TextExtractor.write(edit self, byte: u8, edit out: List<u8>) {
  if @gap is not :nothing {
    out.extend(@gap.text)
    @gap = :nothing
  }

  out.push(byte)
  @is_mid_line = byte != '\n'
}
