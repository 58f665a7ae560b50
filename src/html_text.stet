// Extracts the text from HTML. The library's tokenizer needs the whole document, where this takes
// it in pieces and remembers only a few bytes between them.
import ./html_layout { Layout }
import ./html_reference { Reference }
import ./html_spaces { Container }
import ./html_tables { TablePart }
import ./inline_style { StyleReader }

// No tag or attribute that matters here has a longer name.
const max_name_size = 40

const textarea_end = "</textarea"
const cdata_start = "<![CDATA["

// What an element does to the text in and around it.
type Role =
  | inline
  | spaced
  | block
  | tabular(TablePart)
  | line_break
  | preformatted
  | container(Container)
  | hidden
  | textarea
  | svg
  | svg_text

table role_of(name: Str) -> Role {
  "p" or "li" or "dt" or "dd" or "hr"          => :block
  "ul" or "ol" or "dl" or "blockquote"         => :block
  "h1" or "h2" or "h3" or "h4" or "h5" or "h6" => :block
  "article" or "section" or "header" or "footer" or "aside" => :block
  "html" or "body" or "main" or "nav" or "search" => :block
  "address" or "center" or "hgroup" or "dialog" => :block
  "figure" or "figcaption" or "dir" or "menu"  => :block
  "form" or "fieldset" or "legend"             => :block
  "details" or "summary"                       => :block
  "listing" or "plaintext" or "xmp"            => :block
  "select" or "option"                         => :spaced
  "table"                                      => :tabular(:whole)
  "caption" or "thead" or "tbody" or "tfoot"   => :tabular(:section)
  "tr"                                         => :tabular(:row)
  "td" or "th"                                 => :tabular(:cell)
  "br"                                         => :line_break
  "pre"                                        => :preformatted
  "div"                                        => :container(:div)
  "span"                                       => :container(:span)
  "script" or "style" or "title"               => :hidden
  "textarea"                                   => :textarea
  "svg"                                        => :svg
  "text"                                       => :svg_text
  else                                         => :inline
}

// How much of a tag's first style attribute has been read.
type Style = absent | partial(StyleReader) | whole(keeps_spaces: Bool)

type Place =
  | text
  | reference  // after "&"
  | tag_name   // after "<"
  | tag        // in a tag, where an attribute may begin
  | slash      // the same, just after a "/"
  | attribute  // in an attribute's name
  | after_attribute
  | before_value  // after an attribute's "="
  | unquoted
  | quoted(u8)
  | declaration  // such as <!DOCTYPE html> or <?xml?>, in which quotes mean nothing
  | comment(dashes: Int)
  | comment_bang           // after "--!" in a comment
  | hidden(matched: Size)  // in a script, say, with so much of its end tag seen
  | textarea_end           // after "<" in a textarea, where it may yet turn out to be text
  | cdata_start(matched: Size)
  | cdata(brackets: Size)  // with so many "]" held back, since they may end it

pub type TextExtractor {
  place: Place = :text,
  reference: Reference = Reference.new(:text),
  word: List<u8> = [],       // the tag name being read, such as "/p"
  attribute: List<u8> = [],  // the start of the attribute's name
  style: Style = :absent,
  is_in_textarea: Bool = false,
  svg_depth: Size = 0,
  layout: Layout = Layout.new(),
}

pub fn TextExtractor.new() -> TextExtractor { TextExtractor {} }

// Returns the text that this part of the document completes.
pub fn TextExtractor.add(edit self, source: Str) -> Text {
  var out = List<u8>()
  out.reserve(source.size)
  for byte in source.bytes { @read(byte, edit out) }

  out.into_text() else panic("text is only cut at ASCII characters")
}

// Returns the rest of the text. A tag that's left open is dropped.
pub fn TextExtractor.finish(edit self) -> Text {
  var out = List<u8>()
  match @place {
    :reference => @end_reference(edit out)
    :tag_name if @word.is_empty() => @layout.add_text('<', edit out)
    :textarea_end => @write_word(edit out)
    :cdata(brackets) => for _ in 0..brackets { @layout.add_text(']', edit out) }
    else => {}
  }

  out.into_text() else panic("a reference stands for whole characters")
}

fn TextExtractor.read(edit self, byte: u8, edit out: List<u8>) {
  match @place {
    :text => @read_text(byte, edit out)
    :reference => @read_reference(byte, edit out)
    :tag_name => @read_tag_name(byte, edit out)
    :tag | :slash => @read_tag(byte, edit out)
    :attribute | :after_attribute => @read_attribute(byte, edit out)
    :before_value => match byte {
      '"' | '\'' => @place = :quoted(byte)
      '>' => @end_tag(edit out)
      else => if not byte.is_space() {
        @place = :unquoted
        @read_value(byte)
      }
    }
    :unquoted if byte.is_space() or byte == '>' => {
      @end_value()
      @read_tag(byte, edit out)
    }
    :quoted(quote) if byte == quote => @end_value()
    :unquoted | :quoted(_) => @read_value(byte)
    :declaration => if byte == '>' { @place = :text }
    :comment(dashes) => @place = match byte {
      '>' if dashes == 2 => :text
      '!' if dashes == 2 => :comment_bang
      '-' => :comment(min(dashes + 1, 2))
      else => :comment(0)
    }
    :comment_bang => @place = match byte {
      '>' => :text
      '-' => :comment(1)
      else => :comment(0)
    }
    :hidden(matched) => @read_hidden(matched, byte, edit out)
    :textarea_end => @read_textarea_end(byte, edit out)
    :cdata_start(matched) => @place = if byte != cdata_start[matched] {
      if byte == '>' { :text } else { :declaration }
    } else if matched + 1 < cdata_start.size {
      :cdata_start(matched + 1)
    } else {
      :cdata(0)
    }
    :cdata(brackets) => @read_cdata(brackets, byte, edit out)
  }
}

inline fn TextExtractor.read_text(edit self, byte: u8, edit out: List<u8>) {
  @place = :text
  match byte {
    '<' if @is_in_textarea => {
      @place = :textarea_end
      @word = ['<']
    }
    '<' => {
      @place = :tag_name
      @word.clear()
    }
    '&' => {
      @place = :reference
      @reference.open()
    }
    else => @layout.add_text(byte, edit out)
  }
}

fn TextExtractor.read_reference(edit self, byte: u8, edit out: List<u8>) {
  ending = @reference.add(byte)
  if ending is not :not_yet { @end_reference(edit out) }
  if ending is :before_byte { @read_text(byte, edit out) }
}

fn TextExtractor.end_reference(edit self, edit out: List<u8>) {
  @layout.add_referenced(@reference.close(), edit out)
  @place = :text
}

fn TextExtractor.read_tag_name(edit self, byte: u8, edit out: List<u8>) {
  if @word.is_empty() and not (byte.is_letter() or byte is '/' | '!' | '?') {
    @layout.add_text('<', edit out)  // It's no tag, as in "a < b".
    @read_text(byte, edit out)
  } else if byte == '[' and @word == "!" and @svg_depth > 0 {
    @place = :cdata_start("<![".size)
  } else if starts_declaration(@word, byte) {
    @place = if byte == '>' { :text } else { :declaration }
  } else if ends_name(byte) and not @word.is_empty() {
    @read_tag(byte, edit out)
  } else if @word.size < max_name_size {
    @word.push(byte.lower_ascii())
    if @word == "!--" { @place = :comment(2) }
  }
}

// Whether "<", the word and this byte begin markup that's neither a tag nor a comment.
fn starts_declaration(word: [u8], byte: u8) -> Bool {
  if word == "/" { return not byte.is_letter() }
  if word.starts_with("!") { byte != '-' } else { word.is_empty() and byte == '?' }
}

fn ends_name(byte: u8) -> Bool { byte.is_space() or byte is '/' | '>' }

fn TextExtractor.read_tag(edit self, byte: u8, edit out: List<u8>) {
  match byte {
    '>' => @end_tag(edit out)
    '/' => @place = :slash
    else => if byte.is_space() {
      @place = :tag
    } else {
      @place = :attribute
      @attribute.clear()
      @attribute.push(byte.lower_ascii())
    }
  }
}

fn TextExtractor.read_attribute(edit self, byte: u8, edit out: List<u8>) {
  if byte == '=' {
    @place = :before_value
    if @attribute == "style" and @style is :absent and (@word == "div" or @word == "span") {
      @style = :partial(StyleReader.new())
    }
  } else if byte.is_space() {
    @place = :after_attribute
  } else if ends_name(byte) or @place is :after_attribute {
    @read_tag(byte, edit out)
  } else if @attribute.size < max_name_size {
    @attribute.push(byte.lower_ascii())
  }
}

fn TextExtractor.read_value(edit self, byte: u8) {
  if edit @style is :partial(reader) { reader.add(byte) }
}

fn TextExtractor.end_value(edit self) {
  @place = :tag
  :partial(reader) = edit @style else return
  @style = :whole(reader.finish())
}

fn TextExtractor.end_tag(edit self, edit out: List<u8>) {
  is_start = not @word.starts_with("/")
  has_slash = @place is :slash
  has_contents = is_start and not (has_slash and @svg_depth > 0)  // <title/> is empty only in SVG.
  is_styled = replace(edit @style, :absent) is :whole(true)
  @place = :text
  match role_of((@word.utf8() else "").trim_prefix("/")) {
    :inline => {}
    :spaced => @layout.widen_gap(:space)
    :svg_text => if @svg_depth > 0 { @layout.widen_gap(:space) }
    :block => @layout.widen_gap(:line)
    :tabular(part) => @layout.add_table_tag(part, is_start, edit out)
    :line_break => @layout.add_line_break(edit out)
    :preformatted => @layout.add_pre_tag(is_start)
    :container(container) => @layout.add_container_tag(container, is_start, is_styled)
    :textarea => @is_in_textarea = has_contents
    :hidden => if has_contents {
      @word = concat(["</", @word])
      @place = :hidden(0)
    }
    :svg => if not is_start {
      @svg_depth = max(@svg_depth - 1, 0)  // An end tag may be stray.
    } else if not has_slash {
      @svg_depth += 1
    }
  }
}

// Skips to the end tag, whose start is in `word`.
fn TextExtractor.read_hidden(edit self, matched: Size, byte: u8, edit out: List<u8>) {
  if matched == @word.size and ends_name(byte) {
    _ = @word.remove(0)
    @read_tag(byte, edit out)
  } else if @word.get(matched) == byte.lower_ascii() {
    @place = :hidden(matched + 1)
  } else {
    @place = :hidden(if byte == '<' { 1 } else { 0 })
  }
}

// Holds the text back in `word` for as long as it could be the end tag.
fn TextExtractor.read_textarea_end(edit self, byte: u8, edit out: List<u8>) {
  if @word.size == textarea_end.size and ends_name(byte) {
    @word = copy textarea_end.bytes[1..]
    @read_tag(byte, edit out)
  } else if textarea_end.get(@word.size) == byte.lower_ascii() {
    @word.push(byte)
  } else {
    @write_word(edit out)
    @read_text(byte, edit out)
  }
}

fn TextExtractor.write_word(edit self, edit out: List<u8>) {
  for byte in replace(edit @word, []) { @layout.add_text(byte, edit out) }
}

fn TextExtractor.read_cdata(edit self, brackets: Size, byte: u8, edit out: List<u8>) {
  match byte {
    '>' if brackets == 2 => @place = :text
    ']' if brackets == 2 => @layout.add_text(']', edit out)
    ']' => @place = :cdata(brackets + 1)
    else => {
      for _ in 0..brackets { @layout.add_text(']', edit out) }

      @layout.add_text(byte, edit out)
      @place = :cdata(0)
    }
  }
}
