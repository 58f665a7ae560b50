// Extracts the text from HTML. The library's tokenizer needs the whole document, where this takes
// it in pieces and remembers only a few bytes between them.
//
// This file tells text from markup. A TagReader reads each tag, and a Layout arranges the text.
import ./html_layout { Layout }
import ./html_reference { Reference }
import ./html_spaces { Container }
import ./html_tables { TablePart }
import ./html_tag { TagReader, ends_name }

const cdata_start = "<![CDATA["

// What an element does to the text in and around it.
type Role =
  | inline
  | spaced
  | block
  | tabular(TablePart)
  | line_break
  | preformatted
  | container(Container)
  | hidden
  | textarea
  | svg
  | svg_text

table role_of(name: Str) -> Role {
  "p" or "li" or "dt" or "dd" or "hr"          => :block
  "ul" or "ol" or "dl" or "blockquote"         => :block
  "h1" or "h2" or "h3" or "h4" or "h5" or "h6" => :block
  "article" or "section" or "header" or "footer" or "aside" => :block
  "html" or "body" or "main" or "nav" or "search" => :block
  "address" or "center" or "hgroup" or "dialog" => :block
  "figure" or "figcaption" or "dir" or "menu"  => :block
  "form" or "fieldset" or "legend"             => :block
  "details" or "summary"                       => :block
  "listing" or "plaintext" or "xmp"            => :block
  "select" or "option"                         => :spaced
  "table"                                      => :tabular(:whole)
  "caption" or "thead" or "tbody" or "tfoot"   => :tabular(:section)
  "tr"                                         => :tabular(:row)
  "td" or "th"                                 => :tabular(:cell)
  "br"                                         => :line_break
  "pre"                                        => :preformatted
  "div"                                        => :container(:div)
  "span"                                       => :container(:span)
  "script" or "style" or "title"               => :hidden
  "textarea"                                   => :textarea
  "svg"                                        => :svg
  "text"                                       => :svg_text
  else                                         => :inline
}

type Place =
  | text
  | reference    // after "&"
  | angle        // after "<"
  | angle_slash  // after "</"
  | angle_bang   // after "<!"
  | angle_dash   // after "<!-"
  | tag
  | declaration  // such as <!DOCTYPE html> or <?xml?>, in which quotes mean nothing
  | comment(dashes: Int)
  | comment_bang                    // after "--!" in a comment
  | hidden                          // in a script, say
  | end_tag_or_text(matched: Size)  // after "<" in a textarea or a hidden element
  | cdata_start(matched: Size)
  | cdata(brackets: Size)  // with so many "]" held back, since they may end it

pub type TextExtractor {
  place: Place = :text,
  reference: Reference = Reference.new(:text),
  tag: TagReader = TagReader.new(),  // the one being read, or else the last
  held_back: List<u8> = [],          // what a textarea has after a "<" that may begin its end tag
  is_in_textarea: Bool = false,
  svg_depth: Size = 0,
  layout: Layout = Layout.new(),
}

pub fn TextExtractor.new() -> TextExtractor { TextExtractor {} }

// Returns the text that this part of the document completes.
pub fn TextExtractor.add(edit self, source: Str) -> Text {
  var out = List<u8>()
  out.reserve(source.size)
  for byte in source.bytes { @read(byte, edit out) }

  out.into_text() else panic("text is only cut at ASCII characters")
}

// Returns the rest of the text. A tag that's left open is dropped.
pub fn TextExtractor.finish(edit self) -> Text {
  var out = List<u8>()
  match @place {
    :reference => @end_reference(edit out)
    :angle => @layout.add_text('<', edit out)
    :end_tag_or_text(_) if @is_in_textarea => @release_held_back(edit out)
    :cdata(brackets) => for _ in 0..brackets { @layout.add_text(']', edit out) }
    else => {}
  }

  out.into_text() else panic("a reference stands for whole characters")
}

fn TextExtractor.read(edit self, byte: u8, edit out: List<u8>) {
  match @place {
    :text => @read_text(byte, edit out)
    :reference => @read_reference(byte, edit out)
    :angle | :angle_slash | :angle_bang | :angle_dash => @read_opening(byte, edit out)
    :tag => @read_tag(byte, edit out)
    :declaration => @read_declaration(byte)
    :comment(dashes) => @place = match byte {
      '>' if dashes == 2 => :text
      '!' if dashes == 2 => :comment_bang
      '-' => :comment(min(dashes + 1, 2))
      else => :comment(0)
    }
    :comment_bang => @place = match byte {
      '>' => :text
      '-' => :comment(1)
      else => :comment(0)
    }
    :hidden => @read_hidden(byte)
    :end_tag_or_text(matched) => @read_end_tag_or_text(matched, byte, edit out)
    :cdata_start(matched) => if byte != cdata_start[matched] {
      @read_declaration(byte)
    } else {
      @place = if matched + 1 < cdata_start.size { :cdata_start(matched + 1) } else { :cdata(0) }
    }
    :cdata(brackets) => @read_cdata(brackets, byte, edit out)
  }
}

// ## Text

inline fn TextExtractor.read_text(edit self, byte: u8, edit out: List<u8>) {
  match byte {
    '<' if @is_in_textarea => @place = :end_tag_or_text(0)
    '<' => @place = :angle
    '&' => {
      @place = :reference
      @reference.open()
    }
    else => @layout.add_text(byte, edit out)
  }
}

fn TextExtractor.read_reference(edit self, byte: u8, edit out: List<u8>) {
  ending = @reference.add(byte)
  if ending is not :not_yet { @end_reference(edit out) }
  if ending is :before_byte { @read_text(byte, edit out) }
}

fn TextExtractor.end_reference(edit self, edit out: List<u8>) {
  @layout.add_referenced(@reference.close(), edit out)
  @place = :text
}

fn TextExtractor.read_cdata(edit self, brackets: Size, byte: u8, edit out: List<u8>) {
  match byte {
    '>' if brackets == 2 => @place = :text
    ']' if brackets == 2 => @layout.add_text(']', edit out)
    ']' => @place = :cdata(brackets + 1)
    else => {
      for _ in 0..brackets { @layout.add_text(']', edit out) }

      @layout.add_text(byte, edit out)
      @place = :cdata(0)
    }
  }
}

// ## Markup

// Finds out what a "<" begins.
fn TextExtractor.read_opening(edit self, byte: u8, edit out: List<u8>) {
  match (@place, byte) {
    (:angle | :angle_slash, _) if byte.is_letter() => {
      @tag.begin(@place is :angle)
      @read_tag(byte, edit out)
    }
    (:angle, '/') => @place = :angle_slash
    (:angle, '!') => @place = :angle_bang
    (:angle, _) if byte != '?' => {
      @layout.add_text('<', edit out)  // It's no tag, as in "a < b".
      @place = :text
      @read_text(byte, edit out)
    }
    (:angle_bang, '[') if @svg_depth > 0 => @place = :cdata_start("<![".size)
    (:angle_bang, '-') => @place = :angle_dash
    (:angle_dash, '-') => @place = :comment(2)
    else => @read_declaration(byte)
  }
}

fn TextExtractor.read_declaration(edit self, byte: u8) {
  @place = if byte == '>' { :text } else { :declaration }
}

inline fn TextExtractor.read_tag(edit self, byte: u8, edit out: List<u8>) {
  @place = :tag
  if @tag.add(byte) { @apply_tag(edit out) }
}

// Does what a whole tag calls for, whether it starts its element or ends it.
fn TextExtractor.apply_tag(edit self, edit out: List<u8>) {
  is_start = @tag.is_start
  is_empty = @tag.has_slash() and @svg_depth > 0  // <title/> is empty only in SVG.
  @place = :text
  match role_of(@tag.name.utf8() else "") {
    :inline => {}
    :spaced => @layout.widen_gap(:space)
    :svg_text => if @svg_depth > 0 { @layout.widen_gap(:space) }
    :block => @layout.widen_gap(:line)
    :tabular(part) => @layout.add_table_tag(part, is_start, edit out)
    :line_break => @layout.add_line_break(edit out)
    :preformatted => @layout.add_pre_tag(is_start)
    :container(container) => @layout.add_container_tag(container, is_start, @tag.is_styled())
    :textarea => @is_in_textarea = is_start and not is_empty
    :hidden => if is_start and not is_empty { @place = :hidden }
    :svg => if not is_start {
      @svg_depth = max(@svg_depth - 1, 0)  // An end tag may be stray.
    } else if not @tag.has_slash() {
      @svg_depth += 1
    }
  }
}

// ## Elements that have no markup inside

fn TextExtractor.read_hidden(edit self, byte: u8) {
  @place = if byte == '<' { :end_tag_or_text(0) } else { :hidden }
}

// The end tag has "/" and the element's name after its "<", and so many of those bytes have
// matched.
inline fn TextExtractor.read_end_tag_or_text(
  edit self,
  matched: Size,
  byte: u8,
  edit out: List<u8>,
) {
  expected = if matched == 0 { some('/') } else { @tag.name.get(matched - 1) }
  if expected == byte.lower_ascii() {
    @place = :end_tag_or_text(matched + 1)
    if @is_in_textarea { @held_back.push(byte) }
  } else if expected is none and ends_name(byte) {
    @held_back.clear()
    @tag.begin_matching_end()
    @read_tag(byte, edit out)
  } else if @is_in_textarea {
    @release_held_back(edit out)
    @read_text(byte, edit out)
  } else {
    @read_hidden(byte)
  }
}

// It wasn't the textarea's end tag after all.
fn TextExtractor.release_held_back(edit self, edit out: List<u8>) {
  @layout.add_text('<', edit out)
  for byte in @held_back { @layout.add_text(byte, edit out) }

  @held_back.clear()
  @place = :text
}
