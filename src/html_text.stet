// Extracts the text from HTML. The library's tokenizer needs the whole document, where this takes
// it in pieces and remembers only a few bytes between them.
import ./html_reference { Reference }
import ./inline_style { StyleReader }

// No tag or attribute that matters here has a longer name.
const max_name_size = 40

const textarea_end = "</textarea"
const cdata_start = "<![CDATA["

// What an element does to the text in and around it.
type Role =
  | inline
  | spaced
  | block
  | tabular(TablePart)
  | line_break
  | preformatted
  | div
  | span
  | hidden
  | textarea
  | svg
  | svg_text

type TablePart = whole | section | row | cell

table role_of(name: Str) -> Role {
  "p" or "li" or "dt" or "dd" or "hr"          => :block
  "ul" or "ol" or "dl" or "blockquote"         => :block
  "h1" or "h2" or "h3" or "h4" or "h5" or "h6" => :block
  "article" or "section" or "header" or "footer" or "aside" => :block
  "html" or "body" or "main" or "nav" or "search" => :block
  "address" or "center" or "hgroup" or "dialog" => :block
  "figure" or "figcaption" or "dir" or "menu"  => :block
  "form" or "fieldset" or "legend"             => :block
  "details" or "summary"                       => :block
  "listing" or "plaintext" or "xmp"            => :block
  "select" or "option"                         => :spaced
  "table"                                      => :tabular(:whole)
  "caption" or "thead" or "tbody" or "tfoot"   => :tabular(:section)
  "tr"                                         => :tabular(:row)
  "td" or "th"                                 => :tabular(:cell)
  "br"                                         => :line_break
  "pre"                                        => :preformatted
  "div"                                        => :div
  "span"                                       => :span
  "script" or "style" or "title"               => :hidden
  "textarea"                                   => :textarea
  "svg"                                        => :svg
  "text"                                       => :svg_text
  else                                         => :inline
}

// What separates the next word from the last. Where several meet, the one listed last wins.
table Gap | text: Str {
  nothing | ""
  space   | " "
  tab     | "\t"
  line    | "\n"
}

// Where the text has got to. A gap is only left in the middle of a line.
type Cursor = line_start | cell_start | mid_line

// Rows may be copied without their <table>, so any text that's in no row is prose, even a caption.
type Region = prose | between_rows | cell | after_cell

// How much of a tag's first style attribute has been read.
type Style = absent | partial(StyleReader) | whole(keeps_spaces: Bool)

type Place =
  | text
  | reference  // after "&"
  | tag_name   // after "<"
  | tag        // in a tag, where an attribute may begin
  | slash      // the same, just after a "/"
  | attribute  // in an attribute's name
  | after_attribute
  | before_value  // after an attribute's "="
  | unquoted
  | quoted(u8)
  | declaration  // such as <!DOCTYPE html> or <?xml?>, in which quotes mean nothing
  | comment(dashes: Int)
  | comment_bang           // after "--!" in a comment
  | hidden(matched: Size)  // in a script, say, with so much of its end tag seen
  | textarea_end           // after "<" in a textarea, where it may yet turn out to be text
  | cdata_start(matched: Size)
  | cdata(brackets: Size)  // with so many "]" held back, since they may end it

pub type TextExtractor {
  place: Place = :text,
  reference: Reference = Reference.new(:text),
  word: List<u8> = [],       // the tag name being read, such as "/p"
  attribute: List<u8> = [],  // the start of the attribute's name
  style: Style = :absent,
  gap: Gap = :nothing,
  cursor: Cursor = :line_start,
  is_in_textarea: Bool = false,
  svg_depth: Size = 0,
  region: Region = :prose,
  is_in_table_element: Bool = false,  // This is true even in a caption.
  inner_tables: Size = 0,             // how many are open inside the cell
  is_between_inner_cells: Bool = false,

  // These are the outermost <pre>s, which began inside so many cells. Any in a deeper cell end
  // before they do, so those needn't be remembered.
  open_pres: Size = 0,
  pre_depth: Size = 0,
  is_pre_paused: Bool = false,  // One around a table doesn't cover the space between its cells.

  // How many are open, from the outermost whose style keeps white space.
  styled_divs: Size = 0,
  styled_spans: Size = 0,
}

pub fn TextExtractor.new() -> TextExtractor { TextExtractor {} }

// Returns the text that this part of the document completes.
pub fn TextExtractor.add(edit self, source: Str) -> Text {
  var out = List<u8>()
  out.reserve(source.size)
  for byte in source.bytes { @read(byte, edit out) }

  out.into_text() else panic("text is only cut at ASCII characters")
}

// Returns the rest of the text. A tag that's left open is dropped.
pub fn TextExtractor.finish(edit self) -> Text {
  var out = List<u8>()
  match @place {
    :reference => @end_reference(edit out)
    :tag_name if @word.is_empty() => @write('<', edit out)
    :textarea_end => @write_word(edit out)
    :cdata(brackets) => for _ in 0..brackets { @write(']', edit out) }
    else => {}
  }

  out.into_text() else panic("a reference stands for whole characters")
}

fn TextExtractor.read(edit self, byte: u8, edit out: List<u8>) {
  match @place {
    :text => @read_text(byte, edit out)
    :reference => @read_reference(byte, edit out)
    :tag_name => @read_tag_name(byte, edit out)
    :tag | :slash => @read_tag(byte, edit out)
    :attribute | :after_attribute => @read_attribute(byte, edit out)
    :before_value => match byte {
      '"' | '\'' => @place = :quoted(byte)
      '>' => @end_tag(edit out)
      else => if not byte.is_space() {
        @place = :unquoted
        @read_value(byte)
      }
    }
    :unquoted if byte.is_space() or byte == '>' => {
      @end_value()
      @read_tag(byte, edit out)
    }
    :quoted(quote) if byte == quote => @end_value()
    :unquoted | :quoted(_) => @read_value(byte)
    :declaration => if byte == '>' { @place = :text }
    :comment(dashes) => @place = match byte {
      '>' if dashes == 2 => :text
      '!' if dashes == 2 => :comment_bang
      '-' => :comment(min(dashes + 1, 2))
      else => :comment(0)
    }
    :comment_bang => @place = match byte {
      '>' => :text
      '-' => :comment(1)
      else => :comment(0)
    }
    :hidden(matched) => @read_hidden(matched, byte, edit out)
    :textarea_end => @read_textarea_end(byte, edit out)
    :cdata_start(matched) => @place = if byte != cdata_start[matched] {
      if byte == '>' { :text } else { :declaration }
    } else if matched + 1 < cdata_start.size {
      :cdata_start(matched + 1)
    } else {
      :cdata(0)
    }
    :cdata(brackets) => @read_cdata(brackets, byte, edit out)
  }
}

inline fn TextExtractor.read_text(edit self, byte: u8, edit out: List<u8>) {
  @place = :text
  match byte {
    '<' if @is_in_textarea => {
      @place = :textarea_end
      @word = ['<']
    }
    '<' => {
      @place = :tag_name
      @word.clear()
    }
    '&' => {
      @place = :reference
      @reference.open()
    }
    else => @write_collapsed(byte, edit out)
  }
}

fn TextExtractor.read_reference(edit self, byte: u8, edit out: List<u8>) {
  ending = @reference.add(byte)
  if ending is not :not_yet { @end_reference(edit out) }
  if ending is :before_byte { @read_text(byte, edit out) }
}

fn TextExtractor.end_reference(edit self, edit out: List<u8>) {
  for byte in @reference.close().bytes {
    // In a table, a tab that's written as "&#9;" would shift the columns.
    if @region is :prose { @write(byte, edit out) } else { @write_collapsed(byte, edit out) }
  }

  @place = :text
}

fn TextExtractor.read_tag_name(edit self, byte: u8, edit out: List<u8>) {
  if @word.is_empty() and not (byte.is_letter() or byte is '/' | '!' | '?') {
    @write('<', edit out)  // It's no tag, as in "a < b".
    @read_text(byte, edit out)
  } else if byte == '[' and @word == "!" and @svg_depth > 0 {
    @place = :cdata_start("<![".size)
  } else if starts_declaration(@word, byte) {
    @place = if byte == '>' { :text } else { :declaration }
  } else if ends_name(byte) and not @word.is_empty() {
    @read_tag(byte, edit out)
  } else if @word.size < max_name_size {
    @word.push(byte.lower_ascii())
    if @word == "!--" { @place = :comment(2) }
  }
}

// Whether "<", the word and this byte begin markup that's neither a tag nor a comment.
fn starts_declaration(word: [u8], byte: u8) -> Bool {
  if word == "/" { return not byte.is_letter() }
  if word.starts_with("!") { byte != '-' } else { word.is_empty() and byte == '?' }
}

fn ends_name(byte: u8) -> Bool { byte.is_space() or byte is '/' | '>' }

fn TextExtractor.read_tag(edit self, byte: u8, edit out: List<u8>) {
  match byte {
    '>' => @end_tag(edit out)
    '/' => @place = :slash
    else => if byte.is_space() {
      @place = :tag
    } else {
      @place = :attribute
      @attribute.clear()
      @attribute.push(byte.lower_ascii())
    }
  }
}

fn TextExtractor.read_attribute(edit self, byte: u8, edit out: List<u8>) {
  if byte == '=' {
    @place = :before_value
    if @attribute == "style" and @style is :absent and (@word == "div" or @word == "span") {
      @style = :partial(StyleReader.new())
    }
  } else if byte.is_space() {
    @place = :after_attribute
  } else if ends_name(byte) or @place is :after_attribute {
    @read_tag(byte, edit out)
  } else if @attribute.size < max_name_size {
    @attribute.push(byte.lower_ascii())
  }
}

fn TextExtractor.read_value(edit self, byte: u8) {
  if edit @style is :partial(reader) { reader.add(byte) }
}

fn TextExtractor.end_value(edit self) {
  @place = :tag
  :partial(reader) = edit @style else return
  @style = :whole(reader.finish())
}

fn TextExtractor.end_tag(edit self, edit out: List<u8>) {
  is_start = not @word.starts_with("/")
  has_slash = @place is :slash
  has_contents = is_start and not (has_slash and @svg_depth > 0)  // <title/> is empty only in SVG.
  is_styled = replace(edit @style, :absent) is :whole(true)
  @place = :text
  match role_of((@word.utf8() else "").trim_prefix("/")) {
    :inline => {}
    :spaced => @widen_gap(:space)
    :svg_text => if @svg_depth > 0 { @widen_gap(:space) }
    :block => @widen_gap(:line)
    :tabular(part) => @read_table_tag(part, is_start, edit out)
    :line_break => if @region is :prose {
      if @gap is not :line { @gap = :nothing }
      @write('\n', edit out)
    } else {
      @widen_gap(:line)
    }
    :preformatted => @read_pre_tag(is_start)
    :div => {
      @widen_gap(:line)
      @styled_divs = @count_styled(@styled_divs, is_start, is_styled)
    }
    :span => @styled_spans = @count_styled(@styled_spans, is_start, is_styled)
    :textarea => @is_in_textarea = has_contents
    :hidden => if has_contents {
      @word = concat(["</", @word])
      @place = :hidden(0)
    }
    :svg => if not is_start {
      @svg_depth = max(@svg_depth - 1, 0)  // An end tag may be stray.
    } else if not has_slash {
      @svg_depth += 1
    }
  }
}

// Skips to the end tag, whose start is in `word`.
fn TextExtractor.read_hidden(edit self, matched: Size, byte: u8, edit out: List<u8>) {
  if matched == @word.size and ends_name(byte) {
    _ = @word.remove(0)
    @read_tag(byte, edit out)
  } else if @word.get(matched) == byte.lower_ascii() {
    @place = :hidden(matched + 1)
  } else {
    @place = :hidden(if byte == '<' { 1 } else { 0 })
  }
}

// Holds the text back in `word` for as long as it could be the end tag.
fn TextExtractor.read_textarea_end(edit self, byte: u8, edit out: List<u8>) {
  if @word.size == textarea_end.size and ends_name(byte) {
    @word = copy textarea_end.bytes[1..]
    @read_tag(byte, edit out)
  } else if textarea_end.get(@word.size) == byte.lower_ascii() {
    @word.push(byte)
  } else {
    @write_word(edit out)
    @read_text(byte, edit out)
  }
}

fn TextExtractor.write_word(edit self, edit out: List<u8>) {
  for byte in replace(edit @word, []) { @write(byte, edit out) }
}

fn TextExtractor.read_cdata(edit self, brackets: Size, byte: u8, edit out: List<u8>) {
  match byte {
    '>' if brackets == 2 => @place = :text
    ']' if brackets == 2 => @write(']', edit out)
    ']' => @place = :cdata(brackets + 1)
    else => {
      for _ in 0..brackets { @write(']', edit out) }

      @write_collapsed(byte, edit out)
      @place = :cdata(0)
    }
  }
}

fn TextExtractor.widen_gap(edit self, gap: Gap) {
  if @cursor is :mid_line and Int(gap) > Int(@gap) { @gap = gap }
}

inline fn TextExtractor.write_collapsed(edit self, byte: u8, edit out: List<u8>) {
  if byte.is_space() and not @keeps_spaces() { @widen_gap(:space) } else { @write(byte, edit out) }
}

inline fn TextExtractor.write(edit self, byte: u8, edit out: List<u8>) {
  if @region is :between_rows { @enter(:prose) }
  if @gap is not :nothing {
    out.extend(@gap.text)
    @gap = :nothing
  }

  out.push(byte)
  @cursor = if byte == '\n' { :line_start } else { :mid_line }
}

// ## White space that's kept

fn TextExtractor.keeps_spaces(self) -> Bool {
  if @open_pres > 0 and not @is_pre_paused { return true }
  (@styled_divs > 0 or @styled_spans > 0) and @region is :prose and not @is_in_table_element
}

// Returns the count of divs or spans after one of their tags. Those in a table don't count, so one
// that's left open there can't take the end tag of one around it.
fn TextExtractor.count_styled(self, open: Size, is_start: Bool, is_styled: Bool) -> Size {
  if @is_in_table_element or @region is :cell | :after_cell { return open }
  if not is_start { return max(open - 1, 0) }
  if is_styled or open > 0 { open + 1 } else { 0 }
}

fn TextExtractor.read_pre_tag(edit self, is_start: Bool) {
  @widen_gap(:line)
  if @open_pres == 0 { @pre_depth = @cell_depth() }
  if @pre_depth == @cell_depth() {
    @open_pres = if is_start { @open_pres + 1 } else { max(@open_pres - 1, 0) }
  }

  @is_pre_paused = not is_start and @region is :between_rows | :after_cell
}

// How many cells the text is inside.
fn TextExtractor.cell_depth(self) -> Size {
  if @region is not :cell { return 0 }
  if @is_between_inner_cells { @inner_tables } else { @inner_tables + 1 }
}

// ## Tables

fn TextExtractor.read_table_tag(edit self, part: TablePart, is_start: Bool, edit out: List<u8>) {
  if @inner_tables > 0 or (@region is :cell and part is :whole and is_start) {
    return @read_inner_table_tag(part, is_start)
  }

  is_in_table = @region is not :prose
  match part {
    :whole => {
      @is_in_table_element = is_start
      @end_row(if is_start { :between_rows } else { :prose })
    }
    :section => if is_in_table { @end_row(:between_rows) }
    :row => @end_row(if is_start or is_in_table { :between_rows } else { :prose })
    :cell => if is_start { @start_cell(edit out) } else { @end_cell() }
  }
}

// A table inside a cell isn't laid out. Its tags only keep its words apart, and end its <pre>s.
fn TextExtractor.read_inner_table_tag(edit self, part: TablePart, is_start: Bool) {
  @widen_gap(if part is :cell { :tab } else { :line })
  if part is :whole and is_start { @inner_tables += 1 }
  if @pre_depth > @inner_tables { @open_pres = 0 }
  if part is :whole and not is_start { @inner_tables -= 1 }
  @is_between_inner_cells = match part {
    :whole => is_start
    :section | :row => true
    :cell => not is_start
  }
}

// What goes before a cell is written at once, since the cell may have no word to bring it out.
fn TextExtractor.start_cell(edit self, edit out: List<u8>) {
  if @region is :cell | :after_cell {
    out.push('\t')
  } else if @cursor is not :line_start {
    out.push('\n')
  }

  @gap = :nothing
  @cursor = :cell_start
  @enter(:cell)
}

// A stray word between two cells shares the first one's column.
fn TextExtractor.end_cell(edit self) {
  @widen_gap(if @region is :prose { :tab } else { :space })
  if @region is :cell { @enter(:after_cell) }
}

// A row takes a line even if its cells are all empty.
fn TextExtractor.end_row(edit self, next: Region) {
  if @cursor is :cell_start { @cursor = :mid_line }
  @widen_gap(:line)
  @enter(next)
}

// This ends any cell that's open, and so the <pre>s that began in it.
fn TextExtractor.enter(edit self, region: Region) {
  if @pre_depth > 0 { @open_pres = 0 }
  @is_pre_paused = region is :between_rows | :after_cell
  @region = region
}
