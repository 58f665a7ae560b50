// Lays the text of some HTML out in lines and columns. It's told of each byte of text and each tag
// that matters, and knows nothing of how they were written.
import ./html_spaces { Container, KeptSpaces }
import ./html_tables { Region, TablePart, TablePosition }

// What separates the next word from the last. Where several meet, the one listed last wins.
pub table Gap | text: Str {
  nothing     | ""
  space       | " "
  tab         | "\t"
  line        | "\n"
}

// Where the text has got to. A gap is only left in the middle of a line.
type Cursor = line_start | cell_start | mid_line

pub type Layout {
  gap: Gap = :nothing,
  cursor: Cursor = :line_start,
  position: TablePosition = TablePosition.new(),
  spaces: KeptSpaces = KeptSpaces.new(),
}

pub fn Layout.new() -> Layout { Layout {} }

// ## Text

// White space only widens the gap, unless it's kept here.
pub inline fn Layout.add_text(edit self, byte: u8, edit out: List<u8>) {
  // The first test is only there for speed, since most bytes fail it.
  if byte <= ' ' and not @spaces.are_kept_at(@position) and byte.is_space() {
    @widen_gap(:space)
  } else {
    @write(byte, edit out)
  }
}

// White space that's written as a reference is kept, except where "&#9;" would shift the columns.
pub fn Layout.add_referenced(edit self, text: Str, edit out: List<u8>) {
  for byte in text.bytes {
    if @is_laid_out() { @add_text(byte, edit out) } else { @write(byte, edit out) }
  }
}

pub fn Layout.widen_gap(edit self, gap: Gap) {
  if @cursor is :mid_line and Int(gap) > Int(@gap) { @gap = gap }
}

inline fn Layout.write(edit self, byte: u8, edit out: List<u8>) {
  if @position.region is :between_rows { @enter(:prose) }
  if @gap is not :nothing {
    out.push(@gap.text[0])  // It has just one byte, and this is quicker than `extend`.
    @gap = :nothing
  }

  out.push(byte)
  @cursor = if byte == '\n' { :line_start } else { :mid_line }
}

fn Layout.is_laid_out(self) -> Bool { @position.zone().is_laid_out }

// ## Tags

// Line breaks add up, except among a table's rows.
pub fn Layout.add_line_break(edit self, edit out: List<u8>) {
  if @is_laid_out() { return @widen_gap(:line) }
  if @gap is not :line { @gap = :nothing }
  @write('\n', edit out)
}

pub fn Layout.add_pre_tag(edit self, is_start: Bool) {
  @widen_gap(:line)
  @spaces.add_pre_tag(is_start, @position)
}

// It's styled if its own style keeps white space.
pub fn Layout.add_container_tag(edit self, container: Container, is_start: Bool, is_styled: Bool) {
  if container is :div { @widen_gap(:line) }
  @spaces.add_container_tag(container, is_start, is_styled, @position)
}

// ## Tables

pub fn Layout.add_table_tag(edit self, part: TablePart, is_start: Bool, edit out: List<u8>) {
  if @position.is_inner_tag(part, is_start) { return @add_inner_table_tag(part, is_start) }
  match part {
    :whole => {
      @position.add_table_tag(is_start)
      @end_row(if is_start { :between_rows } else { :prose })
    }
    :section => if @is_laid_out() { @end_row(:between_rows) }
    :row => @end_row(if is_start or @is_laid_out() { :between_rows } else { :prose })
    :cell => if is_start { @start_cell(edit out) } else { @end_cell() }
  }
}

// A table inside a cell isn't laid out. Its tags only keep its words apart, and end its cells.
fn Layout.add_inner_table_tag(edit self, part: TablePart, is_start: Bool) {
  @widen_gap(if part is :cell { :tab } else { :line })
  starts_table = part is :whole and is_start
  if not starts_table { @spaces.end_pres_deeper_than(@position.inner_tables) }
  @position.add_inner_tag(part, is_start)
}

// What goes before a cell is written at once, since the cell may have no word to bring it out.
fn Layout.start_cell(edit self, edit out: List<u8>) {
  if @position.region is :cell | :after_cell {
    out.push('\t')
  } else if @cursor is not :line_start {
    out.push('\n')
  }

  @gap = :nothing
  @cursor = :cell_start
  @enter(:cell)
}

// A stray word between two cells shares the first one's column.
fn Layout.end_cell(edit self) {
  @widen_gap(if @is_laid_out() { :space } else { :tab })
  if @position.region is :cell { @enter(:after_cell) }
}

// A row takes a line even if its cells are all empty.
fn Layout.end_row(edit self, next: Region) {
  if @cursor is :cell_start { @cursor = :mid_line }
  @widen_gap(:line)
  @enter(next)
}

fn Layout.enter(edit self, region: Region) {
  @position.enter(region)
  @spaces.enter(@position)
}
