// Keeps track of where the text of some HTML is, among its tables.

pub type TablePart = whole | section | row | cell

// Rows may be copied without their <table>, so any text that's in no row is prose, even a caption.
pub type Region = prose | between_rows | cell | after_cell

// Whether the text is in a table, and what follows from that. Two places are partly in one:
// - A caption is laid out like text outside tables, but styles do nothing there.
// - After a row that has no <table>, the table may be over. So a </div> there has to count.
pub table Zone   | is_laid_out: Bool | obeys_styles: Bool | counts_styled_tags: Bool {
  outside        | false             | true               | true
  caption        | false             | false              | false
  after_bare_row | true              | false              | true
  grid           | true              | false              | false
}

pub type TablePosition {
  pub readonly region: Region = :prose,
  has_table_tag: Bool = false,
  pub readonly inner_tables: Size = 0,  // how many are open inside the cell
  is_between_inner_cells: Bool = false,
}

pub fn TablePosition.new() -> TablePosition { TablePosition {} }

pub fn TablePosition.zone(self) -> Zone {
  match @region {
    :prose => if @has_table_tag { :caption } else { :outside }
    :between_rows => if @has_table_tag { :grid } else { :after_bare_row }
    :cell | :after_cell => :grid
  }
}

// How many cells the text is inside.
pub fn TablePosition.cell_depth(self) -> Size {
  if @region is not :cell { return 0 }
  if @is_between_inner_cells { @inner_tables } else { @inner_tables + 1 }
}

pub fn TablePosition.is_between_cells(self) -> Bool { @region is :between_rows | :after_cell }

pub fn TablePosition.enter(edit self, region: Region) { @region = region }

// Takes the outermost table's own tag.
pub fn TablePosition.add_table_tag(edit self, is_start: Bool) { @has_table_tag = is_start }

// Whether the tag belongs to a table inside a cell.
pub fn TablePosition.is_inner_tag(self, part: TablePart, is_start: Bool) -> Bool {
  @inner_tables > 0 or (@region is :cell and part is :whole and is_start)
}

pub fn TablePosition.add_inner_tag(edit self, part: TablePart, is_start: Bool) {
  if part is :whole {
    @inner_tables += if is_start { 1 } else { -1 }
  }

  @is_between_inner_cells = match part {
    :whole => is_start
    :section | :row => true
    :cell => not is_start
  }
}
