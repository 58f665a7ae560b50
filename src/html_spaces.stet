// Keeps track of the elements that keep the white space in some HTML. It only counts them, so that
// deep nesting takes no memory.
import ./html_tables { TablePosition }

// The elements whose styles are read.
pub type Container = div | span

pub type KeptSpaces {
  // These are the outermost <pre>s, which began inside so many cells. Any in a deeper cell end
  // before they do, so those needn't be remembered.
  open_pres: Size = 0,
  pre_depth: Size = 0,
  is_pre_paused: Bool = false,  // One around a table doesn't cover the space between its cells.

  // How many are open, from the outermost whose style keeps white space.
  styled_divs: Size = 0,
  styled_spans: Size = 0,
}

pub fn KeptSpaces.new() -> KeptSpaces { KeptSpaces {} }

pub fn KeptSpaces.are_kept_at(self, position: TablePosition) -> Bool {
  if @open_pres > 0 and not @is_pre_paused { return true }
  (@styled_divs > 0 or @styled_spans > 0) and position.zone().obeys_styles
}

// A div or a span in a table doesn't count, so one that's left open there can't take the end tag of
// one around it.
pub fn KeptSpaces.add_container_tag(
  edit self,
  container: Container,
  is_start: Bool,
  is_styled: Bool,
  position: TablePosition,
) {
  if not position.zone().counts_styled_tags { return }
  edit open = if container is :div { @styled_divs } else { @styled_spans }
  if not is_start { open = max(open - 1, 0) } else if is_styled or open > 0 { open += 1 }
}

pub fn KeptSpaces.add_pre_tag(edit self, is_start: Bool, position: TablePosition) {
  if @open_pres == 0 { @pre_depth = position.cell_depth() }
  if @pre_depth == position.cell_depth() {
    @open_pres = if is_start { @open_pres + 1 } else { max(@open_pres - 1, 0) }
  }

  @is_pre_paused = not is_start and position.is_between_cells()
}

// Call this when the text has entered a new region, which ends any cell that was open.
pub fn KeptSpaces.enter(edit self, position: TablePosition) {
  @end_pres_deeper_than(0)
  @is_pre_paused = position.is_between_cells()
}

// A <pre> ends with the cell that it began in.
pub fn KeptSpaces.end_pres_deeper_than(edit self, cell_depth: Size) {
  if @pre_depth > cell_depth { @open_pres = 0 }
}
