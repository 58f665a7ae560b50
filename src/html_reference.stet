// Gathers a character reference, such as "&amp;", a byte at a time, and decodes it.
import html

// A reference is cut off at `max_size`, so that an endless one isn't kept in memory. No named one
// is as long, so the two sizes only differ for a number that's padded with zeros.
pub table Context | max_size: Size {
  text            | 40
  attribute       | 48
}

// Where a reference ends, going by the byte that was just offered to it.
pub type Ending = not_yet | after_byte | before_byte

pub type Reference { context: Context, pub readonly bytes: List<u8> = [] }

pub fn Reference.new(context: Context) -> Reference { Reference { context } }

// Call this at an "&".
pub fn Reference.open(edit self) { @bytes.push('&') }

pub fn Reference.is_open(self) -> Bool { not @bytes.is_empty() }

pub inline fn Reference.add(edit self, byte: u8) -> Ending {
  can_continue = byte.is_letter() or byte.is_digit() or byte is '#' | ';'
  if not can_continue or @bytes.size == @context.max_size { return :before_byte }
  @bytes.push(byte)
  if byte == ';' { :after_byte } else { :not_yet }
}

// Returns what the reference stands for, or its own bytes if it isn't one.
pub fn Reference.close(edit self) -> Text {
  source = @bytes.utf8_lossy()
  @bytes.clear()
  match @context {
    :text => html.unescape(source)
    :attribute => html.unescape_attribute(source)
  }
}
