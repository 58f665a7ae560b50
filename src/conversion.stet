// The formats that can be derived from one another, and the conversions, a piece at a time.
import ./html_text { TextExtractor }

// Where two sources are equally good, the earlier is used. Latin-1 is last because an application
// has often lost characters in making it.
pub table TextFormat | media_type: Str {
  utf8               | "text/plain;charset=utf-8"
  utf16              | "text/plain;charset=utf-16le"
  html               | "text/html"
  latin1             | "text/plain;charset=iso-8859-1"
}

pub type Fidelity = original | lossless | lossy

// How well one format can be had from another, if it's well formed.
pub table fidelity_between(from: TextFormat, to: TextFormat) -> Fidelity? {
  :utf8   | :utf8           => :original
  :utf16  | :utf16          => :original
  :html   | :html           => :original
  :latin1 | :latin1         => :original
  _       | :html           => none
  :html   | _               => :lossy
  _       | :latin1         => :lossy
  _       | :utf8 or :utf16 => :lossless
}

// Converting takes many times the memory of its input, so a piece is converted in parts this large.
const part_size = 16 << 10

pub type Converter {
  from: TextFormat,
  to: TextFormat,
  unfinished: List<u8> = [],  // the start of a character that the last piece cut off
  extractor: TextExtractor = TextExtractor.new(),
  pub readonly is_malformed: Bool = false,  // whether any input had to be replaced by U+FFFD
}

pub fn Converter.new(from: TextFormat, to: TextFormat) -> Converter {
  require fidelity_between(from, to) is :lossless | :lossy

  Converter { from, to }
}

// Returns the output that the piece completes.
pub fn Converter.add(edit self, piece: [u8]) -> List<u8> {
  var output = List<u8>()
  output.reserve(piece.size)
  for part in piece.chunks(part_size) {
    input = concat([@unfinished, part])
    whole = whole_characters(@from, input)
    @unfinished = copy input[whole..]
    output.extend(encode(@to, @plain_text(input[..whole])))
  }

  output
}

// Returns the rest of the output.
pub fn Converter.finish(edit self) -> List<u8> {
  var text = @plain_text(replace(edit @unfinished, []))
  if @from is :html { text.add(@extractor.finish()) }
  encode(@to, text)
}

fn Converter.plain_text(edit self, input: [u8]) -> Text {
  (text, is_well_formed) = decode(@from, input)
  if not is_well_formed { @is_malformed = true }
  if @from is :html { @extractor.add(text) } else { text }
}

// The size of the input, less any character that's cut off at its end.
fn whole_characters(format: TextFormat, input: [u8]) -> Size {
  match format {
    :utf8 | :html => input.trim_partial_char().size
    :utf16 => {
      even = input.size - input.size % 2
      if input.le16(even - 2) is some(0xd800..=0xdbff) { even - 2 } else { even }
    }
    :latin1 => input.size
  }
}

// Returns the text, and whether the input was well formed.
fn decode(format: TextFormat, input: [u8]) -> (Text, Bool) {
  match format {
    :utf8 | :html => if input.utf8() is some(text) {
      (text, true)
    } else {
      (input.utf8_lossy(), false)
    }
    :utf16 => {
      units = List.filled_by(input.size / 2, i => u16(input[2 * i]) | u16(input[2 * i + 1]) << 8)
      text = Text.from_utf16(units)
      if input.size % 2 == 1 {
        (text + "\u{fffd}", false)
      } else {
        (text, utf16_units(text) == units)
      }
    }
    :latin1 => (Text.from_latin1(input), true)
  }
}

fn encode(format: TextFormat, text: Str) -> List<u8> {
  var output = List<u8>()
  match format {
    :utf8 => output.extend(text)
    :utf16 => for unit in utf16_units(text) { output.put_le16(unit) }
    :latin1 => for char in text.chars { output.push(u8.of(Int(char)) else '?') }
    :html => panic("nothing is converted to HTML")
  }

  output
}

fn utf16_units(text: Str) -> List<u16> {
  var units = List<u16>()
  units.extend_utf16(text)
  units
}
