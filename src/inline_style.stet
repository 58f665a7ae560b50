// Finds out whether a style attribute keeps white space. A style may be of any length, so this
// takes it a byte at a time, and remembers only the start of one declaration.
import ./html_reference { Reference }

// Any declaration that matters here is shorter than this.
const max_declaration_size = 48

// What a value of `white-space` does. It's none if a browser would ignore the declaration.
table value_keeps_spaces(value: Str) -> Bool? {
  "pre" or "pre-wrap" => true
  "normal" or "nowrap" or "pre-line" or "break-spaces" => false
  "initial" or "inherit" or "unset" or "revert" => false
  else                => none
}

type Place =
  | plain
  | slash  // just after a "/", which may begin a comment
  | comment(is_after_star: Bool)
  | quoted(u8, is_escaped: Bool)

pub type StyleReader {
  reference: Reference = Reference.new(:attribute),
  declaration: List<u8> = [],  // in lower case, with each run of white space as one space
  place: Place = :plain,
  parentheses: Size = 0,
  keeps_spaces: Bool = false,
  is_important: Bool = false,
}

pub fn StyleReader.new() -> StyleReader {
  var reader = StyleReader {}
  reader.declaration.reserve(max_declaration_size)
  reader
}

// Takes the next byte of the attribute's value, as the HTML has it.
pub fn StyleReader.add(edit self, byte: u8) {
  if @reference.is_open() {
    ending = @reference.add(byte)
    if ending is not :not_yet { @end_reference() }
    if ending is not :before_byte { return }
  }

  if byte == '&' { @reference.open() } else { @read(byte) }
}

// Returns whether the style sets `white-space` to `pre` or `pre-wrap`.
pub fn StyleReader.finish(edit self) -> Bool {
  if @reference.is_open() { @end_reference() }
  @end_declaration()
  @keeps_spaces
}

fn StyleReader.end_reference(edit self) {
  for byte in @reference.close().bytes { @read(byte) }
}

inline fn StyleReader.read(edit self, byte: u8) {
  match @place {
    :plain => @read_plain(byte)
    :slash => if byte == '*' {
      @place = :comment(false)
      @keep(' ')
    } else {
      @place = :plain
      @keep('/')
      @read_plain(byte)
    }
    :comment(true) if byte == '/' => @place = :plain
    :comment(_) => @place = :comment(byte == '*')
    :quoted(quote, false) if byte == quote => @place = :plain
    :quoted(quote, is_escaped) => @place = :quoted(quote, byte == '\\' and not is_escaped)
  }
}

// A semicolon or a slash in parentheses may be part of a URL.
inline fn StyleReader.read_plain(edit self, byte: u8) {
  match byte {
    ';' if @parentheses == 0 => return @end_declaration()
    '/' if @parentheses == 0 => {
      @place = :slash
      return
    }
    '"' | '\'' => @place = :quoted(byte, false)
    '(' => @parentheses += 1
    ')' if @parentheses > 0 => @parentheses -= 1
    else => {}
  }

  @keep(if byte.is_space() { ' ' } else { byte.lower_ascii() })
}

inline fn StyleReader.keep(edit self, byte: u8) {
  if byte == ' ' and @declaration.last() is none | some(' ') { return }
  if @declaration.size < max_declaration_size { @declaration.push(byte) }
}

// The last declaration wins, unless only an earlier one is important.
fn StyleReader.end_declaration(edit self) {
  if parse_white_space(@declaration) is some((keeps_spaces, is_important))
      and (is_important or not @is_important) {
    @keeps_spaces = keeps_spaces
    @is_important = is_important
  }

  @declaration.clear()
}

// Returns whether the declaration keeps white space, and whether it's important.
fn parse_white_space(declaration: [u8]) -> (Bool, Bool)? {
  (property, rest) = declaration.cut(':')
  if property.trim() != "white-space" { return none }
  (value, flag) = (try rest).cut('!')
  if flag is some(word) and word.trim() != "important" { return none }
  (try value_keeps_spaces(try value.trim().utf8()), flag is not none)
}

test "an endless style isn't kept in memory" {
  var reader = StyleReader.new()
  for byte in (each("", "&", "'", "/*", "(") + "a".repeat(1000)).bytes { reader.add(byte) }

  expect reader.reference.bytes.size <= 48 and reader.declaration.size <= max_declaration_size
}
