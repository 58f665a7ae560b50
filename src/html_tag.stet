// Reads one HTML tag, a byte at a time, from the first letter of its name to its ">".
import ./inline_style { StyleReader }

// No tag or attribute that matters here has a longer name.
pub const max_html_name_size = 40

type Place =
  | name
  | between    // where an attribute may begin
  | slash      // the same, just after a "/"
  | attribute  // in an attribute's name
  | after_attribute
  | before_value  // after an attribute's "="
  | unquoted
  | quoted(u8)

// How much of the first style attribute has been read. Only a div's or a span's is.
type Style = absent | partial(StyleReader) | whole(keeps_spaces: Bool)

// One is used for tag after tag, so that its lists keep their memory.
pub type TagReader {
  pub readonly name: List<u8> = [],  // in lower case
  pub readonly is_start: Bool = true,
  pub readonly attribute: List<u8> = [],  // the name of the latest one
  place: Place = :name,
  style: Style = :absent,
}

pub fn TagReader.new() -> TagReader { TagReader {} }

pub fn TagReader.begin(edit self, is_start: Bool) {
  @name.clear()
  @is_start = is_start
  @place = :name
  @style = :absent
}

// Carries on just after the name of an end tag, whose name is that of the last tag.
pub fn TagReader.begin_matching_end(edit self) {
  @is_start = false
  @place = :between
}

// Whether the tag ended with "/>".
pub fn TagReader.has_slash(self) -> Bool { @place is :slash }

// Whether the tag's own style keeps white space.
pub fn TagReader.is_styled(self) -> Bool { @style is :whole(true) }

pub fn ends_name(byte: u8) -> Bool { byte.is_space() or byte is '/' | '>' }

// Returns true if the byte ends the tag.
pub inline fn TagReader.add(edit self, byte: u8) -> Bool {
  match @place {
    :quoted(quote) => {
      if byte == quote { @end_value() } else { @read_value(byte) }
      return false
    }
    :name => if ends_name(byte) { @read_between(byte) } else { keep(edit @name, byte) }
    :between | :slash => @read_between(byte)
    :attribute | :after_attribute => @read_attribute(byte)
    :before_value => if byte is '"' | '\'' {
      @place = :quoted(byte)
    } else if not byte.is_space() and byte != '>' {
      @place = :unquoted
      @read_value(byte)
    }
    :unquoted => if byte.is_space() or byte == '>' { @end_value() } else { @read_value(byte) }
  }

  byte == '>'
}

inline fn keep(edit name: List<u8>, byte: u8) {
  if name.size < max_html_name_size { name.push(byte.lower_ascii()) }
}

// A ">" leaves the place as it is, for `has_slash`.
inline fn TagReader.read_between(edit self, byte: u8) {
  if byte == '/' {
    @place = :slash
  } else if byte.is_space() {
    @place = :between
  } else if byte != '>' {
    @place = :attribute
    @attribute.clear()
    keep(edit @attribute, byte)
  }
}

inline fn TagReader.read_attribute(edit self, byte: u8) {
  if byte == '=' {
    @begin_value()
  } else if byte.is_space() {
    @place = :after_attribute
  } else if ends_name(byte) or @place is :after_attribute {
    @read_between(byte)
  } else {
    keep(edit @attribute, byte)
  }
}

fn TagReader.begin_value(edit self) {
  @place = :before_value
  if @attribute == "style"
      and @style is :absent
      and @is_start
      and (@name == "div" or @name == "span") {
    @style = :partial(StyleReader.new())
  }
}

fn TagReader.read_value(edit self, byte: u8) {
  if edit @style is :partial(reader) { reader.add(byte) }
}

fn TagReader.end_value(edit self) {
  @place = :between
  :partial(reader) = edit @style else return
  @style = :whole(reader.finish())
}
