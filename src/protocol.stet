// What clients and the server say to each other, and how it's written.
import crc
import ./fetching { Failure, Fetch, Notice, Piece, Ticket, max_piece_size }
import ./offers { Name, Offer, SelectionId, Source, max_formats, max_name_size }
import ./routes { Route }

// This has room for a COPY with the most formats, each with the longest name and size.
const max_plain_line_size = max_formats * (max_name_size + 32)

// An alias takes two names, so only a COPY that has one may be this long.
pub const max_line_size = max_formats * (2 * max_name_size + 5)

pub type Command =
  | announce(List<Source>)
  | list_formats
  | paste(Name)
  | resume
  | cancel
  | quit
  | piece(Ticket, size: Size, checksum: u32)
  | refuse(Ticket)

pub type Message =
  | copied(SelectionId)
  | formats(SelectionId, List<Route>)
  | begin(SelectionId, Route)
  | data(Piece)
  | end(size: Size, checksum: u32)
  | failed(Failure)
  | notice(Notice)
  | saved(List<Name>)
  | bye
  | busy

// Returns none if the line isn't a valid command.
pub fn parse_command(line: [u8]) -> Command? {
  command = try parse_words((try line.utf8()).words().list())
  has_alias = command is :announce(sources) and sources.any(source => source.is_alias())
  if line.size <= max_plain_line_size or has_alias { command } else { none }
}

fn parse_words(words: [Str]) -> Command? {
  match words {
    ["COPY", ..] => :announce(try parse_sources(words[1..]))
    ["FORMATS"] => :list_formats
    ["PASTE", name] => :paste(try parse_name(name))
    ["RESUME"] => :resume
    ["CANCEL"] => :cancel
    ["QUIT"] => :quit
    ["PIECE", ticket, size, checksum] => {
      body_size = try parse_size(size)
      if body_size > max_piece_size { return none }
      :piece(try parse_ticket(ticket), body_size, try parse_checksum(checksum))
    }
    ["REFUSE", ticket] => :refuse(try parse_ticket(ticket))
    else => none
  }
}

pub fn Command.is_answer(self) -> Bool { self is :piece(_, _, _) | :refuse(_) }

// How many bytes follow the command's line.
pub fn Command.body_size(self) -> Size {
  if self is :piece(_, size, _) { size } else { 0 }
}

fn parse_sources(words: [Str]) -> List<Source>? {
  var sources = List<Source>()
  for fields in words.chunks(3) {
    source = try parse_source(fields, sources)
    if sources.size == max_formats or sources.any(other => other.name == source.name) {
      return none
    }

    sources.push(source)
  }

  sources
}

fn parse_source(fields: [Str], earlier: [Source]) -> Source? {
  match fields {
    [alias, "=", target] => {
      name = try parse_name(target)
      source = try earlier.first_where(each => each.name == name)
      Source { name: try parse_name(alias), offer: source.offer }
    }
    [name, size, checksum] => Source.new(Offer {
      name: try parse_name(name),
      size: try parse_size(size),
      checksum: try parse_checksum(checksum),
    })
    else => none
  }
}

fn parse_name(word: Str) -> Name? { Name.of(word.lower_ascii()) }

fn parse_size(word: Str) -> Size? { Size.of(try word.parse_digits(10)) }

fn parse_ticket(word: Str) -> Ticket? { word.parse_digits(10) }

fn parse_checksum(word: Str) -> u32? { u32.of(try word.parse_digits(16)) }

pub fn Message.write(self, edit out: List<u8>) {
  match self {
    :copied(selection) => out.extend("COPIED {selection}\n")
    :formats(selection, formats) => {
      out.extend("FORMATS {selection}")
      for route in formats { out.extend(" {route.name} {route.fidelity.name}") }
      out.push('\n')
    }
    :begin(selection, route) => out.extend("BEGIN {selection} {route.name} {route.fidelity.name}\n")
    :data(piece) => {
      out.extend("DATA {piece.value.size} {crc.crc32(0, piece.value).hex(8)}\n")
      out.extend(piece.value)
    }
    :end(size, checksum) => out.extend("END {size} {checksum.hex(8)}\n")
    :failed(failure) => out.extend("FAILED {failure.name}\n")
    :notice(:fetch(Fetch { ticket, selection, name, offset, size })) =>
      out.extend("FETCH {ticket} {selection} {name} {offset} {size}\n")
    :notice(:release(selection)) => out.extend("RELEASE {selection}\n")
    :saved(names) => {
      out.extend("SAVED")
      for name in names { out.extend(" {name}") }

      out.push('\n')
    }
    :bye => out.extend("BYE\n")
    :busy => out.extend("ERROR busy\n")
  }
}
