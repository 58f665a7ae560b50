// What clients and the server say to each other, and how it's written.
import ./offers { Name, Offer, SelectionId, max_formats, max_name_size }

// This has room for a COPY with the most formats, each with the longest name and size.
pub const max_line_size = max_formats * (max_name_size + 32)

pub type Command = announce(List<Offer>) | list_formats

pub type Message = copied(SelectionId) | formats(SelectionId, List<Name>)

// Returns none if the line isn't a valid command.
pub fn parse_command(line: [u8]) -> Command? {
  words = (try line.utf8()).words().list()
  match words {
    ["COPY", ..] => :announce(try parse_offers(words[1..]))
    ["FORMATS"] => :list_formats
    else => none
  }
}

fn parse_offers(words: [Str]) -> List<Offer>? {
  var offers = List<Offer>()
  for fields in words.chunks(3) {
    [name, size, checksum] = fields else return none
    offer = Offer {
      name: try parse_name(name),
      size: try parse_size(size),
      checksum: try parse_checksum(checksum),
    }

    if offers.size == max_formats or offers.any(other => other.name == offer.name) { return none }
    offers.push(offer)
  }

  offers
}

fn parse_name(word: Str) -> Name? { Name.of(word.lower_ascii()) }

fn parse_size(word: Str) -> Size? { Size.of(try word.parse_digits(10)) }

fn parse_checksum(word: Str) -> u32? { u32.of(try word.parse_digits(16)) }

pub fn Message.write(self, edit out: List<u8>) {
  match self {
    :copied(selection) => out.extend("COPIED {selection}\n")
    :formats(selection, names) => {
      out.extend("FORMATS {selection}")
      for name in names { out.extend(" {name} original") }
      out.push('\n')
    }
  }
}
