// Turns the pieces of a format into the messages of a paste.
import crc
import ./conversion { Converter }
import ./fetching { Failure, Piece }
import ./protocol { Message }
import ./routes { Route, text_format }
import ./tally { Tally }

pub type Paste {
  route: Route,
  converter: Converter?,  // It's none for an original.
  read: Tally = Tally.new(),
  sent: Tally = Tally.new(),
}

pub fn Paste.new(route: Route) -> Paste {
  if route.fidelity is :original { return Paste { route, converter: none } }
  from = text_format(route.source.name) else panic("only text is converted")
  to = text_format(route.name) else panic("only text is converted")
  Paste { route, converter: Converter.new(from, to) }
}

pub fn Paste.has_read_all(self) -> Bool { @read.size == @route.source.size }

pub fn Paste.add(edit self, piece: Piece, edit out: List<Message>) fails Failure {
  @read.add(piece.value)
  output = if edit @converter is some(converter) {
    Frozen.of(converter.add(piece.value))
  } else {
    piece
  }

  @send(output, edit out)
}

pub fn Paste.finish(edit self, edit out: List<Message>) fails Failure {
  // A paste only succeeds if what it read has the size and checksum that were announced.
  claim if succeeds {
    @read.bytes.size == @route.source.size
      and crc.crc32_of(0, @read.bytes) == @route.source.checksum
  }

  // Each piece was sound, but the owner may have taken them from different contents.
  if not @read.matches(@route.source) { fail Failure.changed }
  if edit @converter is some(converter) { @send(Frozen.of(converter.finish()), edit out) }
  out.push(:end(@sent.size, @sent.checksum))
}

fn Paste.send(edit self, output: Piece, edit out: List<Message>) fails Failure {
  if @route.fidelity is :lossless and @converter?.is_malformed == true { fail Failure.malformed }
  if output.value.is_empty() { return }
  @sent.add(output.value)
  out.push(:data(output))
}
