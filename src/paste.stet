// Turns the pieces of a group into the messages of a paste.
import crc
import ./conversion { Converter }
import ./fetching { Failure, Piece }
import ./offers { SelectionId }
import ./protocol { Message }
import ./routes { Route }
import ./tally { Tally }

pub type Paste {
  pub readonly selection: SelectionId,
  pub readonly route: Route,
  converter: Converter?,
  pub readonly read: Tally = Tally.new(),
  pub readonly sent: Tally = Tally.new(),
}
  // A paste of an original has sent just what it has read.
  claim (@converter is none) == (@route.fidelity is :original)
  claim if @route.fidelity is :original { @sent.bytes == @read.bytes }
  // It stays with the selection that it began with.
  claim every method { @selection == old @selection }

// The only new message is a DATA with these bytes, and there's none if they're empty.
spec fn adds_data(before: [Message], after: [Message], bytes: [u8]) -> Bool {
  if bytes.size == 0 { return after == before }
  after.last() is some(:data(piece)) and piece.value == bytes and after[..after.size - 1] == before
}

pub fn Paste.new(selection: SelectionId, route: Route) -> Paste {
  claim result.selection == selection and result.route == route
  claim result.read.bytes == [] and result.sent.bytes == []

  if route.fidelity is :original { return Paste { selection, route, converter: none } }
  from = route.from else panic("only text is converted")
  to = route.to else panic("only text is converted")
  Paste { selection, route, converter: Converter.new(from, to) }
}

pub fn Paste.has_read_all(self) -> Bool { @read.size == @route.offer.size }

pub fn Paste.add(edit self, piece: Piece, edit out: List<Message>) fails Failure {
  claim @route == old @route and @read.bytes == old @read.bytes + piece.value

  // `sent` tallies just the DATA, which for an original is the piece itself.
  claim (old @sent.bytes).is_prefix_of(@sent.bytes)
    and adds_data(old out, out, @sent.bytes[(old @sent.size)..])
  claim if @route.fidelity is :original { succeeds and adds_data(old out, out, piece.value) }

  @read.add(piece.value)
  edit converter = @converter else return send(piece, edit @sent, edit out)
  @send_converted(converter.add(piece.value), edit out)
}

pub fn Paste.finish(edit self, edit out: List<Message>) fails Failure {
  claim @route == old @route and @read.bytes == old @read.bytes

  // A paste only succeeds if what it read has the size and checksum that were announced. That's all
  // that an original needs.
  spec is_whole = (old @read.bytes).size == old @route.offer.size
    and crc.crc32_of(0, old @read.bytes) == old @route.offer.checksum
  claim if succeeds { is_whole }
  claim if @route.fidelity is :original { succeeds == is_whole }

  // END is only sent on success, and has the size and checksum of all the DATA.
  claim if fails { out == old out }
  claim if succeeds {
    out.last() is some(:end(size, checksum))
      and size == @sent.bytes.size
      and checksum == crc.crc32_of(0, @sent.bytes)
      and (old @sent.bytes).is_prefix_of(@sent.bytes)
      and adds_data(old out, out[..out.size - 1], @sent.bytes[(old @sent.size)..])
  }

  // A paste that's labeled lossless doesn't succeed if its converter had to replace anything.
  claim if succeeds and @route.fidelity is :lossless { @converter?.is_malformed == false }

  // Each piece was sound, but the owner may have taken them from different contents.
  if not @read.matches(@route.offer) { fail Failure.changed }
  if edit @converter is some(converter) { @send_converted(converter.finish(), edit out) }
  out.push(:end(@sent.size, @sent.checksum))
}

fn Paste.send_converted(edit self, take output: List<u8>, edit out: List<Message>) fails Failure {
  proved require @route.fidelity is not :original

  if @route.fidelity is :lossless and @converter?.is_malformed == true { fail Failure.malformed }
  send(Frozen.of(output), edit @sent, edit out)
}

fn send(output: Piece, edit sent: Tally, edit out: List<Message>) {
  if output.value.is_empty() { return }
  sent.add(output.value)
  out.push(:data(output))
}
