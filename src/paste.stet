// Turns the pieces of a format into the messages of a paste.
import ./fetching { Failure, Piece }
import ./offers { Offer }
import ./protocol { Message }
import ./tally { Tally }

pub type Paste { source: Offer, read: Tally = Tally.new() }

pub fn Paste.new(source: Offer) -> Paste { Paste { source } }

pub fn Paste.has_read_all(self) -> Bool { @read.size == @source.size }

pub fn Paste.add(edit self, piece: Piece, edit out: List<Message>) {
  @read.add(piece.value)
  out.push(:data(piece))
}

pub fn Paste.finish(self, edit out: List<Message>) fails Failure {
  // Each piece was sound, but the owner may have taken them from different contents.
  if not @read.matches(@source) { fail Failure.changed }
  out.push(:end(@read.size, @read.checksum))
}
