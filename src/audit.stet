// Finds out, as a format is saved, whether its lossless conversions really lose nothing.
//
// They may not. The text may be malformed, or its owner may have lost characters in making it, as
// in the Latin-1 version of "5 €". So each conversion is tried, and if its owner announced the
// result too, it has to come out the same.
import ./conversion { Converter, TextFormat, fidelity_between }
import ./offers { Offer }
import ./routes { name_of, text_format }
import ./tally { Tally }

data Trial { converter: Converter, original: Offer?, output: Tally = Tally.new() }

pub type Audit { unread: Size, trials: List<Trial> }

pub fn Audit.new(source: Offer, announced: [Offer]) -> Audit {
  from = text_format(source.name) else return Audit { unread: source.size, trials: [] }
  targets = TextFormat.all.filter(to => fidelity_between(from, to) is :lossless)
  trials = targets.map(to => Trial {
    converter: Converter.new(from, to),
    original: announced.first_where(offer => offer.name == name_of(to)),
  })

  Audit { unread: source.size, trials }
}

pub fn Audit.has_read_all(self) -> Bool { @unread == 0 }

pub fn Audit.add(edit self, piece: [u8]) {
  @unread -= piece.size
  for edit trial in @trials { trial.output.add(trial.converter.add(piece)) }
}

// Returns whether the source is faithful.
pub fn Audit.finish(edit self) -> Bool {
  for edit trial in @trials {
    trial.output.add(trial.converter.finish())
    if trial.converter.is_malformed { return false }
    if trial.original is some(original) and not trial.output.matches(original) { return false }
  }

  true
}
