// Finds out, as a group is saved, whether its texts' lossless conversions really lose nothing.
//
// They may not. The text may be malformed, or its owner may have lost characters in making it, as
// in the Latin-1 version of "5 €". So each conversion is tried, and if its owner announced the
// result too, it has to come out the same.
import ./conversion { Converter, TextFormat, fidelity_between }
import ./offers { Name, Offer, Source, name_of, text_format }
import ./tally { Tally }

data Trial { from: Name, converter: Converter, original: Offer?, output: Tally = Tally.new() }

pub type Audit { unread: Size, trials: List<Trial> }

pub fn Audit.new(offer: Offer, announced: [Source]) -> Audit {
  group = announced.filter(source => source.offer == offer)
  Audit { unread: offer.size, trials: group.flat_map(source => trials_of(source.name, announced)) }
}

fn trials_of(name: Name, announced: [Source]) -> List<Trial> {
  from = text_format(name) else return []
  targets = TextFormat.all.filter(to => fidelity_between(from, to) is :lossless)
  targets.map(to => Trial {
    from: name,
    converter: Converter.new(from, to),
    original: announced.first_where(source => source.name == name_of(to))?.offer,
  })
}

pub fn Audit.has_read_all(self) -> Bool { @unread == 0 }

pub fn Audit.add(edit self, piece: [u8]) {
  @unread -= piece.size
  for edit trial in @trials { trial.output.add(trial.converter.add(piece)) }
}

// Returns the group's formats that are unfaithful.
pub fn Audit.finish(edit self) -> List<Name> {
  var unfaithful = List<Name>()
  for edit trial in @trials {
    trial.output.add(trial.converter.finish())
    differs = trial.original is some(original) and not trial.output.matches(original)
    if trial.converter.is_malformed or differs { _ = unfaithful.push_unique(trial.from) }
  }

  unfaithful
}
