// Chooses which formats to save when their owner quits.
//
// Only the text formats bear on one another, and there are few. So every set of them is judged as a
// bundle, and each other format is a single item that preserves just itself.
import ./conversion { TextFormat }
import ./offers { Offer }
import ./packing { Bundle }
import ./routes { Source, best_route, name_of, text_format }

// Returns the candidates to save, smallest first, so that an owner who dies halfway leaves the
// most. Of equally good sets, it takes one that keeps the most of the copies that are `whole`.
pub fn choose(announced: [Offer], candidates: [Source], whole: [Offer], room: Size) -> List<Offer> {
  before = announced.filter(offer => is_text(offer)).map(offer => Source { offer })
  text_sets = subsets(candidates.filter(source => is_text(source.offer)))
  bundles = text_sets.map(sources => Bundle {
    size: sources.sum(source => i128(source.offer.size)),
    count: sources.size,
    worth: TextFormat.all.count(format => is_preserved(format, before, sources)),
    held: sources.count(source => whole.has(source.offer)),
  })

  singles = candidates
    .map(source => source.offer)
    .filter(offer => not is_text(offer))
    .sorted_by(offer => offer.size)

  // Singles are saved in this order, so the whole ones are the first.
  held = singles.count(offer => whole.has(offer))
  best = packing.best_packing(bundles, singles.map(offer => offer.size), room, held)
  var chosen = text_sets[best.bundle].map(source => source.offer)
  chosen.extend(singles[..best.singles])
  chosen.sorted_by(offer => offer.size)
}

fn is_text(offer: Offer) -> Bool { text_format(offer.name) is not none }

// A lossy conversion only preserves a format that was no better before. So it's never a reason to
// leave out an original.
fn is_preserved(format: TextFormat, before: [Source], after: [Source]) -> Bool {
  was = best_route(before, name_of(format)) else return false
  now = best_route(after, name_of(format)) else return false
  now.fidelity is not :lossy or was.fidelity is :lossy
}

// The empty set is first.
fn subsets(sources: [Source]) -> List<List<Source>> {
  var sets: List<List<Source>> = [[]]
  for source in sources {
    for i in 0..sets.size { sets.push(sets[i] + [source]) }
  }

  sets
}
