// Chooses which formats to save when their owner quits.
//
// Only the text formats bear on one another, and there are few. So every set of them is judged as a
// bundle, and each other format is a single item that preserves just itself.
part proofs/plan

import ./conversion { TextFormat }
import ./offers { Offer }
import ./packing { Bundle }
import ./routes { Source, best_route, name_of, text_format }

// 2 if the source gives the format without loss, 1 if it gives it lossily, and otherwise 0.
spec fn quality(source: Source, name: Str) -> Int {
  label = source.label_for(name) else return 0
  if label is :lossy { 1 } else { 2 }
}

// The format was on offer from the sources `before`, and is no more lossy from those `after`.
spec fn preserves(name: Str, before: [Source], after: [Source]) -> Bool {
  before.any(source => quality(source, name) > 0)
    and after.any(source => quality(source, name) > 0)
    and (after.any(source => quality(source, name) == 2)
      or not before.any(source => quality(source, name) == 2))
}

spec fn texts_preserved(before: [Source], after: [Source]) -> Int {
  TextFormat.all.count(format => preserves(format.media_type, before, after))
}

// The candidates that are among these offers.
spec fn among(candidates: [Source], offers: [Offer]) -> [Source] {
  candidates.filter(source => offers.has(source.offer))
}

// How many formats are preserved by saving `kept`.
spec fn preserved_count(announced: [Source], kept: [Source]) -> Int {
  texts_preserved(as_announced(announced), kept) + kept.count(source => not is_text(source.offer))
}

// The owner's own UTF-8 or UTF-16 is among these.
spec fn has_exact_text(sources: [Source]) -> Bool {
  sources.any(source => routes.is_unicode(source.name))
}

// Returns the candidates to save, smallest first, so that an owner who dies halfway leaves the
// most. Of the sets that preserve the most formats, it takes one with the exact text, then one with
// the most originals, and then one that keeps the most of the copies that are `whole`.
pub fn choose(
  announced: [Source],
  candidates: [Source],
  whole: [Offer],
  room: Size,
) -> List<Offer> {
  // They're candidates, and they fit.
  claim every offer in result { candidates.any(source => source.offer == offer) }
  claim result.sum(offer => offer.size) <= room

  // No other choice that fits preserves more formats.
  claim every other: List<Offer> {
    if among(candidates, other).sum(source => source.offer.size) <= room {
      preserved_count(announced, among(candidates, other))
        <= preserved_count(announced, among(candidates, result))
    }
  }

  // The exact text is saved if any choice that has it fits, and preserves as many formats.
  claim every other: List<Offer> {
    if among(candidates, other).sum(source => source.offer.size) <= room
        and has_exact_text(among(candidates, other))
        and preserved_count(announced, among(candidates, other))
          == preserved_count(announced, among(candidates, result)) {
      has_exact_text(among(candidates, result))
    }
  }

  before = as_announced(announced.filter(source => is_text(source.offer)))
  text_sets = subsets(candidates.filter(source => is_text(source.offer)))
  bundles = text_sets.map(sources => bundle_of(sources, before, whole))
  singles = singles_of(candidates)
  sizes = singles.map(offer => offer.size)

  // Singles are saved in this order, so the whole ones are the first.
  held = singles.count(offer => whole.has(offer))
  best = packing.best_packing(bundles, sizes, room, held)
  var chosen = text_sets[best.bundle].map(source => source.offer)
  chosen.extend(singles[..best.singles])
  prove chosen.sum(offer => offer.size) <= room
  smallest_first = chosen.sorted_by(offer => offer.size)

  // This choice has at least the packing's merit, and no other that fits has more.
  spec texts = text_sets[best.bundle]
  spec best_merit = bundles[best.bundle].merit_with(best.singles)
  prove best_merit <= merit(announced, among(candidates, smallest_first)) by {
    packing_is_preserved(announced, candidates, texts, singles, best.singles, smallest_first)
  }

  prove every other: List<Offer> {
    if among(candidates, other).sum(source => source.offer.size) <= room {
      merit(announced, among(candidates, other)) <= best_merit
    }
  } by {
    spec other_texts = among(texts_of(candidates), other)
    spec picks = singles.map(offer => other.has(offer))
    choice_is_a_packing(announced, candidates, singles, other)
    spec index = text_sets.find(other_texts) else 0
    prove text_sets[index] == other_texts

    // So best_packing has weighed it. Without this step, the search can take a minute.
    prove packing.fits(sizes, picks, room - bundles[index].size)
    spec other_merit = bundles[index].merit_with(picks.count_of(true))
    prove other_merit <= best_merit

    // That packing has at least the other choice's merit, in both of its parts.
    prove preserved_count(announced, among(candidates, other)) <= other_merit.0
    prove if has_exact_text(among(candidates, other)) { other_merit.1 }
  }

  smallest_first
}

fn bundle_of(sources: [Source], before: [Source], whole: [Offer]) -> Bundle {
  claim result.size == sources.sum(source => source.offer.size)
  claim result.worth == texts_preserved(before, sources)
  claim result.wins_ties == has_exact_text(sources)

  Bundle {
    size: sources.sum(source => i128(source.offer.size)),
    count: sources.size,
    worth: TextFormat.all.count(format => is_preserved(format, before, sources)),
    wins_ties: sources.any(source => text_format(source.name) is some(:utf8 | :utf16)),
    held: sources.count(source => whole.has(source.offer)),
  }
}

// The formats that aren't text, smallest first.
fn singles_of(candidates: [Source]) -> List<Offer> {
  claim are_singles_of(result, candidates)
  claim every offer in result { candidates.any(source => source.offer == offer) }
  claim result.map(offer => offer.size).is_sorted()

  candidates
    .map(source => source.offer)
    .filter(offer => not is_text(offer))
    .sorted_by(offer => offer.size)
}

// The sources as they were before any was found unfaithful.
fn as_announced(sources: [Source]) -> List<Source> {
  sources.map(source => Source { ..source, is_faithful: true })
}

fn is_text(offer: Offer) -> Bool { text_format(offer.name) is not none }

// A lossy conversion only preserves a format that was no better before. So it's never a reason to
// leave out an original.
fn is_preserved(format: TextFormat, before: [Source], after: [Source]) -> Bool {
  claim result == preserves(format.media_type, before, after)

  was = best_route(before, name_of(format)) else return false
  now = best_route(after, name_of(format)) else return false
  now.fidelity is not :lossy or was.fidelity is :lossy
}

// The empty set is first.
fn subsets(sources: [Source]) -> List<List<Source>> {
  claim result.size > 0 and result[0] == []
  claim every set in result {
    every source in set { sources.has(source) }
  }

  claim every offers: List<Offer> { result.has(among(sources, offers)) }

  var sets: List<List<Source>> = [[]]
  for source in sources { sets += sets.map(set => set + [source]) }

  sets
}
