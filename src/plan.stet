// Chooses which groups to save when their owner quits.
//
// Only the groups that have a text format bear on one another, and there are few. So every set of
// them is judged as a bundle, and each other group is an item that preserves just its names.
part proofs/plan

import ./conversion { TextFormat }
import ./offers { Offer, Source, name_of, text_format }
import ./packing { Bundle, Item, picked_size, picked_worth }
import ./routes { best_route, has_group }

// 2 if the source gives the format without loss, 1 if it gives it lossily, and otherwise 0.
spec fn quality(source: Source, name: Str) -> Int {
  label = source.label_for(name) else return 0
  if label is :lossy { 1 } else { 2 }
}

// The format was on offer from the sources `before`, and is no more lossy from those `after`.
spec fn preserves(name: Str, before: [Source], after: [Source]) -> Bool {
  before.any(source => quality(source, name) > 0)
    and after.any(source => quality(source, name) > 0)
    and (after.any(source => quality(source, name) == 2)
      or not before.any(source => quality(source, name) == 2))
}

spec fn texts_preserved(before: [Source], after: [Source]) -> Int {
  TextFormat.all.count(format => preserves(format.media_type, before, after))
}

// The sources that are in these groups.
spec fn among(sources: [Source], groups: [Offer]) -> [Source] {
  sources.filter(source => groups.has(source.offer))
}

// One of the group's text formats can be had without loss from the sources `after`.
spec fn has_lossless_text(sources: [Source], group: Offer, after: [Source]) -> Bool {
  sources.any(
    text => text.offer == group
      and text.is_text()
      and after.any(source => quality(source, text.name) == 2)
  )
}

// How many formats are preserved by saving these groups.
spec fn preserved_count(sources: [Source], kept: [Offer]) -> Int {
  after = among(sources, kept)
  texts_preserved(sources.map(source => source.as_announced()), after) + sources.count(
    source => not source.is_text()
      and (kept.has(source.offer) or has_lossless_text(sources, source.offer, after))
  )
}

// The owner's own UTF-8 or UTF-16 is in these groups.
spec fn has_exact_text(sources: [Source], groups: [Offer]) -> Bool {
  sources.any(source => groups.has(source.offer) and offers.is_unicode(source.name))
}

spec fn is_possible(groups: [Offer], given_up: [Offer], room: Int) -> Bool {
  groups.sum(offer => offer.size) <= room and not groups.any(offer => given_up.has(offer))
}

// Returns the groups to save, smallest first, so that an owner who dies halfway leaves the most. Of
// the sets that preserve the most formats, it takes one with the exact text, then one with the most
// originals, and then one that keeps the most of the copies that are `whole`.
pub fn choose(sources: [Source], given_up: [Offer], whole: [Offer], room: Size) -> List<Offer> {
  // They were announced, they haven't been given up, and they fit.
  claim every offer in result { sources.any(source => source.offer == offer) }
  claim is_possible(result, given_up, room)

  // No other choice that fits preserves more formats.
  claim every other: List<Offer> {
    if is_possible(other, given_up, room) {
      preserved_count(sources, other) <= preserved_count(sources, result)
    }
  }

  // The exact text is saved if any choice that has it fits, and preserves as many formats.
  claim every other: List<Offer> {
    if is_possible(other, given_up, room)
        and has_exact_text(sources, other)
        and preserved_count(sources, other) == preserved_count(sources, result) {
      has_exact_text(sources, result)
    }
  }

  texts = sources.filter(source => source.is_text())
  followers = routes.followers(sources)
  prove texts == texts_of(sources)
  prove followers == followers_of(sources) by { followers_are_listed(sources) }
  var items = items_of(sources, whole)
  spec all_items = items
  items.retain(item => not given_up.has(item.offer))
  text_items = items.filter(item => has_group(texts, item.offer))
  text_sets = subsets(text_items)
  bundles = text_sets.map(set => bundle_of(set, texts, followers))
  items.retain(item => not has_group(texts, item.offer))
  proof splits(sources, given_up, all_items, text_items, items)
  best = packing.best_packing(bundles, items, room)
  spec picks = best.picks
  spec set = text_sets[best.bundle]
  spec best_merit = bundles[best.bundle].merit_with(picked_worth(items, picks))
  var chosen = text_sets[best.bundle].map(item => item.offer) + best.picks
  spec unsorted = chosen
  prove chosen.sum(offer => offer.size) <= room
  chosen.sort_by(offer => offer.size)

  // This choice has at least the packing's merit, and no other that fits has more.
  prove every item in set { text_items.has(item) }
  prove every offer: Offer { chosen.has(offer) == unsorted.has(offer) }
  proof packing_is_preserved(sources, given_up, text_items, items, set, picks, chosen)
  prove best_merit.0
    == text_worth(texts, followers, among(texts, offers_of(set))) + picked_worth(items, picks)
  prove best_merit.0 <= preserved_count(sources, chosen)
  prove best_merit.1 == has_exact_text(sources, chosen)
  prove best_merit <= merit(sources, chosen)
  prove every other: List<Offer> {
    if is_possible(other, given_up, room) { merit(sources, other) <= best_merit }
  } by {
    spec other_set = text_items.filter(item => other.has(item.offer))
    choice_is_a_packing(sources, given_up, text_items, items, other)
    spec index = text_sets.find(other_set) else 0
    prove text_sets[index] == other_set

    // So best_packing has weighed it.
    prove bundles[index].size + picked_size(items, other) <= room
    spec other_merit = bundles[index].merit_with(picked_worth(items, other))
    prove other_merit <= best_merit
    prove preserved_count(sources, other) == other_merit.0
    prove has_exact_text(sources, other) == other_merit.1
  }

  chosen
}

// An item for each group, in the order of their first names.
fn items_of(sources: [Source], whole: [Offer]) -> List<Item> {
  claim are_groups_of(result, sources)
  claim every source in sources { has_item(result, source.offer) }

  var counts = Map<Offer, Int>()
  for index, source in sources {
    invariant every offer: Offer {
      (counts.get(offer) else 0) == sources[..index].count(each => each.offer == offer)
        and counts.has(offer) == has_group(sources[..index], offer)
    }

    counts.increment(source.offer)
  }

  held = Set.of(whole)
  counts.map((offer, worth) => Item { offer, worth, is_held: held.has(offer) })
}

// `followers` are the other names in the groups of the `texts`.
fn bundle_of(set: [Item], texts: [Source], followers: [Source]) -> Bundle {
  claim result.size == offers_of(set).sum(offer => offer.size)
  claim result.worth == text_worth(texts, followers, among(texts, offers_of(set)))
  claim result.wins_ties == has_unicode(among(texts, offers_of(set)))

  groups = set.map(item => item.offer)
  before = texts.map(text => text.as_announced())
  after = texts.filter(text => groups.has(text.offer))
  lossless =
    texts.filter(text => best_route(after, text.name)?.fidelity is some(:original | :lossless))
  prove every text in texts {
    lossless.has(text) == after.any(source => quality(source, text.name) == 2)
  }

  prove every follower in followers {
    has_group(lossless, follower.offer) == is_led(texts, follower.offer, after)
  }

  Bundle {
    size: groups.sum(offer => i128(offer.size)),
    originals: set.sum(item => item.worth),
    worth: TextFormat.all.count(format => is_preserved(format, before, after))
      + followers.count(follower => has_group(lossless, follower.offer)),
    wins_ties: after.any(text => text_format(text.name) is some(:utf8 | :utf16)),
    held_groups: set.count(item => item.is_held),
  }
}

// A lossy conversion only preserves a format that was no better before. So it's never a reason to
// leave out an original.
fn is_preserved(format: TextFormat, before: [Source], after: [Source]) -> Bool {
  claim result == preserves(format.media_type, before, after)

  was = best_route(before, name_of(format)) else return false
  now = best_route(after, name_of(format)) else return false
  now.fidelity is not :lossy or was.fidelity is :lossy
}

// The empty set is first, and a set without the last item on which two differ comes earlier.
fn subsets(items: [Item]) -> List<List<Item>> {
  claim result.size > 0 and result[0] == []
  claim every set in result {
    every item in set { items.has(item) }
  }

  claim every picks: List<Offer> { result.has(items.filter(item => picks.has(item.offer))) }

  var sets: List<List<Item>> = [[]]
  for item in items { sets += sets.map(set => set + [item]) }

  sets
}
