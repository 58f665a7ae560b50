// Shows that packings and choices of groups correspond, so that the best of one is the best of the
// other.
part of plan

spec fn merit(sources: [Source], kept: [Offer]) -> (Int, Bool) {
  (preserved_count(sources, kept), has_exact_text(sources, kept))
}

spec fn texts_of(sources: [Source]) -> [Source] { sources.filter(source => source.is_text()) }

spec fn followers_of(sources: [Source]) -> [Source] {
  sources.filter(source => not source.is_text() and is_text_group(sources, source.offer))
}

spec fn is_text_group(sources: [Source], group: Offer) -> Bool {
  sources.any(source => source.is_text() and source.offer == group)
}

spec fn has_group_in(sources: [Source], group: Offer) -> Bool {
  sources.any(source => source.offer == group)
}

spec fn offers_of(items: [Item]) -> [Offer] { items.map(item => item.offer) }

spec fn has_item(items: [Item], group: Offer) -> Bool { items.any(item => item.offer == group) }

spec fn has_unicode(sources: [Source]) -> Bool {
  sources.any(source => offers.is_unicode(source.name))
}

spec fn is_led(texts: [Source], group: Offer, after: [Source]) -> Bool {
  texts.any(text => text.offer == group and after.any(source => quality(source, text.name) == 2))
}

// What the texts `after` preserve, of the text formats and their followers.
spec fn text_worth(texts: [Source], followers: [Source], after: [Source]) -> Int {
  texts_preserved(texts.map(text => text.as_announced()), after)
    + followers.count(follower => is_led(texts, follower.offer, after))
}

// Each item is a different group, and is worth its names.
spec fn are_groups_of(items: [Item], sources: [Source]) -> Bool {
  items.all_distinct(item => item.offer) and every item in items {
    item.worth == sources.count(source => source.offer == item.offer)
      and sources.any(source => source.offer == item.offer)
  }
}

// These are the groups that haven't been given up, with a text format and without.
spec fn is_split(sources: [Source], given_up: [Offer], text_items: [Item], others: [Item]) -> Bool {
  are_groups_of(text_items, sources)
    and are_groups_of(others, sources)
    and text_items.all(item => is_text_group(sources, item.offer) and not given_up.has(item.offer))
    and others.all(item => not is_text_group(sources, item.offer) and not given_up.has(item.offer))
    and every source in sources {
      given_up.has(source.offer)
        or has_item(text_items, source.offer)
        or has_item(others, source.offer)
    }
}

proof fn splits(
  sources: [Source],
  given_up: [Offer],
  items: [Item],
  text_items: [Item],
  others: [Item],
) {
  require are_groups_of(items, sources), every source in sources { has_item(items, source.offer) }

  spec left = items.filter(item => not given_up.has(item.offer))

  require text_items == left.filter(item => has_group_in(texts_of(sources), item.offer))
  require others == left.filter(item => not has_group_in(texts_of(sources), item.offer))

  claim is_split(sources, given_up, text_items, others)

  // Each filter leaves groups that are all different.
  some_groups(items, sources, item => not given_up.has(item.offer))
  some_groups(left, sources, item => has_group_in(texts_of(sources), item.offer))
  some_groups(left, sources, item => not has_group_in(texts_of(sources), item.offer))
  prove every group: Offer {
    has_group_in(texts_of(sources), group) == is_text_group(sources, group)
  }
}

proof fn some_groups(items: [Item], sources: [Source], is_kept: fn(Item) -> Bool) {
  require are_groups_of(items, sources)
  claim are_groups_of(items.filter(is_kept), sources)
}

proof fn followers_are_listed(sources: [Source]) {
  claim followers_of(sources) == sources.filter(
    source => not source.is_text() and texts_of(sources).any(text => text.offer == source.offer)
  )

  prove every source in sources {
    is_text_group(sources, source.offer)
      == texts_of(sources).any(text => text.offer == source.offer)
  }
}

proof fn among_the_same(sources: [Source], these: [Offer], those: [Offer]) {
  require every source in sources { these.has(source.offer) == those.has(source.offer) }
  claim among(sources, these) == among(sources, those)
}

proof fn picked_offers(items: [Item], picks: [Offer], group: Offer) {
  claim offers_of(items.filter(item => picks.has(item.offer))).has(group)
    == (picks.has(group) and has_item(items, group))

  if items.size > 0 { picked_offers(items[..items.size - 1], picks, group) }
}

// ## Groups and their names

proof fn worth_counts_names(items: [Item], sources: [Source], picks: [Offer]) {
  require are_groups_of(items, sources)
  claim picked_worth(items, picks)
    == sources.count(source => picks.has(source.offer) and has_item(items, source.offer))

  if items.size > 0 {
    spec rest = items[..items.size - 1]
    worth_counts_names(rest, sources, picks)
  }
}

// A group takes its memory once.
proof fn size_counts_once(items: [Item], picks: [Offer]) {
  require items.all_distinct(item => item.offer)
  claim picked_size(items, picks)
    <= picks.sum(offer => if has_item(items, offer) { offer.size } else { 0 })

  if items.size > 0 {
    spec rest = items[..items.size - 1]
    size_counts_once(rest, picks)
  }
}

// ## Texts and their followers

// Only text formats supply a text format.
proof fn only_texts_matter(sources: [Source], kept: [Offer]) {
  spec before = sources.map(source => source.as_announced())
  spec texts_before = texts_of(sources).map(text => text.as_announced())
  spec after = among(sources, kept)
  spec texts_after = among(texts_of(sources), kept)
  claim texts_preserved(before, after) == texts_preserved(texts_before, texts_after)

  prove every source in texts_before { before.has(source) }
  prove every source in before { not source.is_text() or texts_before.has(source) }
  prove every source in texts_after { after.has(source) }
  prove every source in after { not source.is_text() or texts_after.has(source) }
  prove every format in TextFormat.all {
    preserves(format.media_type, before, after)
      == preserves(format.media_type, texts_before, texts_after)
  }
}

// A group that's saved has its own texts.
proof fn leaders_decide(sources: [Source], kept: [Offer], group: Offer) {
  spec texts = texts_of(sources)
  claim (kept.has(group) or has_lossless_text(sources, group, among(sources, kept)))
    == if is_text_group(sources, group) {
      is_led(texts, group, among(texts, kept))
    } else {
      kept.has(group)
    }

  prove every text in texts {
    among(sources, kept).any(source => quality(source, text.name) == 2)
      == among(texts, kept).any(source => quality(source, text.name) == 2)
  }

  prove has_lossless_text(sources, group, among(sources, kept))
    == is_led(texts, group, among(texts, kept))
  prove every text in texts {
    if kept.has(text.offer) {
      among(texts, kept).has(text) and quality(text, text.name) == 2
    }
  }
}

// What a choice preserves is what its texts do, and the names of its other groups.
proof fn merit_adds_up(
  sources: [Source],
  given_up: [Offer],
  text_items: [Item],
  others: [Item],
  kept: [Offer],
) {
  require is_split(sources, given_up, text_items, others)
  require not kept.any(offer => given_up.has(offer))

  spec texts = texts_of(sources)
  spec after = among(texts, kept)
  claim preserved_count(sources, kept)
    == text_worth(texts, followers_of(sources), after) + picked_worth(others, kept)
  claim has_exact_text(sources, kept) == has_unicode(after)

  only_texts_matter(sources, kept)
  worth_counts_names(others, sources, kept)
  prove every source in sources {
    (kept.has(source.offer) or has_lossless_text(sources, source.offer, among(sources, kept)))
      == if is_text_group(sources, source.offer) {
        is_led(texts, source.offer, after)
      } else {
        kept.has(source.offer)
      }
  } by {
    leaders_decide(sources, kept, source.offer)
  }

  prove every source in sources {
    (kept.has(source.offer) and has_item(others, source.offer))
      == (kept.has(source.offer) and not is_text_group(sources, source.offer))
  }
}

// ## Packings and choices

// Any choice is a set of text groups and some picks of the others, of no more size and the same
// merit.
proof fn choice_is_a_packing(
  sources: [Source],
  given_up: [Offer],
  text_items: [Item],
  others: [Item],
  choice: [Offer],
) {
  require is_split(sources, given_up, text_items, others)
  require not choice.any(offer => given_up.has(offer))

  spec texts = texts_of(sources)
  spec groups = offers_of(text_items.filter(item => choice.has(item.offer)))
  claim groups.sum(offer => offer.size) + picked_size(others, choice)
    <= choice.sum(offer => offer.size)
  claim preserved_count(sources, choice)
    == text_worth(texts, followers_of(sources), among(texts, groups)) + picked_worth(others, choice)
  claim has_exact_text(sources, choice) == has_unicode(among(texts, groups))

  merit_adds_up(sources, given_up, text_items, others, choice)
  prove every text in texts { choice.has(text.offer) == groups.has(text.offer) } by {
    picked_offers(text_items, choice, text.offer)
    prove sources.has(text) and is_text_group(sources, text.offer)
  }

  among_the_same(texts, choice, groups)
  size_counts_once(text_items, choice)
  size_counts_once(others, choice)
  prove groups.sum(offer => offer.size) == picked_size(text_items, choice)
}

// A choice that's just a packing preserves at least what that's worth.
proof fn packing_is_preserved(
  sources: [Source],
  given_up: [Offer],
  text_items: [Item],
  others: [Item],
  set: [Item],
  picks: [Offer],
  choice: [Offer],
) {
  require is_split(sources, given_up, text_items, others)
  require every item in set { text_items.has(item) }
  require every offer in picks { has_item(others, offer) }
  require every offer: Offer { choice.has(offer) == (offers_of(set) + picks).has(offer) }

  spec texts = texts_of(sources)
  spec after = among(texts, offers_of(set))
  claim every offer in choice {
    sources.any(source => source.offer == offer) and not given_up.has(offer)
  }

  claim text_worth(texts, followers_of(sources), after) + picked_worth(others, picks)
    <= preserved_count(sources, choice)
  claim has_exact_text(sources, choice) == has_unicode(after)

  prove every offer in choice { has_item(text_items, offer) or has_item(others, offer) }
  merit_adds_up(sources, given_up, text_items, others, choice)
  prove every text in texts { choice.has(text.offer) == offers_of(set).has(text.offer) }
  among_the_same(texts, choice, offers_of(set))
}
