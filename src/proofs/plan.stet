// Shows that packings and choices of formats correspond, so that the best of one is the best of the
// other.
part of plan

spec fn texts_of(sources: [Source]) -> [Source] { sources.filter(source => is_text(source.offer)) }

spec fn announced_texts(announced: [Source]) -> [Source] {
  as_announced(announced.filter(source => is_text(source.offer)))
}

spec fn merit(announced: [Source], kept: [Source]) -> (Int, Bool) {
  (preserved_count(announced, kept), has_exact_text(kept))
}

spec fn are_singles_of(singles: [Offer], candidates: [Source]) -> Bool {
  is_permutation(
    singles,
    candidates.map(source => source.offer).filter(offer => not is_text(offer)),
  )
}

// Only the text formats in `after` matter, and more of them never preserve less.
proof fn more_preserves_more(before: [Source], fewer: [Source], more: [Source]) {
  require every source in fewer { not is_text(source.offer) or more.has(source) }
  claim texts_preserved(before, fewer) <= texts_preserved(before, more)

  prove every format in TextFormat.all {
    if preserves(format.media_type, before, fewer) { preserves(format.media_type, before, more) }
  }
}

// Only the text formats that were announced matter.
proof fn only_texts_matter(announced: [Source], after: [Source]) {
  claim texts_preserved(announced_texts(announced), after)
    == texts_preserved(as_announced(announced), after)

  spec all = as_announced(announced)
  spec texts = announced_texts(announced)
  prove every source in texts { all.has(source) }
  prove every source in all { not is_text(source.offer) or texts.has(source) }
  prove every format in TextFormat.all {
    preserves(format.media_type, texts, after) == preserves(format.media_type, all, after)
  }
}

proof fn singles_add_up(candidates: [Source], singles: [Offer], offers: [Offer]) {
  require are_singles_of(singles, candidates)
  claim among(candidates, offers).count(source => not is_text(source.offer))
    == singles.count(offer => offers.has(offer))
  claim among(candidates, offers).sum(source => source.offer.size)
    == among(texts_of(candidates), offers).sum(source => source.offer.size)
      + singles.sum(offer => if offers.has(offer) { offer.size } else { 0 })
}

proof fn picks_add_up(singles: [Offer], offers: [Offer]) {
  claim packing.picked_size(
    singles.map(offer => offer.size),
    singles.map(offer => offers.has(offer)),
  ) == singles.sum(offer => if offers.has(offer) { offer.size } else { 0 })

  if singles.size > 0 { picks_add_up(singles[..singles.size - 1], offers) }
}

// Any choice is a set of texts and some picks of the singles, of the same size and no less worth.
proof fn choice_is_a_packing(
  announced: [Source],
  candidates: [Source],
  singles: [Offer],
  choice: [Offer],
) {
  require are_singles_of(singles, candidates)

  spec texts = among(texts_of(candidates), choice)
  spec picks = singles.map(offer => choice.has(offer))
  claim among(candidates, choice).sum(source => source.offer.size)
    == texts.sum(source => source.offer.size)
      + packing.picked_size(singles.map(offer => offer.size), picks)
  claim preserved_count(announced, among(candidates, choice))
    <= texts_preserved(announced_texts(announced), texts) + picks.count_of(true)
  claim if has_exact_text(among(candidates, choice)) { has_exact_text(texts) }

  singles_add_up(candidates, singles, choice)
  picks_add_up(singles, choice)
  only_texts_matter(announced, among(candidates, choice))
  more_preserves_more(announced_texts(announced), among(candidates, choice), texts)
}

// A choice that has all of a packing preserves at least what that's worth.
proof fn packing_is_preserved(
  announced: [Source],
  candidates: [Source],
  texts: [Source],
  singles: [Offer],
  count: Size,
  choice: [Offer],
) {
  require are_singles_of(singles, candidates), count <= singles.size
  require every source in texts { candidates.has(source) and choice.has(source.offer) }
  require every offer in singles[..count] { choice.has(offer) }
  claim texts_preserved(announced_texts(announced), texts) + count
    <= preserved_count(announced, among(candidates, choice))
  claim if has_exact_text(texts) { has_exact_text(among(candidates, choice)) }

  singles_add_up(candidates, singles, choice)
  prove singles[..count].count(offer => choice.has(offer)) == count
  only_texts_matter(announced, among(candidates, choice))
  more_preserves_more(announced_texts(announced), texts, among(candidates, choice))
}
