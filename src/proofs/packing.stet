// Shows that each stage has a load that's as good as any picks of its items.
part of packing

spec fn are_singles(items: [Item]) -> Bool {
  items.all(item => item.worth == 1) and items.map(item => item.offer.size).is_sorted()
}

spec fn is_prefix(load: Load, singles: [Item]) -> Bool {
  0 <= load.worth <= singles.size
    and load.size == singles[..load.worth].sum(item => item.offer.size)
}

spec fn is_sum(sum: Load, load: Load, item: Item) -> Bool {
  sum.size == load.size + item.offer.size
    and sum.worth == load.worth + item.worth
    and sum.held_groups == load.held_groups + Int(item.is_held)
}

spec fn come_from(stage: [Load], before: [Load], item: Item) -> Bool {
  every load in stage {
    before.has(load) or before.any(each => is_sum(load, each, item))
  }
}

spec fn are_stages(stages: [List<Load>], singles: [Item], others: [Item]) -> Bool {
  stages.size == others.size + 1
    and stages[0].all(load => is_prefix(load, singles))
    and every index, item in others { come_from(stages[index + 1], stages[index], item) }
}

// One of the loads is no larger than this, and is worth as much.
spec fn covers(stage: [Load], size: Int, worth: Int) -> Bool {
  stage.any(load => load.size <= size and load.worth >= worth)
}

spec fn covers_each(stage: [Load], loads: [Load]) -> Bool {
  every load in loads { covers(stage, load.size, load.worth) }
}

spec fn covers_each_with(stage: [Load], loads: [Load], item: Item, room: Int) -> Bool {
  every load in loads {
    load.size + item.offer.size > room
      or covers(stage, load.size + item.offer.size, load.worth + item.worth)
  }
}

spec fn covers_all(stage: [Load], items: [Item], room: Int) -> Bool {
  every picks: List<Offer> {
    picked_size(items, picks) > room
      or covers(stage, picked_size(items, picks), picked_worth(items, picks))
  }
}

spec fn beats_all(merit: (Int, Bool), bundles: [Bundle], loads: [Load], room: Int) -> Bool {
  every bundle in bundles {
    every load in loads {
      bundle.size + load.size > room or bundle.merit_with(load.worth) <= merit
    }
  }
}

proof fn order_is_ignored(items: [Item], singles: [Item], others: [Item], picks: [Offer]) {
  require is_permutation(singles, items.filter(item => item.worth == 1))
  require others == items.filter(item => item.worth != 1)
  claim picked_size(items, picks) == picked_size(singles + others, picks)
  claim picked_worth(items, picks) == picked_worth(singles + others, picks)
}

// Any n singles are at least as large as the n smallest.
proof fn smallest_are_lightest(singles: [Item], picks: [Offer]) {
  require are_singles(singles)
  claim 0 <= picked_worth(singles, picks) <= singles.size
  claim singles[..picked_worth(singles, picks)].sum(item => item.offer.size)
    <= picked_size(singles, picks)

  if singles.size > 0 { smallest_are_lightest(singles[..singles.size - 1], picks) }
}

proof fn prefixes_cover_all(stage: [Load], singles: [Item], room: Int) {
  require are_singles(singles), 0 < stage.size <= singles.size + 1
  require every count, load in stage { load.worth == count and is_prefix(load, singles) }
  require stage.size > singles.size or singles[..stage.size].sum(item => item.offer.size) > room
  claim covers_all(stage, singles, room)

  prove every picks: List<Offer> {
    if picked_size(singles, picks) <= room {
      covers(stage, picked_size(singles, picks), picked_worth(singles, picks))
    }
  } by {
    smallest_are_lightest(singles, picks)
    prove stage[picked_worth(singles, picks)].size <= picked_size(singles, picks)
  }
}

proof fn one_more_item(before: [Load], stage: [Load], items: [Item], item: Item, room: Int) {
  require covers_all(before, items, room)
  require covers_each(stage, before), covers_each_with(stage, before, item, room)
  claim covers_all(stage, items + [item], room)
}

proof fn prefix_is_picked(singles: [Item], count: Int, picks: [Offer]) {
  require are_singles(singles), 0 <= count <= singles.size
  require every single in singles[..count] { picks.has(single.offer) }
  claim picked_worth(singles, picks) >= count
}
