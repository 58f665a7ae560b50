// Packs the most worth into a given room: one bundle out of several, and any number of items.
// Of the singles, which are worth 1 each, it's best to take the smallest. The other items make it a
// knapsack, but worths are small, so the lightest way to each can be kept.
part proofs/packing

import ./offers { Offer }

// Some groups whose worth has been judged as a whole.
pub data Bundle {
  size: i128,
  originals: Size,  // how many names the groups have
  worth: Size,
  wins_ties: Bool = false,
  held_groups: Size = 0,  // how many of the groups are in hand
} where size >= 0

// An item is one group, and has as many originals as it's worth.
pub data Item { offer: Offer, worth: Size, is_held: Bool = false }

// The bundle at this index, and the items that have these offers.
pub data Packing { bundle: Size, picks: List<Offer> }

// What some items come to.
data Load { size: Int = 0, worth: Int = 0, held_groups: Int = 0 } where size >= 0

pub spec fn Bundle.merit_with(self, worth: Int) -> (Int, Bool) { (@worth + worth, @wins_ties) }

pub spec fn picked_size(items: [Item], picks: [Offer]) -> Int {
  items.sum(item => if picks.has(item.offer) { item.offer.size } else { 0 })
}

pub spec fn picked_worth(items: [Item], picks: [Offer]) -> Int {
  items.sum(item => if picks.has(item.offer) { item.worth } else { 0 })
}

// Of packings that are worth the same, this takes one whose bundle wins ties, then the one with the
// most originals, then the one with the most in hand, then the one with the earliest bundle, then
// the lightest, and then the one without the last item on which they differ, with singles counted
// first. Those in hand have to be the smallest and earliest of the singles. The first bundle has to
// be empty, so that there's always an answer.
pub fn best_packing(bundles: [Bundle], items: [Item], room: Size) -> Packing {
  require bundles.size > 0 and bundles[0].size == 0

  // It fits.
  claim result.bundle < bundles.size
  claim every offer in result.picks { items.any(item => item.offer == offer) }
  claim bundles[result.bundle].size + result.picks.sum(offer => offer.size) <= room

  // Nothing else that fits is worth more, or would win a tie with it.
  claim every bundle in bundles {
    every picks: List<Offer> {
      if bundle.size + picked_size(items, picks) <= room {
        bundle.merit_with(picked_worth(items, picks))
          <= bundles[result.bundle].merit_with(picked_worth(items, result.picks))
      }
    }
  }

  var singles = items.filter(item => item.worth == 1)
  singles.sort_by(item => item.offer.size)
  others = items.filter(item => item.worth != 1)
  stages = stages_of(singles, others, room)
  (bundle, load) = best_pair(bundles, stages[others.size], room)
  picks = unpack(load, singles, others, stages)
  prove every any_picks: List<Offer> {
    picked_size(items, any_picks) == picked_size(singles + others, any_picks)
      and picked_worth(items, any_picks) == picked_worth(singles + others, any_picks)
  } by {
    order_is_ignored(items, singles, others, any_picks)
  }

  Packing { bundle, picks }
}

// Returns a bundle's index, and the load to go with it.
fn best_pair(bundles: [Bundle], loads: [Load], room: Size) -> (Size, Load) {
  require bundles.size > 0 and bundles[0].size == 0
  claim result.0 < bundles.size and loads.has(result.1)
  claim bundles[result.0].size + result.1.size <= room
  claim beats_all(bundles[result.0].merit_with(result.1.worth), bundles, loads, room)

  var best = 0, best_load = best_within(loads, room)
  for index, bundle in bundles {
    // No earlier bundle does better, with any load.
    invariant beats_all(bundles[best].merit_with(best_load.worth), bundles[..index], loads, room)

    if bundle.size > room { continue }
    load = best_within(loads, Size(room - bundle.size))
    if bundle.score_with(load) > bundles[best].score_with(best_load) {
      best = index
      best_load = load
    }
  }

  (best, best_load)
}

fn Bundle.score_with(self, load: Load) -> (Int, Bool, Int, Int) {
  (@worth + load.worth, @wins_ties, @originals + load.worth, @held_groups + load.held_groups)
}

fn Load.score(self) -> (Int, Int) { (@worth, @held_groups) }

fn Load.is_as_good_as(self, other: Load) -> Bool {
  @size <= other.size and @score() >= other.score()
}

fn Load.plus(self, item: Item) -> Load {
  Load {
    size: @size + item.offer.size,
    worth: @worth + item.worth,
    held_groups: @held_groups + Int(item.is_held),
  }
}

fn best_within(loads: [Load], room: Size) -> Load {
  claim loads.has(result) and result.size <= room
  claim every load in loads { load.size > room or load.worth <= result.worth }

  loads.filter(load => load.size <= room).max_by(load => load.score()) else panic("a load is empty")
}

// The first stage has the singles, and each later one adds one other item. A stage has the loads
// that are worth trying. They're lightest first, and no two have the same score, so there are few
// whatever the sizes are.
fn stages_of(singles: [Item], others: [Item], room: Size) -> List<List<Load>> {
  proved require are_singles(singles)
  claim are_stages(result, singles, others)
  claim covers_all(result[others.size], singles + others, room)

  var stages: List<List<Load>> = [first_stage(singles, room)]
  for index, item in others {
    invariant are_stages(stages, singles, others[..index])
    invariant covers_all(stages[index], singles + others[..index], room)

    stage = next_stage(stages[index], item, room)
    proof one_more_item(stages[index], stage, singles + others[..index], item, room)
    stages.push(stage)
  }

  stages
}

fn first_stage(singles: [Item], room: Size) -> List<Load> {
  proved require are_singles(singles)
  claim every load in result { is_prefix(load, singles) }
  claim covers_all(result, singles, room)

  var stage: List<Load> = [Load {}]
  for count, single in singles {
    invariant stage.size == count + 1

    load = stage[count].plus(single)
    if load.size > room { break }
    stage.push(load)
  }

  proof prefixes_cover_all(stage, singles, room)
  stage
}

// Merges the loads that leave the item out with those that take it.
fn next_stage(loads: [Load], item: Item, room: Size) -> List<Load> {
  claim come_from(result, loads, item)
  claim covers_each(result, loads) and covers_each_with(result, loads, item, room)

  var stage = List<Load>(), merged = 0
  for index, load in loads {
    heavier = load.plus(item)
    if heavier.size > room { continue }
    while merged < loads.size and loads[merged].size <= heavier.size {
      invariant 0 <= merged <= loads.size and come_from(stage, loads, item)
      invariant covers_each(stage, loads[..merged])
        and covers_each_with(stage, loads[..index], item, room)

      keep_if_useful(edit stage, loads[merged])
      merged += 1
    }

    keep_if_useful(edit stage, heavier)
  }

  for index in merged..loads.size {
    invariant covers_each(stage, loads[..index]) and covers_each_with(stage, loads, item, room)

    keep_if_useful(edit stage, loads[index])
  }

  stage
}

fn keep_if_useful(edit stage: List<Load>, load: Load) {
  claim every each in stage { each == load or (old stage).has(each) }
  claim covers_each(stage, old stage) and covers(stage, load.size, load.worth)

  if stage.last() is some(last) {
    if last.is_as_good_as(load) { return }
    if load.is_as_good_as(last) { _ = stage.pop() }
  }

  stage.push(load)
}

// Finds the items of a load in the last stage. It leaves out the last item whenever it can.
fn unpack(load: Load, singles: [Item], others: [Item], stages: [List<Load>]) -> List<Offer> {
  proved require are_singles(singles),
    are_stages(stages, singles, others),
    stages[others.size].has(load)
  claim every offer in result { (singles + others).any(item => item.offer == offer) }
  claim result.sum(offer => offer.size) == load.size
  claim picked_worth(singles + others, result) >= load.worth

  var left = load, offers = List<Offer>()
  for index, item in reverse others {
    invariant stages[index].has(left)
    invariant every offer in offers { others.any(each => each.offer == offer) }
    invariant left.size + offers.sum(offer => offer.size) == load.size
    invariant left.worth + picked_worth(others[index..], offers) >= load.worth

    prove picked_worth(others[index..], offers) >= picked_worth(others[index + 1..], offers)
    if stages[index].has(left) { continue }

    // So the panic is never reached.
    prove stages[index].any(each => is_sum(left, each, item))
    left = stages[index].first_where(each => each.plus(item) == left) else panic("it came from one")
    offers.insert(0, item.offer)
  }

  picks = offers + singles[..left.worth].map(single => single.offer)
  proof prefix_is_picked(singles, left.worth, picks)
  picks
}
