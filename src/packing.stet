// Packs the most worth into a given room: one bundle out of several, and any number of items.
// Of the singles, which are worth 1 each, it's best to take the smallest. The other items make it a
// knapsack, but worths are small, so the lightest way to each can be kept.
import ./offers { Offer }

// A bundle whose worth has been judged as a whole. It has `count` originals, and `held` copies that
// are in hand.
pub data Bundle { size: i128, count: Size, worth: Size, wins_ties: Bool = false, held: Size = 0 }
  where size >= 0

// An item has as many originals as it's worth.
pub data Item { offer: Offer, worth: Size, is_held: Bool = false }

// The bundle at this index, and the items that have these offers.
pub data Packing { bundle: Size, picks: List<Offer> }

// What some items come to.
data Load { size: Int = 0, worth: Int = 0, held: Int = 0 }

pub spec fn Bundle.merit_with(self, worth: Int) -> (Int, Bool) { (@worth + worth, @wins_ties) }

pub spec fn picked_size(items: [Item], picks: [Offer]) -> Int {
  items.sum(item => if picks.has(item.offer) { item.offer.size } else { 0 })
}

pub spec fn picked_worth(items: [Item], picks: [Offer]) -> Int {
  items.sum(item => if picks.has(item.offer) { item.worth } else { 0 })
}

// Of packings that are worth the same, this takes one whose bundle wins ties, then the one with the
// most originals, then the one with the most in hand, then the one with the earliest bundle, then
// the lightest, and then the one without the last item on which they differ, with singles counted
// first. Those in hand have to be the smallest and earliest of the singles. The first bundle has to
// be empty, so that there's always an answer.
pub fn best_packing(bundles: [Bundle], items: [Item], room: Size) -> Packing {
  require bundles.size > 0 and bundles[0].size == 0

  // It fits.
  claim result.bundle < bundles.size
  claim every offer in result.picks { items.any(item => item.offer == offer) }
  claim bundles[result.bundle].size + result.picks.sum(offer => offer.size) <= room

  // Nothing else that fits is worth more, or would win a tie with it.
  claim every bundle in bundles {
    every picks: List<Offer> {
      if bundle.size + picked_size(items, picks) <= room {
        bundle.merit_with(picked_worth(items, picks))
          <= bundles[result.bundle].merit_with(picked_worth(items, result.picks))
      }
    }
  }

  var singles = items.filter(item => item.worth == 1)
  singles.sort_by(item => item.offer.size)
  others = items.filter(item => item.worth != 1)
  var stages: List<List<Load>> = [first_stage(singles, room)]
  for index, item in others { stages.push(next_stage(stages[index], item, room)) }

  loads = stages[others.size]
  var best = 0, best_load = best_within(loads, room)
  for index, bundle in bundles {
    if bundle.size > room { continue }
    load = best_within(loads, Size(room - bundle.size))
    if bundle.score_with(load) > bundles[best].score_with(best_load) {
      best = index
      best_load = load
    }
  }

  Packing { bundle: best, picks: unpack(best_load, singles, others, stages) }
}

fn Bundle.score_with(self, load: Load) -> (Int, Bool, Int, Int) {
  (@worth + load.worth, @wins_ties, @count + load.worth, @held + load.held)
}

fn Load.score(self) -> (Int, Int) { (@worth, @held) }

fn Load.is_as_good_as(self, other: Load) -> Bool {
  @size <= other.size and @score() >= other.score()
}

fn Load.plus(self, item: Item) -> Load {
  Load {
    size: @size + item.offer.size,
    worth: @worth + item.worth,
    held: @held + Int(item.is_held),
  }
}

fn best_within(loads: [Load], room: Size) -> Load {
  loads.filter(load => load.size <= room).max_by(load => load.score()) else panic("a load is empty")
}

// A stage has the loads that are worth trying, of the items so far. They're lightest first, and no
// two have the same score, so there are few whatever the sizes are.
fn first_stage(singles: [Item], room: Size) -> List<Load> {
  var stage: List<Load> = [Load {}]
  for count, single in singles {
    load = stage[count].plus(single)
    if load.size > room { break }
    stage.push(load)
  }

  stage
}

// Merges the loads that leave the item out with those that take it.
fn next_stage(loads: [Load], item: Item, room: Size) -> List<Load> {
  var stage = List<Load>(), merged = 0
  for load in loads {
    heavier = load.plus(item)
    if heavier.size > room { continue }
    while merged < loads.size and loads[merged].size <= heavier.size {
      keep_if_useful(edit stage, loads[merged])
      merged += 1
    }

    keep_if_useful(edit stage, heavier)
  }

  for load in loads[merged..] { keep_if_useful(edit stage, load) }

  stage
}

fn keep_if_useful(edit stage: List<Load>, load: Load) {
  if stage.last() is some(last) {
    if last.is_as_good_as(load) { return }
    if load.is_as_good_as(last) { _ = stage.pop() }
  }

  stage.push(load)
}

// Finds the items of a load in the last stage. It leaves out the last item whenever it can.
fn unpack(load: Load, singles: [Item], others: [Item], stages: [List<Load>]) -> List<Offer> {
  var left = load, offers = List<Offer>()
  for index, item in reverse others {
    if stages[index].has(left) { continue }
    left = stages[index].first_where(each => each.plus(item) == left) else panic("it came from one")
    offers.insert(0, item.offer)
  }

  offers + singles[..left.worth].map(single => single.offer)
}
