// Packs the most worth into a given room: one bundle out of several, and any number of single
// items that are worth 1 each. Once the bundle is chosen, it's best to take the smallest singles.

// A bundle of `count` items, whose worth has been judged as a whole. `held` of them are in hand.
pub data Bundle { size: i128, count: Size, worth: Size, wins_ties: Bool = false, held: Size = 0 }
  where size >= 0

// The bundle at this index, and the first `singles` single items.
pub data Packing { bundle: Size, singles: Size }

pub spec fn Bundle.merit_with(self, singles: Int) -> (Int, Bool) { (@worth + singles, @wins_ties) }

pub spec fn picked_size(sizes: [Size], picks: [Bool]) -> Int {
  if sizes.size == 0 or picks.size != sizes.size { return 0 }
  last = sizes.size - 1
  picked_size(sizes[..last], picks[..last]) + if picks[last] { sizes[last] } else { 0 }
}

// `picks` says which of the singles to take, and they fit in the room.
pub spec fn fits(sizes: [Size], picks: [Bool], room: Int) -> Bool {
  picks.size == sizes.size and picked_size(sizes, picks) <= room
}

// Of packings that are worth the same, this takes one whose bundle wins ties, then the one with the
// most items, then the one with the most in hand, and then the one with the earliest bundle. The
// first `held` singles are in hand. The first bundle has to be empty, so that there's always an
// answer.
pub fn best_packing(bundles: [Bundle], sizes: [Size], room: Size, held: Size = 0) -> Packing {
  require bundles.size > 0 and bundles[0].size == 0, sizes.is_sorted()

  // It fits.
  claim result.bundle < bundles.size and result.singles <= sizes.size
  claim bundles[result.bundle].size + sizes[..result.singles].sum() <= room

  // Nothing else that fits is worth more, or would win a tie with it.
  claim every bundle in bundles {
    every picks: List<Bool> {
      if fits(sizes, picks, room - bundle.size) {
        bundle.merit_with(picks.count_of(true)) <= bundles[result.bundle].merit_with(result.singles)
      }
    }
  }

  var best = Packing { bundle: 0, singles: most_that_fit(sizes, room) }
  for index, bundle in bundles {
    invariant every earlier in bundles[..index] {
      every picks: List<Bool> {
        if fits(sizes, picks, room - earlier.size) {
          earlier.merit_with(picks.count_of(true)) <= bundles[best.bundle].merit_with(best.singles)
        }
      }
    }

    if bundle.size > room { continue }
    packing = Packing { bundle: index, singles: most_that_fit(sizes, Size(room - bundle.size)) }
    if packing.score(bundles, held) > best.score(bundles, held) { best = packing }
  }

  best
}

fn Packing.score(self, bundles: [Bundle], held: Size) -> (Int, Bool, Int, Int) {
  bundle = bundles[@bundle]
  (
    bundle.worth + @singles,
    bundle.wins_ties,
    bundle.count + @singles,
    bundle.held + min(@singles, held),
  )
}

fn most_that_fit(sizes: [Size], room: Size) -> Size {
  require sizes.is_sorted()
  claim result <= sizes.size and sizes[..result].sum() <= room
  claim every picks: List<Bool> {
    if fits(sizes, picks, room) { picks.count_of(true) <= result }
  }

  var left = room
  for count, size in sizes {
    if size > left {
      prove every picks: List<Bool> {
        if fits(sizes, picks, room) { picks.count_of(true) <= count }
      } by {
        smallest_are_lightest(sizes, picks)
      }

      return count
    }

    left -= size
  }

  sizes.size
}

// Any n items are at least as large as the n smallest.
proof fn smallest_are_lightest(sizes: [Size], picks: [Bool]) {
  require sizes.is_sorted()
  claim if picks.size == sizes.size {
    sizes[..picks.count_of(true)].sum() <= picked_size(sizes, picks)
  }

  if sizes.size > 0 and picks.size == sizes.size {
    smallest_are_lightest(sizes[..sizes.size - 1], picks[..sizes.size - 1])
  }
}
