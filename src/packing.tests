const nothing: Bundle = Bundle { size: 0, originals: 0, worth: 0 }

fn item(index: Size, size: Size, worth: Size, is_held: Bool = false) -> Item {
  Item { offer: Offer { name: "{index}", size, checksum: 0 }, worth, is_held }
}

// Returns the bundle's index and the items' indexes.
fn packed(bundles: [Bundle], items: [Item], room: Size) -> (Size, Text) {
  packing = best_packing(bundles, items, room)
  (packing.bundle, packing.picks.map(offer => "{offer.name}").sorted().join(" "))
}

// Items that are worth 1 each, of which the first `held` are in hand.
fn singles(sizes: [Size], held: Size = 0) -> List<Item> {
  List.filled_by(sizes.size, i => item(i, sizes[i], 1, i < held))
}

test "a bundle is taken only if it's worth more than the singles that it displaces" {
  bundles = [nothing, Bundle { size: 10, originals: 1, worth: 3 }]
  expect packed(bundles, singles([4, 5, 6]), 9) == (0, "0 1")
  expect packed(bundles, singles([4, 5, 6]), 10) == (1, "")
  expect packed(bundles, singles([4, 5, 6]), 14) == (1, "0")
  expect packed(bundles, singles([1, 2, 3, 4]), 10) == (0, "0 1 2 3")
}

test "a tie in worth goes to the packing with more items" {
  bundles = [nothing, Bundle { size: 10, originals: 1, worth: 3 }]
  expect packed(bundles, singles([3, 3, 3]), 10) == (0, "0 1 2")
}

test "a bundle that wins ties beats more items and more in hand, but not more worth" {
  bundles = [nothing, Bundle { size: 10, originals: 1, worth: 3, wins_ties: true }]
  expect packed(bundles, singles([3, 3, 3], held: 3), 10) == (1, "")
  expect packed(bundles, singles([1, 3, 3, 3]), 10) == (0, "0 1 2 3")
}

test "a tie in worth and in items goes to the packing with more in hand" {
  bundles = [nothing, Bundle { size: 5, originals: 1, worth: 1, held_groups: 1 }]
  expect packed(bundles, singles([5]), 5) == (1, "")

  texts = [
    nothing,
    Bundle { size: 5, originals: 2, worth: 3 },
    Bundle { size: 1, originals: 1, worth: 2 },
  ]
  expect packed(texts, singles([4]), 5) == (1, "")
  expect packed(texts, singles([4], held: 1), 5) == (2, "0")
}

test "empty items fit in no room" {
  expect packed([nothing], singles([0, 0, 1 << 56]), 0) == (0, "0 1")
}

test "neither the smallest items nor the most worth for their size need be best" {
  expect packed([nothing], [item(0, 1, 1), item(1, 2, 1), item(2, 6, 3)], 6) == (0, "2")
  expect packed([nothing], [item(0, 6, 4), item(1, 5, 3), item(2, 5, 3)], 10) == (0, "1 2")
}

test "an item that's in hand isn't given up for lighter ones that are worth the same" {
  is_held = each(false, true)
  items = [item(0, 1, 1), item(1, 1, 1), item(2, 3, 2, is_held)]
  expect packed([nothing], items, 3) == (0, if is_held { "2" } else { "0 1" })
}

type Small = Int where 0 <= it <= 4
type Room = Int where 0 <= it <= 20

test "of all the sets of items, it takes the one that its order of ties puts first" (
  drawn: [(Small, Small, Bool); 8],
  held_singles: Small,
  room: Room,
) {
  all = List.filled_by(drawn.size, i => item(i, drawn[i].0, drawn[i].1 + 1, drawn[i].2))
  var items = all.filter(each => each.worth == 1).sorted_by(each => each.offer.size)
  for i in 0..items.size { items[i].is_held = i < held_singles }

  items.extend(all.filter(each => each.worth > 1))

  // A set without the last item on which two differ comes earlier.
  var sets = List<List<Item>>()
  for bits in 0..1 << items.size {
    var set = List<Item>()
    for i, each in items {
      if (bits >> i) % 2 == 1 { set.push(each) }
    }

    if set.sum(each => each.offer.size) <= room { sets.push(set) }
  }

  best = sets.min_by(
    set => (
      -set.sum(each => each.worth),
      -set.count(each => each.is_held),
      set.sum(each => each.offer.size),
    )
  )
  expect best is some(set)
    and packed([nothing], items, room).1 == set.map(each => "{each.offer.name}").sorted().join(" ")
}
