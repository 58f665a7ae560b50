const nothing: Bundle = Bundle { size: 0, count: 0, worth: 0 }

test "a bundle is taken only if it's worth more than the singles that it displaces" {
  bundles = [nothing, Bundle { size: 10, count: 1, worth: 3 }]
  expect best_packing(bundles, [4, 5, 6], 9) == Packing { bundle: 0, singles: 2 }
  expect best_packing(bundles, [4, 5, 6], 10) == Packing { bundle: 1, singles: 0 }
  expect best_packing(bundles, [4, 5, 6], 14) == Packing { bundle: 1, singles: 1 }
  expect best_packing(bundles, [1, 2, 3, 4], 10) == Packing { bundle: 0, singles: 4 }
}

test "a tie in worth goes to the packing with more items" {
  bundles = [nothing, Bundle { size: 10, count: 1, worth: 3 }]
  expect best_packing(bundles, [3, 3, 3], 10) == Packing { bundle: 0, singles: 3 }
}

test "a bundle that wins ties beats more items and more in hand, but not more worth" {
  bundles = [nothing, Bundle { size: 10, count: 1, worth: 3, wins_ties: true }]
  expect best_packing(bundles, [3, 3, 3], 10, held: 3) == Packing { bundle: 1, singles: 0 }
  expect best_packing(bundles, [1, 3, 3, 3], 10) == Packing { bundle: 0, singles: 4 }
}

test "a tie in worth and in items goes to the packing with more in hand" {
  bundles = [nothing, Bundle { size: 5, count: 1, worth: 1, held: 1 }]
  expect best_packing(bundles, [5], 5) == Packing { bundle: 1, singles: 0 }

  texts = [nothing, Bundle { size: 5, count: 2, worth: 3 }, Bundle { size: 1, count: 1, worth: 2 }]
  expect best_packing(texts, [4], 5) == Packing { bundle: 1, singles: 0 }
  expect best_packing(texts, [4], 5, held: 1) == Packing { bundle: 2, singles: 1 }
}

test "empty items fit in no room" {
  expect best_packing([nothing], [0, 0, 1 << 56], 0) == Packing { bundle: 0, singles: 2 }
}
