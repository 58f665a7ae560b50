import ./model { html, latin1, utf16, utf8 }

fn source(name: Str, size: Size, is_faithful: Bool = true) -> Source {
  Source { name, offer: Offer { name, size, checksum: 0 }, is_faithful }
}

fn saved(sources: [Source], room: Size) -> Text {
  choose(sources, sources, [], room).map(offer => "{offer.name}").join(" ")
}

test "a format that others derive from beats two that stand alone" {
  expect saved([source("a", 5), source("b", 5), source(utf8, 10)], 10) == utf8
}

test "a format that can be derived without loss makes room for another" {
  sources = [source(utf16, 8), source(utf8, 4), source("a", 8)]
  expect saved(sources, 12) == "{utf8} a"
  expect saved(sources, 20) == "{utf8} {utf16} a"
}

test "a lossy conversion is no reason to leave out an original" {
  // The HTML and "a" would leave five formats on offer, but the plain text only lossily.
  expect saved([source(html, 6), source(utf8, 5), source("a", 5)], 11) == "{utf8} a"
  expect saved([source(html, 6), source(utf8, 5)], 11) == "{utf8} {html}"
  expect saved([source(html, 6), source(utf8, 7)], 7) == utf8
}

test "an unfaithful source doesn't preserve what's derived from it" {
  expect saved([source(latin1, 3), source(utf8, 5)], 5) == latin1
  expect saved([source(latin1, 3, is_faithful: false), source(utf8, 5)], 5) == utf8
}

test "formats of the same size are saved in their owner's order" {
  expect saved([source("c", 2), source("a", 2), source("b", 2)], 5) == "c a"
}

test "the largest sizes don't overflow" {
  sources = [utf8, utf16, latin1, html, "a"].map(name => source(name, 1 << 56))
  expect saved(sources, 1 << 56) == latin1
  expect saved(sources, 0) == ""
}

// ## Against the model

const names: List<Text> = [utf8, utf16, latin1, html, "a", "b", "c"]

type SmallSize = Int where 0 <= it <= 9
type Room = Int where 0 <= it <= 30
type Slot = absent | refused(SmallSize) | faithful(SmallSize) | unfaithful(SmallSize)

test "no set that fits preserves more, and no original that fits is left out" (
  slots: [Slot; 7],
  room: Room,
) {
  var announced = List<Source>(), candidates = List<Source>()
  for i, slot in slots {
    (:refused(size) | :faithful(size) | :unfaithful(size)) = slot else continue
    announced.push(source(names[i], size))
    if slot is not :refused(_) {
      candidates.push(source(names[i], size, slot is :faithful(_)))
    }
  }

  chosen = choose(announced, candidates, [], room)
  kept = candidates.filter(each => chosen.has(each.offer))
  left = room - kept.sum(each => each.offer.size)
  expect kept.size == chosen.size and left >= 0
  expect candidates.all(each => kept.has(each) or each.offer.size > left)
  model.expect_best(announced, candidates, kept, room)
}
