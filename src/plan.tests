import ./model { html, latin1, utf16, utf8 }

fn source(name: Str, size: Size, is_faithful: Bool = true) -> Source {
  Source { name, offer: Offer { name, size, checksum: 0 }, is_faithful }
}

// The first name, and its aliases.
fn group(spellings: [Str], size: Size) -> List<Source> {
  spellings.map(name => Source { ..source(spellings[0], size), name })
}

fn saved(sources: [Source], room: Size) -> Text {
  choose(sources, [], [], room).map(offer => "{offer.name}").join(" ")
}

test "a format that others derive from beats two that stand alone" {
  expect saved([source("a", 5), source("b", 5), source(utf8, 10)], 10) == utf8
}

test "a format that can be derived without loss makes room for another" {
  sources = [source(utf16, 8), source(utf8, 4), source("a", 8)]
  expect saved(sources, 12) == "{utf8} a"
  expect saved(sources, 20) == "{utf8} {utf16} a"
}

test "a lossy conversion is no reason to leave out an original" {
  // The HTML and "a" would leave five formats on offer, but the plain text only lossily.
  expect saved([source(html, 6), source(utf8, 5), source("a", 5)], 11) == "{utf8} a"
  expect saved([source(html, 6), source(utf8, 5)], 11) == "{utf8} {html}"
  expect saved([source(html, 6), source(utf8, 7)], 7) == utf8
}

test "an unfaithful source doesn't preserve what's derived from it" {
  expect saved([source(latin1, 3), source(utf8, 5)], 5) == latin1
  expect saved([source(latin1, 3, is_faithful: false), source(utf8, 5)], 5) == utf8
}

test "formats of the same size are saved in their owner's order" {
  expect saved([source("c", 2), source("a", 2), source("b", 2)], 5) == "c a"
}

test "the largest sizes don't overflow" {
  sources = [utf8, utf16, latin1, html, "a"].map(name => source(name, 1 << 56))
  expect saved(sources, 1 << 56) == latin1
  expect saved(sources, 0) == ""
}

test "a large group beats several small formats, but not more names" {
  pictures = group(["bmp", "x-bmp", "x-ms-bmp"], 6)
  expect saved([source("x", 1), source("y", 2)] + pictures, 6) == "bmp"
  expect saved([source("x", 1), source("y", 2)] + pictures, 7) == "x bmp"
  expect saved(["w", "x", "y", "z"].map(name => source(name, 1)) + pictures, 6) == "w x y z"
}

test "a text counts with its group's other names, and wins ties under any of them" {
  expect saved(group(["a", "b", "c", "d"], 5) + group(["text", utf8], 5), 5) == "text"
  expect saved(group(["a", "b", "c", "d", "e"], 5) + group(["text", utf8], 5), 5) == "a"
}

test "a name that follows a lossless text is preserved, even if its group was refused" {
  wide = group([utf16, "a", "b"], 9)
  sources = wide + [source(utf8, 5)] + group(["c", "d", "e", "f"], 5)
  given_up = if each(false, true) { [wide[0].offer][..] } else { [] }
  expect choose(sources, given_up, [], 5) == [source(utf8, 5).offer]
}

test "a name that follows a lossy text isn't preserved" {
  sources = group([latin1, "a", "b"], 9) + [source(utf8, 5)] + group(["c", "d", "e"], 5)
  expect saved(sources, 5) == "c"
}

test "a tie that's left goes to the fewest bytes, and then does without the last group" {
  expect saved(group(["a", "b"], 5) + [source("c", 2), source("d", 2)], 5) == "c d"
  expect saved(group(["a", "b"], 4) + [source("c", 2), source("d", 2)], 5) == "c d"
  expect saved(group(["a", "b"], 3) + [source("c", 2), source("d", 2)], 4) == "a"
  expect saved([source("c", 2), source("d", 2)] + group(["a", "b"], 4), 5) == "c d"
  expect saved(group(["c", "d"], 4) + group(["a", "b"], 4), 5) == "c"
}

// ## Against the model

const names: List<Text> = [utf8, utf16, latin1, html, "a", "b", "c"]

type SmallSize = Int where 0 <= it <= 9
type Room = Int where 0 <= it <= 30
type Slot = absent | refused(SmallSize) | faithful(SmallSize) | unfaithful(SmallSize)

type Pick = Int where 0 <= it < 7

test "no set that fits preserves more, and no original that fits is left out" (
  slots: [Slot; 7],
  aliases: [Pick?; 7],
  more_aliases: [Pick?; 5],
  room: Room,
) {
  var announced = List<Source>(), given_up = List<Offer>()
  for i, slot in slots {
    (:refused(size) | :faithful(size) | :unfaithful(size)) = slot else continue
    announced.push(source(names[i], size, slot is not :unfaithful(_)))
    if slot is :refused(_) { given_up.push(source(names[i], size).offer) }
  }

  check_choice(announced, given_up, room)

  // Names that weren't announced, and some more, become aliases.
  for i, pick in aliases[..] + more_aliases[..] {
    name = names.get(i) else "alias-{i}"
    if pick is some(at)
        and not announced.is_empty()
        and not announced.any(each => each.name == name) {
      announced.push(Source { ..announced[at % announced.size], name })
    }
  }

  check_choice(announced, given_up, room)
}

fn check_choice(announced: [Source], given_up: [Offer], room: Size) {
  candidates = announced.filter(each => not given_up.has(each.offer))
  chosen = choose(announced, given_up, [], room)
  kept = candidates.filter(each => chosen.has(each.offer))
  left = room - chosen.sum(offer => offer.size)
  expect model.groups_of(kept).size == chosen.size and left >= 0
  expect candidates.all(each => kept.has(each) or each.offer.size > left)
  model.expect_best(announced, candidates, kept, room)
}
