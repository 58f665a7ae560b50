fn source(format: TextFormat, is_faithful: Bool = true) -> Source {
  name = name_of(format)
  Source { name, offer: Offer { name, size: 1, checksum: 0 }, is_faithful }
}

fn short(name: Name) -> Text { text_format(name)?.name else name }

fn describe(sources: [Source], unsaved: [Source] = []) -> Text {
  all_routes(sources, unsaved + sources)
    .map(route => "{short(route.name)} {route.fidelity.name} {short(route.offer.name)}")
    .join(", ")
}

test "other formats aren't converted" {
  png = Source.new(Offer { name: "image/png", size: 1, checksum: 0 })
  expect describe([png]) == "image/png original image/png"
  expect describe([]) == ""
}

test "each format comes from the source that loses least" {
  expect describe([source(:html)])
    == "html original html, utf8 lossy html, utf16 lossy html, latin1 lossy html"
  expect describe([source(:html), source(:latin1)])
    == "html original html, latin1 original latin1, utf8 lossless latin1, utf16 lossless latin1"
  expect describe([source(:latin1), source(:utf16)])
    == "latin1 original latin1, utf16 original utf16, utf8 lossless utf16"
}

test "all that's derived from an unfaithful source is lossy" {
  expect describe([source(:latin1, is_faithful: false)])
    == "latin1 original latin1, utf8 lossy latin1, utf16 lossy latin1"
}

test "an alias is an original, and is converted as the format that it's named as" {
  offer = Offer { name: "string", size: 1, checksum: 0 }
  sources = [Source.new(offer), Source { name: name_of(:latin1), offer }]
  expect describe(sources)
    == "string original string, latin1 original string, utf8 lossless string, utf16 lossless string"
  expect best_route(sources, name_of(:utf8)) is some(route)
    and route.from is some(:latin1)
    and route.to is some(:utf8)
}

fn group(names: [Name]) -> List<Source> {
  names.map(name => Source { name, offer: Offer { name: names[0], size: 2, checksum: 0 } })
}

test "an unsaved group's other names follow its text, and are listed last in their owner's order" {
  wide = group(["b", name_of(:utf16), "d"])
  narrow = group([name_of(:latin1), "c"])
  unsaved = [wide[0], narrow[0], narrow[1], wide[1], wide[2]]
    + group([name_of(:html), "e"])
    + group(["f", "g"])
  expect describe([source(:utf8)], unsaved)
    == "utf8 original utf8, utf16 lossless utf8, latin1 lossy utf8, "
      + "b lossless utf8, c lossy utf8, d lossless utf8"
  expect describe([], unsaved) == ""
}

test "of a group's texts, a name follows the one with the best label, and then the earliest" {
  unsaved = group(["a", name_of(:html), name_of(:latin1), name_of(:utf16)])
  is_faithful = each(true, false)
  saved = [source(:utf8, is_faithful)]
  expect route_for(saved, unsaved + saved, "a") is some(route)
    and route.to == if is_faithful { TextFormat.utf16 } else { TextFormat.latin1 }
}
