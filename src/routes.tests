fn source(format: TextFormat, is_faithful: Bool = true) -> Source {
  name = name_of(format)
  Source { name, offer: Offer { name, size: 1, checksum: 0 }, is_faithful }
}

fn short(name: Name) -> Text { text_format(name)?.name else name }

fn describe(sources: [Source]) -> Text {
  all_routes(sources)
    .map(route => "{short(route.name)} {route.fidelity.name} {short(route.source.name)}")
    .join(", ")
}

test "other formats aren't converted" {
  png = Source.new(Offer { name: "image/png", size: 1, checksum: 0 })
  expect describe([png]) == "image/png original image/png"
  expect describe([]) == ""
}

test "each format comes from the source that loses least" {
  expect describe([source(:html)])
    == "html original html, utf8 lossy html, utf16 lossy html, latin1 lossy html"
  expect describe([source(:html), source(:latin1)])
    == "html original html, latin1 original latin1, utf8 lossless latin1, utf16 lossless latin1"
  expect describe([source(:latin1), source(:utf16)])
    == "latin1 original latin1, utf16 original utf16, utf8 lossless utf16"
}

test "all that's derived from an unfaithful source is lossy" {
  expect describe([source(:latin1, is_faithful: false)])
    == "latin1 original latin1, utf8 lossy latin1, utf16 lossy latin1"
}

test "an alias is an original, and is converted as the format that it's named as" {
  offer = Offer { name: "string", size: 1, checksum: 0 }
  sources = [Source.new(offer), Source { name: name_of(:latin1), offer }]
  expect describe(sources)
    == "string original string, latin1 original string, utf8 lossless string, utf16 lossless string"
  expect best_route(sources, name_of(:utf8)) is some(route)
    and route.from is some(:latin1)
    and route.to is some(:utf8)
}
