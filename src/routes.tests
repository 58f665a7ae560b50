fn source(format: TextFormat, is_faithful: Bool = true) -> Source {
  Source { offer: Offer { name: name_of(format), size: 1, checksum: 0 }, is_faithful }
}

fn short(name: Name) -> Text { text_format(name)?.name else name }

fn describe(sources: [Source]) -> Text {
  all_routes(sources)
    .map(route => "{short(route.name)} {route.fidelity.name} {short(route.source.name)}")
    .join(", ")
}

test "other formats aren't converted" {
  png = Source { offer: Offer { name: "image/png", size: 1, checksum: 0 } }
  expect describe([png]) == "image/png original image/png"
  expect describe([]) == ""
}

test "each format comes from the source that loses least" {
  expect describe([source(:html)])
    == "html original html, utf8 lossy html, utf16 lossy html, latin1 lossy html"
  expect describe([source(:html), source(:latin1)])
    == "html original html, latin1 original latin1, utf8 lossless latin1, utf16 lossless latin1"
  expect describe([source(:latin1), source(:utf16)])
    == "latin1 original latin1, utf16 original utf16, utf8 lossless utf16"
}

test "all that's derived from an unfaithful source is lossy" {
  expect describe([source(:latin1, is_faithful: false)])
    == "latin1 original latin1, utf8 lossy latin1, utf16 lossy latin1"
}
