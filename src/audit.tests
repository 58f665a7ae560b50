import ./samples { offer_of }

fn is_faithful(format: TextFormat, contents: [u8], others: [(TextFormat, Str)] = []) -> Bool {
  announced =
    [text_offer(format, contents)] + others.map(((other, text)) => text_offer(other, text))
  unfaithful(contents, announced.map(each => Source.new(each))).is_empty()
}

// Audits the first source's group.
fn unfaithful(contents: [u8], announced: [Source]) -> List<Name> {
  var audit = Audit.new(announced[0].offer, announced)
  for byte in contents { audit.add([byte]) }

  expect audit.has_read_all()
  audit.finish()
}

fn text_offer(format: TextFormat, contents: [u8]) -> Offer { offer_of(name_of(format), contents) }

test "a source has to reproduce the originals that could be derived from it" {
  expect is_faithful(:latin1, ['5', 0xa3], [(:utf8, "5£")])
  expect not is_faithful(:latin1, "5?", [(:utf8, "5€")])
  expect not is_faithful(:latin1, "a", [(:utf8, "a"), (:utf16, "b\0")])
}

test "a source doesn't have to reproduce what it only gives lossily" {
  expect is_faithful(:utf8, "5€", [(:latin1, "5 EUR"), (:html, "5&euro;")])
}

test "a malformed source is unfaithful" {
  expect not is_faithful(:utf8, ['a', 0xc3])
  expect is_faithful(:utf8, ['a', 0xc3, 0xa9])
}

test "each text in a group is checked as the format that it's named as" {
  text = each("e", "é")
  expected: List<Name> = if text == "e" { [] } else { [name_of(:latin1)] }
  group = offer_of("string", text)
  aliases = [TextFormat.latin1, :utf8].map(format => Source { name: name_of(format), offer: group })
  expect unfaithful(text, [Source.new(group)] + aliases) == expected
}

test "a source has to reproduce an alias's bytes" {
  other = offer_of("utf8_string", "5€")
  announced = [
    Source.new(text_offer(:latin1, "5?")),
    Source.new(other),
    Source { name: name_of(:utf8), offer: other },
  ]
  expect unfaithful("5?", announced) == [name_of(:latin1)]
}
