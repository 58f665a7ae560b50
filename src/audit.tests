import crc

fn is_faithful(format: TextFormat, contents: [u8], others: [(TextFormat, Str)] = []) -> Bool {
  var audit = Audit.new(offer(format, contents), others.map(((other, text)) => offer(other, text)))
  for byte in contents { audit.add([byte]) }

  expect audit.has_read_all()
  audit.finish()
}

fn offer(format: TextFormat, contents: [u8]) -> Offer {
  Offer { name: name_of(format), size: contents.size, checksum: crc.crc32(0, contents) }
}

test "a source has to reproduce the originals that could be derived from it" {
  expect is_faithful(:latin1, ['5', 0xa3], [(:utf8, "5£")])
  expect not is_faithful(:latin1, "5?", [(:utf8, "5€")])
  expect not is_faithful(:latin1, "a", [(:utf8, "a"), (:utf16, "b\0")])
}

test "a source doesn't have to reproduce what it only gives lossily" {
  expect is_faithful(:utf8, "5€", [(:latin1, "5 EUR"), (:html, "5&euro;")])
}

test "a malformed source is unfaithful" {
  expect not is_faithful(:utf8, ['a', 0xc3])
  expect is_faithful(:utf8, ['a', 0xc3, 0xa9])
}
