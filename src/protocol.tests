test "COPY takes a name, a size and a checksum for each format" {
  expect parse_command("COPY Image/PNG 12 00C0ffee x 0 0") == :announce([
    Source.new(Offer { name: "image/png", size: 12, checksum: 0xc0ffee }),
    Source.new(Offer { name: "x", size: 0, checksum: 0 }),
  ])
}

test "a malformed COPY isn't a command" {
  offers =
    each("a", "a 1", "a -1 0", "a 1 100000000", "a 99999999999999999999 0", "é 1 0", "a 1 0 A 2 0")
  expect parse_command("COPY {offers}") is none
}

fn longest_copy(formats: Size) -> Text {
  "COPY " + List.filled_by(formats, i => "{i.zero_pad(255)} {1 << 56} ffffffff").join(" ")
}

test "the largest COPY fits on a line" {
  expect longest_copy(128).size <= max_line_size
  expect parse_command(longest_copy(128)) is :announce(offers) and offers.size == 128
  expect parse_command(longest_copy(129)) is none
  expect parse_command("COPY {"a".repeat(256)} 1 0") is none
}

test "no line makes the parser panic" (line: List<u8>) { _ = parse_command(line) }

test "a piece can have up to a mebibyte" {
  expect parse_command("PIECE 7 1048576 ff") == :piece(7, 1 << 20, 0xff)
  expect parse_command("PIECE 7 1048577 ff") is none
}

test "an alias has the offer of an earlier name, which may be an alias or be spelled `=`" {
  first = Offer { name: "=", size: 1, checksum: 2 }
  second = Offer { ..first, name: "b" }
  expect parse_command("COPY = 1 2 b 1 2 C = = d = B e = c") == :announce([
    Source.new(first),
    Source.new(second),
    Source { name: "c", offer: first },
    Source { name: "d", offer: second },
    Source { name: "e", offer: first },
  ])
}

test "an alias needs a valid name of its own" {
  alias = each("é = a", "{"b".repeat(256)} = a", "b = a b = a", "b = a B 1 0", "b = b", "b = c")
  expect parse_command("COPY a 1 0 {alias}") is none
}

test "only a COPY with an alias may be longer than the longest without one" {
  line = each("COPY a 1 0", "COPY = 1 0", "FORMATS", "PASTE =")
  expect parse_command(line.pad_end(36_736)) is not none
  expect parse_command(line.pad_end(36_737)) is none
  expect parse_command("COPY a 1 0 b = a".pad_end(36_737)) is not none
}
