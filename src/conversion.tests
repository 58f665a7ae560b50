// Returns the output, and whether the input was malformed.
fn convert(from: TextFormat, to: TextFormat, input: [u8], piece_size: Size) -> (List<u8>, Bool) {
  var converter = Converter.new(from, to), output = List<u8>()
  for piece in input.chunks(piece_size) { output.extend(converter.add(piece)) }

  output.extend(converter.finish())
  (output, converter.is_malformed)
}

test "text is converted, wherever the pieces are cut" {
  piece_size = each(1..=10)
  utf8: List<u8> = copy "aé€😀".bytes
  utf16: List<u8> = [0x61, 0, 0xe9, 0, 0xac, 0x20, 0x3d, 0xd8, 0x00, 0xde]
  latin1: List<u8> = [0x61, 0xe9, '?', '?']
  expect convert(:utf8, :utf16, utf8, piece_size) == (utf16, false)
  expect convert(:utf16, :utf8, utf16, piece_size) == (utf8, false)
  expect convert(:utf8, :latin1, utf8, piece_size) == (latin1, false)
  expect convert(:utf16, :latin1, utf16, piece_size) == (latin1, false)
  expect convert(:latin1, :utf8, latin1, piece_size).0 == "aé??"
  expect convert(:html, :utf16, "<b>aé</b>&euro;&#x1f600", piece_size) == (utf16, false)
}

test "a character may lie across two parts of a large piece" {
  text = "a".repeat(part_size - each(1..=3)) + "😀b"
  expect convert(:utf8, :utf16, text, text.size) == (encode(:utf16, text), false)
}

test "a byte order mark is converted like any other character" {
  utf16: List<u8> = [0xff, 0xfe, 'a', 0]
  expect convert(:utf8, :utf16, "\u{feff}a", 1) == (utf16, false)
  expect convert(:utf16, :utf8, utf16, 1) == (copy "\u{feff}a".bytes, false)
  expect convert(:utf16, :latin1, utf16, 1) == (copy "?a".bytes, false)
}

test "malformed text is converted to its end, and noticed" {
  piece_size = each(1..=4)
  expect convert(:utf8, :latin1, ['a', 0xff, 'b'], piece_size) == (copy "a?b".bytes, true)
  expect convert(:utf8, :latin1, ['a', 0xe2, 0x82], piece_size) == (copy "a?".bytes, true)
  expect convert(:utf16, :latin1, ['a', 0, 'b'], piece_size) == (copy "a?".bytes, true)
  expect convert(:utf16, :latin1, [0, 0xd8, 'a', 0], piece_size) == (copy "?a".bytes, true)
  expect convert(:utf16, :latin1, ['a', 0, 0, 0xd8], piece_size) == (copy "a?".bytes, true)
  expect convert(:utf8, :latin1, "\u{fffd}", piece_size) == (copy "?".bytes, false)
}

type SmallSize = Int where 1 <= it <= 5

// These bytes often make up the parts of long characters and of surrogates.
const awkward_bytes: [u8] = [0, 'a', 0x80, 0x9f, 0xa0, 0xc3, 0xd8, 0xdc, 0xe0, 0xed, 0xf0, 0xff]

fn awkward(picks: [u8]) -> List<u8> {
  picks.map(pick => awkward_bytes[Int(pick) % awkward_bytes.size])
}

test "the size of the pieces never changes the result" (picks: List<u8>, piece_size: SmallSize) {
  input = awkward(picks)
  for from in TextFormat.all {
    for to in TextFormat.all {
      if fidelity_between(from, to) is not :lossless | :lossy { continue }
      expect convert(from, to, input, piece_size) == convert(from, to, input, input.size + 1)
    }
  }
}

test "a lossless conversion can be undone, unless its input was malformed" (
  text: Text,
  picks: List<u8>,
) {
  input = concat([text, awkward(picks)])
  for from in TextFormat.all {
    for to in TextFormat.all {
      if fidelity_between(from, to) is not :lossless { continue }
      (output, is_malformed) = convert(from, to, input, 3)
      expect (convert(to, from, output, 3).0 == input) == not is_malformed
    }
  }
}
