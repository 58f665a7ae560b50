import ./samples { offer_of }

fn piece(contents: Str) -> Piece { Frozen.of(copy contents.bytes) }

fn Vault.save(edit self, selection: SelectionId, contents: Str) {
  @start(selection, offer_of(contents, contents))
  @append(selection, offer_of(contents, contents), piece(contents))
  expect @seal(selection, offer_of(contents, contents))
}

fn Vault.has(self, selection: SelectionId, contents: Str) -> Bool {
  @has_whole(selection, offer_of(contents, contents))
}

test "a copy can't be read until it's been sealed as whole and as announced" {
  var vault = Vault.new(6)
  offer = offer_of("a", "abcdef")
  vault.start(1, offer)
  vault.append(1, offer, piece("abcd"))
  expect not vault.seal(1, offer)
  expect not vault.has_whole(1, offer) and vault.piece(1, offer, 0) is none

  rest = each("ef", "yz")
  vault.append(1, offer, piece(rest))
  expect not vault.has_whole(1, offer)
  expect vault.seal(1, offer) == (rest == "ef")
  expect vault.has_whole(1, offer) == (rest == "ef")
  expect vault.piece(1, offer, 4) == if rest == "ef" { some(piece("ef")) } else { none }
  expect not vault.has_whole(2, offer)
}

test "older selections give up only as much room as is needed" {
  var vault = Vault.new(6)
  vault.save(1, "aa")
  vault.save(2, "bb")
  vault.save(3, "cc")
  expect vault.has(1, "aa")

  vault.save(3, "d")
  expect not vault.has(1, "aa") and vault.has(2, "bb") and vault.has(3, "cc") and vault.has(3, "d")
}

test "an older copy stays if a larger one that has to go makes enough room" {
  var vault = Vault.new(6)
  vault.save(1, "a")
  vault.save(1, "bbbbb")
  vault.save(2, "ccc")
  expect vault.has(1, "a") and not vault.has(1, "bbbbb")
}

test "spare copies go before an older selection's, and only while room is needed" {
  var vault = Vault.new(6)
  vault.save(1, "aa")
  vault.save(2, "bb")
  vault.save(2, "c")
  vault.start(2, offer_of("d", "ddd"), [offer_of("bb", "bb"), offer_of("c", "c")])
  expect vault.has(1, "aa") and not vault.has(2, "bb") and vault.has(2, "c")
}

test "dropping one selection's copies leaves the others" {
  var vault = Vault.new(6)
  vault.save(1, "aa")
  vault.save(2, "aa")
  vault.save(2, "bb")
  vault.keep_only(2, [offer_of("bb", "bb")])
  expect vault.has(1, "aa") and not vault.has(2, "aa") and vault.has(2, "bb")
}

test "an unfinished copy's room is given back, and a sealed one is kept" {
  var vault = Vault.new(6)
  vault.save(1, "aa")
  vault.start(1, offer_of("b", "bbbb"))
  expect vault.room() == 0
  vault.drop_unfinished(1)
  expect vault.room() == 4 and vault.has(1, "aa")
}
