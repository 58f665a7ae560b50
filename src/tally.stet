// Checks that the pieces of a group add up to what its owner announced.
import crc
import ./offers { Offer }

pub type Tally {
  pub readonly size: Size = 0,
  pub readonly checksum: u32 = 0,
  pub readonly bytes: ProofOnly<List<u8>> = proof_only([]),  // all that has been added
}
  claim @size == @bytes.size and @checksum == crc.crc32_of(0, @bytes)

pub fn Tally.new() -> Tally {
  claim result.bytes == []

  Tally {}
}

pub fn Tally.add(edit self, piece: [u8]) {
  claim @bytes == old @bytes + piece

  @size += piece.size
  @checksum = crc.crc32(@checksum, piece)
  @bytes = proof_only(@bytes + piece)
}

pub fn Tally.matches(self, offer: Offer) -> Bool {
  claim result == (@bytes.size == offer.size and crc.crc32_of(0, @bytes) == offer.checksum)

  @size == offer.size and @checksum == offer.checksum
}

test "a tally matches only all of the announced bytes, however they're cut" {
  offer = Offer { name: "a", size: 9, checksum: 0xcbf43926 }
  cut = each(0..9)
  var tally = Tally.new()
  tally.add("123456789"[..cut])
  expect not tally.matches(offer)

  var changed = copy tally
  changed.add("12345678X"[cut..])
  tally.add("123456789"[cut..])
  expect tally.matches(offer) and not changed.matches(offer)
}
