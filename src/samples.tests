// Builds the values that several modules' tests need.
import crc
import ./offers { Offer }

// What an honest owner announces for these contents.
pub fn offer_of(name: Str, contents: [u8]) -> Offer {
  Offer { name, size: contents.size, checksum: crc.crc32(0, contents) }
}
