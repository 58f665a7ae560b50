// What an application announces when something is copied in it.

pub const max_formats = 128
pub const max_name_size = 255

// A format's name, such as image/png. It's in lower case, so that each format has one spelling.
pub type Name = Text where is_name(it)

fn is_name(text: Str) -> Bool {
  1 <= text.size <= max_name_size
    and text.bytes.all(byte => byte is '!'..='~' and byte is not 'A'..='Z')
}

// Some bytes that an owner can supply, with their size and CRC-32. They're fetched by this name,
// which is the first in their group.
pub data Offer { name: Name, size: Size, checksum: u32 }

pub type ClientId = Int
pub type SelectionId = Int
