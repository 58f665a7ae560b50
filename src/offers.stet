// What an application announces when something is copied in it.
import ./conversion { Fidelity, TextFormat, fidelity_between }

pub const max_formats = 128
pub const max_name_size = 255

pub type ClientId = Int
pub type SelectionId = Int

// ## Names

// A format's name, such as image/png. It's in lower case, so that each format has one spelling.
pub type Name = Text where is_name(it)

fn is_name(text: Str) -> Bool {
  1 <= text.size <= max_name_size
    and text.bytes.all(byte => byte is '!'..='~' and byte is not 'A'..='Z')
}

pub fn text_format(name: Name) -> TextFormat? {
  TextFormat.all.first_where(format => format.media_type == name)
}

pub fn name_of(format: TextFormat) -> Name {
  Name.of(format.media_type) else panic("it's a valid name")
}

pub spec fn is_unicode(name: Str) -> Bool {
  name == "text/plain;charset=utf-8" or name == "text/plain;charset=utf-16le"
}

spec fn is_plain_text(name: Str) -> Bool {
  is_unicode(name) or name == "text/plain;charset=iso-8859-1"
}

// ## Groups and their names

// A group: some bytes that an owner can supply under one name or several, with their size and
// CRC-32. `name` is the first of those, by which they're fetched.
pub data Offer { name: Name, size: Size, checksum: u32 }

// An original format, which is one of a group's names. It's unfaithful once a conversion that
// should be lossless has been found not to be, and then all that's derived from it counts as lossy.
pub data Source { name: Name, offer: Offer, is_faithful: Bool = true }

// The first format of the offer's group.
pub fn Source.new(offer: Offer) -> Source { Source { name: offer.name, offer } }

// The source as it was before it was checked.
pub fn Source.as_announced(self) -> Source { Source { ..self, is_faithful: true } }

pub fn Source.is_alias(self) -> Bool { @name != @offer.name }

pub fn Source.is_text(self) -> Bool {
  claim result == (is_plain_text(@name) or @name == "text/html")

  text_format(@name) is not none
}

// README.md's table of conversions.
pub spec fn Source.label_for(self, name: Str) -> Fidelity? {
  from = @name
  if from == name { return :original }
  if not is_plain_text(name) or not (is_plain_text(from) or from == "text/html") { return none }
  if is_plain_text(from) and is_unicode(name) and @is_faithful { :lossless } else { :lossy }
}

// Returns none if the format can't be had from this source.
pub fn Source.fidelity_for(self, name: Name) -> Fidelity? {
  claim result == @label_for(name)
  claim (result is some(:original)) == (@name == name)
  claim if result is some(:lossless) { @is_faithful }

  if @name == name { return :original }
  fidelity = try fidelity_between(try text_format(@name), try text_format(name))
  if fidelity is :lossless and @is_faithful { :lossless } else { :lossy }
}

// This is a text format, and `name` is in its group and isn't one.
pub fn Source.leads(self, name: Name, announced: [Source]) -> Bool {
  @is_text()
    and announced.any(each => each.name == name and each.offer == @offer and not each.is_text())
}
