// Decides which formats can be pasted from those that are available, and from which.
import ./conversion { Fidelity, TextFormat, fidelity_between }
import ./offers { Name, Offer }

// An original format. Those that share an offer make a group. One is unfaithful once a conversion
// that should be lossless has been found not to be, and then all that's derived from it counts as
// lossy.
pub data Source { name: Name, offer: Offer, is_faithful: Bool = true }

// The first format of the offer's group.
pub fn Source.new(offer: Offer) -> Source { Source { name: offer.name, offer } }

// The source as it was before it was checked.
pub fn Source.as_announced(self) -> Source { Source { ..self, is_faithful: true } }

pub fn Source.is_alias(self) -> Bool { @name != @offer.name }

pub fn Source.is_text(self) -> Bool { text_format(@name) is not none }

// How the format `name` is supplied. Unless it's an original, `source` is converted between the two
// text formats.
pub data Route { name: Name, source: Offer, fidelity: Fidelity, from: TextFormat?, to: TextFormat? }

pub fn text_format(name: Name) -> TextFormat? {
  TextFormat.all.first_where(format => format.media_type == name)
}

pub fn name_of(format: TextFormat) -> Name {
  Name.of(format.media_type) else panic("it's a valid name")
}

pub spec fn is_unicode(name: Str) -> Bool {
  name == "text/plain;charset=utf-8" or name == "text/plain;charset=utf-16le"
}

spec fn is_plain_text(name: Str) -> Bool {
  is_unicode(name) or name == "text/plain;charset=iso-8859-1"
}

// README.md's table of conversions.
pub spec fn Source.label_for(self, name: Str) -> Fidelity? {
  from = @name
  if from == name { return :original }
  if not is_plain_text(name) or not (is_plain_text(from) or from == "text/html") { return none }
  if is_plain_text(from) and is_unicode(name) and @is_faithful { :lossless } else { :lossy }
}

// Returns none if the format can't be had from this source.
fn Source.fidelity_for(self, name: Name) -> Fidelity? {
  claim result == @label_for(name)
  claim (result is some(:original)) == (@name == name)
  claim if result is some(:lossless) { @is_faithful }

  if @name == name { return :original }
  fidelity = try fidelity_between(try text_format(@name), try text_format(name))
  if fidelity is :lossless and @is_faithful { :lossless } else { :lossy }
}

pub fn best_route(sources: [Source], name: Name) -> Route? {
  // An available original is never replaced by a conversion.
  claim if sources.any(source => source.name == name) {
    result is some(route) and route.fidelity is :original
  }

  // A lossy conversion is the last resort.
  claim if result is some(route) and route.fidelity is :lossy {
    every source in sources { source.fidelity_for(name) is not some(:lossless) }
  }

  claim if result is some(route) {
    route.name == name
      and sources.any(
        source => source.offer == route.source and source.fidelity_for(name) == route.fidelity
      )
  }

  claim (result is none) == sources.all(source => source.fidelity_for(name) is none)

  best = try sources.min_by(source => source.rank_for(name))
  fidelity = try best.fidelity_for(name)
  Route { name, source: best.offer, fidelity, from: text_format(best.name), to: text_format(name) }
}

// The best source has the lowest rank.
fn Source.rank_for(self, name: Name) -> (Int, Int) {
  fidelity = @fidelity_for(name) else return (Fidelity.all.size, 0)
  (Int(fidelity), if text_format(@name) is some(format) { Int(format) } else { 0 })
}

// Every format that can be pasted: the originals in their owner's order, and then the derived ones.
pub fn all_routes(sources: [Source]) -> List<Route> {
  claim every route in result { sources.any(source => source.offer == route.source) }
  claim every route in result { best_route(sources, route.name) == route }
  claim every name: Name {
    if best_route(sources, name) is some(route) { result.has(route) }
  }

  var names = sources.map(source => source.name)
  for format in TextFormat.all { _ = names.push_unique(name_of(format)) }

  names.filter_map(name => best_route(sources, name))
}
