// Decides which formats can be pasted from those that are available, and from which.
import ./conversion { Fidelity, TextFormat, fidelity_between }
import ./offers { Name, Offer }

// An original format. Those that share an offer make a group. One is unfaithful once a conversion
// that should be lossless has been found not to be, and then all that's derived from it counts as
// lossy.
pub data Source { name: Name, offer: Offer, is_faithful: Bool = true }

// The first format of the offer's group.
pub fn Source.new(offer: Offer) -> Source { Source { name: offer.name, offer } }

// The source as it was before it was checked.
pub fn Source.as_announced(self) -> Source { Source { ..self, is_faithful: true } }

pub fn Source.is_alias(self) -> Bool { @name != @offer.name }

pub fn Source.is_text(self) -> Bool {
  claim result == (is_plain_text(@name) or @name == "text/html")

  text_format(@name) is not none
}

// How the format `name` is supplied. Unless it's an original, `source` is converted between the two
// text formats.
pub data Route { name: Name, source: Offer, fidelity: Fidelity, from: TextFormat?, to: TextFormat? }

pub fn text_format(name: Name) -> TextFormat? {
  TextFormat.all.first_where(format => format.media_type == name)
}

pub fn name_of(format: TextFormat) -> Name {
  Name.of(format.media_type) else panic("it's a valid name")
}

pub spec fn is_unicode(name: Str) -> Bool {
  name == "text/plain;charset=utf-8" or name == "text/plain;charset=utf-16le"
}

spec fn is_plain_text(name: Str) -> Bool {
  is_unicode(name) or name == "text/plain;charset=iso-8859-1"
}

// README.md's table of conversions.
pub spec fn Source.label_for(self, name: Str) -> Fidelity? {
  from = @name
  if from == name { return :original }
  if not is_plain_text(name) or not (is_plain_text(from) or from == "text/html") { return none }
  if is_plain_text(from) and is_unicode(name) and @is_faithful { :lossless } else { :lossy }
}

// Returns none if the format can't be had from this source.
fn Source.fidelity_for(self, name: Name) -> Fidelity? {
  claim result == @label_for(name)
  claim (result is some(:original)) == (@name == name)
  claim if result is some(:lossless) { @is_faithful }

  if @name == name { return :original }
  fidelity = try fidelity_between(try text_format(@name), try text_format(name))
  if fidelity is :lossless and @is_faithful { :lossless } else { :lossy }
}

pub fn best_route(sources: [Source], name: Name) -> Route? {
  // An available original is never replaced by a conversion.
  claim if sources.any(source => source.name == name) {
    result is some(route) and route.fidelity is :original
  }

  // A lossy conversion is the last resort.
  claim if result is some(route) and route.fidelity is :lossy {
    every source in sources { source.fidelity_for(name) is not some(:lossless) }
  }

  claim if result is some(route) {
    route.name == name
      and sources.any(
        source => source.offer == route.source and source.fidelity_for(name) == route.fidelity
      )
  }

  claim (result is none) == sources.all(source => source.fidelity_for(name) is none)

  best = try sources.min_by(source => source.rank_for(name))
  fidelity = try best.fidelity_for(name)
  Route { name, source: best.offer, fidelity, from: text_format(best.name), to: text_format(name) }
}

// The best source has the lowest rank.
fn Source.rank_for(self, name: Name) -> (Int, Int) {
  fidelity = @fidelity_for(name) else return (Fidelity.all.size, 0)
  (Int(fidelity), if text_format(@name) is some(format) { Int(format) } else { 0 })
}

pub fn has_group(sources: [Source], offer: Offer) -> Bool {
  sources.any(source => source.offer == offer)
}

// The names that aren't text formats, but share a group with one.
pub fn followers(announced: [Source]) -> List<Source> {
  claim every leader in announced {
    every name: Name {
      if leader.leads(name, announced) { result.any(source => source.name == name) }
    }
  }

  texts = announced.filter(source => source.is_text())
  announced.filter(source => not source.is_text() and has_group(texts, source.offer))
}

// This is a text format, and `name` is in its group and isn't one.
pub fn Source.leads(self, name: Name, announced: [Source]) -> Bool {
  @is_text()
    and announced.any(each => each.name == name and each.offer == @offer and not each.is_text())
}

// Supplies a follower by the conversion that supplies a text format in its group. It takes the one
// with the best label, and of those the earliest announced.
fn stand_in(sources: [Source], announced: [Source], name: Name) -> Route? {
  // It has the label and the bytes of a text format in its group, which isn't an original.
  claim if result is some(route) {
    route.fidelity is not :original
      and announced.any(
        leader => leader.leads(name, announced)
          and best_route(sources, leader.name) is some(led)
          and route == Route { ..led, name }
      )
  }

  // It's supplied if any of those is converted, and none has a better label.
  claim every leader in announced {
    if leader.leads(name, announced)
        and best_route(sources, leader.name) is some(led)
        and led.fidelity is not :original {
      result is some(route) and Int(route.fidelity) <= Int(led.fidelity)
    }
  }

  conversions = announced
    .filter(leader => leader.leads(name, announced))
    .filter_map(leader => best_route(sources, leader.name))
    .filter(route => route.fidelity is not :original)
  best = try conversions.min_by(route => Int(route.fidelity))
  Route { ..best, name }
}

// `sources` are those of the `announced` formats that can be read.
pub fn route_for(sources: [Source], announced: [Source], name: Name) -> Route? {
  best_route(sources, name) else stand_in(sources, announced, name)
}

// Every format that can be pasted: the originals in their owner's order, then the derived text
// formats, and then the names that follow those, in their owner's order.
pub fn all_routes(sources: [Source], announced: [Source]) -> List<Route> {
  claim every route in result { sources.any(source => source.offer == route.source) }
  claim every route in result { route_for(sources, announced, route.name) == route }
  claim every name: Name {
    if route_for(sources, announced, name) is some(route) { result.has(route) }
  }

  var names = sources.map(source => source.name)
  for format in TextFormat.all { _ = names.push_unique(name_of(format)) }
  following = followers(announced)
  for follower in following { _ = names.push_unique(follower.name) }

  prove every follower in following { names.has(follower.name) }

  prove every format in TextFormat.all { names.has(name_of(format)) }
  prove every name: Name {
    if best_route(sources, name) is not none { names.has(name) }
  }

  prove every name: Name {
    if stand_in(sources, announced, name) is not none { names.has(name) }
  }

  names.filter_map(name => route_for(sources, announced, name))
}
