// Decides which formats can be pasted from those that are available, and from which.
import ./conversion { Fidelity, TextFormat }
import ./offers { Name, Offer, Source, name_of, text_format }

// How the format `name` is supplied. It's read from the group `offer`, and unless it's an original,
// converted between the two text formats.
pub data Route { name: Name, offer: Offer, fidelity: Fidelity, from: TextFormat?, to: TextFormat? }

pub fn best_route(sources: [Source], name: Name) -> Route? {
  // An available original is never replaced by a conversion.
  claim if sources.any(source => source.name == name) {
    result is some(route) and route.fidelity is :original
  }

  // A lossy conversion is the last resort.
  claim if result is some(route) and route.fidelity is :lossy {
    every source in sources { source.fidelity_for(name) is not some(:lossless) }
  }

  claim if result is some(route) {
    route.name == name
      and sources.any(
        source => source.offer == route.offer and source.fidelity_for(name) == route.fidelity
      )
  }

  claim (result is none) == sources.all(source => source.fidelity_for(name) is none)

  best = try sources.min_by(source => rank(source, name))
  fidelity = try best.fidelity_for(name)
  Route { name, offer: best.offer, fidelity, from: text_format(best.name), to: text_format(name) }
}

// The best source has the lowest rank.
fn rank(source: Source, name: Name) -> (Int, Int) {
  fidelity = source.fidelity_for(name) else return (Fidelity.all.size, 0)
  (Int(fidelity), if text_format(source.name) is some(format) { Int(format) } else { 0 })
}

pub fn has_group(sources: [Source], offer: Offer) -> Bool {
  sources.any(source => source.offer == offer)
}

// The names that aren't text formats, but share a group with one.
pub fn followers(announced: [Source]) -> List<Source> {
  claim every leader in announced {
    every name: Name {
      if leader.leads(name, announced) { result.any(source => source.name == name) }
    }
  }

  texts = announced.filter(source => source.is_text())
  announced.filter(source => not source.is_text() and has_group(texts, source.offer))
}

// Supplies a follower by the conversion that supplies a text format in its group. It takes the one
// with the best label, and of those the earliest announced.
fn stand_in(sources: [Source], announced: [Source], name: Name) -> Route? {
  // It has the label and the bytes of a text format in its group, which isn't an original.
  claim if result is some(route) {
    route.fidelity is not :original
      and announced.any(
        leader => leader.leads(name, announced)
          and best_route(sources, leader.name) is some(led)
          and route == Route { ..led, name }
      )
  }

  // It's supplied if any of those is converted, and none has a better label.
  claim every leader in announced {
    if leader.leads(name, announced)
        and best_route(sources, leader.name) is some(led)
        and led.fidelity is not :original {
      result is some(route) and Int(route.fidelity) <= Int(led.fidelity)
    }
  }

  conversions = announced
    .filter(leader => leader.leads(name, announced))
    .filter_map(leader => best_route(sources, leader.name))
    .filter(route => route.fidelity is not :original)
  best = try conversions.min_by(route => Int(route.fidelity))
  Route { ..best, name }
}

// `sources` are those of the `announced` formats that can be read.
pub fn route_for(sources: [Source], announced: [Source], name: Name) -> Route? {
  best_route(sources, name) else stand_in(sources, announced, name)
}

// Every format that can be pasted: the originals in their owner's order, then the derived text
// formats, and then the names that follow those, in their owner's order.
pub fn all_routes(sources: [Source], announced: [Source]) -> List<Route> {
  claim every route in result { sources.any(source => source.offer == route.offer) }
  claim every route in result { route_for(sources, announced, route.name) == route }
  claim every name: Name {
    if route_for(sources, announced, name) is some(route) { result.has(route) }
  }

  var names = sources.map(source => source.name)
  for format in TextFormat.all { _ = names.push_unique(name_of(format)) }
  following = followers(announced)
  for follower in following { _ = names.push_unique(follower.name) }

  prove every follower in following { names.has(follower.name) }

  prove every format in TextFormat.all { names.has(name_of(format)) }
  prove every name: Name {
    if best_route(sources, name) is not none { names.has(name) }
  }

  prove every name: Name {
    if stand_in(sources, announced, name) is not none { names.has(name) }
  }

  names.filter_map(name => route_for(sources, announced, name))
}
