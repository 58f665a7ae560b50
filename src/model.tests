// A slow model of which formats are worth saving, written from README.md and NOTES.md. It tries
// every set, and calls none of the server's code.
import ./offers { Offer, Source }

pub const utf8 = "text/plain;charset=utf-8"
pub const utf16 = "text/plain;charset=utf-16le"
pub const latin1 = "text/plain;charset=iso-8859-1"
pub const html = "text/html"

pub fn is_text(name: Str) -> Bool { [utf8, utf16, latin1, html].has(name) }

// 2 if the format can be had without loss, 1 if it can only be had lossily, and otherwise 0.
pub fn quality(announced: [Source], kept: [Source], name: Str) -> Int {
  own_quality(kept, leader(announced, kept, name))
}

// The text format that a name in an unsaved group follows, or else the name itself.
pub fn leader(announced: [Source], kept: [Source], name: Str) -> Text {
  source = announced.first_where(each => each.name == name) else return name
  if is_text(name) or kept.any(each => each.name == name) { return name }
  texts = announced.filter(each => each.offer == source.offer and is_text(each.name))
  best = texts.max_by(each => own_quality(kept, each.name)) else return name
  "{best.name}"
}

fn own_quality(sources: [Source], name: Str) -> Int {
  qualities = sources.map(each => {
    from = each.name
    if from == name { return 2 }
    if not is_text(from) or not is_text(name) or name == html { return 0 }
    if from == html or name == latin1 or not each.is_faithful { 1 } else { 2 }
  })

  qualities.max() else 0
}

// The formats that are announced, and those that might be derived.
pub fn names_for(sources: [Source]) -> List<Text> {
  var names = sources.map(each => "{each.name}")
  for name in [utf8, utf16, latin1] { _ = names.push_unique(name) }

  names
}

// Nothing has been found unfaithful when formats are announced.
pub fn preserved(announced: [Source], kept: [Source]) -> Int {
  before = announced.map(each => Source { ..each, is_faithful: true })
  names_for(before).count(name => 0 < quality(before, before, name) <= quality(before, kept, name))
}

pub fn has_exact_text(sources: [Source]) -> Bool {
  sources.any(each => each.name == utf8 or each.name == utf16)
}

// A better set preserves more formats, or else has the exact text, or else has more originals.
pub fn merit(announced: [Source], kept: [Source]) -> (Int, Bool, Int) {
  (preserved(announced, kept), has_exact_text(kept), kept.size)
}

// One offer for each group.
pub fn groups_of(sources: [Source]) -> List<Offer> {
  Set.of(sources.map(each => each.offer)).keys()
}

pub fn size_of(sources: [Source]) -> Int { groups_of(sources).sum(offer => offer.size) }

// A set has all of a group's names, or none.
pub fn sets_that_fit(candidates: [Source], room: Size) -> List<List<Source>> {
  groups = groups_of(candidates)
  var sets = List<List<Source>>()
  for bits in 0..1 << groups.size {
    set = candidates.filter(each => groups.find(each.offer) is some(i) and (bits >> i) % 2 == 1)
    if size_of(set) <= room { sets.push(set) }
  }

  sets
}

// Expects that `kept` is whole groups that fit, and that no set of the candidates that fits is
// better.
pub fn expect_best(announced: [Source], candidates: [Source], kept: [Source], room: Size) {
  expect size_of(kept) <= room
  expect kept == announced.filter(each => groups_of(kept).has(each.offer))
  best = merit(announced, kept)
  for other in sets_that_fit(candidates, room) { expect merit(announced, other) <= best }
}
