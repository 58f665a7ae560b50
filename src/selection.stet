// What was copied, and in which formats it can be pasted.
import ./offers { ClientId, Name, Offer, SelectionId, Source }
import ./routes { Route }
import ./vault { Vault }

pub data Selection {
  id: SelectionId,
  owner: ClientId?,  // It's none once the application has left.
  sources: List<Source>,
  given_up: List<Offer> = [],  // the groups that the owner failed to hand over as it quit
}

// One offer for each group, in the order of their first names.
pub fn Selection.groups(self) -> List<Offer> {
  @sources.filter_map(source => if source.is_alias() { none } else { source.offer })
}

// The originals that can be read.
fn Selection.available(self, vault: Vault) -> List<Source> {
  @sources.filter(source => @owner is not none or vault.has_whole(@id, source.offer))
}

pub fn Selection.formats(self, vault: Vault) -> List<Route> {
  // Once the owner has left, every format on offer comes from a whole copy.
  claim if @owner is none {
    every route in result { vault.has_whole(@id, route.offer) }
  }

  // It lists just what can be pasted, with the label and the group that its paste would have.
  claim every route in result { @route_for(vault, route.name) == route }
  claim every name: Name {
    if @route_for(vault, name) is some(route) { result.has(route) }
  }

  // Nothing is missing that can be had from an original that's saved, or whose owner is there.
  claim every source in @sources {
    every name: Name {
      if (@owner is not none or vault.has_whole(@id, source.offer))
          and source.label_for(name) is not none {
        result.any(route => route.name == name)
      }
    }
  }

  routes.all_routes(@available(vault), @sources)
}

pub fn Selection.route_for(self, vault: Vault, name: Name) -> Route? {
  claim if @owner is none and result is some(route) { vault.has_whole(@id, route.offer) }

  // An original is used whenever its owner is there or it has been saved.
  claim every source in @sources {
    if source.name == name and (@owner is not none or vault.has_whole(@id, source.offer)) {
      result is some(route) and route.fidelity is :original
    }
  }

  // An original is read from the bytes that were announced for its name.
  claim if result is some(route) and route.fidelity is :original {
    @sources.any(source => source.name == name and source.offer == route.offer)
  }

  // The label is the one that its source gives it, or gives the text format that it follows. It's
  // only lossy if no available source is lossless.
  claim if result is some(route) {
    @sources.any(
      source => source.offer == route.offer
        and (source.label_for(name) == route.fidelity
          or @sources.any(
            leader => leader.leads(name, @sources)
              and source.label_for(leader.name) == route.fidelity
          ))
    )
  }

  claim every source in @sources {
    if source.label_for(name) is some(:lossless)
        and (@owner is not none or vault.has_whole(@id, source.offer)) {
      result is some(route) and route.fidelity is not :lossy
    }
  }

  // Any other name is only converted by following a text format, and it follows the best there is.
  claim if result is some(route)
      and route.fidelity is not :original
      and offers.text_format(name) is none {
    @sources.any(
      leader => leader.leads(name, @sources)
        and routes.best_route(@available(vault), leader.name) is some(led)
        and route == Route { ..led, name }
    )
  }

  claim every leader in @sources {
    if leader.leads(name, @sources)
        and routes.best_route(@available(vault), leader.name) is some(led)
        and led.fidelity is not :original {
      result is some(route) and Int(route.fidelity) <= Int(led.fidelity)
    }
  }

  routes.route_for(@available(vault), @sources, name)
}
