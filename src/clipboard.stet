// The state that all connections share. A change runs on a draft, so if it fails or panics, the
// state stays as it was and the other connections carry on.
import shared_state { SharedState, Table, Visitor }
import ./offers { ClientId, Name, Offer, SelectionId }

pub shared port Shared = SharedState<Clipboard>

// `owner` is none once the application has left.
data Selection { owner: ClientId?, offers: List<Offer> }

pub type Clipboard {
  last_client: ClientId = 0,
  pub readonly current: SelectionId = 0,  // It's 0 until something is copied.
  selections: Table<SelectionId, Selection> = Table(),
}

fn Clipboard.visit_tables(edit self, edit visitor: Visitor) { @selections.visit(edit visitor) }

pub fn new() -> SharedState<Clipboard> { shared_state.new(Clipboard {}, Clipboard.visit_tables) }

pub fn Clipboard.join(edit self) -> ClientId {
  @last_client += 1
  @last_client
}

pub fn Clipboard.leave(edit self, client: ClientId) {
  for id in @selections.keys_where((_, selection) => selection.owner == client) {
    @selections.at_to_edit(id).owner = none
  }
}

// Makes a new selection the current one.
pub fn Clipboard.announce(edit self, owner: ClientId, offers: [Offer]) -> SelectionId {
  @selections.remove(@current)
  @current += 1
  @selections.put(@current, Selection { owner, offers })
  @current
}

// The formats in which the current selection can be pasted.
pub fn Clipboard.formats(self) -> List<Name> {
  selection = @selections.get(@current) else return []
  if selection.owner is none { [] } else { selection.offers.map(offer => offer.name) }
}
