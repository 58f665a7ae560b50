// Saves the current selection's groups, one at a time, as its owner quits. The owner is the reader
// of each.
part of clipboard

pub type RescueStep = save(Offer, texts: List<Source>) | done(saved: List<Source>)

// Starts on the next group. It plans afresh each time, since the last one may have failed or
// turned out unfaithful. Neither is ever undone, so the plans come to an end.
pub fn Clipboard.continue_rescue(edit self, owner: ClientId) -> RescueStep {
  claim @current == old @current
  claim every other: ClientId {
    other == owner or @readers.get(other) == (old @readers).get(other)
  }

  // SAVED only names whole copies.
  claim if result is :done(saved) {
    every source in saved { @vault.has_whole(@current, source.offer) }
  }

  // It names all of a group or none.
  claim if result is :done(saved) and @selections.get(@current) is some(selection) {
    every source in selection.sources {
      if saved.any(other => other.offer == source.offer) { saved.has(source) }
    }
  }

  // No copy is dropped, unless there's no room for the group that's being started.
  claim if result is not :save(next, _) or next.size <= (old @vault).room() {
    @vault.keeps_all_of(old @vault)
  }

  if not @owns_current(owner) { return :done([]) }
  selection = @selections.at(@current)
  whole = selection.groups().filter(offer => @vault.has_whole(@current, offer))
  chosen = plan.choose(selection.sources, selection.given_up, whole, @vault.limit)
  next = chosen.first_where(offer => not whole.has(offer))
    else return :done(selection.sources.filter(source => @vault.has_whole(@current, source.offer)))

  // A copy that the plan leaves out stays until its room is needed, in case the owner disconnects.
  // The largest goes first, and of two that are the same size, the later.
  spare = whole.filter(offer => not chosen.has(offer)).sorted_by(offer => offer.size).reversed()
  @vault.start(@current, next, spare)
  @readers.put(owner, Reader { selection: @current, offer: next, purpose: :rescue })
  :save(next, selection.sources.filter(source => source.is_text()))
}

fn Clipboard.owns_current(self, client: ClientId) -> Bool {
  @selections.get(@current)?.owner == client
}

// Like `next_piece`, but it also saves the piece.
pub fn Clipboard.save_piece(edit self, edit tx: Tx, owner: ClientId, now: MonotonicTime) -> Progress
    fails Failure {
  claim every other: ClientId {
    other == owner or @readers.get(other) == (old @readers).get(other)
  }

  if not @owns_current(owner) { fail Failure.canceled }
  progress = @next_piece(edit tx, owner, now)
  if progress is :ready(piece) { @vault.append(@current, @readers.at(owner).offer, piece) }
  progress
}

// Ends the saving of a group, whether or not it all arrived.
pub fn Clipboard.stop_saving(edit self, edit tx: Tx, owner: ClientId, unfaithful: [Name]) {
  Reader { selection: id, offer, .. } = copy @readers.at(owner)
  edit selection = @selections.at_to_edit(id)
  if @vault.seal(id, offer) {
    for edit source in selection.sources {
      if source.offer == offer { source.is_faithful = not unfaithful.has(source.name) }
    }
  } else {
    selection.given_up.push(offer)
    @vault.drop_unfinished(id)
  }

  @stop_reading(edit tx, owner)

  // Any that are waiting for this group's pieces can now use the copy.
  for reader in @readers_of(owner) { @wake(edit tx, reader) }
}

// Lets the owner go, unless a paste still needs something that only the owner has.
pub fn Clipboard.leave_if_unneeded(edit self, edit tx: Tx, owner: ClientId) -> Bool {
  for client in @readers_of(owner) {
    reader = @readers.at(client)
    if not @vault.has_whole(reader.selection, reader.offer) { return false }
  }

  @leave(edit tx, owner)
  true
}
