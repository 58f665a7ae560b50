// Holds the groups that have been saved, or are being saved, within a limit on their size.
import crc
import shared_state { Table, Visitor }
import ./fetching { Piece }
import ./offers { Offer, SelectionId }
import ./tally { Tally }

// One group of one selection. All of its size is set aside before its first piece arrives.
pub type SavedCopy {
  pub readonly selection: SelectionId,
  pub readonly offer: Offer,
  pieces: Table<Size, Piece> = Table(),  // by offset
  tally: Tally = Tally.new(),            // of the pieces
  is_sealed: Bool = false,
}
  claim @tally.size <= @offer.size
  claim if @is_sealed {
    @tally.bytes.size == @offer.size and crc.crc32_of(0, @tally.bytes) == @offer.checksum
  }
  // The pieces are the tallied bytes, with no gap and no overlap.
  claim @tally.size == 0 or @pieces.has(0)
  claim every offset: Size {
    if @pieces.get(offset) is some(piece) {
      piece.value.size > 0
        and appears_at(@tally.bytes, piece.value, offset)
        and (offset + piece.value.size == @tally.size or @pieces.has(offset + piece.value.size))
    }
  }
  claim every offset: Size {
    every later: Size {
      if @pieces.get(offset) is some(piece) and @pieces.has(later) and offset < later {
        offset + piece.value.size <= later
      }
    }
  }

fn SavedCopy.is_of(self, selection: SelectionId, offer: Offer) -> Bool {
  @selection == selection and @offer == offer
}

fn SavedCopy.append(edit self, piece: Piece) {
  require not @is_sealed, 0 < piece.value.size <= @offer.size - @tally.size
  claim @tally.bytes == old @tally.bytes + piece.value

  @pieces.put(@tally.size, piece)
  @tally.add(piece.value)
}

fn SavedCopy.seal(edit self) -> Bool {
  claim result == @tally.matches(@offer)

  @is_sealed = @tally.matches(@offer)
  @is_sealed
}

pub type Vault { pub readonly limit: Size, copies: List<SavedCopy> = [] }
  // Neither what's set aside nor what's held is ever over the limit.
  claim @copies.sum(each => each.offer.size) <= @limit
  claim @copies.sum(each => each.tally.size) <= @limit

pub fn Vault.new(limit: Size) -> Vault { Vault { limit } }

pub fn Vault.visit_tables(edit self, edit visitor: Visitor) {
  for edit each in @copies { each.pieces.visit(edit visitor) }
}

pub fn Vault.room(self) -> Size { @limit - @copies.sum(each => each.offer.size) }

// Each copy that was whole still is.
pub spec fn Vault.keeps_all_of(self, before: Vault) -> Bool {
  every selection: SelectionId {
    every offer: Offer {
      if before.has_whole(selection, offer) { @has_whole(selection, offer) }
    }
  }
}

// Starts a copy. Until there's room for it, it drops the selection's `spare` copies in that order,
// and then the copies of other selections. Those go largest first, so that none goes needlessly.
pub fn Vault.start(edit self, selection: SelectionId, offer: Offer, spare: [Offer] = []) {
  claim if offer.size <= (old self).room() { @keeps_all_of(old self) }

  // The selection loses only spare copies, and another selection only ones that no longer fit.
  claim every id: SelectionId {
    every lost: Offer {
      if (old self).has_whole(id, lost) and not @has_whole(id, lost) {
        if id == selection { spare.has(lost) } else { lost.size > @room() }
      }
    }
  }

  for unwanted in spare {
    invariant if offer.size <= (old self).room() { identical(@copies, old @copies) }
    invariant every id: SelectionId {
      every lost: Offer {
        if (old self).has_whole(id, lost) and not @has_whole(id, lost) {
          id == selection and spare.has(lost)
        }
      }
    }

    if offer.size > @room() { @copies.retain(each => not each.is_of(selection, unwanted)) }
  }

  while offer.size > @room() {
    invariant if offer.size <= (old self).room() { identical(@copies, old @copies) }
    invariant every id: SelectionId {
      every lost: Offer {
        if (old self).has_whole(id, lost) and not @has_whole(id, lost) {
          if id == selection {
            spare.has(lost)
          } else {
            lost.size + offer.size > @room() and every each in @copies {
              each.selection == selection or each.offer.size <= lost.size
            }
          }
        }
      }
    }

    _ = @copies.remove(@largest_of_others(selection))
  }

  @copies.push(SavedCopy { selection, offer })
}

// Of copies that are the same size, this finds the oldest.
fn Vault.largest_of_others(self, selection: SelectionId) -> Size {
  index = @copies.find_min_by(each => (each.selection == selection, -each.offer.size))
  if index is some(found) and @copies[found].selection != selection { return found }
  panic("a plan fits the limit")
}

// Adds the next piece to a copy that has been started.
pub fn Vault.append(edit self, selection: SelectionId, offer: Offer, piece: Piece) {
  index = @copies.find_where(each => each.is_of(selection, offer)) else panic("it wasn't started")
  @copies[index].append(piece)
}

// Makes a copy readable, and returns true, if it's there and is all that was announced.
pub fn Vault.seal(edit self, selection: SelectionId, offer: Offer) -> Bool {
  claim if result { @has_whole(selection, offer) }

  index = @copies.find_where(each => each.is_of(selection, offer)) else return false
  @copies[index].seal()
}

// The bytes of a whole copy.
pub spec fn Vault.contents(self, selection: SelectionId, offer: Offer) -> [u8] {
  found =
    @copies.first_where(each => each.is_of(selection, offer) and each.is_sealed) else return []
  found.tally.bytes
}

pub fn Vault.has_whole(self, selection: SelectionId, offer: Offer) -> Bool {
  claim if result {
    @copies.any(
      each => each.selection == selection
        and each.offer == offer
        and each.tally.bytes.size == offer.size
        and crc.crc32_of(0, each.tally.bytes) == offer.checksum
    )
  }

  spec contents = @contents(selection, offer)
  claim if result {
    contents.size == offer.size and crc.crc32_of(0, contents) == offer.checksum
  }

  @copies.any(each => each.is_of(selection, offer) and each.is_sealed)
}

// Returns none unless the copy is whole. A piece has to start at the offset.
pub fn Vault.piece(self, selection: SelectionId, offer: Offer, offset: Size) -> Piece? {
  claim (result is not none) == @has_whole(selection, offer)
  claim if result is some(piece) {
    piece.value.size > 0 and appears_at(@contents(selection, offer), piece.value, offset)
  }

  found = try @copies.first_where(each => each.is_of(selection, offer) and each.is_sealed)
  found.pieces.get(offset) else panic("a reader moves by whole pieces, and stops at the end")
}

// Drops the selection's copies, apart from those of these groups.
pub fn Vault.keep_only(edit self, selection: SelectionId, groups: [Offer]) {
  claim every id: SelectionId {
    every offer: Offer {
      @has_whole(id, offer)
        == ((old self).has_whole(id, offer) and (id != selection or groups.has(offer)))
    }
  }

  @copies.retain(each => each.selection != selection or groups.has(each.offer))
}

pub fn Vault.drop_unfinished(edit self, selection: SelectionId) {
  claim @keeps_all_of(old self)

  @copies.retain(each => each.selection != selection or each.is_sealed)
}
