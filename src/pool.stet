// Packs pieces together with little padding, where it doesn't matter which goes where.
import ./catalog { PageSize, PartId, is_aligned }

// An object or a separated field, which needs a place.
pub data Piece { id: PartId, size: Size, align: PageSize }

pub data Placed { id: PartId, start: Size, end: Size }

// The pieces from `next` up to `end` are left, and all have this alignment and size.
data Shelf { align: PageSize, size: Size, next: Size, end: Size }

// Both lists are in order of alignment, and then of size.
pub type Pool { pub readonly pieces: List<Piece>, shelves: List<Shelf> }
  claim are_shelves_of(@shelves, @pieces)

// No shelf is empty, and each says what its pieces are like.
spec fn are_shelves_of(shelves: [Shelf], pieces: [Piece]) -> Bool {
  every shelf in shelves {
    shelf.next < shelf.end <= pieces.size and every i in shelf.next..shelf.end {
      pieces[i].align == shelf.align and pieces[i].size == shelf.size
    }
  }
}

spec fn is_shelved(shelves: [Shelf], index: Int) -> Bool {
  any shelf in shelves { shelf.next <= index < shelf.end }
}

pub spec fn Pool.still_has(self, index: Int) -> Bool { is_shelved(@shelves, index) }

// Each piece that an earlier pool had is still in this one, or else has a place.
pub spec fn Pool.loses_none_of(self, earlier: Pool, placed: [Placed]) -> Bool {
  every i, piece in @pieces {
    not earlier.still_has(i) or @still_has(i) or has_place(placed, piece.id)
  }
}

pub spec fn has_place(placed: [Placed], id: Int) -> Bool {
  any place in placed { place.id == id }
}

pub spec fn Placed.suits(self, piece: Piece) -> Bool {
  @id == piece.id and @end == @start + piece.size and is_aligned(@start, piece.align)
}

// The places from `first` on suit some of the pieces, and follow each other between `from` and
// `to`.
pub spec fn are_packed(placed: [Placed], first: Int, pieces: [Piece], from: Int, to: Int) -> Bool {
  every j, place in placed {
    if j >= first {
      from <= place.start <= place.end <= to
        and (any piece in pieces { place.suits(piece) })
        and every i, earlier in placed { not first <= i < j or earlier.end <= place.start }
    }
  }
}

pub fn Pool.new(take pieces: List<Piece>) -> Pool {
  claim every piece: Piece { result.pieces.has(piece) == (old pieces).has(piece) }
  claim every i in 0..result.pieces.size { result.still_has(i) }

  pieces.sort_by_int(piece => (u64(piece.align).trailing_zeros() << 57) + piece.size)
  var shelves = List<Shelf>()
  for i, piece in pieces {
    invariant are_shelves_of(shelves, pieces)
    invariant shelves.is_empty() or shelves[shelves.size - 1].end == i

    if edit shelves.last() is some(shelf)
        and shelf.align == piece.align
        and shelf.size == piece.size {
      shelf.end = i + 1
    } else {
      shelves.push(Shelf { align: piece.align, size: piece.size, next: i, end: i + 1 })
    }
  }

  Pool { pieces, shelves }
}

// The strictest alignment of its pieces.
pub fn Pool.align(self) -> PageSize {
  claim every piece in @pieces { piece.align <= result }
  claim result == 1 or any piece in @pieces { piece.align == result }

  @pieces.max_by(piece => piece.align)?.align else 1
}

// Places every piece that's left, at `from` or later.
pub fn Pool.drain(edit self, from: Size, edit placed: List<Placed>) {
  claim @pieces == old @pieces and (old placed).is_prefix_of(placed)
  claim are_packed(placed, old placed.size, @pieces, from, Size.largest())
  claim every i, piece in @pieces { not (old self).still_has(i) or has_place(placed, piece.id) }

  var at = from
  while not @shelves.is_empty() {
    invariant @pieces == old @pieces and (old placed).is_prefix_of(placed)
    invariant from <= at and are_packed(placed, old placed.size, @pieces, from, at)

    at = @place_from(@shelves.size - 1, at, edit placed)
  }
}

// Places what fits between `from` and `to`, and adds it to `placed` in order of position.
pub fn Pool.fill(edit self, from: Size, to: Size, edit placed: List<Placed>) {
  claim @pieces == old @pieces and (old placed).is_prefix_of(placed)
  claim are_packed(placed, old placed.size, @pieces, from, to)
  claim @loses_none_of(old self, placed)

  var at = from
  while @find_fitting(at, to) is some(index) {
    invariant from <= at and are_packed(placed, old placed.size, @pieces, from, min(at, to))

    at = @place_from(index, at, edit placed)
  }
}

// Of the shelves whose pieces fit, finds the largest of those with the strictest alignment.
fn Pool.find_fitting(self, from: Size, to: Size) -> Size? {
  claim if result is some(index) {
    index < @shelves.size and from.round_up(@shelves[index].align) + @shelves[index].size <= to
  }

  var untried = @shelves.size
  while untried > 0 {
    align = @shelves[untried - 1].align
    room = to - from.round_up(align)
    if @shelves[untried - 1].size > room {
      untried =
        @shelves[..untried].partition_point(shelf => shelf.align < align or shelf.size <= room)
    }

    if untried > 0 and @shelves[untried - 1].align == align { return untried - 1 }
  }

  none
}

// Places a shelf's next piece, and what fits in the padding before it. Returns where it ends.
fn Pool.place_from(edit self, index: Size, from: Size, edit placed: List<Placed>) -> Size {
  require index < @shelves.size
  claim result == from.round_up(old @shelves[index].align) + old @shelves[index].size
  claim @pieces == old @pieces and (old placed).is_prefix_of(placed)
  claim are_packed(placed, old placed.size, @pieces, from, result)
  claim @loses_none_of(old self, placed)

  edit shelf = @shelves[index]
  piece = @pieces[shelf.next]
  shelf.next += 1
  if shelf.next == shelf.end { @shelves.remove(index) }

  // Only pieces with a looser alignment fit in the padding, which limits the recursion.
  start = from.round_up(piece.align)
  if start > from { @fill(from, start, edit placed) }
  placed.push(Placed { id: piece.id, start, end: start + piece.size })
  start + piece.size
}
