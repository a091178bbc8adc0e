// Packs pieces together with little padding, where it doesn't matter which goes where.
import ./catalog { PageSize, PartId }

// An object or a separated field, which needs a place.
pub data Piece { id: PartId, size: Size, align: PageSize }

pub data Placed { id: PartId, start: Size, end: Size }

// The pieces from `next` up to `end` are left, and all have this alignment and size.
data Shelf { align: PageSize, size: Size, next: Size, end: Size }

// Both lists are in order of alignment, and then of size. No shelf is empty.
pub type Pool { pieces: List<Piece>, shelves: List<Shelf> }

pub fn Pool.new(take pieces: List<Piece>) -> Pool {
  pieces.sort_by_int(piece => (u64(piece.align).trailing_zeros() << 57) + piece.size)
  var shelves = List<Shelf>()
  for i, piece in pieces {
    if edit shelves.last() is some(shelf)
        and shelf.align == piece.align
        and shelf.size == piece.size {
      shelf.end = i + 1
    } else {
      shelves.push(Shelf { align: piece.align, size: piece.size, next: i, end: i + 1 })
    }
  }

  Pool { pieces, shelves }
}

// The strictest alignment of the pieces that are left.
pub fn Pool.align(self) -> PageSize { @shelves.last()?.align else 1 }

// Places every piece that's left, at `from` or later.
pub fn Pool.drain(edit self, from: Size, edit placed: List<Placed>) {
  @fill(from, Size.largest(), edit placed)
}

// Places what fits between `from` and `to`, and adds it to `placed` in order of position.
pub fn Pool.fill(edit self, from: Size, to: Size, edit placed: List<Placed>) {
  var at = from
  while @take_fitting(at, to) is some(piece) {
    // Only pieces with a looser alignment fit in the padding, which limits the recursion.
    start = at.round_up(piece.align)
    if start > at { @fill(at, start, edit placed) }
    at = start + piece.size
    placed.push(Placed { id: piece.id, start, end: at })
  }
}

// Of the pieces that fit, takes the largest of those with the strictest alignment.
fn Pool.take_fitting(edit self, from: Size, to: Size) -> Piece? {
  var untried = @shelves.size
  while untried > 0 {
    align = @shelves[untried - 1].align
    room = to - from.round_up(align)
    if @shelves[untried - 1].size > room {
      untried =
        @shelves[..untried].partition_point(shelf => shelf.align < align or shelf.size <= room)
    }

    if untried > 0 and @shelves[untried - 1].align == align { return @take_from(untried - 1) }
  }

  none
}

fn Pool.take_from(edit self, index: Size) -> Piece {
  edit shelf = @shelves[index]
  piece = @pieces[shelf.next]
  shelf.next += 1
  if shelf.next == shelf.end { @shelves.remove(index) }
  piece
}
