// Gathers small pieces that have the same writers into blocks. A large piece is a block by itself.
import ./catalog { Catalog, PageSize, Part, is_aligned }
import ./pool { Piece, Placed, Pool, has_place }
import ./spans { Span }
import ./survey { Survey }
import ./writers { Writers }

// Pieces that are placed as one. The positions in its members and spans count from its start.
pub data Block {
  writers: Writers,
  size: Size,
  align: PageSize,
  phase: Size = 0,  // Where in a page it would best begin, if it had no neighbors.
  members: List<Placed>,
  spans: List<Span>,
}

// Returns the blocks, and the pieces that nobody writes.
pub fn gather(heap: Survey, separated: [Bool]) -> (List<Block>, List<Piece>) {
  proved require heap.contents.is_sound()
  claim every block in result.0 { block.is_sound(heap.contents, separated) }
  claim are_pieces(result.1, heap.contents.parts, separated)

  // No object is left out.
  claim every id, part in heap.contents.parts {
    part.owner != id or is_in_block(result.0, id) or has_piece(result.1, id)
  }

  contents = heap.contents
  large = spans.of_large_pieces(heap, separated)
  var blocks = List<Block>(), groups = Map<Writers, List<Piece>>(), clean = List<Piece>()
  for id, part in contents.parts {
    invariant every block in blocks { block.is_sound(contents, separated) }
    invariant every _, pieces in groups { are_pieces(pieces, contents.parts, separated) }
    invariant every done in 0..id {
      contents.parts[done].owner != done
        or is_in_block(blocks, done)
        or has_piece(clean, done)
        or any _, pieces in groups { has_piece(pieces, done) }
    }

    if part.owner != id and not separated[id] { continue }

    writers = if separated[id] { heap.writers[id] } else { heap.writers_of_body(id, separated) }
    piece = Piece { id, size: part.size, align: part.align }
    if writers == 0 {
      clean.push(piece)
    } else if part.size > contents.page_size {
      blocks.push(Block {
        writers,
        size: part.size,
        align: part.align,
        phase: spans.best_phase(large[id], part.align, heap.teams, contents.page_size),
        members: [Placed { id, start: 0, end: part.size }],
        spans: large[id],
      })
    } else {
      groups.get_or_insert(writers, []).push(piece)
    }
  }

  by_writers = groups.into_list()
  spec all = by_writers
  for at, (writers, pieces) in take by_writers {
    invariant every id, part in contents.parts {
      part.owner != id
        or is_in_block(blocks, id)
        or has_piece(clean, id)
        or any i in at..all.size { has_piece(all[i].1, id) }
    }

    blocks.push(packed(writers, pieces))
  }

  (blocks, clean)
}

fn packed(writers: Writers, take pieces: List<Piece>) -> Block {
  claim every contents: Catalog, separated: List<Bool> {
    if contents.is_sound() and are_pieces(old pieces, contents.parts, separated) {
      result.is_sound(contents, separated)
    }
  }

  claim every piece in old pieces { has_place(result.members, piece.id) }

  var unplaced = Pool(pieces), members = List<Placed>()
  align = unplaced.align()
  unplaced.drain(0, edit members)
  size = members[members.size - 1].end
  Block { writers, size, align, members, spans: [Span { writers, start: 0, end: size }] }
}

// The rest of this file defines the terms that claims use.

// Wherever the block starts, if that's aligned, its members are aligned, apart and inside it.
pub spec fn Block.is_sound(self, contents: Catalog, separated: [Bool]) -> Bool {
  @align <= contents.page_size
    and is_aligned(@phase, @align)
    and are_places(@members, contents.parts, separated)
    and are_in_order(@members)
    and every member in @members {
      member.end <= @size and contents.parts[member.id].align <= @align
    }
}

// Whether this is an object, or a field that's to be separated.
pub spec fn needs_place(id: Int, parts: [Part], separated: [Bool]) -> Bool {
  0 <= id < parts.size and (parts[id].owner == id or separated.get(id) == true)
}

pub spec fn are_pieces(pieces: [Piece], parts: [Part], separated: [Bool]) -> Bool {
  every piece in pieces {
    needs_place(piece.id, parts, separated)
      and piece.size == parts[piece.id].size
      and piece.align == parts[piece.id].align
  }
}

pub spec fn are_places(placed: [Placed], parts: [Part], separated: [Bool]) -> Bool {
  every place in placed {
    needs_place(place.id, parts, separated)
      and place.end == place.start + parts[place.id].size
      and is_aligned(place.start, parts[place.id].align)
  }
}

pub spec fn are_in_order(placed: [Placed]) -> Bool {
  every j, later in placed {
    every i in 0..j { placed[i].end <= later.start }
  }
}

pub spec fn has_piece(pieces: [Piece], id: Int) -> Bool {
  any piece in pieces { piece.id == id }
}

pub spec fn is_in_block(blocks: [Block], id: Int) -> Bool {
  any block in blocks { has_place(block.members, id) }
}
