// Gathers the pieces that have the same writers into blocks.
import ./catalog { Catalog, PageSize }
import ./pool { Piece, Placed, Pool }
import ./splitting
import ./writers { Writers }

// Pieces that are placed as one. Its members' positions count from its start.
pub data Block { writers: Writers, size: Size, align: PageSize, members: List<Placed> }

// Returns the blocks, and the pieces that nobody writes.
pub fn gather(
  contents: Catalog,
  writers_of_parts: [Writers],
  separated: [Bool],
) -> (List<Block>, List<Piece>) {
  var groups = Map<Writers, List<Piece>>(), clean = List<Piece>()
  for id, part in contents.parts {
    if part.owner != id and not separated[id] { continue }

    writers = if separated[id] {
      writers_of_parts[id]
    } else {
      splitting.writers_of_body(contents, id, writers_of_parts, separated)
    }

    piece = Piece { id, size: part.size, align: part.align }
    if writers == 0 { clean.push(piece) } else { groups.get_or_insert(writers, []).push(piece) }
  }

  var blocks = List<Block>()
  for (writers, pieces) in take groups.into_list() { blocks.push(packed(writers, pieces)) }
  (blocks, clean)
}

fn packed(writers: Writers, take pieces: List<Piece>) -> Block {
  var unplaced = Pool(pieces), members = List<Placed>()
  align = unplaced.align()
  unplaced.drain(0, edit members)
  Block { writers, size: members[members.size - 1].end, align, members }
}
