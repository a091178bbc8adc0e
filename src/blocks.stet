// Gathers small pieces that have the same writers into blocks. A large piece is a block by itself.
import ./catalog { Catalog, PageSize }
import ./pool { Piece, Placed, Pool }
import ./replay { Workload }
import ./spans { Span }
import ./splitting
import ./writers { Teams, Writers }

// Pieces that are placed as one. The positions in its members and spans count from its start.
pub data Block {
  writers: Writers,
  size: Size,
  align: PageSize,
  phase: Size = 0,  // Where in a page it would best begin, if it had no neighbors.
  members: List<Placed>,
  spans: List<Span>,
}

// Returns the blocks, and the pieces that nobody writes.
pub fn gather(
  contents: Catalog,
  workload: Workload,
  teams: Teams,
  writers_of_parts: [Writers],
  separated: [Bool],
) -> (List<Block>, List<Piece>) {
  large = spans.of_large_pieces(contents, workload, teams, separated)
  var blocks = List<Block>(), groups = Map<Writers, List<Piece>>(), clean = List<Piece>()
  for id, part in contents.parts {
    if part.owner != id and not separated[id] { continue }

    writers = if separated[id] {
      writers_of_parts[id]
    } else {
      splitting.writers_of_body(contents, id, writers_of_parts, separated)
    }

    piece = Piece { id, size: part.size, align: part.align }
    if writers == 0 {
      clean.push(piece)
    } else if part.size > contents.page_size {
      blocks.push(Block {
        writers,
        size: part.size,
        align: part.align,
        phase: spans.best_phase(large[id], part.align, teams, contents.page_size),
        members: [Placed { id, start: 0, end: part.size }],
        spans: large[id],
      })
    } else {
      groups.get_or_insert(writers, []).push(piece)
    }
  }

  for (writers, pieces) in take groups.into_list() { blocks.push(packed(writers, pieces)) }
  (blocks, clean)
}

fn packed(writers: Writers, take pieces: List<Piece>) -> Block {
  var unplaced = Pool(pieces), members = List<Placed>()
  align = unplaced.align()
  unplaced.drain(0, edit members)
  size = members[members.size - 1].end
  Block { writers, size, align, members, spans: [Span { writers, start: 0, end: size }] }
}
