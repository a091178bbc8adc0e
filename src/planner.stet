// Proposes a layout. Nothing here is trusted, since the proposal is replayed and checked.
import parallel
import ./blocks { Block }
import ./catalog { Catalog, Layout, PageSize }
import ./chain { Chain }
import ./image { Link }
import ./ordering
import ./pool { Piece, Placed, Pool }
import ./replay { Workload }
import ./splitting
import ./writers { Teams, Writers }

// The choice of fields rests on estimates, so this also tries leaving them all in their objects.
pub fn plan(contents: Catalog, links: [Link], workload: Workload) -> Layout {
  teams = Teams(workload)
  writers_of_parts = teams.writers_of_parts(workload, contents.parts.size)
  var choices: List<List<Bool>> = [List.filled(contents.parts.size, false)]
  choices.push_unique(splitting.choose(contents, links, teams, writers_of_parts))

  var trials = parallel.map(choices, separated => {
    layout = cluster(contents, workload, teams, writers_of_parts, separated)
    (replay.measure(workload, layout, contents.page_size).total(), layout)
  })

  trials.sort_by(((total, _)) => total)
  trials.remove(0).1
}

fn cluster(
  contents: Catalog,
  workload: Workload,
  teams: Teams,
  writers_of_parts: [Writers],
  separated: [Bool],
) -> Layout {
  var (written, clean) = blocks.gather(contents, workload, teams, writers_of_parts, separated)
  ordering.sort_by_gray_code(edit written)
  var placed = List<Placed>()
  for (index, start) in best_chain(written, teams, contents.page_size).starts {
    for member in written[index].members {
      placed.push(Placed { id: member.id, start: start + member.start, end: start + member.end })
    }
  }

  fill_around(edit placed, clean)
  layout_of(contents, placed)
}

fn best_chain(sorted: [Block], teams: Teams, page_size: PageSize) -> Chain {
  gray = chain.place(sorted, List.filled_by(sorted.size, index => Size(index)), teams, page_size)
  nearest = chain.place(sorted, ordering.nearest_first(sorted, teams, page_size), teams, page_size)
  if nearest.private_pages < gray.private_pages { nearest } else { gray }
}

// Clean pieces cost nothing on a written page, so they go in the gaps first, and then at the end.
fn fill_around(edit placed: List<Placed>, take clean: List<Piece>) {
  var unplaced = Pool(clean), fillers = List<Placed>(), end = 0
  for piece in placed {
    if piece.start > end { unplaced.fill(end, piece.start, edit fillers) }
    end = piece.end
  }

  unplaced.drain(end, edit fillers)
  placed.append(fillers)
}

// A field that has no place of its own stays in its object.
fn layout_of(contents: Catalog, placed: [Placed]) -> Layout {
  var own_starts = List<Size?>.filled(contents.parts.size, none), layout = Layout { size: 0 }
  for piece in placed {
    own_starts[piece.id] = piece.start
    layout.size = max(layout.size, piece.end)
  }

  for id, part in contents.parts {
    start = own_starts[id] else (layout.starts[part.owner] + part.offset)
    layout.starts.push(start)
  }

  layout
}
