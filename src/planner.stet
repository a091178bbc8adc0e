// Proposes a layout. It's proved to be a sound one, and the replay then says whether it's better.
import parallel
import ./blocks { Block, are_in_order, are_places, has_piece, is_in_block, needs_place }
import ./catalog { Catalog, Layout, PageSize, Part, is_aligned }
import ./chain { Chain }
import ./image { Link, can_hold }
import ./large_objects
import ./ordering
import ./pool { Piece, Placed, Pool, has_place }
import ./replay { Usage, Workload }
import ./splitting { Guess }
import ./survey { Survey }
import ./writers { Teams }

// The choice of fields rests on estimates, so this lays out several and counts their pages.
pub fn plan(contents: Catalog, links: [Link], workload: Workload) -> Layout {
  proved require contents.is_sound() and every link in links {
    if link.target is :inside(spot) { contents.has_object(spot.object) }
  }

  claim can_hold(result, contents, links)

  heap = Survey(contents, workload)
  var trials = parallel.map(choices_to_try(heap, links), separated => {
    layout = cluster(heap, separated)
    (pages_to_minimize(replay.measure(workload, layout, contents.page_size)), layout)
  })

  trials.sort_by(((pages, _)) => pages)
  trials.remove(0).1
}

// Each choice says which parts are fields to separate. If two tie, the earlier one wins.
fn choices_to_try(heap: Survey, links: [Link]) -> List<List<Bool>> {
  proved require heap.contents.is_sound()
  claim not result.is_empty()
  claim every separated in result { splitting.keeps_pinned(separated, heap.contents, links) }

  unpinned = splitting.unpinned_fields(heap.contents, links)

  // Each choice takes as long again to lay out, so those that count padding have to earn it.
  unpadded = splitting.choose(heap, unpinned, :no_padding)
  var guessed: List<List<Bool>> = [unpadded]
  for guess in [Guess.object_padding, :all_padding] {
    separated = splitting.choose(heap, unpinned, guess)
    if looks_clearly_better(heap, guess, separated, guessed) { guessed.push(separated) }
  }

  nothing_separated = List.filled(heap.contents.parts.size, false)
  var choices: List<List<Bool>> = [nothing_separated]

  // `keep_on_written_pages` weighs each large object alone, and a field that it keeps can stop that
  // object from sharing a page with its neighbors. So one choice is also tried without it.
  choices.push_unique(unpadded)
  for separated in guessed {
    choices.push_unique(large_objects.keep_on_written_pages(heap, separated))
  }

  choices
}

// Whether the guess expects this choice to need clearly less memory than each of the others.
fn looks_clearly_better(
  heap: Survey,
  guess: Guess,
  separated: List<Bool>,
  others: [List<Bool>],
) -> Bool {
  if others.has(separated) { return false }
  expected = guess.expected_bytes(heap, separated)
  others.all(other => splitting.is_clear_saving(guess.expected_bytes(heap, other), expected))
}

// The total pages, plus the worst total pages if some bytes are likely.
fn pages_to_minimize(usage: Usage) -> i128 { usage.total() + (usage.worst?.total else 0) }

fn cluster(heap: Survey, separated: [Bool]) -> Layout {
  proved require heap.contents.is_sound()
  claim is_layout_for(result, heap.contents.parts, separated)

  contents = heap.contents
  var (written, clean) = blocks.gather(heap, separated)
  spec gathered = written
  ordering.sort_by_gray_code(edit written)
  prove every block in gathered { written.has(block) }
  prove every block in written { gathered.has(block) }
  prove every id, part in contents.parts {
    part.owner != id or is_in_block(written, id) or has_piece(clean, id)
  }

  var placed = List<Placed>()
  starts = best_chain(written, heap.teams, contents.page_size).starts
  for at, (index, start) in starts {
    invariant are_places(placed, contents.parts, separated) and are_in_order(placed)
    invariant every place in placed {
      every i in at..starts.size { place.end <= starts[i].1 }
    }

    invariant every i in 0..at {
      every member in written[starts[i].0].members { has_place(placed, member.id) }
    }

    add_members(written[index], start, edit placed)
  }

  prove every index, block in written {
    every member in block.members { has_place(placed, member.id) }
  } by {
    prove any entry in starts { entry.0 == index }
  }

  prove every id, part in contents.parts {
    part.owner != id or has_place(placed, id) or has_piece(clean, id)
  }

  fill_around(edit placed, clean)
  layout_of(contents, placed)
}

fn add_members(block: Block, start: Size, edit placed: List<Placed>) {
  claim (old placed).is_prefix_of(placed)
  claim every member in block.members { has_place(placed, member.id) }
  claim every contents: Catalog, separated: List<Bool> {
    if block.is_sound(contents, separated)
        and is_aligned(start, block.align)
        and are_places(old placed, contents.parts, separated)
        and are_in_order(old placed)
        and every place in old placed { place.end <= start } {
      are_places(placed, contents.parts, separated)
        and are_in_order(placed)
        and every place in placed { place.end <= start + block.size }
    }
  }

  for at, member in block.members {
    invariant (old placed).is_prefix_of(placed) and placed.size == old placed.size + at
    invariant every i in 0..at {
      place = placed[old placed.size + i]
      place.id == block.members[i].id
        and place.start == start + block.members[i].start
        and place.end == start + block.members[i].end
    }

    placed.push(Placed { id: member.id, start: start + member.start, end: start + member.end })
  }

  prove every member in block.members {
    every align: PageSize {
      if align <= block.align
          and is_aligned(start, block.align)
          and is_aligned(member.start, align) {
        is_aligned(start + member.start, align)
      }
    }
  }
}

fn best_chain(sorted: [Block], teams: Teams, page_size: PageSize) -> Chain {
  claim if chain.can_skip(sorted, page_size) { chain.are_chained(result.starts, sorted) }
  claim every index in 0..sorted.size {
    any entry in result.starts { entry.0 == index }
  }

  gray = chain.place(sorted, List.filled_by(sorted.size, index => Size(index)), teams, page_size)
  nearest = chain.place(sorted, ordering.nearest_first(sorted, teams, page_size), teams, page_size)
  if nearest.private_pages < gray.private_pages { nearest } else { gray }
}

// Clean pieces cost nothing on a written page, so they go in the gaps first, and then at the end.
fn fill_around(edit placed: List<Placed>, take clean: List<Piece>) {
  proved require are_in_order(placed) and every place in placed { place.start <= place.end }
  claim (old placed).is_prefix_of(placed) and are_apart(placed)
  claim every i in old placed.size..placed.size {
    any piece in old clean { placed[i].suits(piece) }
  }

  claim every piece in old clean { has_place(placed, piece.id) }

  var unplaced = Pool(clean), fillers = List<Placed>(), end = 0
  spec full = unplaced
  for at, piece in placed {
    invariant unplaced.pieces == full.pieces and unplaced.loses_none_of(full, fillers)
    invariant end == if at == 0 { 0 } else { placed[at - 1].end }
    invariant pool.are_packed(fillers, 0, full.pieces, 0, end)

    // Each filler went in a gap, so it's clear of every written piece.
    invariant every filler in fillers {
      every place in placed { filler.end <= place.start or place.end <= filler.start }
    }

    if piece.start > end { unplaced.fill(end, piece.start, edit fillers) }
    end = piece.end
  }

  unplaced.drain(end, edit fillers)
  placed.append(fillers)
}

// A field that has no place of its own stays in its object.
fn layout_of(contents: Catalog, placed: [Placed]) -> Layout {
  proved require contents.is_sound() and are_apart(placed)
  proved require every id, part in contents.parts { part.owner != id or has_place(placed, id) }
  claim every separated: List<Bool> {
    if are_places(placed, contents.parts, separated) {
      is_layout_for(result, contents.parts, separated)
    }
  }

  var own_starts = List<Size?>.filled(contents.parts.size, none), layout = Layout { size: 0 }
  for at, piece in placed {
    invariant every i in 0..at {
      placed[i].end <= layout.size and own_starts.get(placed[i].id) is some(some(_))
    }

    invariant every id, own in own_starts {
      own is none or any place in placed { place.id == id and own == place.start }
    }

    own_starts[piece.id] = piece.start
    layout.size = max(layout.size, piece.end)
  }

  for id, part in contents.parts {
    invariant layout.starts.size == id and every place in placed { place.end <= layout.size }
    invariant every i, start in layout.starts {
      start
        == (own_starts[i] else (layout.start(contents.parts[i].owner) + contents.parts[i].offset))
    }

    start = own_starts[id] else (layout.starts[part.owner] + part.offset)
    layout.starts.push(start)
  }

  prove every id, part in contents.parts {
    if own_starts[id] is none
        and is_aligned(layout.starts[part.owner], contents.parts[part.owner].align) {
      is_aligned(layout.starts[id], part.align)
    }
  } by {
    catalog.aligned_sum(
      layout.starts[part.owner],
      contents.parts[part.owner].align,
      part.offset,
      part.align,
    )
  }

  layout
}

// Everything is aligned and apart, and only the fields that were chosen have left their objects.
spec fn is_layout_for(layout: Layout, parts: [Part], separated: [Bool]) -> Bool {
  layout.fits(parts)
    and layout.aligns(parts)
    and layout.keeps_apart(parts)
    and every id, part in parts {
      needs_place(id, parts, separated) or not layout.stands_alone(id, part)
    }
}

spec fn are_apart(placed: [Placed]) -> Bool {
  every j, later in placed {
    every i in 0..j { placed[i].end <= later.start or later.end <= placed[i].start }
  }
}
