// Follows the writes inside pieces that are larger than a page, where it matters which bytes
// change.
import ./catalog { Catalog, PageSize, PartId, is_aligned }
import ./survey { Survey }
import ./traces { Write }
import ./writers { Teams, Writers }

// Bytes of a block whose pages are all changed by these writers, wherever the block goes.
pub data Span { writers: Writers, start: Size, end: Size }

// Returns the spans of each large piece that's written. No team has two that can share a page.
pub fn of_large_pieces(heap: Survey, separated: [Bool]) -> Map<PartId, List<Span>> {
  contents = heap.contents
  workload = heap.workload
  teams = heap.teams
  is_in_large = List.filled_by(contents.parts.size, id => {
    contents.parts[if separated[id] { id } else { contents.parts[id].owner }].size
      > contents.page_size
  })

  fixes =
    merged(in_large_pieces(workload.fixes, contents, separated, is_in_large), contents.page_size)
  var by_team = Map<Writers, List<Write>>(), fixers = Set<Writers>()
  for i, trace in workload.traces {
    if teams.of_trace[i] == 0 { continue }
    edit writes = by_team.get_or_insert(teams.of_trace[i], [])
    writes.append(in_large_pieces(trace.writes, contents, separated, is_in_large))

    // Many traces may share a team, which needs the fixes only once.
    if trace.fixes_pointers and fixers.add(teams.of_trace[i]) { writes.extend(fixes) }
  }

  if teams.likely != 0 {
    by_team[teams.likely] = in_large_pieces(workload.likely, contents, separated, is_in_large)
  }

  var by_piece = Map<PartId, List<Span>>()
  for (team, writes) in take by_team.into_list() {
    for write in merged(writes, contents.page_size) {
      span = Span { writers: team, start: write.offset, end: write.offset + write.size }
      by_piece.get_or_insert(write.part, []).push(span)
    }
  }

  by_piece
}

// A write to a field that stays in its object becomes a write to the object.
fn in_large_pieces(
  writes: [Write],
  contents: Catalog,
  separated: [Bool],
  is_in_large: [Bool],
) -> List<Write> {
  var found = List<Write>()
  for write in writes {
    if not is_in_large[write.part] { continue }
    part = contents.parts[write.part]
    in_piece = if separated[write.part] {
      write
    } else {
      Write { part: part.owner, offset: part.offset + write.offset, size: write.size }
    }

    // A table's writes often come in order, and then there's little left to sort.
    push_or_join(edit found, in_piece, contents.page_size)
  }

  found
}

fn merged(take writes: List<Write>, page_size: PageSize) -> List<Write> {
  writes.sort_by_int(write => write.offset)
  writes.sort_by_int(write => write.part)
  var joined = List<Write>()
  for write in writes { push_or_join(edit joined, write, page_size) }
  joined
}

// Joins writes that are less than a page apart, since no clean page can fit between them.
fn push_or_join(edit writes: List<Write>, write: Write, page_size: PageSize) {
  if edit writes.last() is some(last)
      and last.part == write.part
      and last.offset <= write.offset < last.offset + last.size + page_size {
    last.size = max(last.size, write.offset + write.size - last.offset)
  } else {
    writes.push(write)
  }
}

// Returns the aligned offset in a page at which a lone piece with these spans has the fewest pages
// copied.
pub fn best_phase(spans: [Span], align: PageSize, teams: Teams, page_size: PageSize) -> Size {
  claim is_aligned(result, align)

  // As the piece slides through a page, a span gains a page when its last byte crosses a boundary,
  // and loses one when its first byte does.
  var changes = List<(Int, Int)>()
  for span in spans {
    per_page = teams.copies(span.writers)
    for (byte, change) in [(span.end - 1, per_page), (Int(span.start), -per_page)] {
      phase = (page_size - byte % page_size).round_up(align)
      if phase < page_size { changes.push((phase, change)) }
    }
  }

  // At each phase the gains come first, so that no partial sum is below the phase's real count.
  changes.sort_by(((phase, change)) => (phase, -change))
  var best = 0, fewest = i128(0), copies = i128(0)
  for (phase, change) in changes {
    copies += change
    if change < 0 and copies < fewest { (best, fewest) = (phase, copies) }
  }

  best
}
