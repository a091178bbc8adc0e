// Weighs a large object's fields a page at a time. `splitting.choose` takes each of them to have a
// clean page to itself, which is right for a few fields, but not for a table.
import ./catalog { PageSize, Part, PartId }
import ./spans { Span }
import ./splitting { Candidate }
import ./survey { Survey }
import ./writers { Teams, Writers }

// Returns the same choice, without the fields that are better off on their object's written pages.
pub fn keep_on_written_pages(heap: Survey, take separated: List<Bool>) -> List<Bool> {
  claim splitting.is_subset(result, old separated)

  contents = heap.contents
  var by_object = Map<PartId, List<Field>>()
  for id, part in contents.parts {
    if separated[id] and contents.parts[part.owner].size > contents.page_size {
      end = part.offset + part.size.round_up(part.align)
      field = Field { id, start: part.offset, end, writers: heap.writers[id] }
      by_object.get_or_insert(part.owner, []).push(field)
    }
  }

  if by_object.is_empty() { return separated }
  bodies = spans.of_large_pieces(heap, separated)
  wholes = spans.of_large_pieces(heap, List.filled(separated.size, false))
  for id, fields in by_object {
    body = bodies.get(id) else []
    kept = worth_keeping(heap, contents.parts[id], body, wholes[id], fields)
    for field in kept { separated[field.id] = false }
  }

  separated
}

// A field that was to be separated. Its bytes count from the start of its object, and include the
// padding that it would need elsewhere, which never reaches another page.
data Field { id: PartId, start: Size, end: Size, writers: Writers }

// Where the object begins in a page isn't settled yet. So this tries the best place for its spans
// without the fields (`body`), and with them (`whole`).
fn worth_keeping(
  heap: Survey,
  object: Part,
  body: [Span],
  whole: [Span],
  fields: [Field],
) -> List<Field> {
  teams = heap.teams
  page_size = heap.contents.page_size
  var first = Pages(object, body, spans.best_phase(body, object.align, teams, page_size), page_size)
  var second =
    Pages(object, body, spans.best_phase(whole, object.align, teams, page_size), page_size)
  bytes_apart = first.private_bytes(teams) + fields.sum(field => field.bytes_apart(teams))

  first.admit(fields, teams)
  second.admit(fields, teams)
  (first_bytes, second_bytes) = (first.bytes_with(fields, teams), second.bytes_with(fields, teams))

  // A field that stays may make the object harder to fit beside others.
  if not splitting.is_clear_saving(bytes_apart, min(first_bytes, second_bytes)) { return [] }
  best = if second_bytes < first_bytes { second } else { first }
  fields.filter(field => best.suits(field, teams))
}

fn Field.bytes_apart(self, teams: Teams) -> i128 {
  Candidate { writers: @writers, room: @end - @start }.bytes_apart(teams)
}

// Who writes each page of an object that begins at this offset in a page.
data Pages { phase: Size, page_size: PageSize, writers: List<Writers> }

fn Pages.new(object: Part, written: [Span], phase: Size, page_size: PageSize) -> Pages {
  count = (phase + object.size).ceil_div(page_size)
  var pages = Pages { phase, page_size, writers: List.filled(count, u64(0)) }
  for span in written {
    for page in pages.page_of(span.start)..=pages.page_of(span.end - 1) {
      pages.writers[page] |= span.writers
    }
  }

  pages
}

fn Pages.page_of(self, offset: Int) -> Int { (@phase + offset) / @page_size }

// Gives each page the writers of the fields that are worth having there. They're in order of
// offset.
fn Pages.admit(edit self, fields: [Field], teams: Teams) {
  var shares = List<(Int, Candidate)>()
  for field in fields {
    for page in @page_of(field.start)..=@page_of(field.end - 1) {
      first = page * @page_size - @phase
      room = min(field.end, first + @page_size) - max(field.start, first)
      shares.push((page, Candidate { writers: field.writers, room }))
    }
  }

  for on_page in shares.chunks_by(((page, _)) => page) {
    page = on_page[0].0
    candidates = on_page.map(((_, share)) => share)
    @writers[page] = splitting.best_writers(@page_size, @writers[page], candidates, teams)
  }
}

// Whether the field adds no copy of the pages that it's on.
fn Pages.suits(self, field: Field, teams: Teams) -> Bool {
  @writers[@page_of(field.start)..=@page_of(field.end - 1)].all(
    others => teams.added_copies(field.writers, others) == 0
  )
}

// The size of the whole fleet's copies of these pages.
fn Pages.private_bytes(self, teams: Teams) -> i128 {
  @writers.sum(writers => i128(@page_size) * teams.copies(writers))
}

// The same, along with the bytes of the fields that have to leave.
fn Pages.bytes_with(self, fields: [Field], teams: Teams) -> i128 {
  @private_bytes(teams)
    + fields.sum(field => if @suits(field, teams) { 0 } else { field.bytes_apart(teams) })
}
