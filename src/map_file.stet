// Reads and writes an image's map. README.md gives the format.
part proofs/map_file

import ./catalog { Catalog, Layout, Line, PageSize, Part, PartId, Pointer, Role, pointer_size }
import ./words { Mistake, Words, is_plain, is_word, number_in, words_of }

pub fn parse(text: [u8], image_size: Size) -> (Catalog, Layout) {
  claim if succeeds {
    is_mapped(result.0, result.1) and result.1.size == image_size
  }

  // A map that `format` wrote is accepted, and gives back just what it was written from.
  claim every whole: Catalog, places: Layout {
    if is_map(text, whole, places) and places.size == image_size {
      succeeds and result.0 == whole and result.1 == places
    }
  }

  var found: Catalog? = none, layout = Layout { size: image_size }
  for index, line in text.split('\n') {
    invariant every whole: Catalog, places: Layout {
      if is_map(text, whole, places) and places.size == image_size {
        is_reading(_rest.remaining(), found, layout, whole, places)
      }
    }

    read_line(index, line, edit found, edit layout)
  }

  prove every whole: Catalog, places: Layout {
    if is_reading([], found, layout, whole, places) {
      found is some(contents) and contents == whole and layout == places
    }
  } by {
    has_read_all(found, layout, whole, places)
  }

  (found else fail no_header(), layout)
}

// Whether this is the text that lists the catalog, with this layout.
pub spec fn is_map(text: [u8], contents: Catalog, layout: Layout) -> Bool {
  is_mapped(contents, layout) and text == map_of(contents, layout)
}

fn read_line(index: Size, text: [u8], edit found: Catalog?, edit layout: Layout) {
  proved require is_sound_so_far(found, layout) and not text.has('\n')
  claim if succeeds { is_sound_so_far(found, layout) }
  claim layout.size == old layout.size
  claim every lines: Lines, whole: Catalog, places: Layout {
    if is_reading(lines.left, old found, old layout, whole, places)
        and lines.left.size > 0
        and lines.left[0] == text {
      succeeds and is_reading(lines.left[1..], found, layout, whole, places)
    }
  } by {
    reads_header(whole, places)
    if old found is some(contents) and has_read(contents, old layout, whole, places) {
      reads_line(whole, places, progress_of(contents))
    }
  }

  words.read_line(index, text, (keyword, edit line) => {
    if edit found is some(contents) {
      read_entry(keyword, edit line, edit contents, edit layout)
    } else if keyword == "image" {
      found = read_header(edit line)
    } else {
      fail no_header()
    }
  })
}

// What's true of every map that's accepted.
pub spec fn is_mapped(contents: Catalog, layout: Layout) -> Bool {
  contents.is_sound() and layout.fits(contents.parts) and layout.aligns(contents.parts)
}

fn read_entry(keyword: Str, edit line: Words, edit contents: Catalog, edit layout: Layout) {
  proved require is_mapped(contents, layout)
  claim if succeeds { is_mapped(contents, layout) }
  claim layout.size == old layout.size
  claim every whole: Catalog, places: Layout {
    said = next_words(whole, places, progress_of(old contents))
    if has_read(old contents, old layout, whole, places)
        and said.size > 0
        and keyword == said[0]
        and (old line).remaining() == said[1..] {
      succeeds and has_advanced(line, old contents, contents, layout, whole, places)
    }
  }

  match keyword {
    "object" => read_object(edit line, edit contents, edit layout)
    "pointer" => read_pointer(edit line, edit contents)
    "movable" => read_movable(edit line, edit contents, edit layout)
    "likely" => read_likely(edit line, edit contents)
    else => fail Mistake {
      message: "expected object, pointer, movable or likely, but found \"{keyword}\"",
    }
  }
}

fn no_header() -> Mistake {
  Mistake { message: "a map begins with \"image base ADDRESS page SIZE\"" }
}

fn read_header(edit line: Words) -> Catalog {
  claim if succeeds { result.is_sound() and progress_of(result) == Progress {} }

  claim every whole: Catalog {
    if whole.is_sound() and (old line).remaining() == header_words(whole)[1..] {
      succeeds
        and result.base == whole.base
        and result.page_size == whole.page_size
        and line.remaining().is_empty()
    }
  }

  base = line.labeled("base")
  page = line.labeled("page")
  if not page.is_power_of_two() or page > 1 << 30 {
    fail Mistake { message: "the page size has to be a power of two, up to 2^30" }
  }

  // At address 0, a pointer to the first object would look like null.
  if base == 0 or base % page != 0 {
    fail Mistake { message: "the base has to be a multiple of the page size, and can't be 0" }
  }

  Catalog { base, page_size: page }
}

fn read_object(edit line: Words, edit contents: Catalog, edit layout: Layout) {
  proved require is_mapped(contents, layout)
  claim if succeeds { is_mapped(contents, layout) }
  claim layout.size == old layout.size
  claim every whole: Catalog, places: Layout {
    if is_due(:object, old line, old contents, old layout, whole, places) {
      succeeds and has_advanced(line, old contents, contents, layout, whole, places)
    }
  } by {
    if is_due(:object, old line, old contents, old layout, whole, places) {
      object_is_accepted(old line, old contents, old layout, whole, places)
      stays_in_reach(whole, progress_of(old contents))
    }
  }

  name = line.name()
  start = line.labeled("at")
  size = read_size(edit line)

  // A worker may map the image at any page, so no larger alignment could be relied on.
  align = read_align(edit line, contents.page_size, "the page size")
  check_place(start, size, align, layout)

  id = contents.parts.size
  if contents.names.get_or_insert(name, id) != id {
    fail Mistake { message: "there's already an object called {name}" }
  }

  contents.parts.push(Part { owner: id, offset: 0, size, align })
  layout.starts.push(start)
}

fn read_pointer(edit line: Words, edit contents: Catalog) {
  proved require contents.is_sound()
  claim contents.is_sound() and contents.parts == old contents.parts
  claim every whole: Catalog, places: Layout, layout: Layout {
    if is_due(:pointer, old line, old contents, layout, whole, places) {
      succeeds and has_advanced(line, old contents, contents, layout, whole, places)
    }
  } by {
    if can_reach(whole, progress_of(old contents)) and whole.is_sound() {
      next_object_is_named(whole, progress_of(old contents))
      stays_in_reach(whole, progress_of(old contents))
    }
  }

  owner = latest_object(contents)
  offset = line.number("an offset")
  if offset + pointer_size > contents.parts[owner].size {
    fail Mistake { message: "the pointer doesn't fit in its object" }
  }

  if contents.pointers.last() is some(last)
      and last.owner == owner
      and offset < last.offset + pointer_size {
    fail Mistake { message: "an object's pointers have to be in order, and can't overlap" }
  }

  role = read_role(edit line) catch e {
    fail Mistake { message: "the pointer at {contents.describe(owner)}+{offset}: {e.message}" }
  }

  contents.pointers.push(Pointer { owner, offset, role })
}

fn read_role(edit line: Words) -> Role {
  if line.accept("external") { return :external }
  if not line.accept("end") { return :plain }
  if line.accept("of") { :end_of(line.number("its start's offset")) } else { :bare_end }
}

fn read_movable(edit line: Words, edit contents: Catalog, edit layout: Layout) {
  proved require is_mapped(contents, layout)
  claim if succeeds { is_mapped(contents, layout) }
  claim layout.size == old layout.size
  claim every whole: Catalog, places: Layout {
    if is_due(:movable, old line, old contents, old layout, whole, places) {
      succeeds and has_advanced(line, old contents, contents, layout, whole, places)
    }
  } by {
    if is_due(:movable, old line, old contents, old layout, whole, places) {
      movable_is_accepted(old line, old contents, old layout, whole, places)
    }
  }

  owner = latest_object(contents)
  object = contents.parts[owner]
  offset = line.number("an offset")
  size = read_size(edit line)
  align = read_align(edit line, object.align, "its object's")
  if offset + size > object.size {
    fail Mistake { message: "the field doesn't fit in its object" }
  }

  if offset % align != 0 {
    fail Mistake { message: "the field isn't aligned in its object" }
  }

  if object.field_count > 0 and offset < contents.parts[owner + object.field_count].end() {
    fail Mistake { message: "an object's movable fields have to be in order, and can't overlap" }
  }

  start = if line.accept("at") { line.number("a number") } else { layout.starts[owner] + offset }
  check_place(start, size, align, layout)
  contents.parts[owner].field_count += 1
  contents.parts.push(Part { owner, offset, size, align })
  layout.starts.push(start)
}

fn read_likely(edit line: Words, edit contents: Catalog) {
  proved require contents.is_sound()
  claim contents.is_sound() and contents.parts == old contents.parts
  claim every whole: Catalog, places: Layout, layout: Layout {
    if is_due(:likely, old line, old contents, layout, whole, places) {
      succeeds and has_advanced(line, old contents, contents, layout, whole, places)
    }
  } by {
    if is_due(:likely, old line, old contents, layout, whole, places) {
      likely_is_accepted(old line, old contents, layout, whole, places)
    }
  }

  object = latest_object(contents)
  offset = line.number("an offset")
  size = read_size(edit line)
  if offset + size > contents.parts[object].size {
    fail Mistake { message: "the likely bytes don't fit in their object" }
  }

  if contents.likely.last() is some(last)
      and last.object == object
      and offset < last.offset + last.size {
    fail Mistake { message: "an object's likely bytes have to be in order, and can't overlap" }
  }

  contents.likely.push(Line { object, offset, size })
}

fn latest_object(contents: Catalog) -> PartId {
  latest = contents.parts.last() else fail Mistake { message: "a field has to follow its object" }
  latest.owner
}

fn read_size(edit line: Words) -> Size {
  size = line.labeled("size")
  if size == 0 { fail Mistake { message: "the size can't be 0" } }
  size
}

fn read_align(edit line: Words, limit: PageSize, limit_name: Str) -> PageSize {
  align = line.labeled("align")
  if not align.is_power_of_two() or align > limit {
    fail Mistake { message: "the alignment has to be a power of two, up to {limit_name}" }
  }

  align
}

fn check_place(start: Size, size: Size, align: PageSize, layout: Layout) {
  if start + size > layout.size {
    fail Mistake { message: "it ends past the image's {layout.size} bytes" }
  }

  if start % align != 0 {
    fail Mistake { message: "{start} isn't a multiple of {align}" }
  }
}

// Returns the map of an image with this layout.
pub fn format(contents: Catalog, layout: Layout) -> Text {
  proved require is_mapped(contents, layout)
  claim is_map(result, contents, layout)

  var text = header_line(contents), next_pointer: Size = 0, next_likely: Size = 0
  spec var at = Progress {}
  for name, id in contents.names {
    invariant is_written(text, contents, layout, at)
    invariant at.pointers == next_pointer and at.likely == next_likely
    invariant _rest.entry_list() == contents.names.entry_list()[at.names..]
    invariant next_line(contents, at) is :object | :end

    proof next_object_is_named(contents, at)
    add_object(edit text, name, layout.starts[id], contents.parts[id])
    proof wrote_line(contents, layout, at)
    spec at = after_line(contents, at)
    spec named = at.names
    while contents.pointers.get(next_pointer) is some(pointer) and pointer.owner == id {
      invariant is_written(text, contents, layout, at)
      invariant at
        == Progress { names: named, parts: id + 1, pointers: next_pointer, likely: next_likely }

      add_pointer(edit text, pointer)
      next_pointer += 1
      proof wrote_line(contents, layout, at)
      spec at = after_line(contents, at)
    }

    for index, field in contents.fields(id) {
      invariant is_written(text, contents, layout, at)
      invariant at == Progress {
        names: named,
        parts: id + 1 + index,
        pointers: next_pointer,
        likely: next_likely,
      }

      add_movable(edit text, layout, id + 1 + index, field)
      proof wrote_line(contents, layout, at)
      spec at = after_line(contents, at)
    }

    spec listed = at.parts
    while contents.likely.get(next_likely) is some(marked) and marked.object == id {
      invariant is_written(text, contents, layout, at)
      invariant at
        == Progress { names: named, parts: listed, pointers: next_pointer, likely: next_likely }

      add_likely(edit text, marked)
      next_likely += 1
      proof wrote_line(contents, layout, at)
      spec at = after_line(contents, at)
    }
  }

  proof next_object_is_named(contents, at)
  text
}

fn header_line(contents: Catalog) -> Text {
  claim result == header_words(contents).join(" ") + "\n"

  "image base 0x{hex(contents.base)} page {contents.page_size}\n"
}

fn add_object(edit text: Text, name: Str, start: Size, object: Part) {
  claim text == old text + object_words(name, start, object).join(" ") + "\n"

  text.add("object {name} at {start} size {object.size} align {object.align}\n")
}

fn add_pointer(edit text: Text, pointer: Pointer) {
  claim text == old text + "  " + pointer_words(pointer).join(" ") + "\n"

  text.add("  pointer {pointer.offset}")
  match pointer.role {
    :plain => text.add("\n")
    :bare_end => text.add(" end\n")
    :end_of(start) => text.add(" end of {start}\n")
    :external => text.add(" external\n")
  }
}

fn add_movable(edit text: Text, layout: Layout, id: PartId, field: Part) {
  proved require field.owner != id
  claim text == old text + "  " + movable_words(layout, id, field).join(" ") + "\n"

  text.add("  movable {field.offset} size {field.size} align {field.align}")
  prove text == old text + "  " + field_words(field).join(" ")
  prove if layout.stands_alone(id, field) {
    movable_words(layout, id, field).join(" ")
      == field_words(field).join(" ") + " at " + signed_decimal(layout.start(id))
  }

  if layout.is_separated(id, field) { text.add(" at {layout.starts[id]}") }
  text.add("\n")
}

fn add_likely(edit text: Text, marked: Line) {
  claim text == old text + "  " + likely_words(marked).join(" ") + "\n"

  text.add("  likely {marked.offset} size {marked.size}\n")
}

// Int.hex doesn't tell a proof which digits it writes.
fn hex(n: Size) -> Text {
  claim result == hex_digits(n)

  var text = if n < 16 { "" } else { hex(n / 16) }
  text.push(Ascii(if n % 16 < 10 { 48 + n % 16 } else { 87 + n % 16 }))
  text
}
