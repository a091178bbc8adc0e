// Why a map that's written reads back. Both sides go through the same lines, one at a time.
part of map_file

// How many of a catalog's names, parts, pointers and likely lines the lines so far have listed.
spec data Progress { names: Int = 0, parts: Int = 0, pointers: Int = 0, likely: Int = 0 }

spec type Next = object | pointer | movable | likely | end

spec fn next_line(whole: Catalog, at: Progress) -> Next {
  if whole.pointers.get(at.pointers) is some(pointer) and pointer.owner < at.parts {
    return :pointer
  }

  if 0 <= at.parts < whole.parts.size and not whole.has_object(at.parts) { return :movable }
  if whole.likely.get(at.likely) is some(marked) and marked.object < at.parts { return :likely }
  if whole.has_object(at.parts) { :object } else { :end }
}

spec fn after_line(whole: Catalog, at: Progress) -> Progress {
  match next_line(whole, at) {
    :object => Progress { ..at, names: at.names + 1, parts: at.parts + 1 }
    :pointer => Progress { ..at, pointers: at.pointers + 1 }
    :movable => Progress { ..at, parts: at.parts + 1 }
    :likely => Progress { ..at, likely: at.likely + 1 }
    :end => at
  }
}

// An object's line comes first, then those of its pointers, its fields and its likely bytes.
spec fn can_reach(whole: Catalog, at: Progress) -> Bool {
  0 <= at.names <= whole.names.size
    and 0 <= at.parts <= whole.parts.size
    and 0 <= at.pointers <= whole.pointers.size
    and (every i, entry in whole.names.entry_list() { (i < at.names) == (entry.value < at.parts) })
    and 0 <= at.likely <= whole.likely.size
    and (every i, marked in whole.likely {
      if i < at.likely {
        marked.object < at.parts
      } else {
        marked.object >= whole.part(at.parts - 1).owner
      }
    })
    and every i, pointer in whole.pointers {
      if i < at.pointers {
        pointer.owner < at.parts
      } else {
        pointer.owner >= whole.part(at.parts - 1).owner
      }
    }
}

spec fn header_words(whole: Catalog) -> List<List<u8>> {
  ["image", "base", "0x" + hex_digits(whole.base), "page", digits(whole.page_size)]
}

spec fn object_words(name: [u8], start: Int, part: Part) -> List<List<u8>> {
  ["object", name, "at", digits(start), "size", digits(part.size), "align", digits(part.align)]
}

spec fn pointer_words(pointer: Pointer) -> List<List<u8>> {
  match pointer.role {
    :plain => ["pointer", digits(pointer.offset)]
    :bare_end => ["pointer", digits(pointer.offset), "end"]
    :end_of(start) => ["pointer", digits(pointer.offset), "end", "of", digits(start)]
    :external => ["pointer", digits(pointer.offset), "external"]
  }
}

spec fn field_words(part: Part) -> List<List<u8>> {
  ["movable", digits(part.offset), "size", digits(part.size), "align", digits(part.align)]
}

spec fn movable_words(places: Layout, id: Int, part: Part) -> List<List<u8>> {
  if not places.stands_alone(id, part) { return field_words(part) }
  field_words(part) + ["at", digits(places.start(id))]
}

spec fn likely_words(marked: Line) -> List<List<u8>> {
  ["likely", digits(marked.offset), "size", digits(marked.size)]
}

spec fn next_words(whole: Catalog, places: Layout, at: Progress) -> List<List<u8>> {
  opaque
  match next_line(whole, at) {
    :object => {
      entry = whole.names.entry_list().get(at.names) else return []
      object_words(entry.key, places.start(at.parts), whole.part(at.parts))
    }
    :pointer => pointer_words(whole.pointers[at.pointers])
    :movable => movable_words(places, at.parts, whole.part(at.parts))
    :likely => likely_words(whole.likely[at.likely])
    :end => []
  }
}

spec fn next_text(whole: Catalog, places: Layout, at: Progress) -> [u8] {
  opaque
  text = next_words(whole, places, at).join(" ")
  if next_line(whole, at) is :object { text } else { "  " + text }
}

spec fn text_from(whole: Catalog, places: Layout, at: Progress) -> [u8] {
  opaque

  decreases max(whole.parts.size - at.parts, 0)
    + max(whole.pointers.size - at.pointers, 0)
    + max(whole.likely.size - at.likely, 0)

  if next_line(whole, at) is :end { return [] }
  next_text(whole, places, at) + "\n" + text_from(whole, places, after_line(whole, at))
}

spec fn map_of(whole: Catalog, places: Layout) -> [u8] {
  header_words(whole).join(" ") + "\n" + text_from(whole, places, Progress {})
}

spec fn digits(n: Int) -> [u8] {
  claim if 0 <= n <= 1 << 56 { is_word(result) and number_in(result) == n } by {
    number_reads_back(n, 0)
    utf8_ascii(decimal(n))
  }

  signed_decimal(n)
}

spec fn hex_digits(n: Int) -> [u8] {
  opaque

  decreases max(n, 0)
  claim result.size > 0 and every byte in result { byte is '0'..='9' | 'a'..='f' }
  claim n < 0 or value_of_digits(result, 16) == n

  if n < 0 { return "0" }
  digit = n % 16
  (if n < 16 { [] } else { hex_digits(n / 16) })
    + [u8(if digit < 10 { 48 + digit } else { 87 + digit })]
}

spec fn is_written(text: [u8], whole: Catalog, places: Layout, at: Progress) -> Bool {
  can_reach(whole, at) and text + text_from(whole, places, at) == map_of(whole, places)
}

proof fn next_object_is_named(whole: Catalog, at: Progress) {
  require whole.is_sound() and can_reach(whole, at)
  claim if next_line(whole, at) is :object {
    at.names < whole.names.size and whole.names.entry_list()[at.names].value == at.parts
  }

  claim if next_line(whole, at) is :end {
    at.names == whole.names.size
      and at.pointers == whole.pointers.size
      and at.likely == whole.likely.size
  }
}

proof fn stays_in_reach(whole: Catalog, at: Progress) {
  require whole.is_sound() and can_reach(whole, at)
  claim can_reach(whole, after_line(whole, at))

  next_object_is_named(whole, at)
}

proof fn wrote_line(whole: Catalog, places: Layout, at: Progress) {
  require whole.is_sound() and can_reach(whole, at) and next_line(whole, at) is not :end
  claim can_reach(whole, after_line(whole, at))
  claim text_from(whole, places, at)
    == next_text(whole, places, at) + "\n" + text_from(whole, places, after_line(whole, at))

  stays_in_reach(whole, at)
}

spec fn progress_of(contents: Catalog) -> Progress {
  Progress {
    names: contents.names.size,
    parts: contents.parts.size,
    pointers: contents.pointers.size,
    likely: contents.likely.size,
  }
}

// Whether the reader has just what the lines so far have listed of the whole catalog.
spec fn has_read(contents: Catalog, layout: Layout, whole: Catalog, places: Layout) -> Bool {
  is_mapped(whole, places)
    and can_reach(whole, progress_of(contents))
    and contents.base == whole.base
    and contents.page_size == whole.page_size
    and contents.names.entry_list().is_prefix_of(whole.names.entry_list())
    and contents.pointers.is_prefix_of(whole.pointers)
    and contents.likely.is_prefix_of(whole.likely)
    and layout.size == places.size
    and layout.starts.is_prefix_of(places.starts)
    and are_first_parts(contents.parts, whole.parts)
}

// The last object's later fields may be still to come.
spec fn are_first_parts(parts: [Part], all: [Part]) -> Bool {
  parts.size <= all.size and every id, part in parts {
    wanted = all[id]
    part.owner == wanted.owner
      and part.offset == wanted.offset
      and part.size == wanted.size
      and part.align == wanted.align
      and part.field_count == min(wanted.field_count, parts.size - 1 - id)
  }
}

// Whether the reader is up to a line of this kind, and has been given all but its first word.
spec fn is_due(
  kind: Next,
  line: Words,
  contents: Catalog,
  layout: Layout,
  whole: Catalog,
  places: Layout,
) -> Bool {
  has_read(contents, layout, whole, places)
    and next_line(whole, progress_of(contents)) == kind
    and next_words(whole, places, progress_of(contents)).size > 0
    and line.remaining() == next_words(whole, places, progress_of(contents))[1..]
}

spec fn has_advanced(
  line: Words,
  earlier: Catalog,
  contents: Catalog,
  layout: Layout,
  whole: Catalog,
  places: Layout,
) -> Bool {
  line.remaining().is_empty()
    and has_read(contents, layout, whole, places)
    and progress_of(contents) == after_line(whole, progress_of(earlier))
}

// Whether the words from `at` on are this keyword and this number.
spec fn says(said: [List<u8>], at: Int, keyword: [u8], number: Int) -> Bool {
  0 <= at and at + 1 < said.size and said[at] == keyword and number_in(said[at + 1]) == number
}

// An object's line passes each of the reader's tests, and adds the next part.
proof fn object_is_accepted(
  line: Words,
  contents: Catalog,
  layout: Layout,
  whole: Catalog,
  places: Layout,
) {
  require is_mapped(contents, layout) and is_due(:object, line, contents, layout, whole, places)

  spec said = line.remaining()
  spec id = contents.parts.size
  spec part = whole.part(id)
  claim said.size == 7
    and says(said, 1, "at", places.start(id))
    and says(said, 3, "size", part.size)
    and says(said, 5, "align", part.align)
  claim part.owner == id and part.offset == 0 and part.size > 0 and part.align <= contents.page_size
  claim places.start(id) + part.size <= layout.size and places.start(id) % part.align == 0
  claim whole.names.entry_list().get(contents.names.size) is some(entry)
    and entry.key == said[0]
    and entry.value == id
    and not contents.names.has(entry.key)
  claim are_first_parts(contents.parts + [Part { ..part, field_count: 0 }], whole.parts)

  next_object_is_named(whole, progress_of(contents))
}

// So does a movable field's.
proof fn movable_is_accepted(
  line: Words,
  contents: Catalog,
  layout: Layout,
  whole: Catalog,
  places: Layout,
) {
  require is_mapped(contents, layout) and is_due(:movable, line, contents, layout, whole, places)

  spec said = line.remaining()
  spec id = contents.parts.size
  spec field = whole.part(id)
  spec object = contents.part(field.owner)
  claim says(said, 1, "size", field.size)
    and says(said, 3, "align", field.align)
    and number_in(said[0]) == field.offset
  claim if places.stands_alone(id, field) {
    said.size == 7 and says(said, 5, "at", places.start(id))
  } else {
    said.size == 5 and places.start(id) == layout.start(field.owner) + field.offset
  }

  claim id > 0
    and contents.part(id - 1).owner == field.owner
    and field.owner + object.field_count == id - 1
  claim field.size > 0
    and field.field_count == 0
    and field.align <= object.align
    and field.offset % field.align == 0
  claim field.offset + field.size <= object.size
  claim object.field_count == 0
    or contents.part(id - 1).offset + contents.part(id - 1).size <= field.offset
  claim places.start(id) + field.size <= layout.size and places.start(id) % field.align == 0
  claim every grown: Part {
    if grown.owner == object.owner
        and grown.offset == object.offset
        and grown.size == object.size
        and grown.align == object.align
        and grown.field_count == object.field_count + 1 {
      are_first_parts(contents.parts.with_item_at(field.owner, grown) + [field], whole.parts)
    }
  }
}

// So does a line of likely bytes.
proof fn likely_is_accepted(
  line: Words,
  contents: Catalog,
  layout: Layout,
  whole: Catalog,
  places: Layout,
) {
  require contents.is_sound() and is_due(:likely, line, contents, layout, whole, places)

  spec said = line.remaining()
  spec marked = whole.likely[contents.likely.size]
  claim said.size == 3
    and number_in(said[0]) == marked.offset
    and says(said, 1, "size", marked.size)
  claim contents.parts.size > 0 and contents.part(contents.parts.size - 1).owner == marked.object
  claim marked.size > 0 and marked.offset + marked.size <= contents.part(marked.object).size
  claim if contents.likely.last() is some(last) and last.object == marked.object {
    last.offset + last.size <= marked.offset
  }
}

// The lines that are left, when the reader has got this far.
spec fn lines_from(whole: Catalog, places: Layout, at: Progress) -> List<List<u8>> {
  text_from(whole, places, at).parts('\n')
}

proof fn reads_line(whole: Catalog, places: Layout, at: Progress) {
  require is_mapped(whole, places) and can_reach(whole, at)

  spec text = next_text(whole, places, at)
  claim if next_line(whole, at) is :end {
    lines_from(whole, places, at) == [""]
  } else {
    lines_from(whole, places, at) == [text] + lines_from(whole, places, after_line(whole, at))
      and is_plain(text)
      and words_of(text) == next_words(whole, places, at)
      and words_of(text).size > 0
  }

  if next_line(whole, at) is not :end {
    words.joined_words_read_back(next_words(whole, places, at))
    words.indent_is_skipped(next_words(whole, places, at).join(" "))
  }
}

proof fn reads_header(whole: Catalog, places: Layout) {
  spec text = header_words(whole).join(" ")
  claim map_of(whole, places).parts('\n') == [text] + lines_from(whole, places, Progress {})
  claim is_plain(text) and words_of(text) == header_words(whole)

  words.joined_words_read_back(header_words(whole))
}

spec data Lines { left: List<List<u8>> }

spec fn is_sound_so_far(found: Catalog?, layout: Layout) -> Bool {
  match found {
    some(contents) => is_mapped(contents, layout)
    none => layout.starts.is_empty()
  }
}

// Whether the reader is partway through the whole catalog's map, with these lines left.
spec fn is_reading(
  left: [List<u8>],
  found: Catalog?,
  layout: Layout,
  whole: Catalog,
  places: Layout,
) -> Bool {
  opaque
  match found {
    some(contents) => has_read(contents, layout, whole, places)
      and if left.is_empty() {
        next_line(whole, progress_of(contents)) is :end
      } else {
        left == lines_from(whole, places, progress_of(contents))
      }
    none => is_mapped(whole, places)
      and layout.size == places.size
      and left == map_of(whole, places).parts('\n')
  }
}

proof fn has_read_all(found: Catalog?, layout: Layout, whole: Catalog, places: Layout) {
  require is_reading([], found, layout, whole, places) and is_sound_so_far(found, layout)
  claim found is some(contents) and contents == whole and layout == places

  if found is some(contents) { next_object_is_named(whole, progress_of(contents)) }
}
