// Why a map that's written reads back. Both sides go through the same lines, one at a time.
part of map_file

// How many of a catalog's names, parts and pointers the lines so far have listed.
spec data Progress { names: Int, parts: Int, pointers: Int }

spec type Next = object | pointer | movable | end

spec fn next_line(whole: Catalog, at: Progress) -> Next {
  if whole.pointers.get(at.pointers) is some(pointer) and pointer.owner < at.parts {
    return :pointer
  }

  if not 0 <= at.parts < whole.parts.size { return :end }
  if whole.has_object(at.parts) { :object } else { :movable }
}

spec fn after_line(whole: Catalog, at: Progress) -> Progress {
  match next_line(whole, at) {
    :object => Progress { ..at, names: at.names + 1, parts: at.parts + 1 }
    :pointer => Progress { ..at, pointers: at.pointers + 1 }
    :movable => Progress { ..at, parts: at.parts + 1 }
    :end => at
  }
}

// An object's line comes first, then those of its pointers, and then those of its fields.
spec fn can_reach(whole: Catalog, at: Progress) -> Bool {
  0 <= at.names <= whole.names.size
    and 0 <= at.parts <= whole.parts.size
    and 0 <= at.pointers <= whole.pointers.size
    and (every i, entry in whole.names.entry_list() { (i < at.names) == (entry.value < at.parts) })
    and every i, pointer in whole.pointers {
      if i < at.pointers {
        pointer.owner < at.parts
      } else {
        pointer.owner >= whole.part(at.parts - 1).owner
      }
    }
}

spec fn header_words(whole: Catalog) -> List<List<u8>> {
  ["image", "base", "0x" + hex_digits(whole.base), "page", decimal(whole.page_size)]
}

spec fn object_words(name: [u8], start: Int, part: Part) -> List<List<u8>> {
  [
    "object",
    name,
    "at",
    signed_decimal(start),
    "size",
    decimal(part.size),
    "align",
    decimal(part.align),
  ]
}

spec fn pointer_words(pointer: Pointer) -> List<List<u8>> {
  if pointer.is_end {
    ["pointer", decimal(pointer.offset), "end"]
  } else {
    ["pointer", decimal(pointer.offset)]
  }
}

spec fn field_words(part: Part) -> List<List<u8>> {
  ["movable", decimal(part.offset), "size", decimal(part.size), "align", decimal(part.align)]
}

spec fn movable_words(places: Layout, id: Int, part: Part) -> List<List<u8>> {
  if not places.stands_alone(id, part) { return field_words(part) }
  field_words(part) + ["at", signed_decimal(places.start(id))]
}

spec fn next_words(whole: Catalog, places: Layout, at: Progress) -> List<List<u8>> {
  opaque
  match next_line(whole, at) {
    :object => {
      entry = whole.names.entry_list().get(at.names) else return []
      object_words(entry.key, places.start(at.parts), whole.part(at.parts))
    }
    :pointer => pointer_words(whole.pointers[at.pointers])
    :movable => movable_words(places, at.parts, whole.part(at.parts))
    :end => []
  }
}

spec fn next_text(whole: Catalog, places: Layout, at: Progress) -> [u8] {
  opaque
  text = next_words(whole, places, at).join(" ")
  if next_line(whole, at) is :object { text } else { "  " + text }
}

spec fn text_from(whole: Catalog, places: Layout, at: Progress) -> [u8] {
  opaque

  decreases max(whole.parts.size - at.parts, 0) + max(whole.pointers.size - at.pointers, 0)

  if next_line(whole, at) is :end { return [] }
  next_text(whole, places, at) + "\n" + text_from(whole, places, after_line(whole, at))
}

spec fn map_of(whole: Catalog, places: Layout) -> [u8] {
  header_words(whole).join(" ")
    + "\n"
    + text_from(whole, places, Progress { names: 0, parts: 0, pointers: 0 })
}

spec fn hex_digits(n: Int) -> [u8] {
  opaque

  decreases max(n, 0)
  claim result.size > 0 and every byte in result { byte is '0'..='9' | 'a'..='f' }
  claim n < 0 or value_of_digits(result, 16) == n

  if n < 0 { return "0" }
  digit = n % 16
  (if n < 16 { [] } else { hex_digits(n / 16) })
    + [u8(if digit < 10 { 48 + digit } else { 87 + digit })]
}

spec fn is_written(text: [u8], whole: Catalog, places: Layout, at: Progress) -> Bool {
  can_reach(whole, at) and text + text_from(whole, places, at) == map_of(whole, places)
}

proof fn next_object_is_named(whole: Catalog, at: Progress) {
  require whole.is_sound() and can_reach(whole, at)
  claim if next_line(whole, at) is :object {
    at.names < whole.names.size and whole.names.entry_list()[at.names].value == at.parts
  }

  claim if next_line(whole, at) is :end {
    at.names == whole.names.size and at.pointers == whole.pointers.size
  }
}

proof fn stays_in_reach(whole: Catalog, at: Progress) {
  require whole.is_sound() and can_reach(whole, at)
  claim can_reach(whole, after_line(whole, at))

  next_object_is_named(whole, at)
}

proof fn wrote_line(whole: Catalog, places: Layout, at: Progress) {
  require whole.is_sound() and can_reach(whole, at) and next_line(whole, at) is not :end
  claim can_reach(whole, after_line(whole, at))
  claim text_from(whole, places, at)
    == next_text(whole, places, at) + "\n" + text_from(whole, places, after_line(whole, at))

  stays_in_reach(whole, at)
}
