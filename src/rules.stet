// Rules 1 to 8 of NOTES.md, for claims. They go a byte or a pointer at a time, and use none of the
// code that builds an image, checks one or counts its pages. What follows from them is in
// proofs/rules.stet.
part proofs/rules

import ./catalog { Catalog, Layout, Line, Pointer, pointer_size }
import ./image { Image, address_in, is_whole }
import ./replay { Usage }
import ./traces { Trace }

// Rules 1 to 6, but for `externals_lead_outside`, which is about one image and not two.
pub spec fn keeps_all(contents: Catalog, original: Image, layout: Layout, bytes: [u8]) -> Bool {
  layout.size == bytes.size
    and layout.fits(contents.parts)
    and keeps_values(contents, original, layout, bytes)
    and (every pointer in contents.pointers {
      keeps_pointer(pointer, contents, original, layout, bytes)
        and keeps_array(pointer, contents, original, layout, bytes)
        and keeps_external(pointer, contents, original, layout, bytes)
    })
    and layout.aligns(contents.parts)
    and shares_no_byte(contents, layout)
    and moves_only_fields(contents, layout)
}

// Rule 1. Each byte of each object is as it was, unless it's part of a pointer.
pub spec fn keeps_values(contents: Catalog, original: Image, layout: Layout, bytes: [u8]) -> Bool {
  every object: Size, offset: Size {
    if is_byte(contents, object, offset) and not is_in_pointer(contents, object, offset) {
      bytes.get(layout.position(contents, object, offset))
        == original.bytes.get(original.layout.position(contents, object, offset))
    }
  }
}

pub spec fn is_byte(contents: Catalog, object: Int, offset: Int) -> Bool {
  contents.has_object(object) and 0 <= offset < contents.part(object).size
}

pub spec fn is_in_pointer(contents: Catalog, object: Int, offset: Int) -> Bool {
  any pointer in contents.pointers {
    pointer.owner == object and pointer.offset <= offset < pointer.offset + pointer_size
  }
}

// Rule 2. A null pointer stays null, and an external one keeps its address. Any other leads to the
// same byte of the same object.
pub spec fn keeps_pointer(
  pointer: Pointer,
  contents: Catalog,
  original: Image,
  layout: Layout,
  bytes: [u8],
) -> Bool {
  was = address_in(pointer, contents, original.layout, original.bytes)
  now = address_in(pointer, contents, layout, bytes)
  if not is_whole(pointer, contents) { return false }
  if was == 0 or pointer.role is :external { return now == was }
  is_end = is_past_a_byte(pointer, contents, original)
  any object: Size, offset: Size {
    is_byte(contents, object, offset)
      and was == address_of(contents, original.layout, object, offset, is_end)
      and now == address_of(contents, layout, object, offset, is_end)
  }
}

// Whether the pointer holds the address just past the byte that it leads to, as an end does. But
// the end of an empty array has no last byte, so it leads to the same byte as its start.
pub spec fn is_past_a_byte(pointer: Pointer, contents: Catalog, original: Image) -> Bool {
  match pointer.role {
    :plain | :external => false
    :bare_end => true
    :end_of(offset) => {
      start = Pointer { owner: pointer.owner, offset, role: :plain }
      address_in(pointer, contents, original.layout, original.bytes)
        != address_in(start, contents, original.layout, original.bytes)
    }
  }
}

// What a pointer to this byte holds. A plain one to the first byte stands for the whole object.
pub spec fn address_of(
  contents: Catalog,
  layout: Layout,
  object: Int,
  offset: Int,
  is_end: Bool,
) -> Int {
  if offset == 0 and not is_end { return contents.base + layout.start(object) }
  contents.base + layout.position(contents, object, offset) + Int(is_end)
}

// Rule 3. An end that names its start is as far from it as it was, and both are in the same object
// as they were. Rule 2 covers a null end.
pub spec fn keeps_array(
  end: Pointer,
  contents: Catalog,
  original: Image,
  layout: Layout,
  bytes: [u8],
) -> Bool {
  :end_of(offset) = end.role else return true
  start = Pointer { owner: end.owner, offset, role: :plain }
  old_start = address_in(start, contents, original.layout, original.bytes)
  old_end = address_in(end, contents, original.layout, original.bytes)
  new_start = address_in(start, contents, layout, bytes)
  new_end = address_in(end, contents, layout, bytes)
  if old_end == 0 { return true }
  new_end - new_start == old_end - old_start and any object: Size {
    has_array(contents, original.layout, object, old_start, old_end)
      and has_array(contents, layout, object, new_start, new_end)
  }
}

// Whether the start is in the object, and the end is from there to just past the object.
pub spec fn has_array(
  contents: Catalog,
  layout: Layout,
  object: Int,
  start: Int,
  end: Int,
) -> Bool {
  first = contents.base + layout.start(object)
  is_byte(contents, object, start - first) and start <= end <= first + contents.part(object).size
}

// Rule 4. Each of an external pointer's bytes is as it was, wherever it now is.
pub spec fn keeps_external(
  pointer: Pointer,
  contents: Catalog,
  original: Image,
  layout: Layout,
  bytes: [u8],
) -> Bool {
  pointer.role is not :external or every offset in pointer.offset..pointer.offset + pointer_size {
    bytes.get(layout.position(contents, pointer.owner, offset))
      == original.bytes.get(original.layout.position(contents, pointer.owner, offset))
  }
}

// Rule 4, continued. No external pointer holds an address on the same page as a byte of the image.
// So rule 2 covers every pointer that leads into it.
pub spec fn externals_lead_outside(contents: Catalog, layout: Layout, bytes: [u8]) -> Bool {
  every pointer in contents.pointers {
    pointer.role is not :external or every position in 0..bytes.size {
      address_in(pointer, contents, layout, bytes) / contents.page_size
        != (contents.base + position) / contents.page_size
    }
  }
}

// Rule 5. No two bytes of objects are at the same position. `Layout.aligns` is the rest of the
// rule.
pub spec fn shares_no_byte(contents: Catalog, layout: Layout) -> Bool {
  every a: Size, in_a: Size, b: Size, in_b: Size {
    if is_byte(contents, a, in_a) and is_byte(contents, b, in_b) and (a != b or in_a != in_b) {
      layout.position(contents, a, in_a) != layout.position(contents, b, in_b)
    }
  }
}

// Rule 6. A byte that's in no movable field is at its own offset in its object.
pub spec fn moves_only_fields(contents: Catalog, layout: Layout) -> Bool {
  every object: Size, offset: Size {
    if is_byte(contents, object, offset)
        and not any id in 0..contents.parts.size { contents.is_field_at(id, object, offset) } {
      layout.position(contents, object, offset) == layout.start(object) + offset
    }
  }
}

// Rule 7. The counts are those of replaying the traces' lines, and the fixes of the original's
// pointers, on an image with this layout.
pub spec fn is_exact(
  usage: Usage,
  contents: Catalog,
  original: Image,
  fleet: [Trace],
  layout: Layout,
) -> Bool {
  pages = range_list(0, usage.shared)
  (usage.shared - 1) * contents.page_size < layout.size <= usage.shared * contents.page_size
    and usage.fixed == pages.count(page => is_fixed(page, contents, original, layout))
    and usage.per_worker.size == fleet.size
    and (every i, trace in fleet {
      usage.per_worker[i] == pages.count(page => is_copied(page, trace, contents, original, layout))
    })
    and usage.private == range_list(0, fleet.size).sum(i => fleet[i].workers * usage.per_worker[i])
    and has_worst_case(usage, contents, original, fleet, layout)
}

// Whether a worker of this trace gets a private copy of the page.
pub spec fn is_copied(
  page: Int,
  trace: Trace,
  contents: Catalog,
  original: Image,
  layout: Layout,
) -> Bool {
  (trace.fixes_pointers and is_fixed(page, contents, original, layout))
    or is_written(page, trace.lines, contents, layout)
}

// Whether the page has a byte of a pointer that isn't null, external or not.
pub spec fn is_fixed(page: Int, contents: Catalog, original: Image, layout: Layout) -> Bool {
  any pointer in contents.pointers {
    address_in(pointer, contents, original.layout, original.bytes) != 0
      and any offset in pointer.offset..pointer.offset + pointer_size {
        layout.position(contents, pointer.owner, offset) / contents.page_size == page
      }
  }
}

pub spec fn is_written(page: Int, lines: [Line], contents: Catalog, layout: Layout) -> Bool {
  any line in lines {
    any offset in line.offset..line.offset + line.size {
      layout.position(contents, line.object, offset) / contents.page_size == page
    }
  }
}

// Rule 8. A kind's worst case is what it copies if it writes every likely byte as well.
pub spec fn has_worst_case(
  usage: Usage,
  contents: Catalog,
  original: Image,
  fleet: [Trace],
  layout: Layout,
) -> Bool {
  worst = usage.worst else return contents.likely.is_empty()
  pages = range_list(0, usage.shared)
  not contents.likely.is_empty()
    and worst.likely == pages.count(page => is_written(page, contents.likely, contents, layout))
    and worst.per_worker.size == fleet.size
    and (every i, trace in fleet {
      worst.per_worker[i] == pages.count(
        page => is_copied(page, trace, contents, original, layout)
          or is_written(page, contents.likely, contents, layout)
      )
    })
    and worst.total
      == usage.shared + range_list(0, fleet.size).sum(i => fleet[i].workers * worst.per_worker[i])
}
