// What follows from the rules. Nothing here adds to what they mean.
part of rules

// Rule 4. No image that's accepted has an external pointer that leads to its pages.
pub proof fn sound_image_keeps_externals_out(contents: Catalog, sound: Image) {
  require sound.is_of(contents)
  claim externals_lead_outside(contents, sound.layout, sound.bytes)

  live = image.not_null(contents.pointers, contents, sound.layout, sound.bytes)
  prove every pointer in contents.pointers {
    pointer.role is not :external or every position in 0..sound.bytes.size {
      address_in(pointer, contents, sound.layout, sound.bytes) / contents.page_size
        != (contents.base + position) / contents.page_size
    }
  } by {
    if pointer.role is :external {
      address = address_in(pointer, contents, sound.layout, sound.bytes)
      if live.find(pointer) is some(i) {
        prove sound.links[i].describes(pointer, contents, sound.layout, sound.bytes)
      }

      shares_no_page(address, contents.base, sound.bytes.size, contents.page_size)
    }
  }
}

proof fn shares_no_page(address: Int, base: Size, size: Size, page_size: catalog.PageSize) {
  require address >= 0 and base % page_size == 0
  require address < base or address >= base + size.round_up(page_size)
  claim every position in 0..size { address / page_size != (base + position) / page_size }
}

// Nor is an address ever said to be on an image's pages if it shares none with a byte of the image.
pub proof fn only_its_pages_count(contents: Catalog, address: u64, size: Size) {
  require contents.base % contents.page_size == 0 and contents.is_on_pages(address, size)

  // That byte is the first of its page.
  spec position = (Int(address) - contents.base) / contents.page_size * contents.page_size
  claim 0 <= position < size
  claim Int(address) / contents.page_size == (contents.base + position) / contents.page_size
}

// Rule 7 from the side of a worker that finds an external pointer in the new image, and fixes this
// byte of it. The page that it copies is one of those that were counted.
pub proof fn external_fix_is_counted(
  pointer: Pointer,
  offset: Size,
  contents: Catalog,
  original: Image,
  layout: Layout,
  bytes: [u8],
) {
  require contents.is_sound() and keeps_all(contents, original, layout, bytes)
  require contents.pointers.has(pointer) and pointer.role is :external
  require address_in(pointer, contents, layout, bytes) != 0
  require pointer.offset <= offset < pointer.offset + pointer_size

  spec page = layout.position(contents, pointer.owner, offset) / contents.page_size
  claim is_fixed(page, contents, original, layout)
  claim every usage: Usage, fleet: List<Trace> {
    if is_exact(usage, contents, original, fleet, layout) {
      0 <= page < usage.shared and every trace in fleet {
        if trace.fixes_pointers { is_copied(page, trace, contents, original, layout) }
      }
    }
  }
}

// Rule 8 from the side of a worker that the samples missed, which is of the fleet's kind `i`.
pub proof fn worst_case_covers(
  unseen: Trace,
  i: Size,
  usage: Usage,
  contents: Catalog,
  original: Image,
  fleet: [Trace],
  layout: Layout,
) {
  require is_exact(usage, contents, original, fleet, layout) and not contents.likely.is_empty()
  require i < fleet.size and unseen.fixes_pointers == fleet[i].fixes_pointers
  require are_among(unseen.lines, fleet[i].lines + contents.likely)

  spec needed =
    range_list(0, usage.shared).count(page => is_copied(page, unseen, contents, original, layout))
  claim usage.worst is some(worst) and needed <= worst.per_worker[i]
  claim if are_among(fleet[i].lines + contents.likely, unseen.lines) {
    usage.worst is some(worst) and needed == worst.per_worker[i]
  }

  prove every page in 0..usage.shared {
    if is_written(page, unseen.lines, contents, layout) {
      is_written(page, fleet[i].lines, contents, layout)
        or is_written(page, contents.likely, contents, layout)
    }
  }

  prove every page in 0..usage.shared {
    if are_among(fleet[i].lines + contents.likely, unseen.lines)
        and (is_written(page, fleet[i].lines, contents, layout)
          or is_written(page, contents.likely, contents, layout)) {
      is_written(page, unseen.lines, contents, layout)
    }
  }
}

// Each byte that these lines name is named by one of those.
pub spec fn are_among(these: [Line], those: [Line]) -> Bool {
  every line in these {
    every offset in line.offset..line.offset + line.size {
      any other in those {
        other.object == line.object and other.offset <= offset < other.offset + other.size
      }
    }
  }
}
