// The lemmas that rewrite.stet uses.
part of rewrite

spec fn byte_of(contents: Catalog, from: Image, object: Int, offset: Int) -> u8? {
  from.bytes.get(from.layout.position(contents, object, offset))
}

proof fn same_links_keep_pointers(contents: Catalog, before: Image, after: Image) {
  require before.is_of(contents) and after.is_of(contents) and before.links == after.links
  claim every pointer in contents.pointers {
    rules.keeps_pointer(pointer, contents, before, after.layout, after.bytes)
      and rules.keeps_array(pointer, contents, before, after.layout, after.bytes)
      and rules.keeps_external(pointer, contents, before, after.layout, after.bytes)
  }

  was = not_null(contents.pointers, contents, before.layout, before.bytes)
  now = not_null(contents.pointers, contents, after.layout, after.bytes)
  prove every i, pointer in was { now[i] == pointer }
  prove every pointer in contents.pointers {
    rules.keeps_pointer(pointer, contents, before, after.layout, after.bytes)
  } by {
    if was.find(pointer) is some(i) {
      link_is_kept(before.links[i], pointer, contents, before, after)
    }
  }

  prove every pointer in contents.pointers {
    rules.keeps_array(pointer, contents, before, after.layout, after.bytes)
  } by {
    if pointer.start() is some(start) and was.find(pointer) is some(i) {
      start_has_same_target(i, start, contents, before)
      if was.find(start) is some(j) {
        array_is_kept(before.links[i], before.links[j], pointer, contents, before, after)
      }
    }
  }

  prove every pointer in contents.pointers {
    rules.keeps_external(pointer, contents, before, after.layout, after.bytes)
  } by {
    if pointer.role is :external { same_address_same_bytes(pointer, contents, before, after) }
  }
}

proof fn same_address_same_bytes(pointer: Pointer, contents: Catalog, before: Image, after: Image) {
  require before.is_of(contents) and after.is_of(contents) and contents.pointers.has(pointer)
  require address_in(pointer, contents, after.layout, after.bytes)
    == address_in(pointer, contents, before.layout, before.bytes)
  claim rules.keeps_external(pointer, contents, before, after.layout, after.bytes)

  now = after.layout.position(contents, pointer.owner, pointer.offset)
  was = before.layout.position(contents, pointer.owner, pointer.offset)

  // Its last byte is in the same part as its first, so all 8 are in the new image.
  prove after.layout.position(contents, pointer.owner, pointer.offset + 7) == now + 7

  // The same goes for the old image.
  prove before.layout.position(contents, pointer.owner, pointer.offset + 7) == was + 7
  prove 0 <= now <= after.bytes.size - pointer_size and 0 <= was <= before.bytes.size - pointer_size
  prove every step in 0..pointer_size { after.bytes[now + step] == before.bytes[was + step] }
}

// The start of link `i` isn't null, and since no two objects overlap, it leads into the same one.
proof fn start_has_same_target(i: Int, start: Pointer, contents: Catalog, original: Image) {
  spec live = not_null(contents.pointers, contents, original.layout, original.bytes)

  require original.is_of(contents) and 0 <= i < live.size and live[i].start() == start

  claim live.find(start) is some(j) and are_in_one_object(original.links[i], original.links[j])

  prove contents.pointers.has(live[i])
  prove live.has(start)
}

spec fn are_in_one_object(a: Link, b: Link) -> Bool {
  a.target is :inside(first) and b.target is :inside(second) and first.object == second.object
}

proof fn array_is_kept(
  link: Link,
  start_link: Link,
  end: Pointer,
  contents: Catalog,
  before: Image,
  after: Image,
) {
  require are_in_one_object(link, start_link)
  require link.describes(end, contents, before.layout, before.bytes)
  require link.describes(end, contents, after.layout, after.bytes)
  require end.start() is some(start)
    and start_link.describes(start, contents, before.layout, before.bytes)
    and start_link.describes(start, contents, after.layout, after.bytes)
  claim rules.keeps_array(end, contents, before, after.layout, after.bytes)
}

proof fn link_is_kept(
  link: Link,
  pointer: Pointer,
  contents: Catalog,
  before: Image,
  after: Image,
) {
  require is_whole(pointer, contents) and contents.base > 0
  require link.describes(pointer, contents, before.layout, before.bytes)
  require link.describes(pointer, contents, after.layout, after.bytes)
  claim rules.keeps_pointer(pointer, contents, before, after.layout, after.bytes)
}

// Each byte that one of the first `count` parts holds has been copied to its new place.
spec fn has_parts(
  contents: Catalog,
  original: Image,
  layout: Layout,
  bytes: [u8],
  count: Int,
) -> Bool {
  every object: Size, offset: Size {
    if is_byte(contents, object, offset) and contents.home(object, offset) < count {
      bytes.get(layout.position(contents, object, offset))
        == byte_of(contents, original, object, offset)
    }
  }
}

spec fn is_outside(position: Int, start: Int, size: Int) -> Bool {
  position < start or position >= start + size
}

spec fn covers(pointer: Pointer, contents: Catalog, layout: Layout, position: Int) -> Bool {
  not is_outside(position, layout.position(contents, pointer.owner, pointer.offset), pointer_size)
}

proof fn live_are_in_order(pointers: [Pointer], contents: Catalog, original: Image) {
  require catalog.are_in_order(pointers)
  claim catalog.are_in_order(not_null(pointers, contents, original.layout, original.bytes))
}

// A byte of an object is only among a pointer's bytes if it's part of that pointer.
proof fn covers_only_its_own(
  pointer: Pointer,
  contents: Catalog,
  layout: Layout,
  object: Size,
  offset: Size,
) {
  require contents.is_sound() and layout.keeps_apart(contents.parts)
  require contents.pointers.has(pointer)
    and is_whole(pointer, contents)
    and is_byte(contents, object, offset)
  claim if covers(pointer, contents, layout, layout.position(contents, object, offset)) {
    object == pointer.owner and pointer.offset <= offset < pointer.offset + pointer_size
  }

  step = layout.position(contents, object, offset)
    - layout.position(contents, pointer.owner, pointer.offset)
  if 0 <= step < pointer_size {
    prove layout.position(contents, pointer.owner, pointer.offset + step)
      == layout.position(contents, object, offset)
  }
}

proof fn pointers_are_apart(a: Pointer, b: Pointer, contents: Catalog, layout: Layout) {
  require contents.is_sound() and layout.keeps_apart(contents.parts)
  require contents.pointers.has(a)
    and contents.pointers.has(b)
    and is_whole(a, contents)
    and is_whole(b, contents)
  require a != b
  claim (
    layout.position(contents, a.owner, a.offset) - layout.position(contents, b.owner, b.offset)
  ).abs() >= pointer_size

  covers_only_its_own(a, contents, layout, b.owner, b.offset)
  covers_only_its_own(b, contents, layout, a.owner, a.offset)
}

// Once each link's address is stored in the copy, it has the original's values and links.
proof fn fixing_changes_only_pointers(
  contents: Catalog,
  original: Image,
  layout: Layout,
  copied: [u8],
  bytes: [u8],
) {
  require original.is_of(contents) and can_hold(layout, contents, original.links)
  require clears_externals(layout, contents, original.links)
  require copied.size == layout.size and bytes.size == layout.size
  require has_parts(contents, original, layout, copied, contents.parts.size)

  spec live = not_null(contents.pointers, contents, original.layout, original.bytes)

  require every i, link in original.links {
    address_in(live[i], contents, layout, bytes) == link.address(contents, layout)
  }

  require every position in 0..bytes.size {
    bytes[position] == copied[position]
      or any pointer in live { covers(pointer, contents, layout, position) }
  }

  claim is_image(contents, layout, bytes, original.links)
  claim rules.keeps_values(contents, original, layout, bytes)

  prove every object: Size, offset: Size {
    if is_byte(contents, object, offset) and not any pointer in live {
      pointer.owner == object and pointer.offset <= offset < pointer.offset + pointer_size
    } {
      bytes.get(layout.position(contents, object, offset))
        == byte_of(contents, original, object, offset)
    }
  } by {
    prove every pointer in live {
      not covers(pointer, contents, layout, layout.position(contents, object, offset))
    } by {
      covers_only_its_own(pointer, contents, layout, object, offset)
    }
  }

  prove every pointer in contents.pointers {
    (address_in(pointer, contents, layout, bytes) != 0)
      == (address_in(pointer, contents, original.layout, original.bytes) != 0)
  } by {
    if not live.has(pointer) {
      same_bytes_same_address(pointer, contents, original, layout, bytes)
    }
  }

  prove not_null(contents.pointers, contents, layout, bytes) == live
  prove every i, link in original.links {
    if link.target is :inside(spot) { spot.suits_role(live[i], contents, layout, bytes) }
  } by {
    if live[i].start() is some(start) { start_has_same_target(i, start, contents, original) }
  }
}

proof fn same_bytes_same_address(
  pointer: Pointer,
  contents: Catalog,
  original: Image,
  layout: Layout,
  bytes: [u8],
) {
  require is_whole(pointer, contents)
  require every offset in pointer.offset..pointer.offset + pointer_size {
    bytes.get(layout.position(contents, pointer.owner, offset))
      == byte_of(contents, original, pointer.owner, offset)
  }

  claim address_in(pointer, contents, layout, bytes)
    == address_in(pointer, contents, original.layout, original.bytes)

  now = layout.position(contents, pointer.owner, pointer.offset)
  was = original.layout.position(contents, pointer.owner, pointer.offset)
  prove every step in 0..pointer_size {
    bytes.get(now + step) == original.bytes.get(was + step)
  } by {
    prove layout.position(contents, pointer.owner, pointer.offset + step) == now + step
  }
}
