// Builds the image that a layout describes, and checks that it means the same as the original.
part proofs/rewrite

import ./catalog { Catalog, Layout, PartId, Pointer, pointer_size }
import ./image { Image, Link, address_in, can_hold, clears_externals, is_image, is_whole, not_null }
import ./rules { is_byte, is_in_pointer }
import ./words { Mistake }

// A layout comes from the planner, so a bad one is a bug. The check's claim rules out this panic.
pub fn rearranged(contents: Catalog, original: Image, take layout: Layout) -> Image {
  proved require original.is_of(contents) and can_hold(layout, contents, original.links)
  proved require clears_externals(layout, contents, original.links)
  claim result.layout == old layout and result.links == original.links
  claim result.is_of(contents) and rules.keeps_all(contents, original, result.layout, result.bytes)

  checked_image(contents, original, layout) catch e {
    panic("the new image is unsound: {e.message}")
  }
}

fn checked_image(contents: Catalog, original: Image, take layout: Layout) -> Image {
  proved require original.is_of(contents) and can_hold(layout, contents, original.links)
  proved require clears_externals(layout, contents, original.links)
  claim never fails
  claim if succeeds {
    result.layout == old layout
      and result.links == original.links
      and result.is_of(contents)
      and rules.keeps_all(contents, original, result.layout, result.bytes)
  }

  bytes = moved_bytes(contents, original, layout)
  moved = Image(contents, layout, bytes)
  if not keeps_objects(contents, original, moved) {
    fail Mistake { message: "an object has changed" }
  }

  proof same_links_keep_pointers(contents, original, moved)
  moved
}

fn moved_bytes(contents: Catalog, original: Image, layout: Layout) -> List<u8> {
  proved require original.is_of(contents) and can_hold(layout, contents, original.links)
  proved require clears_externals(layout, contents, original.links)
  claim is_image(contents, layout, result, original.links)
  claim rules.keeps_values(contents, original, layout, result)

  var bytes = copied_parts(contents, original, layout)
  spec copied = bytes
  spec live = not_null(contents.pointers, contents, original.layout, original.bytes)
  for at, link in original.links {
    invariant every i in 0..at {
      address_in(live[i], contents, layout, bytes) == original.links[i].address(contents, layout)
    }

    // Only the bytes of pointers that aren't null are ever changed.
    invariant every position in 0..bytes.size {
      bytes[position] == copied[position]
        or any pointer in live { covers(pointer, contents, layout, position) }
    }

    spec earlier = bytes
    address = match link.target {
      :inside(spot) =>
        u64(contents.base + layout.starts[spot.object] + spot.offset + Int(spot.is_end))
      :external(same) => same
    }

    bytes.store_le64(layout.starts[link.holder] + link.offset, address)
    prove layout.position(contents, live[at].owner, live[at].offset)
      == layout.starts[link.holder] + link.offset
    prove every i in 0..at {
      address_in(live[i], contents, layout, bytes) == address_in(live[i], contents, layout, earlier)
    } by {
      live_are_in_order(contents.pointers, contents, original)
      pointers_are_apart(live[i], live[at], contents, layout)
    }
  }

  proof fixing_changes_only_pointers(contents, original, layout, copied, bytes)
  bytes
}

// Its pointers still have their old addresses.
fn copied_parts(contents: Catalog, original: Image, layout: Layout) -> List<u8> {
  proved require contents.is_sound() and layout.keeps_apart(contents.parts)
  claim result.size == layout.size
  claim has_parts(contents, original, layout, result, contents.parts.size)

  var bytes = List.filled(layout.size, u8(0))
  for id, part in contents.parts {
    invariant has_parts(contents, original, layout, bytes, id)

    if layout.is_separated(id, part) {
      bytes[layout.starts[part.owner] + part.offset..][..part.size].fill(0)
    }

    // A field comes after its object, so it replaces whatever the object brought along.
    from = original.bytes[original.layout.starts[id]..][..part.size]
    bytes[layout.starts[id]..][..part.size].copy_from(from)

    // Neither the copy nor the clearing reaches a byte that an earlier part holds.
    prove every object: Size, offset: Size {
      if is_byte(contents, object, offset) and contents.home(object, offset) < id {
        is_outside(layout.position(contents, object, offset), layout.start(id), part.size)
          and is_outside(
            layout.position(contents, object, offset),
            layout.start(part.owner) + part.offset,
            part.size,
          )
      }
    }
  }

  bytes
}

// Whether every object has the same links and values in both images, and is aligned in the second.
// Each image's links were found from its own bytes.
pub fn keeps_objects(contents: Catalog, before: Image, after: Image) -> Bool {
  proved require before.is_of(contents) and after.is_of(contents)
  claim result
    == (before.links == after.links
      and after.layout.aligns(contents.parts)
      and rules.keeps_values(contents, before, after.layout, after.bytes))

  if before.links != after.links { return false }

  var old_value = List<u8>(), new_value = List<u8>(), next_pointer = 0
  for id, part in contents.parts {
    invariant every i in 0..id {
      catalog.is_aligned(after.layout.start(i), contents.parts[i].align)
    }

    // The pointers are in their owners' order, so one pass over them meets each object's.
    invariant every i, pointer in contents.pointers { (i < next_pointer) == (pointer.owner < id) }
    invariant every object: Size, offset: Size {
      if object < id
          and is_byte(contents, object, offset)
          and not is_in_pointer(contents, object, offset) {
        byte_of(contents, after, object, offset) == byte_of(contents, before, object, offset)
      }
    }

    if after.layout.starts[id] % part.align != 0 { return false }
    if part.owner != id { continue }

    gather(contents, before, id, edit old_value)
    gather(contents, after, id, edit new_value)
    while contents.pointers.get(next_pointer) is some(pointer) and pointer.owner == id {
      invariant next_pointer >= 0
      invariant every i, other in contents.pointers {
        if i < next_pointer { other.owner <= id } else { other.owner >= id }
      }

      invariant every offset in 0..part.size {
        if any i, other in contents.pointers {
          i < next_pointer
            and other.owner == id
            and other.offset <= offset < other.offset + pointer_size
        } {
          old_value[offset] == 0 and new_value[offset] == 0
        } else {
          byte_of(contents, before, id, offset) == old_value[offset]
            and byte_of(contents, after, id, offset) == new_value[offset]
        }
      }

      old_value[pointer.offset..][..pointer_size].fill(0)
      new_value[pointer.offset..][..pointer_size].fill(0)
      next_pointer += 1
    }

    if old_value != new_value { return false }
  }

  true
}

// Sets `value` to the object's bytes, with each movable field read from wherever it is.
fn gather(contents: Catalog, from: Image, object: PartId, edit value: List<u8>) {
  proved require contents.is_sound() and contents.has_object(object)
  claim value.size == contents.part(object).size
  claim every offset, byte in value { byte_of(contents, from, object, offset) == byte }

  value.clear()
  value.extend(from.bytes[from.layout.starts[object]..][..contents.parts[object].size])
  for index, field in contents.fields(object) {
    invariant every offset, byte in value {
      if contents.home(object, offset) <= object + index {
        byte_of(contents, from, object, offset) == byte
      }
    }

    start = from.layout.starts[object + 1 + index]
    value[field.offset..field.end()].copy_from(from.bytes[start..start + field.size])
  }
}
