// Builds the image that a layout describes, and checks that it means the same as the original.
import ./catalog { Catalog, Layout, PartId, pointer_size }
import ./image { Image }

// A layout comes from the planner, so a bad one is a bug. This panics and doesn't return it.
pub fn rearranged(contents: Catalog, original: Image, take layout: Layout) -> Image {
  claim result.layout == old layout
  claim keeps_objects(contents, original, result)

  bytes = moved_bytes(contents, original, layout)
  moved = Image(contents, layout, bytes) catch e { panic("the new image is unsound: {e.message}") }
  if not keeps_objects(contents, original, moved) { panic("the new image changes an object") }
  moved
}

fn moved_bytes(contents: Catalog, original: Image, layout: Layout) -> List<u8> {
  var bytes = List.filled(layout.size, u8(0))
  for id, part in contents.parts {
    if layout.is_separated(id, part) {
      bytes[layout.starts[part.owner] + part.offset..][..part.size].fill(0)
    }

    // A field comes after its object, so it replaces whatever the object brought along.
    from = original.bytes[original.layout.starts[id]..][..part.size]
    bytes[layout.starts[id]..][..part.size].copy_from(from)
  }

  for link in original.links {
    address = contents.base + layout.starts[link.target] + link.target_offset + Int(link.is_end)
    bytes.store_le64(layout.starts[link.holder] + link.offset, u64(address))
  }

  bytes
}

// Whether every object has the same links and values in both images, and is aligned in the second.
// Each image's links were found from its own bytes.
pub fn keeps_objects(contents: Catalog, before: Image, after: Image) -> Bool {
  if before.links != after.links { return false }

  var old_value = List<u8>(), new_value = List<u8>(), next_pointer = 0
  for id, part in contents.parts {
    if after.layout.starts[id] % part.align != 0 { return false }
    if part.owner != id { continue }

    gather(contents, before, id, edit old_value)
    gather(contents, after, id, edit new_value)
    while contents.pointers.get(next_pointer) is some(pointer) and pointer.owner == id {
      old_value[pointer.offset..][..pointer_size].fill(0)
      new_value[pointer.offset..][..pointer_size].fill(0)
      next_pointer += 1
    }

    if old_value != new_value { return false }
  }

  true
}

// Sets `value` to the object's bytes, with each movable field read from wherever it is.
fn gather(contents: Catalog, from: Image, object: PartId, edit value: List<u8>) {
  value.clear()
  value.extend(from.bytes[from.layout.starts[object]..][..contents.parts[object].size])
  for index, field in contents.fields(object) {
    start = from.layout.starts[object + 1 + index]
    value[field.offset..field.end()].copy_from(from.bytes[start..start + field.size])
  }
}
