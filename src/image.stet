// An image's bytes, and where its pointers lead.
import ./catalog { Catalog, Layout, PartId, Pointer, pointer_size }
import ./words { Mistake }

// A pointer that isn't null, in terms that no arrangement changes.
pub data Link {
  holder: PartId,       // The object or movable field that it's in.
  offset: Size,         // Where it is in the holder.
  target: PartId,       // Always an object.
  target_offset: Size,  // The byte that it points at, or just past if `is_end`.
  is_end: Bool,
}

// Only `Image.new` makes one, so no two of its parts overlap, and no pointer dangles.
pub type Image {
  pub readonly layout: Layout,
  pub readonly bytes: List<u8>,
  pub readonly links: List<Link>,
}

pub fn Image.new(contents: Catalog, take layout: Layout, take bytes: List<u8>) -> Image {
  require layout.size == bytes.size

  directory = Directory(contents, layout)
  var links = List<Link>()
  for pointer in contents.pointers {
    link = follow(pointer, contents, layout, bytes, directory) catch e {
      fail Mistake {
        message: "the pointer at {contents.describe(pointer.owner)}+{pointer.offset} {e.message}",
      }
    }

    if link is some(found) { links.push(found) }
  }

  Image { layout, bytes, links }
}

// Counts the bytes that aren't 0 and are in no object or field. A new arrangement leaves them out.
pub fn Image.stray_bytes(self, contents: Catalog) -> Int {
  var count = 0, end = 0
  for extent in sorted_extents(contents, @layout) {
    count += @bytes[end..extent.start].count(byte => byte != 0)
    end = extent.end
  }

  count + @bytes[end..].count(byte => byte != 0)
}

// Returns none for a null pointer.
fn follow(
  pointer: Pointer,
  contents: Catalog,
  layout: Layout,
  bytes: [u8],
  directory: Directory,
) -> Link? {
  holder = contents.part_at(pointer.owner, pointer.offset)
  for byte in 1..pointer_size {
    if contents.part_at(pointer.owner, pointer.offset + byte) != holder {
      fail Mistake { message: "is only partly in a movable field" }
    }
  }

  offset = pointer.offset - contents.parts[holder].offset
  address = bytes.load_le64(layout.starts[holder] + offset)
  if address == 0 { return none }

  byte_at = i128(address) - contents.base - Int(pointer.is_end)
  if Size.of(byte_at) is some(at)
      and directory.find(at) is some(found)
      and contents.is_object(found.id) {
    link = Link {
      holder,
      offset,
      target: found.id,
      target_offset: at - found.start,
      is_end: pointer.is_end,
    }

    if link.pinned_field(contents) is some(field)
        and layout.is_separated(field, contents.parts[field]) {
      fail Mistake { message: "leads to a field that has left its object" }
    }

    return link
  }

  fail Mistake { message: "holds 0x{address.hex(1)}, which is in no object" }
}

// Code that has a pointer into a movable field reads it in place, so that field has to stay. But a
// pointer to an object's first byte stands for the object, whatever field is there.
pub fn Link.pinned_field(self, contents: Catalog) -> PartId? {
  if @target_offset == 0 and not @is_end { return none }
  part = contents.part_at(@target, @target_offset)
  if part == @target { none } else { part }
}

// The bytes that an object or a separated field takes up.
data Extent { start: Size, end: Size, id: PartId }

fn sorted_extents(contents: Catalog, layout: Layout) -> List<Extent> {
  var extents = List<Extent>()
  for id, part in contents.parts {
    if part.owner == id or layout.is_separated(id, part) {
      extents.push(Extent { start: layout.starts[id], end: layout.starts[id] + part.size, id })
    }
  }

  extents.sort_by_int(extent => extent.start)
  extents
}

// Finds what's at a position in the image.
type Directory {
  extents: List<Extent>,       // In order of position.
  first_in_block: List<Size>,  // For each block, the first extent that ends after its start.
}

// Blocks this small leave a search only a cache line or two of extents.
const block_size = 256

// Fails if two parts overlap.
fn Directory.new(contents: Catalog, layout: Layout) -> Directory {
  extents = sorted_extents(contents, layout)
  var first_in_block = List<Size>()
  for index, extent in extents {
    if index > 0 and extents[index - 1].end > extent.start {
      fail Mistake {
        message: "{contents.describe(extents[index - 1].id)} overlaps {contents.describe(extent.id)}",
      }
    }

    first_in_block.grow_to(extent.end.ceil_div(block_size), index)
  }

  Directory { extents, first_in_block }
}

fn Directory.find(self, position: Size) -> Extent? {
  var index = try @first_in_block.get(position / block_size)
  while (try @extents.get(index)).end <= position { index += 1 }
  if @extents[index].start <= position { @extents[index] } else { none }
}
