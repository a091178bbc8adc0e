// An image's bytes, and where its pointers lead.
import ./catalog { Catalog, Layout, Part, PartId, Pointer, pointer_size }
import ./words { Mistake }

// A pointer that isn't null, in terms that no arrangement changes.
pub data Link {
  holder: PartId,  // The object or movable field that it's in.
  offset: Size,    // Where it is in the holder.
  target: Target,
}

pub type Target = inside(Spot) | external(address: u64)

// A byte of an object. A pointer points at it, or just past it if `is_end`.
pub data Spot { object: PartId, offset: Size, is_end: Bool }

// Only `Image.new` makes one, so no two of its parts overlap, no pointer dangles, and no external
// one leads into it.
pub type Image {
  pub readonly layout: Layout,
  pub readonly bytes: List<u8>,
  pub readonly links: List<Link>,
}

pub fn Image.new(contents: Catalog, take layout: Layout, take bytes: List<u8>) -> Image {
  require layout.size == bytes.size
  proved require contents.is_sound() and layout.fits(contents.parts)
  claim if succeeds {
    result.is_of(contents) and result.layout == old layout and result.bytes == old bytes
  }

  // No sound image is refused, and its links can only be one thing.
  claim every expected: List<Link> {
    if is_image(contents, old layout, old bytes, expected) { succeeds and result.links == expected }
  }

  directory = Directory(contents, layout)
  var links = List<Link>()
  for at, pointer in contents.pointers {
    // Each pointer so far has its link, unless it's null.
    invariant are_links_of(links, contents.pointers[..at], contents, layout, bytes)

    link = follow(pointer, contents, layout, bytes, directory) catch e {
      fail Mistake {
        message: "the pointer at {contents.describe(pointer.owner)}+{pointer.offset} {e.message}",
      }
    }

    if link is some(found) { links.push(found) }
  }

  Image { layout, bytes, links }
}

// Counts the bytes that aren't 0 and are in no object or field. A new arrangement leaves them out.
pub fn Image.stray_bytes(self, contents: Catalog) -> Int {
  var count = 0, end = 0
  for extent in sorted_extents(contents, @layout) {
    count += @bytes[end..extent.start].count(byte => byte != 0)
    end = extent.end
  }

  count + @bytes[end..].count(byte => byte != 0)
}

// Returns the bare ends that hold the same address as a plain pointer of their own object, in the
// map's order. Each may be the end of an empty array, which a new arrangement would tear apart.
pub fn Image.doubtful_ends(self, contents: Catalog) -> List<Pointer> {
  proved require @is_of(contents)

  var ends = List<Pointer>()
  for pointers in contents.pointers.chunks_by(pointer => pointer.owner) {
    if not pointers.any(pointer => pointer.role is :bare_end) { continue }

    var starts = Set<u64>()
    for pointer in pointers {
      if pointer.role is :plain { starts.add(read_address(pointer, contents, @layout, @bytes)) }
    }

    for pointer in pointers {
      address = read_address(pointer, contents, @layout, @bytes)
      if pointer.role is :bare_end and address != 0 and starts.has(address) { ends.push(pointer) }
    }
  }

  ends
}

// Whether a new image with this layout would have one of the external addresses on its pages.
pub fn Image.would_cover_external(self, contents: Catalog, layout: Layout) -> Bool {
  claim result == not clears_externals(layout, contents, @links)

  @links.any(
    link => link.target is :external(address) and contents.is_on_pages(address, layout.size)
  )
}

// Returns none for a null pointer.
fn follow(
  pointer: Pointer,
  contents: Catalog,
  layout: Layout,
  bytes: [u8],
  directory: Directory,
) -> Link? {
  proved require contents.is_sound() and contents.pointers.has(pointer)
  proved require layout.fits(contents.parts) and layout.size == bytes.size
  proved require layout.keeps_apart(contents.parts) and directory.lists(contents.parts, layout)
  spec is_null = address_in(pointer, contents, layout, bytes) == 0
  spec is_well_formed = is_whole(pointer, contents) and has_its_start(pointer, contents)
  claim if succeeds { is_well_formed and (result is none) == is_null }
  claim if succeeds and result is some(link) { link.describes(pointer, contents, layout, bytes) }
  claim if is_well_formed and is_null { succeeds }
  claim every link: Link {
    if is_well_formed and link.describes(pointer, contents, layout, bytes) { succeeds }
  }

  // A mistake in the map is refused even if the pointer is null.
  check_whole(pointer, contents)
  check_start(pointer, contents)
  address = read_address(pointer, contents, layout, bytes)
  if address == 0 { return none }

  target: Target = match pointer.role {
    :plain => :inside(find_spot(address, contents, directory, is_end: false))
    :bare_end => :inside(find_spot(address, contents, directory, is_end: true))
    :end_of(offset) => {
      start = Pointer { owner: pointer.owner, offset, role: :plain }
      :inside(
        find_array_end(address, read_address(start, contents, layout, bytes), contents, directory)
      )
    }
    :external => external_target(address, contents, layout)
  }

  if target is :inside(spot) { check_in_place(spot, contents, layout) }
  holder = contents.part_at(pointer.owner, pointer.offset)
  Link { holder, offset: pointer.offset - contents.parts[holder].offset, target }
}

// Returns the byte of an object that's at this address, or just before it if `is_end`.
fn find_spot(address: u64, contents: Catalog, directory: Directory, is_end: Bool) -> Spot {
  proved require is_index(directory.first_in_block, directory.extents)

  if Size.of(i128(address) - contents.base - Int(is_end)) is some(at)
      and directory.find(at) is some(found)
      and contents.is_object(found.id) {
    return Spot { object: found.id, offset: at - found.start, is_end }
  }

  fail Mistake { message: misplaced(address, "in no object") }
}

// Returns where an end leads, from the addresses that it and its start hold.
fn find_array_end(end: u64, start: u64, contents: Catalog, directory: Directory) -> Spot {
  proved require is_index(directory.first_in_block, directory.extents)

  if start == 0 { fail Mistake { message: "isn't null, but its start is" } }
  if end < start { fail Mistake { message: misplaced(end, "below its start") } }

  // An empty array has no last byte to be just past, so its end leads wherever its start does.
  spot = find_spot(end, contents, directory, is_end: end != start)
  longest = spot.offset + Int(spot.is_end)  // An array that began at the object's first byte.
  if i128(end) - start > longest {
    fail Mistake { message: misplaced(end, "past the end of its start's object") }
  }

  spot
}

fn external_target(address: u64, contents: Catalog, layout: Layout) -> Target {
  if contents.is_on_pages(address, layout.size) {
    fail Mistake { message: "is marked external, but {misplaced(address, "on the image's pages")}" }
  }

  :external(address)
}

fn misplaced(address: u64, place: Str) -> Text { "holds 0x{address.hex(1)}, which is {place}" }

fn check_in_place(spot: Spot, contents: Catalog, layout: Layout) {
  if spot.pinned_field(contents) is some(field)
      and layout.is_separated(field, contents.parts[field]) {
    fail Mistake { message: "leads to a field that has left its object" }
  }
}

fn check_whole(pointer: Pointer, contents: Catalog) {
  proved require contents.is_sound() and contents.pointers.has(pointer)
  claim succeeds == is_whole(pointer, contents)

  holder = contents.part_at(pointer.owner, pointer.offset)
  for byte in 1..pointer_size {
    if contents.part_at(pointer.owner, pointer.offset + byte) != holder {
      fail Mistake { message: "is only partly in a movable field" }
    }
  }
}

fn check_start(pointer: Pointer, contents: Catalog) {
  proved require contents.is_sound()
  claim succeeds == has_its_start(pointer, contents)

  start = pointer.start() else return
  if not contents.has_pointer(start) {
    fail Mistake { message: "is the end of {start.offset}, which isn't a plain pointer" }
  }

  // A start that's listed later hasn't been checked yet.
  check_whole(start, contents) catch e {
    fail Mistake { message: "is the end of {start.offset}, which {e.message}" }
  }
}

fn read_address(pointer: Pointer, contents: Catalog, layout: Layout, bytes: [u8]) -> u64 {
  proved require contents.is_sound() and contents.pointers.has(pointer)
  claim result == address_in(pointer, contents, layout, bytes)

  holder = contents.part_at(pointer.owner, pointer.offset)
  bytes.load_le64(layout.starts[holder] + pointer.offset - contents.parts[holder].offset)
}

// Code that has a pointer into a movable field reads it in place, so that field has to stay. But a
// pointer to an object's first byte stands for the object, whatever field is there.
pub fn Spot.pinned_field(self, contents: Catalog) -> PartId? {
  claim if contents.is_sound() and contents.has_object(@object) {
    every layout: Layout {
      @finds_its_byte(contents, layout)
        == not (result is some(field) and layout.stands_alone(field, contents.part(field)))
    }
  }

  claim if contents.is_sound() and contents.has_object(@object) and result is some(field) {
    contents.is_field_at(field, @object, @offset)
  }

  if @offset == 0 and not @is_end { return none }
  part = contents.part_at(@object, @offset)
  if part == @object { none } else { part }
}

// The bytes that an object or a separated field takes up.
data Extent { start: Size, end: Size, id: PartId }

// There's one extent for each of the first `count` parts that stands alone, and no other.
spec fn are_extents(extents: [Extent], parts: [Part], count: Int, layout: Layout) -> Bool {
  (every extent in extents {
    extent.id < count
      and extent.id < parts.size
      and layout.stands_alone(extent.id, parts[extent.id])
      and extent.start == layout.start(extent.id)
      and extent.end == extent.start + parts[extent.id].size
  })
    and every id, part in parts {
      if id < count and layout.stands_alone(id, part) {
        any extent in extents { extent.id == id }
      }
    }
}

fn sorted_extents(contents: Catalog, layout: Layout) -> List<Extent> {
  claim are_extents(result, contents.parts, contents.parts.size, layout)
  claim every j, later in result {
    every i in 0..j { result[i].id != later.id and result[i].start <= later.start }
  }

  var extents = List<Extent>()
  for id, part in contents.parts {
    invariant are_extents(extents, contents.parts, id, layout)
    invariant every j, later in extents {
      every i in 0..j { extents[i].id != later.id }
    }

    if part.owner == id or layout.is_separated(id, part) {
      extents.push(Extent { start: layout.starts[id], end: layout.starts[id] + part.size, id })
    }
  }

  extents.sort_by_int(extent => extent.start)
  extents
}

// Finds what's at a position in the image.
type Directory {
  extents: List<Extent>,       // In order of position.
  first_in_block: List<Size>,  // For each block, the first extent that ends after its start.
}

// Blocks this small leave a search only a cache line or two of extents.
const block_size = 256

spec fn Directory.lists(self, parts: [Part], layout: Layout) -> Bool {
  are_extents(@extents, parts, parts.size, layout) and is_index(@first_in_block, @extents)
}

// The extents don't overlap, and a search that begins at a block's first extent misses none.
spec fn is_index(first_in_block: [Size], extents: [Extent]) -> Bool {
  (every j, later in extents {
    every i in 0..j { extents[i].end <= later.start }
  })
    and (every extent in extents { extent.end <= first_in_block.size * block_size })
    and every block, first in first_in_block {
      every i, extent in extents { i >= first or extent.end <= block * block_size }
    }
}

// Fails if two parts overlap.
fn Directory.new(contents: Catalog, layout: Layout) -> Directory {
  proved require contents.is_sound()
  claim succeeds == layout.keeps_apart(contents.parts)
  claim if succeeds { result.lists(contents.parts, layout) }

  extents = sorted_extents(contents, layout)
  var first_in_block = List<Size>()
  for index, extent in extents {
    invariant is_index(first_in_block, extents[..index])
    invariant every first in first_in_block { first <= index }

    if index > 0 and extents[index - 1].end > extent.start {
      fail Mistake {
        message: "{contents.describe(extents[index - 1].id)} overlaps {contents.describe(extent.id)}",
      }
    }

    first_in_block.grow_to(extent.end.ceil_div(block_size), index)
  }

  Directory { extents, first_in_block }
}

fn Directory.find(self, position: Size) -> Extent? {
  proved require is_index(@first_in_block, @extents)
  claim if result is some(found) { @extents.has(found) and found.start <= position < found.end }
  claim every extent in @extents {
    if extent.start <= position < extent.end { result == extent }
  }

  var index = try @first_in_block.get(position / block_size)
  while (try @extents.get(index)).end <= position { index += 1 }

  if @extents[index].start <= position { @extents[index] } else { none }
}

// The rest of this file defines the terms that other modules' claims use.

// Whether the link says where this pointer is, and which byte of which object is at its address.
// For an external pointer, it has the address itself, which is outside the image's pages.
pub spec fn Link.describes(
  self,
  pointer: Pointer,
  contents: Catalog,
  layout: Layout,
  bytes: [u8],
) -> Bool {
  @holder == contents.home(pointer.owner, pointer.offset)
    and @offset == pointer.offset - contents.part(@holder).offset
    and address_in(pointer, contents, layout, bytes) == @address(contents, layout)
    and match @target {
      :inside(spot) => pointer.role is not :external
        and spot.suits_role(pointer, contents, layout, bytes)
        and contents.has_object(spot.object)
        and spot.offset < contents.part(spot.object).size
        and spot.finds_its_byte(contents, layout)
      :external(address) => pointer.role is :external
        and address != 0
        and not contents.is_on_pages(address, layout.size)
    }
}

// An end that names its start has that start in its own target, and is only past a byte if it's
// past the start.
pub spec fn Spot.suits_role(
  self,
  pointer: Pointer,
  contents: Catalog,
  layout: Layout,
  bytes: [u8],
) -> Bool {
  start = pointer.start() else return @is_end == (pointer.role is :bare_end)
  first = address_in(start, contents, layout, bytes) - contents.base - layout.start(@object)
  if @is_end { 0 <= first <= @offset } else { first == @offset }
}

pub spec fn Link.address(self, contents: Catalog, layout: Layout) -> Int {
  match @target {
    :inside(spot) => contents.base + layout.start(spot.object) + spot.offset + Int(spot.is_end)
    :external(address) => Int(address)
  }
}

// The byte that it points at hasn't left its object, unless it just stands for the whole object.
pub spec fn Spot.finds_its_byte(self, contents: Catalog, layout: Layout) -> Bool {
  (@offset == 0 and not @is_end)
    or layout.position(contents, @object, @offset) == layout.start(@object) + @offset
}

// The address that the pointer holds.
pub spec fn address_in(pointer: Pointer, contents: Catalog, layout: Layout, bytes: [u8]) -> Int {
  word_at(bytes, layout.position(contents, pointer.owner, pointer.offset))
}

pub spec fn word_at(bytes: [u8], at: Int) -> Int {
  opaque
  if 0 <= at <= bytes.size - pointer_size { Int(bytes.load_le64(at)) } else { 0 }
}

// All of the pointer's bytes are in one part, so they stay together.
pub spec fn is_whole(pointer: Pointer, contents: Catalog) -> Bool {
  every offset in pointer.offset..pointer.offset + pointer_size {
    contents.home(pointer.owner, offset) == contents.home(pointer.owner, pointer.offset)
  }
}

// If it names a start, that's a plain pointer of the same object.
pub spec fn has_its_start(pointer: Pointer, contents: Catalog) -> Bool {
  if pointer.start() is some(start) { contents.pointers.has(start) and is_whole(start, contents) }
}

pub spec fn not_null(
  pointers: [Pointer],
  contents: Catalog,
  layout: Layout,
  bytes: [u8],
) -> [Pointer] {
  pointers.filter(pointer => address_in(pointer, contents, layout, bytes) != 0)
}

// There's a link for each pointer that isn't null, in the same order.
pub spec fn are_links_of(
  links: [Link],
  pointers: [Pointer],
  contents: Catalog,
  layout: Layout,
  bytes: [u8],
) -> Bool {
  live = not_null(pointers, contents, layout, bytes)
  links.size == live.size
    and every i, link in links { link.describes(live[i], contents, layout, bytes) }
}

// Whether the image's objects can be laid out like this: aligned and apart, with every field that a
// pointer leads into still in its object.
pub spec fn can_hold(layout: Layout, contents: Catalog, links: [Link]) -> Bool {
  layout.fits(contents.parts)
    and layout.aligns(contents.parts)
    and layout.keeps_apart(contents.parts)
    and every link in links {
      if link.target is :inside(spot) { spot.finds_its_byte(contents, layout) }
    }
}

pub spec fn clears_externals(layout: Layout, contents: Catalog, links: [Link]) -> Bool {
  every link in links {
    if link.target is :external(address) { not contents.is_on_pages(address, layout.size) }
  }
}

// Whether these make an image of the catalog, in which nothing overlaps, is torn or dangles.
pub spec fn is_image(contents: Catalog, layout: Layout, bytes: [u8], links: [Link]) -> Bool {
  contents.is_sound()
    and layout.fits(contents.parts)
    and layout.size == bytes.size
    and layout.keeps_apart(contents.parts)
    and (every pointer in contents.pointers {
      is_whole(pointer, contents) and has_its_start(pointer, contents)
    })
    and are_links_of(links, contents.pointers, contents, layout, bytes)
}

pub spec fn Image.is_of(self, contents: Catalog) -> Bool {
  is_image(contents, @layout, @bytes, @links)
}
