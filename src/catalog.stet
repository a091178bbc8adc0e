// What an image holds, whatever its arrangement.

// A position in `Catalog.parts`.
pub type PartId = Size

pub const pointer_size = 8

// From a single byte, which suits small tests, to the largest page of common processors.
pub type PageSize = Int where 1 <= it <= 1 << 30

// Something that can be given a place of its own: an object, or a movable field of one.
pub data Part {
  owner: PartId,  // An object is its own owner.
  offset: Size,   // Where it begins in its owner.
  size: Size,
  align: PageSize,
  field_count: Size = 0,  // An object's movable fields come right after it, in order of offset.
}

// A field that holds a little-endian address in the image, or 0.
pub data Pointer {
  owner: PartId,
  offset: Size,
  is_end: Bool,  // It points just past a byte of its target, as the end of an array does.
}

pub data Catalog {
  base: Size,  // The address of the image's first byte, as its pointers have it.
  page_size: PageSize,
  names: Map<Text, PartId> = Map(),  // In the same order as `parts`.
  parts: List<Part> = [],
  pointers: List<Pointer> = [],  // In order of owner, and then of offset.
}

// Where each part begins in an image. A field that's inside its object has a start too.
pub data Layout { starts: List<Size> = [], size: Size }

pub fn Part.end(self) -> Size { @offset + @size }

pub fn Catalog.is_object(self, id: PartId) -> Bool { @parts[id].owner == id }

pub fn Catalog.fields(self, object: PartId) -> [Part] {
  @parts[object + 1..object + 1 + @parts[object].field_count]
}

// Returns the movable field that has this byte of the object, or else the object.
pub fn Catalog.part_at(self, object: PartId, offset: Size) -> PartId {
  fields = @fields(object)
  index = fields.partition_point(field => field.end() <= offset)
  if index < fields.size and fields[index].offset <= offset { object + 1 + index } else { object }
}

// This searches all the names, so it only suits messages.
pub fn Catalog.describe(self, id: PartId) -> Text {
  part = @parts[id]
  for name, object in @names {
    if object == id { return name }
    if object == part.owner { return "{name}+{part.offset}" }
  }

  panic("every object has a name")
}

// Whether this is a field that has left its object.
pub fn Layout.is_separated(self, id: PartId, part: Part) -> Bool {
  @starts[id] != @starts[part.owner] + part.offset
}
