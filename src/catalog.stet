// What an image holds, whatever its arrangement.
import ./words { is_word }

// A position in `Catalog.parts`.
pub type PartId = Size

pub const pointer_size = 8

// From a single byte, which suits small tests, to the largest page of common processors.
pub type PageSize = Int where 1 <= it <= 1 << 30 and it.is_power_of_two()

// Something that can be given a place of its own: an object, or a movable field of one.
pub data Part {
  owner: PartId,  // An object is its own owner.
  offset: Size,   // Where it begins in its owner.
  size: Size,
  align: PageSize,
  field_count: Size = 0,  // An object's movable fields come right after it, in order of offset.
}

// A field that holds a little-endian address, or 0.
pub data Pointer { owner: PartId, offset: Size, role: Role }

pub type Role =
  | plain     // It points at a byte of its target.
  | bare_end  // It points just past one.
  // It ends the array that begins where its owner's pointer at `start` leads.
  | end_of(start: Size)
  | external  // It leads to the program or a library, so it's fixed but never followed.

// The bytes of an object that a `write` line or a `likely` line names.
pub data Line { object: PartId, offset: Size, size: Size }

pub data Catalog {
  base: Size,  // The address of the image's first byte, as its pointers have it.
  page_size: PageSize,
  names: Map<Text, PartId> = Map(),  // In the same order as `parts`.
  parts: List<Part> = [],
  pointers: List<Pointer> = [],  // In order of owner, and then of offset.
  likely: List<Line> = [],       // Bytes that any worker may write, in the same order.
}

// Where each part begins in an image. A field that's inside its object has a start too.
pub data Layout { starts: List<Size> = [], size: Size }

pub fn Part.end(self) -> Size { @offset + @size }

// The plain pointer that this one names as its start. The map may not have such a pointer.
pub fn Pointer.start(self) -> Pointer? {
  if @role is :end_of(offset) { Pointer { owner: @owner, offset, role: :plain } } else { none }
}

pub fn Catalog.is_object(self, id: PartId) -> Bool { @parts[id].owner == id }

pub fn Catalog.fields(self, object: PartId) -> [Part] { @parts[object + 1..@fields_end(object)] }

// One more than the id of the object's last field.
pub fn Catalog.fields_end(self, object: PartId) -> Int { object + 1 + @parts[object].field_count }

// Returns the movable field that has this byte of the object, or else the object.
pub fn Catalog.part_at(self, object: PartId, offset: Size) -> PartId {
  claim if @is_sound() and @has_object(object) { result == @home(object, offset) }

  fields = @fields(object)
  index = fields.partition_point(field => field.end() <= offset)
  if index < fields.size and fields[index].offset <= offset { object + 1 + index } else { object }
}

pub fn Catalog.has_pointer(self, wanted: Pointer) -> Bool {
  claim if @is_sound() { result == @pointers.has(wanted) }

  index = @pointers.partition_point(
    pointer => (pointer.owner, pointer.offset) < (wanted.owner, wanted.offset)
  )

  @pointers.get(index) == wanted
}

// Whether the address is from the base to the end of the last page of an image of this size.
pub fn Catalog.is_on_pages(self, address: u64, image_size: Size) -> Bool {
  @base <= i128(address) < @base + image_size.round_up(@page_size)
}

// This searches all the names, so it only suits messages.
pub fn Catalog.describe(self, id: PartId) -> Text {
  part = @parts[id]
  for name, object in @names {
    if object == id { return name }
    if object == part.owner { return "{name}+{part.offset}" }
  }

  panic("every object has a name")
}

// Whether this is a field that has left its object.
pub fn Layout.is_separated(self, id: PartId, part: Part) -> Bool {
  @starts[id] != @starts[part.owner] + part.offset
}

// The rest of this file defines the terms that claims use.

pub spec fn Catalog.part(self, id: Int) -> Part {
  @parts.get(id) else Part { owner: 0, offset: 0, size: 0, align: 1 }
}

pub spec fn Catalog.has_object(self, id: Int) -> Bool {
  0 <= id < @parts.size and @parts[id].owner == id
}

// Whether `id` is a movable field that has this byte of the object.
pub spec fn Catalog.is_field_at(self, id: Int, object: Int, offset: Int) -> Bool {
  0 <= id < @parts.size
    and id != object
    and @parts[id].owner == object
    and @parts[id].offset <= offset < @parts[id].offset + @parts[id].size
}

// The part that holds this byte of the object: a movable field that has it, or else the object.
pub spec fn Catalog.home(self, object: Int, offset: Int) -> Int {
  opaque

  claim result == object or @is_field_at(result, object, offset)
  claim every id in 0..@parts.size {
    if @is_field_at(id, object, offset) { result != object }
  }

  range_list(0, @parts.size).find_where(id => @is_field_at(id, object, offset)) else object
}

// Whether the line names a byte that's held at this offset in this part.
pub spec fn Line.names(self, contents: Catalog, part: Int, byte: Int) -> Bool {
  offset = contents.part(part).offset + byte
  @offset <= offset < @offset + @size and contents.home(@object, offset) == part
}

// What every map that's accepted has in common.
pub spec fn Catalog.is_sound(self) -> Bool {
  @base > 0
    and @base % @page_size == 0
    and (every _, id in @names { @has_object(id) })
    and are_names_of(@names.entry_list(), @parts)
    and are_nested(@parts, @page_size)
    and are_grouped(@parts)
    and are_in_objects(@pointers, @parts)
    and are_in_order(@pointers)
    and are_marks_of(@likely, @parts)
}

// Each object has a name of one word, and they're in the objects' order.
pub spec fn are_names_of(entries: [MapEntry<Text, PartId>], parts: [Part]) -> Bool {
  opaque
  (every j, entry in entries {
    is_word(entry.key)
      and entry.value < parts.size
      and every i in 0..j { entries[i].value < entry.value }
  })
    and every id, part in parts {
      part.owner != id or any entry in entries { entry.value == id }
    }
}

// Each part is inside an object, and is aligned wherever that object is.
pub spec fn are_nested(parts: [Part], page_size: Int) -> Bool {
  every id, part in parts {
    part.owner <= id
      and parts[part.owner].owner == part.owner
      and (part.owner == id or part.field_count == 0)
      and part.size > 0
      and part.offset + part.size <= parts[part.owner].size
      and part.align <= parts[part.owner].align <= page_size
      and is_aligned(part.offset, part.align)
  }
}

// Each object is followed by its fields, which are in order and share no byte.
pub spec fn are_grouped(parts: [Part]) -> Bool {
  every first, earlier in parts {
    (earlier.owner != first or first + earlier.field_count < parts.size)
      and every id in first + 1..parts.size {
        if earlier.owner == first {
          (parts[id].owner == first) == (id <= first + earlier.field_count)
        } else {
          parts[id].owner != earlier.owner or earlier.offset + earlier.size <= parts[id].offset
        }
      }
  }
}

pub spec fn are_in_objects(pointers: [Pointer], parts: [Part]) -> Bool {
  every pointer in pointers {
    pointer.owner < parts.size
      and parts[pointer.owner].owner == pointer.owner
      and pointer.offset + pointer_size <= parts[pointer.owner].size
  }
}

// So no two share a byte.
pub spec fn are_in_order(pointers: [Pointer]) -> Bool {
  every j, later in pointers {
    every i in 0..j {
      pointers[i].owner < later.owner
        or (pointers[i].owner == later.owner and pointers[i].offset + pointer_size <= later.offset)
    }
  }
}

// Each line has some bytes of an object, and they're in order and share no byte.
pub spec fn are_marks_of(likely: [Line], parts: [Part]) -> Bool {
  opaque
  every j, later in likely {
    later.object < parts.size
      and parts[later.object].owner == later.object
      and later.size > 0
      and later.offset + later.size <= parts[later.object].size
      and every i in 0..j {
        likely[i].object < later.object
          or (likely[i].object == later.object
            and likely[i].offset + likely[i].size <= later.offset)
      }
  }
}

pub spec fn is_aligned(position: Int, align: PageSize) -> Bool {
  opaque
  position % align == 0
}

// Since alignments are powers of two, a stricter one meets any looser one too.
pub proof fn aligned_sum(start: Int, strict: PageSize, offset: Int, loose: PageSize) {
  require start >= 0 and offset >= 0 and loose <= strict
  require is_aligned(start, strict) and is_aligned(offset, loose)
  claim is_aligned(start + offset, loose)
}

pub spec fn Layout.start(self, id: Int) -> Int { @starts.get(id) else 0 }

// Where this byte of the object is in the image.
pub spec fn Layout.position(self, contents: Catalog, object: Int, offset: Int) -> Int {
  home = contents.home(object, offset)
  @start(home) + offset - contents.part(home).offset
}

// Every part is inside the image.
pub spec fn Layout.fits(self, parts: [Part]) -> Bool {
  @starts.size == parts.size and every id, part in parts { @starts[id] + part.size <= @size }
}

pub spec fn Layout.aligns(self, parts: [Part]) -> Bool {
  every id, part in parts { is_aligned(@start(id), part.align) }
}

// Whether this is an object, or a field that has left its object.
pub spec fn Layout.stands_alone(self, id: Int, part: Part) -> Bool {
  part.owner == id or @start(id) != @start(part.owner) + part.offset
}

// No two objects or separated fields share a byte.
pub spec fn Layout.keeps_apart(self, parts: [Part]) -> Bool {
  every a, first in parts {
    every b, second in parts {
      if a != b and @stands_alone(a, first) and @stands_alone(b, second) {
        @start(a) + first.size <= @start(b) or @start(b) + second.size <= @start(a)
      }
    }
  }
}
