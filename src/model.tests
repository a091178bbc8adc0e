// A slow model of the spec, which knows only the files' formats and calls none of the program.
import random

const base = 0x40_0000

data Field { offset: Int, size: Int, align: Int }

data Link {
  offset: Int,
  target: Int?,
  byte: Int,
  is_end: Bool,
  array: Array? = none,
  external: u64? = none,  // What an external pointer holds. It has no target.
}

// For an end that names its start. Its link has that start's byte, and its target unless it's null.
data Array { start: Int, length: Int }

data Thing {
  align: Int,
  value: List<u8>,
  fields: List<Field>,
  links: List<Link>,
  likely: List<(Int, Int)> = [],
}

data Kind { workers: Int, fixes: Bool, written: List<(Int, Int, Int)> }

// Objects and traces, with no addresses.
pub data World { page: Int, things: List<Thing>, kinds: List<Kind> }

// Where each byte of each object is, and where each object's body is.
pub data Places { bodies: List<Int> = [], bytes: List<List<Int>> = [] }

pub fn generate(seed: u32, page: Int) -> World {
  var rng = random.new(seed)
  var things = List.filled_by(1 + rng.below(25), _ => random_thing(edit rng, page))
  sizes = things.map(thing => thing.value.size)
  for edit thing in things {
    for edit link in thing.links {
      target = rng.below(sizes.size)
      if rng.below(4) > 0 { link.target = target }
      if rng.below(3) == 0 { link.byte = rng.below(sizes[target]) }
    }
  }

  kinds = random_kinds(edit rng, sizes)
  for edit thing in things { make_arrays(edit rng, edit thing.links, sizes) }
  if rng.below(2) == 0 {
    for edit thing in things { mark_likely(edit rng, edit thing) }
  }

  if rng.below(2) == 0 {
    span = image_size(things).round_up(page)
    for edit thing in things { make_externals(edit rng, edit thing.links, span) }
  }

  World { page, things, kinds }
}

// The same objects, with another fleet whose kinds have the same names.
pub fn World.with_other_workers(self, seed: u32) -> World {
  var rng = random.new(~seed)
  World { ..self, kinds: random_kinds(edit rng, @things.map(thing => thing.value.size)) }
}

fn random_kinds(edit rng: random.Rng, sizes: [Int]) -> List<Kind> {
  // Now and then there are more kinds than the planner has teams.
  kind_count = if rng.below(10) == 0 { 70 } else { 1 + rng.below(4) }
  List.filled_by(kind_count, _ => {
    written = List.filled_by(rng.below(12), _ => {
      thing = rng.below(sizes.size)
      offset = if rng.below(2) == 0 { 0 } else { rng.below(sizes[thing]) }
      longest = if rng.below(3) == 0 {
        sizes[thing] - offset
      } else {
        min(4, sizes[thing] - offset)
      }

      (thing, offset, Int(rng.below(longest + 1)))
    })

    Kind { workers: [0, 1, 3, 200][rng.below(4)], fixes: rng.below(2) == 0, written }
  })
}

// Marks nothing, or just the movable fields, or stretches that take no notice of fields or
// pointers.
fn mark_likely(edit rng: random.Rng, edit thing: Thing) {
  match rng.below(3) {
    0 => {}
    1 => thing.likely = thing.fields.map(field => (field.offset, field.size))
    else => {
      var at = Int(rng.below(thing.value.size))
      while at < thing.value.size and thing.likely.size < 3 {
        room = thing.value.size - at
        size = 1 + rng.below(if rng.below(3) == 0 { room } else { min(8, room) })
        thing.likely.push((at, size))
        at += size + rng.below(2) * rng.below(room)
      }
    }
  }
}

// Turns some links into the ends of arrays that others begin. Many are empty, and many are full.
fn make_arrays(edit rng: random.Rng, edit links: List<Link>, sizes: [Int]) {
  starts = links.filter(link => not link.is_end and rng.below(2) == 0)
  for edit link in links {
    if starts.has(link) or rng.below(3) == 0 { continue }
    start = rng.choice(starts) else return
    room = if start.target is some(target) { sizes[target] - start.byte } else { 0 }
    length = [0, room, rng.below(room + 1)][rng.below(3)]
    link = Link { ..start, offset: link.offset, array: Array { start: start.offset, length } }
    if rng.below(6) == 0 { link.target = none }

    // A map may also leave an empty array's end bare, which makes it the end of the byte before.
    if length == 0 and start.byte > 0 and rng.below(2) == 0 {
      link = Link { ..link, byte: start.byte - 1, is_end: true, array: none }
    }
  }
}

// Turns some links that begin no array into external pointers. One may be null, have a single bit,
// use all 64, or be close to either end of the image's pages, which take up `span` bytes.
fn make_externals(edit rng: random.Rng, edit links: List<Link>, span: Int) {
  starts = links.filter_map(link => link.array?.start)
  for edit link in links {
    if starts.has(link.offset) or rng.below(2) == 0 { continue }
    var external: u64 = match rng.below(5) {
      0 => 0
      1 => u64(1) << rng.below(64)
      2 => ~u64(rng.below(1 << 48))
      3 => u64(base - 1 - rng.below(16))
      else => u64(base + span + rng.below(16))
    }

    // The base is a single bit too.
    if external == base { external -= 1 }
    link = Link { offset: link.offset, target: none, byte: 0, is_end: false, external }
  }
}

// The same world, but the pointer of one more object is external, and leads into the image or near
// it. It's often at an edge of the image's bytes or pages.
pub fn World.with_doubtful_external(self, seed: u32) -> World {
  var rng = random.new(~seed), things = copy @things
  things.push(Thing { align: 1, value: List.filled(8, u8(0)), fields: [], links: [] })
  size = image_size(things)
  edge = [0, size, size.round_up(@page), rng.below(size)][rng.below(4)]
  external = u64(base + edge - rng.below(2))
  things[@things.size].links.push(Link {
    offset: 0,
    target: none,
    byte: 0,
    is_end: false,
    external,
  })

  World { ..self, things }
}

// Each external pointer that leads into an image of this many pages, with its address.
pub fn World.covered_externals(self, page_count: Int) -> List<(Text, u64)> {
  var found = List<(Text, u64)>()
  for i, thing in @things {
    for link in thing.links {
      address = link.external else continue
      if base <= address < base + page_count * @page { found.push(("t{i}+{link.offset}", address)) }
    }
  }

  found
}

fn Link.is_null(self) -> Bool { @target is none and (@external else 0) == 0 }

fn random_thing(edit rng: random.Rng, page: Int) -> Thing {
  var thing = Thing { align: min(1 << rng.below(6), page), value: [], fields: [], links: [] }
  for _ in 0..=rng.below(7) {
    offset = thing.value.size
    is_pointer = rng.below(4) == 0
    size = if is_pointer {
      8
    } else if rng.below(8) == 0 {
      1 + rng.below(3 * page)
    } else {
      1 + rng.below(12)
    }

    if is_pointer {
      thing.links.push(Link { offset, target: none, byte: 0, is_end: rng.below(4) == 0 })
    }

    // A field may go on to take in its neighbors, so that it holds pointers among other bytes.
    if edit thing.fields.last() is some(field)
        and field.offset + field.size == offset
        and rng.below(2) == 0 {
      field.size += size
    } else if rng.below(3) == 0 {
      thing.fields.push(Field { offset, size, align: offset.gcd(thing.align) })
    }

    for _ in 0..size { thing.value.push(u8(1 + rng.below(255))) }
  }

  thing
}

// Where object `i` begins in the first image, if the one before it ends at `end`.
fn start_after(end: Int, i: Int, thing: Thing) -> Int { (end + i % 3).round_up(thing.align) }

fn image_size(things: [Thing]) -> Int {
  var end = 0
  for i, thing in things { end = start_after(end, i, thing) + thing.value.size }
  end
}

// Returns the map and bytes of an image that has the objects in order, with some gaps.
pub fn World.files(self) -> (Text, List<u8>) {
  var map = "image base {base} page {@page}\n", end = 0
  for i, thing in @things {
    start = start_after(end, i, thing)
    map.add("object t{i} at {start} size {thing.value.size} align {thing.align}\n")
    for (offset, size) in thing.likely { map.add("likely {offset} size {size}\n") }
    for field in thing.fields {
      map.add("movable {field.offset} size {field.size} align {field.align}\n")
    }

    for link in thing.links { map.add(link.line() + "\n") }

    end = start + thing.value.size
  }

  places = @places(map)
  var bytes = List.filled(end, u8(0xee))
  for i, at in places.bytes {
    for offset, byte in @value_of(i, places) { bytes[at[offset]] = byte }
  }

  (map, bytes)
}

fn Link.line(self) -> Text {
  if @external is not none { return "pointer {@offset} external" }
  if @array is some(array) { return "pointer {@offset} end of {array.start}" }
  "pointer {@offset}" + if @is_end { " end" } else { "" }
}

pub fn World.trace_text(self) -> Text {
  var text = ""
  for i, kind in @kinds {
    text.add("worker k{i} {kind.workers}" + if kind.fixes { "\n" } else { " no-fixes\n" })
    for (thing, offset, size) in kind.written { text.add("write t{thing} {offset} {size}\n") }
  }

  text
}

// Reads a map, and expects that it moves only movable fields, and keeps every alignment and
// every `pointer` and `likely` line.
pub fn World.places(self, map: Str) -> Places {
  expect map.lines().map(line => line.trim()).filter(line => line.starts_with("pointer")).join("\n")
    == @things.flat_map(thing => thing.links.map(link => link.line())).join("\n")

  var places = Places {}, likely = List<(Int, Int, Int)>()
  for line in map.lines() {
    match line.words().list() {
      ["object", name, "at", at, ..] => {
        expect name == "t{places.bodies.size}"
        thing = @things[places.bodies.size]
        expect (base + number(at)) % thing.align == 0
        places.bodies.push(number(at))
        places.bytes.push(List.filled_by(thing.value.size, offset => number(at) + offset))
      }
      ["movable", offset, _, _, _, _, "at", at] => {
        i = places.bodies.size - 1
        field = @things[i].fields.first_where(field => field.offset == number(offset))
          else panic("it isn't movable")
        expect (base + number(at)) % field.align == 0
        for byte in 0..field.size { places.bytes[i][field.offset + byte] = number(at) + byte }
      }
      ["likely", offset, "size", size] =>
        likely.push((places.bodies.size - 1, number(offset), number(size)))
      else => {}
    }
  }

  expect places.bodies.size == @things.size and likely == @likely_writes()
  places
}

fn World.likely_writes(self) -> List<(Int, Int, Int)> {
  var writes = List<(Int, Int, Int)>()
  for i, thing in @things {
    for (offset, size) in thing.likely { writes.push((i, offset, size)) }
  }

  writes
}

fn number(word: Str) -> Int { word.to_int() else panic("expected a number") }

// The object's bytes, with the addresses that its pointers have in these places.
fn World.value_of(self, i: Int, places: Places) -> List<u8> {
  var value = copy @things[i].value
  for link in @things[i].links {
    var address = 0
    if link.target is some(target) {
      address = base + places.bodies[target] + link.byte + Int(link.is_end)

      // An inner pointer has to find the very byte that it did before.
      if link.byte > 0 or link.is_end {
        expect places.bytes[target][link.byte] == places.bodies[target] + link.byte
      }

      // An array keeps its length, and its last byte if it has one.
      if link.array is some(array) and array.length > 0 {
        address += array.length
        last = link.byte + array.length - 1
        expect places.bytes[target][last] == places.bodies[target] + last
      }
    }

    value.store_le64(link.offset, link.external else u64(address))
  }

  value
}

pub fn World.expect_same_objects(self, places: Places, bytes: [u8]) {
  var used = Set<Int>()
  for i, positions in places.bytes {
    expect positions.map(at => bytes[at]) == @value_of(i, places)
    for at in positions { expect used.add(at) }
  }
}

// Names each bare end that holds the same address, not 0, as a plain pointer of its own object.
pub fn World.doubtful_ends(self, places: Places) -> List<Text> {
  var found = List<Text>()
  for i, thing in @things {
    value = @value_of(i, places)
    plain =
      thing.links.filter(link => not link.is_end and link.array is none and link.external is none)
    for end in thing.links {
      address = value.load_le64(end.offset)
      if end.is_end
          and address != 0
          and plain.any(link => value.load_le64(link.offset) == address) {
        found.push("t{i}+{end.offset}")
      }
    }
  }

  found
}

// For each field that has left its object, how many pointers that aren't null it holds, and its
// size.
pub fn World.separated_fields(self, places: Places) -> List<(Int, Int)> {
  var found = List<(Int, Int)>()
  for i, thing in @things {
    for field in thing.fields {
      if places.bytes[i][field.offset] == places.bodies[i] + field.offset { continue }
      pointers = thing.links.count(link => {
        not link.is_null() and field.offset <= link.offset < field.offset + field.size
      })

      found.push((pointers, field.size))
    }
  }

  found
}

// Returns the private pages of one worker of each kind, and the fleet's total.
pub fn World.pages(self, places: Places, image_size: Int) -> (List<Int>, Int) {
  var total = (image_size + @page - 1) / @page
  private = @kinds.map(kind => {
    var written = copy kind.written, pages = Set<Int>()
    for i, thing in @things {
      for link in thing.links {
        if kind.fixes and not link.is_null() { written.push((i, link.offset, 8)) }
      }
    }

    for (thing, offset, size) in written {
      for at in places.bytes[thing][offset..offset + size] { _ = pages.add(at / @page) }
    }

    total += kind.workers * pages.size
    Int(pages.size)
  })

  (private, total)
}

// Returns the numbers that a report's foot should have, in order, by replaying other workers.
pub fn World.worst_case(self, places: Places, image_size: Int) -> List<Int> {
  likely = @likely_writes()
  if likely.is_empty() { return [] }
  only_likely = World { ..self, kinds: [Kind { workers: 1, fixes: false, written: likely }] }
  busiest = World {
    ..self,
    kinds: @kinds.map(kind => Kind { ..kind, written: kind.written + likely }),
  }

  (private, total) = busiest.pages(places, image_size)
  only_likely.pages(places, image_size).0 + private + [total]
}
