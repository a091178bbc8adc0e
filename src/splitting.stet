// Chooses which movable fields leave their objects. The estimates are in bytes over the whole
// fleet, and suppose that each piece will be packed among others with the same writers.
import ./catalog { Catalog, Part, PartId }
import ./image { Link }
import ./survey { Survey }
import ./writers { Teams, Writers }

// The ways to make an estimate. Each is the best for some heaps.
// - `pads_objects`, `pads_fields`: they take up the padding that their alignment leaves after them.
//   That depends on whether other pieces will fit there, which isn't known until they're placed.
// - `weighs_groups`: a small object's fields that aren't worth keeping one by one may stay in
//   groups with the same writers, and not just all or none.
pub table Guess  | pads_objects: Bool | pads_fields: Bool | weighs_groups: Bool {
  no_padding     | false              | false             | false
  object_padding | true               | false             | true
  all_padding    | true               | true              | true
}

// Returns, for each part, whether it's a field that may leave.
pub fn unpinned_fields(contents: Catalog, links: [Link]) -> List<Bool> {
  claim result.size == contents.parts.size
  claim if contents.is_sound() { keeps_pinned(result, contents, links) }

  var separated = List.filled_by(contents.parts.size, id => not contents.is_object(id))
  for at, link in links {
    invariant if contents.is_sound() { keeps_pinned(separated, contents, links[..at]) }

    if link.target is :inside(spot) and spot.pinned_field(contents) is some(field) {
      separated[field] = false
    }
  }

  separated
}

// No field that a pointer leads into is separated. One to an object's first byte pins nothing.
pub spec fn keeps_pinned(separated: [Bool], contents: Catalog, links: [Link]) -> Bool {
  every link in links {
    if link.target is :inside(spot)
        and contents.has_object(spot.object)
        and (spot.offset > 0 or spot.is_end) {
      home = contents.home(spot.object, spot.offset)
      home == spot.object or separated.get(home) == false
    }
  }
}

// Returns, for each part, whether it's a field to separate. At first that's every field that may
// leave, and then each step keeps some in their object.
pub fn choose(heap: Survey, unpinned: [Bool], guess: Guess) -> List<Bool> {
  claim is_subset(result, unpinned)

  var separated = copy unpinned
  for _, object in heap.contents.names {
    part = heap.contents.parts[object]
    if part.field_count == 0 { continue }
    if part.size > heap.contents.page_size {
      keep_if_page_is_cheaper(heap, object, guess, edit separated)
      continue
    }

    // Fields that each look worth separating may not be, if there's little left without them.
    body = keep_one_by_one(heap, object, guess, edit separated)
    if guess.weighs_groups and count_leaving(heap, object, separated) > 1 {
      keep_best_groups(heap, object, guess, body, edit separated)
    } else {
      keep_all_or_none(heap, object, guess, body, edit separated)
    }
  }

  separated
}

// For an object of several pages. A field's own page may be clean although another one isn't, so
// this takes each field to have a page to itself. large_objects.stet looks at the real pages.
fn keep_if_page_is_cheaper(heap: Survey, object: PartId, guess: Guess, edit separated: [Bool]) {
  claim is_subset(separated, old separated)

  for id in object + 1..heap.contents.fields_end(object) {
    if not separated[id] { continue }
    field = guess.candidate(heap, id)
    bytes_inside = i128(heap.contents.page_size) * heap.teams.copies(field.writers)
    if bytes_inside <= field.bytes_apart(heap.teams) { separated[id] = false }
  }
}

// Keeps each field of a small object that needs no more memory there than apart. Returns who writes
// the object after that.
fn keep_one_by_one(heap: Survey, object: PartId, guess: Guess, edit separated: [Bool]) -> Writers {
  claim is_subset(separated, old separated)

  room = guess.object_room(heap, object)
  var body = heap.writers_of_body(object, separated)
  for id in object + 1..heap.contents.fields_end(object) {
    if not separated[id] { continue }
    field = guess.candidate(heap, id)
    bytes_inside = i128(room) * heap.teams.added_copies(field.writers, body)
    if bytes_inside <= field.bytes_apart(heap.teams) {
      separated[id] = false
      body |= field.writers
    }
  }

  body
}

fn count_leaving(heap: Survey, object: PartId, separated: [Bool]) -> Int {
  separated[object + 1..heap.contents.fields_end(object)].count(is_leaving => is_leaving)
}

// Of the fields that still leave a small object, keeps the groups with the same writers that are
// best off in it.
fn keep_best_groups(
  heap: Survey,
  object: PartId,
  guess: Guess,
  body: Writers,
  edit separated: [Bool],
) {
  claim is_subset(separated, old separated)

  fields_end = heap.contents.fields_end(object)
  var leaving = List<Candidate>()
  for id in object + 1..fields_end {
    if separated[id] { leaving.push(guess.candidate(heap, id)) }
  }

  best = best_writers(guess.object_room(heap, object), body, leaving, heap.teams)
  for id in object + 1..fields_end {
    if heap.teams.added_copies(heap.writers[id], best) == 0 { separated[id] = false }
  }
}

// Keeps all of the fields that still leave a small object, if together they save nothing.
fn keep_all_or_none(
  heap: Survey,
  object: PartId,
  guess: Guess,
  body: Writers,
  edit separated: [Bool],
) {
  claim is_subset(separated, old separated)

  fields_end = heap.contents.fields_end(object)
  var writers = u64(0), bytes_apart = i128(0)
  for id in object + 1..fields_end {
    if not separated[id] { continue }
    field = guess.candidate(heap, id)
    writers |= field.writers
    bytes_apart += field.bytes_apart(heap.teams)
  }

  bytes_inside = i128(guess.object_room(heap, object)) * heap.teams.added_copies(writers, body)
  if bytes_inside <= bytes_apart { separated[object + 1..fields_end].fill(false) }
}

// Whether every field that's separated now was separated before.
pub spec fn is_subset(now: [Bool], before: [Bool]) -> Bool {
  now.size == before.size and every id, is_separated in now { not is_separated or before[id] }
}

// The memory that the guess expects a choice to need. A piece that's larger than a page counts as
// one page.
pub fn Guess.expected_bytes(self, heap: Survey, separated: [Bool]) -> i128 {
  var total = i128(0)
  for id, part in heap.contents.parts {
    if separated[id] {
      total += @candidate(heap, id).bytes_apart(heap.teams)
    } else if part.owner == id {
      writers = heap.writers_of_body(id, separated)
      room = min(@object_room(heap, id), heap.contents.page_size)
      total += i128(room) * (heap.teams.copies(writers) + heap.teams.shared_copies())
    }
  }

  total
}

fn Guess.object_room(self, heap: Survey, object: PartId) -> Int {
  room_for(heap.contents.parts[object], @pads_objects)
}

fn Guess.candidate(self, heap: Survey, field: PartId) -> Candidate {
  Candidate {
    writers: heap.writers[field],
    room: room_for(heap.contents.parts[field], @pads_fields),
  }
}

fn room_for(part: Part, is_padded: Bool) -> Int {
  if is_padded { part.size.round_up(part.align) } else { part.size }
}

// A field that may leave, or its bytes on one page.
pub data Candidate { writers: Writers, room: Int }

// A separated field leaves a hole, so the shared image grows too.
pub fn Candidate.bytes_apart(self, teams: Teams) -> i128 {
  i128(@room) * (teams.copies(@writers) + teams.shared_copies())
}

// Returns who had best write a small object or a page of this size, which `body` writes in any
// case. A field stays there if it brings no other writer.
pub fn best_writers(size: Int, body: Writers, fields: [Candidate], teams: Teams) -> Writers {
  var by_writers = Map<Writers, i128>()
  for field in fields {
    by_writers.get_or_insert(field.writers | body, 0) += field.bytes_apart(teams)
  }

  // Those that bring the least for what they save come first, and it's best to stop somewhere.
  var groups = by_writers.into_list()
  groups.sort_by(((writers, saved)) => F64(teams.added_copies(writers, body)) / F64(saved))
  var best = body, best_gain = i128(0), so_far = body, saved_so_far = i128(0)
  for (writers, saved) in groups {
    so_far |= writers
    saved_so_far += saved
    gain = saved_so_far - i128(size) * teams.added_copies(so_far, body)
    if gain >= best_gain { (best, best_gain) = (so_far, gain) }
  }

  best
}

// Whether an estimate falls by enough to be worth acting on, which is half of one percent.
pub fn is_clear_saving(before: i128, after: i128) -> Bool { before - after > before / 200 }
