// Chooses which movable fields leave their objects. The estimates are in bytes over the whole
// fleet, and suppose that each piece will be packed among others with the same writers.
import ./catalog { Catalog, Part, PartId }
import ./image { Link }
import ./survey { Survey }
import ./writers { Teams, Writers }

// The ways to make an estimate. Each is the best for some heaps.
// - `pads_objects`, `pads_fields`: they take up the padding that their alignment leaves after them.
//   That depends on whether other pieces will fit there, which isn't known until they're placed.
// - `weighs_groups`: a small object's fields that aren't worth keeping one by one may stay in
//   groups with the same writers, and not just all or none.
pub table Guess  | pads_objects: Bool | pads_fields: Bool | weighs_groups: Bool {
  no_padding     | false              | false             | false
  object_padding | true               | false             | true
  all_padding    | true               | true              | true
}

fn room_for(part: Part, is_padded: Bool) -> Int {
  if is_padded { part.size.round_up(part.align) } else { part.size }
}

// Returns, for each part, whether it's a field to separate.
pub fn choose(heap: Survey, links: [Link], guess: Guess) -> List<Bool> {
  claim result.size == heap.contents.parts.size
  claim if heap.contents.is_sound() { keeps_pinned(result, heap.contents, links) }

  contents = heap.contents
  var separated = List.filled_by(contents.parts.size, id => not contents.is_object(id))
  for at, link in links {
    invariant if contents.is_sound() { keeps_pinned(separated, contents, links[..at]) }

    if link.target is :inside(spot) and spot.pinned_field(contents) is some(field) {
      separated[field] = false
    }
  }

  for _, object in contents.names {
    if contents.parts[object].field_count > 0 { rejoin_fields(heap, object, guess, edit separated) }
  }

  separated
}

// No field that a pointer leads into is separated. One to an object's first byte pins nothing.
pub spec fn keeps_pinned(separated: [Bool], contents: Catalog, links: [Link]) -> Bool {
  every link in links {
    if link.target is :inside(spot)
        and contents.has_object(spot.object)
        and (spot.offset > 0 or spot.is_end) {
      home = contents.home(spot.object, spot.offset)
      home == spot.object or separated.get(home) == false
    }
  }
}

// Puts back each of an object's fields that isn't worth separating.
fn rejoin_fields(heap: Survey, object: PartId, guess: Guess, edit separated: [Bool]) {
  claim every id, is_separated in separated { not is_separated or (old separated)[id] }

  contents = heap.contents
  teams = heap.teams
  size = room_for(contents.parts[object], guess.pads_objects)
  fields_end = object + 1 + contents.parts[object].field_count
  var body = heap.writers_of_body(object, separated)

  // In an object of several pages, a field's own page may be clean although another one isn't.
  is_large = size > contents.page_size
  var everyone = body, bytes_apart = i128(0)
  for id in object + 1..fields_end {
    if not separated[id] { continue }
    writers = heap.writers[id]
    everyone |= writers

    apart = guess.candidate(contents.parts[id], writers).bytes_apart(teams)
    added = if is_large { teams.copies(writers) } else { teams.added_copies(writers, body) }
    together = i128(min(size, contents.page_size)) * added
    if together <= apart {
      separated[id] = false
      body |= writers
    } else {
      bytes_apart += apart
    }
  }

  // Fields that each look worth separating may not be, if there's little left without them.
  if is_large { return }
  if guess.weighs_groups and separated[object + 1..fields_end].count(is_out => is_out) > 1 {
    var leaving = List<Candidate>()
    for id in object + 1..fields_end {
      if separated[id] {
        leaving.push(guess.candidate(contents.parts[id], heap.writers[id]))
      }
    }

    best = best_writers(size, body, leaving, teams)
    for id in object + 1..fields_end {
      if teams.added_copies(heap.writers[id], best) == 0 { separated[id] = false }
    }
  } else if i128(size) * teams.added_copies(everyone, body) <= bytes_apart {
    separated[object + 1..fields_end].fill(false)
  }
}

// The memory that the guess expects a choice to need. A piece that's larger than a page counts as
// one page.
pub fn Guess.expected_bytes(self, heap: Survey, separated: [Bool]) -> i128 {
  contents = heap.contents
  teams = heap.teams
  var total = i128(0)
  for id, part in contents.parts {
    if separated[id] {
      total += @candidate(part, heap.writers[id]).bytes_apart(teams)
    } else if part.owner == id {
      writers = heap.writers_of_body(id, separated)
      room = min(room_for(part, @pads_objects), contents.page_size)
      total += i128(room) * (teams.copies(writers) + teams.shared_copies())
    }
  }

  total
}

fn Guess.candidate(self, field: Part, writers: Writers) -> Candidate {
  Candidate { writers, room: room_for(field, @pads_fields) }
}

// A field that may leave, or its bytes on one page.
pub data Candidate { writers: Writers, room: Int }

// A separated field leaves a hole, so the shared image grows too.
pub fn Candidate.bytes_apart(self, teams: Teams) -> i128 {
  i128(@room) * (teams.copies(@writers) + teams.shared_copies())
}

// Returns who had best write a small object or a page of this size, which `body` writes in any
// case. A field stays there if it brings no other writer.
pub fn best_writers(size: Int, body: Writers, fields: [Candidate], teams: Teams) -> Writers {
  var by_writers = Map<Writers, i128>()
  for field in fields {
    by_writers.get_or_insert(field.writers | body, 0) += field.bytes_apart(teams)
  }

  // Those that bring the least for what they save come first, and it's best to stop somewhere.
  var groups = by_writers.into_list()
  groups.sort_by(((writers, saved)) => F64(teams.added_copies(writers, body)) / F64(saved))
  var best = body, best_gain = i128(0), so_far = body, saved_so_far = i128(0)
  for (writers, saved) in groups {
    so_far |= writers
    saved_so_far += saved
    gain = saved_so_far - i128(size) * teams.added_copies(so_far, body)
    if gain >= best_gain { (best, best_gain) = (so_far, gain) }
  }

  best
}

// Whether an estimate falls by enough to be worth acting on, which is half of one percent.
pub fn is_clear_saving(before: i128, after: i128) -> Bool { before - after > before / 200 }
