// Chooses which movable fields leave their objects.
import ./catalog { Catalog, Part, PartId }
import ./image { Link }
import ./writers { Teams, Writers }

// Whether a piece takes up the padding that its alignment leaves after it. That depends on whether
// other pieces will fit there, which isn't known until they're placed.
pub table Guess  | pads_objects: Bool | pads_fields: Bool {
  no_padding     | false              | false
  object_padding | true               | false
  all_padding    | true               | true
}

fn room_for(part: Part, is_padded: Bool) -> Int {
  if is_padded { part.size.round_up(part.align) } else { part.size }
}

// Returns, for each part, whether it's a field to separate.
pub fn choose(
  contents: Catalog,
  links: [Link],
  teams: Teams,
  writers_of_parts: [Writers],
  guess: Guess,
) -> List<Bool> {
  claim result.size == contents.parts.size
  claim if contents.is_sound() { keeps_pinned(result, contents, links) }

  var separated = List.filled_by(contents.parts.size, id => not contents.is_object(id))
  for at, link in links {
    invariant if contents.is_sound() { keeps_pinned(separated, contents, links[..at]) }

    if link.target is :inside(spot) and spot.pinned_field(contents) is some(field) {
      separated[field] = false
    }
  }

  for _, object in contents.names {
    if contents.parts[object].field_count > 0 {
      rejoin_fields(contents, object, teams, writers_of_parts, guess, edit separated)
    }
  }

  separated
}

// No field that a pointer leads into is separated. One to an object's first byte pins nothing.
pub spec fn keeps_pinned(separated: [Bool], contents: Catalog, links: [Link]) -> Bool {
  every link in links {
    if link.target is :inside(spot)
        and contents.has_object(spot.object)
        and (spot.offset > 0 or spot.is_end) {
      home = contents.home(spot.object, spot.offset)
      home == spot.object or separated.get(home) == false
    }
  }
}

// Who writes the object, counting the fields that stay in it.
pub fn writers_of_body(
  contents: Catalog,
  object: PartId,
  writers_of_parts: [Writers],
  separated: [Bool],
) -> Writers {
  var writers = u64(0)
  for id in object..=object + contents.parts[object].field_count {
    if not separated[id] { writers |= writers_of_parts[id] }
  }

  writers
}

// Puts back each of an object's fields that isn't worth separating. Costs are in bytes over the
// whole fleet, and suppose that each piece will be packed among others with the same writers.
fn rejoin_fields(
  contents: Catalog,
  object: PartId,
  teams: Teams,
  writers_of_parts: [Writers],
  guess: Guess,
  edit separated: [Bool],
) {
  claim every id, is_separated in separated { not is_separated or (old separated)[id] }

  size = room_for(contents.parts[object], guess.pads_objects)
  fields_end = object + 1 + contents.parts[object].field_count
  var body = writers_of_body(contents, object, writers_of_parts, separated)

  // In an object of several pages, a field's own page may be clean although another one isn't.
  is_large = size > contents.page_size
  var everyone = body, cost_apart = i128(0)
  for id in object + 1..fields_end {
    if not separated[id] { continue }
    writers = writers_of_parts[id]
    everyone |= writers

    // A separated field leaves a hole, so the shared image grows too.
    room = room_for(contents.parts[id], guess.pads_fields)
    apart = i128(room) * (teams.cost(writers) + teams.shared_cost())
    added = if is_large { teams.cost(writers) } else { teams.added_cost(writers, body) }
    together = i128(min(size, contents.page_size)) * added
    if together <= apart {
      separated[id] = false
      body |= writers
    } else {
      cost_apart += apart
    }
  }

  // Fields that each look worth separating may not be, if there's little left without them.
  if not is_large and i128(size) * teams.added_cost(everyone, body) <= cost_apart {
    separated[object + 1..fields_end].fill(false)
  }
}
