// Whole runs on generated images, held to the slow model in model.tests.
import server/scenarios { run_command, write_file }
import ../main { with_files }
import ../model
import ./setup {
  expect_both_refuse, image_in, proposed_pages, refusal_of_external, reported, reported_worst,
  warning_of_ends, with_heap, would_cover,
}

// Arranges the image in one folder into another, and holds the result to the model.
fn expect_sound_run(world: model.World, from: Str, to: Str) {
  result = run_command("arrange {from} world.trace --out {to}")
  expect result.exit_code == 0

  (old_map, old_bytes) = image_in(from)
  (new_map, new_bytes) = image_in(to)
  world.expect_same_objects(world.places(new_map), new_bytes)
  before = world.pages(world.places(old_map), old_bytes.size)
  after = world.pages(world.places(new_map), new_bytes.size)
  expect reported(result.stdout, 2) == before
  expect reported_worst(result.stdout, 2) == world.worst_case(world.places(old_map), old_bytes.size)
  expect world.covered_externals(new_bytes.size.ceil_div(world.page)).is_empty()
  if result.stdout.contains("Kept the original") {
    expect result.stderr == ""
    expect new_map == old_map and new_bytes == old_bytes
    if result.stdout.ends_with(would_cover) {
      expect reported(result.stdout, 1).1 < before.1
      expect not world.covered_externals(proposed_pages(result.stdout)).is_empty()
    } else {
      expect reported(result.stdout, 1).1 >= before.1
    }
  } else {
    expect reported(result.stdout, 1) == after and after.1 < before.1
    expect reported_worst(result.stdout, 1)
      == world.worst_case(world.places(new_map), new_bytes.size)

    ends = world.doubtful_ends(world.places(old_map))
    warnings = result.stderr.lines().filter(line => not line.contains("left out"))
    expect warnings.map(line => "{line}\n").join("")
      == if ends.first() is some(first) { warning_of_ends(ends.size, first) } else { "" }
  }
}

// Arranges the world's image, and then that arrangement. Returns where the first run put things.
fn expect_sound_runs(world: model.World) -> model.Places {
  (map, bytes) = world.files()
  trace_text = world.trace_text()
  files: [(Str, [u8])] = [
    ("first/image.map", map),
    ("first/image.bin", bytes),
    ("world.trace", trace_text),
  ]
  var places = model.Places {}
  with_files(files, () => {
    expect_sound_run(world, "first", "second")
    expect_sound_run(world, "second", "third")
    places = world.places(image_in("second").0)
  })

  places
}

// Arranges a generated image with and without check traces, and returns the verdict's first line
// for the run that has them.
fn expect_sound_check(seed: u32) -> Text {
  world = model.generate(seed, 16 << (seed % 4))
  unseen = world.with_other_workers(seed)
  (map, bytes) = world.files()
  var verdict = ""
  with_heap(map, bytes, () => {
    write_file("web.trace", world.trace_text())
    write_file("held.trace", unseen.trace_text())
    unchecked = run_command("arrange heap web.trace --out unchecked")
    checked = run_command("arrange heap web.trace --check held.trace --out checked")
    expect unchecked.exit_code == 0 and checked.exit_code == 0
    [first, plain_verdict] = unchecked.stdout.split_text("\n\n").list() else panic("no table")
    [same, second, last] = checked.stdout.split_text("\n\n").list() else panic("not two tables")
    expect same == first and reported_worst(second, 1).is_empty()

    before = unseen.pages(world.places(map), bytes.size)
    expect reported(second, 2) == before
    verdict = last.lines()[0]
    if plain_verdict.starts_with("Kept") {
      expect image_in("checked") == image_in("heap")
      if plain_verdict == would_cover and reported(second, 1).1 >= before.1 {
        expect last.starts_with("Kept") and last.ends_with(" on the check traces.\n")
      } else {
        expect last == plain_verdict
      }

      return
    }

    (new_map, new_bytes) = image_in("unchecked")
    after = unseen.pages(world.places(new_map), new_bytes.size)
    expect reported(second, 1) == after
    if after.1 < before.1 {
      tenths = (before.1 - after.1) * 1000 / before.1
      expect last.starts_with("{plain_verdict}On the check traces it saves ")
      expect last.ends_with(" ({tenths / 10}.{tenths % 10}%).\n")
      expect image_in("checked") == image_in("unchecked") and checked.stderr == unchecked.stderr
    } else {
      expect last.starts_with("Kept") and last.ends_with(" on the check traces.\n")
      expect image_in("checked") == image_in("heap") and checked.stderr == ""
    }
  })

  verdict
}

test "a generated image, and then its arrangement, agree with the model" (seed: u32)
    with scenarios {
  _ = expect_sound_runs(model.generate(seed, 16 << (seed % 4)))
}

test "generated images whose pages are no larger than a pointer agree with the model" (seed: u32)
    with scenarios {
  _ = expect_sound_runs(model.generate(seed, 1 << (seed % 4)))
}

test "generated images with the pages of real processors agree with the model" with scenarios {
  set_time_limit(120s)
  _ = expect_sound_runs(model.generate(u32(each(0..8)), each(4096, 16384, 65536)))
}

test "a generated image is refused just when an external pointer leads into it" (seed: u32)
    with scenarios {
  world = model.generate(seed, 1 << (seed % 8)).with_doubtful_external(seed)
  (map, bytes) = world.files()
  [(place, address), ..] = world.covered_externals(bytes.size.ceil_div(world.page)) else {
    _ = expect_sound_runs(world)
    return
  }

  with_heap(map, bytes, () => expect_both_refuse(refusal_of_external(place, address)))
}

test "some generated fields leave with two pointers, and some with one among other bytes"
    with scenarios {
  var fields = List<(Int, Int)>()
  for seed in 0..30 {
    world = model.generate(u32(seed), 64)
    fields.append(world.separated_fields(expect_sound_runs(world)))
  }

  expect fields.count(((pointers, _)) => pointers >= 2) >= 3
  expect fields.count(((pointers, size)) => pointers == 1 and size > 8) >= 3
}

test "check traces can stop a proposal, but never change it" (seed: u32) with scenarios {
  _ = expect_sound_check(seed)
}

test "generated check traces reach each verdict" with scenarios {
  var verdicts = List<Text>()
  for seed in 0..30 { verdicts.push(expect_sound_check(u32(seed))) }
  for ending in ["%).", "total memory.", "check traces.", "external address."] {
    expect verdicts.count(verdict => verdict.ends_with(ending)) >= 2
  }
}
