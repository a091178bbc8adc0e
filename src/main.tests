// These tests run the real main on a simulated machine.
import server/scenarios { CommandResult, run_command, write_file }
import ./model
import ./scenes/setup {
  expect_both_refuse, failure, image_in, proposed_pages, refusal_of_external, reported,
  reported_worst, warning_of_ends, with_heap, with_sample, would_cover,
}

pub fn with_files(files: [(Str, [u8])], scene: fn()) {
  scenarios.run(main, autostart: false, files: files, scene)
}

test "replay counts the sample's pages" with scenarios {
  with_sample(() => {
    expect run_command("replay app all.trace") == CommandResult {
      stdout: """
                                    workers     image
        pages with pointer fixes                    2
        private pages of each web       100         4
        private pages of each mail       10         2
        private pages in all            110       420
        shared pages                                4
        total pages                               424
        private memory                       26.3 KiB
        total memory                         26.5 KiB

        """,
    }
  })
}

test "a mistake says which file it's in" with scenarios {
  with_sample(() => {
    write_file("bad.trace", "worker cron 1\nwrite nothing 0 1")
    expect run_command("replay app all.trace bad.trace")
      == failure(1, "bad.trace: line 2: there's no object called nothing")

    expect run_command("replay app all.trace all.trace")
      == failure(1, "there are two traces for web")

    write_file("app/image.bin", List.filled(248, u8(1)))
    expect run_command("replay app all.trace")
      == failure(1, "app: the pointer at root+0 holds 0x101010101010101, which is in no object")

    write_file("app/image.bin", "")
    expect run_command("replay app all.trace")
      == failure(1, "app/image.map: line 2: it ends past the image's 0 bytes")
  })
}

test "a missing file or argument exits with 2" with scenarios {
  with_sample(() => {
    expect run_command("replay app x") == failure(2, "\"x\": no such file or folder")
    expect run_command("replay app").exit_code == 2
  })
}

test "arrange compares the layouts, and writes an image that replays as it said" with scenarios {
  with_sample(() => {
    expect run_command("arrange app all.trace --out new") == CommandResult {
      stdout: """
                                    workers  original  proposed
        pages with pointer fixes                    2         1
        private pages of each web       100         4         1
        private pages of each mail       10         2         1
        private pages in all            110       420       110
        shared pages                                4         4
        total pages                               424       114
        private memory                       26.3 KiB   6.9 KiB
        total memory                         26.5 KiB   7.1 KiB

        Rearranged the image, with 2 fields separated. It saves 19.4 KiB (73.1%).

        """,
      stderr: "cleanpages: warning: left out 8 nonzero bytes that no object has\n",
    }

    expect run_command("replay new all.trace").stdout.lines()[6].words().list()
      == ["total", "pages", "114"]
  })
}

// Its counter crosses a page, and its class's field has left. The map and the trace each have a
// comment and a number in hex, and the trace's lines end in CR LF.
fn with_three_kinds(scene: fn()) {
  map = """
    image base 0x1000 page 64
    object text at 0 size 60 align 4
    object hits at 0x3c size 8 align 4  # It crosses a page.
    object class at 128 size 64 align 8
      movable 0 size 4 align 4 at 192

    """
  trace_text = """
    # Three kinds.
    worker web 10
    write hits 0 8
    write hits 0 8
    write class 0x2 4
    worker cron 3
    write text 0 0
    worker idle 0
    write text 0 1

    """
  with_heap(map, concat(["t".repeat(60), "h".repeat(8), [u8(0); 60], "c".repeat(68)]), () => {
    write_file("fleet.trace", trace_text.replace("\n", "\r\n"))
    scene()
  })
}

test "a repeated write, an empty write and a kind with no workers add nothing" with scenarios {
  with_three_kinds(() => {
    expect run_command("replay heap fleet.trace") == CommandResult {
      stdout: """
                                    workers    image
        pages with pointer fixes                   0
        private pages of each web        10        4
        private pages of each cron        3        0
        private pages of each idle        0        1
        private pages in all             13       40
        shared pages                               4
        total pages                               44
        private memory                       2.5 KiB
        total memory                         2.8 KiB

        """,
    }
  })
}

test "nothing is reported if a later trace file is missing" with scenarios {
  with_three_kinds(() => {
    expect run_command("replay heap fleet.trace gone.trace")
      == failure(2, "\"gone.trace\": no such file or folder")
  })
}

// Arranges the image in one folder into another, and holds the result to the model.
fn expect_sound_run(world: model.World, from: Str, to: Str) {
  result = run_command("arrange {from} world.trace --out {to}")
  expect result.exit_code == 0

  (old_map, old_bytes) = image_in(from)
  (new_map, new_bytes) = image_in(to)
  world.expect_same_objects(world.places(new_map), new_bytes)
  before = world.pages(world.places(old_map), old_bytes.size)
  after = world.pages(world.places(new_map), new_bytes.size)
  expect reported(result.stdout, 2) == before
  expect reported_worst(result.stdout, 2) == world.worst_case(world.places(old_map), old_bytes.size)
  expect world.covered_externals(new_bytes.size.ceil_div(world.page)).is_empty()
  if result.stdout.contains("Kept the original") {
    expect result.stderr == ""
    expect new_map == old_map and new_bytes == old_bytes
    if result.stdout.ends_with(would_cover) {
      expect reported(result.stdout, 1).1 < before.1
      expect not world.covered_externals(proposed_pages(result.stdout)).is_empty()
    } else {
      expect reported(result.stdout, 1).1 >= before.1
    }
  } else {
    expect reported(result.stdout, 1) == after and after.1 < before.1
    expect reported_worst(result.stdout, 1)
      == world.worst_case(world.places(new_map), new_bytes.size)

    ends = world.doubtful_ends(world.places(old_map))
    warnings = result.stderr.lines().filter(line => not line.contains("left out"))
    expect warnings.map(line => "{line}\n").join("")
      == if ends.first() is some(first) { warning_of_ends(ends.size, first) } else { "" }
  }
}

// Arranges the world's image, and then that arrangement. Returns where the first run put things.
fn expect_sound_runs(world: model.World) -> model.Places {
  (map, bytes) = world.files()
  trace_text = world.trace_text()
  files: [(Str, [u8])] = [
    ("first/image.map", map),
    ("first/image.bin", bytes),
    ("world.trace", trace_text),
  ]
  var places = model.Places {}
  with_files(files, () => {
    expect_sound_run(world, "first", "second")
    expect_sound_run(world, "second", "third")
    places = world.places(image_in("second").0)
  })

  places
}

test "a generated image, and then its arrangement, agree with the model" (seed: u32)
    with scenarios {
  _ = expect_sound_runs(model.generate(seed, 16 << (seed % 4)))
}

test "generated images whose pages are no larger than a pointer agree with the model" (seed: u32)
    with scenarios {
  _ = expect_sound_runs(model.generate(seed, 1 << (seed % 4)))
}

test "generated images with the pages of real processors agree with the model" with scenarios {
  set_time_limit(120s)
  _ = expect_sound_runs(model.generate(u32(each(0..8)), each(4096, 16384, 65536)))
}

test "a generated image is refused just when an external pointer leads into it" (seed: u32)
    with scenarios {
  world = model.generate(seed, 1 << (seed % 8)).with_doubtful_external(seed)
  (map, bytes) = world.files()
  [(place, address), ..] = world.covered_externals(bytes.size.ceil_div(world.page)) else {
    _ = expect_sound_runs(world)
    return
  }

  with_heap(map, bytes, () => expect_both_refuse(refusal_of_external(place, address)))
}

test "some generated fields leave with two pointers, and some with one among other bytes"
    with scenarios {
  var fields = List<(Int, Int)>()
  for seed in 0..30 {
    world = model.generate(u32(seed), 64)
    fields.append(world.separated_fields(expect_sound_runs(world)))
  }

  expect fields.count(((pointers, _)) => pointers >= 2) >= 3
  expect fields.count(((pointers, size)) => pointers == 1 and size > 8) >= 3
}

// Arranges a generated image with and without check traces, and returns the verdict's first line
// for the run that has them.
fn expect_sound_check(seed: u32) -> Text {
  world = model.generate(seed, 16 << (seed % 4))
  unseen = world.with_other_workers(seed)
  (map, bytes) = world.files()
  var verdict = ""
  with_heap(map, bytes, () => {
    write_file("web.trace", world.trace_text())
    write_file("held.trace", unseen.trace_text())
    unchecked = run_command("arrange heap web.trace --out unchecked")
    checked = run_command("arrange heap web.trace --check held.trace --out checked")
    expect unchecked.exit_code == 0 and checked.exit_code == 0
    [first, plain_verdict] = unchecked.stdout.split_text("\n\n").list() else panic("no table")
    [same, second, last] = checked.stdout.split_text("\n\n").list() else panic("not two tables")
    expect same == first and reported_worst(second, 1).is_empty()

    before = unseen.pages(world.places(map), bytes.size)
    expect reported(second, 2) == before
    verdict = last.lines()[0]
    if plain_verdict.starts_with("Kept") {
      expect image_in("checked") == image_in("heap")
      if plain_verdict == would_cover and reported(second, 1).1 >= before.1 {
        expect last.starts_with("Kept") and last.ends_with(" on the check traces.\n")
      } else {
        expect last == plain_verdict
      }

      return
    }

    (new_map, new_bytes) = image_in("unchecked")
    after = unseen.pages(world.places(new_map), new_bytes.size)
    expect reported(second, 1) == after
    if after.1 < before.1 {
      tenths = (before.1 - after.1) * 1000 / before.1
      expect last.starts_with("{plain_verdict}On the check traces it saves ")
      expect last.ends_with(" ({tenths / 10}.{tenths % 10}%).\n")
      expect image_in("checked") == image_in("unchecked") and checked.stderr == unchecked.stderr
    } else {
      expect last.starts_with("Kept") and last.ends_with(" on the check traces.\n")
      expect image_in("checked") == image_in("heap") and checked.stderr == ""
    }
  })

  verdict
}

test "check traces can stop a proposal, but never change it" (seed: u32) with scenarios {
  _ = expect_sound_check(seed)
}

test "generated check traces reach each verdict" with scenarios {
  var verdicts = List<Text>()
  for seed in 0..30 { verdicts.push(expect_sound_check(u32(seed))) }
  for ending in ["%).", "total memory.", "check traces.", "external address."] {
    expect verdicts.count(verdict => verdict.ends_with(ending)) >= 2
  }
}
