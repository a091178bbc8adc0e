import random
import ./map_file

const sample_map = """
  image base 64 page 64
  object a at 0 size 12 align 1
    movable 0 size 2 align 1
    movable 4 size 3 align 1
    movable 7 size 2 align 1
  object b at 12 size 4 align 1
  """

fn sample() -> Catalog { map_file.parse(sample_map, 16).0 }

fn read_all(files: [Str]) -> List<Trace> {
  fleet = files.flat_map(file => parse(file, sample()))
  check_names(fleet)
  fleet
}

fn complaint(files: [Str]) -> Text {
  _ = read_all(files) catch e { return e.message }
  "accepted"
}

test "reads several kinds of worker from several files" {
  fleet =
    read_all(["worker web 200\nwrite b 1 3\nworker idle 0", "worker cron 2 no-fixes\nwrite a 5 1"])

  expect fleet.map(trace => "{trace.name} {trace.workers} {trace.fixes_pointers}")
    == ["web 200 true", "idle 0 true", "cron 2 false"]
  expect fleet[0].writes == [Write { part: 4, offset: 1, size: 3 }]
  expect fleet[1].writes == []
  expect fleet[2].writes == [Write { part: 2, offset: 1, size: 1 }]
}

test "every write gives each of its bytes to the part that has it" {
  // For each byte of a, its part and its offset there.
  homes = [
    (1, 0),
    (1, 1),
    (0, 2),
    (0, 3),
    (2, 0),
    (2, 1),
    (2, 2),
    (3, 0),
    (3, 1),
    (0, 9),
    (0, 10),
    (0, 11),
  ]
  for start in 0..=12 {
    for end in start..=12 {
      var written = List<(Int, Int)>()
      for write in read_all(["worker w 1\nwrite a {start} {end - start}"])[0].writes {
        for byte in 0..write.size { written.push((write.part, write.offset + byte)) }
      }

      expect written == homes[start..end]
    }
  }
}

test "refuses a bad trace" {
  expect complaint([""]) == "a trace begins with \"worker KIND COUNT\""
  expect complaint(["worker w 1", "write a 0 1"])
    == "line 1: a trace begins with \"worker KIND COUNT\""
  expect complaint(["worker w 1", "worker w 2"]) == "there are two traces for w"
  expect complaint(["worker w 1\nworker w 2"]) == "there are two traces for w"
  for (line, message) in [
    ("read a 0 1", "expected worker or write, but found \"read\""),
    ("worker x 4294967296", "the count has to be below 2^32"),
    ("worker x 1 fixes", "didn't expect \"fixes\""),
    ("write c 0 1", "there's no object called c"),
    ("write a 0", "expected a size"),
    ("write b 1 4", "the write ends past the 4 bytes of b"),
  ] {
    expect complaint(["worker w 1\n{line}"]) == "line 2: {message}"
  }
}

test "repeating a write that covers several fields takes no more room" {
  once = read_all(["worker w 1\nwrite a 0 12"])
  often = read_all(["worker w 1" + "\nwrite a 0 12\nwrite b 0 0".repeat(1000)])
  expect often[0].writes.size == once[0].writes.size
}

// So a trace's room is limited by its lines plus the fields, and not by their product.
test "a worker's writes have each byte that its lines name just once" (seed: u32) {
  var rng = random.new(seed), text = "worker w 1", named = Set<Int>()
  (contents, layout) = map_file.parse(sample_map, 16)
  for _ in 0..rng.below(10) {
    (name, start, size) = [("a", 0, 12), ("b", 12, 4)][rng.below(2)]
    offset = rng.below(size + 1)
    end = offset + rng.below(size - offset + 1)
    text.add("\nwrite {name} {offset} {end - offset}")
    for byte in offset..end { _ = named.add(start + byte) }
  }

  var written = List<Int>()
  for write in parse(text, contents)[0].writes {
    for byte in 0..write.size {
      written.push(layout.starts[write.part] + write.offset + byte)
    }
  }

  expect written.sorted() == named.keys().sorted()
}
