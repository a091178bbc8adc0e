import ./fixtures { Fixture }

// Arranges an image of 64-byte pages, whose bytes are 0 apart from these pointers to positions.
fn arranged(objects: Str, size: Size, trace_text: Str, pointers: [(Int, Int)] = []) -> Outcome {
  var bytes = List.filled(size, u8(0))
  for (at, target) in pointers { bytes.store_le64(at, u64(0x1000 + target)) }
  heap = Fixture.with_bytes("image base 0x1000 page 64\n{objects}", bytes, trace_text)
  arrange(heap.contents, heap.original, heap.workload, none)
}

// Objects o0, o1 and so on, one after another, each followed by the lines in `fields`.
fn row_of(count: Int, size: Int, fields: Str = "") -> Text {
  List.filled_by(count, i => "object o{i} at {i * size} size {size} align 8\n{fields}\n").join("")
}

fn worker(header: Str, objects: [Int], span: Str = "0 1") -> Text {
  "worker {header}\n" + objects.map(i => "write o{i} {span}\n").join("")
}

test "each kind of worker ends up with just the pages that its objects fill" {
  fleet = worker("web 100", [0, 4, 8, 12]) + worker("mail 10", [1, 5, 9, 13])
  outcome = arranged(row_of(16, 16), 256, fleet)
  expect outcome.sampled.original.per_worker == [4, 4]
  expect outcome.sampled.proposed == Usage { shared: 4, fixed: 0, per_worker: [1, 1], private: 110 }
  expect outcome.verdict is :rearranged(_)
}

test "what two kinds both write goes between what each writes alone" {
  fleet = worker("web 100", [0, 4, 8, 12]) + worker("mail 10", [0, 4, 9, 13, 1, 5])
  expect arranged(row_of(16, 16), 256, fleet).sampled.proposed.per_worker == [1, 2]
}

test "pointers that need fixing are gathered, and null ones aren't" {
  outcome = arranged(row_of(16, 16, "pointer 8"), 256, "worker web 9", [
    (8, 240),
    (72, 0),
    (136, 3),
    (200, 192),
  ])
  expect outcome.sampled.original.fixed == 4 and outcome.sampled.proposed.fixed == 1
}

test "a tie keeps the original" {
  outcome = arranged(row_of(8, 16), 128, worker("web 100", [4, 7]))
  expect outcome.sampled.proposed == outcome.sampled.original
    and outcome.verdict is :kept(:no_saving_on_samples)
}

test "a better original is kept" {
  // The original has both writes on one page. The planner takes small objects to be wholly written.
  objects = "object second at 56 size 56 align 8\nobject first at 0 size 56 align 8"
  outcome = arranged(objects, 112, "worker web 5\nwrite first 55 1\nwrite second 0 1")
  expect outcome.sampled.original.total() == 7 and outcome.sampled.proposed.total() == 12
  expect outcome.verdict is :kept(:no_saving_on_samples)
}

test "an image with no objects, or no writes, is kept" {
  expect arranged("", 0, "worker web 5").verdict is :kept(:no_saving_on_samples)
  expect arranged(row_of(8, 16), 128, "worker web 5").verdict is :kept(:no_saving_on_samples)
}

fn numbers(count: Int) -> List<Int> { List.filled_by(count, i => i) }

test "counters leave objects that are otherwise only read" {
  outcome =
    arranged(row_of(16, 64, "movable 0 size 4 align 4"), 1024, worker("web 100", numbers(16)))
  expect outcome.sampled.proposed == Usage { shared: 17, fixed: 0, per_worker: [1], private: 100 }
}

test "counters stay if they aren't movable" {
  outcome =
    arranged(row_of(16, 64, "movable 4 size 4 align 4"), 1024, worker("web 100", numbers(16)))
  expect outcome.sampled.proposed.per_worker == [16]
    and outcome.verdict is :kept(:no_saving_on_samples)
}

test "movable pointers are gathered for their fixes" {
  objects = row_of(8, 64, "pointer 8\nmovable 8 size 8 align 8")
  outcome = arranged(objects, 512, "worker web 9", numbers(8).map(i => (i * 64 + 8, i * 64)))
  expect outcome.sampled.original.fixed == 8 and outcome.sampled.proposed.fixed == 1
}

test "a field leaves its object whether an external pointer is in it or beside it" {
  offset = each(8, 16)
  objects = row_of(4, 64, "movable 8 size 8 align 8") + "pointer {offset} external"
  fleet = worker("web 100 no-fixes", numbers(4), "8 8")
  past_the_image = 4096 + 9
  outcome = arranged(objects, 256, fleet, [(192 + offset, past_the_image)])
  expect outcome.sampled.proposed.per_worker == [1]
}

test "a large object slides so that its written bytes share a page" {
  outcome = arranged(row_of(4, 256), 1024, worker("web 100", numbers(4), "40 60"))
  expect outcome.sampled.original.per_worker == [8] and outcome.sampled.proposed.per_worker == [4]
}

test "large objects that are wholly written stay close together" {
  outcome = arranged(row_of(16, 72), 1152, worker("web 100", numbers(8).map(i => 2 * i), "0 72"))
  expect outcome.sampled.proposed.per_worker == [9] and outcome.sampled.proposed.shared == 18
}

test "a large object slides so that its likely bytes share a page" {
  outcome = arranged(row_of(4, 256, "likely 40 size 60"), 1024, "worker web 100")
  expect outcome.sampled.original.worst?.likely == 8 and outcome.sampled.proposed.worst?.likely == 4
}

test "a likely mark doesn't free a field that a pointer leads into" {
  objects = row_of(4, 64, "movable 8 size 8 align 8\nlikely 8 size 8") + "pointer 16"
  outcome = arranged(objects, 256, "worker web 100 no-fixes", [(208, 9)])
  expect outcome.sampled.proposed.worst?.likely == 2
}

test "a better worst case doesn't replace the original" {
  outcome =
    arranged(row_of(8, 64, "movable 0 size 8 align 8\nlikely 0 size 8"), 512, "worker web 100")
  expect outcome.sampled.original.worst?.total == 808
    and outcome.sampled.proposed.worst?.total == 109
  expect outcome.verdict is :kept(:no_saving_on_samples)
}

test "a worse worst case doesn't keep the original" {
  // The likely bytes of the first two objects share a page only while they're back to back.
  objects = """
    object second at 96 size 64 align 8
      likely 0 size 1
    object first at 32 size 64 align 8
      likely 63 size 1
    object far at 1000 size 8 align 8
    """
  outcome = arranged(objects, 1008, "worker web 100")
  expect outcome.sampled.original.worst?.total == 116
    and outcome.sampled.proposed.worst?.total == 203
  expect outcome.verdict is :rearranged(_)
}
