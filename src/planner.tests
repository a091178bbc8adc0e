// Holds the planner to the memory that it reaches today, since no other test minds a worse layout.
import random
import ./map_file
import ./traces

const module_count = 60

// The lines of an object that's like those of an interpreter's heap, with its size and alignment.
fn random_shape(edit rng: random.Rng) -> (Int, Int, Str) {
  match rng.below(200) {
    0..=99 => (16 + rng.below(200), 8, "movable 0 size 4 align 4\n")
    100..=149 =>
      (64 + 16 * rng.below(36), 16, "movable 0 size 4 align 4\nmovable 8 size 8 align 8\n")
    150..=184 => (8 + 8 * rng.below(5), 8, "")
    185..=197 => (64, 64, "")
    else => (5000 + rng.below(35_000), 8, "")
  }
}

// Each object is in a module, and each kind of worker writes the objects of some modules.
fn made_up_heap(object_count: Int, trace_count: Int, page_size: Int) -> (Catalog, Workload) {
  var rng = random.new(1), map = "image base 0x100000 page {page_size}\n", end = 0
  var by_module = List<Text>.filled(module_count, "")
  for i in 0..object_count {
    (size, align, fields) = random_shape(edit rng)
    start = end.round_up(align)
    end = start + size
    map.add("object o{i} at {start} size {size} align {align}\n{fields}")
    by_module[rng.below(module_count)].add(
      if size >= 5000 {
        "write o{i} {size / 3} 3000\nwrite o{i} {size - 8} 8\n"
      } else {
        "write o{i} {if rng.below(8) == 0 { size - 4 } else { 0 }} 4\n"
      }
    )
  }

  var trace_text = ""
  for kind in 0..trace_count {
    trace_text.add("worker k{kind} {1 + 300 / (1 + rng.below(trace_count))}\n")
    for writes in by_module {
      if rng.below(6) == 0 { trace_text.add(writes) }
    }
  }

  (contents, _) = map_file.parse(map, end)
  workload = Workload([], traces.parse(trace_text, contents))
  (contents, workload)
}

fn planned_pages(object_count: Int, trace_count: Int, page_size: Int) -> i128 {
  (contents, workload) = made_up_heap(object_count, trace_count, page_size)
  replay.measure(workload, plan(contents, [], workload), contents.page_size).total()
}

// These figures were measured, and aren't the best possible. If a change lowers one, write in the
// new figure. If it raises one, the fleet needs more memory, so say why in the commit.
test planned_pages {
  3000, 4, 4096    => 6202
  3000, 8, 1024    => 21_404
  3000, 12, 4096   => 7857
  3000, 40, 4096   => 12_449
  3000, 40, 512    => 55_917
  1500, 100, 4096  => 12_489
  38_000, 40, 4096 => 271_220
}

test "a field stays if separating it only adds a shared page" {
  text = "image base 64 page 64\nobject a at 0 size 64 align 8\nmovable 0 size 4 align 4"
  (contents, layout) = map_file.parse(text, 64)
  workload = Workload([], traces.parse("worker web 100\nwrite a 0 4", contents))
  expect plan(contents, [], workload) == layout
}
