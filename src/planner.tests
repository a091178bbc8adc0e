// Holds the planner to the memory that it reaches today, since no other test minds a worse layout.
import random
import ./fixtures { Fixture }

const module_count = 60

fn planned_layout(heap: Fixture) -> Layout {
  plan(heap.contents, heap.original.links, heap.workload)
}

fn planned_usage(heap: Fixture) -> Usage {
  replay.measure(heap.workload, planned_layout(heap), heap.contents.page_size)
}

// The lines of an object that's like those of an interpreter's heap, with its size and alignment.
fn random_shape(edit rng: random.Rng) -> (Int, Int, Str) {
  match rng.below(200) {
    0..=99 => (16 + rng.below(200), 8, "movable 0 size 4 align 4\n")
    100..=149 =>
      (64 + 16 * rng.below(36), 16, "movable 0 size 4 align 4\nmovable 8 size 8 align 8\n")
    150..=184 => (8 + 8 * rng.below(5), 8, "")
    185..=197 => (64, 64, "")
    else => (5000 + rng.below(35_000), 8, "")
  }
}

// Each object is in a module, and each kind of worker writes the objects of some modules.
// `marks` has more lines for every object.
fn made_up_heap(object_count: Int, trace_count: Int, page_size: Int, marks: Str = "") -> Fixture {
  var rng = random.new(1), map = "image base 0x100000 page {page_size}\n", end = 0
  var by_module = List<Text>.filled(module_count, "")
  for i in 0..object_count {
    (size, align, fields) = random_shape(edit rng)
    start = end.round_up(align)
    end = start + size
    map.add("object o{i} at {start} size {size} align {align}\n{fields}{marks}")
    by_module[rng.below(module_count)].add(
      if size >= 5000 {
        "write o{i} {size / 3} 3000\nwrite o{i} {size - 8} 8\n"
      } else {
        "write o{i} {if rng.below(8) == 0 { size - 4 } else { 0 }} 4\n"
      }
    )
  }

  var trace_text = ""
  for kind in 0..trace_count {
    trace_text.add("worker k{kind} {1 + 300 / (1 + rng.below(trace_count))}\n")
    for writes in by_module {
      if rng.below(6) == 0 { trace_text.add(writes) }
    }
  }

  Fixture(map, end, trace_text)
}

fn planned_pages(object_count: Int, trace_count: Int, page_size: Int) -> i128 {
  planned_usage(made_up_heap(object_count, trace_count, page_size)).total()
}

// These figures were measured, and aren't the best possible. If a change lowers one, write in the
// new figure. If it raises one, the fleet needs more memory, so say why in the commit.
test planned_pages {
  3000, 4, 4096    => 6202
  3000, 8, 1024    => 21_404
  3000, 12, 4096   => 7857
  3000, 40, 4096   => 12_449
  3000, 40, 512    => 55_917
  1500, 100, 4096  => 12_489
  38_000, 40, 4096 => 271_220
}

// The total pages plus the worst total pages, if each object's first 4 bytes are likely.
fn planned_sum(object_count: Int, trace_count: Int, page_size: Int) -> i128 {
  usage = planned_usage(made_up_heap(object_count, trace_count, page_size, "likely 0 size 4\n"))
  usage.total() + (usage.worst else panic("some bytes are likely")).total
}

// These were measured too.
test planned_sum {
  3000, 4, 4096    => 22_829
  3000, 40, 512    => 185_493
  1500, 100, 4096  => 42_609
  38_000, 40, 4096 => 1_179_589
}

test "40,000 likely counts end up on 83 pages at most, whichever of them the samples write" {
  var rng = random.new(1), map = "image base 0x100000 page 4096\n", trace_text = ""
  for i in 0..40_000 {
    map.add("object o{i} at {i * 160} size 160 align 8\n")
    map.add("movable 0 size 8 align 8\nlikely 0 size 8\n")
  }

  one_in = each(2, 20, 500)
  for kind, workers in [300, 150, 40, 10] {
    trace_text.add("worker k{kind} {workers} no-fixes\n")
    for i in 0..40_000 {
      if rng.below(one_in) == 0 { trace_text.add("write o{i} 0 8\n") }
    }
  }

  usage = planned_usage(Fixture(map, 40_000 * 160, trace_text))
  expect usage.worst is some(worst) and worst.likely <= 83
}

test "a field stays if separating it only adds a shared page" {
  map = "image base 64 page 64\nobject a at 0 size 64 align 8\nmovable 0 size 4 align 4"
  heap = Fixture(map, 64, "worker web 100\nwrite a 0 4")
  expect planned_layout(heap) == heap.original.layout
}

// The total pages of the plan for these objects.
fn total_for(objects: Str, size: Size, trace_text: Str, page_size: Int = 4096) -> i128 {
  planned_usage(Fixture("image base 0x100000 page {page_size}\n{objects}", size, trace_text))
    .total()
}

// Counters that are as far apart as their alignment, and that 300 workers write.
fn total_for_counters(count: Int, align: Int) -> i128 {
  var objects = "", trace_text = "worker web 300\n"
  for i in 0..count {
    objects.add("object c{i} at {i * align} size 8 align {align}\nmovable 0 size 8 align 8\n")
    trace_text.add("write c{i} 0 8\n")
  }

  total_for(objects, count * align, trace_text)
}

test "counters that each have a cache line or a page are separated" {
  expect total_for_counters(100_000, 64) <= 60_558
  expect total_for_counters(400, 4096) <= 701
}

test "a table's movable counters stay beside its pointers, and the other counts still leave" {
  var objects = "object table at 0 size 1600000 align 8\n", trace_text = "worker web 300\n"
  for at in 0..1_600_000 by 16 {
    objects.add("pointer {at} external\nmovable {at + 8} size 8 align 8\n")
    trace_text.add("write table {at + 8} 8\n")
  }

  for i in 0..6000 {
    objects.add("object o{i} at {1_600_000 + 128 * i} size 128 align 8\nmovable 0 size 4 align 4\n")
    trace_text.add("write o{i} 0 4\n")
  }

  expect total_for(objects, 2_368_000, trace_text) <= 119_684
}

test "large objects' fields all leave, if keeping some would stop the objects from sharing pages" {
  var objects = "", trace_text = "worker web 100\n"
  for i in 0..2 {
    objects.add("object o{i} at {80 * i} size 80 align 8\n")
    objects.add("movable 0 size 8 align 8\nmovable 64 size 8 align 8\n")
    for offset in [0, 48, 64] { trace_text.add("write o{i} {offset} 8\n") }
  }

  // With the fields that `keep_on_written_pages` keeps, it would be 303.
  expect total_for(objects, 160, trace_text, page_size: 64) <= 203
}

// A field, or other bytes that are written together. `kinds` has a bit for each kind that writes
// it.
data Slot {
  offset: Int,
  size: Int,
  align: Int,
  kinds: Int,
  is_movable: Bool,
  is_pointer: Bool = false,
}

// Some objects that are all alike.
data Class { count: Int, size: Int, align: Int, slots: List<Slot> }

// `fleet` has the end of each kind's `worker` line.
data Heap { classes: List<Class>, fleet: List<Text> }

// Pages are small, so that a few thousand objects fill many.
const drawn_page_size = 512

fn Heap.total(self) -> i128 {
  var objects = "", end = 0, count = 0
  var by_kind = List.filled_by(@fleet.size, kind => "worker k{kind} {@fleet[kind]}\n")
  for class in @classes {
    for _ in 0..class.count {
      start = end.round_up(class.align)
      end = start + class.size
      count += 1
      objects.add("object o{count} at {start} size {class.size} align {class.align}\n")
      for slot in class.slots {
        if slot.is_pointer { objects.add("pointer {slot.offset} external\n") }
        if slot.is_movable {
          objects.add("movable {slot.offset} size {slot.size} align {slot.align}\n")
        }

        for kind in 0..@fleet.size {
          if (slot.kinds >> kind) & 1 == 1 {
            by_kind[kind].add("write o{count} {slot.offset} {slot.size}\n")
          }
        }
      }
    }
  }

  total_for(objects, end, by_kind.join(""), drawn_page_size)
}

fn random_fleet(edit rng: random.Rng) -> List<Text> {
  List.filled_by(1 + rng.below(3), _ => "{[1, 10, 40, 300][rng.below(4)]}")
}

// Objects of up to four words, most of them movable, whose alignment may be much larger than that.
fn random_counters(edit rng: random.Rng, kind_count: Int) -> Class {
  slots = List.filled_by(1 + rng.below(4), i => Slot {
    offset: 8 * i,
    size: 8,
    align: 8,
    kinds: rng.below(1 << kind_count),
    is_movable: rng.below(4) > 0,
  })

  Class { count: 500 + rng.below(1000), size: 8 * slots.size, align: 8 << rng.below(7), slots }
}

// Whether the first total is no more than the second, give or take 1% and one page for each worker.
fn Heap.is_as_good(self, total: i128, other: i128) -> Bool {
  total <= other + other / 100 + @fleet.sum(line => line.words().first()?.to_int() else 0)
}

test "objects do as well as they would if their padding were part of them" {
  set_time_limit(120s)
  var rng = random.new(each(0..100))
  fleet = random_fleet(edit rng)
  classes = List.filled_by(1 + rng.below(3), _ => random_counters(edit rng, fleet.size))
  heap = Heap { classes, fleet }

  // Any layout of these suits the smaller objects too.
  padded = classes.map(class => Class { ..class, size: class.size.round_up(class.align) })
  expect heap.is_as_good(heap.total(), Heap { classes: padded, fleet }.total())
}

// Words that repeat through one large object, a few of some pages, or many that each fit in a page.
// The first word of an entry may be a pointer, and some stretches may have only the other words.
fn random_tables(edit rng: random.Rng, kind_count: Int) -> Class {
  entry = List.filled_by(2 + rng.below(3), i => Slot {
    offset: 8 * i,
    size: 8,
    align: 8,
    kinds: rng.below(1 << kind_count),
    is_movable: rng.below(4) > 0,
    is_pointer: i == 0 and rng.below(2) == 0,
  })

  entry_size = 8 * entry.size * (1 + rng.below(2))
  entry_count = [1 + rng.below(8), 20 + rng.below(100), 2000][rng.below(3)]
  stretch = [entry_count, 1, 10, 100][rng.below(4)]
  var slots = List<Slot>()
  for i in 0..entry_count {
    for slot in entry[i / stretch % 2..] {
      slots.push(Slot { ..slot, offset: i * entry_size + slot.offset })
    }
  }

  Class { count: 2000 / entry_count, size: entry_count * entry_size, align: 8, slots }
}

// The same objects, but only the fields that the mask has are movable. It has a bit for each word
// of every four.
fn Class.with_fewer_marks(self, mask: Int) -> Class {
  slots = @slots.map(slot => {
    Slot { ..slot, is_movable: slot.is_movable and (mask >> (slot.offset / 8 % 4)) & 1 == 1 }
  })

  Class { ..self, slots }
}

test "marking more fields as movable doesn't lose a saving" {
  set_time_limit(120s)
  var rng = random.new(each(0..200))
  fleet = random_fleet(edit rng).map(count => count + ["", " no-fixes"][rng.below(2)])
  classes = List.filled_by(1 + rng.below(3), i => {
    if i == 1 { random_counters(edit rng, fleet.size) } else { random_tables(edit rng, fleet.size) }
  })

  heap = Heap { classes, fleet }

  // Any layout of these suits the others too.
  fewer = classes.map(class => class.with_fewer_marks([0, 15, rng.below(16)][rng.below(3)]))
  expect heap.is_as_good(heap.total(), Heap { classes: fewer, fleet }.total())
}
