import ./fixtures { Fixture }
import ./replay { Workload }
import ./traces { Trace }

const web = u64(1) << 63
const mail = u64(1) << 62

test "a team's writes and fixes are joined unless a page could fit between them" {
  map = """
    image base 64 page 64
    object small at 0 size 64 align 8
    object large at 64 size 400 align 8
      movable 200 size 8 align 8
      movable 300 size 8 align 4
      pointer 392 external
    """
  trace_text = """
    worker web 100
    write small 0 64
    write large 73 1
    write large 0 10
    write large 2 2
    write large 138 1
    write large 300 8
    worker mail 10 no-fixes
    write large 201 2
    """

  heap = Fixture(map, 464, trace_text)
  found = of_large_pieces(heap.survey(), [false, false, false, true])
  expect found.keys() == [1]
  expect found[1] == [
    Span { writers: web, start: 0, end: 74 },
    Span { writers: web, start: 138, end: 139 },
    Span { writers: web, start: 392, end: 400 },
    Span { writers: mail, start: 201, end: 203 },
  ]
}

test "no aligned phase is cheaper than the one that's chosen" (
  shapes: List<(Bool, u8, u8)>,
  align_bits: u8,
) {
  align = 1 << (Int(align_bits) % 7)
  teams =
    Teams(Workload([], [3, 2].map(n => Trace { name: "", workers: u32(n), fixes_pointers: false })))
  spans = shapes.map(((is_web, start, more)) => Span {
    writers: if is_web { web } else { mail },
    start,
    end: Int(start) + more + 1,
  })

  costs = List.filled_by(64 / align, step => spans.sum(span => {
    pages = (step * align + span.end - 1) / 64 - (step * align + span.start) / 64 + 1
    pages * if span.writers == web { 3 } else { 2 }
  }))

  phase = best_phase(spans, align, teams, 64)
  expect phase % align == 0 and costs[phase / align] == costs.min()
}

test "a large field that's separated has its own spans" {
  map = "image base 64 page 64\nobject a at 0 size 200 align 8\nmovable 8 size 100 align 8"
  heap = Fixture(map, 200, "worker web 1\nwrite a 10 2")
  found = of_large_pieces(heap.survey(), [false, true])
  expect found.keys() == [1] and found[1] == [Span { writers: web, start: 2, end: 4 }]
}
