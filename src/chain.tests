import ./replay { Workload }
import ./spans { Span }
import ./traces { Trace }

const web = u64(1) << 63
const mail = u64(1) << 62
const cron = u64(1) << 61

fn starts_of(shapes: [(Writers, Int)]) -> List<Size> {
  fleet =
    [100, 10, 1].map(workers => Trace { name: "", workers: u32(workers), fixes_pointers: false })
  sequence = shapes.map(((writers, size)) => Block {
    writers,
    size,
    align: 4,
    members: [],
    spans: [Span { writers, start: 0, end: size }],
  })

  order = List.filled_by(shapes.size, index => Size(index))
  place(sequence, order, Teams(Workload([], fleet)), 64).starts.map(((_, start)) => start)
}

test "a block skips ahead if it would cross a page for nothing" {
  expect starts_of([(mail, 40), (web, 40)]) == [0, 64]
}

test "a block doesn't skip if that saves nothing" {
  expect starts_of([(mail, 39), (web, 24)]) == [0, 40]
  expect starts_of([(mail, 8), (web, 100)]) == [0, 8]
  expect starts_of([(web | mail, 40), (web, 40)]) == [0, 40]
  expect starts_of([]) == []
}

test "a block that fits still skips, to share a page with the next" {
  expect starts_of([(cron, 40), (web, 24), (web | mail, 24)]) == [0, 64, 88]
}
