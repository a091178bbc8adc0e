import ./replay { Workload }
import ./spans { Span }
import ./traces { Trace }

const web = u64(1) << 63
const mail = u64(1) << 62
const cron = u64(1) << 61

fn starts_of(shapes: [(Writers, Int)]) -> List<Size> {
  fleet =
    [100, 10, 1].map(workers => Trace { name: "", workers: u32(workers), fixes_pointers: false })
  sequence = shapes.map(((writers, size)) => Block {
    writers,
    size,
    align: 4,
    members: [],
    spans: [Span { writers, start: 0, end: size }],
  })

  order = List.filled_by(shapes.size, index => Size(index))
  place(sequence, order, Teams(Workload([], fleet)), 64).starts.map(((_, start)) => start)
}

test "a block skips ahead if it would cross a page for nothing" {
  expect starts_of([(mail, 40), (web, 40)]) == [0, 64]
}

test "a block doesn't skip if that saves nothing" {
  expect starts_of([(mail, 39), (web, 24)]) == [0, 40]
  expect starts_of([(mail, 8), (web, 100)]) == [0, 8]
  expect starts_of([(web | mail, 40), (web, 40)]) == [0, 40]
  expect starts_of([]) == []
}

test "a block that fits still skips, to share a page with the next" {
  expect starts_of([(cron, 40), (web, 24), (web | mail, 24)]) == [0, 64, 88]
}

test "an attempt is only dropped for a better one that ends alike, and the shorter wins a tie" {
  shorter = Attempt { private_pages: 5, end: 8, open: web }
  longer = Attempt { private_pages: 5, end: 16, open: web }
  other_writers = Attempt { private_pages: 6, end: 8, open: mail }
  var attempts: List<Attempt> = [
    other_writers,
    longer,
    Attempt { private_pages: 7, end: 72, open: web },
    shorter,
  ]
  keep_best(edit attempts, 64)
  expect attempts == [shorter, longer, other_writers]
}
