fn worker(workers: u32, fixes_pointers: Bool, take writes: List<Write>) -> Trace {
  Trace { name: "w", workers, fixes_pointers, writes }
}

test "a write counts each page that it has a byte on, once" {
  layout = Layout { starts: [60], size: 300 }
  for (offset, size, pages) in [
    (0, 4, 1),
    (0, 5, 2),
    (3, 2, 2),
    (4, 64, 1),
    (4, 65, 2),
    (0, 240, 5),
  ] {
    write = Write { part: 0, offset, size }
    workload = Workload { fixes: [], traces: [worker(1, true, [write, write])] }
    expect measure(workload, layout, 64).per_worker == [pages]
  }
}

test "a pointer fix can cross pages, and only costs the workers that make it" {
  spot = image.Spot { object: 1, offset: 0, is_end: false }
  link = Link { holder: 0, offset: 0, target: each(:inside(spot), :external(0x400)) }
  writes: List<Write> = [Write { part: 1, offset: 0, size: 1 }]
  workload =
    Workload([link], [worker(100, true, writes), worker(7, false, writes), worker(3, true, [])])
  usage = measure(workload, Layout { starts: [60, 128], size: 129 }, 64)
  expect usage == Usage { shared: 3, fixed: 2, per_worker: [3, 1, 2], private: 313 }
  expect usage.total() == 316
}

test "an empty image needs nothing" {
  expect measure(Workload([], [worker(5, true, [])]), Layout { size: 0 }, 4096).total() == 0
}

test "the count matches a replay of one byte at a time" (spans: [(u8, u8)], page_bits: u8) {
  page_size = 1 << (Int(page_bits) % 10)
  writes = spans.map(((offset, more)) => Write { part: 0, offset, size: Int(more) + 1 })
  var pages = Set<Int>()
  for write in writes {
    for byte in 0..write.size { _ = pages.add((3 + write.offset + byte) / page_size) }
  }

  workload = Workload { fixes: [], traces: [worker(1, true, writes)] }
  expect measure(workload, Layout { starts: [3], size: 514 }, page_size).per_worker == [pages.size]
}
