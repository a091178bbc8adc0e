import ./fixtures { Fixture }

// Returns the offsets of the fields that still leave an object of four 64-byte pages. Each field
// has 8 bytes, and is written by the kind whose `worker` line ends the trace.
fn still_leaving(offsets: [Int], trace_text: Str, align: Int = 8) -> List<Int> {
  fields = offsets.map(offset => "movable {offset} size 8 align {align}\n").join("")
  map = "image base 64 page 64\nobject a at 0 size 256 align {align}\n{fields}"
  writes = offsets.map(offset => "\nwrite a {offset} 8").join("")
  heap = Fixture(map, 256, "{trace_text}{writes}")
  all = List.filled_by(heap.contents.parts.size, id => id > 0)
  separated = keep_on_written_pages(heap.survey(), all)
  List.filled_by(offsets.size, i => i).filter(i => separated[i + 1]).map(i => offsets[i])
}

test "a field stays on a page that its writers change anyway, and leaves a clean one" {
  expect still_leaving([8, 56, 64, 200], "worker web 100\nwrite a 0 1") == [64, 200]
  expect still_leaving([8, 56, 64, 200], "worker web 100") == [8, 56, 64, 200]
}

test "fields stay if they fill a page, or their padding would" {
  expect still_leaving([0, 8, 16, 24, 32, 40, 48, 56, 128], "worker web 100") == [128]
  expect still_leaving([0, 32, 128], "worker web 100", align: 32) == [128]
}

test "fields leave a page that only a few workers change, and stay on one that most do" {
  expect still_leaving([8, 16], "worker cron 1\nwrite a 0 1\nworker web 100") == [8, 16]
  most = "worker web 100\nwrite a 0 24\nworker cron 1"
  expect still_leaving([8, 16], most).is_empty()
}

test "an object may slide, so that its fields share a page with its other writes" {
  expect still_leaving([64, 80, 96], "worker web 100\nwrite a 56 1").is_empty()
}
