// Pointers that mark the ends of arrays.
import server/scenarios { CommandResult, run_command, write_file }
import ./setup { expect_both_refuse, failure, image_in, warning_of_ends, with_heap }

// Two growable arrays, each with a start, an end and a limit. `mark` follows the last two.
fn arrays_map(mark: Str) -> Text {
  """
    image base 0x1000 page 64
    object queue at 0 size 24 align 8
      pointer 0
      pointer 8 {mark}
      pointer 16 {mark}
    object slots at 24 size 40 align 8
    object stack at 64 size 24 align 8
      pointer 0
      pointer 8 {mark}
      pointer 16 {mark}
    object frames at 88 size 32 align 8

    """
}

// The stack is full, and the queue is empty unless it's given other addresses.
fn arrays_bytes(queue: [u64] = [0x1018, 0x1018, 0x1040]) -> List<u8> {
  var bytes = List<u8>()
  for address in queue { bytes.put_le64(address) }
  bytes.grow_by(40, 's')
  for address in [0x1058, 0x1078, 0x1078] { bytes.put_le64(u64(address)) }
  bytes.grow_by(32, 'f')
  bytes
}

const arrays_report = """
                             workers  original  proposed
  pages with pointer fixes                   2         1
  private pages of each web       10         2         1
  private pages in all            10        20        10
  shared pages                               2         2
  total pages                               22        12
  private memory                       1.3 KiB     640 B
  total memory                         1.4 KiB     768 B

  Rearranged the image, with 0 fields separated. It saves 640 B (45.4%).

  """

fn expect_bad_queue(map: Str, queue: [u64], message: Str) {
  with_heap(
    map,
    arrays_bytes(queue),
    () => expect_both_refuse(failure(1, "heap: the pointer at {message}")),
  )
}

test "an empty array stays empty, and a full one full" with scenarios {
  with_heap(arrays_map("end of 0"), arrays_bytes(), () => {
    expect run_command("arrange heap web.trace --out new")
      == CommandResult { stdout: arrays_report }

    (map, bytes) = image_in("new")
    expect map == arrays_map("end of 0")
      .replace("slots at 24", "slots at 48")
      .replace("stack at 64", "stack at 24")
    expect [0, 8, 16].map(at => bytes.load_le64(at)) == [0x1030, 0x1030, 0x1058]
    expect [24, 32, 40].map(at => bytes.load_le64(at)) == [0x1058, 0x1078, 0x1078]
    expect run_command("replay new web.trace") == CommandResult {
      stdout: """
                                   workers  image
        pages with pointer fixes                1
        private pages of each web       10      1
        private pages in all            10     10
        shared pages                            2
        total pages                            12
        private memory                      640 B
        total memory                        768 B

        """,
    }
  })
}

test "an empty array's end needs a fix and pins nothing, and a null end needs none" with scenarios {
  map = """
    image base 0x1000 page 64
    object slots at 0 size 16 align 8
      movable 0 size 4 align 4 at 16
    object queue at 56 size 24 align 8
      pointer 0 end of 8
      pointer 8
      pointer 16 end of 8
    object idle at 128 size 16 align 8
      pointer 0
      pointer 8 end of 0
    """
  var bytes = List.filled(20, u8('s'))
  bytes.grow_to(144, 0)
  for at in [56, 64] { bytes.store_le64(at, 0x1000) }
  with_heap(map, bytes, () => {
    expect run_command("replay heap web.trace") == CommandResult {
      stdout: """
                                   workers    image
        pages with pointer fixes                  2
        private pages of each web       10        2
        private pages in all            10       20
        shared pages                              3
        total pages                              23
        private memory                      1.3 KiB
        total memory                        1.4 KiB

        """,
    }
  })
}

test "a bare end that equals a plain pointer follows the object before, with a warning"
    with scenarios {
  with_heap(arrays_map("end"), arrays_bytes(), () => {
    expect run_command("arrange heap web.trace --out new")
      == CommandResult { stdout: arrays_report, stderr: warning_of_ends(1, "queue+8") }
    expect [0, 8].map(at => image_in("new").1.load_le64(at)) == [0x1030, 0x1018]
  })
}

test "a bare end gets no warning from replay, or if the original is kept" with scenarios {
  with_heap(arrays_map("end"), arrays_bytes(), () => {
    write_file("idle.trace", "worker idle 50 no-fixes")
    result = run_command(each("replay heap web.trace", "arrange heap idle.trace --out new"))
    expect result.exit_code == 0 and result.stderr == ""
  })
}

test "both commands refuse an end that doesn't fit its start" with scenarios {
  cases: List<([u64; 3], Str)> = [
    ([0x1020, 0x1018, 0x1040], "queue+8 holds 0x1018, which is below its start"),
    (
      [0x1018, 0x1018, 0x1041],
      "queue+16 holds 0x1041, which is past the end of its start's object",
    ),
    ([0, 0x1020, 0], "queue+8 isn't null, but its start is"),
  ]

  (queue, message) = cases[each(0..3)]
  expect_bad_queue(arrays_map("end of 0"), queue, message)
}

test "both commands refuse an end whose start is another end" with scenarios {
  (before, some(after)) = arrays_map("end of 0").cut_text("8 end of 0") else panic("it's missing")
  expect_bad_queue(
    "{before}8 end of 16{after}",
    [0x1018, 0x1040, 0x1040],
    "queue+8 is the end of 16, which isn't a plain pointer",
  )
}
