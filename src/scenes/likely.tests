// Likely bytes, and the worst case that they give.
import server/scenarios { CommandResult, run_command, write_file }
import ./setup { expect_both_refuse, failure, with_counts, with_heap, with_letters }

// The cache's likely bytes cross a page boundary, and reach into a field that has left it.
fn with_cache(last_likely: Str, scene: fn()) {
  map = """
    image base 0x1000 page 64
    object root at 0 size 16 align 8
      pointer 0
    object cache at 112 size 32 align 8
      likely 12 size 8
      movable 24 size 8 align 8 at 256
      likely {last_likely}
    object log at 192 size 16 align 8
    """
  var bytes = List.filled(264, u8('c'))
  bytes.store_le64(0, 0x1070)
  with_heap(map, bytes, () => {
    write_file(
      "web.trace",
      """
        worker web 10
        write cache 0 4
        worker cron 3 no-fixes
        write log 0 4
        worker idle 0 no-fixes
        """,
    )
    scene()
  })
}

test "a worst case has the trace's writes, its fixes and every likely byte" with scenarios {
  with_cache("20 size 6", () => {
    expect run_command("replay heap web.trace") == CommandResult {
      stdout: """
                                    workers    image
        pages with pointer fixes                   1
        private pages of each web        10        2
        private pages of each cron        3        1
        private pages of each idle        0        0
        private pages in all             13       23
        shared pages                               5
        total pages                               28
        private memory                       1.4 KiB
        total memory                         1.8 KiB
        pages with likely writes                   3
        worst case of each web           10        4
        worst case of each cron           3        4
        worst case of each idle           0        3
        worst total pages                         57

        """,
    }
  })
}

test "both commands refuse likely bytes that overlap" with scenarios {
  with_cache("19 size 6", () => {
    problem = "an object's likely bytes have to be in order, and can't overlap"
    expect_both_refuse(failure(1, "heap/image.map: line 7: {problem}"))
  })
}

test "likely fields are separated though no sample writes them, and the new map keeps the marks"
    with scenarios {
  with_counts(() => {
    expect run_command("arrange heap web.trace --out new") == CommandResult {
      stdout: """
                                   workers  original  proposed
        pages with pointer fixes                   0         0
        private pages of each web       10         2         1
        private pages in all            10        20        10
        shared pages                               4         5
        total pages                               24        15
        private memory                       1.3 KiB     640 B
        total memory                         1.5 KiB     960 B
        pages with likely writes                   4         1
        worst case of each web          10         4         1
        worst total pages                         44        15

        Rearranged the image, with 4 fields separated. It saves 576 B (37.5%).

        """,
    }

    expect run_command("replay new held.trace") == CommandResult {
      stdout: """
                                   workers  image
        pages with pointer fixes                0
        private pages of each web       10      1
        private pages in all            10     10
        shared pages                            5
        total pages                            15
        private memory                      640 B
        total memory                        960 B
        pages with likely writes                1
        worst case of each web          10      1
        worst total pages                      15

        """,
    }
  })
}

test "objects whose likely bytes can't leave are gathered" with scenarios {
  mark = "  likely 8 size 4\n"
  with_letters(
    32,
    ["", "", "", "", mark, "", mark, ""],
    "worker web 10\nwrite a 0 4\nwrite c 0 4\n",
    () => {
      expect run_command("arrange heap web.trace --out new") == CommandResult {
        stdout: """
                                     workers  original  proposed
          pages with pointer fixes                   0         0
          private pages of each web       10         2         1
          private pages in all            10        20        10
          shared pages                               4         4
          total pages                               24        14
          private memory                       1.3 KiB     640 B
          total memory                         1.5 KiB     896 B
          pages with likely writes                   2         1
          worst case of each web          10         4         2
          worst total pages                         44        24

          Rearranged the image, with 0 fields separated. It saves 640 B (41.6%).

          """,
      }
    },
  )
}
