// External pointers, which lead to the program or its libraries.
import server/scenarios { CommandResult, run_command, write_file }
import ./setup {
  expect_both_refuse, failure, image_in, library_address, refusal_of_external, reported, with_heap,
  with_letters, would_cover,
}

// Four objects of a page each, whose movable external pointers would go on a fifth, and hold these
// addresses.
fn with_externals(addresses: [u64], scene: fn()) {
  lines = "  pointer 0 external\n  movable 0 size 8 align 8\n"
  with_letters(64, [lines; 4], "worker web 10\n", () => {
    var bytes = image_in("heap").1
    for i, address in addresses { bytes.store_le64(64 * i, address) }
    write_file("heap/image.bin", bytes)
    scene()
  })
}

// Only the last pointer can be near the image.
fn with_library_at(address: u64, scene: fn()) {
  with_externals([0x400, 0x408, 0x410, address], scene)
}

const five_pages_table = """
                             workers  original  proposed
  pages with pointer fixes                   4         1
  private pages of each web       10         4         1
  private pages in all            10        40        10
  shared pages                               4         5
  total pages                               44        15
  private memory                       2.5 KiB     640 B
  total memory                         2.8 KiB     960 B

  """

fn expect_five_pages() {
  verdict = "Rearranged the image, with 4 fields separated. It saves 1.8 KiB (65.9%)."
  expect run_command("arrange heap web.trace --out new")
    == CommandResult { stdout: "{five_pages_table}\n{verdict}\n" }
  expect run_command("replay new web.trace").exit_code == 0
}

test "external pointers are counted and gathered with the other fixes, and keep their bytes"
    with scenarios {
  map = """
    image base 0x1000 page 64
    object a at 0 size 32 align 8
      pointer 0 external
      pointer 8
    object b at 32 size 32 align 8
    object c at 64 size 32 align 8
      pointer 0 external
    object d at 96 size 32 align 8

    """
  var bytes = List.filled_by(128, i => u8(97 + i / 32))
  for (at, address) in [(0, library_address), (8, 0x1020), (64, 0x400)] {
    bytes.store_le64(at, u64(address))
  }

  with_heap(map, bytes, () => {
    write_file("web.trace", "worker web 10\nworker cron 2 no-fixes\nwrite b 8 4\n")
    expect run_command("replay heap web.trace") == CommandResult {
      stdout: """
                                    workers    image
        pages with pointer fixes                   2
        private pages of each web        10        2
        private pages of each cron        2        1
        private pages in all             12       22
        shared pages                               2
        total pages                               24
        private memory                       1.4 KiB
        total memory                         1.5 KiB

        """,
    }

    expect run_command("arrange heap web.trace --out new") == CommandResult {
      stdout: """
                                    workers  original  proposed
        pages with pointer fixes                    2         1
        private pages of each web        10         2         1
        private pages of each cron        2         1         1
        private pages in all             12        22        12
        shared pages                                2         2
        total pages                                24        14
        private memory                        1.4 KiB     768 B
        total memory                          1.5 KiB     896 B

        Rearranged the image, with 0 fields separated. It saves 640 B (41.6%).

        """,
    }

    (new_map, new_bytes) = image_in("new")
    expect new_map
      == map
        .replace("a at 0", "a at 64")
        .replace("b at 32", "b at 0")
        .replace("c at 64", "c at 96")
        .replace("d at 96", "d at 32")
    expect [64, 72, 96].map(at => new_bytes.load_le64(at)) == [library_address, 0x1000, 0x400]
    expect run_command("replay new web.trace") == CommandResult {
      stdout: """
                                    workers  image
        pages with pointer fixes                 1
        private pages of each web        10      1
        private pages of each cron        2      1
        private pages in all             12     12
        shared pages                             2
        total pages                             14
        private memory                       768 B
        total memory                         896 B

        """,
    }
  })
}

test "an external pointer can cross pages and counts in a worst case, unless it's null"
    with scenarios {
  map = """
    image base 0x1000 page 64
    object a at 0 size 128 align 4
      pointer 60 external
    object b at 128 size 64 align 8
      pointer 0 external
    object c at 192 size 64 align 8
      likely 0 size 4

    """
  var bytes =
    concat(["a".repeat(60), "z".repeat(8), "a".repeat(60), "b".repeat(64), "c".repeat(64)])
  bytes.store_le64(128, 0)
  with_heap(map, bytes, () => {
    write_file("web.trace", "worker web 10\nworker cron 2 no-fixes\n")
    expect run_command("replay heap web.trace") == CommandResult {
      stdout: """
                                    workers    image
        pages with pointer fixes                   2
        private pages of each web        10        2
        private pages of each cron        2        0
        private pages in all             12       20
        shared pages                               4
        total pages                               24
        private memory                       1.3 KiB
        total memory                         1.5 KiB
        pages with likely writes                   1
        worst case of each web           10        3
        worst case of each cron           2        1
        worst total pages                         36

        """,
    }
  })
}

test "external pointers leave with their movable fields" with scenarios {
  with_externals(List.filled_by(4, i => u64(library_address + i)), expect_five_pages)
}

test "both commands refuse an unmarked outside pointer, and an external start or end"
    with scenarios {
  cases: List<(Str, u64, Str)> = [
    (
      "8",
      library_address,
      "heap: the pointer at queue+8 holds 0x7f1122334455, which is in no object",
    ),
    ("8 end of 0", 0, "heap: the pointer at queue+8 is the end of 0, which isn't a plain pointer"),
    ("8 external end", library_address + 8, "heap/image.map: line 4: didn't expect \"end\""),
  ]

  (second, address, message) = cases[each(0..3)]
  map = """
    image base 0x1000 page 64
    object queue at 0 size 16 align 8
      pointer 0 external
      pointer {second}
    """
  with_heap(
    map,
    concat([u64(library_address).le_bytes(), address.le_bytes()]),
    () => expect_both_refuse(failure(1, message)),
  )
}

test "both commands refuse an external pointer to an object of the image" with scenarios {
  map = """
    image base 0x1000 page 64
    object widget at 0 size 32 align 8
      pointer 0 external
    object class at 32 size 32 align 8
    object gadget at 64 size 32 align 8
      pointer 0 external
    object spare at 96 size 32 align 8

    """
  var bytes = List.filled_by(128, i => "wcgs".bytes[i / 32])
  bytes.store_le64(0, 0x1020)
  bytes.store_le64(64, 0x400)
  with_heap(map, bytes, () => expect_both_refuse(refusal_of_external("widget+0", 0x1020)))
}

test "an image's pages run from its base to the end of its last page" with scenarios {
  map = """
    image base 0x1020 page 32
    object widget at 0 size 40 align 8
      pointer 0 external
      pointer 8 external

    """
  var bytes = List.filled(40, u8('w'))
  bytes.store_le64(0, 0x101f)
  bytes.store_le64(8, 0x105f)
  with_heap(map, bytes, () => {
    expect run_command("replay heap web.trace") == refusal_of_external("widget+8", 0x105f)

    write_file("heap/image.bin", concat([bytes[..8], u64(0x1060).le_bytes(), bytes[16..]]))
    expect run_command("replay heap web.trace") == CommandResult {
      stdout: """
                                   workers  image
        pages with pointer fixes                1
        private pages of each web       10      1
        private pages in all            10     10
        shared pages                            2
        total pages                            12
        private memory                      320 B
        total memory                        384 B

        """,
    }
  })
}

test "the original is kept if the proposal would cover an external address" with scenarios {
  with_library_at(each(0x1100, 0x113f), () => {
    expect run_command("arrange heap web.trace --out new")
      == CommandResult { stdout: "{five_pages_table}\n{would_cover}" }
    expect image_in("new") == image_in("heap")
    expect run_command("replay new web.trace") == CommandResult {
      stdout: """
                                   workers    image
        pages with pointer fixes                  4
        private pages of each web       10        4
        private pages in all            10       40
        shared pages                              4
        total pages                              44
        private memory                      2.5 KiB
        total memory                        2.8 KiB

        """,
    }
  })
}

test "a proposal may end just before an external address" with scenarios {
  with_library_at(0x1140, expect_five_pages)
}

test "a loss on the check traces is named before a covered address" with scenarios {
  with_library_at(0x113f, () => {
    write_file("cron.trace", "worker cron 1 no-fixes\n")
    expect run_command("arrange heap web.trace --check cron.trace --out new") == CommandResult {
      stdout: five_pages_table + """

        check traces                workers  original  proposed
        pages with pointer fixes                    4         1
        private pages of each cron        1         0         0
        private pages in all              1         0         0
        shared pages                                4         5
        total pages                                 4         5
        private memory                            0 B       0 B
        total memory                            256 B     320 B

        Kept the original, as the proposal doesn't use less total memory on the check traces.

        """,
    }
  })
}

test "a loss on the samples is named before a covered address" with scenarios {
  with_library_at(0x113f, () => {
    // The likely pointers go on a fifth page for the worst case's sake alone.
    write_file(
      "heap/image.map",
      image_in("heap").0.replace("external", "external\nlikely 0 size 8"),
    )
    write_file("web.trace", "worker web 10 no-fixes\n")
    stdout = run_command("arrange heap web.trace --out new").stdout
    expect reported(stdout, 1) == ([0], 5)
    expect stdout.ends_with("\nKept the original, as the proposal doesn't use less total memory.\n")
  })
}
