// Which movable fields leave their objects.
import server/scenarios { CommandResult, run_command, write_file }
import ./setup { image_in, with_heap, with_letters }

test "a field that a pointer leads into stays, and the others leave" with scenarios {
  field = "  movable 8 size 8 align 8\n"
  samples = "worker web 10 no-fixes\nwrite a 8 8\nwrite b 8 8\nwrite c 8 8\nwrite d 8 8\n"
  with_letters(64, [field, field, field, "{field}  pointer 16\n"], samples, () => {
    var bytes = image_in("heap").1
    bytes.store_le64(208, 0x1009)
    write_file("heap/image.bin", bytes)
    expect run_command("arrange heap web.trace --out new") == CommandResult {
      stdout: """
                                   workers  original  proposed
        pages with pointer fixes                   1         1
        private pages of each web       10         4         2
        private pages in all            10        40        20
        shared pages                               4         5
        total pages                               44        25
        private memory                       2.5 KiB   1.3 KiB
        total memory                         2.8 KiB   1.6 KiB

        Rearranged the image, with 3 fields separated. It saves 1.2 KiB (43.1%).

        """,
    }
  })
}

test "counters that are whole objects leave their padding behind" with scenarios {
  var map = "image base 0x1000 page 64\n", trace_text = "worker web 10\n", bytes = List<u8>()
  for i in 0..8 {
    map.add("object c{i} at {64 * i} size 8 align 64\n  movable 0 size 8 align 8\n")
    trace_text.add("write c{i} 0 8\n")
    bytes.grow_to(64 * i, 0)
    bytes.extend("{i}".repeat(8))
  }

  with_heap(map, bytes, () => {
    write_file("web.trace", trace_text)
    expect run_command("arrange heap web.trace --out new") == CommandResult {
      stdout: """
                                   workers  original  proposed
        pages with pointer fixes                   0         0
        private pages of each web       10         8         1
        private pages in all            10        80        10
        shared pages                               8         9
        total pages                               88        19
        private memory                       5.0 KiB     640 B
        total memory                         5.5 KiB   1.2 KiB

        Rearranged the image, with 8 fields separated. It saves 4.3 KiB (78.4%).

        """,
    }
  })
}

test "a table's counters stay on the pages that its pointers change" with scenarios {
  var map = "image base 0x1000 page 64\nobject table at 0 size 512 align 64\n"
  var trace_text = "worker web 10\n", bytes = List<u8>()
  for at in 0..512 by 16 {
    map.add("  pointer {at} external\n  movable {at + 8} size 8 align 8\n")
    trace_text.add("write table {at + 8} 8\n")
    bytes.put_le64(0x400)
    bytes.grow_by(8, 't')
  }

  for name in ["a", "b", "c", "d"] {
    map.add("object {name} at {bytes.size} size 64 align 64\n  movable 0 size 4 align 4\n")
    trace_text.add("write {name} 0 4\n")
    bytes.grow_by(64, name[0])
  }

  with_heap(map, bytes, () => {
    write_file("web.trace", trace_text)
    expect run_command("arrange heap web.trace --out new") == CommandResult {
      stdout: """
                                   workers  original  proposed
        pages with pointer fixes                   8         8
        private pages of each web       10        12         9
        private pages in all            10       120        90
        shared pages                              12        13
        total pages                              132       103
        private memory                       7.5 KiB   5.6 KiB
        total memory                         8.3 KiB   6.4 KiB

        Rearranged the image, with 4 fields separated. It saves 1.8 KiB (21.9%).

        """,
    }
  })
}

test "a field that was separated earlier may go back in its object" with scenarios {
  map = """
    image base 0x1000 page 64
    object a at 0 size 32 align 8
      movable 0 size 8 align 8 at 64

    """
  with_heap(map, concat([[u8(0); 8], "a".repeat(24), [u8(0); 32], "f".repeat(8)]), () => {
    write_file("web.trace", "worker web 10\nwrite a 0 16\n")
    expect run_command("arrange heap web.trace --out new") == CommandResult {
      stdout: """
                                   workers  original  proposed
        pages with pointer fixes                   0         0
        private pages of each web       10         2         1
        private pages in all            10        20        10
        shared pages                               2         1
        total pages                               22        11
        private memory                       1.3 KiB     640 B
        total memory                         1.4 KiB     704 B

        Rearranged the image, with 0 fields separated. It saves 704 B (50.0%).

        """,
    }
  })
}
