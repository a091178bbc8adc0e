// The two commands' reports and exit codes. The other tests of whole runs are in scenes/, with a
// file for each subject.
import server/scenarios { CommandResult, run_command, write_file }
import ./scenes/setup { failure, with_heap, with_sample }

// Plays the scene on a simulated machine that has the real main and these files.
pub fn with_files(files: [(Str, [u8])], scene: fn()) {
  scenarios.run(main, autostart: false, files: files, scene)
}

// Its counter crosses a page, and its class's field has left. The map and the trace each have a
// comment and a number in hex, and the trace's lines end in CR LF.
fn with_three_kinds(scene: fn()) {
  map = """
    image base 0x1000 page 64
    object text at 0 size 60 align 4
    object hits at 0x3c size 8 align 4  # It crosses a page.
    object class at 128 size 64 align 8
      movable 0 size 4 align 4 at 192

    """
  trace_text = """
    # Three kinds.
    worker web 10
    write hits 0 8
    write hits 0 8
    write class 0x2 4
    worker cron 3
    write text 0 0
    worker idle 0
    write text 0 1

    """
  with_heap(map, concat(["t".repeat(60), "h".repeat(8), [u8(0); 60], "c".repeat(68)]), () => {
    write_file("fleet.trace", trace_text.replace("\n", "\r\n"))
    scene()
  })
}

test "replay counts the sample's pages" with scenarios {
  with_sample(() => {
    expect run_command("replay app all.trace") == CommandResult {
      stdout: """
                                    workers     image
        pages with pointer fixes                    2
        private pages of each web       100         4
        private pages of each mail       10         2
        private pages in all            110       420
        shared pages                                4
        total pages                               424
        private memory                       26.3 KiB
        total memory                         26.5 KiB

        """,
    }
  })
}

test "a repeated write, an empty write and a kind with no workers add nothing" with scenarios {
  with_three_kinds(() => {
    expect run_command("replay heap fleet.trace") == CommandResult {
      stdout: """
                                    workers    image
        pages with pointer fixes                   0
        private pages of each web        10        4
        private pages of each cron        3        0
        private pages of each idle        0        1
        private pages in all             13       40
        shared pages                               4
        total pages                               44
        private memory                       2.5 KiB
        total memory                         2.8 KiB

        """,
    }
  })
}

test "arrange compares the layouts, and writes an image that replays as it said" with scenarios {
  with_sample(() => {
    expect run_command("arrange app all.trace --out new") == CommandResult {
      stdout: """
                                    workers  original  proposed
        pages with pointer fixes                    2         1
        private pages of each web       100         4         1
        private pages of each mail       10         2         1
        private pages in all            110       420       110
        shared pages                                4         4
        total pages                               424       114
        private memory                       26.3 KiB   6.9 KiB
        total memory                         26.5 KiB   7.1 KiB

        Rearranged the image, with 2 fields separated. It saves 19.4 KiB (73.1%).

        """,
      stderr: "cleanpages: warning: left out 8 nonzero bytes that no object has\n",
    }

    expect run_command("replay new all.trace").stdout.lines()[6].words().list()
      == ["total", "pages", "114"]
  })
}

test "a mistake says which file it's in" with scenarios {
  with_sample(() => {
    write_file("bad.trace", "worker cron 1\nwrite nothing 0 1")
    expect run_command("replay app all.trace bad.trace")
      == failure(1, "bad.trace: line 2: there's no object called nothing")

    expect run_command("replay app all.trace all.trace")
      == failure(1, "there are two traces for web")

    write_file("app/image.bin", List.filled(248, u8(1)))
    expect run_command("replay app all.trace")
      == failure(1, "app: the pointer at root+0 holds 0x101010101010101, which is in no object")

    write_file("app/image.bin", "")
    expect run_command("replay app all.trace")
      == failure(1, "app/image.map: line 2: it ends past the image's 0 bytes")
  })
}

test "a missing file or argument exits with 2" with scenarios {
  with_sample(() => {
    expect run_command("replay app x") == failure(2, "\"x\": no such file or folder")
    expect run_command("replay app").exit_code == 2
  })
}

test "nothing is reported if a later trace file is missing" with scenarios {
  with_three_kinds(() => {
    expect run_command("replay heap fleet.trace gone.trace")
      == failure(2, "\"gone.trace\": no such file or folder")
  })
}
