// What ends up in the output folder, and what's left alone.
import server/scenarios { CommandResult, read_file, read_file_bytes, run_command, write_file }
import ./setup {
  failure, image_in, sample_bytes, sample_map, sample_traces, with_heap, with_sample,
}

test "an original that's kept is copied byte for byte" with scenarios {
  with_sample(() => {
    write_file("idle.trace", "worker idle 50 no-fixes")
    result = run_command("arrange app idle.trace --out new")
    expect result.exit_code == 0
    expect result.stdout.ends_with(
      "\nKept the original, as the proposal doesn't use less total memory.\n"
    )
    expect read_file("new/image.map") == sample_map
    expect read_file_bytes("new/image.bin") == sample_bytes()
  })
}

test "a tie saves the original's files, and a second run leaves them alone" with scenarios {
  map = """
    image base 0x1000 page 64
    object a at 0 size 32 align 8
    object b at 32 size 32 align 8

    """
  with_heap(map, "a".repeat(32) + "b".repeat(32), () => {
    write_file("web.trace", "worker web 10\nwrite b 0 4\n")
    expect run_command("arrange heap web.trace --out new") == CommandResult {
      stdout: """
                                   workers  original  proposed
        pages with pointer fixes                   0         0
        private pages of each web       10         1         1
        private pages in all            10        10        10
        shared pages                               1         1
        total pages                               11        11
        private memory                         640 B     640 B
        total memory                           704 B     704 B

        Kept the original, as the proposal doesn't use less total memory.

        """,
    }

    expect image_in("new") == image_in("heap")
    expect run_command("arrange heap web.trace --out new")
      == failure(3, "can't create new: it already exists")
    expect image_in("new") == image_in("heap")
  })
}

test "bytes that are in no object are left out, with a warning" with scenarios {
  map = """
    image base 0x1000 page 64
    object a at 0 size 8 align 8
    object b at 64 size 8 align 8

    """
  with_heap(map, "a".repeat(8) + "x".repeat(56) + "b".repeat(8), () => {
    write_file("web.trace", "worker web 10\nwrite a 0 8\nwrite b 0 8\n")
    expect run_command("arrange heap web.trace --out new") == CommandResult {
      stdout: """
                                   workers  original  proposed
        pages with pointer fixes                   0         0
        private pages of each web       10         2         1
        private pages in all            10        20        10
        shared pages                               2         1
        total pages                               22        11
        private memory                       1.3 KiB     640 B
        total memory                         1.4 KiB     704 B

        Rearranged the image, with 0 fields separated. It saves 704 B (50.0%).

        """,
      stderr: "cleanpages: warning: left out 56 nonzero bytes that no object has\n",
    }
  })
}

test "nothing that exists is replaced" with scenarios {
  with_sample(() => {
    out = each("app", "app/image.bin", "all.trace")
    expect run_command("arrange app all.trace --out {out}")
      == failure(3, "can't create {out}: it already exists")
    expect read_file("app/image.map") == sample_map and read_file("all.trace") == sample_traces
    expect read_file_bytes("app/image.bin") == sample_bytes()
  })
}

test "the output's parent has to exist" with scenarios {
  with_sample(() => {
    expect run_command("arrange app all.trace --out missing/new")
      == failure(3, "can't create missing/new: no such file or folder")
  })
}

test "whatever fails, the new image is whole or missing" with scenarios {
  with_sample(() => scenarios.check_all_or_nothing("arrange app all.trace --out new", reads: [
    "replay new all.trace",
  ]))
}

test "two runs with one destination don't mix their files" with scenarios {
  with_sample(() => {
    write_file("other.trace", "worker cron 9 no-fixes\nwrite greeting 0 1\nwrite table 0 1")
    scenarios.check_concurrent(
      "arrange app all.trace --out new",
      "arrange app other.trace --out new",
      busy: ["in progress"],
    )
  })
}
