// These tests run the real main on a simulated machine.
import server/scenarios { CommandResult, run_command, write_file }

// Four pages of 64 bytes. Each has something that's written, and something that isn't.
const sample_map = """
  image base 0x1000 page 64
  object root at 0 size 16 align 8
    pointer 0
    pointer 8
  object greeting at 16 size 40 align 1
  object hits at 60 size 8 align 4  # This crosses into the second page.
  object class at 72 size 56 align 8
    movable 0 size 4 align 4
  object queue at 128 size 16 align 16
    pointer 0
    pointer 8 end
  object slots at 144 size 48 align 8
  object table at 192 size 56 align 8
    movable 48 size 8 align 8
  """

const sample_traces = """
  worker web 100
  write hits 0 8
  write class 0 4
  write table 48 8
  worker mail 10 no-fixes
  write queue 0 8
  write class 0 4
  """

fn sample_bytes() -> List<u8> {
  var bytes = List.filled_by(248, i => u8(i))
  for (at, target) in [(0, 72), (8, 20), (128, 144), (136, 192)] {
    bytes.store_le64(at, u64(0x1000 + target))
  }

  bytes
}

fn with_tool(scene: fn()) {
  bytes = sample_bytes()
  scenarios.run(
    main,
    autostart: false,
    files: [("app/image.map", sample_map), ("app/image.bin", bytes), ("all.trace", sample_traces)],
    scene,
  )
}

test "replay counts the sample's pages" with scenarios {
  with_tool(() => {
    expect run_command("replay app all.trace") == CommandResult {
      stdout: """
                                    workers     image
        pages with pointer fixes                    2
        private pages of each web       100         4
        private pages of each mail       10         2
        private pages in all            110       420
        shared pages                                4
        total pages                               424
        private memory                       26.3 KiB
        total memory                         26.5 KiB

        """,
    }
  })
}

fn failure(exit_code: u8, message: Str) -> CommandResult {
  CommandResult { exit_code, stderr: "cleanpages: {message}\n" }
}

test "a mistake says which file it's in" with scenarios {
  with_tool(() => {
    write_file("bad.trace", "worker cron 1\nwrite nothing 0 1")
    expect run_command("replay app all.trace bad.trace")
      == failure(1, "bad.trace: line 2: there's no object called nothing")

    write_file("app/image.bin", List.filled(248, u8(1)))
    expect run_command("replay app all.trace")
      == failure(1, "app: the pointer at root+0 holds 0x101010101010101, which is in no object")

    write_file("app/image.bin", "")
    expect run_command("replay app all.trace")
      == failure(1, "app/image.map: line 2: it ends past the image's 0 bytes")
  })
}

test "a missing file or argument exits with 2" with scenarios {
  with_tool(() => {
    expect run_command("replay app x") == failure(2, "\"x\": no such file or folder")
    expect run_command("replay app").exit_code == 2
  })
}
