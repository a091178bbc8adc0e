// What the tests of whole runs share: images to start from, the files on the simulated disk, the
// messages to expect, and ways to read a report.
import file_details
import server/scenarios { CommandResult, read_file, read_file_bytes, run_command, write_file }
import ../main { with_files }

// Four pages of 64 bytes. Each has something that's written, and something that isn't.
pub const sample_map = """
  image base 0x1000 page 64
  object root at 0 size 16 align 8
    pointer 0
    pointer 8
  object greeting at 16 size 40 align 1
  object hits at 60 size 8 align 4  # This crosses into the second page.
  object class at 72 size 56 align 8
    movable 0 size 4 align 4
  object queue at 128 size 16 align 16
    pointer 0
    pointer 8 end
  object slots at 144 size 48 align 8
  object table at 192 size 56 align 8
    movable 48 size 8 align 8
  """

pub const sample_traces = """
  worker web 100
  write hits 0 8
  write class 0 4
  write table 48 8
  worker mail 10 no-fixes
  write queue 0 8
  write class 0 4
  """

pub fn sample_bytes() -> List<u8> {
  var bytes = List.filled_by(248, i => u8(i))
  for (at, target) in [(0, 72), (8, 20), (128, 144), (136, 192)] {
    bytes.store_le64(at, u64(0x1000 + target))
  }

  bytes
}

// That sample is in the folder app, and its traces are in all.trace.
pub fn with_sample(scene: fn()) {
  bytes = sample_bytes()
  with_files(
    [("app/image.map", sample_map), ("app/image.bin", bytes), ("all.trace", sample_traces)],
    scene,
  )
}

// This image is in the folder heap, and web.trace has ten workers that only fix pointers.
pub fn with_heap(map: Str, bytes: [u8], scene: fn()) {
  with_files(
    [("heap/image.map", map), ("heap/image.bin", bytes), ("web.trace", "worker web 10\n")],
    scene,
  )
}

// Objects a, b, c and so on, each of them filled with its name. `marks` has each one's other lines.
pub fn with_letters(size: Int, marks: [Str], samples: Str, scene: fn()) {
  var map = "image base 0x1000 page 64\n", bytes = List<u8>()
  for i, lines in marks {
    letter = u8(97 + i)
    map.add("object {Char(letter)} at {bytes.size} size {size} align {size}\n{lines}")
    bytes.grow_by(size, letter)
  }

  with_heap(map, bytes, () => {
    write_file("web.trace", samples)
    scene()
  })
}

// Each of four objects has a likely count. The samples write two of them, and held.trace the
// others.
pub fn with_counts(scene: fn()) {
  count = "  movable 0 size 8 align 8\n  likely 0 size 8\n"
  with_letters(64, [count; 4], "worker web 10\nwrite a 0 8\nwrite b 0 8\n", () => {
    write_file("held.trace", "worker web 10\nwrite c 0 8\nwrite d 0 8\n")
    scene()
  })
}

pub const library_address = 0x7f11_2233_4455

pub fn image_in(folder: Str) -> (Text, List<u8>) {
  (
    read_file("{folder}/image.map") else panic("no map"),
    read_file_bytes("{folder}/image.bin") else panic("no bytes"),
  )
}

// The program runs in group 0.
pub fn set_permissions(path: Path, mode: Int, group: Int = 0) {
  scenarios.main_host().edit_disk((edit disk) => {
    with Fs, Disk, FileInfo, FileControl = edit disk {
      file_details.chown(path, none, group)
      file_details.chmod(path, mode)
    }
  })
}

pub fn mode_and_group(path: Path) -> (Int, Int) {
  scenarios.main_host().edit_disk((edit disk) => {
    with Fs, Disk, FileInfo, FileControl = edit disk {
      found = file_details.metadata(path, follow: false) else panic("it's missing")
      (found.mode, found.group)
    }
  })
}

pub fn failure(exit_code: u8, message: Str) -> CommandResult {
  CommandResult { exit_code, stderr: "cleanpages: {message}\n" }
}

pub fn refusal_of_external(place: Str, address: u64) -> CommandResult {
  problem = "is marked external, but holds 0x{address.hex(1)}, which is on the image's pages"
  failure(1, "heap: the pointer at {place} {problem}")
}

pub fn warning_of_ends(count: Int, first: Str) -> Text {
  amount = if count == 1 {
    "1 bare end may be the end of an empty array"
  } else {
    "{count} bare ends may be the ends of empty arrays"
  }

  "cleanpages: warning: {amount}. The first is at {first}. "
    + "Mark such an end with \"end of START\", or its array may get a false length.\n"
}

pub const would_cover = "Kept the original, as the proposal would cover an external address.\n"

pub fn expect_nothing_saved() {
  expect read_file("new/image.map") is none and read_file_bytes("new/image.bin") is none
}

// Expects that both commands refuse the image in heap with this result, and that nothing is saved.
pub fn expect_both_refuse(refusal: CommandResult) {
  for command in ["replay heap web.trace", "arrange heap web.trace --out new"] {
    expect run_command(command) == refusal
    expect_nothing_saved()
  }
}

// One column of a report: each kind's private pages, and the fleet's total. 1 is the last column.
pub fn reported(stdout: Str, from_right: Int) -> (List<Int>, Int) {
  var private = List<Int>(), total = -1
  for line in stdout.lines() {
    cell = line.words().list().reversed().get(from_right - 1)?.to_int() else continue
    if line.starts_with("private pages of each") { private.push(cell) }
    if line.starts_with("total pages") { total = cell }
  }

  (private, total)
}

// The numbers in one column of the rows about likely writes.
pub fn reported_worst(stdout: Str, from_right: Int) -> List<Int> {
  stdout.lines()
    .filter(line => line.starts_with("pages with likely") or line.starts_with("worst"))
    .filter_map(line => line.words().list().reversed()[from_right - 1].to_int())
}

// The shared pages of the proposal, in a report's first table.
pub fn proposed_pages(stdout: Str) -> Int {
  row = stdout.lines().first_where(line => line.starts_with("shared pages")) else panic("no row")
  row.words().last()?.to_int() else panic("no number")
}
