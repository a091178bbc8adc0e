// An image that's replaced while a command runs.
import file_details
import sim
import server/scenarios { CommandResult, run_command, write_file }
import ../main { with_files }
import ./setup {
  expect_nothing_saved, failure, image_in, library_address, mode_and_group, set_permissions,
  with_sample,
}

fn make_link(target: Path, at: Path) {
  scenarios.main_host().edit_disk((edit disk) => {
    with Fs, Disk, FileInfo, FileControl = edit disk { file_details.make_symlink(target, at) }
  })
}

fn rename(from: Path, to: Path) {
  scenarios.main_host().edit_disk((edit disk) => {
    with Fs, Disk, FileInfo, FileControl = edit disk {
      expect Fs.rename(:path(from), :path(to)) is :done
    }
  })
}

// The same two objects in either order. One's map suits the other's bytes, but then a's pointer is
// null, so the mix shows in a replay too.
fn release(is_a_first: Bool) -> (Text, List<u8>) {
  (a, b) = if is_a_first { (0, 8) } else { (8, 0) }
  var bytes = List.filled(16, u8(0))
  bytes.store_le64(a, library_address)
  objects = "object a at {a} size 8 align 8\npointer 0 external\nobject b at {b} size 8 align 8\n"
  ("image base 0x1000 page 64\n{objects}", bytes)
}

fn write_image(folder: Str, files: (Text, List<u8>)) {
  write_file("{folder}/image.map", files.0)
  write_file("{folder}/image.bin", files.1)
}

// The ways to replace the whole image that's called live.
type Deploy =
  | switch_link
  | rename_folders
  | switch_inner_link  // Both of its files are links that go through this one.

fn Deploy.prepare(self) {
  write_file("web.trace", "worker web 10\n")
  for i, folder in @folders() { write_image(folder.display(), release(i == 0)) }
  match self {
    :switch_link => {
      make_link("v1", "live")
      make_link("v2", "next")
    }
    :rename_folders => {}
    :switch_inner_link => {
      make_link("v1", "live/current")
      make_link("v2", "live/next")
      make_link("current/image.map", "live/image.map")
      make_link("current/image.bin", "live/image.bin")
    }
  }
}

// Where the old image's files and the new one's are at first.
fn Deploy.folders(self) -> List<Path> {
  match self {
    :switch_link => ["v1", "v2"]
    :rename_folders => ["live", "next"]
    :switch_inner_link => ["live/v1", "live/v2"]
  }
}

fn Deploy.run(self) {
  match self {
    :switch_link => rename("next", "live")
    :rename_folders => {
      rename("live", "old")
      rename("next", "live")
    }
    :switch_inner_link => rename("live/next", "live/current")
  }
}

// Runs the command with a deploy before each of its file operations in turn, after a rehearsal that
// counts them. Returns none if it's refused.
fn run_during(deploy: Deploy, command: Str) -> CommandResult? {
  before = sim.file_operations()
  expect run_command(command.replace("--out new", "--out rehearsed")).exit_code == 0
  operation = each(1..=sim.file_operations() - before)
  (result, deployed) =
    sim.pause_at_file_operation(operation, 1m, () => run_command(command), _ => deploy.run())
  expect deployed is not none
  if result.exit_code == 0 { return result }

  expect result == failure(2, "live: the image was replaced as it was being opened")
  expect_nothing_saved()
  none
}

test "a link that's switched between the two reads doesn't mix the images" with scenarios {
  with_sample(() => {
    write_image("v1", release(true))
    write_image("v2", release(false))
    write_file("web.trace", "worker web 10\n")
    make_link("v1", "live")
    make_link("v2", "next")
    (result, _) = sim.pause_at_file_operation(
      3,
      1m,
      () => run_command("arrange live web.trace --out new"),
      _ => rename("next", "live"),
    )

    expect_nothing_saved()
    expect result == failure(2, "live: the image was replaced as it was being opened")
  })
}

test "whenever an image is replaced, both commands use one image or refuse" with scenarios {
  set_time_limit(120s)
  deploy = each(Deploy.all)
  with_files([], () => {
    deploy.prepare()
    if each(false, true) {
      // They can be entered, but not listed.
      for folder in deploy.folders() { set_permissions(folder, 0o111) }
    }

    if each("replay", "arrange") == "replay" {
      undisturbed = run_command("replay live web.trace")
      if run_during(deploy, "replay live web.trace") is some(result) {
        expect result == undisturbed
      }
    } else if run_during(deploy, "arrange live web.trace --out new") is not none {
      expect [release(true), release(false)].has(image_in("new"))
    }
  })
}

test "whenever an image is replaced, what's saved is just as open as the image that it came from"
    with scenarios {
  deploy = each(Deploy.all)
  with_files([], () => {
    deploy.prepare()
    private = each(0, 1)
    folder = deploy.folders()[private]

    // The folder that counts is the one that's named, which an inner link doesn't replace.
    match each(0..if deploy is :switch_inner_link { 2 } else { 3 }) {
      0 => set_permissions("{folder}/image.bin", 0o600)
      1 => set_permissions("{folder}/image.map", 0o600)
      else => set_permissions(folder, 0o700)
    }

    if run_during(deploy, "arrange live web.trace --out new") is none { return }
    mode = if image_in("new") == release(private == 0) { 0o600 } else { 0o644 }
    expect mode_and_group("new/image.bin").0 == mode and mode_and_group("new/image.map").0 == mode
  })
}
