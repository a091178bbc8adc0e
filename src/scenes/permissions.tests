// Who may use the new files.
import random
import server/scenarios { run_command, write_file }
import ./setup { mode_and_group, set_permissions, with_sample }

fn expect_private_output() {
  expect run_command("arrange app all.trace --out new").exit_code == 0
  expect mode_and_group("new/image.bin").0 == 0o600 and mode_and_group("new/image.map").0 == 0o600
}

// The read, write and enter bits that apply to someone in these groups, who isn't the owner.
fn rights(groups: [Int], path: Path) -> Int {
  (mode, group) = mode_and_group(path)
  (if groups.has(group) { mode >> 3 } else { mode }) & 7
}

// Whether they may read, and whether they may write, all of these files of the folder.
fn file_rights(groups: [Int], folder: Path, names: [Str]) -> Int {
  var bits = if rights(groups, folder) & 1 == 1 { 6 } else { 0 }
  for name in names { bits &= rights(groups, "{folder}/{name}") }
  bits
}

test "an image that's for one group isn't opened to another" with scenarios {
  with_sample(() => {
    set_permissions("app/image.bin", 0o640, group: 33)
    expect_private_output()
  })
}

test "an image in a private folder stays private" with scenarios {
  with_sample(() => {
    set_permissions("app", 0o700)
    expect_private_output()
  })
}

test "an image with a private map stays private" with scenarios {
  with_sample(() => {
    set_permissions("app/image.map", 0o600)
    expect_private_output()
  })
}

test "nobody gains a right to the image, and within one group nobody loses one" (seed: u32)
    with scenarios {
  var rng = random.new(seed)
  is_one_group = rng.below(3) == 0
  with_sample(() => {
    scenarios.main_host().edit_disk((edit disk) => { disk.default_umask = 0 })
    write_file("releases/other", "")

    // The fake disk doesn't hand down a set-group-ID folder's group, so test/access.sh tries that.
    set_permissions("releases", 0o777, [0, 33][rng.below(2)])
    originals: List<Path> = ["app", "app/image.bin", "app/image.map"]
    for path in originals {
      group = if is_one_group { 0 } else { [0, 33, 44][rng.below(3)] }
      set_permissions(path, 0o700 | rng.below(64) | rng.below(64), group)
    }

    expect run_command("arrange app all.trace --out releases/new").exit_code == 0
    for members in 0..8 {
      groups = [0, 1, 2].filter(i => (members >> i) & 1 == 1).map(i => [0, 33, 44][i])
      had = file_rights(groups, "app", ["image.bin", "image.map"])
      for name in ["image.bin", "image.map"] {
        has = rights(groups, "releases/new/{name}")
        expect has & ~had == 0
        if is_one_group { expect has == had }
      }
    }
  })
}
