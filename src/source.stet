// Opens an image's two files together, since a deploy may replace its folder or link at any time.
import file_details
import io
import system { OpenFile }
import unix { FileInfo, Metadata }

pub const bytes_name = "image.bin"
pub const map_name = "image.map"

// Only `Source.open` makes one, so these are all of one image, whatever its path now leads to.
pub type Source {
  pub readonly map: io.File,
  pub readonly bytes: io.File,
  pub readonly folder: io.Folder?,  // It's none if it can't be listed.
}

pub data Replaced {}

// Opening the files through an `io.Folder` would be simpler, but that follows no link, and has to
// be a folder that can be listed.
pub fn Source.open(path: Path) -> Source {
  map = file_details.open_regular_file("{path}/{map_name}")
  bytes = file_details.open_regular_file("{path}/{bytes_name}")

  // The path may have led to another folder each time. Those that are open can't change.
  home = folder_holding(map, path, map_name)
  identity = file_details.metadata_of(home)
  check_same(folder_holding(bytes, path, bytes_name), identity)

  folder = io.Folder.open_to_read(path) catch io.Error { reason: :denied, .. } {
    return Source { map, bytes, folder: none }
  }

  check_same(folder, identity)
  Source { map, bytes, folder }
}

// Opens the folder at this path, and fails unless the name leads to this very file in it.
fn folder_holding(file: io.File, path: Path, name: Str) -> OpenFile {
  // With its links followed, the name may lead below the folder, as to v1/image.map.
  target = file_details.resolve_inside_text(path, name, :follow)

  // `open_parent` works even if the folder can't be listed. Only the target's first name has this
  // folder as its parent, and the handle can only be used through the name that it was opened for.
  (first_name, _) = target.cut('/')
  folder = match FileInfo.open_parent("{path}/{first_name}", :read) {
    :ok(handle) => handle
    :failed(reason) => fail io.error(path, reason)
  }

  match FileInfo.stat(folder.below(system.raw_name_bytes(target)), false) {
    :ok(found) => check_same(file, found)
    :failed(:missing) => fail Replaced {}
    :failed(reason) => fail file.error(reason)
  }

  folder
}

fn check_same(opened: any file_details.Opened, other: Metadata) {
  metadata = file_details.metadata_of(opened)
  if (metadata.device, metadata.inode) != (other.device, other.inode) { fail Replaced {} }
}
