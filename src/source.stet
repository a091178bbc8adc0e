// Opens an image's two files together, since a deploy may replace its folder or link at any time.
import file_details
import io
import system { OpenFile }
import unix { FileInfo, Metadata }

pub const bytes_name = "image.bin"
pub const map_name = "image.map"

// Only `Source.open` makes one, so both files are of one image, whatever its path now leads to.
pub type Source { pub readonly map: io.File, pub readonly bytes: io.File }

pub data Replaced {}

// An `io.Folder` would be simpler, but it follows no link, and has to be one that can be listed.
pub fn Source.open(path: Path) -> Source {
  map = file_details.open_regular_file("{path}/{map_name}")
  bytes = file_details.open_regular_file("{path}/{bytes_name}")

  // The path may have led to another folder each time. Those that are open can't change.
  folder = folder_holding(map, path, map_name)
  check_same(folder_holding(bytes, path, bytes_name), file_details.metadata_of(folder))
  Source { map, bytes }
}

// Opens the folder at this path, and fails unless the name leads to this very file in it.
fn folder_holding(file: io.File, path: Path, name: Str) -> OpenFile {
  target = file_details.resolve_inside_text(path, name, :follow)
  folder = match FileInfo.open_parent("{path}/{target.cut('/').0}", :read) {
    :ok(handle) => handle
    :failed(reason) => fail io.error(path, reason)
  }

  match FileInfo.stat(folder.below(system.raw_name_bytes(target)), false) {
    :ok(found) => check_same(file, found)
    :failed(:missing) => fail Replaced {}
    :failed(reason) => fail file.error(reason)
  }

  folder
}

fn check_same(opened: any file_details.Opened, other: Metadata) {
  metadata = file_details.metadata_of(opened)
  if (metadata.device, metadata.inode) != (other.device, other.inode) { fail Replaced {} }
}
