// Chooses who may use the new files. An image may hold secrets, so nobody gains a right to it.
import file_details
import io
import system { FsError }
import unix { FileInfo, Process }
import ./source { Source }

data Permissions { mode: Int, group: Int }

pub type ImagePermissions { folder: Permissions, files: List<Permissions> }

// The folder that the output would go in can't be looked at.
pub data BadParent { reason: FsError }

const read_and_write = 0o6
const enter = 0o1

// Who may use the image now. If that can't be seen, it counts as private.
pub fn ImagePermissions.of(image: Source) -> ImagePermissions {
  private = ImagePermissions { folder: Permissions { mode: 0, group: 0 }, files: [] }
  some(folder) = image.folder else return private
  ImagePermissions {
    folder: permissions_of(folder),
    files: [permissions_of(image.bytes), permissions_of(image.map)],
  } catch io.Error { reason: :denied, .. } {
    private
  }
}

// Returns the mode for the files of a new folder at `out`. A trace may be slow to come, and the
// image may have been opened up or closed meanwhile. So the mode gives only what the image allowed
// both before the input was read (`at_first`) and now.
pub fn choose_mode(image: Source, at_first: ImagePermissions, out: Path) -> Int {
  group = group_of_new(out) catch e { fail BadParent { reason: e.reason } }
  file_mode(at_first, group) & file_mode(ImagePermissions.of(image), group)
}

// An access list can shut out anyone that the mode lets in.
fn permissions_of(file: any file_details.Opened) -> Permissions {
  metadata = file_details.metadata_of(file)
  attributes = file_details.attributes(file) catch io.Error { reason: :unsupported, .. } { [] }
  has_list = attributes.any(name => name == "system.posix_acl_access")
  Permissions { mode: if has_list { 0 } else { metadata.mode }, group: metadata.group }
}

// The group that the system will give to a new folder at this path, and to the files in it.
fn group_of_new(path: Path) -> Int {
  parent = match FileInfo.open_parent(path, :read) {
    :ok(handle) => file_details.metadata_of(handle)
    :failed(reason) => fail io.error(path, reason)
  }

  has_set_group_id = parent.mode & 0o2000 != 0
  if has_set_group_id or Process.system() is :macos { parent.group } else { Process.group() }
}

// Returns the mode for new files that will be in `new_group`.
fn file_mode(original: ImagePermissions, new_group: Int) -> Int {
  of_members = rights_to_all(original, new_group, is_member: true)
  of_others = rights_to_all(original, new_group, is_member: false)
  0o600 | (of_members << 3) | of_others
}

fn rights_to_all(original: ImagePermissions, group: Int, is_member: Bool) -> Int {
  if original.folder.least_rights(group, is_member) & enter == 0 { return 0 }

  var rights = read_and_write
  for file in original.files { rights &= file.least_rights(group, is_member) }
  rights
}

// What everyone in this group may do, or everyone outside it, whatever other groups they're in.
fn Permissions.least_rights(self, group: Int, is_member: Bool) -> Int {
  (of_members, of_others) = ((@mode >> 3) & 0o7, @mode & 0o7)
  if group != @group { return of_members & of_others }
  if is_member { of_members } else { of_others }
}
