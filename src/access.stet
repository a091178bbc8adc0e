// Chooses who may use the new files. An image may hold secrets, so nobody gains a right to it.

pub data Permissions { mode: Int, group: Int }

pub data ImagePermissions { folder: Permissions, files: List<Permissions> }

const read_and_write = 0o6
const enter = 0o1

// Returns the mode for new files that will be in `new_group`.
pub fn file_mode(original: ImagePermissions, new_group: Int) -> Int {
  of_members = rights_to_all(original, new_group, is_member: true)
  of_others = rights_to_all(original, new_group, is_member: false)
  0o600 | (of_members << 3) | of_others
}

fn rights_to_all(original: ImagePermissions, group: Int, is_member: Bool) -> Int {
  if original.folder.least_rights(group, is_member) & enter == 0 { return 0 }

  var rights = read_and_write
  for file in original.files { rights &= file.least_rights(group, is_member) }
  rights
}

// What everyone in this group may do, or everyone outside it, whatever other groups they're in.
fn Permissions.least_rights(self, group: Int, is_member: Bool) -> Int {
  (of_members, of_others) = ((@mode >> 3) & 0o7, @mode & 0o7)
  if group != @group { return of_members & of_others }
  if is_member { of_members } else { of_others }
}
