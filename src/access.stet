// Who can get at a folder, going by owners and permissions.
import file_details
import file_trees
import io
import unix

// If there's an ACL, the group's bits are the most that it gives anyone but the owner.
pub fn lets_others_change(metadata: unix.Metadata) -> Bool {
  metadata.user != unix.Process.user()
    or (metadata.kind is not :link and metadata.mode & 0o022 != 0)
}

fn lets_others_in(metadata: unix.Metadata) -> Bool {
  metadata.kind is :folder and metadata.mode & 0o011 != 0
}

// Whether another user can change this folder, or anything that they can reach through it.
pub fn is_open_to_change(folder: io.Folder) -> Bool {
  top = file_details.metadata_of(folder)
  if lets_others_change(top) { return true }
  if not lets_others_in(top) { return false }

  var is_open = false
  file_trees.walk_in(folder, found => {
    if found.event is :failed(reason) { fail file_trees.error_at(found, reason) }
    if found.event is :leaving(..) { return :enter }
    metadata = file_trees.metadata_of(found) else return :skip
    is_open = lets_others_change(metadata)
    if is_open { :stop } else if lets_others_in(metadata) { :enter } else { :skip }
  })

  is_open
}

pub data Access { user: Int, group: Int, mode: Int where 0 <= it <= 0o7777, acl: List<u8> }

pub fn of(folder: io.Folder) -> Access {
  unix.Metadata { user, group, mode, .. } = file_details.metadata_of(folder)
  acl = match unix.FileInfo.get_attribute(folder.handle, "system.posix_acl_access") {
    :ok(bytes) => bytes
    :failed(:missing | :unsupported) => List<u8>()
    :failed(reason) => fail folder.error("", reason)
  }

  Access { user, group, mode, acl }
}

// Whether it's certain that whoever this lets read a folder could read one with the other too.
pub fn Access.shows_only_what(self, other: Access) -> Bool {
  if other.mode & 0o055 == 0o055 and other.acl.is_empty() { return true }
  shown = @mode & 0o055
  (@user == other.user or @user == unix.Process.user())
    and (shown == 0 or (@group == other.group and @acl == other.acl and shown & ~other.mode == 0))
}

// Gives a folder another's group and ACL, its owner if this user may, and this mode. Fails if that
// can't be done, or it's left with a third owner or a more open mode, as some disks do in silence.
pub fn copy_to(to: io.Folder, from: io.Folder, mode: Int) {
  require 0 <= mode <= 0o7777
  claim never uses files except [
    files.read,
    file_details.copy_permissions,
    file_details.set_metadata,
    io.Folder.sync,
  ]

  (had, wanted) = (of(to), Access { ..of(from), mode })
  if had == wanted { return }

  // This comes first, so that the new group doesn't have the old one's rights for a moment.
  file_details.set_metadata(to, mode: had.mode & mode)
  if not file_details.copy_permissions(from, to) { fail to.error("", :denied) }
  file_details.set_metadata(to, mode: mode)
  has = of(to)
  if (has.user != wanted.user and has.user != unix.Process.user()) or has.mode & ~mode & 0o77 != 0 {
    fail to.error("", :denied)
  }

  if has != had { to.sync() }
}
