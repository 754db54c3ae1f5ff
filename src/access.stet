// Who can get at a folder, going by owners and permissions.
import file_details
import file_trees
import io
import unix

// If there's an ACL, the group's bits are the most that it gives anyone but the owner.
pub fn lets_others_change(metadata: unix.Metadata) -> Bool {
  metadata.user != unix.Process.user()
    or (metadata.kind is not :link and metadata.mode & 0o022 != 0)
}

fn lets_others_in(metadata: unix.Metadata) -> Bool {
  metadata.kind is :folder and metadata.mode & 0o011 != 0
}

// Whether another user can change this folder, or anything that they can reach through it.
pub fn is_open_to_change(folder: io.Folder) -> Bool {
  top = file_details.metadata_of(folder)
  if lets_others_change(top) { return true }
  if not lets_others_in(top) { return false }

  var is_open = false
  file_trees.walk_in(folder, found => {
    if found.event is :failed(reason) { fail file_trees.error_at(found, reason) }
    if found.event is :leaving(..) { return :enter }
    metadata = file_trees.metadata_of(found) else return :skip
    is_open = lets_others_change(metadata)
    if is_open { :stop } else if lets_others_in(metadata) { :enter } else { :skip }
  })

  is_open
}
