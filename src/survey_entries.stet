// The walk through an item, and what a survey takes from each entry on the way.
part of survey

import file_trees
import system

// A file, a folder or a link in an item. `path` begins with the item's name.
data Entry {
  path: Str,
  metadata: unix.Metadata,
  walked: read file_trees.WalkEntry? = none,  // This is quicker to open than a long path.
}

fn Entry.is_litter(self) -> Bool {
  @metadata.kind is :file and @inner_name() is some(name) and names.is_litter(name)
}

// It's none for an item that's directly in the folder which was given.
fn Entry.inner_name(self) -> Str? { @path.cut_last('/').1 }

// One survives a rename, and the other an edit.
fn Entry.marks(self) -> [u64; 2] {
  [dated_inode(@metadata), xxh.xxh64("{@metadata.inode}/{@inner_name() else @path}")]
}

// A stamp leaves out all that a move changes: the item's own name, change times, and the times of
// folders.
fn Entry.add_to_stamp(self, edit stamp: xxh.Xxh64, item_name: Str) {
  unix.Metadata { kind, size, modified, .. } = @metadata
  stamp.add(@path.bytes[item_name.size..])
  stamp.add("\0{kind.name}\0")
  if kind is not :folder {
    stamp.add(hash_of([size, modified.seconds, modified.subsecond_nanos]).le_bytes())
  }
}

// Visits the item and all that's in it, always in the same order.
fn each_entry(parent: io.Folder, name: Str, visit: fn(Entry) fails io.Error) {
  {
    device = file_details.metadata_of(parent).device
    top = file_details.metadata_in(parent, name) else fail parent.error(name, :missing)
    if top.kind is :folder and top.device != device { fail Obstacle.other_disk }
    visit(Entry { path: name, metadata: top })
    if top.kind is not :folder { return }

    file_trees.walk_in(parent.subfolder(name), found => {
      if found.event is :failed(reason) { fail file_trees.error_at(found, reason) }
      if found.event is :leaving(..) { return :enter }
      metadata = file_trees.metadata_of(found) else return :skip
      if metadata.kind is :folder and metadata.device != device { fail Obstacle.other_disk }
      if found.name == names.private_folder.bytes { fail Obstacle.own_records }
      path = "{name}/{system.decode_file_name(found.relative_path)}"
      visit(Entry { path, metadata, walked: found })
      :enter
    })
  } catch io.Error(error) {
    fail Obstacle.unreadable(error)
  }
}

fn hash_of(numbers: [Int]) -> u64 {
  var hash = xxh.Xxh64.new()
  for number in numbers { hash.add(u64.wrap(number).le_bytes()) }
  hash.digest()
}

fn dated_inode(metadata: unix.Metadata) -> u64 {
  hash_of([metadata.inode, metadata.modified.seconds, metadata.modified.subsecond_nanos])
}

fn placement_of(metadata: unix.Metadata) -> u64 {
  hash_of([metadata.inode, metadata.changed.seconds, metadata.changed.subsecond_nanos])
}

// Inode numbers are reused at once, so this adds the time of birth where the disk keeps one.
fn identity_of(parent: io.Folder, entry: Entry) -> u64 {
  handle = match entry.metadata.kind {
    :folder | :file if entry.walked is some(walked) =>
      (file_trees.open_entry(walked) else fail parent.error(entry.path, :missing)).into_handle()
    :folder => parent.subfolder(entry.path).into_handle()
    :file => parent.open(entry.path).into_handle()
    else => fail parent.error(entry.path, :not_file)
  }

  match unix.FileInfo.id_of(handle) {
    :ok(id) => hash_of([entry.metadata.inode, id.created else 0])
    :unsupported => hash_of([entry.metadata.inode, 0])
    :failed(reason) => fail parent.error(entry.path, reason)
  }
}

// A link can't be opened, but it's never edited either, so its date stands for its time of birth.
fn identity_of_part(parent: io.Folder, entry: Entry) -> u64? {
  if entry.metadata.kind is not :file | :folder { return dated_inode(entry.metadata) }
  identity_of(parent, entry) catch io.Error { reason: :denied | :busy | :missing, .. } { none }
}
