// Finds the split folders again, since people may have renamed, filed or removed them.
part of share

import ./ledger { Split }
import ./survey { Obstacle }

fn Share.follow_splits(self, edit ledger: Ledger) {
  claim identical(ledger.waiting, old ledger.waiting)
  claim if Ledger.rename_splits called {
    last Ledger.rename_splits(_, new_names) returned _
      and ledger.keeps_lives_through(old ledger, new_names)
  } else {
    identical(ledger.home, old ledger.home)
  }

  if ledger.splits.is_empty() { return }

  // A disk that ignores case would still open a folder by its old spelling.
  listed = @top.list_names()
  if ledger.splits.all((name, split) => listed.has(name) and @has_split_at(name, split)) { return }

  var new_names = Map<Text, Text>()
  for name, split in ledger.splits {
    if @find_split(split) is some(folder) { new_names[name] = folder }
  }

  taken = new_names.values()
  for name in ledger.splits.keys().filter(name => not new_names.has(name)) {
    has_namesake = looks.folder_names(@top).has(name) and not taken.has(name)
    if not (has_namesake and @accept_stand_in(edit ledger, name)) {
      new_names[name] = names.aside(u64(ledger.splits[name].number))
    }
  }

  ledger.rename_splits(new_names)
}

fn Share.find_split(self, split: Split) -> Text? {
  looks.folder_names(@top).first_where(name => @has_split_at(name, split))
}

// Fails with :changed if another folder has taken its name since the records were loaded.
fn Share.open_split(self, name: Str, split: Split) -> io.Folder {
  folder = @top.subfolder(name)
  if file_details.metadata_of(folder).inode != split.inode { fail @top.error(name, :changed) }
  folder
}

// A folder that can't be opened is known by its inode alone.
fn Share.has_split_at(self, name: Str, split: Split) -> Bool {
  file_details.metadata_in(@top, name) is some(metadata)
    and metadata.kind is :folder
    and metadata.inode == split.inode
    and (survey.identify_if_allowed(@top, name) else split.identity) == split.identity
}

// Returns whether a split carries on in another folder of its name, as when it's restored from a
// copy, or a disk is mounted over it.
fn Share.accept_stand_in(self, edit ledger: Ledger, name: Str) -> Bool {
  identity = survey.identify_if_allowed(@top, name) else return true
  if ledger.knows(identity) { return false }
  things = looks.thing_names(@top, name) catch obstacle {
    if obstacle is :unreadable(cause) and cause.reason is not :denied { fail cause }
    return true
  }

  if not ledger.could_be_copy_of(name, things) or @has_anywhere(ledger.splits[name]) {
    return false
  }

  inode = file_details.metadata_of(@top.subfolder(name)).inode
  ledger.move_split_to_copy(name, identity, inode)
  true
}

fn Share.has_anywhere(self, split: Split) -> Bool {
  sought = Sought { identities: Set.of([split.identity]), inodes: Set.of([some(split.inode)]) }
  clues = Clues { sought }
  looks.look_at(@top, Set(), clues).item_with(split.identity) is not none
    or looks.look_at(@area, Set(), clues).item_with(split.identity) is not none
}
