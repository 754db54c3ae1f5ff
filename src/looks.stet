// A look takes in a whole folder, the shared one or the waiting area, by surveying each item in it.
import file_details
import io
import ./mounts
import ./names
import ./survey { ClaimedParts, Obstacle, Sought, Survey }

// Returns the names of the files and folders to judge. Links, pipes and devices are left alone.
pub fn item_names(folder: io.Folder) -> List<Text> {
  folder.list()
    .filter(entry => entry.stat.kind is :file | :folder and names.is_item(entry.name))
    .map(entry => entry.name)
}

pub fn is_folder(parent: io.Folder, name: Str) -> Bool { parent.stat(name)?.kind is some(:folder) }

pub fn folder_names(folder: io.Folder) -> List<Text> {
  folder.list()
    .filter(entry => entry.stat.kind is :folder and names.is_item(entry.name))
    .map(entry => entry.name)
}

pub fn thing_names(parent: io.Folder, name: Str) -> List<Text> {
  mounted = mounts.points_in(parent) catch error { fail Obstacle.unreadable(error) }
  enter(parent, name, mounted).1
}

// Surveys each thing in a folder, under the name that it has once the folder is split.
pub fn things_in(parent: io.Folder, name: Str) -> Map<Text, Survey> {
  (inner, things) = enter(parent, name, [])
  Map.of_pairs(things.map(thing => (names.inside(name, thing), survey.search(inner, thing))))
}

// An item that couldn't be surveyed. It has no identity if it couldn't even be opened.
pub data Blocked { obstacle: Obstacle, identity: u64? }

// What was in the shared folder or the waiting area, by name.
pub data Look {
  found: Map<Text, Survey> = Map(),
  blocked: Map<Text, Blocked> = Map(),
  entered: Set<Text> = Set(),  // the split folders or holders, whose things are items
}

fn Look.has(self, name: Str) -> Bool { @found.has(name) or @blocked.has(name) }

// Whether this item, or the folder that it would be a thing in, couldn't be surveyed.
pub fn Look.blocks(self, name: Str) -> Bool {
  @blocked.has(name) or @blocked.has(names.top_of(name))
}

// Returns the name of the item that has this identity, or has a sought one with it inside.
pub fn Look.item_with(self, identity: u64) -> Text? {
  claim if result is some(name) {
    @found.get(name) is some(seen) and (seen.identity == identity or seen.filed.has(identity))
  }

  for name, seen in @found {
    if seen.identity == identity or seen.filed.has(identity) { return name }
  }

  none
}

pub fn Look.blocked_identities(self) -> Set<u64> {
  Set.of(@blocked.filter_map((_, item) => item.identity))
}

pub fn Look.identities(self) -> Set<u64> {
  Set.of(@found.map((_, seen) => seen.identity)).union(@blocked_identities())
}

// All that was surveyed in a look, for finding out whether something is anywhere in it.
pub data Traces { identities: Set<u64> = Set(), marks: Set<u64> = Set(), names: Set<Text> = Set() }

pub fn Look.traces(self) -> Traces {
  claim every identity: u64 {
    result.identities.has(identity) == any _, seen in @found { seen.identity == identity }
  }

  claim every mark: u64 {
    result.marks.has(mark) == any _, seen in @found { seen.marks.has(mark) }
  }

  claim every name: Text {
    result.names.has(name)
      == (@found.has(name) or any _, seen in @found { seen.file_names.has(name) })
  }

  var traces = Traces {}
  for name, seen in @found {
    invariant every done, was in @found {
      _rest.has(done) or (traces.names.has(done) and traces.names.has_all(was.file_names))
    }

    invariant every each in traces.names {
      @found.has(each) or any _, was in @found { was.file_names.has(each) }
    }

    traces.identities.add(seen.identity)
    traces.marks.extend(seen.marks)
    traces.names.add(name)
    traces.names.add_all(seen.file_names)
  }

  traces
}

// What the records have for a look to go by, for each of its three searches.
pub data Clues {
  sought: Sought = Sought {},                     // to find the items that have been filed
  claimed_parts: ClaimedParts = ClaimedParts {},  // to tell what's rescued from what's new
  split_folders: Set<u64> = Set(),                // to know one under any name, by its identity
}

// `to_enter` names the folders whose things are to be surveyed one by one.
pub fn look_at(folder: io.Folder, to_enter: Set<Text>, clues: Clues = Clues {}) -> Look {
  mounted = mounts.points_in(folder)
  var look = Look {}
  look.add_unseen(folder, to_enter, mounted, clues)

  // Meanwhile, something may have left a folder that wasn't yet listed for one that was.
  if not look.entered.is_empty() { look.add_unseen(folder, to_enter, mounted, clues) }
  look
}

fn Look.add_unseen(
  edit self,
  folder: io.Folder,
  to_enter: Set<Text>,
  mounted: [Text],
  clues: Clues,
) {
  for name in item_names(folder) {
    if not to_enter.has(name) {
      @add(folder, name, mounted, clues)
      continue
    }

    (inner, things) = enter(folder, name, mounted) catch obstacle {
      @block(folder, name, obstacle)
      continue
    }

    @entered.add(name)
    for thing in things { @add(inner, names.inside(name, thing), mounted, clues) }
  }
}

// `parent` is the folder that the item is directly in.
fn Look.add(edit self, parent: io.Folder, name: Str, mounted: [Text], clues: Clues) {
  if @has(name) { return }
  if mounts.touch(mounted, name) { return @block(parent, name, :other_disk) }
  seen = survey.search(
    parent,
    names.base_of(name),
    clues.sought,
    clues.claimed_parts,
  ) catch obstacle {
    return @block(parent, name, obstacle)
  }

  // A split folder that has come here during this run mustn't be taken for an item.
  if clues.split_folders.has(seen.identity) and not name.has('/') and is_folder(parent, name) {
    return @block(parent, name, :just_moved)
  }

  @found[name] = seen
}

fn Look.block(edit self, parent: io.Folder, name: Str, obstacle: Obstacle) {
  // The obstacle says why.
  identity = survey.identify(parent, names.base_of(name)) catch _ { none }
  @blocked[name] = Blocked { obstacle, identity }
}

// Opens a split folder or a holder, and lists its things.
fn enter(parent: io.Folder, name: Str, mounted: [Text]) -> (io.Folder, List<Text>) {
  {
    inner = parent.subfolder(name)
    if mounted.has(name)
        or file_details.metadata_of(inner).device != file_details.metadata_of(parent).device {
      fail Obstacle.other_disk
    }

    if inner.exists(names.private_folder) { fail Obstacle.own_records }
    things = item_names(inner)
    (inner, things)
  } catch io.Error(error) {
    fail Obstacle.unreadable(error)
  }
}
