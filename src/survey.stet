// Looks through an item, which is a file or a whole folder, without changing it or following links.
import file_details
import file_trees
import io
import system
import unix
import xxh
import ./mounts
import ./names
import ./seasons { Month }

pub data Survey {
  identity: u64,  // survives a rename, a move and most edits
  inode: Int,
  // A hash of the names, sizes and modification times of what matters in the item. It leaves out
  // all that a move changes: the item's own name, change times, and the times of folders.
  stamp: u64,
  newest: Moment,          // when its newest file was modified
  months: Set<Month>,      // when any of its files were
  own_months: Set<Month>,  // the same, but for the files of items that are filed in it
  // Each thing in it has two, by which to recognize it somewhere else. One survives a rename, and
  // the other an edit.
  marks: List<u64>,
  // A hash that changes if it or anything in it is replaced, even by a copy with the same inode.
  makeup: u64,
  file_names: Set<Text>,            // of the files in it, at any depth
  filed: Map<u64, Survey> = Map(),  // the sought items in it, at any depth, by identity
}

// A date in the future comes from a wrong clock, and says nothing about seasons until it has come.
pub fn Survey.months_up_to(self, now: Moment) -> List<Month> {
  @months.keys().filter(month => month <= seasons.month_of(now))
}

pub fn Survey.own_months_up_to(self, now: Moment) -> List<Month> {
  @months_up_to(now).filter(month => @own_months.has(month))
}

// Why an item has to be left where it is.
pub type Obstacle = unreadable(io.Error) | other_disk | own_records | open_for_writing | just_moved

pub Obstacle is Shown {
  fn text(self) -> LogLine {
    match self {
      :unreadable(error) => "{error}"
      :other_disk => "another disk is mounted in it"
      :own_records => "it has a Leaving Soon folder of its own"
      :open_for_writing => "a program has it open for writing"
      :just_moved => "it has only just been moved"
    }
  }
}

// A file, a folder or a link in an item. `path` begins with the item's name.
data Entry {
  path: Str,
  metadata: unix.Metadata,
  walked: read file_trees.WalkEntry? = none,  // This is quicker to open than a long path.
}

fn Entry.is_litter(self) -> Bool {
  @metadata.kind is :file and @path.cut_last('/').1 is some(name) and names.is_litter(name)
}

// Visits the item and all that's in it, always in the same order.
fn each_entry(parent: io.Folder, name: Str, visit: fn(Entry) fails io.Error) {
  {
    device = file_details.metadata_of(parent).device
    top = file_details.metadata_in(parent, name) else fail parent.error(name, :missing)
    if top.kind is :folder and top.device != device { fail Obstacle.other_disk }
    visit(Entry { path: name, metadata: top })
    if top.kind is not :folder { return }

    file_trees.walk_in(parent.subfolder(name), found => {
      if found.event is :failed(reason) { fail file_trees.error_at(found, reason) }
      if found.event is :leaving(..) { return :enter }
      metadata = file_trees.metadata_of(found) else return :skip
      if metadata.kind is :folder and metadata.device != device { fail Obstacle.other_disk }
      if found.name == names.private_folder.bytes { fail Obstacle.own_records }
      path = "{name}/{system.decode_file_name(found.relative_path)}"
      visit(Entry { path, metadata, walked: found })
      :enter
    })
  } catch io.Error(error) {
    fail Obstacle.unreadable(error)
  }
}

fn hash_of(numbers: [Int]) -> u64 {
  var hash = xxh.Xxh64.new()
  for number in numbers { hash.add(u64.wrap(number).le_bytes()) }
  hash.digest()
}

// Inode numbers are reused at once, so this adds the time of birth where the disk keeps one.
fn identity_of(parent: io.Folder, entry: Entry) -> u64 {
  handle = match entry.metadata.kind {
    :folder | :file if entry.walked is some(walked) =>
      (file_trees.open_entry(walked) else fail parent.error(entry.path, :missing)).into_handle()
    :folder => parent.subfolder(entry.path).into_handle()
    :file => parent.open(entry.path).into_handle()
    else => fail parent.error(entry.path, :not_file)
  }

  match unix.FileInfo.id_of(handle) {
    :ok(id) => hash_of([entry.metadata.inode, id.created else 0])
    :unsupported => hash_of([entry.metadata.inode, 0])
    :failed(reason) => fail parent.error(entry.path, reason)
  }
}

// A link can't be opened, but it's never edited either, so its date stands for its time of birth.
fn identity_of_part(parent: io.Folder, entry: Entry) -> u64? {
  unix.Metadata { kind, inode, modified, .. } = entry.metadata
  if kind is not :file | :folder {
    return hash_of([inode, modified.seconds, modified.subsecond_nanos])
  }

  identity_of(parent, entry) catch io.Error { reason: :denied | :busy | :missing, .. } { none }
}

// Returns the identities of the item and all that's in it, by inode number.
pub fn parts(parent: io.Folder, name: Str) -> Map<Int, u64> {
  var found = Map<Int, u64>()
  each_entry(parent, name, entry => {
    if not entry.is_litter() and identity_of_part(parent, entry) is some(identity) {
      found[entry.metadata.inode] = identity
    }
  })

  found
}

// The items to look for inside others, where they may have been filed. It takes opening something
// to learn its identity, so that's done only if it has one of these inode numbers, or one isn't
// known.
pub data Sought { identities: Set<u64> = Set(), inodes: Set<Int?> = Set() }

fn Sought.includes(self, parent: io.Folder, entry: Entry) -> Bool {
  if not (@inodes.has(entry.metadata.inode) or @inodes.has(none)) { return false }
  identity = identity_of(parent, entry) catch io.Error { reason: :denied | :not_file, .. } {
    return false  // What can't be opened can't be traced.
  }

  @identities.has(identity)
}

// The parts of the items that have been claimed, whose marks could make something look rescued.
pub data ClaimedParts { identities: Set<u64> = Set(), inodes: Set<Int> = Set() }

// Whether this is something else, which has only been given the inode number of one of them.
fn ClaimedParts.rules_out(self, parent: io.Folder, entry: Entry) -> Bool {
  @inodes.has(entry.metadata.inode)
    and identity_of_part(parent, entry) is some(identity)
    and not @identities.has(identity)
}

pub fn survey(parent: io.Folder, name: Str) -> Survey {
  mounted = mounts.points_in(parent) catch error { fail Obstacle.unreadable(error) }
  if mounts.touch(mounted, name) { fail Obstacle.other_disk }
  search(parent, name)
}

// Surveys an item, and each sought one that's filed in it. The caller has to check for mounts.
pub fn search(
  parent: io.Folder,
  name: Str,
  sought: Sought = Sought {},
  claimed: ClaimedParts = ClaimedParts {},
) -> Survey {
  (seen, paths) = gather(parent, name, sought, claimed)
  filed = paths.map(path => gather(parent, path, sought, claimed).0)
  Survey { ..seen, filed: Map.of(filed, inner => (inner.identity, inner)) }
}

// Surveys an item, and also returns the paths of the sought ones that it holds.
fn gather(
  parent: io.Folder,
  name: Str,
  sought: Sought,
  claimed: ClaimedParts,
) -> (Survey, List<Text>) {
  var own_inode = 0, filed_paths = List<Text>(), own_months = Set<Month>()
  var filed_here: Text? = none  // the outermost filed item that the walk is in
  var identity: u64 = 0, stamp = xxh.Xxh64.new(), marks = List<u64>(), months = Set<Month>()
  var makeup = xxh.Xxh64.new()
  var file_names = Set<Text>(), newest_file: Moment? = none, newest_folder: Moment? = none
  each_entry(parent, name, entry => {
    if entry.is_litter() { return }
    if filed_here is some(path) and not entry.path.starts_with("{path}/") { filed_here = none }
    if entry.path == name {
      identity = identity_of(parent, entry)
      own_inode = entry.metadata.inode
    } else if sought.includes(parent, entry) {
      filed_paths.push(entry.path)
      if filed_here is none { filed_here = entry.path }
    }

    unix.Metadata { kind, size, inode, modified, changed, .. } = entry.metadata
    inner_name = entry.path.cut_last('/').1
    if not claimed.rules_out(parent, entry) {
      marks.push(hash_of([inode, modified.seconds, modified.subsecond_nanos]))
      marks.push(xxh.xxh64("{inode}/{inner_name else name}"))
    }

    // A move sets the item's own change time, but not those of what's in it.
    token = if entry.path == name {
      identity
    } else {
      hash_of([inode, changed.seconds, changed.subsecond_nanos])
    }

    makeup.add(token.le_bytes())
    if kind is :file and inner_name is some(file_name) { file_names.add(file_name) }

    stamp.add(entry.path.bytes[name.size..])
    stamp.add("\0{kind.name}\0")
    when = modified.moment()
    if kind is :folder {
      newest_folder = max(newest_folder else when, when)
    } else {
      stamp.add(hash_of([size, modified.seconds, modified.subsecond_nanos]).le_bytes())
      newest_file = max(newest_file else when, when)
      months.add(seasons.month_of(when))
      if filed_here is none { own_months.add(seasons.month_of(when)) }
    }
  })

  // Litter changes a folder's own time, so that only counts if there's no file to go by.
  newest =
    newest_file else newest_folder else fail Obstacle.unreadable(parent.error(name, :changed))
  seen = Survey {
    identity,
    inode: own_inode,
    stamp: stamp.digest(),
    newest,
    months,
    own_months,
    marks,
    makeup: makeup.digest(),
    file_names,
  }

  (seen, filed_paths)
}

// Hashes every file that matters, to catch an edit that keeps the file's size and its date, as some
// photo and music taggers do.
pub fn contents(parent: io.Folder, name: Str) -> u64 {
  var hash = xxh.Xxh64.new()
  each_entry(parent, name, entry => {
    if entry.metadata.kind is :file and not entry.is_litter() {
      parent.open(entry.path).read_with(chunk => hash.add(chunk))
    }
  })

  hash.digest()
}

// Hashes which file or folder has this name, and its change time, which Linux sets at every move.
// So it tells an item that has stayed where it is from one that has been away and come back.
pub fn placement(parent: io.Folder, name: Str) -> u64? {
  metadata = file_details.metadata_in(parent, name) catch io.Error {
    reason: :missing | :not_folder | :link | :denied,
    ..,
  } {
    none
  }

  unix.Metadata { inode, changed, .. } = try metadata
  hash_of([inode, changed.seconds, changed.subsecond_nanos])
}

// Fails if Linux says that some program could write to a file in the item at any moment. It only
// tells a file's owner, or root.
pub fn check_closed(parent: io.Folder, name: Str) {
  var is_open = false
  each_entry(parent, name, entry => {
    if entry.metadata.kind is :file and parent.is_open_for_writing(entry.path) == true {
      is_open = true
    }
  })

  if is_open { fail Obstacle.open_for_writing }
}

pub fn identify(parent: io.Folder, name: Str) -> u64? {
  metadata = try file_details.metadata_in(parent, name)
  identity_of(parent, Entry { path: name, metadata })
}

pub fn identify_if_allowed(parent: io.Folder, name: Str) -> u64? {
  identify(parent, name) catch io.Error { reason: :denied, .. } { none }
}
