// Looks through an item, which is a file or a whole folder, without changing it or following links.
//
// The program knows an item in several ways, since each survives different things. A "move" here
// includes a rename, an "edit" is made in place, and a "copy" keeps the files' dates.
//
//              Move  Edit  Copy  It's used to
//   identity   yes   yes   no    follow the item, under any name or into another folder
//   stamp      yes   no    yes   tell whether it has been used
//   contents   yes   no    yes   catch an edit that keeps a file's size and date, before deleting
//   marks      some  some  no    find something that has been taken out of a waiting item
//   parts      yes   yes   no    rule out something new that has the same marks by chance
//   makeup     yes   no    no    tell when the parts have to be read again
//   placement  no    no    no    tell whether a move that was cut short was made
//
// Each file and folder in an item has two marks. One survives a rename, and the other an edit.
// Saving a new file over the old one, as many editors do, loses both, and that file's identity.
// A makeup leaves out an edit of an item that's a single file, and a placement one inside a folder.
part survey_entries

import file_details
import io
import unix
import xxh
import ./mounts
import ./names
import ./seasons { Month }

pub data Survey {
  identity: u64,  // a hash of its inode number and its time of birth
  inode: Int,
  // A hash of the names, sizes and modification times of what matters in the item.
  stamp: u64,
  newest: Moment,          // when its newest file was modified
  months: Set<Month>,      // when any of its files were
  own_months: Set<Month>,  // the same, but for the files of items that are filed in it
  marks: List<u64>,
  // A hash that changes if it or anything in it is replaced, even by a copy with the same inode.
  makeup: u64,
  file_names: Set<Text>,            // of the files in it, at any depth
  filed: Map<u64, Survey> = Map(),  // the sought items in it, at any depth, by identity
}

// A date in the future comes from a wrong clock, and says nothing about seasons until it has come.
pub fn Survey.months_up_to(self, now: Moment) -> List<Month> {
  @months.keys().filter(month => month <= seasons.month_of(now))
}

pub fn Survey.own_months_up_to(self, now: Moment) -> List<Month> {
  @months_up_to(now).filter(month => @own_months.has(month))
}

// Why an item has to be left where it is.
pub type Obstacle = unreadable(io.Error) | other_disk | own_records | open_for_writing | just_moved

pub Obstacle is Shown {
  fn text(self) -> LogLine {
    match self {
      :unreadable(error) => "{error}"
      :other_disk => "another disk is mounted in it"
      :own_records => "it has a Leaving Soon folder of its own"
      :open_for_writing => "a program has it open for writing"
      :just_moved => "it has only just been moved"
    }
  }
}

// Returns the identities of the item and all that's in it, by inode number.
pub fn parts(parent: io.Folder, name: Str) -> Map<Int, u64> {
  var found = Map<Int, u64>()
  each_entry(parent, name, entry => {
    if not entry.is_litter() and identity_of_part(parent, entry) is some(identity) {
      found[entry.metadata.inode] = identity
    }
  })

  found
}

// The items to look for inside others, where they may have been filed. It takes opening something
// to learn its identity, so that's done only if it has one of these inode numbers, or one isn't
// known.
pub data Sought { identities: Set<u64> = Set(), inodes: Set<Int?> = Set() }

fn Sought.includes(self, parent: io.Folder, entry: Entry) -> Bool {
  if not (@inodes.has(entry.metadata.inode) or @inodes.has(none)) { return false }
  identity = identity_of(parent, entry) catch io.Error { reason: :denied | :not_file, .. } {
    return false  // What can't be opened can't be traced.
  }

  @identities.has(identity)
}

// The parts of the items that have been claimed, whose marks could make something look rescued.
pub data ClaimedParts { identities: Set<u64> = Set(), inodes: Set<Int> = Set() }

// Whether this is something else, which has only been given the inode number of one of them.
fn ClaimedParts.rules_out(self, parent: io.Folder, entry: Entry) -> Bool {
  @inodes.has(entry.metadata.inode)
    and identity_of_part(parent, entry) is some(identity)
    and not @identities.has(identity)
}

pub fn survey(parent: io.Folder, name: Str) -> Survey {
  mounted = mounts.points_in(parent) catch error { fail Obstacle.unreadable(error) }
  if mounts.touch(mounted, name) { fail Obstacle.other_disk }
  search(parent, name)
}

// Surveys an item, and each sought one that's filed in it. The caller has to check for mounts.
pub fn search(
  parent: io.Folder,
  name: Str,
  sought: Sought = Sought {},
  claimed: ClaimedParts = ClaimedParts {},
) -> Survey {
  (seen, paths) = gather(parent, name, sought, claimed)
  filed = paths.map(path => gather(parent, path, sought, claimed).0)
  Survey { ..seen, filed: Map.of(filed, inner => (inner.identity, inner)) }
}

// Surveys an item, and also returns the paths of the sought ones that it holds.
fn gather(
  parent: io.Folder,
  name: Str,
  sought: Sought,
  claimed: ClaimedParts,
) -> (Survey, List<Text>) {
  var identity: u64 = 0, inode = 0, stamp = xxh.Xxh64.new(), makeup = xxh.Xxh64.new()
  var marks = List<u64>(), file_names = Set<Text>(), dates = Dates {}, filed = FiledItems {}
  each_entry(parent, name, entry => {
    if entry.is_litter() { return }
    if entry.path == name {
      (identity, inode) = (identity_of(parent, entry), entry.metadata.inode)
      makeup.add(identity.le_bytes())  // A move sets the item's own change time, but no other.
    } else {
      filed.visit(entry.path, is_sought: sought.includes(parent, entry))
      makeup.add(placement_of(entry.metadata).le_bytes())
    }

    entry.add_to_stamp(edit stamp, name)
    dates.add(entry.metadata, is_filed: filed.current is not none)
    if not claimed.rules_out(parent, entry) { marks.extend(entry.marks()) }
    if entry.metadata.kind is :file and entry.inner_name() is some(inner) { file_names.add(inner) }
  })

  newest = dates.newest() else fail Obstacle.unreadable(parent.error(name, :changed))
  seen = Survey {
    identity,
    inode,
    stamp: stamp.digest(),
    newest,
    months: dates.months,
    own_months: dates.own_months,
    marks,
    makeup: makeup.digest(),
    file_names,
  }

  (seen, filed.paths)
}

// The sought items that a walk has met.
type FiledItems {
  paths: List<Text> = [],
  current: Text? = none,  // the outermost one that the walk is in
}

fn FiledItems.visit(edit self, path: Str, is_sought: Bool) {
  if @current is some(outer) and not path.starts_with("{outer}/") { @current = none }
  if not is_sought { return }
  @paths.push(path)
  if @current is none { @current = path }
}

// The dates that a walk has met.
type Dates {
  newest_file: Moment? = none,
  newest_folder: Moment? = none,
  months: Set<Month> = Set(),
  own_months: Set<Month> = Set(),
}

fn Dates.add(edit self, metadata: unix.Metadata, is_filed: Bool) {
  when = metadata.modified.moment()
  if metadata.kind is :folder {
    @newest_folder = max(@newest_folder else when, when)
    return
  }

  @newest_file = max(@newest_file else when, when)
  month = seasons.month_of(when)
  @months.add(month)
  if not is_filed { @own_months.add(month) }
}

// Litter changes a folder's own time, so that only counts if there's no file to go by.
fn Dates.newest(self) -> Moment? { @newest_file else @newest_folder }

// Hashes every file that matters, to catch an edit that keeps the file's size and its date, as some
// photo and music taggers do.
pub fn contents(parent: io.Folder, name: Str) -> u64 {
  var hash = xxh.Xxh64.new()
  each_entry(parent, name, entry => {
    if entry.metadata.kind is :file and not entry.is_litter() {
      parent.open(entry.path).read_with(chunk => hash.add(chunk))
    }
  })

  hash.digest()
}

// Hashes which file or folder has this name, and its change time, which Linux sets at every move.
// So it tells an item that has stayed where it is from one that has been away and come back.
pub fn placement(parent: io.Folder, name: Str) -> u64? {
  metadata = file_details.metadata_in(parent, name) catch io.Error {
    reason: :missing | :not_folder | :link | :denied,
    ..,
  } {
    none
  }

  placement_of(try metadata)
}

// Fails if Linux says that some program could write to a file in the item at any moment. It only
// tells a file's owner, or root.
pub fn check_closed(parent: io.Folder, name: Str) {
  var is_open = false
  each_entry(parent, name, entry => {
    if entry.metadata.kind is :file and parent.is_open_for_writing(entry.path) == true {
      is_open = true
    }
  })

  if is_open { fail Obstacle.open_for_writing }
}

pub fn identify(parent: io.Folder, name: Str) -> u64? {
  metadata = try file_details.metadata_in(parent, name)
  identity_of(parent, Entry { path: name, metadata })
}

pub fn identify_if_allowed(parent: io.Folder, name: Str) -> u64? {
  identify(parent, name) catch io.Error { reason: :denied, .. } { none }
}
