// The shared folder on disk. Everything is reached through open folders, so a link that someone
// plants there can't lead the program outside.
part share_holders, share_splits

import error
import file_details
import io
import json
import unix
import zone { Zone }
import ./access
import ./clock_check { Reading }
import ./ledger { Holder, Ledger }
import ./looks { Clues, Look }
import ./mounts
import ./names
import ./survey { Sought }

const records_file = "records.json"

const sign_text = """
  Nobody has used the things in this folder for a long time. They will be
  deleted after the dates given on the notice board.

  TO KEEP ONE, drag it back out of Leaving Soon, or edit it where it is.
  It will then be left alone for twice as long as before.

  """

// A shared folder, which this run has to itself until the value is dropped.
pub type Share {
  pub readonly top: io.Folder,
  pub readonly area: io.Folder,      // the waiting area
  pub readonly checking: io.Folder,  // where an item has its last check
  // What's here has passed that check, and may be partly deleted already, so it never comes back.
  bin: io.Folder,
  private: io.Folder,
  lock: io.Lock,
}

pub fn Share.open(path: Path) -> Share {
  // Each folder is opened by its own name, so the bin is none of the others.
  claim if succeeds {
    io.Folder.open_to_edit returned result.top
      and io.Folder.subfolder(result.top, "Leaving Soon") returned result.area
      and io.Folder.subfolder(result.top, ".leaving-soon") returned result.private
      and io.Folder.subfolder(result.private, "checking") returned result.checking
      and io.Folder.subfolder(result.private, "deleting") returned result.bin
  }

  // Every command comes this way, and changes nothing in records that someone else can change.
  claim if succeeds { check_private(result.private) returned _ }
  claim if check_private failed {
    make_area never called and own_folder never called and Share.return_from_checking never called
  }

  top = io.Folder.open_to_edit(path)
  private = top.subfolder(names.private_folder) catch io.Error { reason: :missing, .. } {
    fail not_set_up(top)
  }

  // The records say what may be deleted, so ones that someone else could have written won't do.
  if file_details.metadata_of(private).user != unix.Process.user() {
    fail error.other("{private.name} belongs to another user, so run this as that user")
  }

  lock = private.lock()
  check_private(private)
  if not top.exists(names.waiting_area) { make_area(top, private) }
  area = top.subfolder(names.waiting_area)
  checking = own_folder(private, "checking")
  bin = own_folder(private, "deleting")
  share = Share { top, area, checking, bin, private, lock }
  share.return_from_checking()  // A run may have been cut short.
  share
}

// Fails if anyone but this user can change what's in the program's folder.
fn check_private(private: io.Folder) {
  if access.is_open_to_change(private) {
    fail error.other(
      "other users can change what's in {private.name}. If you're sure that nobody has, run `chmod 700` on it. Otherwise remove it, and set up again"
    )
  }

  // Closing the folder doesn't make the records in it ours, or close another way to them.
  records = file_details.metadata_in(private, records_file) else return
  if records.user != unix.Process.user()
      or (records.links > 1 and access.lets_others_change(records)) {
    fail error.other(
      "another user can change {private.name_of(records_file)}. If you're sure that nobody has, make it yours and run `chmod 600` on it. Otherwise remove {private.name}, and set up again"
    )
  }
}

fn own_folder(private: io.Folder, name: Str) -> io.Folder {
  private.make_folders(name, mode: 0o700)
  private.subfolder(name)
}

// Whoever can use the shared folder has to be able to drag things out of the waiting area, so it
// only appears once it has the same permissions.
fn make_area(top: io.Folder, private: io.Folder) {
  // It writes only the sign, in a folder of its own, and moves only that folder.
  claim before io.Folder.save(folder, _, _, _, _) {
    io.Folder.subfolder(private, "new area") returned folder
  }

  claim before io.Folder.rename_new(source, name, new_name, _, into) {
    source == private and name == "new area" and into == top and new_name == "Leaving Soon"
  }

  claim never uses files except [
    files.read,
    io.Folder.make_folders,
    file_details.copy_permissions,
    file_details.set_metadata,
    io.Folder.save,
    io.Folder.sync,
    io.Folder.rename_new,
  ]

  area = own_folder(private, "new area")
  if not file_details.copy_permissions(top, area) {
    fail error.other("the waiting area needs the group of {top.name}, which this user isn't in")
  }

  file_details.set_metadata(area, mode: file_details.metadata_of(top).mode)
  area.save(names.sign, sign_text)
  area.sync()
  private.rename_new("new area", names.waiting_area, into: top)
}

// Like `open`, but first makes the program's private folder and empty records if there are none.
pub fn Share.create(path: Path) -> Share {
  io.Folder.open_to_edit(path).make_folders(names.private_folder, mode: 0o700)
  share = Share.open(path)
  if not share.private.exists(records_file) { share.save(Ledger.new()) }
  share
}

fn not_set_up(top: io.Folder) -> error.Error {
  error.other("{top.name} hasn't been set up, so run `leaving-soon setup` on it first")
}

pub fn Share.load(self) -> Ledger {
  claim if succeeds {
    last json.decode_saved<Ledger> returned decoded
      and result.has_no_new_notice(decoded)
      and if Ledger.rename_splits called {
        last Ledger.rename_splits(_, new_names) returned _
          and result.keeps_lives_through(decoded, new_names)
      } else {
        result.keeps_lives(decoded)
      }
  }

  saved = @private.read(records_file) catch io.Error { reason: :missing, .. } {
    fail not_set_up(@top)
  }

  var ledger = json.decode_saved<Ledger>(saved) catch e {
    fail error.other("{@private.name_of(records_file)} is damaged: {e}")
  }

  spec on_disk = ledger
  ledger.recover_seasons()
  @settle_moves(edit ledger)
  prove ledger.carries_on_from(on_disk)
  @follow_splits(edit ledger)
  ledger
}

// Loads the records for a run that goes by the clock, and also returns the number of days by which
// that has lengthened the notices. It fails if the clock looks wrong. It saves only to note a jump.
pub fn Share.load_or_refuse_clock(self, clock: Reading, local: Zone) -> (Ledger, Size) {
  claim if succeeds { Share.save never called }
  claim if succeeds {
    last Share.load returned was
      and result.0.has_same_items(was)
      and result.0.has_moved_nothing(was)
      and result.0.changes_only_dates(was)
      and result.0.makes_up_for_gap(was, clock)
      and if was.last_run is some(last_run) { clock_check.doubt(last_run, clock) is none }
  }

  var ledger = @load()
  extra_days = ledger.follow_or_refuse_clock(clock, local) catch doubt {
    if doubt is :jumped { @save(ledger) }
    fail doubt
  }

  (ledger, extra_days)
}

// The same, but the later dates are saved before anyone is told of them.
pub fn Share.load_and_save_later_dates(self, clock: Reading, local: Zone) -> (Ledger, Size) {
  claim if succeeds and result.1 == 0 { Share.save never called }
  claim if succeeds {
    last Share.load returned was and result.0.has_moved_nothing(was)
  }

  (ledger, extra_days) = @load_or_refuse_clock(clock, local)
  if extra_days > 0 { @save(ledger) }
  (ledger, extra_days)
}

pub fn Share.look_at_area(self, ledger: Ledger, clues: Clues = Clues {}) -> Look {
  holders = ledger.holder_names().filter(name => {
    looks.is_folder(@area, name) and ledger.is_holder(name, survey.identify_if_allowed(@area, name))
  })

  looks.look_at(@area, Set.of(holders), clues)
}

pub fn Share.look_at_home(self, ledger: Ledger) -> Look {
  looks.look_at(@top, Set.of(ledger.splits.keys()), ledger.clues())
}

// Brings the records up to date with both places, without moving anything. Returns the looks at the
// waiting area and the shared folder.
pub fn Share.observe(self, edit ledger: Ledger, now: Moment) -> (Look, Look) {
  claim if succeeds {
    last Share.look_at_home returned home and identical(home, result.1)
  }

  claim if succeeds {
    every name, seen in result.1.found {
      ledger.home.get(name) is some(item) and (old ledger).passes_lives_to(item.life, name, seen)
    }
  }

  area = @look_at_area(ledger)
  ledger.observe_area(area)
  home = @look_at_home(ledger)
  _ = ledger.observe_home(home, area, now)
  (area, home)
}

pub fn Share.save(self, ledger: Ledger) {
  claim before io.Folder.save(folder, name, _, _, _) {
    folder == @private and name == "records.json"
  }

  claim never uses files except [io.Folder.save]

  @private.save(records_file, json.encode(ledger), mode: 0o600)
}

// Moves an item to where it waits. For a thing, that's its holder, which has to be among `holders`.
pub fn Share.move_to_area(self, name: Str, ledger: Ledger, holders: Map<Text, Holder>) {
  claim before io.Folder.rename_new(source, moved, _, _, into) {
    if names.folder_of(name) is some(folder) {
      // It's moved only to a holder that has just been given the permissions of where it's from.
      io.Folder.subfolder(@top, folder) returned source
        and moved == names.base_of(name)
        and any access.copy_to(holder, original, _) returned _ {
          original == source
            and into == holder
            and io.Folder.subfolder(@area, folder) returned holder
        }
    } else {
      source == @top and moved == name and into == @area
    }
  }

  route = @open_route(name, ledger, holders)
  from = route?.split_folder else @top
  to = route?.holder else @area
  from.rename_new(names.base_of(name), names.base_of(name), into: to)
}

// Moves an item into this split folder, or else to the top, and returns the name that it has there.
pub fn Share.put_back(self, name: Str, folder: Str?) -> Text {
  claim before io.Folder.rename_new(source, moved, _, _, into) {
    source == @area and moved == name and into == @top
  }

  move_to_free_name(@area, name, @top, names.inside(folder, names.base_of(name)))
}

// Takes a waiting item out of sight, for its last check.
pub fn Share.move_to_checking(self, name: Str) {
  claim before io.Folder.rename_new(source, moved, new_name, _, into) {
    into == @checking
      and new_name == names.in_checking(name)
      and if names.folder_of(name) is some(holder) {
        io.Folder.subfolder(@area, holder) returned source and moved == names.base_of(name)
      } else {
        source == @area and moved == name
      }
  }

  holder = @open_holder_for_check(name)
  from = holder else @area
  from.rename_new(names.base_of(name), names.in_checking(name), into: @checking)
}

// Returns to the waiting area whatever is in `checking`.
pub fn Share.return_from_checking(self) {
  claim before io.Folder.rename_new(source, _, _, _, into) {
    source == @checking
      and (into == @area or any io.Folder.subfolder(parent, _) returned folder {
        parent == @area and into == folder
      })
  }

  claim before io.Folder.remove_folder_if_empty(folder, _, _) { folder == @checking }

  for name in @checking.list_names() {
    if name == names.checked_things {
      @return_checked_things()
    } else {
      _ = move_to_free_name(@checking, name, @area, name)
    }
  }
}

// Returns the name that it has in the bin.
pub fn Share.discard(self, name: Str) -> Text {
  claim before io.Folder.rename_new(source, moved, _, _, into) {
    source == @checking and moved == names.in_checking(name) and into == @bin
  }

  move_to_free_name(@checking, names.in_checking(name), @bin, names.base_of(name))
}

// Lists what's in the bin. An earlier run may have stopped before its syncs, and a power cut
// mustn't bring back what that run erased, or return half of an item to the waiting area.
pub fn Share.discarded(self) -> List<Text> {
  @bin.sync()
  @checking.sync()
  @bin.list_names()
}

// Deletes something that has been discarded.
pub fn Share.erase(self, name: Str) {
  claim before io.Folder.remove_tree(folder, removed, _) {
    folder == @bin and last mounts.names_in(@bin) returned mounted and not mounted.has(removed)
  }

  claim never uses files except [files.read, io.Folder.remove_tree, file_details.set_metadata]

  if mounts.names_in(@bin).has(name) { fail @bin.error(name, :busy) }
  @bin.remove_tree(name) catch io.Error { reason: :denied, .. } {
    // Folders that were copied from a CD are often read-only.
    _ = @bin.walk(name, enter: below => {
      file_details.set_metadata(@bin, "{name}/{below}", mode: 0o700)
      true
    })

    @bin.remove_tree(name)
  }
}

// Moves an item without replacing anything, and returns its new name.
fn move_to_free_name(from: io.Folder, name: Str, to: io.Folder, wanted: Str) -> Text {
  var new_name = copy wanted, attempt = 0
  loop {
    from.rename_new(name, new_name, into: to) catch io.Error { reason: :exists, .. } {
      attempt += 1
      new_name =
        names.inside(names.folder_of(wanted), names.alternative(names.base_of(wanted), attempt))
      continue
    }

    return new_name
  }
}

// Learns the identities of what's in each waiting item, so that nothing new is taken for part of
// it.
pub fn Share.identify_parts(self, edit ledger: Ledger) {
  claim ledger.carries_on_from(old ledger)

  unknown = ledger.waiting.filter_map((name, record) => {
    if record.parts.is_empty() and record.stage is not :claimed { copy name } else { none }
  })

  for name in unknown {
    // It goes by its marks alone meanwhile, and the next tidy's look reports what's wrong.
    parts = survey.parts(@area, name) catch _ { continue }
    ledger.record_parts(name, parts)
  }
}

// Ends the moves that are still open by what the disk shows, since one that failed or was cut short
// may have been made all the same. Unless the item is untouched at home, it counts as moved,
// because someone may have rescued it since.
pub fn Share.settle_moves(self, edit ledger: Ledger) {
  claim ledger.carries_on_from(old ledger)

  moving = ledger.moving()
  if moving.is_empty() { return }
  @area.sync()
  @top.sync()
  var new_names = Map<Text, Text>()
  for folder in names.folders_of(moving) {
    if ledger.splits.get(folder) is some(split) and @find_split(split) is some(new_name) {
      new_names[folder] = new_name
      sync_if_reachable(@top, new_name)
    }

    sync_if_reachable(@area, folder)
  }

  for name in moving {
    placement = survey.placement(@top, names.renamed(name, new_names))
    ledger.end_move(name, placement != ledger.waiting[name].placement)
  }
}

// Since a move was begun, people may have done anything to its split folder or its holder.
fn sync_if_reachable(parent: io.Folder, name: Str) {
  if looks.is_folder(parent, name) {
    parent.sync(name) catch io.Error { reason: :denied, .. } {}
  }
}
