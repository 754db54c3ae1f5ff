// The shared folder on disk. Everything is reached through open folders, so a link that someone
// plants there can't lead the program outside.
import error
import file_details
import io
import json
import unix
import ./ledger { Ledger }
import ./names

const records_file = "records.json"

// A shared folder, which this run has to itself until the value is dropped.
pub type Share {
  pub readonly top: io.Folder,
  pub readonly area: io.Folder,  // the waiting area
  private: io.Folder,
  lock: io.Lock,
}

pub fn Share.open(path: Path) -> Share {
  top = io.Folder.open_to_edit(path)
  private = top.subfolder(names.private_folder) catch io.Error { reason: :missing, .. } {
    fail not_set_up(top)
  }

  // The records say what may be deleted, so ones that someone else could have written won't do.
  if file_details.metadata_of(private).user != unix.Process.user() {
    fail error.other("{private.name} belongs to another user, so run this as that user")
  }

  lock = private.lock()
  if not top.exists(names.waiting_area) { make_area(top, private) }
  area = top.subfolder(names.waiting_area)
  Share { top, area, private, lock }
}

// Whoever can use the shared folder has to be able to drag things out of the waiting area, so it
// only appears once it has the same permissions.
fn make_area(top: io.Folder, private: io.Folder) {
  private.make_folders("new area")
  area = private.subfolder("new area")
  if not file_details.copy_permissions(top, area) {
    fail error.other("the waiting area needs the group of {top.name}, which this user isn't in")
  }

  file_details.set_metadata(area, mode: file_details.metadata_of(top).mode)
  area.sync()
  private.rename_new("new area", names.waiting_area, into: top)
}

// Like `open`, but first makes the program's private folder and empty records if there are none.
pub fn Share.create(path: Path) -> Share {
  io.Folder.open_to_edit(path).make_folders(names.private_folder, mode: 0o700)
  share = Share.open(path)
  if not share.private.exists(records_file) { share.save(Ledger {}) }
  share
}

fn not_set_up(top: io.Folder) -> error.Error {
  error.other("{top.name} hasn't been set up, so run `leaving-soon setup` on it first")
}

pub fn Share.load(self) -> Ledger {
  saved = @private.read(records_file) catch io.Error { reason: :missing, .. } {
    fail not_set_up(@top)
  }

  var ledger = json.decode_saved<Ledger>(saved) catch e {
    fail error.other("{@private.name_of(records_file)} is damaged: {e}")
  }

  @settle_moves(edit ledger)
  ledger
}

pub fn Share.save(self, ledger: Ledger) { @private.save(records_file, json.encode(ledger)) }

pub fn Share.move_to_area(self, name: Str) { @top.rename_new(name, name, into: @area) }

// Moves an item out of the waiting area without replacing anything, and returns its new name.
pub fn Share.put_back(self, name: Str) -> Text {
  var new_name = copy name, attempt = 0
  loop {
    @area.rename_new(name, new_name, into: @top) catch io.Error { reason: :exists, .. } {
      attempt += 1
      new_name = names.alternative(name, attempt)
      continue
    }

    return new_name
  }
}

// Finds out from the disk which moves were made, since one that failed or was cut short may have
// been made all the same.
pub fn Share.settle_moves(self, edit ledger: Ledger) {
  moving = ledger.moving()
  if moving.is_empty() { return }
  @area.sync()
  @top.sync()
  for name in moving {
    ledger.end_move(name, @area.exists(name) and not @top.exists(name))
  }
}
