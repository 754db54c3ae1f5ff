// The shared folder on disk. Everything is reached through open folders, so a link that someone
// plants there can't lead the program outside.
import error
import file_details
import io
import json
import unix
import ./ledger { Ledger }
import ./names

const records_file = "records.json"

// A shared folder, which this run has to itself until the value is dropped.
pub type Share { pub readonly top: io.Folder, private: io.Folder, lock: io.Lock }

pub fn Share.open(path: Path) -> Share {
  top = io.Folder.open_to_edit(path)
  private = top.subfolder(names.private_folder) catch io.Error { reason: :missing, .. } {
    fail not_set_up(top)
  }

  // The records say what may be deleted, so ones that someone else could have written won't do.
  if file_details.metadata_of(private).user != unix.Process.user() {
    fail error.other("{private.name} belongs to another user, so run this as that user")
  }

  lock = private.lock()
  Share { top, private, lock }
}

// Like `open`, but first makes the program's private folder and empty records if there are none.
pub fn Share.create(path: Path) -> Share {
  io.Folder.open_to_edit(path).make_folders(names.private_folder, mode: 0o700)
  share = Share.open(path)
  if not share.private.exists(records_file) { share.save(Ledger {}) }
  share
}

fn not_set_up(top: io.Folder) -> error.Error {
  error.other("{top.name} hasn't been set up, so run `leaving-soon setup` on it first")
}

pub fn Share.load(self) -> Ledger {
  saved = @private.read(records_file) catch io.Error { reason: :missing, .. } {
    fail not_set_up(@top)
  }

  json.decode_saved<Ledger>(saved) catch e {
    fail error.other("{@private.name_of(records_file)} is damaged: {e}")
  }
}

pub fn Share.save(self, ledger: Ledger) { @private.save(records_file, json.encode(ledger)) }
