// The folders in the waiting area that hold the things from split folders.
part of share

pub fn Share.look_at_area(self, ledger: Ledger, sought: Sought = Sought {}) -> Look {
  holders = ledger.holder_names().filter(name => {
    survey.is_folder(@area, name)
      and ledger.is_holder(name, survey.identify_if_allowed(@area, name))
  })

  survey.look_at(@area, Set.of(holders), sought)
}

pub fn Share.identify_holder_of(self, name: Str) -> u64? {
  survey.identify_if_allowed(@area, try names.folder_of(name))
}

// Like the waiting area, a holder only appears once it has its permissions. They're the split
// folder's, so that nothing private comes into view, but whoever can both see the things and change
// the shared folder may drag them out.
pub fn Share.make_holder(self, name: Str) {
  claim before io.Folder.rename_new(source, moved, _, _, into) {
    source == @private and moved == "new holder" and into == @area
  }

  claim never uses files except [
    files.read,
    io.Folder.make_folders,
    file_details.copy_permissions,
    file_details.set_metadata,
    io.Folder.sync,
    io.Folder.rename_new,
  ]

  if @area.exists(name) { return }
  folder = @top.subfolder(name)
  holder = own_folder(@private, "new holder")
  if not file_details.copy_permissions(folder, holder) { fail @area.error(name, :denied) }
  mode = file_details.metadata_of(folder).mode
  writers = (mode >> 1) & file_details.metadata_of(@top).mode & 0o222
  file_details.set_metadata(holder, mode: mode | writers | 0o700)
  holder.sync()
  @private.rename_new("new holder", name, into: @area)
}

// Removes a holder if it has nothing but litter, and returns whether it did.
pub fn Share.remove_holder(self, name: Str) -> Bool {
  claim before io.Folder.remove(folder, removed, _) {
    io.Folder.subfolder(@area, name) returned folder and names.is_litter(removed)
  }

  claim before io.Folder.remove_folder_if_empty(folder, _, _) { folder == @area }
  claim never uses files except [
    files.read,
    io.Folder.remove,
    io.Folder.sync,
    io.Folder.remove_folder_if_empty,
  ]

  holder = @area.subfolder(name) catch io.Error { reason: :missing, .. } { return false }
  entries = holder.list()
  if not entries.all(entry => entry.stat.kind is :file and names.is_litter(entry.name)) {
    return false
  }

  for entry in entries { holder.remove(entry.name, durable: false) }

  // A power cut mustn't return what has been moved out to a holder that has gone.
  holder.sync()
  @area.remove_folder_if_empty(name)
}

fn Share.return_hidden_things(self) {
  for holder in @hidden.list_names(names.hidden_things) {
    place = "{names.hidden_things}/{holder}"
    for thing in @hidden.list_names(place) {
      path = "{place}/{thing}"
      _ = move_to_free_name(@hidden, path, @area, names.inside(holder, thing)) catch io.Error {
        reason: :missing | :not_folder | :link | :denied,
        ..,
      } {
        move_to_free_name(@hidden, path, @area, thing)  // From there, it's rescued.
      }
    }

    @hidden.sync(place)  // This is for the reason that `discarded` gives.
    _ = @hidden.remove_folder_if_empty(place)
  }

  _ = @hidden.remove_folder_if_empty(names.hidden_things)
}

// Since a move was begun, people may have done anything to its split folder or its holder.
fn sync_if_reachable(parent: io.Folder, name: Str) {
  if survey.is_folder(parent, name) {
    parent.sync(name) catch io.Error { reason: :denied, .. } {}
  }
}
