// The folders in the waiting area that hold the things from split folders.
part of share

pub fn Share.look_at_area(self, ledger: Ledger, clues: Clues = Clues {}) -> Look {
  holders = ledger.holder_names().filter(name => {
    looks.is_folder(@area, name) and ledger.is_holder(name, survey.identify_if_allowed(@area, name))
  })

  looks.look_at(@area, Set.of(holders), clues)
}

pub fn Share.identify_holder_of(self, name: Str) -> u64? {
  survey.identify_if_allowed(@area, try names.folder_of(name))
}

// Like the waiting area, a holder only appears once it has its permissions.
pub fn Share.make_holder(self, name: Str) {
  claim before io.Folder.rename_new(source, moved, _, _, into) {
    source == @private and moved == "new holder" and into == @area
  }

  claim never uses files except [
    files.read,
    io.Folder.make_folders,
    access.copy_to,
    io.Folder.sync,
    io.Folder.rename_new,
  ]

  if @area.exists(name) { return }
  folder = @top.subfolder(name)
  holder = own_folder(@private, "new holder")
  _ = @fit_holder(holder, folder, is_mixed: false)
  holder.sync()
  @private.rename_new("new holder", name, into: @area)
}

// Gives a holder its split folder's owner and permissions, so that nothing private comes into view,
// but whoever can both see the things and change the shared folder may drag them out. If it has
// another folder's things, and that could show them to more people, this returns false instead.
fn Share.fit_holder(self, holder: io.Folder, folder: io.Folder, is_mixed: Bool) -> Bool {
  claim if succeeds and result { access.copy_to(holder, folder, _) returned _ }

  wanted = access.of(folder)
  if is_mixed and not wanted.shows_only_what(access.of(holder)) { return false }
  writers = (wanted.mode >> 1) & file_details.metadata_of(@top).mode & 0o222
  access.copy_to(holder, folder, wanted.mode | writers | 0o700)
  true
}

// Brings a holder's permissions up to date. A mixed one gets those of its most private folder.
pub fn Share.refit_holder(self, name: Str, ledger: Ledger) {
  sources = ledger.sources_of(name)
  for number in sources {
    folder = ledger.split_folder(number) else continue
    _ = @fit_holder(
      @area.subfolder(name),
      @open_split(folder, ledger.splits[folder]),
      is_mixed: sources.size > 1,
    ) catch io.Error { reason: :missing | :changed, .. } {
      continue  // One of them has just been moved, which the next tidy will follow.
    }
  }
}

// Removes a holder if it has nothing but litter, and returns whether it did.
pub fn Share.remove_holder(self, name: Str) -> Bool {
  claim before io.Folder.remove(folder, removed, _) {
    io.Folder.subfolder(@area, name) returned folder and names.is_litter(removed)
  }

  claim before io.Folder.remove_folder_if_empty(folder, _, _) { folder == @area }
  claim never uses files except [
    files.read,
    io.Folder.remove,
    io.Folder.sync,
    io.Folder.remove_folder_if_empty,
  ]

  holder = @area.subfolder(name) catch io.Error { reason: :missing, .. } { return false }
  entries = holder.list()
  if not entries.all(entry => entry.stat.kind is :file and names.is_litter(entry.name)) {
    return false
  }

  for entry in entries { holder.remove(entry.name, durable: false) }

  // A power cut mustn't return what has been moved out to a holder that has gone.
  holder.sync()
  @area.remove_folder_if_empty(name)
}

// A thing has its last check in a folder with its holder's permissions, which says who may see it
// afterwards, whatever has become of the holder.
fn Share.move_thing_to_checking(self, name: Str, holder_name: Str) {
  place = "{names.checked_things}/{holder_name}"
  if not @checking.exists(place) { @checking.make_folders(place, mode: 0o700) }
  holder = @area.subfolder(holder_name)
  access.copy_to(@checking.subfolder(place), holder, access.of(holder).mode | 0o700)
  holder.rename_new(names.base_of(name), names.in_checking(name), into: @checking)
}

// A thing that can't go back to its holder goes to the top of the waiting area, and so is rescued.
// A private one takes its folder along.
fn Share.return_checked_things(self) {
  for holder in @checking.list_names(names.checked_things) {
    place = "{names.checked_things}/{holder}"
    is_back = @return_things(place, @area.subfolder(holder)) catch io.Error {
      reason: :missing | :not_folder | :link | :denied,
      ..,
    } {
      false
    }

    if not (is_back or @checking.list_names(place).is_empty() or @return_things(place, @area)) {
      _ = move_to_free_name(@checking, place, @area, names.alternative(holder, 1))
      continue
    }

    @checking.sync(place)  // This is for the reason that `discarded` gives.
    _ = @checking.remove_folder_if_empty(place)
  }

  _ = @checking.remove_folder_if_empty(names.checked_things)
}

// Returns false, and moves nothing, if that folder may show them to more people.
fn Share.return_things(self, place: Str, to: io.Folder) -> Bool {
  if not access.of(to).shows_only_what(access.of(@checking.subfolder(place))) { return false }
  for thing in @checking.list_names(place) {
    _ = move_to_free_name(@checking, "{place}/{thing}", to, thing)
  }

  true
}

// Since a move was begun, people may have done anything to its split folder or its holder.
fn sync_if_reachable(parent: io.Folder, name: Str) {
  if looks.is_folder(parent, name) {
    parent.sync(name) catch io.Error { reason: :denied, .. } {}
  }
}
