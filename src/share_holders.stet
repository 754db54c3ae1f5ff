// The folders in the waiting area that hold the things from split folders.
part of share

pub fn Share.identify_holder_of(self, name: Str) -> u64? {
  survey.identify_if_allowed(@area, try names.folder_of(name))
}

// Makes the holder that this item needs, if any. Like the waiting area, it only appears once it has
// its permissions.
pub fn Share.make_holder_for(self, item: Str) {
  claim before io.Folder.rename_new(source, moved, _, _, into) {
    source == @private and moved == "new holder" and into == @area
  }

  claim never uses files except [
    files.read,
    io.Folder.make_folders,
    access.copy_to,
    io.Folder.sync,
    io.Folder.rename_new,
  ]

  name = names.folder_of(item) else return
  if @area.exists(name) { return }
  folder = @top.subfolder(name)
  holder = own_folder(@private, "new holder")
  _ = @fit_holder(holder, folder, is_mixed: false)
  holder.sync()
  @private.rename_new("new holder", name, into: @area)
}

// Both ends of a thing's move. They stay open throughout, so that nobody can put a folder of their
// own in either's place.
type Route { split_folder: io.Folder, holder: io.Folder }

// Returns none for an item at the top. Fails if the holder can't be made private enough.
fn Share.open_route(self, item: Str, ledger: Ledger, holders: Map<Text, Holder>) -> Route? {
  name = try names.folder_of(item)
  (split_folder, holder) = (@open_split(name, ledger.splits[name]), @area.subfolder(name))
  if not @fit_holder(holder, split_folder, holders[name].is_mixed()) {
    fail error.other("{holder.name} has things from a more private folder")
  }

  Route { split_folder, holder }
}

// Gives a holder its split folder's owner and permissions, so that nothing private comes into view,
// but whoever can both see the things and change the shared folder may drag them out. If it has
// another folder's things, and that could show them to more people, this returns false instead.
fn Share.fit_holder(self, holder: io.Folder, folder: io.Folder, is_mixed: Bool) -> Bool {
  claim if succeeds and result { access.copy_to(holder, folder, _) returned _ }

  wanted = access.of(folder)
  if is_mixed and not wanted.shows_only_what(access.of(holder)) { return false }
  writers = (wanted.mode >> 1) & file_details.metadata_of(@top).mode & 0o222
  access.copy_to(holder, folder, wanted.mode | writers | 0o700)
  true
}

// Brings a holder's permissions up to date. A mixed one gets those of its most private folder.
pub fn Share.refit_holder(self, holder: Holder, ledger: Ledger) {
  for number in holder.sources {
    folder = ledger.split_folder(number) else continue
    _ = @fit_holder(
      @area.subfolder(holder.name),
      @open_split(folder, ledger.splits[folder]),
      holder.is_mixed(),
    ) catch io.Error { reason: :missing | :changed, .. } {
      continue  // One of them has just been moved, which the next tidy will follow.
    }
  }
}

// Removes a holder if it has nothing but litter, and returns whether it did.
pub fn Share.remove_holder(self, name: Str) -> Bool {
  claim before io.Folder.remove(folder, removed, _) {
    io.Folder.subfolder(@area, name) returned folder and names.is_litter(removed)
  }

  claim before io.Folder.remove_folder_if_empty(folder, _, _) { folder == @area }
  claim never uses files except [
    files.read,
    io.Folder.remove,
    io.Folder.sync,
    io.Folder.remove_folder_if_empty,
  ]

  holder = @area.subfolder(name) catch io.Error { reason: :missing, .. } { return false }
  entries = holder.list()
  if not entries.all(entry => entry.stat.kind is :file and names.is_litter(entry.name)) {
    return false
  }

  for entry in entries { holder.remove(entry.name, durable: false) }

  // A power cut mustn't return what has been moved out to a holder that has gone.
  holder.sync()
  @area.remove_folder_if_empty(name)
}

// Opens a thing's holder, and makes the folder in which it has its last check. That gets the
// holder's permissions, which say who may see it afterwards, whatever has become of the holder.
// Returns none for an item at the top.
fn Share.open_holder_for_check(self, item: Str) -> io.Folder? {
  name = try names.folder_of(item)
  place = "{names.checked_things}/{name}"
  if not @checking.exists(place) { @checking.make_folders(place, mode: 0o700) }
  holder = @area.subfolder(name)
  access.copy_to(@checking.subfolder(place), holder, access.of(holder).mode | 0o700)
  holder
}

// A thing that can't go back to its holder goes to the top of the waiting area, and so is rescued.
// A private one takes its folder along.
fn Share.return_checked_things(self) {
  for holder in @checking.list_names(names.checked_things) {
    place = "{names.checked_things}/{holder}"
    is_back = @return_things(place, @area.subfolder(holder)) catch io.Error {
      reason: :missing | :not_folder | :link | :denied,
      ..,
    } {
      false
    }

    if not (is_back or @checking.list_names(place).is_empty() or @return_things(place, @area)) {
      _ = move_to_free_name(@checking, place, @area, names.alternative(holder, 1))
      continue
    }

    @checking.sync(place)  // This is for the reason that `discarded` gives.
    _ = @checking.remove_folder_if_empty(place)
  }

  _ = @checking.remove_folder_if_empty(names.checked_things)
}

// Returns false, and moves nothing, if that folder may show them to more people.
fn Share.return_things(self, place: Str, to: io.Folder) -> Bool {
  if not access.of(to).shows_only_what(access.of(@checking.subfolder(place))) { return false }
  for thing in @checking.list_names(place) {
    _ = move_to_free_name(@checking, "{place}/{thing}", to, thing)
  }

  true
}
