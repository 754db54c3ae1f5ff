// The folders whose things are judged one by one. Each thing has a record like any other item's.
part of ledger

pub data Split {
  number: Size,  // This stays the same through a rename, and is never used again.
  identity: u64,
  inode: Int,
  life: Life,  // its own, from before the split
}

// Gives each thing in a folder a record of its own. `life` is the folder's, brought up to date.
pub fn Ledger.split(
  edit self,
  folder: Str,
  whole: Survey,
  life: Life,
  things: Map<Text, Survey>,
  now: Moment,
) {
  var own = life
  own.inherit_all(@take_over(folder, Set.of([whole.identity])))
  @last_number += 1
  @splits[folder] = Split {
    number: @last_number,
    identity: whole.identity,
    inode: whole.inode,
    life: own,
  }

  for name, seen in things { @home[name] = thing_at_split(seen, own, now) }
}

fn thing_at_split(seen: Survey, folder: Life, now: Moment) -> Item {
  var life = Life.new(date_by_files(seen, now))
  life.record_months(seen.months_up_to(now))
  life.split_from(folder)
  Item { identity: seen.identity, inode: seen.inode, stamp: seen.stamp, life }
}

// Gives a split folder one record again. `things` are what's in it, brought up to date.
pub fn Ledger.join(edit self, folder: Str, whole: Survey, things: [Item]) {
  var life = (@splits.swap_remove(folder) else panic("only a split folder is joined")).life
  recorded = @take_over(folder, Set.of(things.map(thing => thing.identity)))
  life.inherit_all(things.map(thing => thing.life))
  life.inherit_all(recorded)
  @home[folder] = Item { identity: whole.identity, inode: whole.inode, stamp: whole.stamp, life }
}

// Whether anything in the waiting area would go back into this split folder.
pub fn Ledger.has_things_waiting(self, folder: Str, area: Look) -> Bool {
  unseen = @waiting.keys().filter(name => area.hides(name))
  (area.found.keys() + area.blocked.keys() + unseen).any(name => @folder_for(name) == folder)
}

// Clears the records of a folder and its things, and returns the lives of those that have these
// identities. The others are of items that have gone elsewhere since the last tidy, so they're set
// aside for the next one to follow.
fn Ledger.take_over(edit self, folder: Str, identities: Set<u64>) -> List<Life> {
  var lives = List<Life>()
  for name, item in replace(edit @home, Map()) {
    if names.top_of(name) != folder {
      add_record(edit @home, name, item)
    } else if identities.has(item.identity) {
      lives.push(item.life)
    } else {
      add_record(edit @home, names.aside(item.identity), item)
    }
  }

  lives
}

fn add_record(edit home: Map<Text, Item>, name: Str, item: Item) {
  if edit home.get(name) is some(other) { other.life.inherit(item.life) } else { home[name] = item }
}

// Gives split folders new names, and their things with them. One that's missing is set aside under
// a hidden name, until it turns up or a tidy ends the split.
pub fn Ledger.rename_splits(edit self, new_names: Map<Text, Text>) {
  @splits = Map.of_pairs(@splits.map((name, split) => (names.renamed(name, new_names), copy split)))
  for name, item in replace(edit @home, Map()) {
    add_record(edit @home, names.renamed(name, new_names), item)
  }

  for _, edit stray in @strays { stray.name = names.renamed(stray.name, new_names) }
}

// Whether a folder with these things has one with a name that the split folder had, or both are
// empty.
pub fn Ledger.could_be_copy_of(self, folder: Str, things: [Text]) -> Bool {
  if things.is_empty() {
    return not @home.any((name, _) => names.folder_of(name) == folder)
  }

  things.any(thing => @home.has(names.inside(folder, thing)))
}

pub fn Ledger.move_split_to_copy(edit self, folder: Str, identity: u64, inode: Int) {
  @splits[folder].identity = identity
  @splits[folder].inode = inode
}

// The split folders that haven't been filed or removed.
fn Ledger.splits_still_about(self, look: Look, area: Look) -> Set<Text> {
  unentered = look.blocked_identities().union(area.identities())
  Set.of(@splits.keys().filter(name => {
    look.entered.has(name) or look.blocked.has(name) or unentered.has(@splits[name].identity)
  }))
}

// Ends the splits of folders that have been filed or removed. Call it after `follow_strays`, which
// passes on the lives of the things that can be traced by themselves.
pub fn Ledger.end_splits(edit self, look: Look, area: Look) {
  still_about = @splits_still_about(look, area)
  for name in @splits.keys().filter(name => not still_about.has(name)) {
    Split { identity, inode, life, .. } = @splits.swap_remove(name) else panic("it's a key")

    // An identity alone won't do, since some disks give a replaced file's to the next that's made.
    moved_out = Set.of(look.found.map((_, seen) => (seen.identity, seen.stamp)))
    lives = @strays.values()
      .filter(stray => names.top_of(stray.name) == name)
      .filter(stray => not moved_out.has((stray.item.identity, stray.item.stamp)))
      .map(stray => stray.item.life)
    if look.item_with(identity) is some(place) {
      @home[place].life.inherit_all(lives + [life])
    } else {
      // It may be in something that couldn't be looked through.
      var item = Item { identity, inode, stamp: 0, life }
      item.life.inherit_all(lives)
      @strays[identity] = Stray { name, item }
    }
  }
}

// The names under which a folder in the waiting area may be a holder.
pub fn Ledger.holder_names(self) -> List<Text> {
  Set.of(@holders.keys() + @splits.keys()).keys().filter(name => not @waiting.has(name))
}

pub fn Ledger.keep_holders(edit self, remaining: Set<Text>) {
  claim identical(self, Ledger { ..old self, holders: @holders })

  @holders.retain((name, _) => remaining.has(name))
}

// Whether this is the identity of a split folder, or of an item that's where it was last recorded.
pub fn Ledger.knows(self, identity: u64?) -> Bool {
  @splits.any((_, split) => split.identity == identity)
    or @home.any((_, item) => item.identity == identity)
    or @waiting.any(
      (_, record) => record.item.identity == identity and record.stage is not :claimed
    )
}

// Returns the split folder that something in the waiting area goes back into, or none for the top.
pub fn Ledger.folder_for(self, name: Str) -> Text? {
  holder = try names.folder_of(name)
  number = @waiting.get(name)?.split else @holders.get(holder) else try @splits.get(holder)?.number
  for folder, split in @splits {
    if split.number == number and names.is_item(folder) { return folder }
  }

  none
}
