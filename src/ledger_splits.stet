// The folders whose things are judged one by one. Each thing has a record like any other item's.
part of ledger

pub data Split {
  number: Size,  // This stays the same through a rename, and is never used again.
  identity: u64,
  inode: Int,
  life: Life,  // its own, from before the split
}

// Gives each thing in a folder a record of its own. `life` is the folder's, brought up to date.
pub fn Ledger.split(
  edit self,
  folder: Str,
  whole: Survey,
  life: Life,
  things: Map<Text, Survey>,
  now: Moment,
) {
  claim identical(@waiting, old @waiting) and @regroups_lives(old @home, folder)
  claim @splits.get(folder) is some(split) and split.life.keeps(life)
  claim every name, _ in things {
    @home.get(name) is some(item) and item.life.has_earnings_of(life)
  }

  var own = life
  own.inherit_all(take_over(edit @home, folder, Set.of([whole.identity])))
  @last_number += 1
  @splits[folder] = Split {
    number: @last_number,
    identity: whole.identity,
    inode: whole.inode,
    life: own,
  }

  for name, seen in things { add_record(edit @home, name, thing_at_split(seen, own, now)) }
}

fn thing_at_split(seen: Survey, folder: Life, now: Moment) -> Item {
  claim result.life.has_earnings_of(folder)
  claim if folder.earned_days == 0 and Moment.epoch() <= seen.newest <= now {
    result.life.earned_days == 0 and result.life.last_used == seen.newest
  }

  claim every month in seen.months {
    if month <= seasons.month_of(now) and folder.known_seasons.has(month) {
      result.life.known_seasons.has(month)
        and seasons.month_of(result.life.spared_until) > month + 13
    }
  }

  var life = Life.new(date_by_files(seen, now))
  life.record_months(seen.months_up_to(now))
  life.split_from(folder)
  Item { identity: seen.identity, inode: seen.inode, stamp: seen.stamp, life }
}

// Gives a split folder one record again. `current` is these records, brought up to date by `look`.
pub fn Ledger.join(edit self, folder: Str, whole: Survey, current: Ledger, look: Look) {
  claim identical(@waiting, old @waiting) and @regroups_lives(old @home, folder)
  claim has_life(@home, folder, (old @splits)[folder].life)
  claim every name, _ in look.found {
    if names.folder_of(name) == folder { has_life(@home, folder, current.home[name].life) }
  }

  // No thing goes idle sooner than it would have, even if the periods change.
  claim every name, _ in look.found {
    names.folder_of(name) != folder or every policy: Policy {
      @home[folder].life.idle_from(policy) >= current.home[name].life.idle_from(policy)
    }
  }

  inside = look.found.keys().filter(name => names.folder_of(name) == folder)
  things = inside.map(name => current.home[name])
  var life = (@splits.swap_remove(folder) else panic("only a split folder is joined")).life
  recorded = take_over(edit @home, folder, Set.of(things.map(thing => thing.identity)))
  life.inherit_all(things.map(thing => thing.life))
  life.inherit_all(recorded)
  item = Item { identity: whole.identity, inode: whole.inode, stamp: whole.stamp, life }
  add_record(edit @home, folder, item)
}

// A life that keeps each thing's current one has all that the loaded records had for it.
pub proof fn joining_keeps_lives(
  loaded: Ledger,
  current: Ledger,
  look: Look,
  folder: Str,
  life: Life,
) {
  require every name, seen in look.found {
    current.home.get(name) is some(item) and loaded.passes_lives_to(item.life, name, seen)
  }

  require every name, _ in look.found {
    if names.folder_of(name) == folder and current.home.get(name) is some(item) {
      life.keeps(item.life)
    }
  }

  claim every name, seen in look.found {
    if names.folder_of(name) == folder { loaded.passes_lives_to(life, name, seen) }
  }
}

// Clears the records of a folder and its things, and returns the lives of those that have these
// identities. The others are of items that have gone elsewhere since the last tidy, so they're set
// aside for the next one to follow.
fn take_over(edit home: Map<Text, Item>, folder: Str, identities: Set<u64>) -> List<Life> {
  claim every name, was in old home { is_kept_or_taken(name, was, folder, home, result) }

  var lives = List<Life>(), kept = Map<Text, Item>()
  for name, item in home {
    invariant every done, was in home {
      _rest.has(done) or is_kept_or_taken(done, was, folder, kept, lives)
    }

    if names.top_of(name) != folder {
      add_record(edit kept, name, item)
    } else if identities.has(item.identity) {
      lives.push(item.life)
    } else {
      add_record(edit kept, names.aside(item.identity), item)
    }
  }

  home = kept
  lives
}

spec fn is_kept_or_taken(
  name: Str,
  was: Item,
  folder: Str,
  home: Map<Text, Item>,
  taken: [Life],
) -> Bool {
  if names.top_of(name) != folder { return has_life(home, name, was.life) }
  has_life(home, names.aside(was.identity), was.life) or any life in taken { life.keeps(was.life) }
}

spec fn has_life(home: Map<Text, Item>, name: Str, life: Life) -> Bool {
  home.get(name) is some(item) and item.life.keeps(life)
}

// Each life outside the folder is where it was. Each in it is now the folder's, or is set aside.
pub spec fn Ledger.regroups_lives(self, earlier: Map<Text, Item>, folder: Str) -> Bool {
  every name, was in earlier {
    if names.top_of(name) != folder {
      has_life(@home, name, was.life)
    } else {
      has_life(@home, folder, was.life)
        or (@splits.get(folder) is some(split) and split.life.keeps(was.life))
        or has_life(@home, names.aside(was.identity), was.life)
    }
  }
}

fn add_record(edit home: Map<Text, Item>, name: Str, item: Item) {
  claim has_life(home, name, item.life)
  claim every other, was in old home { has_life(home, other, was.life) }

  if edit home.get(name) is some(other) { other.life.inherit(item.life) } else { home[name] = item }
}

// Gives split folders new names, and their things with them. One that's missing is set aside under
// a hidden name, until it turns up or a tidy ends the split.
pub fn Ledger.rename_splits(edit self, new_names: Map<Text, Text>) {
  claim identical(@waiting, old @waiting)
  claim every name, was in old @home { has_life(@home, names.renamed(name, new_names), was.life) }

  var home = Map<Text, Item>()
  for name, item in @home {
    invariant every done, was in @home {
      _rest.has(done) or has_life(home, names.renamed(done, new_names), was.life)
    }

    add_record(edit home, names.renamed(name, new_names), item)
  }

  @home = home
  @splits = Map.of_pairs(@splits.map((name, split) => (names.renamed(name, new_names), copy split)))
  for _, edit stray in @strays { stray.name = names.renamed(stray.name, new_names) }
}

// Whether a folder with these things has one with a name that the split folder had, or both are
// empty.
pub fn Ledger.could_be_copy_of(self, folder: Str, things: [Text]) -> Bool {
  if things.is_empty() {
    return not @home.any((name, _) => names.folder_of(name) == folder)
  }

  things.any(thing => @home.has(names.inside(folder, thing)))
}

pub fn Ledger.move_split_to_copy(edit self, folder: Str, identity: u64, inode: Int) {
  @splits[folder].identity = identity
  @splits[folder].inode = inode
}

// Returns the present name of the split folder with this number, unless it's gone or missing.
pub fn Ledger.split_folder(self, number: Size) -> Text? {
  for folder, split in @splits {
    if split.number == number and names.is_item(folder) { return folder }
  }

  none
}

fn Ledger.split_identities(self) -> List<u64> { @splits.map((_, split) => split.identity) }

// The split folders that haven't been filed or removed.
fn Ledger.splits_still_about(self, look: Look, area: Look) -> Set<Text> {
  unentered = look.blocked_identities().union(area.identities())
  Set.of(@splits.keys().filter(name => {
    look.entered.has(name) or look.blocked.has(name) or unentered.has(@splits[name].identity)
  }))
}

// Ends the splits of folders that have been filed or removed. Each passes on its own life, and
// those of its things that are still astray.
fn Ledger.end_splits(edit self, look: Look, area: Look) {
  claim identical(@waiting, old @waiting) and @policy == old @policy
  claim every name, was in old @home {
    @home.get(name) is some(item) and item.stamp == was.stamp and item.life.keeps(was.life)
  }

  claim @changes_only_where_filed(old self, look)

  still_about = @splits_still_about(look, area)
  for name in @splits.keys().filter(name => not still_about.has(name)) {
    invariant @changes_only_where_filed(old self, look)
    invariant every other, split in @splits { (old @splits).get(other)?.identity == split.identity }

    Split { identity, inode, life, .. } = @splits.swap_remove(name) else panic("it's a key")

    // An identity alone won't do, since some disks give a replaced file's to the next that's made.
    moved_out = Set.of(look.found.map((_, seen) => (seen.identity, seen.stamp)))
    lives = @strays.values()
      .filter(stray => names.top_of(stray.name) == name)
      .filter(stray => not moved_out.has((stray.item.identity, stray.item.stamp)))
      .map(stray => stray.item.life)
    if look.item_with(identity) is some(place) {
      @home[place].life.inherit_all(lives + [life])
    } else {
      // It may be in something that couldn't be looked through. It has no stamp, since a split
      // folder is only surveyed thing by thing.
      var item = Item { identity, inode, stamp: unknown_stamp, life }
      item.life.inherit_all(lives)
      @strays[identity] = Stray { name, item }
    }
  }
}

// Only an item that a split folder has become, or been filed in, is any different.
spec fn Ledger.changes_only_where_filed(self, earlier: Ledger, look: Look) -> Bool {
  every name, was in earlier.home {
    identical(@home.get(name), some(was))
      or (look.found.get(name) is some(seen) and any _, split in earlier.splits {
        seen.identity == split.identity or seen.filed.has(split.identity)
      })
  }
}
