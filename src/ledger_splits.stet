// The folders whose things are judged one by one. Each thing has a record like any other item's.
part of ledger

pub data Split {
  number: Size,  // This stays the same through a rename, and is never used again.
  identity: u64,
  inode: Int,
  life: Life,  // its own, from before the split
}

// Gives each thing in a folder a record of its own. `life` is the folder's, brought up to date.
pub fn Ledger.split(
  edit self,
  folder: Str,
  whole: Survey,
  life: Life,
  things: Map<Text, Survey>,
  now: Moment,
) {
  var own = life
  own.inherit_all(@take_over(folder, Set.of([whole.identity])))
  @last_number += 1
  @splits[folder] = Split {
    number: @last_number,
    identity: whole.identity,
    inode: whole.inode,
    life: own,
  }

  for name, seen in things { @home[name] = thing_at_split(seen, own, now) }
}

fn thing_at_split(seen: Survey, folder: Life, now: Moment) -> Item {
  var life = Life.new(date_by_files(seen, now))
  life.record_months(seen.months_up_to(now))
  life.split_from(folder)
  Item { identity: seen.identity, inode: seen.inode, stamp: seen.stamp, life }
}

// Clears the records of a folder and its things, and returns the lives of those that have these
// identities. The others are of items that have gone elsewhere since the last tidy, so they're set
// aside for the next one to follow.
fn Ledger.take_over(edit self, folder: Str, identities: Set<u64>) -> List<Life> {
  var lives = List<Life>()
  for name, item in replace(edit @home, Map()) {
    if names.top_of(name) != folder {
      add_record(edit @home, name, item)
    } else if identities.has(item.identity) {
      lives.push(item.life)
    } else {
      add_record(edit @home, names.aside(item.identity), item)
    }
  }

  lives
}

fn add_record(edit home: Map<Text, Item>, name: Str, item: Item) {
  if edit home.get(name) is some(other) { other.life.inherit(item.life) } else { home[name] = item }
}

// The names under which a folder in the waiting area may be a holder.
pub fn Ledger.holder_names(self) -> List<Text> {
  Set.of(@holders.keys() + @splits.keys()).keys().filter(name => not @waiting.has(name))
}

pub fn Ledger.keep_holders(edit self, remaining: Set<Text>) {
  claim identical(self, Ledger { ..old self, holders: @holders })

  @holders.retain((name, _) => remaining.has(name))
}

// Whether this is the identity of a split folder, or of an item that's where it was last recorded.
pub fn Ledger.knows(self, identity: u64?) -> Bool {
  @splits.any((_, split) => split.identity == identity)
    or @home.any((_, item) => item.identity == identity)
    or @waiting.any(
      (_, record) => record.item.identity == identity and record.stage is not :claimed
    )
}

// Returns the split folder that something in the waiting area goes back into, or none for the top.
pub fn Ledger.folder_for(self, name: Str) -> Text? {
  holder = try names.folder_of(name)
  number = @waiting.get(name)?.split else @holders.get(holder) else try @splits.get(holder)?.number
  for folder, split in @splits {
    if split.number == number { return folder }
  }

  none
}
