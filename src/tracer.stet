// Works out which waiting items something in the shared folder came from. People rename what they
// drag back, drop it into another folder, copy it, or take just one file.
import ./ledger { Item, Waiting }
import ./life { Life }
import ./survey { Survey }

pub type Tracer {
  waiting: read Map<Text, Waiting>,
  by_identity: Map<u64, Life>,
  claimed_by_identity: Map<u64, Life>,
  claimed_by_mark: Map<u64, Str>,  // This leads to names in `waiting`.
}

pub fn Tracer.new(waiting: Map<Text, Waiting>) -> Tracer {
  claimed =
    waiting.filter_map((_, record) => if record.stage is :claimed { record.item } else { none })
  var claimed_by_mark = Map<u64, Str>()
  for name, record in waiting {
    if record.stage is :claimed {
      for mark in record.marks { claimed_by_mark[mark] = name }
    }
  }

  Tracer {
    waiting,
    by_identity: lives_by_identity(waiting.map((_, record) => record.item)),
    claimed_by_identity: lives_by_identity(claimed),
    claimed_by_mark,
  }
}

// How an item in the shared folder compares with its record.
pub type Change = new | changed | unchanged

// Returns the lives of the items that this one is a rescue of. Even an unchanged one may be, since
// it may have been dragged back during the last tidy, after that had looked at the waiting area.
pub fn Tracer.origins(self, name: Str, seen: Survey, change: Change) -> List<Life> {
  var names = Set<Str>()
  for mark in seen.marks {
    if @claimed_by_mark.get(mark) is some(origin) { names.add(origin) }
  }

  var lives = names.map(origin => @waiting[origin].item.life)
  if @claimed_by_identity.get(seen.identity) is some(life) { lives.push(life) }
  if change is :new and @by_identity.get(seen.identity) is some(life) { lives.push(life) }

  // A copy leaves its original waiting, and that's one rescue, however often the copy is edited.
  if @waiting.get(name) is some(record)
      and (change is :new or (change is :changed and record.stage is :claimed)) {
    lives.push(record.item.life)
  }

  lives
}

// Hard links give two items the same identity, which then has all that either had.
pub fn lives_by_identity(items: [Item]) -> Map<u64, Life> {
  claim every item in items {
    result.get(item.identity) is some(life) and life.keeps(item.life)
  }

  var lives = Map<u64, Life>()
  for at, item in items {
    invariant every done in items[..at] {
      lives.get(done.identity) is some(life) and life.keeps(done.life)
    }

    if edit lives.get(item.identity) is some(life) {
      life.inherit(item.life)
    } else {
      lives[item.identity] = item.life
    }
  }

  lives
}
