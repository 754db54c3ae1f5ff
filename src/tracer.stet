// Works out which waiting items something in the shared folder came from. People rename what they
// drag back, drop it into another folder, copy it, or take just one file.
import ./ledger { Item, Waiting }
import ./life { Life }
import ./survey { Survey }

// The Maps lead to names in `waiting`.
pub type Tracer {
  waiting: read Map<Text, Waiting>,
  by_identity: Map<u64, Str>,
  claimed_by_mark: Map<u64, Str>,
}

pub fn Tracer.new(waiting: Map<Text, Waiting>) -> Tracer {
  var by_identity = Map<u64, Str>(), claimed_by_mark = Map<u64, Str>()
  for name, record in waiting {
    by_identity[record.item.identity] = name
    if record.stage is :claimed {
      for mark in record.marks { claimed_by_mark[mark] = name }
    }
  }

  Tracer { waiting, by_identity, claimed_by_mark }
}

// Given an item that is new or has just changed, returns the lives of those that it's a rescue of.
pub fn Tracer.origins(self, name: Str, seen: Survey, is_new: Bool) -> List<Life> {
  var candidates = Set<Str>()
  if @waiting.has(name) { candidates.add(name) }
  if @by_identity.get(seen.identity) is some(origin) { candidates.add(origin) }
  for mark in seen.marks {
    if @claimed_by_mark.get(mark) is some(origin) { candidates.add(origin) }
  }

  // A copy leaves its original waiting, and that's one rescue, however often the copy is edited.
  candidates.filter_map(origin => {
    record = @waiting[origin]
    if is_new or record.stage is :claimed { record.item.life } else { none }
  })
}

// Hard links give two items the same identity, which then has all that either had.
pub fn lives_by_identity(items: [Item]) -> Map<u64, Life> {
  claim every item in items {
    result.get(item.identity) is some(life) and life.keeps(item.life)
  }

  var lives = Map<u64, Life>()
  for at, item in items {
    invariant every done in items[..at] {
      lives.get(done.identity) is some(life) and life.keeps(done.life)
    }

    if edit lives.get(item.identity) is some(life) {
      life.inherit(item.life)
    } else {
      lives[item.identity] = item.life
    }
  }

  lives
}
