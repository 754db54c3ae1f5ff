// Works out which waiting items something in the shared folder came from, by its identity and its
// marks. People rename what they drag back, drop it into another folder, or take just one file.
// What has only a name to go by is traced in ledger_namesakes.stet.
import ./ledger { Item, Waiting }
import ./life { Life }
import ./survey { Survey }

pub type Tracer {
  pub readonly waiting: read Map<Text, Waiting>,
  by_identity: Map<u64, Life>,
  claimed_by_identity: Map<u64, Life>,
  claimed_by_mark: Map<u64, Str>,  // This leads to names in `waiting`.
}
  claim every _, record in @waiting {
    if record.stage is :claimed {
      @claimed_by_identity.get(record.item.identity) is some(life) and life.keeps(record.item.life)
    }
  }

  claim every identity, _ in @claimed_by_identity {
    any _, record in @waiting {
      record.stage is :claimed and record.item.identity == identity
    }
  }

  claim indexes_marks(@claimed_by_mark, @waiting)

spec fn is_claimed_with(waiting: Map<Text, Waiting>, name: Str, mark: u64) -> Bool {
  waiting.get(name) is some(record) and record.stage is :claimed and record.marks.has(mark)
}

spec fn indexes_marks(names: Map<u64, Str>, waiting: Map<Text, Waiting>) -> Bool {
  (every mark, name in names { is_claimed_with(waiting, name, mark) })
    and every _, record in waiting {
      if record.stage is :claimed {
        every mark in record.marks { names.has(mark) }
      }
    }
}

fn index_marks(waiting: Map<Text, Waiting>) -> Map<u64, Str> {
  claim indexes_marks(result, waiting)

  var names = Map<u64, Str>()
  for name, record in waiting {
    invariant every done, was in waiting {
      if not _rest.has(done) and was.stage is :claimed {
        every mark in was.marks { names.has(mark) }
      }
    }

    if record.stage is not :claimed { continue }
    spec before = names
    for at, mark in record.marks {
      invariant every each, owner in names { is_claimed_with(waiting, owner, each) }
      invariant every each, _ in before { names.has(each) }
      invariant every each in record.marks[..at] { names.has(each) }

      names[mark] = name
    }
  }

  names
}

pub fn Tracer.new(waiting: Map<Text, Waiting>) -> Tracer {
  claim identical(result.waiting, waiting)

  claimed =
    waiting.filter_map((_, record) => if record.stage is :claimed { record.item } else { none })
  Tracer {
    waiting,
    by_identity: lives_by_identity(waiting.map((_, record) => record.item)),
    claimed_by_identity: lives_by_identity(claimed),
    claimed_by_mark: index_marks(waiting),
  }
}

// How an item in the shared folder compares with its record.
pub type Change = new | changed | unchanged

// Returns the lives of the items that this one is a rescue of. Even an unchanged one may be, since
// it may have been dragged back during the last tidy, after that had looked at the waiting area.
pub fn Tracer.origins(self, seen: Survey, change: Change) -> List<Life> {
  claim every _, record in @waiting {
    if record.stage is :claimed and record.item.identity == seen.identity {
      any life in result { life.keeps(record.item.life) }
    }
  }

  claim if change is :unchanged and not result.is_empty() {
    any _, record in @waiting { record.is_traced_to(seen) }
  }

  claim if any _, record in @waiting { record.is_traced_to(seen) } {
    any _, record in @waiting {
      record.is_traced_to(seen) and any life in result { life.keeps(record.item.life) }
    }
  }

  var lives = @lives_by_marks(seen)
  if @claimed_by_identity.get(seen.identity) is some(life) { lives.push(life) }
  if change is :new and @by_identity.get(seen.identity) is some(life) { lives.push(life) }
  lives
}

fn Tracer.lives_by_marks(self, seen: Survey) -> List<Life> {
  claim result.is_empty() or any _, record in @waiting { record.is_traced_to(seen) }
  claim if any mark in seen.marks { @claimed_by_mark.has(mark) } {
    any _, record in @waiting {
      record.is_traced_to(seen) and any life in result { life.keeps(record.item.life) }
    }
  }

  var names = Set<Str>()
  for at, mark in seen.marks {
    invariant every origin in names {
      @waiting.get(origin) is some(record) and record.is_traced_to(seen)
    }

    invariant every done in seen.marks[..at] {
      if @claimed_by_mark.get(done) is some(origin) { names.has(origin) }
    }

    if @claimed_by_mark.get(mark) is some(origin) { names.add(origin) }
  }

  names.map(origin => @waiting[origin].item.life)
}

// Hard links give two items the same identity, which then has all that either had.
pub fn lives_by_identity(items: [Item]) -> Map<u64, Life> {
  claim every item in items {
    result.get(item.identity) is some(life) and life.keeps(item.life)
  }

  claim every identity, _ in result {
    any item in items { item.identity == identity }
  }

  var lives = Map<u64, Life>()
  for at, item in items {
    invariant every done in items[..at] {
      lives.get(done.identity) is some(life) and life.keeps(done.life)
    }

    if edit lives.get(item.identity) is some(life) {
      life.inherit(item.life)
    } else {
      lives[item.identity] = item.life
    }
  }

  lives
}
