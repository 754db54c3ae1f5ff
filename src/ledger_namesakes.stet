// Traces rescues by name, which is all that a copy, or a file that's saved as a new one, has to go
// by. Whatever the disk itself can vouch for is traced in tracer.stet.
part of ledger

// What's remembered of a deleted item until a tidy has looked for a copy of it.
pub data Deleted { life: Life, split: Size? }

// The items that a name at home could lead to. Each *origin* is a waiting item's name.
type NameIndex {
  arrivals: Map<Text, List<Text>>,  // origins, by the name that has turned up where each came from
  untraced: Map<Text, List<Text>>,  // origins of which there's no other sign, by their base names
  deleted: Map<Text, List<Life>>,   // by the name that a copy would have
  known: Set<u64>,                  // the identities of the items that were at home already
}

// Returns the waiting items that an item at home is taken to be, or to hold, for its names alone. A
// name counts for less away from where its item came from, since namesakes are usually unrelated.
fn Ledger.namesakes(self, name: Str, seen: Survey, index: NameIndex) -> List<Text> {
  claim if @has_indexed(index.arrivals, name, seen) {
    every origin, _ in @waiting {
      if @is_named_for(origin, name, seen) { result.has(origin) }
    }
  }

  change = @change_in(name, seen)
  if change is :unchanged { return [] }

  // A file counts for a claimed item from the top, even if that has been found elsewhere too. It
  // never does for a thing, whose name is a path.
  var origins = seen.file_names.filter(file => @is_claimed(file)).keys()

  // The item's own name counts for whatever came from that place.
  if index.arrivals.get(name) is some(arrived) { origins.extend(arrived) }
  if index.untraced.is_empty() { return origins }

  // For an untraced item, any file counts, and so does the name of anything that's really new.
  var bases = seen.file_names.keys()
  if change is :new and not index.known.has(seen.identity) { bases.push(names.base_of(name)) }
  origins + bases.flat_map(base => index.untraced.get(base) else [])
}

// The lives that an item at home is rewarded for: its namesakes', and a deleted original's.
fn Ledger.lives_by_name(self, name: Str, namesakes: [Text], index: NameIndex) -> List<Life> {
  claim every origin in namesakes {
    if @waiting.get(origin) is some(was) {
      any life in result { life.keeps(was.item.life) }
    }
  }

  namesakes.map(origin => @waiting[origin].item.life) + (index.deleted.get(name) else [])
}

fn Ledger.is_claimed(self, name: Str) -> Bool { @waiting.get(name)?.stage is some(:claimed) }

fn Ledger.index_names(self, look: Look, area: Look) -> NameIndex {
  claim every name, seen in look.found { @has_indexed(result.arrivals, name, seen) }

  arrivals = @arrivals(look)
  untraced = @untraced(Set.of(arrivals.values().join([])), look, area)
  NameIndex {
    arrivals,
    untraced: untraced.group_by(origin => copy names.base_of(origin)),
    deleted: @deleted_by_former_name(),
    known: Set.of(@home.map((_, item) => item.identity)),
  }
}

// If this item is new or changed, and has the name of a claimed one from the top, that's listed.
spec fn Ledger.has_indexed(self, arrivals: Map<Text, List<Text>>, name: Str, seen: Survey) -> Bool {
  if @waiting.get(name) is some(was)
      and was.stage is :claimed
      and was.split is none
      and @home.get(name)?.stamp != seen.stamp {
    arrivals.get(name) is some(origins) and origins.has(name)
  }
}

// Finds what has arrived where a waiting item came from, under that item's name.
fn Ledger.arrivals(self, look: Look) -> Map<Text, List<Text>> {
  claim every name, seen in look.found { @has_indexed(result, name, seen) }

  var arrivals = Map<Text, List<Text>>()
  for origin, record in @waiting {
    invariant every name, seen in look.found {
      _rest.has(name) or @has_indexed(arrivals, name, seen)
    }

    name = @former_name(origin, record.split) else continue
    if @has_arrival_at(name, record, look) { arrivals.get_or_insert(name, []).push(origin) }
  }

  arrivals
}

// The name that a waiting item would have if it were back where it came from, if that's still
// there.
fn Ledger.former_name(self, origin: Str, split: Size?) -> Text? {
  number = split else return origin
  names.inside(try @split_folder(number), names.base_of(origin))
}

// A copy leaves its original waiting, and that's one rescue, however often the copy is edited.
fn Ledger.has_arrival_at(self, name: Str, record: Waiting, look: Look) -> Bool {
  seen = look.found.get(name) else return false
  change = @change_in(name, seen)
  change is :new or (change is :changed and record.stage is :claimed)
}

// The claimed items that aren't back in place, and of which neither look found any other sign.
fn Ledger.untraced(self, are_back: Set<Text>, look: Look, area: Look) -> List<Text> {
  elsewhere = @waiting.keys().filter(origin => @is_claimed(origin) and not are_back.has(origin))
  if elsewhere.is_empty() { return [] }

  (at_home, in_area) = (look.traces(), area.traces())
  blocked = look.blocked_identities().union(area.blocked_identities())
  elsewhere.filter(origin => {
    record = @waiting[origin]
    not (record.shows_in(at_home) or record.shows_in(in_area) or blocked.has(record.item.identity))
  })
}

fn Ledger.deleted_by_former_name(self) -> Map<Text, List<Life>> {
  var lives = Map<Text, List<Life>>()
  for origin, original in @deleted {
    name = @former_name(origin, original.split) else continue
    if not @home.has(name) { lives.get_or_insert(name, []).push(original.life) }
  }

  lives
}

// The deleted items that may have a copy where this look couldn't see.
fn Ledger.deleted_with_unseen_copies(self, look: Look) -> Map<Text, Deleted> {
  @deleted.filter((origin, original) => {
    @former_name(origin, original.split) is some(name) and look.blocks(name)
  })
}
