// Traces rescues by name. A copy, or a file that's saved as a new one, has nothing else to go by,
// but items of one name in different folders are usually unrelated.
part of ledger

// The item at home called `name` is taken to be, or to hold, the waiting one called `origin`.
pub data Namesake { name: Text, origin: Text }

// What's remembered of a deleted item until a tidy has looked for a copy of it.
pub data Deleted { life: Life, split: Size? }

// Call this between `observe_area` and `observe_home`.
pub fn Ledger.namesakes(self, look: Look, area: Look) -> List<Namesake> {
  var namesakes = List<Namesake>(), elsewhere = List<Text>()
  for origin, record in @waiting {
    if @former_name(origin, record.split) is some(name) and @has_arrival_at(name, record, look) {
      namesakes.push(Namesake { name, origin })
    } else if record.stage is :claimed {
      elsewhere.push(origin)
    }
  }

  if elsewhere.is_empty() { return namesakes }
  (at_home, in_area) = (look.traces(), area.traces())
  blocked = look.blocked_identities().union(area.blocked_identities())
  untraced = elsewhere.filter(origin => {
    record = @waiting[origin]
    not (record.shows_in(at_home) or record.shows_in(in_area) or blocked.has(record.item.identity))
  })

  namesakes + @namesakes_anywhere(untraced, look)
}

// The name that a waiting item would have if it were back where it came from, if that's still
// there.
fn Ledger.former_name(self, origin: Str, split: Size?) -> Text? {
  number = split else return origin
  names.inside(try @split_folder(number), names.base_of(origin))
}

// A copy leaves its original waiting, and that's one rescue, however often the copy is edited.
fn Ledger.has_arrival_at(self, name: Str, record: Waiting, look: Look) -> Bool {
  seen = look.found.get(name) else return false
  change = @change_in(name, seen)
  change is :new or (change is :changed and record.stage is :claimed)
}

// Finds the new items, and the files in changed ones, that have the names of these waiting items.
fn Ledger.namesakes_anywhere(self, origins: [Text], look: Look) -> List<Namesake> {
  by_base = origins.group_by(origin => copy names.base_of(origin))
  known = Set.of(@home.map((_, item) => item.identity))
  var namesakes = List<Namesake>()
  for name, seen in look.found {
    change = @change_in(name, seen)
    if change is :unchanged { continue }
    var bases = seen.file_names.keys()
    if change is :new and not known.has(seen.identity) { bases.push(names.base_of(name)) }
    for base in bases {
      matches = by_base.get(base) else continue
      for origin in matches { namesakes.push(Namesake { name, origin }) }
    }
  }

  namesakes
}

// The lives that items at home are rewarded for by their names, including deleted originals'.
fn Ledger.lives_by_namesake(self, look: Look, area: Look) -> Map<Text, List<Life>> {
  var lives = Map<Text, List<Life>>()
  for each in @namesakes(look, area) {
    lives.get_or_insert(each.name, []).push(@waiting[each.origin].item.life)
  }

  for origin, original in @deleted {
    name = @former_name(origin, original.split) else continue
    if not @home.has(name) { lives.get_or_insert(name, []).push(original.life) }
  }

  lives
}

// The deleted items that may have a copy where this look couldn't see.
fn Ledger.deleted_with_unseen_copies(self, look: Look) -> Map<Text, Deleted> {
  @deleted.filter((origin, original) => {
    @former_name(origin, original.split) is some(name) and look.blocks(name)
  })
}
