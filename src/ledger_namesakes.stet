// Traces rescues by name, which is all that a copy, or a file that's saved as a new one, has to go
// by. Whatever the disk itself can vouch for is traced in tracer.stet.
part of ledger

// The item at home called `name` is taken to be, or to hold, the waiting one called `origin`.
pub data Namesake { name: Text, origin: Text }

// What's remembered of a deleted item until a tidy has looked for a copy of it.
pub data Deleted { life: Life, split: Size? }

// A name counts for less the further it is from where its item came from, since items of one name
// in different folders are usually unrelated. Only a new or changed item at home is a namesake.
fn Ledger.namesakes(self, look: Look, area: Look) -> List<Namesake> {
  claim every name, seen in look.found {
    every origin, _ in @waiting {
      if @is_named_for(origin, name, seen) { result.has(Namesake { name, origin }) }
    }
  }

  in_place = @namesakes_in_place(look)
  untraced = @untraced(in_place, look, area)
  @namesakes_among_files(look) + in_place + @namesakes_anywhere(untraced, look)
}

// Finds what has arrived where a waiting item came from, under that item's name.
fn Ledger.namesakes_in_place(self, look: Look) -> List<Namesake> {
  claim every origin, record in @waiting {
    if record.split is none and @has_arrival_at(origin, record, look) {
      result.has(Namesake { name: origin, origin })
    }
  }

  @waiting.filter_map((origin, record) => {
    name = try @former_name(origin, record.split)
    if @has_arrival_at(name, record, look) { Namesake { name, origin } } else { none }
  })
}

// The name that a waiting item would have if it were back where it came from, if that's still
// there.
fn Ledger.former_name(self, origin: Str, split: Size?) -> Text? {
  number = split else return origin
  names.inside(try @split_folder(number), names.base_of(origin))
}

// A copy leaves its original waiting, and that's one rescue, however often the copy is edited.
fn Ledger.has_arrival_at(self, name: Str, record: Waiting, look: Look) -> Bool {
  seen = look.found.get(name) else return false
  change = @change_in(name, seen)
  change is :new or (change is :changed and record.stage is :claimed)
}

// Finds the files that have the name of a claimed item from the top, even if that has been found
// elsewhere too. This never finds a thing, whose name is a path, so only an untraced one is sought.
fn Ledger.namesakes_among_files(self, look: Look) -> List<Namesake> {
  claim every name, seen in look.found {
    every origin in seen.file_names {
      if @is_claimed(origin) and @change_in(name, seen) is not :unchanged {
        result.has(Namesake { name, origin })
      }
    }
  }

  var namesakes = List<Namesake>()
  for name, seen in look.found {
    if @change_in(name, seen) is :unchanged { continue }
    origins = seen.file_names.filter(origin => @is_claimed(origin))
    namesakes.append(origins.map(origin => Namesake { name, origin }))
  }

  namesakes
}

fn Ledger.is_claimed(self, name: Str) -> Bool { @waiting.get(name)?.stage is some(:claimed) }

// The claimed items that aren't back in place, and of which neither look found any other sign.
fn Ledger.untraced(self, in_place: [Namesake], look: Look, area: Look) -> List<Text> {
  are_back = Set.of(in_place.map(namesake => namesake.origin))
  elsewhere = @waiting.keys().filter(origin => @is_claimed(origin) and not are_back.has(origin))
  if elsewhere.is_empty() { return [] }

  (at_home, in_area) = (look.traces(), area.traces())
  blocked = look.blocked_identities().union(area.blocked_identities())
  elsewhere.filter(origin => {
    record = @waiting[origin]
    not (record.shows_in(at_home) or record.shows_in(in_area) or blocked.has(record.item.identity))
  })
}

// Finds the new items, and the files in changed ones, that have the names of these waiting items.
fn Ledger.namesakes_anywhere(self, origins: [Text], look: Look) -> List<Namesake> {
  if origins.is_empty() { return [] }
  by_base = origins.group_by(origin => copy names.base_of(origin))
  known = Set.of(@home.map((_, item) => item.identity))
  var namesakes = List<Namesake>()
  for name, seen in look.found {
    change = @change_in(name, seen)
    if change is :unchanged { continue }
    var bases = seen.file_names.keys()
    if change is :new and not known.has(seen.identity) { bases.push(names.base_of(name)) }
    for base in bases {
      matches = by_base.get(base) else continue
      for origin in matches { namesakes.push(Namesake { name, origin }) }
    }
  }

  namesakes
}

// The lives that items at home are rewarded for by their names, including deleted originals'.
fn Ledger.lives_by_name(self, namesakes: [Namesake]) -> Map<Text, List<Life>> {
  claim every each in namesakes {
    if @waiting.get(each.origin) is some(record) { gives(result, each.name, record.item.life) }
  }

  var lives = Map<Text, List<Life>>()
  for at, each in namesakes {
    invariant every done in namesakes[..at] {
      if @waiting.get(done.origin) is some(record) { gives(lives, done.name, record.item.life) }
    }

    add_life(edit lives, each.name, @waiting[each.origin].item.life)
  }

  for origin, original in @deleted {
    name = @former_name(origin, original.split) else continue
    if not @home.has(name) { add_life(edit lives, name, original.life) }
  }

  lives
}

fn add_life(edit lives: Map<Text, List<Life>>, name: Str, life: Life) {
  claim gives(lives, name, life)
  claim every other: Text {
    every earlier: Life {
      if gives(old lives, other, earlier) { gives(lives, other, earlier) }
    }
  }

  lives.get_or_insert(name, []).push(life)
}

spec fn gives(lives: Map<Text, List<Life>>, name: Str, life: Life) -> Bool {
  lives.get(name) is some(given) and any each in given { each.keeps(life) }
}

// The deleted items that may have a copy where this look couldn't see.
fn Ledger.deleted_with_unseen_copies(self, look: Look) -> Map<Text, Deleted> {
  @deleted.filter((origin, original) => {
    @former_name(origin, original.split) is some(name) and look.blocks(name)
  })
}
