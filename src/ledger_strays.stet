// Follows an item that has left its place at the top, since it may have been filed in a folder.
part of ledger

// The record of an item that a look didn't find under this name.
pub data Stray { name: Text, item: Item }

// The items and the split folders, any of which may have been filed.
fn Ledger.sought(self) -> Sought {
  items = @home.values() + @strays.map((_, stray) => stray.item)
  Sought {
    identities: Set.of(items.map(item => item.identity) + @split_identities()),
    inodes: Set.of(items.map(item => item.inode) + @splits.map((_, split) => some(split.inode))),
  }
}

spec fn has_stray(strays: Map<u64, Stray>, identity: u64, life: Life) -> Bool {
  strays.get(identity) is some(stray) and stray.item.life.keeps(life)
}

fn add_strays(edit strays: Map<u64, Stray>, home: Map<Text, Item>, look: Look) {
  claim every identity, was in old strays { has_stray(strays, identity, was.item.life) }
  claim every name, was in home {
    look.found.get(name)?.identity == was.identity or has_stray(strays, was.identity, was.life)
  }

  for name, was in home {
    invariant every identity, each in old strays { has_stray(strays, identity, each.item.life) }
    invariant every done, each in home {
      _rest.has(done)
        or look.found.get(done)?.identity == each.identity
        or has_stray(strays, each.identity, each.life)
    }

    if look.found.get(name)?.identity == was.identity { continue }
    var item = was
    if strays.get(was.identity) is some(earlier) { item.life.inherit(earlier.item.life) }
    strays[was.identity] = Stray { name, item }
  }
}

// Takes on a stray's life, as that would be if it were still at the top. It's brought up to date
// by itself, since the folder's other months of use could hide a new season.
fn Item.adopt(edit self, stray: Stray, seen: Survey, now: Moment) {
  claim @life.keeps(old @life) and @life.keeps(stray.item.life)

  var item = stray.item
  item.observe(seen, now)
  @life.inherit(item.life)
}

fn Item.adopt_strays(edit self, name: Str, seen: Survey, strays: Map<u64, Stray>, now: Moment) {
  claim @stamp == old @stamp and @life.keeps(old @life)
  claim every identity, stray in strays {
    if stray.is_in(identity, name, seen) { @life.keeps(stray.item.life) }
  }

  claim identical(self, old self)
    or any identity, stray in strays { stray.is_in(identity, name, seen) }

  if strays.get(seen.identity) is some(stray) and stray.name == name { @adopt(stray, seen, now) }
  spec start = self
  for identity, inner in seen.filed {
    invariant @stamp == start.stamp and @life.keeps(start.life)
    invariant every done, _ in seen.filed {
      if not _rest.has(done) and strays.get(done) is some(each) { @life.keeps(each.item.life) }
    }

    invariant identical(self, start) or any done, _ in seen.filed { strays.has(done) }

    if strays.get(identity) is some(stray) { @adopt(stray, inner, now) }
  }
}

// Whether it's filed in what a look found under this name, or is back in its old place.
spec fn Stray.is_in(self, identity: u64, name: Str, seen: Survey) -> Bool {
  seen.filed.has(identity) or (seen.identity == identity and @name == name)
}

// Gives each folder the lives of the items that have been filed in it.
fn Ledger.follow_strays(edit self, look: Look, now: Moment) {
  claim identical(self, Ledger { ..old self, home: @home, strays: @strays })
  claim @has_adopted_strays(old self, look)

  for name, edit item in @home {
    invariant every other, was in old @home {
      @home.get(other) is some(each)
        and if _rest.has(other) {
          identical(each, was)
        } else {
          each.has_adopted(was, other, look, old @strays)
        }
    }

    if look.found.get(name) is some(seen) { item.adopt_strays(name, seen, @strays, now) }
  }

  for name, seen in look.found {
    if @strays.get(seen.identity)?.name == name { @strays.swap_remove(seen.identity) }
    for identity, _ in seen.filed { @strays.swap_remove(identity) }
  }
}

spec fn Ledger.has_adopted_strays(self, earlier: Ledger, look: Look) -> Bool {
  every name, was in earlier.home {
    @home.get(name) is some(item) and item.has_adopted(was, name, look, earlier.strays)
  }
}

// It has its own life and that of each stray in it. If there are none, it's just as it was.
spec fn Item.has_adopted(self, was: Item, name: Str, look: Look, strays: Map<u64, Stray>) -> Bool {
  seen = look.found.get(name) else return identical(self, was)
  @stamp == was.stamp
    and @life.keeps(was.life)
    and (every identity, stray in strays {
      if stray.is_in(identity, name, seen) { @life.keeps(stray.item.life) }
    })
    and (identical(self, was)
      or any identity, stray in strays { stray.is_in(identity, name, seen) })
}

// Gives up the strays that are left, unless they may be in the waiting area. Call it only if all of
// the shared folder has been looked through.
pub fn Ledger.forget_strays(edit self, area: Look) {
  claim identical(self, Ledger { ..old self, strays: @strays })

  if not area.blocked.is_empty() { return }
  in_area = Set.of(area.found.map((_, seen) => seen.filed.keys()).join([]))
  @strays.retain((identity, _) => in_area.has(identity))
}
