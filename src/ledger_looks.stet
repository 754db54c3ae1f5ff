// How the records learn from a look at each place. A run takes these steps, in this order:
//
// 1. `observe_area` finds out which waiting items have been claimed.
// 2. `observe_home` gives every life, those items' included, to whatever now has it at home.
// 3. `forget_departed` and `forget_strays` drop the records that have nothing more to give. Only a
//    tidy does that.
part of ledger

// Brings the records up to date with what's in the waiting area.
pub fn Ledger.observe_area(edit self, area: Look) {
  claim @has_moved_nothing(old self) and @has_claimed_missing(old self, area)
  claim every name, record in @waiting {
    (old @waiting).get(name) is some(was) and record.follows(was, name, area)
  }

  for name, edit record in @waiting {
    invariant every other, each in @waiting {
      (old @waiting).get(other) is some(was)
        and if _rest.has(other) { identical(each, was) } else { each.follows(was, other, area) }
    }

    if not area.blocks(name) { record.observe(area.found.get(name)) }
  }
}

pub fn Ledger.clues(self) -> Clues {
  Clues {
    sought: @sought(),
    claimed_parts: @claimed_parts(),
    split_folders: Set.of(@split_identities()),
  }
}

fn Ledger.claimed_parts(self) -> ClaimedParts {
  var parts = ClaimedParts {}
  for _, record in @waiting {
    if record.stage is not :claimed { continue }
    parts.inodes.extend(record.parts.keys())
    parts.identities.extend(record.parts.values())
  }

  parts
}

// What a look at the shared folder has shown of the waiting items.
pub data Rescues {
  rewarded: List<Text>,      // the items at home that have earned a longer life
  found_by_name: Set<Text>,  // the waiting items that have a namesake there
}

// Brings the records up to date with what's in the shared folder.
pub fn Ledger.observe_home(edit self, look: Look, area: Look, now: Moment) -> Rescues {
  claim identical(@waiting, old @waiting) and @policy == old @policy
  claim @has_observed(old self, look)

  // Each step takes what the one before couldn't place. An item that isn't where it was becomes a
  // stray, which may have been filed, and a thing that's still astray goes with its split folder.
  rescues = @follow_items(look, area, now)
  spec with_strays = self
  @follow_strays(look, now)
  spec adopted = self
  @end_splits(look, area)
  proof following_observes_all(old self, with_strays, adopted, self, look, now)
  rescues
}

// Gives each item that was found its record and its rewards, and notes the records that are astray.
fn Ledger.follow_items(edit self, look: Look, area: Look, now: Moment) -> Rescues {
  claim identical(@waiting, old @waiting) and @policy == old @policy
  claim every name, seen in look.found {
    @home.get(name) is some(item) and (old self).leads_to(item, name, seen, now)
  }

  // Nor is a life lost while its item can't be surveyed, or someone has put it in the waiting area.
  claim every former, was in old @home {
    if look.blocks(former) or area.identities().has(was.identity) {
      @home.get(former) is some(item) and item.life.keeps(was.life)
    }
  }

  claim every name, blocked in look.blocked {
    every _, was in old @home {
      if blocked.identity == was.identity and not look.found.has(name) {
        @home.get(name) is some(item) and item.life.keeps(was.life)
      }
    }
  }

  claim @has_strays_of(old self, look)

  former_lives = tracer.lives_by_identity(@home.values())
  var home = @out_of_sight(look, area, former_lives), rewarded = List<Text>()
  var found_by_name = Set<Text>()
  (by_disk, index) = (Tracer.new(@waiting), @index_names(look, area))
  for name, seen in look.found {
    invariant every done, found in look.found {
      _rest.has(done) or (home.get(done) is some(item) and @leads_to(item, done, found, now))
    }

    namesakes = @namesakes(name, seen, index)
    found_by_name.extend(namesakes)
    by_name = @lives_by_name(name, namesakes, index)
    (item, is_rescued) = @follow(name, seen, former_lives, by_disk, by_name, now)
    if is_rescued { rewarded.push(name) }
    home[name] = item
  }

  add_strays(edit @strays, @home, look)
  @home = home
  @always_blocked = Set.of(look.blocked.keys().filter(name => @is_first_look_at(name)))
  @deleted = @deleted_with_unseen_copies(look)
  @has_looked = true
  Rescues { rewarded, found_by_name }
}

// Drops the records of claimed items that are gone for good, or are back and so have passed their
// lives on.
pub fn Ledger.forget_departed(edit self, area: Look, home: Look, rescues: Rescues) {
  claim identical(@home, old @home)
  claim every name, was in old @waiting {
    if was.stage is not :claimed
        or area.identities().has(was.item.identity)
        or home.blocked_identities().has(was.item.identity) {
      identical(@waiting.get(name), some(was))
    }
  }

  // Nor is a rescued item given up for gone while it may be somewhere that wasn't surveyed at home.
  claim every name, was in old @waiting {
    identical(@waiting.get(name), some(was))
      or was.is_found_in(name, home)
      or home.entered.has(name)
      or rescues.found_by_name.has(name)
      or (home.blocked.is_empty() and area.blocked.is_empty() and not was.is_found_in(name, area))
  }

  if not @waiting.any((_, record) => record.stage is :claimed) { return }
  identities = area.identities().union(home.blocked_identities())
  is_any_blocked = not (home.blocked.is_empty() and area.blocked.is_empty())
  (at_home, in_area) = (home.traces(), area.traces())
  prove every name, was in @waiting {
    if was.stage is :claimed and was.is_among(name, at_home) { was.is_found_in(name, home) }
  }

  prove every name, was in @waiting {
    if was.is_found_in(name, area) { was.is_among(name, in_area) }
  }

  @waiting.retain((name, record) => {
    is_back =
      record.is_among(name, at_home) or home.entered.has(name) or rescues.found_by_name.has(name)
    record.stage is not :claimed
      or identities.has(record.item.identity)
      or area.blocked.has(name)
      or home.blocked.has(name)
      or (not is_back and (is_any_blocked or record.is_among(name, in_area)))
  })
}

// Returns the records to keep for items that are still about, though they weren't surveyed at home:
// those that are blocked, and those that someone has put in the waiting area.
fn Ledger.out_of_sight(
  self,
  look: Look,
  area: Look,
  former_lives: Map<u64, Life>,
) -> Map<Text, Item> {
  claim every name, was in @home {
    if look.blocks(name) or area.identities().has(was.identity) {
      result.get(name) is some(item) and item.life.keeps(was.life)
    }
  }

  claim every name, blocked in look.blocked {
    if blocked.identity is some(identity) and former_lives.get(identity) is some(life) {
      result.get(name) is some(item) and item.life.keeps(life)
    }
  }

  in_area = area.identities()
  unentered = @splits_still_about(look, area).difference(look.entered)
  var kept = @home
  kept.retain((name, item) => {
    look.blocks(name) or in_area.has(item.identity) or unentered.has(names.top_of(name))
  })

  for name, blocked in look.blocked {
    identity = blocked.identity else continue
    life = former_lives.get(identity) else continue

    // If it's been renamed, that's use, which is dated once it can be surveyed.
    edit item = kept.get_or_insert(name, Item { identity, stamp: unknown_stamp, life })
    if item.identity != identity { item.inode = none }
    item.identity = identity
    item.life.inherit(life)
  }

  kept
}

// Returns the new record of an item that's at home, and whether there's a rescue to report.
fn Ledger.follow(
  self,
  name: Str,
  seen: Survey,
  former_lives: Map<u64, Life>,
  by_disk: Tracer,
  by_name: [Life],
  now: Moment,
) -> (Item, Bool) {
  proved require identical(by_disk.waiting, @waiting)
  proved require every origin, was in @waiting {
    if @is_named_for(origin, name, seen) {
      any life in by_name { life.keeps(was.item.life) }
    }
  }

  proved require every _, was in @home {
    former_lives.get(was.identity) is some(life) and life.keeps(was.life)
  }

  claim @leads_to(result.0, name, seen, now)

  var item = @recognize(name, seen, former_lives.get(seen.identity), now)
  prove @passes_lives_to(item.life, name, seen)
  change = @change_in(name, seen)
  var origins = by_disk.origins(seen, change)
  if change is not :unchanged { origins.extend(by_name) }
  is_rescued = item.reward(origins, change, @policy, now)
  prove @passes_lives_to(item.life, name, seen)
  prove @rewards_rescues_in(item.life, name, seen)
  item.observe(seen, now)
  prove @passes_lives_to(item.life, name, seen)
  prove @rewards_rescues_in(item.life, name, seen)
  (item, is_rescued)
}

// Finds the record to carry on with. `former` is the life that this very file or folder had, under
// any name. Someone who renames an item is using it, and it keeps what it has earned, even if it
// takes another's name.
fn Ledger.recognize(self, name: Str, seen: Survey, former: read Life?, now: Moment) -> Item {
  claim if @home.get(name) is some(known) {
    result.stamp == known.stamp
      and result.life.keeps(known.life)
      and if known.stamp == seen.stamp { identical(result, known) }
  }

  claim if former is some(life) and @home.get(name)?.stamp != seen.stamp { result.life.keeps(life) }

  if @home.get(name) is some(known) {
    var item = known
    if seen.stamp != known.stamp and former is some(life) { item.life.inherit(life) }
    return item
  }

  life = former else return @newcomer(name, seen, now)
  var item = Item { identity: seen.identity, stamp: seen.stamp, life }
  item.record_change(seen, now)
  item
}

fn Ledger.change_in(self, name: Str, seen: Survey) -> Change {
  known = @home.get(name) else return :new
  if known.stamp == seen.stamp { :unchanged } else { :changed }
}

fn Ledger.is_first_look_at(self, name: Str) -> Bool { not @has_looked or @always_blocked.has(name) }

// At the first look there are only the files' dates to go by, and after that anything new has just
// been put there.
fn Ledger.newcomer(self, name: Str, seen: Survey, now: Moment) -> Item {
  var life = Life.new(if @is_first_look_at(name) { date_by_files(seen, now) } else { now })
  life.record_months(seen.own_months_up_to(now))  // These come first, as in `record_change`.
  life.record_months(seen.months_up_to(now))
  Item { identity: seen.identity, stamp: seen.stamp, life }
}

// A date in the future mustn't keep an item for ever, and some disks can hold one that's too far
// back to be written in the records.
fn date_by_files(seen: Survey, now: Moment) -> Moment { min(max(seen.newest, Moment.epoch()), now) }
