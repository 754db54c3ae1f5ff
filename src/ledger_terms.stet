// The terms in which claims speak of the records. None of this runs.
part of ledger

import ./share { Share }

// Each item that's on a notice was on that notice before, with no later date and the same hashes.
pub spec fn Ledger.has_no_new_notice(self, earlier: Ledger) -> Bool {
  every name, record in @waiting {
    if record.stage is :listed(notice) {
      earlier.waiting.get(name) is some(was)
        and was.stage is :listed(former)
        and notice.keeps(former)
        and was.item.stamp == record.item.stamp
        and was.contents == record.contents
    }
  }
}

pub proof fn adding_no_notice_again(earlier: Ledger, ledger: Ledger, later: Ledger) {
  about ledger.has_no_new_notice(earlier), later.has_no_new_notice(ledger)

  require ledger.has_no_new_notice(earlier), later.has_no_new_notice(ledger)

  claim later.has_no_new_notice(earlier)
}

// The same, except that items which had no notice may have one that was issued at this time.
pub spec fn Ledger.has_new_notices_from(self, issued: Moment, earlier: Ledger) -> Bool {
  every name, record in @waiting {
    if record.stage is :listed(notice) {
      earlier.waiting.get(name) is some(was)
        and was.item.stamp == record.item.stamp
        and was.contents == record.contents
        and ((was.stage is :listed(former) and notice.keeps(former))
          or (was.stage is :unlisted
            and notice.issued == issued
            and notice.days == earlier.policy.notice_days))
    }
  }
}

// Each notice is just as it was.
pub spec fn Ledger.has_same_notices(self, earlier: Ledger) -> Bool {
  every name, record in @waiting {
    if record.stage is :listed(_) { earlier.waiting.get(name)?.stage == record.stage }
  }
}

// It has the same items at the same stages, though their notices may differ.
pub spec fn Ledger.has_same_items(self, earlier: Ledger) -> Bool {
  identical(@home, earlier.home)
    and identical(@strays, earlier.strays)
    and @policy == earlier.policy
    and every name, was in earlier.waiting {
      @waiting.get(name) is some(record)
        and identical(record.item, was.item)
        and record.contents == was.contents
        and (record.stage == was.stage or (record.stage is :listed(_) and was.stage is :listed(_)))
    }
    and every name, _ in @waiting { earlier.waiting.has(name) }
}

// Each notice has grown by all but 8 days of the time that has passed unseen since the earlier run.
pub spec fn Ledger.makes_up_for_gap(self, earlier: Ledger, clock: Reading) -> Bool {
  every name, record in @waiting {
    if record.stage is :listed(notice)
        and earlier.waiting.get(name)?.stage is some(:listed(former))
        and earlier.last_run is some(last_run) {
      notice.extra_days == former.extra_days + clock_check.days_to_add(last_run, clock)
    }
  }
}

// Every item is where it was, with its hashes and its life. Some may have been claimed or given
// later dates, but none has gained or lost a notice otherwise.
pub spec fn Ledger.has_moved_nothing(self, earlier: Ledger) -> Bool {
  identical(@home, earlier.home)
    and identical(@strays, earlier.strays)
    and @policy == earlier.policy
    and @has_no_new_notice(earlier)
    and (every name, was in earlier.waiting {
      @waiting.get(name) is some(record) and record.item.life.keeps(was.item.life)
    })
    and every name, record in @waiting {
      if record.stage is :unlisted {
        earlier.waiting.get(name) is some(was)
          and was.stage is :unlisted
          and was.item.stamp == record.item.stamp
          and was.contents == record.contents
      }
    }
}

pub proof fn moving_nothing_again(earlier: Ledger, ledger: Ledger, later: Ledger) {
  about ledger.has_moved_nothing(earlier), later.has_moved_nothing(ledger)

  require ledger.has_moved_nothing(earlier), later.has_moved_nothing(ledger)

  claim later.has_moved_nothing(earlier)
}

// No notice ends before this time.
pub spec fn Ledger.has_notices_until(self, until: Moment) -> Bool {
  every _, record in @waiting {
    if record.stage is :listed(notice) { notice.ends >= until }
  }
}

// Nothing that's on a notice, or goes on the next one, can be deleted before this time.
pub spec fn Ledger.promises(self, until: Moment) -> Bool {
  every _, record in @waiting {
    match record.stage {
      :listed(notice) => notice.ends >= until
      :unlisted => record.item.life.spared_until >= until
      :moving | :claimed => true
    }
  }
}

// No item has been used, rescued, changed or forgotten since the earlier records.
pub spec fn Ledger.changes_only_dates(self, earlier: Ledger) -> Bool {
  identical(@home, earlier.home)
    and identical(@strays, earlier.strays)
    and @policy == earlier.policy
    and (every name, record in @waiting {
      earlier.waiting.get(name) is some(was)
        and record.item.stamp == was.item.stamp
        and record.contents == was.contents
        and (record.stage is :claimed) == (was.stage is :claimed)
        and record.item.life.last_used == was.item.life.last_used
        and record.item.life.earned_days == was.item.life.earned_days
        and identical(record.item.life.months_used, was.item.life.months_used)
    })
    and every name, was in earlier.waiting {
      @waiting.get(name) is some(record) and record.item.life.keeps(was.item.life)
    }
}

pub proof fn changing_dates_again(earlier: Ledger, ledger: Ledger, later: Ledger) {
  about ledger.changes_only_dates(earlier), later.changes_only_dates(ledger)

  require ledger.changes_only_dates(earlier), later.changes_only_dates(ledger)

  claim later.changes_only_dates(earlier)
}

// An item that a look finds gone or changed is claimed, and any other is at the stage that it was.
spec fn Waiting.follows(self, was: Waiting, name: Str, area: Look) -> Bool {
  is_untouched = area.blocks(name) or area.found.get(name)?.stamp == was.item.stamp
  @item.stamp == was.item.stamp
    and @contents == was.contents
    and @item.life.keeps(was.item.life)
    and (area.found.has(name) or @item.identity == was.item.identity)
    and if is_untouched { @stage == was.stage } else { @stage is :claimed }
}

// The item of this name has all of this life, at home or in the waiting area.
pub spec fn Ledger.remembers(self, name: Str, life: Life) -> Bool {
  (@home.get(name) is some(item) and item.life.keeps(life))
    or (@waiting.get(name) is some(record) and record.item.life.keeps(life))
}

pub spec fn Ledger.keeps_lives(self, earlier: Ledger) -> Bool {
  (every name, was in earlier.home { @remembers(name, was.life) })
    and every name, was in earlier.waiting { @remembers(name, was.item.life) }
}

// No notice has been added or cut short, and no life has been lost.
pub spec fn Ledger.carries_on_from(self, earlier: Ledger) -> Bool {
  @has_no_new_notice(earlier) and @keeps_lives(earlier)
}

pub proof fn carrying_on_again(earlier: Ledger, ledger: Ledger, later: Ledger) {
  about ledger.carries_on_from(earlier), later.carries_on_from(ledger)

  require ledger.carries_on_from(earlier), later.carries_on_from(ledger)

  claim later.carries_on_from(earlier)
}

// The same as `keeps_lives`, though those in a folder that has been renamed may be under its new
// name.
pub spec fn Ledger.keeps_lives_through(self, earlier: Ledger, new_names: Map<Text, Text>) -> Bool {
  (every name, was in earlier.home {
    @remembers(name, was.life) or @remembers(names.renamed(name, new_names), was.life)
  })
    and every name, was in earlier.waiting {
      @remembers(name, was.item.life) or @remembers(names.renamed(name, new_names), was.item.life)
    }
}

// Whether this is a fair record of what a look found at home under this name.
pub spec fn Ledger.leads_to(self, item: Item, name: Str, seen: Survey, now: Moment) -> Bool {
  item.stamp == seen.stamp
    and item.identity == seen.identity
    and knows_dates(item.life, seen, now)
    and @passes_lives_to(item.life, name, seen)
    and @rewards_rescues_in(item.life, name, seen)
    and @counts_month_of_use(item.life, name, seen, now)
    and @counts_no_false_use(item.life, name, seen, now)
    and if @has_looked and not @always_blocked.has(name) and @home.get(name)?.stamp != seen.stamp {
      item.life.last_used >= now
    }
}

// The life has all the use that the item's files show, apart from what's dated in the future.
spec fn knows_dates(life: Life, seen: Survey, now: Moment) -> Bool {
  every month in seen.months {
    if month <= seasons.month_of(now) {
      life.months_used.has(month) and (life.last_used >= seen.newest or seen.newest > now)
    }
  }
}

// It's just as it was, unless it lacked some of that use, and then it goes no later than the files.
spec fn adds_only_dates(life: Life, earlier: Life, seen: Survey, now: Moment) -> Bool {
  if knows_dates(earlier, seen, now) {
    identical(life, earlier)
  } else {
    life.last_used <= max(earlier.last_used, seen.newest)
      and life.earned_days == earlier.earned_days
      and every month in life.months_used {
        earlier.months_used.has(month) or seen.months.has(month)
      }
  }
}

// It keeps the life that its name had, and the one that it had under any other name. But an item
// that has its record's name and stamp is taken to be that one.
pub spec fn Ledger.passes_lives_to(self, life: Life, name: Str, seen: Survey) -> Bool {
  every former, was in @home {
    if former == name or (was.identity == seen.identity and @home.get(name)?.stamp != seen.stamp) {
      life.keeps(was.life)
    }
  }
}

// It's rewarded for a claimed item that it is. If it has changed, it also is for one whose name it
// or a file in it has. If it holds parts of others, this only speaks for one of them.
spec fn Ledger.rewards_rescues_in(self, life: Life, name: Str, seen: Survey) -> Bool {
  (every origin, was in @waiting {
    if (was.stage is :claimed and was.item.identity == seen.identity)
        or @is_named_for(origin, name, seen) {
      life.rewards(was.item.life, @policy)
    }
  })
    and if any _, was in @waiting { was.is_traced_to(seen) } {
      any _, was in @waiting {
        was.is_traced_to(seen) and life.rewards(was.item.life, @policy)
      }
    }
}

// Whether an item at home is new or changed, and it or a file in it has this claimed item's name.
spec fn Ledger.is_named_for(self, origin: Str, name: Str, seen: Survey) -> Bool {
  @waiting.get(origin) is some(was)
    and was.stage is :claimed
    and ((origin == name and was.split is none) or seen.file_names.has(origin))
    and @home.get(name)?.stamp != seen.stamp
}

// If it has been changed, renamed or rescued, then this is a month in which it was used.
spec fn Ledger.counts_month_of_use(self, life: Life, name: Str, seen: Survey, now: Moment) -> Bool {
  is_known = @home.has(name)
    or (any _, was in @home { was.identity == seen.identity })
    or (any _, was in @waiting { was.is_traced_to(seen) })
  if is_known and @home.get(name)?.stamp != seen.stamp {
    life.months_used.has(seasons.month_of(now))
  }
}

// If it has its record's stamp, only a rescue or its files' own dates change its life.
spec fn Ledger.counts_no_false_use(self, life: Life, name: Str, seen: Survey, now: Moment) -> Bool {
  if @home.get(name) is some(known) and known.stamp == seen.stamp {
    adds_only_dates(life, known.life, seen, now)
      or any _, record in @waiting { record.is_traced_to(seen) }
  }
}

// Whether it's been claimed, and a look found it, or something that was in it, at home.
pub spec fn Waiting.is_traced_to(self, seen: Survey) -> Bool {
  @stage is :claimed
    and (@item.identity == seen.identity or any mark in seen.marks { @marks.has(mark) })
}

// The same for anything in this look, or something there has its name.
spec fn Waiting.is_found_in(self, name: Str, look: Look) -> Bool {
  look.found.has(name)
    or any _, seen in look.found { @is_traced_to(seen) or seen.file_names.has(name) }
}

// Whether these records, at the end of a tidy, have what the earlier ones had for each item that it
// found at home, and a reward for each that had gone there from the waiting area.
pub spec fn Ledger.follows_items(self, earlier: Ledger, area: Look, home: Look) -> Bool {
  opaque
  every name, seen in home.found {
    (@home.get(name) is some(item) and earlier.owes(item.life, name, seen, area))
      or (@waiting.get(name) is some(record) and earlier.owes(record.item.life, name, seen, area))
  }
}

// Whether they also give each folder there the life of every item that had been filed in it.
pub spec fn Ledger.follows_filing(self, earlier: Ledger, home: Look) -> Bool {
  opaque
  every name, _ in home.found {
    (@home.get(name) is some(item) and earlier.files_lives_in(item.life, name, home))
      or (@waiting.get(name) is some(record)
        and earlier.files_lives_in(record.item.life, name, home))
  }
}

// An item has been filed if it's in the folder, and no longer under its own name at the top.
pub spec fn Ledger.files_lives_in(self, life: Life, folder: Str, home: Look) -> Bool {
  seen = home.found.get(folder) else return true
  (every former, was in @home {
    if seen.filed.has(was.identity) and home.found.get(former)?.identity != was.identity {
      life.keeps(was.life)
    }
  })
    and every identity, stray in @strays {
      if seen.filed.has(identity) { life.keeps(stray.item.life) }
    }
}

// It has the earlier strays, and one for each item that the look didn't find where it had been.
pub spec fn Ledger.has_strays_of(self, earlier: Ledger, look: Look) -> Bool {
  (every identity, was in earlier.strays { has_stray(@strays, identity, was.item.life) })
    and every former, was in earlier.home {
      look.found.get(former)?.identity == was.identity or has_stray(@strays, was.identity, was.life)
    }
}

pub spec fn Ledger.owes(self, life: Life, name: Str, seen: Survey, area: Look) -> Bool {
  @passes_lives_to(life, name, seen) and every origin, was in @waiting {
    if was.item.identity == seen.identity
        and not area.found.has(origin)
        and not area.blocks(origin) {
      life.rewards(was.item.life, @policy)
    }
  }
}

// Each item that the look didn't find in the waiting area is claimed.
pub spec fn Ledger.has_claimed_missing(self, earlier: Ledger, area: Look) -> Bool {
  every name, was in earlier.waiting {
    if not area.found.has(name) and not area.blocks(name) {
      @waiting.get(name) is some(record)
        and record.stage is :claimed
        and record.item.identity == was.item.identity
        and record.item.life.keeps(was.item.life)
    }
  }
}

// Each item that the look found has a record of that, with every life that has come to it.
pub spec fn Ledger.has_observed(self, earlier: Ledger, look: Look) -> Bool {
  every name, seen in look.found {
    @home.get(name) is some(item)
      and item.stamp == seen.stamp
      and earlier.passes_lives_to(item.life, name, seen)
      and earlier.rewards_return(item.life, seen)
      and earlier.files_lives_in(item.life, name, look)
  }
}

// It's rewarded for each claimed item that it is.
pub spec fn Ledger.rewards_return(self, life: Life, seen: Survey) -> Bool {
  every _, was in @waiting {
    if was.stage is :claimed and was.item.identity == seen.identity {
      life.rewards(was.item.life, @policy)
    }
  }
}

// The four are the records before `observe_home`, and after each of its steps.
proof fn following_observes_all(
  earlier: Ledger,
  with_strays: Ledger,
  adopted: Ledger,
  ended: Ledger,
  look: Look,
  now: Moment,
) {
  require every name, seen in look.found {
    with_strays.home.get(name) is some(item) and earlier.leads_to(item, name, seen, now)
  }

  require with_strays.has_strays_of(earlier, look), adopted.has_adopted_strays(with_strays, look)
  require every name, was in adopted.home {
    ended.home.get(name) is some(item) and item.stamp == was.stamp and item.life.keeps(was.life)
  }

  claim ended.has_observed(earlier, look)

  prove adopted.has_observed(earlier, look)
}

// `ready` is the records as a tidy has them once it has dealt with the waiting area. Any that keep
// the lives which it then observes have all that the loaded ones were owed.
pub proof fn observing_gives_what_is_owed(
  loaded: Ledger,
  ready: Ledger,
  observed: Ledger,
  area: Look,
  home: Look,
) {
  require identical(ready.home, loaded.home), identical(ready.strays, loaded.strays)
  require ready.policy == loaded.policy, ready.has_claimed_missing(loaded, area)
  require observed.has_observed(ready, home)
  claim every later: Ledger {
    every earlier: Ledger {
      if later.keeps_lives(observed) and loaded.has_same_items(earlier) {
        later.follows_items(earlier, area, home) and later.follows_filing(earlier, home)
      }
    }
  }

  prove every name, seen in home.found {
    observed.home.get(name) is some(item) and loaded.owes(item.life, name, seen, area)
  }

  prove every name, _ in home.found {
    observed.home.get(name) is some(item) and loaded.files_lives_in(item.life, name, home)
  }

  prove every later: Ledger {
    if later.keeps_lives(observed) {
      later.follows_items(loaded, area, home) and later.follows_filing(loaded, home)
    }
  }
}

// The only records that have gone are those of discarded items, and a claimed one is as it was.
pub spec fn Ledger.has_only_deleted_from(self, earlier: Ledger) -> Bool {
  identical(@home, earlier.home)
    and identical(@strays, earlier.strays)
    and @policy == earlier.policy
    and every name, was in earlier.waiting {
      if was.stage is :claimed {
        identical(@waiting.get(name), some(was))
      } else {
        (@waiting.get(name) is some(record) and record.item.life.keeps(was.item.life))
          or Share.discard(_, name) returned _
      }
    }
}

// It has every life that the earlier records had, except those of the items that were discarded.
pub spec fn Ledger.has_lost_only_deleted(self, earlier: Ledger) -> Bool {
  identical(@home, earlier.home)
    and identical(@strays, earlier.strays)
    and every name, was in earlier.waiting {
      @remembers(name, was.item.life) or Share.discard(_, name) returned _
    }
}

// Whether these records are fit to be saved in place of the ones that were loaded.
pub spec fn Ledger.accounts_for_lives(self, share: Share) -> Bool {
  last Share.load returned loaded
    and if Ledger.observe_home called {
      last Ledger.observe_home(_, home, _, _) returned _
        and any looks.look_at(folder, _, _) returned look {
          folder == share.top and identical(look, home)
        }
        and any looks.look_at(folder, _, _) returned area {
          folder == share.area
            and @follows_items(loaded, area, home)
            and @follows_filing(loaded, home)
        }
    } else {
      @has_lost_only_deleted(loaded)
    }
}

// The same, after a split or a join.
pub spec fn Ledger.accounts_for_regrouping(self) -> Bool {
  last Share.load returned loaded
    and ((last Ledger.split(_, folder, _, _, _, _) returned _
        and @regroups_lives(loaded.home, folder))
      or (last Ledger.join(_, folder, _, _, _) returned _ and @regroups_lives(loaded.home, folder)))
    and identical(@strays, loaded.strays)
    and every name, was in loaded.waiting { @remembers(name, was.item.life) }
}

// The item is recorded as being moved, and its life has run out.
pub spec fn Ledger.is_moving_as_idle(self, name: Str, now: Moment) -> Bool {
  @waiting.get(name) is some(record)
    and record.stage is :moving
    and record.item.life.is_idle(@policy, now)
}
