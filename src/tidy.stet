// One round of tidying. Trouble with one item is reported, and doesn't stop the others.
part tidy_moves

import io
import zone { Zone }
import ./clock_check { Reading }
import ./deletion
import ./ledger { Holder, Ledger, Rescues, observing_gives_what_is_owed }
import ./looks { Look }
import ./names
import ./share { Share }
import ./survey { Obstacle }
import ./words { shown }

type Round { share: Share, ledger: Ledger, now: Moment, had_trouble: Bool = false }

// Returns false if there was trouble with some item.
pub fn run(take share: Share, local: Zone, clock: Reading) -> Bool {
  claim before Share.save(folder, saved) { saved.accounts_for_lives(folder) }
  claim before Share.save(_, saved) {
    last Share.load returned was and saved.has_no_new_notice(was)
  }

  (ledger, extra_days) = share.load_and_save_later_dates(clock, local)
  if extra_days > 0 { report_later_dates(extra_days) }
  spec loaded = ledger
  var round = Round { share, ledger, now: clock.now }

  // First comes what's waiting.
  var area = round.observe_area()
  spec first_look = area
  prove last Share.load returned was
    and round.ledger.has_moved_nothing(was)
    and round.ledger.makes_up_for_gap(was, clock)

  round.delete_unclaimed(edit area)
  round.empty_bin()
  round.put_back(edit area)
  holders = round.clear_holders(area)

  // Then the shared folder, which now has all that was rescued.
  spec ready = round.ledger
  home = round.observe_home(area)

  // From here on, any records that keep these lives are fit to be saved.
  proof observing_gives_what_is_owed(loaded, ready, round.ledger, first_look, home)
  prove every later: Ledger {
    if later.keeps_lives(round.ledger) { later.accounts_for_lives(round.share) }
  }

  prove last Share.load returned was and round.ledger.has_no_new_notice(was)

  // Last, what's idle moves.
  round.refit_holders(area, holders)
  round.move_idle(home, holders)
  not round.had_trouble
}

fn report_later_dates(extra_days: Size) {
  extra = extra_days.with_noun("day", "days")
  Console.print("The computer was off for a long time, so notices run {extra} longer.")
}

fn say(what: Str, name: Str) { Console.print("{what}: {shown(name)}") }

fn Round.report_trouble(edit self, action: Str, name: Str, cause: any Shown) {
  io.print_error("leaving-soon: couldn't {action} {shown(name)}: {cause}")
  @had_trouble = true
}

fn Round.report_obstacle(edit self, name: Str, obstacle: Obstacle) {
  match obstacle {
    :unreadable(cause) => @report_trouble("look through", name, cause)
    :other_disk | :own_records | :open_for_writing => say("Left for now, as {obstacle}", name)
    :just_moved => {}
  }
}

fn Round.report_obstacles(edit self, look: Look) {
  for name, item in look.blocked { @report_obstacle(name, item.obstacle) }
}

// Looks at the waiting area, and notes what people have claimed.
fn Round.observe_area(edit self) -> Look {
  area = @share.look_at_area(@ledger)
  @report_obstacles(area)
  @ledger.observe_area(area)
  area
}

// Deletes what nobody has claimed in time, and takes it out of `area`.
fn Round.delete_unclaimed(edit self, edit area: Look) {
  claim @ledger.has_no_new_notice(old @ledger)
  claim @ledger.has_only_deleted_from(old @ledger)
  claim every loaded: Ledger {
    if (old @ledger).has_moved_nothing(loaded) {
      @ledger.has_lost_only_deleted(loaded) and @ledger.has_no_new_notice(loaded)
    }
  }

  claim before Share.discard(_, gone) {
    (old @ledger).waiting.get(gone) is some(record)
      and record.stage is :listed(notice)
      and old @now >= notice.ends
      and old @now >= notice.issued + 24h * (notice.days + notice.extra_days)
      and last survey.contents(_, names.in_checking(gone)) returned record.contents
      and last survey.survey(_, names.in_checking(gone)) returned seen
      and seen.stamp == record.item.stamp
  }

  for name in area.found.keys() {
    invariant @ledger.has_no_new_notice(old @ledger)
    invariant @ledger.has_only_deleted_from(old @ledger)
    invariant @ledger.has_same_notices(old @ledger) and @now == old @now

    record = @ledger.waiting.get(name) else continue
    outcome = deletion.discard_if_unclaimed(@share, name, record, @now) catch failure {
      @share.return_from_checking()
      match failure {
        Obstacle(obstacle) => @report_obstacle(name, obstacle)
        io.Error(cause) => @report_trouble("delete", name, cause)
      }

      continue
    }

    match outcome {
      :not_due => {}
      :changed => {
        @share.return_from_checking()
        @ledger.mark_claimed(name)
      }
      :discarded => {
        @ledger.record_deletion(name)
        area.found.swap_remove(name)
        say("Deleted", name)
      }
    }
  }
}

// Erases whatever this run or an earlier one didn't finish deleting.
fn Round.empty_bin(edit self) {
  for name in @share.discarded() {
    @share.erase(name) catch cause { @report_trouble("finish deleting", name, cause) }
  }
}

// Returns what's wanted to the shared folder, and takes it out of `area`.
fn Round.put_back(edit self, edit area: Look) {
  claim identical(@ledger, old @ledger)
  claim before Share.save(_, saved) { identical(saved, old @ledger) }

  wanted = area.found.keys().filter(name => @ledger.should_put_back(name))
  if wanted.is_empty() { return }

  // From here on, each looks just like something that was dragged back, even after a crash.
  @share.save(@ledger)
  for name in wanted {
    survey.check_closed(@share.area, name) catch obstacle {
      @report_obstacle(name, obstacle)
      continue
    }

    new_name = @share.put_back(name, @ledger.folder_for(name)) catch cause {
      @report_trouble("put back", name, cause)
      continue
    }

    area.found.swap_remove(name)
    say("Put back in the shared folder", new_name)
  }
}

// Removes the holders that have nothing but litter, and returns the others.
fn Round.clear_holders(edit self, area: Look) -> Set<Text> {
  claim identical(@ledger.home, old @ledger.home)
    and identical(@ledger.waiting, old @ledger.waiting)
  claim identical(@ledger.strays, old @ledger.strays) and @ledger.policy == old @ledger.policy

  // Last checks leave empty folders.
  if not area.entered.is_empty() { @share.return_from_checking() }
  var remaining = Set<Text>()
  for name in area.entered {
    if not @remove_holder(name) { remaining.add(name) }
  }

  @ledger.keep_holders(remaining.union(Set.of(area.blocked.keys())))
  remaining
}

// Gives each holder its split folder's permissions again, since people may have changed either's.
fn Round.refit_holders(edit self, area: Look, holders: Set<Text>) {
  claim identical(self, Round { ..old self, had_trouble: @had_trouble })

  for name in @ledger.holder_names() {
    if not (holders.has(name) or @is_holder_with_records(name, area)) { continue }
    @share.refit_holder(@ledger.holder(name), @ledger) catch cause {
      @report_trouble("set the permissions of the holder", name, cause)
    }
  }
}

// Such a holder is otherwise left alone, but nobody may keep one open to view by that means.
fn Round.is_holder_with_records(self, name: Str, area: Look) -> Bool {
  area.blocked.get(name) is some(blocked)
    and blocked.obstacle is :own_records
    and @ledger.is_holder(name, blocked.identity)
}

fn Round.remove_holder(edit self, name: Str) -> Bool {
  @share.remove_holder(name) catch cause {
    @report_trouble("remove the holder", name, cause)
    false
  }
}

// Looks at the shared folder, brings each item's life up to date, and reports the rescues.
fn Round.observe_home(edit self, area: Look) -> Look {
  claim if succeeds { @ledger.has_observed(old @ledger, result) }
  claim @ledger.has_no_new_notice(old @ledger)
  claim if succeeds {
    last Ledger.observe_home(_, look, _, _) returned _ and identical(look, result)
  }

  claim if succeeds {
    any looks.look_at(folder, _, _) returned look {
      folder == @share.top and identical(look, result)
    }
  }

  home = @share.look_at_home(@ledger)
  @report_obstacles(home)
  rescues = @ledger.observe_home(home, area, @now)
  @forget_missing(area, home, rescues)
  @report_rescues(rescues.rewarded)
  home
}

fn Round.report_rescues(self, rescued: [Text]) {
  for name in rescued {
    days = @ledger.home[name].life.days(@ledger.policy)
    say("Rescued, and may now sit unused for {days} days", name)
  }
}

// Gives up the claimed items and the strays that are no longer about.
fn Round.forget_missing(edit self, area: Look, home: Look, rescues: Rescues) {
  claim identical(@ledger.home, old @ledger.home) and @ledger.has_no_new_notice(old @ledger)

  @ledger.forget_departed(area, home, rescues)
  if @ledger.strays.is_empty() or not home.blocked.is_empty() { return }

  // This is a new look, since something may have been filed in a waiting item during this tidy.
  @ledger.forget_strays(@share.look_at_area(@ledger, @ledger.clues()))
}
