// The last part of a tidy, which moves the idle items to the waiting area.
part of tidy

// The moves are saved before any is made, so that after a crash none is taken for a person's.
fn Round.move_idle(edit self, home: Look, holders: Set<Text>) {
  proved require every name, seen in home.found { @ledger.home.get(name)?.stamp == seen.stamp }
  claim before Share.save(folder, saved) {
    identical(folder, old @share) and saved.carries_on_from(old @ledger)
  }

  claim before Share.move_to_area(_, name, _, _) {
    last Share.save(_, saved) returned _ and saved.is_moving_as_idle(name, old @now)
  }

  claim before Share.move_to_area(share, name, _, _) {
    last Share.save(_, saved) returned _
      and saved.waiting.get(name) is some(record)
      and after Share.save(_, _) returned _ {
        last survey.survey(share.top, name) returned seen and seen.stamp == record.item.stamp
      }
  }

  idle = @choose_idle(home, holders)
  @share.save(@ledger)

  destinations = @ledger.holders_of(idle)
  for name in idle {
    invariant @ledger.carries_on_from(old @ledger)

    @move_if_still_idle(name, home.found[name].stamp, destinations) catch cause {
      @report_trouble("move", name, cause)
    }
  }

  @finish_moves()
  @share.save(@ledger)

  // A holder may have been made for things that didn't move after all.
  for holder, _ in destinations { _ = @remove_holder(holder) }
}

// Records each item that's idle and has room to wait as moving, and returns their names.
fn Round.choose_idle(edit self, home: Look, holders: Set<Text>) -> List<Text> {
  proved require every name, seen in home.found { @ledger.home.get(name)?.stamp == seen.stamp }
  claim @ledger.carries_on_from(old @ledger)
  claim if succeeds { are_chosen(result, @ledger, home, @now) }

  var idle = List<Text>()
  for name, seen in home.found {
    invariant @ledger.carries_on_from(old @ledger) and are_chosen(idle, @ledger, home, @now)
    invariant every other, found in home.found {
      if _rest.has(other) { @ledger.home.get(other)?.stamp == found.stamp }
    }

    if not @ledger.home[name].life.is_idle(@ledger.policy, @now) { continue }
    if @ledger.waiting.has(name) or not @has_room_for(name, holders) { continue }
    contents = survey.contents(@share.top, name) catch obstacle {
      @report_obstacle(name, obstacle)
      continue
    }

    placement = survey.placement(@share.top, name) else continue
    @ledger.begin_move(name, seen, contents, placement)
    idle.push(name)
  }

  idle
}

// Each is idle and recorded as moving, with the stamp that the look found.
spec fn are_chosen(items: [Text], ledger: Ledger, home: Look, now: Moment) -> Bool {
  every name in items {
    ledger.is_moving_as_idle(name, now)
      and ledger.waiting.get(name)?.item.stamp == home.found.get(name)?.stamp
  }
}

// An earlier item of its name, or of its holder's, has to go before this one can wait.
fn Round.has_room_for(self, name: Str, holders: Set<Text>) -> Bool {
  holder = names.folder_of(name) else return not @share.area.exists(name)
  not @ledger.waiting.has(holder)
    and not @share.area.exists(if holders.has(holder) { name } else { holder })
}

// Reading every idle item can take an hour, and someone may have started on this one meanwhile.
fn Round.move_if_still_idle(edit self, name: Str, stamp: u64, holders: Map<Text, Holder>) {
  claim @ledger.carries_on_from(old @ledger)

  is_untouched = {
    survey.check_closed(@share.top, name)
    survey.survey(@share.top, name).stamp == stamp
  } catch obstacle {
    @report_obstacle(name, obstacle)
    false
  }

  if not is_untouched { return @ledger.end_move(name, false) }
  @share.make_holder_for(name)
  @share.move_to_area(name, @ledger, holders)
  @ledger.end_move(name, true)
  say("Moved to Leaving Soon", name)
}

// Learns from the disk what became of the moves that failed, and what's in each waiting item.
fn Round.finish_moves(edit self) {
  claim @ledger.carries_on_from(old @ledger)

  @share.settle_moves(edit @ledger)
  @share.identify_parts(edit @ledger)
}
