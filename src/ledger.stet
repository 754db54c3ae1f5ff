// All that the program remembers about a shared folder.
part ledger_holders, ledger_looks, ledger_namesakes, ledger_splits, ledger_strays, ledger_terms

import json { Json }
import zone { Zone }
import ./clock_check { Reading }
import ./life { Days, Life, Policy }
import ./looks { Clues, Look, Traces }
import ./names
import ./notice { Notice }
import ./seasons
import ./survey { ClaimedParts, Sought, Survey }
import ./tracer { Change, Tracer }

// The stamp in a record whose item hasn't been surveyed as it now is. No survey is expected to give
// it, so the next one counts as use.
const unknown_stamp: u64 = 0

pub data Item {
  identity: u64,
  inode: Int? = none,  // If it's known, this makes the item quicker to find inside a folder.
  stamp: u64,
  life: Life,
}

// Takes in a new survey of this item.
pub fn Item.observe(edit self, seen: Survey, now: Moment) {
  claim if seen.stamp == old @stamp {
    adds_only_dates(@life, old @life, seen, now)
  } else {
    @life.last_used >= now
  }

  claim @life.keeps(old @life) and @stamp == seen.stamp and @identity == seen.identity
  claim knows_dates(@life, seen, now)

  if seen.stamp != @stamp { @record_change(seen, now) }
  @catch_up(seen, now)
  @stamp = seen.stamp
  @identity = seen.identity
  @inode = seen.inode
}

// Dates that seemed to be in the future may have been right, and the clock behind. So once one of
// them has come, the item goes by its files again, as at the first look.
fn Item.catch_up(edit self, seen: Survey, now: Moment) {
  months = seen.months_up_to(now)
  if months.any(month => not @life.months_used.has(month) or @life.last_used < seen.newest <= now) {
    @life.record_use(min(seen.newest, now))
    @life.record_months(months)
  }
}

// A change is dated when it's noticed, since a file that's copied in may bring an old date.
fn Item.record_change(edit self, seen: Survey, now: Moment) {
  claim @life.keeps(old @life)
  claim @life.last_used >= now and @life.months_used.has(seasons.month_of(now))

  @life.record_use(now)

  // Its own months come first, since those of what's filed in it could hide a new season.
  @life.record_months(seen.own_months_up_to(now) + [seasons.month_of(now)])
  @life.record_months(seen.months_up_to(now))
}

// Rewards this item for the rescue of each origin. Returns whether there's a rescue to report.
fn Item.reward(edit self, origins: [Life], change: Change, policy: Policy, now: Moment) -> Bool {
  claim @life.keeps(old @life) and @stamp == old @stamp
  claim every origin in origins { @life.rewards(origin, policy) }
  claim if origins.is_empty() { identical(self, old self) }
  claim origins.is_empty() or change is :unchanged or @life.months_used.has(seasons.month_of(now))

  if origins.is_empty() { return false }

  // If it's unchanged, an earlier tidy saw it arrive, and has dated that.
  when = if change is :unchanged { @life.last_used } else { now }
  days_before = @life.days(policy)
  for origin in origins { @life.reward_rescue(origin, policy, when) }
  @life.record_months([seasons.month_of(when)])

  change is not :unchanged or @life.days(policy) > days_before
}

pub type Stage =
  | moving    // saved before the move, so that after a crash the move isn't taken for a person's
  | unlisted  // in the waiting area, but not yet on a notice
  | listed(Notice)
  | claimed  // someone has changed it or taken it, so it will never be deleted from here

pub data Waiting {
  item: Item,
  stage: Stage,
  marks: List<u64>,
  // What `survey.parts` gave for it while it had that makeup. It's empty until a tidy has asked.
  parts: Map<Int, u64> = Map(),
  makeup: u64 = 0,
  contents: u64,
  placement: u64 = 0,   // what `survey.placement` gave before the move
  split: Size? = none,  // the number of the split folder that it came from
}

pub fn Waiting.is_due(self, now: Moment) -> Bool {
  @stage is :listed(notice) and now >= notice.ends
}

// The date that was printed still stands, as the earliest that the item can go.
fn Waiting.withdraw_notice(edit self) {
  :listed(notice) = @stage else return
  @item.life.spare_until(notice.ends)
  @stage = :unlisted
}

fn Waiting.lengthen_notice(edit self, days: Size, local: Zone) {
  claim identical(self, Waiting { ..old self, stage: @stage })
  claim if old @stage is :listed(former) {
    @stage is :listed(notice)
      and notice.keeps(former)
      and notice.extra_days == former.extra_days + days
  } else {
    @stage == old @stage
  }

  if edit @stage is :listed(notice) { notice.lengthen(days, local) }
}

// When the item's notice ends, or would if it went on one that ends at `new_end`.
pub fn Waiting.notice_end(self, new_end: Moment) -> Moment? {
  match @stage {
    :listed(notice) => notice.ends
    :unlisted => max(new_end, @item.life.spared_until)
    :moving | :claimed => none
  }
}

fn Waiting.list(edit self, issued: Moment, days: Days, new_end: Moment) {
  claim if old @stage is not :unlisted { @stage == old @stage }
  claim if old @stage is :unlisted {
    @stage is :listed(notice) and notice.issued == issued and notice.days == days
  }

  // It ends at the date that was printed for it, or later only if its full period needs that.
  claim if (old self).notice_end(new_end) is some(printed) {
    @stage is :listed(notice) and notice.ends == max(printed, notice.issued + 24h * notice.days)
  }

  if @stage is :unlisted and @notice_end(new_end) is some(printed_end) {
    @stage = :listed(Notice.new(issued, days, printed_end))
  }
}

fn Waiting.mark_claimed(edit self) {
  // Whoever rescues an item has it for at least as long as its notice had promised.
  claim if old @stage is :listed(notice) { @item.life.spared_until >= notice.ends }

  @withdraw_notice()
  @stage = :claimed
}

fn Waiting.is_among(self, name: Str, traces: Traces) -> Bool {
  @shows_in(traces) or traces.names.has(name)
}

fn Waiting.shows_in(self, traces: Traces) -> Bool {
  claim result
    == (traces.identities.has(@item.identity) or any mark in @marks { traces.marks.has(mark) })

  traces.identities.has(@item.identity) or @marks.any(mark => traces.marks.has(mark))
}

// Takes in what now has this item's name in the waiting area.
fn Waiting.observe(edit self, seen: Survey?) {
  // Gone or changed means claimed, and it stays so.
  claim (@stage is :claimed) == (old @stage is :claimed or seen?.stamp != old @item.stamp)
  claim @stage is :claimed or @stage == old @stage

  if seen?.stamp != @item.stamp { @mark_claimed() }
  present = seen else return

  // It has new marks if the hall has been copied. If it has changed too, the old ones may still
  // lead to what has been taken from it.
  if present.stamp == @item.stamp {
    @marks = present.marks
    if present.makeup != @makeup { @parts = Map() }
    @makeup = present.makeup
  } else if present.identity != @item.identity {
    @marks.extend(present.marks)
    @parts = Map()
  }

  @item.identity = present.identity
}

pub type Ledger {
  pub readonly policy: Policy = Policy {},
  pub readonly last_run: Reading? = none,
  has_looked: Bool = false,
  lists_seasons: Bool = false,  // whether each life lists all of its seasons
  always_blocked: Set<Text> = Set(),  // those that every look, from the first, has found blocked
  pub readonly home: Map<Text, Item> = Map(),  // the items at the top and in split folders
  pub readonly waiting: Map<Text, Waiting> = Map(),
  deleted: Map<Text, Deleted> = Map(),
  pub readonly strays: Map<u64, Stray> = Map(),  // by identity, until they're found or gone
  pub readonly splits: Map<Text, Split> = Map(),
  holders: Map<Text, Size> = Map(),  // the number of the split folder that last used each
  last_number: Size = 0,             // of the latest split
}
  claim every method except [list_waiting] { @has_no_new_notice(old self) }

  // Only the clock or a chosen day moves a notice's date, and no gap is passed over without that.
  claim every method except [
    list_waiting,
    postpone_notices,
    follow_or_refuse_clock,
    follow_clock_if_right,
  ] { @has_same_notices(old self) }

  claim every method {
    @last_run?.now == (old @last_run)?.now
      or (@last_run is some(clock) and @makes_up_for_gap(old self, clock))
  }

  // These have claims of their own on where each life goes.
  claim every method except [
    observe_home,
    follow_items,
    forget_departed,
    record_deletion,
    split,
    join,
    rename_splits,
  ] { @keeps_lives(old self) }

  claim every method except [
    observe_home,
    follow_items,
    follow_strays,
    forget_strays,
    rename_splits,
    end_splits,
    recover_seasons,
  ] { identical(@strays, old @strays) }

pub Ledger is Json { is_saved = true }

pub fn Ledger.new() -> Ledger { Ledger {} }

// Brings up to date the records of a version that didn't renew seasons.
pub fn Ledger.recover_seasons(edit self) {
  claim every identity, was in old @strays { has_stray(@strays, identity, was.item.life) }

  if @lists_seasons { return }
  for _, edit item in @home { item.life.recover_seasons() }
  for _, edit record in @waiting { record.item.life.recover_seasons() }
  for _, edit stray in @strays { stray.item.life.recover_seasons() }
  for _, edit split in @splits { split.life.recover_seasons() }
  @lists_seasons = true
}

pub fn Ledger.set_policy(edit self, policy: Policy) { @policy = policy }

// Fails if there's reason to think that the clock is wrong, or was at the last run. A jump is noted
// in the records, since a restart would hide it. Otherwise it follows the clock, as below.
pub fn Ledger.follow_or_refuse_clock(edit self, clock: Reading, local: Zone) -> Size {
  claim fails == (old @last_run is some(last) and clock_check.doubt(last, clock) is not none)
  claim if succeeds { @makes_up_for_gap(old self, clock) }
  claim @has_same_items(old self)

  if edit @last_run is some(last) and clock_check.doubt(last, clock) is some(doubt) {
    if doubt is :jumped { last.was_followed_by_jump = true }
    fail doubt
  }

  @follow_clock_if_right(clock, local)
}

// Makes this the last run, and lengthens the notices for the time that has passed unseen. Returns
// the number of days by which any have moved. It does nothing if the clock looks wrong.
pub fn Ledger.follow_clock_if_right(edit self, clock: Reading, local: Zone) -> Size {
  claim if old @last_run is some(last) and clock_check.doubt(last, clock) is not none {
    identical(self, old self)
  } else {
    @last_run == clock and @makes_up_for_gap(old self, clock)
  }

  claim result > 0 or @has_same_notices(old self)
  claim @has_same_items(old self)

  if @last_run is some(last) and clock_check.doubt(last, clock) is not none { return 0 }
  previous = replace(edit @last_run, clock) else return 0
  days = clock_check.days_to_add(previous, clock)
  if days == 0 or not @waiting.any((_, record) => record.stage is :listed(_)) { return 0 }

  for _, edit record in @waiting { record.lengthen_notice(days, local) }
  days
}

// Accepts the clock as it is. That leaves no way to tell how long a notice has been up, so every
// waiting item needs a new one.
pub fn Ledger.trust_clock(edit self, clock: Reading) {
  claim every _, record in @waiting { record.stage is not :listed(_) }
  claim every name, was in old @waiting {
    if was.stage is :listed(notice) {
      @waiting.get(name) is some(record) and record.item.life.spared_until >= notice.ends
    }
  }

  for _, edit record in @waiting { record.withdraw_notice() }
  @last_run = clock
}

pub fn Ledger.mark_claimed(edit self, name: Str) { @waiting[name].mark_claimed() }

pub fn Ledger.record_parts(edit self, name: Str, take parts: Map<Int, u64>) {
  @waiting[name].parts = parts
}

pub fn Ledger.record_deletion(edit self, name: Str) {
  claim identical(@home, old @home)
  claim every other, was in old @waiting {
    other == name or identical(@waiting.get(other), some(was))
  }

  if @waiting.swap_remove(name) is some(record) {
    @deleted[name] = Deleted { life: record.item.life, split: record.split }
  }
}

// Has every notice last at least until this time.
pub fn Ledger.postpone_notices(edit self, until: Moment) {
  claim @has_same_items(old self) and @changes_only_dates(old self)
  claim @has_moved_nothing(old self) and @has_notices_until(until)
  claim every name, record in @waiting {
    if record.stage is :listed(notice) {
      (old @waiting).get(name)?.stage is some(:listed(former))
        and notice.ends == max(former.ends, until)
    }
  }

  for _, edit record in @waiting {
    if edit record.stage is :listed(notice) { notice.postpone(until) }
  }
}

// Sees that the next notice for each item that has none will last at least until this time.
pub fn Ledger.spare_unlisted(edit self, until: Moment) {
  claim @changes_only_dates(old self)
  claim every _, record in @waiting {
    if record.stage is :unlisted { record.item.life.spared_until >= until }
  }

  for _, edit record in @waiting {
    if record.stage is :unlisted { record.item.life.spare_until(until) }
  }
}

// Records that a notice has gone out. Items that were on an earlier one keep their dates.
pub fn Ledger.list_waiting(edit self, issued: Moment, new_end: Moment) {
  claim before Waiting.list(_, from, days, _) { from == issued and days == old @policy.notice_days }
  claim @has_new_notices_from(issued, old self)
  claim every name, record in @waiting {
    if record.stage is :listed(notice) {
      (old @waiting).get(name) is some(was)
        and was.notice_end(new_end) is some(printed)
        and notice.ends == max(printed, notice.issued + 24h * notice.days)
    }
  }

  claim @changes_only_dates(old self)
  claim every _, record in @waiting { record.stage is not :unlisted }

  for _, edit record in @waiting { record.list(issued, @policy.notice_days, new_end) }
}

// Whether what has this name in the waiting area should go back. That includes all that the program
// didn't put there, such as a copy that someone saved beside the original.
pub fn Ledger.should_put_back(self, name: Str) -> Bool {
  @waiting.get(name)?.stage is none | some(:claimed)
}

pub fn Ledger.begin_move(edit self, name: Str, seen: Survey, contents: u64, placement: u64) {
  require not @waiting.has(name)
  claim @waiting.get(name)?.item == (old @home).get(name) and @carries_on_from(old self)

  item = @home.swap_remove(name) else panic("only an item at home is moved")
  split = @splits.get(names.top_of(name))?.number
  Survey { marks, makeup, .. } = seen
  @waiting[name] = Waiting { item, stage: :moving, marks, makeup, contents, placement, split }
  if split is some(number) { @holders[names.top_of(name)] = number }
}

// Records where a move ended up. Either way, the item is just as it was.
pub fn Ledger.end_move(edit self, name: Str, has_arrived: Bool) {
  require @waiting.has(name), has_arrived or not @home.has(name)
  claim has_arrived or @home.get(name) == (old @waiting)[name].item
  claim if has_arrived { @waiting.get(name)?.item == (old @waiting)[name].item }

  if has_arrived {
    @waiting[name].stage = :unlisted
  } else if @waiting.swap_remove(name) is some(record) {
    @home[name] = record.item
  }
}

pub fn Ledger.moving(self) -> List<Text> {
  @waiting.filter_map((name, record) => if record.stage is :moving { copy name } else { none })
}

// Whether this is the identity of a split folder, or of an item that hasn't been claimed.
pub fn Ledger.knows(self, identity: u64?) -> Bool {
  @has_at_home(identity)
    or @waiting.any((_, each) => each.item.identity == identity and each.stage is not :claimed)
}

fn Ledger.has_at_home(self, identity: u64?) -> Bool {
  @splits.any((_, split) => split.identity == identity)
    or @home.any((_, item) => item.identity == identity)
}
