// All that the program remembers about a shared folder, and how it learns from each look at it.
part ledger_holders, ledger_namesakes, ledger_splits, ledger_strays, ledger_terms

import json { Json }
import zone { Zone }
import ./clock_check { Reading }
import ./life { Days, Life, Policy }
import ./looks { Clues, Look, Traces }
import ./names
import ./notice { Notice }
import ./seasons
import ./survey { ClaimedParts, Sought, Survey }
import ./tracer { Change, Tracer }

// The stamp in a record whose item hasn't been surveyed as it now is. No survey is expected to give
// it, so the next one counts as use.
const unknown_stamp: u64 = 0

pub data Item {
  identity: u64,
  inode: Int? = none,  // If it's known, this makes the item quicker to find inside a folder.
  stamp: u64,
  life: Life,
}

// Takes in a new survey of this item.
pub fn Item.observe(edit self, seen: Survey, now: Moment) {
  claim if seen.stamp == old @stamp {
    adds_only_dates(@life, old @life, seen, now)
  } else {
    @life.last_used >= now
  }

  claim @life.keeps(old @life) and @stamp == seen.stamp and @identity == seen.identity
  claim knows_dates(@life, seen, now)

  if seen.stamp != @stamp { @record_change(seen, now) }
  @catch_up(seen, now)
  @stamp = seen.stamp
  @identity = seen.identity
  @inode = seen.inode
}

// Dates that seemed to be in the future may have been right, and the clock behind. So once one of
// them has come, the item goes by its files again, as at the first look.
fn Item.catch_up(edit self, seen: Survey, now: Moment) {
  months = seen.months_up_to(now)
  if months.any(month => not @life.months_used.has(month) or @life.last_used < seen.newest <= now) {
    @life.record_use(min(seen.newest, now))
    @life.record_months(months)
  }
}

// A change is dated when it's noticed, since a file that's copied in may bring an old date.
fn Item.record_change(edit self, seen: Survey, now: Moment) {
  claim @life.keeps(old @life)
  claim @life.last_used >= now and @life.months_used.has(seasons.month_of(now))

  @life.record_use(now)

  // Its own months come first, since those of what's filed in it could hide a new season.
  @life.record_months(seen.own_months_up_to(now) + [seasons.month_of(now)])
  @life.record_months(seen.months_up_to(now))
}

// Rewards this item for the rescue of each origin. Returns whether there's a rescue to report.
fn Item.reward(edit self, origins: [Life], change: Change, policy: Policy, now: Moment) -> Bool {
  claim @life.keeps(old @life) and @stamp == old @stamp
  claim every origin in origins { @life.rewards(origin, policy) }
  claim if origins.is_empty() { identical(self, old self) }
  claim origins.is_empty() or change is :unchanged or @life.months_used.has(seasons.month_of(now))

  if origins.is_empty() { return false }

  // If it's unchanged, an earlier tidy saw it arrive, and has dated that.
  when = if change is :unchanged { @life.last_used } else { now }
  days_before = @life.days(policy)
  for origin in origins { @life.reward_rescue(origin, policy, when) }
  @life.record_months([seasons.month_of(when)])

  change is not :unchanged or @life.days(policy) > days_before
}

pub type Stage =
  | moving    // saved before the move, so that after a crash the move isn't taken for a person's
  | unlisted  // in the waiting area, but not yet on a notice
  | listed(Notice)
  | claimed  // someone has changed it or taken it, so it will never be deleted from here

pub data Waiting {
  item: Item,
  stage: Stage,
  marks: List<u64>,
  // What `survey.parts` gave for it while it had that makeup. It's empty until a tidy has asked.
  parts: Map<Int, u64> = Map(),
  makeup: u64 = 0,
  contents: u64,
  placement: u64 = 0,   // what `survey.placement` gave before the move
  split: Size? = none,  // the number of the split folder that it came from
}

pub fn Waiting.is_due(self, now: Moment) -> Bool {
  @stage is :listed(notice) and now >= notice.ends
}

// The date that was printed still stands, as the earliest that the item can go.
fn Waiting.withdraw_notice(edit self) {
  :listed(notice) = @stage else return
  @item.life.spare_until(notice.ends)
  @stage = :unlisted
}

fn Waiting.lengthen_notice(edit self, days: Size, local: Zone) {
  claim identical(self, Waiting { ..old self, stage: @stage })
  claim if old @stage is :listed(former) {
    @stage is :listed(notice)
      and notice.keeps(former)
      and notice.extra_days == former.extra_days + days
  } else {
    @stage == old @stage
  }

  if edit @stage is :listed(notice) { notice.lengthen(days, local) }
}

// When the item's notice ends, or would if it went on one that ends at `new_end`.
pub fn Waiting.notice_end(self, new_end: Moment) -> Moment? {
  match @stage {
    :listed(notice) => notice.ends
    :unlisted => max(new_end, @item.life.spared_until)
    :moving | :claimed => none
  }
}

fn Waiting.list(edit self, issued: Moment, days: Days, new_end: Moment) {
  claim if old @stage is not :unlisted { @stage == old @stage }
  claim if old @stage is :unlisted {
    @stage is :listed(notice) and notice.issued == issued and notice.days == days
  }

  // It ends at the date that was printed for it, or later only if its full period needs that.
  claim if (old self).notice_end(new_end) is some(printed) {
    @stage is :listed(notice) and notice.ends == max(printed, notice.issued + 24h * notice.days)
  }

  if @stage is :unlisted and @notice_end(new_end) is some(printed_end) {
    @stage = :listed(Notice.new(issued, days, printed_end))
  }
}

fn Waiting.mark_claimed(edit self) {
  // Whoever rescues an item has it for at least as long as its notice had promised.
  claim if old @stage is :listed(notice) { @item.life.spared_until >= notice.ends }

  @withdraw_notice()
  @stage = :claimed
}

fn Waiting.is_among(self, name: Str, traces: Traces) -> Bool {
  @shows_in(traces) or traces.names.has(name)
}

fn Waiting.shows_in(self, traces: Traces) -> Bool {
  claim result
    == (traces.identities.has(@item.identity) or any mark in @marks { traces.marks.has(mark) })

  traces.identities.has(@item.identity) or @marks.any(mark => traces.marks.has(mark))
}

// Takes in what now has this item's name in the waiting area.
fn Waiting.observe(edit self, seen: Survey?) {
  // Gone or changed means claimed, and it stays so.
  claim (@stage is :claimed) == (old @stage is :claimed or seen?.stamp != old @item.stamp)
  claim @stage is :claimed or @stage == old @stage

  if seen?.stamp != @item.stamp { @mark_claimed() }
  present = seen else return

  // It has new marks if the hall has been copied. If it has changed too, the old ones may still
  // lead to what has been taken from it.
  if present.stamp == @item.stamp {
    @marks = present.marks
    if present.makeup != @makeup { @parts = Map() }
    @makeup = present.makeup
  } else if present.identity != @item.identity {
    @marks.extend(present.marks)
    @parts = Map()
  }

  @item.identity = present.identity
}

pub type Ledger {
  pub readonly policy: Policy = Policy {},
  pub readonly last_run: Reading? = none,
  has_looked: Bool = false,
  lists_seasons: Bool = false,  // whether each life lists all of its seasons
  always_blocked: Set<Text> = Set(),  // those that every look, from the first, has found blocked
  pub readonly home: Map<Text, Item> = Map(),  // the items at the top and in split folders
  pub readonly waiting: Map<Text, Waiting> = Map(),
  deleted: Map<Text, Deleted> = Map(),
  pub readonly strays: Map<u64, Stray> = Map(),  // by identity, until they're found or gone
  pub readonly splits: Map<Text, Split> = Map(),
  holders: Map<Text, Size> = Map(),  // the number of the split folder that last used each
  last_number: Size = 0,             // of the latest split
}
  claim every method except [list_waiting] { @has_no_new_notice(old self) }

  // Only the clock or a chosen day moves a notice's date, and no gap is passed over without that.
  claim every method except [
    list_waiting,
    postpone_notices,
    follow_or_refuse_clock,
    follow_clock_if_right,
  ] { @has_same_notices(old self) }

  claim every method {
    @last_run?.now == (old @last_run)?.now
      or (@last_run is some(clock) and @makes_up_for_gap(old self, clock))
  }

  // These have claims of their own on where each life goes.
  claim every method except [
    observe_home,
    forget_departed,
    record_deletion,
    split,
    join,
    rename_splits,
  ] { @keeps_lives(old self) }

  claim every method except [
    observe_home,
    follow_strays,
    forget_strays,
    rename_splits,
    end_splits,
    recover_seasons,
  ] { identical(@strays, old @strays) }

pub Ledger is Json { is_saved = true }

pub fn Ledger.new() -> Ledger { Ledger {} }

// Brings up to date the records of a version that didn't renew seasons.
pub fn Ledger.recover_seasons(edit self) {
  claim every identity, was in old @strays { has_stray(@strays, identity, was.item.life) }

  if @lists_seasons { return }
  for _, edit item in @home { item.life.recover_seasons() }
  for _, edit record in @waiting { record.item.life.recover_seasons() }
  for _, edit stray in @strays { stray.item.life.recover_seasons() }
  for _, edit split in @splits { split.life.recover_seasons() }
  @lists_seasons = true
}

pub fn Ledger.set_policy(edit self, policy: Policy) { @policy = policy }

// Fails if there's reason to think that the clock is wrong, or was at the last run. A jump is noted
// in the records, since a restart would hide it. Otherwise it follows the clock, as below.
pub fn Ledger.follow_or_refuse_clock(edit self, clock: Reading, local: Zone) -> Size {
  claim fails == (old @last_run is some(last) and clock_check.doubt(last, clock) is not none)
  claim if succeeds { @makes_up_for_gap(old self, clock) }
  claim @has_same_items(old self)

  if edit @last_run is some(last) and clock_check.doubt(last, clock) is some(doubt) {
    if doubt is :jumped { last.was_followed_by_jump = true }
    fail doubt
  }

  @follow_clock_if_right(clock, local)
}

// Makes this the last run, and lengthens the notices for the time that has passed unseen. Returns
// the number of days by which any have moved. It does nothing if the clock looks wrong.
pub fn Ledger.follow_clock_if_right(edit self, clock: Reading, local: Zone) -> Size {
  claim if old @last_run is some(last) and clock_check.doubt(last, clock) is not none {
    identical(self, old self)
  } else {
    @last_run == clock and @makes_up_for_gap(old self, clock)
  }

  claim result > 0 or @has_same_notices(old self)
  claim @has_same_items(old self)

  if @last_run is some(last) and clock_check.doubt(last, clock) is not none { return 0 }
  previous = replace(edit @last_run, clock) else return 0
  days = clock_check.days_to_add(previous, clock)
  if days == 0 or not @waiting.any((_, record) => record.stage is :listed(_)) { return 0 }

  for _, edit record in @waiting { record.lengthen_notice(days, local) }
  days
}

// Accepts the clock as it is. That leaves no way to tell how long a notice has been up, so every
// waiting item needs a new one.
pub fn Ledger.trust_clock(edit self, clock: Reading) {
  claim every _, record in @waiting { record.stage is not :listed(_) }
  claim every name, was in old @waiting {
    if was.stage is :listed(notice) {
      @waiting.get(name) is some(record) and record.item.life.spared_until >= notice.ends
    }
  }

  for _, edit record in @waiting { record.withdraw_notice() }
  @last_run = clock
}

// Brings the records up to date with what's in the waiting area.
pub fn Ledger.observe_area(edit self, area: Look) {
  claim @has_claimed_missing(old self, area)
  claim every name, record in @waiting {
    (old @waiting).get(name) is some(was) and record.follows(was, name, area)
  }

  claim every name, was in old @waiting {
    @waiting.get(name) is some(record) and record.item.life.keeps(was.item.life)
  }

  for name, edit record in @waiting {
    invariant every other, each in @waiting {
      (old @waiting).get(other) is some(was)
        and if _rest.has(other) { identical(each, was) } else { each.follows(was, other, area) }
    }

    if not area.blocks(name) { record.observe(area.found.get(name)) }
  }
}

pub fn Ledger.mark_claimed(edit self, name: Str) { @waiting[name].mark_claimed() }

pub fn Ledger.record_parts(edit self, name: Str, take parts: Map<Int, u64>) {
  @waiting[name].parts = parts
}

pub fn Ledger.record_deletion(edit self, name: Str) {
  claim identical(@home, old @home)
  claim every other, was in old @waiting {
    other == name or identical(@waiting.get(other), some(was))
  }

  if @waiting.swap_remove(name) is some(record) {
    @deleted[name] = Deleted { life: record.item.life, split: record.split }
  }
}

// Has every notice last at least until this time.
pub fn Ledger.postpone_notices(edit self, until: Moment) {
  claim @has_same_items(old self) and @changes_only_dates(old self)
  claim every name, record in @waiting {
    if record.stage is :listed(notice) {
      (old @waiting).get(name)?.stage is some(:listed(former))
        and notice.ends == max(former.ends, until)
    }
  }

  for _, edit record in @waiting {
    if edit record.stage is :listed(notice) { notice.postpone(until) }
  }
}

// Sees that the next notice for each item that has none will last at least until this time.
pub fn Ledger.spare_unlisted(edit self, until: Moment) {
  claim @changes_only_dates(old self)
  claim every _, record in @waiting {
    if record.stage is :unlisted { record.item.life.spared_until >= until }
  }

  for _, edit record in @waiting {
    if record.stage is :unlisted { record.item.life.spare_until(until) }
  }
}

// Records that a notice has gone out. Items that were on an earlier one keep their dates.
pub fn Ledger.list_waiting(edit self, issued: Moment, new_end: Moment) {
  claim before Waiting.list(_, from, days, _) { from == issued and days == old @policy.notice_days }
  claim @has_new_notices_from(issued, old self)
  claim every name, record in @waiting {
    if record.stage is :listed(notice) {
      (old @waiting).get(name) is some(was)
        and was.notice_end(new_end) is some(printed)
        and notice.ends == max(printed, notice.issued + 24h * notice.days)
    }
  }

  claim @changes_only_dates(old self)
  claim every _, record in @waiting { record.stage is not :unlisted }

  for _, edit record in @waiting { record.list(issued, @policy.notice_days, new_end) }
}

// Whether what has this name in the waiting area should go back. That includes all that the program
// didn't put there, such as a copy that someone saved beside the original.
pub fn Ledger.should_put_back(self, name: Str) -> Bool {
  @waiting.get(name)?.stage is none | some(:claimed)
}

pub fn Ledger.clues(self) -> Clues {
  Clues {
    sought: @sought(),
    claimed_parts: @claimed_parts(),
    split_folders: Set.of(@split_identities()),
  }
}

fn Ledger.claimed_parts(self) -> ClaimedParts {
  var parts = ClaimedParts {}
  for _, record in @waiting {
    if record.stage is not :claimed { continue }
    parts.inodes.extend(record.parts.keys())
    parts.identities.extend(record.parts.values())
  }

  parts
}

// What a look at the shared folder has shown of the waiting items.
pub data Rescues {
  rewarded: List<Text>,      // the items at home that have earned a longer life
  found_by_name: Set<Text>,  // the waiting items that have a namesake there
}

// Brings the records up to date with what's at the top of the shared folder.
pub fn Ledger.observe_home(edit self, look: Look, area: Look, now: Moment) -> Rescues {
  claim identical(@waiting, old @waiting) and @policy == old @policy
  claim every name, seen in look.found {
    @home.get(name) is some(item) and (old self).leads_to(item, name, seen, now)
  }

  // Nor is a life lost while its item can't be surveyed, or someone has put it in the waiting area.
  claim every former, was in old @home {
    if look.blocks(former) or area.identities().has(was.identity) {
      @home.get(former) is some(item) and item.life.keeps(was.life)
    }
  }

  claim every name, blocked in look.blocked {
    every _, was in old @home {
      if blocked.identity == was.identity and not look.found.has(name) {
        @home.get(name) is some(item) and item.life.keeps(was.life)
      }
    }
  }

  claim @has_strays_of(old self, look)

  former_lives = tracer.lives_by_identity(@home.values())
  var home = @out_of_sight(look, area, former_lives), rewarded = List<Text>()
  namesakes = @namesakes(look, area)
  (by_disk, by_name) = (Tracer.new(@waiting), @lives_by_name(namesakes))
  for name, seen in look.found {
    invariant every done, found in look.found {
      _rest.has(done) or (home.get(done) is some(item) and @leads_to(item, done, found, now))
    }

    (item, is_rescued) = @follow(name, seen, former_lives, by_disk, by_name, now)
    if is_rescued { rewarded.push(name) }
    home[name] = item
  }

  add_strays(edit @strays, @home, look)
  @home = home
  @always_blocked = Set.of(look.blocked.keys().filter(name => @is_first_look_at(name)))
  @deleted = @deleted_with_unseen_copies(look)
  @has_looked = true
  Rescues { rewarded, found_by_name: Set.of(namesakes.map(namesake => namesake.origin)) }
}

// Drops the records of claimed items that are back, or gone for good. Call it after `observe_home`,
// which passes their lives on. `found_by_name` are the ones that had namesakes before that.
pub fn Ledger.forget_departed(edit self, area: Look, home: Look, found_by_name: Set<Text>) {
  claim identical(@home, old @home)
  claim every name, was in old @waiting {
    if was.stage is not :claimed
        or area.identities().has(was.item.identity)
        or home.blocked_identities().has(was.item.identity) {
      identical(@waiting.get(name), some(was))
    }
  }

  // Nor is a rescued item given up for gone while it may be somewhere that wasn't surveyed at home.
  claim every name, was in old @waiting {
    identical(@waiting.get(name), some(was))
      or was.is_found_in(name, home)
      or home.entered.has(name)
      or found_by_name.has(name)
      or (home.blocked.is_empty() and area.blocked.is_empty() and not was.is_found_in(name, area))
  }

  if not @waiting.any((_, record) => record.stage is :claimed) { return }
  identities = area.identities().union(home.blocked_identities())
  is_any_blocked = not (home.blocked.is_empty() and area.blocked.is_empty())
  (at_home, in_area) = (home.traces(), area.traces())
  prove every name, was in @waiting {
    if was.stage is :claimed and was.is_among(name, at_home) { was.is_found_in(name, home) }
  }

  prove every name, was in @waiting {
    if was.is_found_in(name, area) { was.is_among(name, in_area) }
  }

  @waiting.retain((name, record) => {
    is_back = record.is_among(name, at_home) or home.entered.has(name) or found_by_name.has(name)
    record.stage is not :claimed
      or identities.has(record.item.identity)
      or area.blocked.has(name)
      or home.blocked.has(name)
      or (not is_back and (is_any_blocked or record.is_among(name, in_area)))
  })
}

// Returns the records to keep for items that are still about, though they weren't surveyed at home:
// those that are blocked, and those that someone has put in the waiting area.
fn Ledger.out_of_sight(
  self,
  look: Look,
  area: Look,
  former_lives: Map<u64, Life>,
) -> Map<Text, Item> {
  claim every name, was in @home {
    if look.blocks(name) or area.identities().has(was.identity) {
      result.get(name) is some(item) and item.life.keeps(was.life)
    }
  }

  claim every name, blocked in look.blocked {
    if blocked.identity is some(identity) and former_lives.get(identity) is some(life) {
      result.get(name) is some(item) and item.life.keeps(life)
    }
  }

  in_area = area.identities()
  unentered = @splits_still_about(look, area).difference(look.entered)
  var kept = @home
  kept.retain((name, item) => {
    look.blocks(name) or in_area.has(item.identity) or unentered.has(names.top_of(name))
  })

  for name, blocked in look.blocked {
    identity = blocked.identity else continue
    life = former_lives.get(identity) else continue

    // If it's been renamed, that's use, which is dated once it can be surveyed.
    edit item = kept.get_or_insert(name, Item { identity, stamp: unknown_stamp, life })
    if item.identity != identity { item.inode = none }
    item.identity = identity
    item.life.inherit(life)
  }

  kept
}

// Returns the new record of an item that's at home, and whether there's a rescue to report.
fn Ledger.follow(
  self,
  name: Str,
  seen: Survey,
  former_lives: Map<u64, Life>,
  by_disk: Tracer,
  by_name: Map<Text, List<Life>>,
  now: Moment,
) -> (Item, Bool) {
  proved require identical(by_disk.waiting, @waiting)
  proved require every origin, was in @waiting {
    if @is_named_for(origin, name, seen) { gives(by_name, name, was.item.life) }
  }

  proved require every _, was in @home {
    former_lives.get(was.identity) is some(life) and life.keeps(was.life)
  }

  claim @leads_to(result.0, name, seen, now)

  var item = @recognize(name, seen, former_lives.get(seen.identity), now)
  prove @passes_lives_to(item.life, name, seen)
  change = @change_in(name, seen)
  var origins = by_disk.origins(seen, change)
  if change is not :unchanged and by_name.get(name) is some(lives) { origins.extend(lives) }
  is_rescued = item.reward(origins, change, @policy, now)
  prove @passes_lives_to(item.life, name, seen)
  prove @rewards_rescues_in(item.life, name, seen)
  item.observe(seen, now)
  prove @passes_lives_to(item.life, name, seen)
  prove @rewards_rescues_in(item.life, name, seen)
  (item, is_rescued)
}

// Finds the record to carry on with. `former` is the life that this very file or folder had, under
// any name. Someone who renames an item is using it, and it keeps what it has earned, even if it
// takes another's name.
fn Ledger.recognize(self, name: Str, seen: Survey, former: read Life?, now: Moment) -> Item {
  claim if @home.get(name) is some(known) {
    result.stamp == known.stamp
      and result.life.keeps(known.life)
      and if known.stamp == seen.stamp { identical(result, known) }
  }

  claim if former is some(life) and @home.get(name)?.stamp != seen.stamp { result.life.keeps(life) }

  if @home.get(name) is some(known) {
    var item = known
    if seen.stamp != known.stamp and former is some(life) { item.life.inherit(life) }
    return item
  }

  life = former else return @newcomer(name, seen, now)
  var item = Item { identity: seen.identity, stamp: seen.stamp, life }
  item.record_change(seen, now)
  item
}

fn Ledger.change_in(self, name: Str, seen: Survey) -> Change {
  known = @home.get(name) else return :new
  if known.stamp == seen.stamp { :unchanged } else { :changed }
}

fn Ledger.is_first_look_at(self, name: Str) -> Bool { not @has_looked or @always_blocked.has(name) }

// At the first look there are only the files' dates to go by, and after that anything new has just
// been put there.
fn Ledger.newcomer(self, name: Str, seen: Survey, now: Moment) -> Item {
  var life = Life.new(if @is_first_look_at(name) { date_by_files(seen, now) } else { now })
  life.record_months(seen.own_months_up_to(now))  // These come first, as in `record_change`.
  life.record_months(seen.months_up_to(now))
  Item { identity: seen.identity, stamp: seen.stamp, life }
}

// A date in the future mustn't keep an item for ever, and some disks can hold one that's too far
// back to be written in the records.
fn date_by_files(seen: Survey, now: Moment) -> Moment { min(max(seen.newest, Moment.epoch()), now) }

pub fn Ledger.begin_move(edit self, name: Str, seen: Survey, contents: u64, placement: u64) {
  require not @waiting.has(name)
  claim @waiting.get(name)?.item == (old @home).get(name)

  item = @home.swap_remove(name) else panic("only an item at home is moved")
  split = @splits.get(names.top_of(name))?.number
  Survey { marks, makeup, .. } = seen
  @waiting[name] = Waiting { item, stage: :moving, marks, makeup, contents, placement, split }
  if split is some(number) { @holders[names.top_of(name)] = number }
}

// Records where a move ended up. Either way, the item is just as it was.
pub fn Ledger.end_move(edit self, name: Str, has_arrived: Bool) {
  require @waiting.has(name), has_arrived or not @home.has(name)
  claim has_arrived or @home.get(name) == (old @waiting)[name].item
  claim if has_arrived { @waiting.get(name)?.item == (old @waiting)[name].item }

  if has_arrived {
    @waiting[name].stage = :unlisted
  } else if @waiting.swap_remove(name) is some(record) {
    @home[name] = record.item
  }
}

pub fn Ledger.moving(self) -> List<Text> {
  @waiting.filter_map((name, record) => if record.stage is :moving { copy name } else { none })
}

// Whether this is the identity of a split folder, or of an item that hasn't been claimed.
pub fn Ledger.knows(self, identity: u64?) -> Bool {
  @has_at_home(identity)
    or @waiting.any((_, each) => each.item.identity == identity and each.stage is not :claimed)
}

fn Ledger.has_at_home(self, identity: u64?) -> Bool {
  @splits.any((_, split) => split.identity == identity)
    or @home.any((_, item) => item.identity == identity)
}
