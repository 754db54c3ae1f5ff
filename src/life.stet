// How long an item may sit unused, and how a rescue or a season lengthens that.
import json { Json }
import ./seasons { Month }

// A century is as good as forever, and keeps every date printable.
pub const max_days = 36_500

pub type Days = Int where 1 <= it <= max_days, "has to be from 1 to 36500 days"
type EarnedDays = Int where 0 <= it <= max_days

pub fn length_of(days: Days) -> Duration {
  claim result.ms() == days * 86_400_000

  24h * days
}

// What the caretaker has chosen for a shared folder.
pub data Policy {
  idle_days: Days = 180,   // how long an item that was never rescued may sit unused
  notice_days: Days = 30,  // how long a notice gives people
}

pub type Life {
  pub readonly last_used: Moment,
  pub readonly earned_days: EarnedDays,  // the lifetime that rescues have earned, or 0
  pub readonly spared_until: Moment,     // it isn't idle before this, whatever its lifetime
  // These are remembered, since last year's poster is often saved over, and its date with it.
  pub readonly months_used: Set<Month>,
  // The later month of each season. Other use can fill in the rest by which one was found.
  pub readonly known_seasons: Set<Month> = Set(),
}
  // Nothing that happens to an item takes away time that it had.
  claim every method {
    @last_used >= old @last_used
      and @earned_days >= old @earned_days
      and @spared_until >= old @spared_until
      and @months_used.has_all(old @months_used)
      and @known_seasons.has_all(old @known_seasons)
  }

  claim every method {
    (identical(@months_used, old @months_used) and identical(@known_seasons, old @known_seasons))
      or @is_spared_for_seasons()
  }

pub Life is Json

pub fn Life.new(last_used: Moment) -> Life {
  Life { last_used, earned_days: 0, spared_until: last_used, months_used: Set() }
}

// It has all that the earlier one had: its last use, its lifetime, its promises and its seasons.
pub spec fn Life.keeps(self, earlier: Life) -> Bool {
  @last_used >= earlier.last_used
    and @earned_days >= earlier.earned_days
    and @spared_until >= earlier.spared_until
    and (every month in earlier.months_used { @months_used.has(month) })
    and every month in earlier.known_seasons { @known_seasons.has(month) }
}

// It has all that the rescued one had, and twice its lifetime, up to a century.
pub spec fn Life.rewards(self, rescued: Life, policy: Policy) -> Bool {
  @keeps(rescued) and @earned_days >= min(2 * max(policy.idle_days, rescued.earned_days), max_days)
}

// If the folder had earned a lifetime, a thing from it has that, and stays at least as long.
pub spec fn Life.has_earnings_of(self, folder: Life) -> Bool {
  folder.earned_days == 0
    or (@earned_days >= folder.earned_days
      and @last_used >= folder.last_used
      and @spared_until >= folder.spared_until)
}

// It knows each of its seasons, whether that's a first one or renews another. After each, it's
// spared until the next is over, even if that comes a month late.
spec fn Life.is_spared_for_seasons(self) -> Bool {
  every month in @months_used {
    if seasons.is_season(@months_used, month) or seasons.is_renewal(@known_seasons, month) {
      @known_seasons.has(month) and seasons.month_of(@spared_until) > month + 13
    }
  }
}

// Whatever the periods are, a life that keeps another doesn't go idle sooner.
pub proof fn keeping_never_shortens(life: Life, earlier: Life, policy: Policy) {
  require life.keeps(earlier)
  claim life.idle_from(policy) >= earlier.idle_from(policy)
}

pub fn Life.days(self, policy: Policy) -> Days {
  claim result >= policy.idle_days and result >= @earned_days

  max(policy.idle_days, @earned_days)
}

pub fn Life.idle_from(self, policy: Policy) -> Moment {
  max(@last_used + length_of(@days(policy)), @spared_until)
}

pub fn Life.is_idle(self, policy: Policy, now: Moment) -> Bool {
  claim result
    == (now >= @spared_until
      and now >= @last_used + length_of(policy.idle_days)
      and now >= @last_used + 24h * @earned_days)

  now >= @idle_from(policy)
}

pub fn Life.record_use(edit self, now: Moment) { @last_used = max(@last_used, now) }

pub fn Life.spare_until(edit self, until: Moment) { @spared_until = max(@spared_until, until) }

// Notes months in which the item was used, and spares it until its next season if it has one.
pub fn Life.record_months(edit self, months: [Month]) {
  claim every month in months { @months_used.has(month) }
  claim @is_spared_for_seasons()
  claim every month in @known_seasons { seasons.month_of(@spared_until) > month + 13 }

  @months_used.extend(months)
  seasons.learn(edit @known_seasons, @months_used)
  if @latest_season() is some(season) { @spare_until(seasons.end_of_next(season)) }
}

pub fn Life.latest_season(self) -> Month? { @known_seasons.keys().max() }

// Older records may not list every season, but the date that it's spared until gives away the
// latest.
pub fn Life.recover_seasons(edit self) {
  claim @keeps(old self) and @is_spared_for_seasons()

  @known_seasons.add_all(@months_used.filter(month => seasons.end_of_next(month) == @spared_until))
  @record_months([])
}

// Takes over all that another record of this item had.
pub fn Life.inherit(edit self, other: Life) {
  claim @keeps(other)

  @earned_days = max(@earned_days, other.earned_days)
  @record_use(other.last_used)
  @spare_until(other.spared_until)
  @known_seasons.add_all(other.known_seasons)
  @record_months(other.months_used.keys())
}

// The same for several. Their months come all at once, since some alone could look like a season.
pub fn Life.inherit_all(edit self, others: [Life]) {
  claim every other in others { @keeps(other) }

  @record_months(others.flat_map(other => other.months_used.keys()))
  for other in others { @inherit(other) }
}

// Gives a thing, which has gone by its own files so far, its share of its folder's life.
pub fn Life.split_from(edit self, folder: Life) {
  claim if folder.earned_days > 0 {
    @has_earnings_of(folder)
      and every policy: Policy { @idle_from(policy) >= folder.idle_from(policy) }
  } else {
    @earned_days == old @earned_days and @last_used == old @last_used
  }

  claim every month in old @months_used {
    if folder.known_seasons.has(month) {
      @known_seasons.has(month) and seasons.month_of(@spared_until) > month + 13
    }
  }

  in_season = @months_used.intersection(folder.known_seasons)
  @known_seasons.add_all(in_season)

  // It has the other month of each pair too.
  @record_months(in_season.filter_map(month => seasons.year_before(folder.months_used, month)))

  if folder.earned_days == 0 { return }
  @earned_days = max(@earned_days, folder.earned_days)
  @record_use(folder.last_used)
  @spare_until(folder.spared_until)
}

// Gives this item twice the lifetime of the one that was rescued, counted from now. That's usually
// the same item, but may be one that was dragged into this folder.
pub fn Life.reward_rescue(edit self, rescued: Life, policy: Policy, now: Moment) {
  claim @days(policy) >= min(2 * rescued.days(policy), max_days)
  claim @last_used >= now and @rewards(rescued, policy)

  // Neither item goes idle sooner than it would have, even if the policy changes later.
  claim every later: Policy {
    @idle_from(later) >= rescued.idle_from(later)
      and @idle_from(later) >= (old self).idle_from(later)
  }

  @earned_days = max(@earned_days, min(2 * rescued.days(policy), max_days))
  @record_use(now)
  @inherit(rescued)
}
