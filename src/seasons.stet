// Finds a yearly pattern in the months in which an item was used.
import time

// Months are counted from January of the year 0, in UTC.
pub type Month = Int where 0 <= it < 120_000

pub fn month_of(moment: Moment) -> Month {
  date = time.date(moment)
  date.year * 12 + date.month - 1
}

pub fn name_of(month: Month) -> Str { time.month_names[month % 12] }

// The rule for a first season, as NOTES.md gives it: the item was used in this month and 11 to 13
// months before, with two whole months' rest somewhere between.
pub spec fn is_season(used: Set<Month>, month: Month) -> Bool {
  used.has(month) and any earlier in used {
    11 <= month - earlier <= 13 and has_rest_between(used, earlier, month)
  }
}

// Use in this month renews one of these seasons, whatever use came between.
pub spec fn is_renewal(known: Set<Month>, month: Month) -> Bool {
  any season in known { 11 <= month - season <= 13 }
}

spec fn has_rest_between(used: Set<Month>, earlier: Month, later: Month) -> Bool {
  any rest in earlier + 1..later - 1 { not used.has(rest) and not used.has(rest + 1) }
}

// Whether use in this month was a return: it was also used a year earlier, give or take a month as
// Easter needs, and in between it lay unused for two whole months. Without that rest it's just in
// steady use, and has no season to wait for.
pub fn is_return(used: Set<Month>, month: Month) -> Bool {
  claim if used.has(month) { result == is_season(used, month) }

  for earlier in max(month - 13, 0)..month - 10 {
    invariant every tried in max(month - 13, 0)..earlier {
      not (used.has(tried) and has_rest_between(used, tried, month))
    }

    if not used.has(earlier) { continue }
    for rest in earlier + 1..month - 1 {
      invariant every tried in earlier + 1..rest { used.has(tried) or used.has(tried + 1) }

      if not used.has(rest) and not used.has(rest + 1) { return true }
    }
  }

  false
}

// Returns the first month of use that's a year before this one, give or take a month.
pub fn year_before(used: Set<Month>, month: Month) -> Month? {
  used.keys().filter(earlier => 11 <= month - earlier <= 13).min()
}

// Adds the seasons that these months of use show to those that are known.
pub fn learn(edit known: Set<Month>, used: Set<Month>) {
  claim known.has_all(old known)
  claim every month in used {
    if is_season(used, month) or is_renewal(known, month) { known.has(month) }
  }

  claim every month in known {
    (old known).has(month)
      or is_season(used, month)
      or (used.has(month) and is_renewal(known, month))
  }

  months = used.keys().sorted()  // Each renewal can lead to the next.
  for at, month in months {
    invariant every done in months[..at] {
      if is_season(used, done) or is_renewal(known, done) { known.has(done) }
    }

    if is_return(used, month) or known.any(season => 11 <= month - season <= 13) {
      known.add(month)
    }
  }
}

// When the next season after this one has passed, even if it comes a month late.
pub fn end_of_next(season: Month) -> Moment {
  claim every later: Moment { (later < result) == (month_of(later) <= season + 13) }

  month = season + 14
  first_day = time.Date.of(month / 12, month % 12 + 1, 1) else panic("the year is before 9998")

  first_day.start_of_day()
}
