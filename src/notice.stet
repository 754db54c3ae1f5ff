// The promise that a notice makes about an item.
import json { Json }
import zone { LocalTime, Zone }
import ./life { Days }

// It keeps the period that it was issued with, so a later change of policy can't cut it short.
pub type Notice {
  pub readonly issued: Moment,
  pub readonly days: Days,
  pub readonly extra_days: Size = 0,  // what has been added for the time that passed unseen
  pub readonly ends: Moment,
}
  claim @ends >= @issued + 24h * (@days + @extra_days)

pub Notice is Json

// `printed_end` is the end of the last day that the printed notice gave. Printing can take any
// length of time, so that may be less than the full period after `issued`.
pub fn Notice.new(issued: Moment, days: Days, printed_end: Moment) -> Notice {
  claim result.issued == issued and result.days == days
  claim result.ends == max(printed_end, issued + 24h * days)

  Notice { issued, days, ends: max(printed_end, issued + 24h * days) }
}

// It's the earlier notice, though it may have been lengthened.
pub spec fn Notice.keeps(self, earlier: Notice) -> Bool {
  @issued == earlier.issued
    and @days == earlier.days
    and @extra_days >= earlier.extra_days
    and @ends >= earlier.ends
}

// Has it end at this time, unless that's sooner. Its period still counts from when it was issued.
pub fn Notice.postpone(edit self, until: Moment) {
  claim @keeps(old self) and @extra_days == old @extra_days and @ends == max(old @ends, until)

  @ends = max(@ends, until)
}

// Moves its last day later by the calendar, on which a day isn't always 24 hours.
pub fn Notice.lengthen(edit self, days: Size, local: Zone) {
  claim @keeps(old self) and @extra_days == old @extra_days + days

  @extra_days += days
  @ends =
    max(max(@ends, same_time_after(days, @ends, local)), @issued + 24h * (@days + @extra_days))
}

fn same_time_after(days: Size, moment: Moment, local: Zone) -> Moment {
  wall = local.to_local(moment)
  date = wall.date.plus_days(days) else panic("the year is before 9999")
  match local.to_moment(LocalTime { ..wall, date }) {
    :unique(latest) | :ambiguous(_, latest) | :skipped(_, latest) => latest
  }
}

test "a notice that was slow to print still lasts its full period" {
  start = Moment.epoch()
  expect Notice.new(start, 2, printed_end: start + 60h).ends == start + 60h
  expect Notice.new(start + 24h, 2, printed_end: start + 60h).ends == start + 72h
}
