// The promise that a notice makes about an item.
import json { Json }
import ./life { Days }

// It keeps the period that it was issued with, so a later change of policy can't cut it short.
pub type Notice { pub readonly issued: Moment, pub readonly days: Days, pub readonly ends: Moment }
  claim @ends >= @issued + 24h * @days

pub Notice is Json

// `printed_end` is the end of the last day that the printed notice gave. Printing can take any
// length of time, so that may be less than the full period after `issued`.
pub fn Notice.new(issued: Moment, days: Days, printed_end: Moment) -> Notice {
  claim result.issued == issued and result.days == days
  claim result.ends >= printed_end

  Notice { issued, days, ends: max(printed_end, issued + 24h * days) }
}

test "a notice that was slow to print still lasts its full period" {
  start = Moment.epoch()
  expect Notice.new(start, 2, printed_end: start + 60h).ends == start + 60h
  expect Notice.new(start + 24h, 2, printed_end: start + 60h).ends == start + 72h
}
