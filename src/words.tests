import time
import zone

test "the day that a period is said to last to is the latest that's wholly in it" (
  day_number: u16,
  share_of_next_day: u16,
) {
  rules = each("UTC0", "HST10", "NZST-12NZDT,M9.5.0,M4.1.0/3", "GMT0BST,M3.5.0/1,M10.5.0")
  local = zone.parse_posix(rules) else panic("it's a zone")
  [day, next, after_next] = [0, 1, 2].map(n => {
    local.start_of_day(time.date(Moment.epoch() + 24h * (Int(day_number) + n)))
  }) else panic("there are three")

  end = next + (after_next - next) * Int(share_of_next_day) / 65_536
  expect last_day(local, end) == local.format("%A %-d %B %Y", day)
}
