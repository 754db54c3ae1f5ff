// Notices on a computer that has been off, or whose clock says so.
import time
import zone
import server/scenarios { move_clock, wait }
import ./hall { boot, caretaker, listing, put, restart_at }
import ./main

const london = "GMT0BST,M3.5.0/1,M10.5.0"

fn in_london(command: Str) -> Text { caretaker("TZ={london} {command}") }

fn with_notice_of(issued: Str, story: fn()) {
  scenarios.run(main.main, autostart: false, () => {
    restart_at(issued)
    put("Posters/jumble.pdf", days_old: 400)
    for command in ["setup", "tidy", "notice"] { _ = in_london(command) }
    story()
  })
}

// Posters is to be deleted after 9 February 2030, and the last tidy was at noon on 11 January.
// After a restart, Linux will have been running for 2 minutes.
fn with_january_notice(story: fn()) {
  with_notice_of("2030-01-10T12:00:00Z", () => {
    restart_at("2030-01-11T12:00:00Z")
    expect in_london("tidy") == ""
    wait(2m)
    story()
  })
}

test "a clock that gains 40 days across a restart deletes nothing" with scenarios {
  with_january_notice(() => {
    restart_at("2030-02-20T12:00:00Z")
    _ = in_london("tidy")
    expect listing("Leaving Soon") == "Posters"
  })
}

fn expect_last_day(day: Str) {
  expect in_london("status").lines().last() == "  Posters: to be deleted after {day}"
}

type Command = tidy | notice | setup | status
type HoursOff = Int where 1 <= it <= 1400
type Restarts = List<(HoursOff, Command)> where it.size <= 6  // So no gap is refused, as a year.

test "however the computer is restarted, just 8 days of each gap count towards a notice" (
  restarts: Restarts,
) with scenarios {
  local = zone.parse_posix(london) else panic("it's a zone")
  with_january_notice(() => {
    var last_day = time.Date.of(2030, 2, 9) else panic("it's a date"), gap_hours = 0
    for number, (hours, command) in restarts {
      boot("boot {number}")
      move_clock(1h * hours)
      gap_hours += hours
      extra_days = max(gap_hours - 8 * 24, 0).ceil_div(24)
      shown = last_day.plus_days(extra_days) else panic("it's soon")
      if command is not :status { (last_day, gap_hours) = (shown, 0) }

      _ = in_london(command.name)
      is_due = command is :tidy and local.to_local(Clock.now()).date > last_day
      expect listing("Leaving Soon") == if is_due { "" } else { "Posters" }
      if is_due { return }
      expect_last_day(zone.format("%A %-d %B %Y", shown.start_of_day()))
    }
  })
}
