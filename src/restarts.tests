// Notices on a computer that has been off, or whose clock says so.
import time
import zone
import server/scenarios {
  check_concurrent, move_clock, read_file, remove_file, run_command, start_command, wait,
}
import ./hall {
  boot, listing, london, on_london_computer, output_of, pass_days, put, records, restart_at,
  run_on_hall, tidy, wait_until,
}

fn with_notice_of(issued: Str, story: fn()) {
  on_london_computer(() => {
    restart_at(issued)
    put("Posters/jumble.pdf", days_old: 400)
    for command in ["setup", "tidy", "notice"] { _ = output_of(command) }
    story()
  })
}

// Posters is to be deleted after 9 February 2030, and the last tidy was at noon on 11 January.
// After a restart, Linux will have been running for 2 minutes.
fn with_january_notice(story: fn()) {
  with_notice_of("2030-01-10T12:00:00Z", () => {
    restart_at("2030-01-11T12:00:00Z")
    expect tidy() == ""
    wait(2m)
    story()
  })
}

fn expect_last_day(day: Str) {
  expect output_of("status").lines().last() == "  Posters: to be deleted after {day}"
}

fn expect_deletion_a_minute_after(moment: Str) {
  wait_until(moment)
  expect tidy() == ""
  wait(1m)
  expect tidy() == "Deleted: Posters\n"
}

fn longer_by(days: Str) -> Text {
  "The computer was off for a long time, so notices run {days} longer.\n"
}

test "a clock that gains 40 days across a restart deletes nothing" with scenarios {
  with_january_notice(() => {
    restart_at("2030-02-20T12:00:00Z")
    before = records()
    expect_last_day("Wednesday 13 March 2030")
    expect records() == before
    expect tidy() == longer_by("32 days")
    expect listing("Leaving Soon") == "Posters"
  })
}

test "a gap lengthens a notice once, whichever command meets it" with scenarios {
  with_january_notice(() => {
    restart_at("2030-02-20T12:00:00Z")
    first = each("tidy", "notice", "setup")
    printed = output_of(first)
    expect printed.contains("was off") == (first == "tidy")
    expect printed.contains("13 March") == (first == "notice")
    expect tidy() == ""
    expect output_of("notice").contains("after Wednesday 13 March 2030")
    expect_deletion_a_minute_after("2030-03-13T23:59:00Z")
  })
}

test "8 unseen days count in full, and a minute more adds a day" with scenarios {
  (now, printed, last_day) = each(
    ("2030-01-19T12:02:00Z", copy "", "Saturday 9 February 2030"),
    ("2030-01-19T12:03:00Z", longer_by("1 day"), "Sunday 10 February 2030"),
  )
  with_january_notice(() => {
    restart_at(now)
    expect tidy() == printed
    expect_last_day(last_day)
  })
}

test "part of a second that Linux has been running isn't taken as unseen" with scenarios {
  with_january_notice(() => {
    boot("second")
    move_clock(24h * 55)
    expect_last_day("Thursday 28 March 2030")
  })
}

test "the time that Linux has been running counts, even if it gives no boot ID" with scenarios {
  (days_up, printed) = each(
    (39, copy "Deleted: Posters\n"),
    (30, longer_by("2 days") + "Deleted: Posters\n"),
    (21, longer_by("11 days")),
  )
  with_january_notice(() => {
    pass_days(days_up)
    restart_at("2030-02-20T12:00:00Z")
    if each(true, false) { remove_file("/proc/sys/kernel/random/boot_id") }
    expect tidy() == printed
  })
}

test "a notice that's lengthened into or out of summer time still ends at midnight" with scenarios {
  (issued, restarted, last_day, last_minute) = each(
    (
      "2030-02-10T12:00:00Z",
      "2030-03-22T11:59:00Z",
      "Saturday 13 April 2030",
      "2030-04-13T22:59:00Z",
    ),
    (
      "2030-09-10T12:00:00Z",
      "2030-10-20T11:59:00Z",
      "Monday 11 November 2030",
      "2030-11-11T23:59:00Z",
    ),
  )
  with_notice_of(issued, () => {
    restart_at(restarted)
    expect tidy() == longer_by("32 days")
    expect_last_day(last_day)
    expect_deletion_a_minute_after(last_minute)
  })
}

test "the hour that summer time skips isn't taken from a notice's period" with scenarios {
  with_notice_of("2030-02-10T23:29:30Z", () => {
    restart_at("2030-03-22T23:29:00Z")
    expect tidy() == longer_by("32 days")
    expect_last_day("Saturday 13 April 2030")
    expect_deletion_a_minute_after("2030-04-13T23:29:00Z")
  })
}

test "a gap doesn't lengthen a notice that's issued after it" with scenarios {
  with_january_notice(() => {
    _ = output_of("setup --trust-clock")
    restart_at("2030-02-20T12:00:00Z")
    if each(true, false) { expect tidy() == "" }
    _ = output_of("notice")
    expect tidy() == ""
    expect_last_day("Friday 22 March 2030")
  })
}

test "a clock that looks wrong moves no date, and setup doesn't make it look right" with scenarios {
  with_january_notice(() => {
    restart_at(each("2031-02-20T12:00:00Z", "2030-01-01T12:00:00Z"))
    before = records()
    _ = output_of("setup")
    expect run_on_hall("tidy").exit_code == 1 and records() == before
    expect_last_day("Saturday 9 February 2030")
  })
}

test "the later date is saved even if nothing can be printed" with scenarios {
  with_january_notice(() => {
    restart_at("2030-02-20T12:00:00Z")
    process = start_command("{each("tidy", "notice")} hall")
    process.close_output()
    expect process.wait_for_exit(1m) != 0
    restart_at("2030-01-12T12:00:00Z")
    expect_last_day("Wednesday 13 March 2030")
  })
}

test "whatever fails in the run that meets a gap, it counts once" with scenarios {
  first = each("tidy", "notice", "setup")
  with_january_notice(() => {
    restart_at("2030-02-20T06:00:00Z")
    _ = simulate(() => run_on_hall("{first}"))
    restart_at("2030-02-20T12:00:00Z")
    _ = tidy()
    expect_last_day("Wednesday 13 March 2030")
  })
}

test "two runs that meet a gap together count it once" with scenarios {
  with_january_notice(() => {
    restart_at("2030-02-20T12:00:00Z")
    check_concurrent("tidy hall", "{each("tidy", "setup")} hall", reads: ["status hall"])
  })
}

type Command = tidy | notice | setup | status
type HoursOff = Int where 1 <= it <= 1400
type Restarts = List<(HoursOff, Command)> where it.size <= 6  // So no gap is refused, as a year.

test "however the computer is restarted, just 8 days of each gap count towards a notice" (
  restarts: Restarts,
) with scenarios {
  local = zone.parse_posix(london) else panic("it's a zone")
  with_january_notice(() => {
    var last_day = time.Date.of(2030, 2, 9) else panic("it's a date"), gap_hours = 0
    for number, (hours, command) in restarts {
      boot("boot {number}")
      move_clock(1h * hours)
      gap_hours += hours
      extra_days = max(gap_hours - 8 * 24, 0).ceil_div(24)
      shown = last_day.plus_days(extra_days) else panic("it's soon")
      if command is not :status { (last_day, gap_hours) = (shown, 0) }

      _ = output_of(command.name)
      is_due = command is :tidy and local.to_local(Clock.now()).date > last_day
      expect listing("Leaving Soon") == if is_due { "" } else { "Posters" }
      if is_due { return }
      expect_last_day(zone.format("%A %-d %B %Y", shown.start_of_day()))
    }
  })
}
