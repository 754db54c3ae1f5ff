// Notices whose last day the caretaker has chosen.
import exec { Script }
import server/scenarios { CommandResult, check_concurrent, move_clock, start_command, wait }
import ./hall {
  boot, drag, in_empty_hall, listing, on_day, outlook, output_of, put, put_dated, records, rescued,
  restart_at, run_on_hall, set_mode, split_folder, tidy, wait_until,
}

// It's noon on 10 January 2030. Posters and rota.ods are waiting, and Quiz goes idle on the 16th.
fn with_two_waiting(story: fn()) {
  in_empty_hall(() => {
    for path in ["Posters/a.pdf", "rota.ods"] { put_dated(path, "2020-05-04") }
    put_dated("Quiz/b.odt", "2029-07-20")
    expect tidy() == "Moved to Leaving Soon: Posters\nMoved to Leaving Soon: rota.ods\n"
    story()
  })
}

fn move_quiz() {
  on_day("2030-01-20")
  expect tidy() == "Moved to Leaving Soon: Quiz\n"
}

const posters = "  Posters (last used May 2020)\n"
const quiz = "  Quiz (last used July 2029)\n"
const rota = "  rota.ods (last used May 2020)\n"

fn under(day: Str, lines: Str) -> Text { "\nTo be deleted after {day}:\n{lines}" }

// The part of a page that lists the items.
fn list_on(page: Str) -> Text {
  copy (page.cut_text("as long as before.\n").1 else panic("something is listed"))
}

fn plain_notice() -> Text { list_on(output_of("notice")) }

fn choose(day: Str) -> Text { list_on(output_of("notice --last-day {day}")) }

// The same, for a day that's too soon for some of the items.
fn choose_too_soon(day: Str, warning: Str) -> Text {
  result = run_on_hall("notice --last-day {day}")
  expect result.exit_code == 0
  expect result.stderr == "leaving-soon: {warning}, as no notice may be cut short\n"
  list_on(result.stdout)
}

fn expect_both_to_go_after(day: Str) {
  for name in ["Posters", "rota.ods"] { expect outlook(name) == "to be deleted after {day}" }
}

const both_deleted = "Deleted: Posters\nDeleted: rota.ods\n"

test "what's unclaimed is deleted once the chosen day ends, at local midnight" with scenarios {
  with_two_waiting(() => {
    expect choose("2030-03-31") == under("Sunday 31 March 2030", posters + rota)
    expect_both_to_go_after("Sunday 31 March 2030")
    on_day("2030-02-10")
    expect tidy() == "Moved to Leaving Soon: Quiz\n"
    wait_until("2030-03-31T22:59:00Z")
    expect tidy() == ""
    wait(1m)
    expect tidy() == both_deleted
    expect outlook("Quiz") == "not on a notice yet"
  })
}

test "items that were listed before get the chosen day too" with scenarios {
  with_two_waiting(() => {
    expect plain_notice() == under("Saturday 9 February 2030", posters + rota)
    move_quiz()
    expect choose("2030-03-01") == under("Friday 1 March 2030", posters + quiz + rota)
    on_day("2030-02-20")
    expect tidy() == ""
    on_day("2030-03-02")
    expect tidy() == "Deleted: Posters\nDeleted: Quiz\nDeleted: rota.ods\n"
  })
}

test "a later plain notice repeats the chosen day, and gives newcomers the usual period"
    with scenarios {
  with_two_waiting(() => {
    _ = choose("2030-03-31")
    move_quiz()
    expect plain_notice()
      == under("Tuesday 19 February 2030", quiz) + under("Sunday 31 March 2030", posters + rota)
    on_day("2030-02-20")
    expect tidy() == "Deleted: Quiz\n"
  })
}

test "a chosen day changes no date until lp accepts the notice" with scenarios {
  with_two_waiting(() => {
    _ = plain_notice()
    on_day("2030-01-11")
    Exec.register("lp", each(Script { steps: [:read_to_end], code: 1 }, Script { runnable: false }))
    expect run_on_hall("notice --last-day 2030-03-31 --print").exit_code == 1
    expect_both_to_go_after("Saturday 9 February 2030")
    Exec.register("lp", Script { steps: [:read_to_end] })
    expect output_of("notice --last-day 2030-03-31 --print") == ""
    expect_both_to_go_after("Sunday 31 March 2030")
  })
}

test "a day that isn't a real one, written as YYYY-MM-DD, is a wrong command line" with scenarios {
  with_two_waiting(() => {
    for day in [
      "31/03/2030", "2030-02-30", "2030-02-29", "2030-13-01", "2030-3-31", "20300331", "30-03-31",
      "+030-03-31", "2030-03-31T12:00:00Z", " 2030-03-31", "tomorrow", "",
    ] {
      result = run_on_hall("notice --last-day '{day}'")
      expect (result.exit_code, result.stdout) == (2, "")
    }

    expect outlook("Posters") == "not on a notice yet"
  })
}

fn expect_day_refused(day: Str, reason: Str) {
  before = records()
  expect run_on_hall("notice --last-day {day}")
    == CommandResult { exit_code: 1, stderr: "leaving-soon: the last day, {day}, is {reason}\n" }
  expect records() == before
}

const too_far = "more than 365 days after today"

test "a day that's over, or more than 365 days ahead, is refused" with scenarios {
  with_two_waiting(() => {
    for day in ["2030-01-09", "0001-01-01"] { expect_day_refused(day, "already over") }
    for day in ["2031-01-11", "9999-12-31"] { expect_day_refused(day, too_far) }
    expect outlook("Posters") == "not on a notice yet"
  })
}

test "the days that may be chosen go by the local calendar" with scenarios {
  with_two_waiting(() => {
    _ = plain_notice()
    wait_until("2030-06-01T22:59:00Z")
    expect_day_refused("2031-06-02", too_far)
    expect choose("2030-06-01") == under("Saturday 1 June 2030", posters + rota)
    wait(1m)
    expect_day_refused("2030-06-01", "already over")
    expect choose("2031-06-02") == under("Monday 2 June 2031", posters + rota)
  })
}

test "a day that's refused doesn't save the dates that a gap has moved" with scenarios {
  with_two_waiting(() => {
    _ = plain_notice()
    restart_at("2030-01-30T12:00:00Z")
    expect_day_refused("2030-01-29", "already over")
  })
}

test "a clock that's put forward is noted, even if it makes the day look over" with scenarios {
  with_two_waiting(() => {
    move_clock(24h * 100)
    result = run_on_hall("notice --last-day 2030-03-31")
    expect (result.exit_code, result.stdout) == (1, "") and result.stderr.contains("put forward")
    boot("second")
    expect run_on_hall("tidy").stderr.contains("put forward")
  })
}

test "a rescued item stays at least until the chosen day has ended" with scenarios {
  with_two_waiting(() => {
    expect choose("2031-01-10") == under("Friday 10 January 2031", posters + rota)
    on_day("2030-01-11")
    drag("Leaving Soon/Posters", "Posters")
    expect tidy() == rescued("Posters")
    expect outlook("Posters")
      == "last used 11 January 2030, stays until 11 January 2031 (earned 360 days)"
  })
}

test "the chosen day isn't given to a copy, or to what was rescued before it" with scenarios {
  with_two_waiting(() => {
    if each(true, false) { _ = plain_notice() }
    drag("Leaving Soon/rota.ods", "rota.ods")
    expect choose("2031-01-10") == under("Friday 10 January 2031", posters)
    put("Posters/a.pdf")
    expect tidy() == rescued("Posters") + rescued("rota.ods")
    for name in ["Posters", "rota.ods"] {
      expect outlook(name)
        == "last used 10 January 2030, stays until 5 January 2031 (earned 360 days)"
    }
  })
}

test "a thing from a split folder gets the chosen day" with scenarios {
  with_two_waiting(() => {
    split_folder("Quiz")
    on_day("2030-01-20")
    expect tidy() == "Moved to Leaving Soon: Quiz/b.odt\n"
    thing = "  Quiz/b.odt (last used July 2029)\n"
    expect choose("2030-03-01") == under("Friday 1 March 2030", posters + thing + rota)
    on_day("2030-03-02")
    expect tidy() == "Deleted: Posters\nDeleted: Quiz/b.odt\nDeleted: rota.ods\n"
    expect listing() == "Quiz" and listing("Quiz") == "" and listing("Leaving Soon") == ""
  })
}

test "a chosen day moves later for a computer that's been off" with scenarios {
  with_two_waiting(() => {
    _ = choose("2030-03-31")
    restart_at("2030-01-30T11:59:00Z")
    wait(1m)
    expect tidy()
      == "The computer was off for a long time, so notices run 12 days longer.\n"
        + "Moved to Leaving Soon: Quiz\n"
    expect_both_to_go_after("Friday 12 April 2030")
  })
}

test "a gap doesn't move a day that's chosen after it" with scenarios {
  with_two_waiting(() => {
    _ = plain_notice()
    restart_at("2030-01-30T12:00:00Z")
    expect choose("2030-03-31") == under("Sunday 31 March 2030", posters + rota)
    expect_both_to_go_after("Sunday 31 March 2030")
  })
}

test "a chosen day doesn't cut short a newcomer's period, or start another's again" with scenarios {
  with_two_waiting(() => {
    _ = plain_notice()
    move_quiz()
    expect choose_too_soon("2030-02-18", "1 item has a later day than Monday 18 February 2030")
      == under("Monday 18 February 2030", posters + rota) + under("Tuesday 19 February 2030", quiz)
    on_day("2030-02-19")
    expect tidy() == both_deleted
    on_day("2030-02-20")
    expect tidy() == "Deleted: Quiz\n"
  })
}

test "a chosen day brings no date forward, even that of a withdrawn notice" with scenarios {
  with_two_waiting(() => {
    _ = choose("2030-03-31")
    if each(true, false) { _ = output_of("setup --trust-clock") }
    move_quiz()
    expect choose_too_soon("2030-03-01", "2 items have a later day than Friday 1 March 2030")
      == under("Friday 1 March 2030", quiz) + under("Sunday 31 March 2030", posters + rota)
    expect_both_to_go_after("Sunday 31 March 2030")
    on_day("2030-03-31")
    expect tidy() == "Deleted: Quiz\n"
  })
}

// Posters and rota.ods are on a notice for 9 February, and Quiz is on none. It's 20 January.
fn with_quiz_unlisted(story: fn()) {
  with_two_waiting(() => {
    _ = plain_notice()
    move_quiz()
    story()
  })
}

fn expect_old_dates() {
  expect_both_to_go_after("Saturday 9 February 2030")
  expect outlook("Quiz") == "not on a notice yet"
  expect plain_notice()
    == under("Saturday 9 February 2030", posters + rota) + under("Tuesday 19 February 2030", quiz)
}

test "a notice whose output is lost leaves no trace of the chosen day" with scenarios {
  with_quiz_unlisted(() => {
    process = start_command("notice hall --last-day 2030-03-31")
    process.close_output()
    expect process.wait_for_exit(1m) == 1
    expect_old_dates()
  })
}

test "whatever fails, a day that has been printed stands, and the dates move together"
    with scenarios {
  with_quiz_unlisted(() => {
    result = simulate(() => run_on_hall("notice --last-day 2030-03-31"))
    was_printed = result.stdout.contains("31 March")
    if result.exit_code == 0 {
      expect outlook("Quiz") == "to be deleted after Sunday 31 March 2030"
    }

    if not was_printed { expect outlook("Quiz") == "not on a notice yet" }

    // A run that's cut short just before it prints can't be told from one that is just after.
    if not was_printed and outlook("Posters").contains("February") { return expect_old_dates() }
    expect_both_to_go_after("Sunday 31 March 2030")
    expect plain_notice() == under("Sunday 31 March 2030", posters + quiz + rota)
  })
}

test "a command during a notice with a chosen day acts as if it came before or after"
    with scenarios {
  other = each("tidy hall", "notice hall --last-day 2030-03-01")
  with_quiz_unlisted(() => {
    on_day("2030-02-10")
    check_concurrent("notice hall --last-day 2030-03-31", other, reads: ["status hall"])
  })
}

test "status gives the page's day even for what can't be looked through" with scenarios {
  with_two_waiting(() => {
    split_folder("Quiz")
    on_day("2030-01-20")
    _ = tidy()
    for name in ["Posters", "Quiz"] { set_mode("Leaving Soon/{name}", 0) }
    (page, day) = if each(true, false) {
      (choose("2030-03-31"), "Sunday 31 March 2030")
    } else {
      (plain_notice(), "Tuesday 19 February 2030")
    }

    expect page == under(day, posters + "  Quiz/b.odt (last used July 2029)\n" + rota)
    expect_both_to_go_after(day)
    expect outlook("Quiz/b.odt") == "to be deleted after {day}"
    expect output_of("status").count(": left alone, as ") == 2
  })
}
