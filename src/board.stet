// Prints the notice for the board, which is what starts an item's notice period.
part board_terms

import error
import exec
import io
import time { Date }
import zone { Zone }
import ./clock_check { Reading }
import ./ledger { Ledger }
import ./life { Policy }
import ./share { Share }
import ./words { date, last_day, shown }

pub type Output = standard_output | printer

pub fn issue_notice(
  share: Share,
  place: Str,
  output: Output,
  chosen_day: Date?,
  local: Zone,
  clock: Reading,
) {
  claim before Ledger.list_waiting(_, issued, _) { was_read_after_printing(issued) }
  claim before Share.save(_, saved) { has_only_printed_notices(saved) }
  claim before Share.save(_, saved) { agrees_with_page(saved) }
  claim before Share.save(folder, saved) { saved.accounts_for_lives(folder) }
  claim before Share.save(_, saved) { rescues_and_uses_nothing(saved) }

  // A chosen day is in the saved records before it's on a page, and stays there once it is. One
  // that's refused changes nothing, and one that can't be printed is taken back.
  claim before print(_, _) { has_saved_chosen_day() }
  claim before Share.save(_, saved) { keeps_printed_day(saved) }
  claim if end_of_chosen failed { Share.save never called and print never called }
  claim before Share.save(_, saved) { takes_back_unprinted_day(saved) }

  now = clock.now
  (former, extra_days) = share.load_or_refuse_clock(clock, local)
  chosen_end = end_of_chosen(chosen_day, local, now)

  // Dates that a gap has moved are saved before they're printed, but not if the day was refused.
  if extra_days > 0 { share.save(former) }

  var ledger = copy former
  ledger.observe_area(share.look_at_area(ledger))
  usual_end = end_of_usual_period(ledger.policy, local, now)
  if chosen_end is some(end) {
    ledger.postpone_notices(end)
    new_end = max(usual_end, end)
    listed = lines(ledger, new_end)
    save_and_print(share, promising(ledger, end), former, text(listed, place, local, now), output)
    start_periods(edit ledger, Clock.now(), new_end)
    share.save(ledger)
    warn_of_later_days(listed, end, local)
  } else {
    // A crash before the save just means printing it again.
    print(text(lines(ledger, usual_end), place, local, now), output)
    start_periods(edit ledger, Clock.now(), usual_end)
    share.save(ledger)
  }
}

// The records to keep while a chosen day is being printed. Those items that aren't on a notice yet
// get no earlier day on their next one.
fn promising(ledger: Ledger, end: Moment) -> Ledger {
  proved require ledger.has_notices_until(end)
  claim result.promises(end)
  claim result.has_moved_nothing(ledger) and result.changes_only_dates(ledger)

  var promised = copy ledger
  promised.spare_unlisted(end)
  promised
}

// Gives a notice to each item on the page that had none.
fn start_periods(edit ledger: Ledger, issued: Moment, new_end: Moment) {
  claim ledger.changes_only_dates(old ledger)
  claim every loaded: Ledger {
    if (old ledger).has_moved_nothing(loaded) {
      ledger.has_new_notices_from(issued, loaded) and ledger.has_lost_only_deleted(loaded)
    }
  }

  claim every listed: List<Line> {
    if has_line_for_each(listed, old ledger, new_end) { ends_as_listed(ledger, listed) }
  }

  claim every end: Moment {
    if end <= new_end and (old ledger).has_notices_until(end) { ledger.promises(end) }
  }

  ledger.list_waiting(issued, new_end)
}

// The page may reach the board even if this run gets no further, so what it promises is saved
// first. If it isn't printed, the former records are put back.
fn save_and_print(share: Share, promised: Ledger, former: Ledger, page: Str, output: Output) {
  claim if fails { Share.save(share, former) called }

  {
    share.save(promised)
    print(page, output)
  } catch failure {
    share.save(former) catch cause {
      io.print_error("leaving-soon: couldn't take back the chosen day: {cause}")
    }

    fail failure
  }
}

const max_days_ahead = 365

// Returns when the chosen day ends, if there is one. Fails if it can't be chosen now.
fn end_of_chosen(chosen_day: Date?, local: Zone, now: Moment) -> Moment? {
  day = try chosen_day
  days_ahead = day.day_number() - local.to_local(now).date.day_number()
  if days_ahead < 0 { fail error.other("the last day, {day}, is already over") }
  if days_ahead > max_days_ahead {
    fail error.other("the last day, {day}, is more than {max_days_ahead} days after today")
  }

  end_of_day(local, day)
}

fn warn_of_later_days(listed: [Line], chosen_end: Moment, local: Zone) {
  day = last_day(local, chosen_end)
  count = listed.count(line => last_day(local, line.ends) != day)
  if count == 0 { return }
  items = count.with_noun("item has", "items have")
  io.print_error("leaving-soon: {items} a later day than {day}, as no notice may be cut short")
}

fn print(page: Str, output: Output) {
  match output {
    :standard_output => io.write_stdout(page)
    :printer => {
      options = exec.Start { output: :inherit, error: :inherit, input_permit: exec.any_input() }
      job = exec.run("lp", options, timeout: 5m, input: page.bytes)
      if job.status is not :exited(0) { fail error.other("lp didn't accept the notice") }
    }
  }
}

fn end_of_usual_period(policy: Policy, local: Zone, now: Moment) -> Moment {
  end_of_day(local, local.to_local(now + life.length_of(policy.notice_days)).date)
}

fn end_of_day(local: Zone, day: Date) -> Moment {
  next_day = day.plus_days(1) else panic("the year is before 9999")
  local.start_of_day(next_day)
}

data Line { ends: Moment, name: Text, last_used: Moment }

fn lines(ledger: Ledger, new_end: Moment) -> List<Line> {
  claim has_line_for_each(result, ledger, new_end)

  ledger.waiting
    .filter_map((name, record) => {
      ends = try record.notice_end(new_end)
      Line { ends, name, last_used: record.item.life.last_used }
    })
    .sorted_by(line => (line.ends, line.name.lower_ascii()))
}

fn text(listed: [Line], place: Str, local: Zone, now: Moment) -> Text {
  var page = "LEAVING SOON\nNotice of {date(local, now)}\n\n"
  if listed.is_empty() { return page + "Nothing is waiting to be deleted.\n" }

  page.add("""
    Nobody has used these for a long time, so they have been moved to
    {shown(place)}

    TO KEEP ONE, drag it back out of Leaving Soon, or edit it where it is.
    It will then be left alone for twice as long as before.

    """)

  var heading = ""
  for line in listed {
    day = last_day(local, line.ends)
    if day != heading { page.add("\nTo be deleted after {day}:\n") }
    heading = day
    page.add("  {shown(line.name)} (last used {local.format("%B %Y", line.last_used)})\n")
  }

  page
}
