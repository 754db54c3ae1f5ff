// Prints the notice for the board, which is what starts an item's notice period.
import error
import exec
import io
import time { Date }
import zone { Zone }
import ./clock_check { Reading }
import ./ledger { Ledger, changing_dates_again }
import ./life
import ./share { Share }
import ./words { date, last_day, shown }

pub type Output = standard_output | printer

pub fn issue_notice(
  share: Share,
  place: Str,
  output: Output,
  chosen_day: Date?,
  local: Zone,
  clock: Reading,
) {
  // No period starts unless the notice is out, and it's counted from a time that's read after that.
  claim before Ledger.list_waiting(_, issued, _) {
    print returned _ and after print(_, _) returned _ { Clock.now returned issued }
  }

  claim before Share.save(_, saved) {
    last Share.load returned loaded
      and if print returned _ {
        after print(_, _) returned _ {
          last Clock.now returned issued and saved.has_new_notices_from(issued, loaded)
        }
      } else {
        saved.has_no_new_notice(loaded)
      }
  }

  claim before Share.save(folder, saved) { saved.accounts_for_lives(folder) }

  // The page that was printed was made from a line for each item that has a notice. Each ends at
  // the time in its line, or later only if its full period needs that.
  claim before Share.save(_, saved) {
    if print returned _ {
      last text(listed, _, _, _) returned page
        and last print(page, _) returned _
        and every name, record in saved.waiting {
          if record.stage is :listed(promise) {
            full_period = promise.issued + 24h * promise.days
            any line in listed {
              line.name == name and promise.ends == max(line.ends, full_period)
            }
          }
        }
    }
  }

  // A chosen day is in the saved records before it's on a page, and stays there once it is.
  claim before print(_, _) {
    last end_of_chosen returned chosen_end
      and if chosen_end is some(end) {
        last Share.save(_, saved) returned _ and saved.promises(end)
      }
  }

  claim before Share.save(_, saved) {
    if print returned _ and last end_of_chosen returned some(end) { saved.promises(end) }
  }

  // A day that's refused changes nothing, and one that can't be printed is taken back.
  claim if end_of_chosen failed { Share.save never called and print never called }
  claim before Share.save(_, saved) {
    if print failed {
      last Share.load_or_refuse_clock returned records and identical(saved, records.0)
    }
  }

  // Nothing is rescued or used, beyond what any notice finds when it looks at the waiting area.
  claim before Share.save(_, saved) {
    (last Share.load returned loaded and saved.changes_only_dates(loaded))
      or any Ledger.observe_area(seen, _) returned _ { saved.changes_only_dates(seen) }
  }

  now = clock.now
  (former, extra_days) = share.load_or_refuse_clock(clock, local)
  chosen_end = end_of_chosen(chosen_day, local, now)

  // Dates that a gap has moved are saved before they're printed, but not if the day was refused.
  if extra_days > 0 { share.save(former) }

  prove last Share.load returned was and former.changes_only_dates(was)
  var ledger = copy former
  ledger.observe_area(share.look_at_area(ledger))
  prove ledger.has_no_new_notice(former)
  prove last Share.load returned was and every name, record in was.waiting {
    ledger.waiting.get(name) is some(each) and each.item.life.keeps(record.item.life)
  }

  spec observed = ledger
  usual_day = local.to_local(now + life.length_of(ledger.policy.notice_days)).date
  var new_end = end_of_day(local, usual_day)
  if chosen_end is some(end) {
    new_end = max(new_end, end)
    ledger.postpone_notices(end)
  }

  prove ledger.changes_only_dates(observed)
  prove ledger.has_no_new_notice(former)
  prove last Share.load returned was and ledger.has_no_new_notice(was)
  prove last Share.load returned was and every name, record in was.waiting {
    ledger.waiting.get(name) is some(each) and each.item.life.keeps(record.item.life)
  }

  prove last Share.load returned was and every name, record in ledger.waiting {
    if record.stage is :unlisted {
      was.waiting.get(name) is some(each)
        and each.stage is :unlisted
        and each.item.stamp == record.item.stamp
        and each.contents == record.contents
    }
  }

  prove if chosen_end is some(end) {
    every _, record in ledger.waiting {
      if record.notice_end(new_end) is some(ends) { ends >= end }
    }
  }

  listed = lines(ledger, new_end)
  page = text(listed, place, local, now)
  if chosen_end is some(end) {
    var promised = copy ledger
    promised.spare_unlisted(end)
    prove last Share.load returned was and every name, record in was.waiting {
      promised.waiting.get(name) is some(each) and each.item.life.keeps(record.item.life)
    }

    prove promised.accounts_for_lives(share)
    proof changing_dates_again(observed, ledger, promised)
    save_and_print(share, promised, former, page, output)
  } else {
    print(page, output)
  }

  // A crash here just means printing it again.
  issued = Clock.now()
  spec printed = ledger
  ledger.list_waiting(issued, new_end)
  prove last Share.load returned was and ledger.has_new_notices_from(issued, was)
  prove if chosen_end is some(end) { ledger.promises(end) }
  prove every name, record in ledger.waiting {
    if record.stage is :listed(promise) {
      full_period = promise.issued + 24h * promise.days
      any line in listed {
        line.name == name and promise.ends == max(line.ends, full_period)
      }
    }
  }

  prove last Share.load returned was and every name, record in was.waiting {
    ledger.waiting.get(name) is some(each) and each.item.life.keeps(record.item.life)
  }

  prove ledger.accounts_for_lives(share)
  proof changing_dates_again(observed, printed, ledger)
  share.save(ledger)
  if chosen_end is some(end) { warn_of_later_days(listed, end, local) }
}

// The page may reach the board even if this run gets no further, so what it promises is saved
// first. If it isn't printed, the former records are put back.
fn save_and_print(share: Share, promised: Ledger, former: Ledger, page: Str, output: Output) {
  claim if fails { Share.save(share, former) called }

  {
    share.save(promised)
    print(page, output)
  } catch failure {
    share.save(former) catch cause {
      io.print_error("leaving-soon: couldn't take back the chosen day: {cause}")
    }

    fail failure
  }
}

const max_days_ahead = 365

// Returns when the chosen day ends, if there is one. Fails if it can't be chosen now.
fn end_of_chosen(chosen_day: Date?, local: Zone, now: Moment) -> Moment? {
  day = try chosen_day
  days_ahead = day.day_number() - local.to_local(now).date.day_number()
  if days_ahead < 0 { fail error.other("the last day, {day}, is already over") }
  if days_ahead > max_days_ahead {
    fail error.other("the last day, {day}, is more than {max_days_ahead} days after today")
  }

  end_of_day(local, day)
}

fn warn_of_later_days(listed: [Line], chosen_end: Moment, local: Zone) {
  day = last_day(local, chosen_end)
  count = listed.count(line => last_day(local, line.ends) != day)
  if count == 0 { return }
  items = count.with_noun("item has", "items have")
  io.print_error("leaving-soon: {items} a later day than {day}, as no notice may be cut short")
}

fn print(page: Str, output: Output) {
  match output {
    :standard_output => io.write_stdout(page)
    :printer => {
      options = exec.Start { output: :inherit, error: :inherit, input_permit: exec.any_input() }
      job = exec.run("lp", options, timeout: 5m, input: page.bytes)
      if job.status is not :exited(0) { fail error.other("lp didn't accept the notice") }
    }
  }
}

fn end_of_day(local: Zone, day: Date) -> Moment {
  next_day = day.plus_days(1) else panic("the year is before 9999")
  local.start_of_day(next_day)
}

data Line { ends: Moment, name: Text, last_used: Moment }

fn lines(ledger: Ledger, new_end: Moment) -> List<Line> {
  claim every name, record in ledger.waiting {
    if record.notice_end(new_end) is some(ends) {
      any line in result { line.name == name and line.ends == ends }
    }
  }

  ledger.waiting
    .filter_map((name, record) => {
      ends = try record.notice_end(new_end)
      Line { ends, name, last_used: record.item.life.last_used }
    })
    .sorted_by(line => (line.ends, line.name.lower_ascii()))
}

fn text(listed: [Line], place: Str, local: Zone, now: Moment) -> Text {
  var page = "LEAVING SOON\nNotice of {date(local, now)}\n\n"
  if listed.is_empty() { return page + "Nothing is waiting to be deleted.\n" }

  page.add("""
    Nobody has used these for a long time, so they have been moved to
    {shown(place)}

    TO KEEP ONE, drag it back out of Leaving Soon, or edit it where it is.
    It will then be left alone for twice as long as before.

    """)

  var heading = ""
  for line in listed {
    day = last_day(local, line.ends)
    if day != heading { page.add("\nTo be deleted after {day}:\n") }
    heading = day
    page.add("  {shown(line.name)} (last used {local.format("%B %Y", line.last_used)})\n")
  }

  page
}
