// The terms in which claims speak of a notice. None of this runs.
part of board

// No period starts unless the notice is out, and it's counted from a time that's read after that.
spec fn was_read_after_printing(issued: Moment) -> Bool {
  print returned _ and after print(_, _) returned _ { Clock.now returned issued }
}

// A new notice is saved only once the page is printed, and has its full period from then.
spec fn has_only_printed_notices(saved: Ledger) -> Bool {
  last Share.load returned loaded
    and if print returned _ {
      after print(_, _) returned _ {
        last Clock.now returned issued and saved.has_new_notices_from(issued, loaded)
      }
    } else {
      saved.has_no_new_notice(loaded)
    }
}

// The page that was printed was made from a line for each item that has a notice.
spec fn agrees_with_page(saved: Ledger) -> Bool {
  if print returned _ {
    last text(listed, _, _, _) returned page
      and last print(page, _) returned _
      and ends_as_listed(saved, listed)
  }
}

// Each notice ends at the time in its line, or later only if its full period needs that.
spec fn ends_as_listed(ledger: Ledger, listed: [Line]) -> Bool {
  every name, record in ledger.waiting {
    if record.stage is :listed(promise) {
      full_period = promise.issued + 24h * promise.days
      any line in listed {
        line.name == name and promise.ends == max(line.ends, full_period)
      }
    }
  }
}

spec fn has_line_for_each(listed: [Line], ledger: Ledger, new_end: Moment) -> Bool {
  every name, record in ledger.waiting {
    if record.notice_end(new_end) is some(ends) {
      any line in listed { line.name == name and line.ends == ends }
    }
  }
}

// Nothing is rescued or used, beyond what any notice finds when it looks at the waiting area.
spec fn rescues_and_uses_nothing(saved: Ledger) -> Bool {
  (last Share.load returned loaded and saved.changes_only_dates(loaded))
    or any Ledger.observe_area(seen, _) returned _ { saved.changes_only_dates(seen) }
}

spec fn has_saved_chosen_day() -> Bool {
  last end_of_chosen returned chosen_end
    and if chosen_end is some(end) { last Share.save(_, saved) returned _ and saved.promises(end) }
}

spec fn keeps_printed_day(saved: Ledger) -> Bool {
  if print returned _ and last end_of_chosen returned some(end) { saved.promises(end) }
}

spec fn takes_back_unprinted_day(saved: Ledger) -> Bool {
  if print failed {
    last Share.load_or_refuse_clock returned records and identical(saved, records.0)
  }
}
