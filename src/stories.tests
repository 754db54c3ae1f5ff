// Whole stories in which rescues, notices, periods and seasons meet.
import io
import server/scenarios
import ./hall {
  by_hand, drag, in_empty_hall, listing, make_folder, on_day, on_london_computer, outlook,
  output_of, put_dated, remove, rescued, restart_on, set_mode, split_folder, tidy,
}

// These files were old, and their items are now in Leaving Soon. It's 10 January 2030.
fn with_waiting(paths: [Str], story: fn()) {
  in_empty_hall(() => {
    for path in paths { put_dated(path, "2020-05-04") }
    _ = tidy()
    story()
  })
}

test "a folder that two items are dragged into doubles the longer of their lifetimes"
    with scenarios {
  first = each("Posters", "Quiz")
  with_waiting(["Posters/a", "Quiz/b"], () => {
    drag("Leaving Soon/{first}", first)
    _ = tidy()
    on_day("2031-01-10")
    expect tidy() == "Moved to Leaving Soon: {first}\n"
    make_folder("Keep")
    for name in ["Posters", "Quiz"] { drag("Leaving Soon/{name}", "Keep/{name}") }
    expect tidy() == rescued("Keep", 720)
    expect outlook("Keep")
      == "last used 10 January 2031, stays until 30 December 2032 (earned 720 days)"
  })
}

test "dragging one waiting item into another rescues both, even after their day" with scenarios {
  with_waiting(["Posters/a", "Quiz/b"], () => {
    _ = output_of("notice")
    on_day("2030-02-10")
    drag("Leaving Soon/Quiz", "Leaving Soon/Posters/Quiz")
    expect tidy() == "Put back in the shared folder: Posters\n" + rescued("Posters")
    expect listing("Posters") == "Quiz, a" and listing("Leaving Soon") == ""
  })
}

test "reading a waiting file, or changing its mode, doesn't rescue it" with scenarios {
  with_waiting(["Posters/Drafts/a"], () => {
    _ = output_of("notice")
    on_day("2030-01-11")
    by_hand(() => {
      expect io.read_text("hall/Leaving Soon/Posters/Drafts/a") == "words"
    })

    set_mode("Leaving Soon/Posters/Drafts/a", 0o600)
    expect tidy() == ""
    on_day("2030-02-10")
    expect tidy() == "Deleted: Posters\n"
  })
}

test "a longer idle period brings nothing back, but it's the one that a rescue doubles"
    with scenarios {
  in_empty_hall(() => {
    put_dated("Posters/a", "2029-06-10")
    for command in ["tidy", "notice", "setup --idle-days 365"] { _ = output_of(command) }
    expect tidy() == "" and outlook("Posters") == "to be deleted after Saturday 9 February 2030"
    on_day("2030-01-11")
    drag("Leaving Soon/Posters", "Posters")
    _ = tidy()
    expect outlook("Posters")
      == "last used 11 January 2030, stays until 11 January 2032 (earned 730 days)"
  })
}

test "once the records are removed, what was due to go needs a new notice" with scenarios {
  with_waiting(["Posters/a"], () => {
    _ = output_of("notice")
    on_day("2030-02-10")
    remove(".leaving-soon")
    _ = output_of("setup")
    expect tidy() == "Put back in the shared folder: Posters\nMoved to Leaving Soon: Posters\n"
    expect outlook("Posters") == "not on a notice yet"
  })
}

test "steady use renews a season only once it's 11 months on" with scenarios {
  (months, expected) = each(
    (11, "last used 10 April 2030, stays until 7 October 2030"),
    (12, "last used 10 May 2030, stays until 1 July 2031 (used around May each year)"),
    (14, "last used 10 July 2030, stays until 1 September 2031 (used around July each year)"),
  )
  on_london_computer(() => {
    restart_on("2030-07-20")
    put_dated("Fete/first", "2028-06-10")
    for month in 5..5 + months {
      put_dated("Fete/{month}", "{2029 + month / 12}-{(month % 12 + 1).zero_pad(2)}-10")
    }

    _ = output_of("setup")
    expect outlook("Fete") == expected
  })
}

test "a holder that's dragged out stays until its things' chosen day has ended" with scenarios {
  in_empty_hall(() => {
    for path in ["Posters/a", "Posters/b"] { put_dated(path, "2020-05-04") }
    split_folder("Posters")
    for command in ["tidy", "notice --last-day 2031-01-10"] { _ = output_of(command) }
    on_day("2030-01-11")
    drag("Leaving Soon/Posters", "Saved")
    expect tidy() == rescued("Saved") and outlook("Posters") == "judged one by one"
    expect outlook("Saved")
      == "last used 11 January 2030, stays until 11 January 2031 (earned 360 days)"
  })
}
