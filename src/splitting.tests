import file_details
import server/scenarios { move_clock }
import ./busy_hall { in_busy_hall, unused_panto, with_things_listed }
import ./hall {
  boot, by_hand, drag, in_empty_hall, listing, on_day, outlook, output_of, put, put_dated, records,
  rescued, rescued_on_11_january, restart_at, run_on_hall, set_mode, split_folder, tidy,
}

fn expect_refusal(command: Str, name: Str, reason: Str) {
  before = records()
  result = run_on_hall(command, name)
  expect (result.exit_code, result.stdout) == (1, "") and result.stderr.contains(reason)
  expect records() == before
}

test "each thing in a split folder goes by its own files" with scenarios {
  in_busy_hall(() => {
    split_folder(each("Posters", "Posters/"))
    expect listing("Posters") == "Quiz, dance.pdf, panto.pdf"
    expect output_of("status") == """
      In the shared folder:
        Posters: judged one by one
        Posters/Quiz: last used 4 May 2020, idle, moves at the next tidy
        Posters/dance.pdf: last used 4 May 2020, idle, moves at the next tidy
        Posters/panto.pdf: last used 10 December 2029, stays until 8 June 2030
        Rotas: last used 2 January 2030, stays until 1 July 2030
      In Leaving Soon: nothing

      """
  })
}

test "splitting again changes nothing, so an old file that has come since is new" with scenarios {
  in_busy_hall(() => {
    split_folder("Posters")
    on_day("2030-01-11")
    put_dated("Posters/1977.jpg", "1977-06-07")
    before = records()
    split_folder("Posters")
    expect records() == before and outlook("Posters/panto.pdf") == unused_panto
    expect outlook("Posters/1977.jpg") == "last used 11 January 2030, stays until 10 July 2030"
  })
}

test "a split before the first tidy leaves the other items to go by their files" with scenarios {
  in_empty_hall(() => {
    put_dated("Posters/panto.pdf", "2029-12-10")
    split_folder("Posters")
    put_dated("form.doc", "2020-05-04")
    expect tidy() == "Moved to Leaving Soon: form.doc\n"
    expect outlook("Posters/panto.pdf") == unused_panto
  })
}

test "only a real folder at the top that can be looked through is accepted" with scenarios {
  command = each("split", "join")
  in_busy_hall(() => {
    for path in ["form.doc", ".hidden/a", "lost+found/a"] { put(path) }
    by_hand(() => file_details.make_symlink("Posters", "hall/Link"))
    set_mode("Rotas/Quiz", 0)
    restart_at("2030-03-01T12:00:00Z")
    for name in ["Nowhere", "form.doc", "Link", ""] { expect_refusal(command, name, "no folder") }
    for name in ["Rotas/Quiz", "/Posters", "./Posters"] { expect_refusal(command, name, "a path") }
    for name in [".", "..", "Leaving Soon", ".hidden", "lost+found"] {
      expect_refusal(command, name, "never judged")
    }

    expect_refusal(command, "Rotas", "couldn't look through Rotas")
  })
}

test "a wrong clock is refused, and a restart doesn't hide a jump" with scenarios {
  command = each("split", "join")
  in_busy_hall(() => {
    move_clock(-24h)
    expect_refusal(command, "Posters", "the clock is earlier")
    move_clock(72h)
    expect run_on_hall(command, "Posters").exit_code == 1
    boot("second")
    expect_refusal(command, "Posters", "put forward")
  })
}

test "a thing with a file in its folder's season is spared for it" with scenarios {
  in_empty_hall(() => {
    put_dated("Events/Jubilee/a.pdf", "2022-03-04")
    for date in ["2030-06-10", "2031-06-10"] {
      on_day(date)
      put("Events/Fete/poster.odt")
      expect tidy() == ""
    }

    on_day("2031-07-01")
    if each(false, true) {
      // Steady use that's filed there leaves no rest between the folder's months.
      for month in 0..14 { put("Rota/month {month}", days_old: 30 * month) }
      expect tidy() == ""
      drag("Rota", "Events/Rota")
    }

    split_folder("Events")
    expect tidy() == "Moved to Leaving Soon: Events/Jubilee\n"
    expect outlook("Events/Fete")
      == "last used 10 June 2031, stays until 1 August 2032 (used around June each year)"
  })
}

test "each thing has the lifetime that its folder had earned, tidied since or not" with scenarios {
  in_empty_hall(() => {
    put_dated("Forms/hire.doc", "2020-05-04")
    expect tidy() == "Moved to Leaving Soon: Forms\n"
    expect_refusal("split", "Forms", "no folder")
    on_day("2030-01-11")
    drag("Leaving Soon/Forms", "Forms")
    if each(true, false) {
      expect tidy() == rescued("Forms")
      on_day("2030-01-12")
    }

    split_folder("Forms")
    expect tidy() == ""
    expect outlook("Forms/hire.doc").ends_with("stays until 6 January 2031 (earned 360 days)")
  })
}

test "a folder isn't split while an item of its name is waiting" with scenarios {
  in_empty_hall(() => {
    put_dated("Forms/hire.doc", "2020-05-04")
    _ = tidy()
    put("Forms/new.doc")
    expect_refusal("split", "Forms", "is waiting")
  })
}

test "a split leaves the next tidy to follow what has happened to other items" with scenarios {
  in_empty_hall(() => {
    for path in ["Forms/a", "Posters/a"] { put_dated(path, "2020-05-04") }
    _ = tidy()
    drag("Leaving Soon/Posters", "Posters")
    _ = tidy()
    drag("Leaving Soon/Forms", "Forms")
    drag("Posters", "Old posters")
    put("Posters/b")
    split_folder("Posters")
    expect tidy() == rescued("Forms")
    expect outlook("Old posters").ends_with("(earned 360 days)")
  })
}

fn join_posters() {
  expect output_of("join", "Posters") == "Posters is judged as a whole.\n"
}

test "a joined folder has the best of its things' lives, tidied since or not" with scenarios {
  with_things_listed(["Posters"], () => {
    for name in ["Quiz", "dance.pdf"] {
      expect_refusal("join", "Posters", "are waiting")
      drag("Leaving Soon/Posters/{name}", "Posters/{name}")
    }

    if each(true, false) { _ = tidy() }
    join_posters()
    expect outlook("Posters") == rescued_on_11_january
    on_day("2030-01-12")
    expect tidy() == ""
      and outlook("Posters") == rescued_on_11_january
      and listing("Leaving Soon") == ""

    before = records()
    on_day("2030-01-13")
    join_posters()
    expect records() == before
  })
}

test "a join waits for the folder's own things, whatever their holder is called" with scenarios {
  with_things_listed(["Posters"], () => {
    drag("Posters", "Publicity")
    put("Posters/new.pdf")
    split_folder("Posters")
    if each(false, true) { set_mode("Leaving Soon/Posters", 0) }
    expect_refusal("join", "Publicity", "are waiting")
    split_folder("Posters")  // A holder isn't an item, even while it can't be read.
    join_posters()
  })
}

test "a joined folder has its own life too, and nothing of a thing that has left" with scenarios {
  with_things_listed(["Posters"], () => {
    drag("Leaving Soon/Posters/Quiz", "Posters/Quiz")
    _ = tidy()
    on_day("2030-02-10")
    _ = tidy()
    for name in ["Quiz", "panto.pdf"] { drag("Posters/{name}", name) }
    join_posters()
    expect tidy() == "" and outlook("Posters") == unused_panto
    expect outlook("Quiz").ends_with("(earned 360 days)")
  })
}

test "joining things that were used in turn makes no season of them" with scenarios {
  in_busy_hall(() => {
    split_folder("Posters")
    for month in 0..14 { put("Posters/month {month}", days_old: 30 * month) }
    join_posters()
    expect outlook("Posters") == "last used 10 January 2030, stays until 9 July 2030"
  })
}
