// Things from a split folder wait in a holder, and leave it one way or the other.
import file_details
import server/scenarios { read_file }
import ./busy_hall { in_busy_hall, unused_panto, with_things_listed }
import ./hall {
  by_hand, drag, in_empty_hall, list_bind_mount, listing, on_day, outlook, output_of, put,
  put_dated, rescued, run_on_hall, set_mode, split_folder, tidy, wait_until,
}

const both_deleted = "Deleted: Posters/Quiz\nDeleted: Posters/dance.pdf\n"

test "idle things wait in a holder until their notice is over" with scenarios {
  in_busy_hall(() => {
    split_folder("Posters")
    expect tidy()
      == "Moved to Leaving Soon: Posters/Quiz\nMoved to Leaving Soon: Posters/dance.pdf\n"
    expect listing("Leaving Soon/Posters") == "Quiz, dance.pdf"
    expect listing("Rotas") == "Quiz, january.ods"
    expect output_of("notice").ends_with("""
      as before.

      To be deleted after Saturday 9 February 2030:
        Posters/dance.pdf (last used May 2020)
        Posters/Quiz (last used May 2020)

      """)

    split_folder("Posters")
    expect output_of("status").ends_with("""
      In Leaving Soon:
        Posters/Quiz: to be deleted after Saturday 9 February 2030
        Posters/dance.pdf: to be deleted after Saturday 9 February 2030

      """)

    put("Leaving Soon/Posters/Thumbs.db")
    wait_until("2030-02-09T23:59:00Z")
    expect tidy() == ""
    wait_until("2030-02-10T00:00:00Z")
    expect tidy() == both_deleted
    expect listing("Leaving Soon") == "" and outlook("Posters/panto.pdf") == unused_panto
  })
}

test "a split folder stays even when it's empty" with scenarios {
  in_empty_hall(() => {
    put_dated("Forms/hire.doc", "2020-05-04")
    _ = tidy()
    on_day("2030-01-11")
    drag("Leaving Soon/Forms", "Forms")
    expect tidy() == rescued("Forms")
    on_day("2030-01-12")
    split_folder("Forms")
    on_day("2031-01-07")
    expect tidy() == "Moved to Leaving Soon: Forms/hire.doc\n"
    on_day("2035-01-07")
    expect tidy() == "" and listing() == "Forms" and outlook("Forms") == "judged one by one"
  })
}

test "a thing that's dragged back earns a life that follows it, and no other does" with scenarios {
  with_things_listed(["Posters", "Rotas"], () => {
    drag("Leaving Soon/Posters/Quiz", "Posters/Quiz")
    expect tidy() == rescued("Posters/Quiz")
    expect outlook("Posters/Quiz").contains("stays until 6 January 2031")
    for name in ["Rotas/Quiz", "Posters/dance.pdf"] {
      expect outlook(name) == "to be deleted after Saturday 9 February 2030"
    }

    on_day("2030-01-12")
    place = each("Quiz", "Rotas/Quiz night")
    drag("Posters/Quiz", place)
    expect tidy() == ""
    expect outlook(place)
      == "last used 12 January 2030, stays until 7 January 2031 (earned 360 days)"
    expect outlook("Posters/panto.pdf") == unused_panto
    expect outlook("Rotas/january.ods") == "last used 2 January 2030, stays until 1 July 2030"
  })
}

test "what's edited or put in a holder goes back into its folder, and replaces nothing"
    with scenarios {
  with_things_listed(["Posters"], () => {
    for name in ["dance.pdf", "panto.pdf"] { put("Leaving Soon/Posters/{name}", text: "mine") }
    expect tidy() == """
      Put back in the shared folder: Posters/dance.pdf
      Put back in the shared folder: Posters/panto (rescued).pdf
      {rescued("Posters/dance.pdf")}
      """
    expect read_file("hall/Posters/panto.pdf") == "words"
    expect listing("Leaving Soon/Posters") == "Quiz"
      and outlook("Posters/panto.pdf") == unused_panto
  })
}

test "a holder that people make themselves is one too" with scenarios {
  in_empty_hall(() => {
    put("Posters/panto.pdf")
    split_folder("Posters")
    put("Leaving Soon/Posters/jumble.pdf")
    expect tidy() == "Put back in the shared folder: Posters/jumble.pdf\n"
    expect listing("Leaving Soon") == ""
  })
}

test "dragging out or renaming a holder rescues everything in it" with scenarios {
  with_things_listed(["Posters"], () => {
    drag("Leaving Soon/Posters", "{each("", "Leaving Soon/")}Saved posters")
    expect tidy().ends_with(rescued("Saved posters"))
    expect outlook("Posters/panto.pdf") == unused_panto
    on_day("2030-02-10")
    expect tidy() == "" and listing("Saved posters") == "Quiz, dance.pdf"
  })
}

test "a holder stays while it has anything but litter, and is never listed" with scenarios {
  with_things_listed(["Posters"], () => {
    path = "Leaving Soon/Posters/{each(".notes", "Thumbs.db/notes", "lost+found/notes")}"
    put(path)
    on_day("2030-02-10")
    expect tidy() == both_deleted and tidy() == "" and read_file("hall/{path}") == "words"
    expect output_of("status").ends_with("In Leaving Soon: nothing\n")
  })
}

test "things keep their notices and lives while their folders can't be read" with scenarios {
  with_things_listed(["Posters"], () => {
    folder = each("Posters", "Leaving Soon/Posters")
    set_mode(folder, each(0, 0o400))
    for _ in 0..2 { expect run_on_hall("tidy").exit_code == 1 }
    set_mode(folder, 0o755)
    on_day("2030-02-10")
    expect tidy() == both_deleted and outlook("Posters/panto.pdf") == unused_panto
  })
}

test "a mount leaves alone the thing that it's in, or all that's in it" with scenarios {
  with_things_listed(["Posters"], () => {
    (name, rest) = each(("Posters", ""), ("Posters/Quiz", "Deleted: Posters/dance.pdf\n"))
    list_bind_mount("Leaving Soon/{name}")
    on_day("2030-02-10")
    expect tidy() == "Left for now, as another disk is mounted in it: {name}\n{rest}"
  })
}

test "a link in place of a holder isn't followed" with scenarios {
  in_busy_hall(() => {
    split_folder("Posters")
    by_hand(() => file_details.make_symlink("../Rotas", "hall/Leaving Soon/Posters"))
    expect tidy() == "" and listing("Posters") == "Quiz, dance.pdf, panto.pdf"
  })
}

test "a holder is as private as its folder, and whoever sees it can drag things out"
    with scenarios {
  (of_folder, of_holder) = each((0o2770, 0o2770), (0o700, 0o700), (0o755, 0o775))
  in_busy_hall(() => {
    set_mode("", 0o775)
    set_mode("Posters", of_folder)
    split_folder("Posters")
    _ = tidy()
    by_hand(() => {
      expect file_details.metadata("hall/Leaving Soon/Posters", false)?.mode == of_holder
    })
  })
}

test "things that can't be moved are reported, and leave no holder" with scenarios {
  in_busy_hall(() => {
    split_folder("Posters")
    set_mode("Posters", 0o555)
    expect run_on_hall("tidy").stderr.contains("couldn't move Posters/Quiz")
    expect listing("Leaving Soon") == "" and outlook("Posters/Quiz").contains("idle")
  })
}
