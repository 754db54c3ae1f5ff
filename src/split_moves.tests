// People rename, file and remove split folders, and move things in and out of them.
import server/scenarios
import ./busy_hall { in_busy_hall, unused_panto, with_things_listed }
import ./hall {
  drag, idle_from, listing, on_day, outlook, output_of, pass_days, pause_tidy_at_each, put,
  put_dated, remove, rescued, rescued_on_11_january, run_on_hall, set_mode, split_folder, tidy,
}

test "a renamed split folder stays split, and its waiting things keep their place" with scenarios {
  with_things_listed(["Posters"], () => {
    drag("Posters", "Publicity")
    for name in ["dance.pdf", "jumble.pdf"] { put("Leaving Soon/Posters/{name}") }
    _ = output_of(each("status", "notice", "setup"))
    _ = tidy()
    expect outlook("Publicity/dance.pdf").contains("stays until 6 January 2031")
    expect outlook("Publicity/jumble.pdf").ends_with("stays until 10 July 2030")
    expect outlook("Publicity/panto.pdf") == unused_panto
    expect listing("Leaving Soon/Posters") == "Quiz"
    on_day("2030-02-10")
    expect tidy() == "Deleted: Posters/Quiz\n"
  })
}

// Posters is split, and Posters/Quiz has just earned 360 days.
fn with_quiz_rescued(folders: [Str], story: fn()) {
  with_things_listed(folders, () => {
    drag("Leaving Soon/Posters/Quiz", "Posters/Quiz")
    expect tidy() == rescued("Posters/Quiz")
    story()
  })
}

const new = "last used 11 January 2030, stays until 10 July 2030"

fn expect_lives_in(folder: Str) {
  expect outlook("{folder}/Quiz") == rescued_on_11_january
    and outlook("{folder}/panto.pdf") == unused_panto
}

test "a split folder can exchange names with another folder" with scenarios {
  with_quiz_rescued(["Posters", "Rotas"].first_items(each(1, 2)), () => {
    for (from, to) in [("Posters", "Spare"), ("Rotas", "Posters"), ("Spare", "Rotas")] {
      drag(from, to)
    }

    on_day("2030-01-12")
    put("Leaving Soon/Posters/dance.pdf")
    expect tidy() == "Put back in the shared folder: Rotas/dance.pdf\n" + rescued("Rotas/dance.pdf")
    expect_lives_in("Rotas")
  })
}

test "it's found under a new spelling on a disk that ignores case" with scenarios {
  with_quiz_rescued(["Posters"], () => {
    drag("Posters", "POSTERS")
    scenarios.main_host().edit_disk(disk => { disk.ignores_case = true })
    expect tidy() == ""
    expect_lives_in("POSTERS")
  })
}

test "it stays split if it's renamed while it can't be opened" with scenarios {
  with_quiz_rescued(["Posters"], () => {
    set_mode("Posters", 0)
    drag("Posters", "Publicity")
    expect run_on_hall("tidy").exit_code == 1
    set_mode("Publicity", 0o755)
    expect tidy() == ""
    expect_lives_in("Publicity")
  })
}

test "a split folder that's dragged into Leaving Soon isn't a holder, and comes back split"
    with scenarios {
  with_quiz_rescued(["Posters"], () => {
    on_day("2030-02-10")
    expect tidy() == "Deleted: Posters/dance.pdf\n"
    name = each("Posters", "Publicity")
    drag("Posters", "Leaving Soon/{name}")
    expect tidy() == "Put back in the shared folder: {name}\n" and tidy() == ""
    expect_lives_in(name)
  })
}

test "it stays split when it's restored from a copy" with scenarios {
  with_quiz_rescued(["Posters"], () => {
    put_dated("Copy/Quiz/a.pdf", "2020-05-04")
    remove("Posters")
    drag("Copy", "Posters")
    expect tidy() == ""
    drag("Posters", "Publicity")
    expect outlook("Publicity/Quiz") == rescued_on_11_january
  })
}

test "filing a split folder ends the split, and passes on its things' lives" with scenarios {
  with_things_listed(["Posters", "Rotas"], () => {
    drag("Leaving Soon/Posters/dance.pdf", "Posters/dance.pdf")
    _ = tidy()
    if each(false, true) { put("Posters/dance.pdf") }  // Then only its folder can be traced.
    put("Old/private/a")
    (path, item) = each(("Old/Posters", "Old"), ("Rotas/Posters", "Rotas/Posters"))
    drag("Posters", path)

    // While the old one can't be found, a new one with a thing of the same name passes for a copy.
    is_unreadable = each(false, true)
    put(if is_unreadable { "Posters/other.pdf" } else { "Posters/panto.pdf" })
    if is_unreadable {
      set_mode("Old/private", 0)
      expect run_on_hall("tidy").exit_code == 1
      set_mode("Old/private", 0o755)
    }

    expect outlook(item) == rescued_on_11_january and tidy() == ""
    expect outlook(item) == rescued_on_11_january and outlook("Posters") == new
    expect not outlook("Rotas/january.ods").contains("earned")
  })
}

test "a thing that has left a split folder passes nothing on when that's filed" with scenarios {
  with_quiz_rescued(["Posters"], () => {
    drag("Posters/Quiz", "Quiz")
    drag("Posters", "Rotas/Posters")
    expect tidy() == "" and outlook("Quiz") == rescued_on_11_january and outlook("Rotas") == new
  })
}

test "once it's filed or removed, its waiting things keep their notice or go to the top"
    with scenarios {
  with_things_listed(["Posters"], () => {
    // The simulated disk keeps no creation times, so this needs its own inode.
    put("New/other.pdf")
    if each(true, false) { drag("Posters", "Rotas/Posters") } else { remove("Posters") }
    if each(true, false) { expect tidy() == "" }
    if each(true, false) {
      drag("New", "Posters")
      split_folder("Posters")
    }

    put("Leaving Soon/Posters/dance.pdf")
    expect tidy() == "Put back in the shared folder: dance.pdf\n" + rescued("dance.pdf")
    on_day("2030-02-10")
    expect tidy() == "Deleted: Posters/Quiz\n" and listing("Leaving Soon") == ""
  })
}

test "things stay at home while an item of their holder's name is waiting" with scenarios {
  in_busy_hall(() => {
    on_day("2030-06-10")
    expect tidy() == "Moved to Leaving Soon: Posters\n"
    _ = output_of("notice")
    split_folder("Rotas")
    drag("Rotas", "Posters")
    expect tidy() == "" and listing("Leaving Soon/Posters/Quiz") == "a.pdf"
    on_day("2030-07-11")
    expect tidy().starts_with("Deleted: Posters\nMoved to Leaving Soon: Posters/Quiz\n")
  })
}

test "what's moved at any point in a tidy keeps its life, and its neighbours theirs"
    with scenarios {
  set_time_limit(120s)
  (from, to, quiz, panto) = each(
    ("Posters/Quiz", "Quiz", "Quiz", "Posters/panto.pdf"),
    ("Posters", "Art", "Art/Quiz", "Art/panto.pdf"),
  )
  with_quiz_rescued(["Posters"], () => {
    paused = pause_tidy_at_each(200, () => drag(from, to))
    if paused.outcome is none { return }
    expect tidy() == ""
      and outlook(quiz) == rescued_on_11_january
      and outlook(panto) == unused_panto
  })
}

table Place | prefix: Str {
  top       | ""
  posters   | "Posters/"
  rotas     | "Rotas/"
  area      | "Leaving Soon/"
}

type Act = save | move_to(Place) | delete
type SomeDays = Int where 0 <= it <= 4
data Step { is_quiz: Bool, act: Act, tidies: Bool, days_after: SomeDays }
type Steps = List<Step> where it.size <= 7  // So no notice runs out.

test "whatever is done to things, their neighbours stay as they were, and a join loses nothing" (
  steps: Steps,
) with scenarios {
  set_time_limit(120s)
  with_quiz_rescued(["Posters", "Rotas"], () => {
    drag("Leaving Soon/Posters/dance.pdf", "Posters/dance.pdf")
    var places: Map<Text, Place> = Map.of(["Quiz", "dance.pdf"], name => (copy name, Place.posters))
    for step in steps {
      (name, file) = if step.is_quiz { ("Quiz", "Quiz/a.pdf") } else { ("dance.pdf", "dance.pdf") }
      place = copy (places.get(name) else continue)
      match step.act {
        :save => put(place.prefix + file)
        :move_to(other) => if other != place {
          drag(place.prefix + name, other.prefix + name)
          places[name] = other
        }
        :delete => {
          remove(place.prefix + name)
          places.swap_remove(name)
        }
      }

      if step.tidies {
        _ = tidy()
        for _, edit each_place in places {
          if each_place is :area { each_place = :top }
        }
      }

      pass_days(step.days_after)
      expect outlook("Posters/panto.pdf") == unused_panto
      expect outlook("Rotas/january.ods") == "last used 2 January 2030, stays until 1 July 2030"
    }

    latest = listing("Posters").split_text(", ").map(name => idle_from("Posters/{name}")).max()
    _ = output_of("join", "Posters")
    _ = tidy()
    expect latest is some(day) and idle_from("Posters") >= day
    if places.get("Quiz") is some(place) {
      item = if place is :posters {
        "Posters"
      } else if place is :rotas {
        "Rotas/Quiz"
      } else {
        "Quiz"
      }

      expect outlook(item).ends_with("(earned 360 days)")
    }
  })
}
