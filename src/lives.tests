// What an item has earned has to follow it from one record to the next.
import file_details
import io
import sim
import server/scenarios { run_command }
import ./hall { boot, by_hand, caretaker, drag, pass_days, put, set_mode, standing }
import ./main

// Fete has earned 360 days, and is used each March. Its file was saved over, so only the records
// know either.
fn with_fete_rescued(story: fn()) {
  scenarios.run(main.main, autostart: false, () => {
    boot("first")
    put("Fete/stalls/cakes", days_old: 365)
    put("Rota/spring.ods")
    for command in ["setup", "tidy"] { _ = caretaker(command) }
    put("Leaving Soon/Fete/stalls/cakes")
    _ = caretaker("tidy")
    pass_days(5)
    story()
  })
}

fn expect_life_of_fete(name: Str) {
  _ = caretaker("tidy")
  expect standing(name).ends_with("stays until 1 May 2028 (used around March each year)")
  pass_days(100)
  put("{name}/raffle")
  _ = caretaker("tidy")
  expect standing(name).ends_with("(earned 360 days)")
}

type Renaming = plain | with_an_edit | over_another | in_exchange

test "an item keeps its lifetime and its season under a new name" with scenarios {
  with_fete_rescued(() => {
    how = each(Renaming.all)
    name = if how is :plain | :with_an_edit { "Fair" } else { "Rota" }
    match how {
      :plain => {}
      :with_an_edit => put("Fete/map")
      :over_another => by_hand(() => io.remove_tree("hall/Rota"))
      :in_exchange => drag("Rota", "Spare")
    }

    drag("Fete", name)
    if how is :in_exchange { drag("Spare", "Fete") }
    expect_life_of_fete(name)
  })
}

test "an item that's made afresh under the same name keeps them too" with scenarios {
  with_fete_rescued(() => {
    by_hand(() => io.remove_tree("hall/Fete"))
    put("Fete/new poster")
    expect_life_of_fete("Fete")
  })
}

test "renaming an item counts towards its season" with scenarios {
  with_fete_rescued(() => {
    pass_days(365)
    drag("Fete", "Fete 2028")
    _ = caretaker("tidy")
    expect standing("Fete 2028").ends_with("stays until 1 May 2029 (used around March each year)")
  })
}

// Moves an item, and has a tidy find part of it unreadable in its new place.
fn drag_while_unreadable(from: Str, to: Str) {
  set_mode("{from}/stalls", 0)
  if to != from { drag(from, to) }
  expect run_command("tidy hall").exit_code == 1
  expect caretaker("status").contains(": left alone, as ")
  set_mode("{to}/stalls", 0o755)
}

test "an item keeps them while it can't be read, wherever it's been put" with scenarios {
  with_fete_rescued(() => {
    (to, name) = each(
      ("Fete", "Fete"),
      ("Fair", "Fair"),
      ("Rota", "Rota"),
      ("Leaving Soon/Fete", "Fete"),
      ("Leaving Soon/Fair", "Fair"),
    )
    if to == "Rota" { drag("Rota", "Old rota") }
    drag_while_unreadable("Fete", to)
    expect_life_of_fete(name)
  })
}

// Fete has gone idle again, with its 360 days.
fn with_fete_waiting(story: fn()) {
  with_fete_rescued(() => {
    pass_days(430)
    put("Rota/summer.ods")
    expect caretaker("tidy") == "Moved to Leaving Soon: Fete\n"
    story()
  })
}

test "using a waiting item counts towards its season, even if no file gets a new date"
    with scenarios {
  scenarios.run(main.main, autostart: false, () => {
    put("Fete/poster", days_old: 365)
    for command in ["setup", "tidy"] { _ = caretaker(command) }
    (from, to) = each(
      ("Leaving Soon/Fete/poster", "Leaving Soon/Fete/poster 2027"),
      ("Leaving Soon/Fete", "Fete"),
    )
    drag(from, to)
    _ = caretaker("tidy")
    expect standing("Fete").ends_with("stays until 1 May 2028 (used around March each year)")
  })
}

test "a rescue is rewarded once the item can be read" with scenarios {
  with_fete_waiting(() => {
    (to, name) = each(("Fete", "Fete"), ("Fair", "Fair"), ("Leaving Soon/KEEP", "KEEP"))
    drag_while_unreadable("Leaving Soon/Fete", to)
    expect caretaker("tidy").ends_with("Rescued, and may now sit unused for 720 days: {name}\n")
  })
}

test "a rescue is rewarded once the place that it was dragged to can be read" with scenarios {
  with_fete_waiting(() => {
    put("Rota/private/a")
    (to, closed, name) = each(
      ("Rota/Fete", "Rota/private", "Rota"),
      ("Rota/private/Fete", "Rota/private", "Rota"),
      ("Fair", "Fair", "Fair"),
      ("Leaving Soon/KEEP", "Leaving Soon/KEEP", "KEEP"),
    )
    drag("Leaving Soon/Fete", to)
    set_mode(closed, 0)
    for _ in 0..2 { expect run_command("tidy hall").exit_code == 1 }
    set_mode(closed, 0o755)
    expect caretaker("tidy").ends_with("Rescued, and may now sit unused for 720 days: {name}\n")
  })
}

test "an item that's gone is forgotten once everything can be read" with scenarios {
  with_fete_waiting(() => {
    by_hand(() => io.remove_tree("hall/Leaving Soon/Fete"))
    set_mode("Rota", 0)
    expect run_command("tidy hall").exit_code == 1
    set_mode("Rota", 0o755)
    expect caretaker("tidy") == ""
    put("Fete/new poster")
    expect caretaker("tidy") == ""
  })
}

test "a rescue at any point in a tidy keeps the notice's date, and earns its reward"
    with scenarios {
  set_time_limit(120s)
  (to, name) = each(("Fete", "Fete"), ("Fair", "Fair"), ("Rota/Fete", "Rota"))
  operation = each(1..=90)
  with_fete_waiting(() => {
    _ = caretaker("setup --notice-days 1000")
    expect caretaker("notice").contains("after Monday 3 February 2031")
    (_, dragged) = sim.pause_at_file_operation(
      operation,
      1m,
      () => run_command("tidy hall"),
      _ => drag("Leaving Soon/Fete", to),
    )

    if operation == 90 { expect dragged is none }  // So no point was left out.
    if dragged is none { return }
    _ = caretaker("tidy")
    expect standing(name).ends_with("stays until 4 February 2031 (earned 720 days)")
  })
}

test "an item that's dragged back over its own copy keeps its notice's date" with scenarios {
  with_fete_waiting(() => {
    _ = caretaker("setup --notice-days 1000")
    _ = caretaker("notice")
    put("Fete/stalls/cakes")
    by_hand(() => {
      original = io.stat("hall/Leaving Soon/Fete/stalls/cakes") else panic("it's waiting")
      file_details.set_times("hall/Fete/stalls/cakes", original.modified, original.modified)
    })

    _ = caretaker("tidy")
    by_hand(() => io.remove_tree("hall/Fete"))
    drag("Leaving Soon/Fete", "Fete")
    _ = caretaker("tidy")
    expect standing("Fete").ends_with("stays until 4 February 2031 (earned 720 days)")
  })
}
