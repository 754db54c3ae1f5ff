// What an item has earned has to follow it from one record to the next.
import file_details
import io
import server/scenarios { run_command }
import ./hall {
  boot, by_hand, drag, on_computer, outlook, output_of, pass_days, pause_tidy_at_each, put, remove,
  rescued, run_on_hall, set_mode, tidy,
}

// Fete has earned 360 days, and is used each March. Its file was saved over, so only the records
// know either.
fn with_fete_rescued(story: fn()) {
  on_computer(() => {
    boot("first")
    put("Fete/stalls/cakes", days_old: 365)
    put("Rota/spring.ods")
    for command in ["setup", "tidy"] { _ = output_of(command) }
    put("Leaving Soon/Fete/stalls/cakes")
    _ = tidy()
    pass_days(5)
    story()
  })
}

fn expect_life_of_fete(name: Str) {
  _ = tidy()
  expect outlook(name).ends_with("stays until 1 May 2028 (used around March each year)")
  pass_days(100)
  put("{name}/raffle")
  _ = tidy()
  expect outlook(name).ends_with("(earned 360 days)")
}

type Renaming = plain | with_an_edit | over_another | in_exchange

test "an item keeps its lifetime and its season under a new name" with scenarios {
  with_fete_rescued(() => {
    how = each(Renaming.all)
    name = if how is :plain | :with_an_edit { "Fair" } else { "Rota" }
    match how {
      :plain => {}
      :with_an_edit => put("Fete/map")
      :over_another => remove("Rota")
      :in_exchange => drag("Rota", "Spare")
    }

    drag("Fete", name)
    if how is :in_exchange { drag("Spare", "Fete") }
    expect_life_of_fete(name)
  })
}

test "an item that's made afresh under the same name keeps them too" with scenarios {
  with_fete_rescued(() => {
    remove("Fete")
    put("Fete/new poster")
    expect_life_of_fete("Fete")
  })
}

test "renaming an item counts towards its season" with scenarios {
  with_fete_rescued(() => {
    pass_days(365)
    drag("Fete", "Fete 2028")
    _ = tidy()
    expect outlook("Fete 2028").ends_with("stays until 1 May 2029 (used around March each year)")
  })
}

// Moves an item, and has a tidy find part of it unreadable in its new place.
fn drag_while_unreadable(from: Str, to: Str) {
  set_mode("{from}/stalls", 0)
  if to != from { drag(from, to) }
  expect run_on_hall("tidy").exit_code == 1
  expect output_of("status").contains(": left alone, as ")
  set_mode("{to}/stalls", 0o755)
}

test "an item keeps them while it can't be read, wherever it's been put" with scenarios {
  with_fete_rescued(() => {
    (to, name) = each(
      ("Fete", "Fete"),
      ("Fair", "Fair"),
      ("Rota", "Rota"),
      ("Leaving Soon/Fete", "Fete"),
      ("Leaving Soon/Fair", "Fair"),
    )
    if to == "Rota" { drag("Rota", "Old rota") }
    drag_while_unreadable("Fete", to)
    expect_life_of_fete(name)
  })
}

// Fete has gone idle again, with its 360 days.
fn with_fete_waiting(story: fn()) {
  with_fete_rescued(() => {
    pass_days(430)
    put("Rota/summer.ods")
    expect tidy() == "Moved to Leaving Soon: Fete\n"
    story()
  })
}

test "using a waiting item counts towards its season, even if no file gets a new date"
    with scenarios {
  on_computer(() => {
    put("Fete/poster", days_old: 365)
    for command in ["setup", "tidy"] { _ = output_of(command) }
    (from, to) = each(
      ("Leaving Soon/Fete/poster", "Leaving Soon/Fete/poster 2027"),
      ("Leaving Soon/Fete", "Fete"),
    )
    drag(from, to)
    _ = tidy()
    expect outlook("Fete").ends_with("stays until 1 May 2028 (used around March each year)")
  })
}

test "a rescue is rewarded once the item can be read" with scenarios {
  with_fete_waiting(() => {
    (to, name) = each(("Fete", "Fete"), ("Fair", "Fair"), ("Leaving Soon/KEEP", "KEEP"))
    drag_while_unreadable("Leaving Soon/Fete", to)
    expect tidy().ends_with(rescued(name, 720))
  })
}

test "a rescue is rewarded once the place that it was dragged to can be read" with scenarios {
  with_fete_waiting(() => {
    put("Rota/private/a")
    (to, closed, name) = each(
      ("Rota/Fete", "Rota/private", "Rota"),
      ("Rota/private/Fete", "Rota/private", "Rota"),
      ("Fair", "Fair", "Fair"),
      ("Leaving Soon/KEEP", "Leaving Soon/KEEP", "KEEP"),
    )
    drag("Leaving Soon/Fete", to)
    set_mode(closed, 0)
    for _ in 0..2 { expect run_on_hall("tidy").exit_code == 1 }
    set_mode(closed, 0o755)
    expect tidy().ends_with(rescued(name, 720))
  })
}

test "an item that's gone is forgotten once everything can be read" with scenarios {
  with_fete_waiting(() => {
    remove("Leaving Soon/Fete")
    set_mode("Rota", 0)
    expect run_on_hall("tidy").exit_code == 1
    set_mode("Rota", 0o755)
    expect tidy() == ""
    put("Fete/new poster")
    expect tidy() == ""
  })
}

test "a rescue at any point in a tidy keeps the notice's date, and earns its reward"
    with scenarios {
  set_time_limit(120s)
  (to, name) = each(("Fete", "Fete"), ("Fair", "Fair"), ("Rota/Fete", "Rota"))
  with_fete_waiting(() => {
    _ = output_of("setup --notice-days 1000")
    expect output_of("notice").contains("after Monday 3 February 2031")
    paused = pause_tidy_at_each(90, () => drag("Leaving Soon/Fete", to))
    if paused.outcome is none { return }
    _ = tidy()
    expect outlook(name).ends_with("stays until 4 February 2031 (earned 720 days)")
  })
}

test "an item that's dragged back over its own copy keeps its notice's date" with scenarios {
  with_fete_waiting(() => {
    _ = output_of("setup --notice-days 1000")
    _ = output_of("notice")
    put("Fete/stalls/cakes")
    by_hand(() => {
      original = io.stat("hall/Leaving Soon/Fete/stalls/cakes") else panic("it's waiting")
      file_details.set_times("hall/Fete/stalls/cakes", original.modified, original.modified)
    })

    _ = tidy()
    remove("Fete")
    drag("Leaving Soon/Fete", "Fete")
    _ = tidy()
    expect outlook("Fete").ends_with("stays until 4 February 2031 (earned 720 days)")
  })
}
