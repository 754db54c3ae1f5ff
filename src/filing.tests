// An item that's moved into another folder takes its life with it.
import io
import zone
import server/scenarios
import ./hall { by_hand, caretaker, drag, listing, pass_days, put, restart_at, standing }
import ./main

fn on_day(date: Str) { restart_at("{date}T12:00:00Z") }

fn make_folder(path: Str) {
  by_hand(() => io.Folder.open_to_edit("hall").make_folders(path))
}

fn edit_in_place(path: Str) {
  by_hand(() => io.Folder.open_to_edit("hall").open_to_write(path).add("!"))
}

fn file(name: Str, folder: Str) {
  make_folder(folder)
  drag(name, "{folder}/{name}")
}

test "a filed folder keeps its season" with scenarios {
  scenarios.run(main.main, autostart: false, () => {
    for date in ["2030-06-10", "2030-12-01", "2031-06-10"] {
      on_day(date)
      if date.ends_with("06-10") { put("Fete/poster") }
      for command in ["setup", "tidy"] { _ = caretaker(command) }
    }

    on_day("2031-07-01")
    file("Fete", "Events/Summer")
    is_saved_again = each(false, true)
    if is_saved_again { put("Events/Summer/Fete/poster") }
    expect caretaker("tidy") == ""
    until = if is_saved_again { "1 September 2032" } else { "1 August 2032" }
    expect standing("Events").contains("stays until {until}")
  })
}

// Moves these items to Leaving Soon, if they're idle, and drags them back.
fn rescue(names: [Str]) {
  _ = caretaker("tidy")
  for name in names { drag("Leaving Soon/{name}", name) }
  _ = caretaker("tidy")
}

// At the tidy of 11 January 2030, Posters and form earned 360 days, and Quiz 720. Rota has earned
// nothing. It's now the 12th.
fn with_earned_lives(story: fn()) {
  scenarios.run(main.main, autostart: false, () => {
    on_day("2028-09-01")
    put("Quiz/a", days_old: 900)
    _ = caretaker("setup")
    rescue(["Quiz"])
    on_day("2029-05-01")
    for path in ["Posters/a", "form"] { put(path) }
    _ = caretaker("tidy")
    on_day("2030-01-11")
    put("Rota/a")
    rescue(["Posters", "Quiz", "form"])
    on_day("2030-01-12")
    story()
  })
}

fn idle_from(name: Str) -> Moment {
  line = standing(name)
  date = line.cut_text("stays until ").1 else panic("it isn't idle")
  parsed = zone.parse("%d %B %Y", date.cut_text(" (").0) else panic("it's a date")
  parsed.local_time().date.start_of_day()
}

table Thing | item: Str | file: Str {
  posters   | "Posters" | "/a"
  quiz      | "Quiz"    | "/a"
  rota      | "Rota"    | "/a"
  panto     | "Panto"   | "/a"
  form      | "form"    | ""
}

type Place = new_folder | inside(Thing)
type Editing = not_at_all | before | after

data Filing {
  thing: Thing,
  place: Place,
  is_deep: Bool,
  is_renamed: Bool,
  editing: Editing,
  is_name_reused: Bool,
}

type Filings = List<Filing> where it.size <= 5

// Rota is in steady use, which hides any season in the months that it's given. Panto's second
// season has only just begun, and no tidy has seen that.
test "however things are filed, none goes idle sooner" (filings: Filings) with scenarios {
  set_time_limit(120s)
  with_earned_lives(() => {
    for month in 0..12 { put("Rota/{month}", days_old: 30 * month) }
    put("Panto/a", days_old: 365)
    _ = caretaker("tidy")
    put("Panto/a")
    for number, filing in filings {
      name = filing.thing.item
      top = if filing.place is :inside(other) { copy other.item } else { "New {number}" }
      if not listing().contains(name) or top == name or top == "form" { continue }

      if filing.editing is :before { edit_in_place(name + filing.thing.file) }
      promised = max(idle_from(name), idle_from(if listing().contains(top) { top } else { name }))
      folder = if filing.is_deep { "{top}/{number}/deep" } else { copy top }
      if not listing().contains(top) { put("{top}/a") }
      make_folder(folder)
      needs_new_name = filing.is_renamed or listing(folder).contains(name)
      path = if needs_new_name { "{folder}/renamed {number}" } else { "{folder}/{name}" }
      drag(name, path)
      if filing.editing is :after { edit_in_place(path + filing.thing.file) }
      if filing.is_name_reused { put(name + filing.thing.file) }

      expect idle_from(top) >= promised
      expect caretaker("tidy") == ""
      expect idle_from(top) >= promised
      pass_days(1)
    }
  })
}
