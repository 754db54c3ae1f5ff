// An item that's moved into another folder takes its life with it.
import file_details
import io
import server/scenarios { read_file, run_command, write_file }
import ./hall {
  by_hand, drag, edit_in_place, idle_from, listing, make_folder, on_computer, outlook, output_of,
  pass_days, pause_tidy_at_each, put, restart_on, run_on_hall, set_mode, tidy,
}

fn file(name: Str, folder: Str) {
  make_folder(folder)
  drag(name, "{folder}/{name}")
}

test "a filed folder keeps its season" with scenarios {
  on_computer(() => {
    for date in ["2030-06-10", "2030-12-01", "2031-06-10"] {
      restart_on(date)
      if date.ends_with("06-10") { put("Fete/poster") }
      for command in ["setup", "tidy"] { _ = output_of(command) }
    }

    restart_on("2031-07-01")
    file("Fete", "Events/Summer")
    is_saved_again = each(false, true)
    if is_saved_again { put("Events/Summer/Fete/poster") }
    expect tidy() == ""
    until = if is_saved_again { "1 September 2032" } else { "1 August 2032" }
    expect outlook("Events").contains("stays until {until}")
  })
}

// Moves these items to Leaving Soon, if they're idle, and drags them back.
fn rescue(names: [Str]) {
  _ = tidy()
  for name in names { drag("Leaving Soon/{name}", name) }
  _ = tidy()
}

// At the tidy of 11 January 2030, Posters and form earned 360 days, and Quiz 720. Rota has earned
// nothing. It's now the 12th.
fn with_earned_lives(story: fn()) {
  on_computer(() => {
    restart_on("2028-09-01")
    put("Quiz/a", days_old: 900)
    _ = output_of("setup")
    rescue(["Quiz"])
    restart_on("2029-05-01")
    for path in ["Posters/a", "form"] { put(path) }
    _ = tidy()
    restart_on("2030-01-11")
    put("Rota/a")
    rescue(["Posters", "Quiz", "form"])
    restart_on("2030-01-12")
    story()
  })
}

fn expect_life_of_posters(name: Str) {
  expect outlook(name) == "last used 12 January 2030, stays until 7 January 2031 (earned 360 days)"
}

fn expect_ordinary_life(name: Str) { expect outlook(name).ends_with("stays until 11 July 2030") }

test "a filed item keeps its earned lifetime, which doesn't double" with scenarios {
  with_earned_lives(() => {
    file(each("Posters", "form"), "Old")
    for _ in 0..2 { expect tidy() == "" }
    expect_life_of_posters("Old")
  })
}

test "a folder gets the best of the lives that are filed in it" with scenarios {
  with_earned_lives(() => {
    file("Quiz", each("Rota", "Posters"))
    file("Posters", "Rota")
    expect tidy() == ""
    expect outlook("Rota").ends_with("(earned 720 days)")
  })
}

test "a folder's own new season isn't hidden by the steady use of what's filed in it"
    with scenarios {
  with_earned_lives(() => {
    for month in 0..12 { put("Rota/month {month}", days_old: 30 * month) }
    is_new = each(false, true)
    if is_new { _ = tidy() }
    put("Panto/last year", days_old: 365)
    if not is_new { _ = tidy() }
    put("Panto/this year")
    file("Rota", "Panto")
    expect tidy() == ""
    expect outlook("Panto").ends_with("stays until 1 March 2031 (used around January each year)")
  })
}

test "a copy or a hard link passes nothing on" with scenarios {
  with_earned_lives(() => {
    put("Old/Posters/a")
    by_hand(() => file_details.make_hard_link("hall/form", "hall/Old/form"))
    expect tidy() == ""
    expect_ordinary_life("Old")
    expect outlook("Posters").contains("stays until 6 January 2031")
  })
}

test "an item that's filed in a folder which can't be read keeps its life until it can"
    with scenarios {
  with_earned_lives(() => {
    file("Posters", "Old/private")
    set_mode("Old/private", 0)
    is_taken_back = each(false, true)
    if not is_taken_back { put("Posters/new") }
    for _ in 0..2 { expect run_on_hall("tidy").exit_code == 1 }
    set_mode("Old/private", 0o755)
    if is_taken_back { drag("Old/private/Posters", "Posters") }
    expect tidy() == ""
    expect outlook(if is_taken_back { "Posters" } else { "Old" }).ends_with("(earned 360 days)")
  })
}

test "an item that's filed in a waiting one rescues only that" with scenarios {
  with_earned_lives(() => {
    restart_on("2030-08-01")
    expect tidy() == "Moved to Leaving Soon: Rota\n"
    file("Quiz", "Leaving Soon/Rota/private")
    if each(false, true) {
      set_mode("Leaving Soon/Rota/private", 0)
      expect run_on_hall("tidy").exit_code == 1
      set_mode("Leaving Soon/Rota/private", 0o755)
    }

    expect tidy()
      == "Put back in the shared folder: Rota\nRescued, and may now sit unused for 720 days: Rota\n"
    expect outlook("Rota").ends_with("(earned 720 days)")
  })
}

test "an item that a tidy found nowhere is forgotten" with scenarios {
  with_earned_lives(() => {
    by_hand(() => io.rename_new("hall/Posters", "Posters"))
    expect tidy() == ""
    by_hand(() => io.rename_new("Posters", "hall/Rota/Posters"))
    expect tidy() == ""
    expect_ordinary_life("Rota")
  })
}

test "an item whose record is too old to have its inode is still found" with scenarios {
  with_earned_lives(() => {
    path = "hall/.leaving-soon/records.json"
    records = read_file(path) else panic("it's set up")
    write_file(path, records.split(',').filter(field => not field.starts_with(`"inode"`)).join(","))
    file(each("Posters", "form"), "Old")
    put("Old/secret")
    set_mode("Old/secret", 0)
    by_hand(() => file_details.make_symlink("secret", "hall/Old/link"))
    expect tidy() == ""
    expect_life_of_posters("Old")
  })
}

test "whatever fails in the tidy after an item is filed, its life is passed on" with scenarios {
  with_earned_lives(() => {
    file("Posters", "Old")
    _ = simulate(() => run_on_hall("tidy"))
    expect tidy() == ""
    expect_life_of_posters("Old")
  })
}

test "an item that's filed at any point in a tidy keeps its life" with scenarios {
  set_time_limit(120s)
  (folder, top) = each(("Archive", "Archive"), ("Rota", "Rota"), ("Leaving Soon/Quiz", "Quiz"))
  on_computer(() => {
    for path in ["Posters/a", "Quiz/a"] { put(path, days_old: 900) }
    for path in ["Archive/a", "Rota/a"] { put(path) }
    _ = output_of("setup")
    rescue(["Posters"])
    paused = pause_tidy_at_each(130, () => drag("Posters", "{folder}/Posters"))
    if paused.outcome is none { return }
    _ = tidy()
    expect outlook(top).ends_with("(earned 360 days)")
  })
}

table Thing | item: Str | file: Str {
  posters   | "Posters" | "/a"
  quiz      | "Quiz"    | "/a"
  rota      | "Rota"    | "/a"
  panto     | "Panto"   | "/a"
  form      | "form"    | ""
}

type Place = new_folder | inside(Thing)
type Editing = not_at_all | before | after

data Filing {
  thing: Thing,
  place: Place,
  is_deep: Bool,
  is_renamed: Bool,
  editing: Editing,
  is_name_reused: Bool,
}

type Filings = List<Filing> where it.size <= 5

// Rota is in steady use, which hides any season in the months that it's given. Panto's second
// season has only just begun, and no tidy has seen that.
test "however things are filed, none goes idle sooner" (filings: Filings) with scenarios {
  set_time_limit(120s)
  with_earned_lives(() => {
    for month in 0..12 { put("Rota/month {month}", days_old: 30 * month) }
    put("Panto/a", days_old: 365)
    _ = tidy()
    put("Panto/a")
    for number, filing in filings {
      name = filing.thing.item
      top = if filing.place is :inside(other) { copy other.item } else { "New {number}" }
      if not listing().contains(name) or top == name or top == "form" { continue }

      if filing.editing is :before { edit_in_place(name + filing.thing.file) }
      promised = max(idle_from(name), idle_from(if listing().contains(top) { top } else { name }))
      folder = if filing.is_deep { "{top}/{number}/deep" } else { copy top }
      if not listing().contains(top) { put("{top}/a") }
      make_folder(folder)
      needs_new_name = filing.is_renamed or listing(folder).contains(name)
      path = if needs_new_name { "{folder}/renamed {number}" } else { "{folder}/{name}" }
      drag(name, path)
      if filing.editing is :after { edit_in_place(path + filing.thing.file) }
      if filing.is_name_reused { put(name + filing.thing.file) }

      expect idle_from(top) >= promised
      expect tidy() == ""
      expect idle_from(top) >= promised
      pass_days(1)
    }
  })
}
