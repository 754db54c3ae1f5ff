// A rescue earns its reward even if the hall, or the item, has been copied.
import file_details
import io
import server/scenarios { read_file }
import ./hall {
  by_hand, drag, edit_in_place, in_empty_hall, on_day, outlook, output_of, pause_tidy_at_each, put,
  put_dated, rescued, rescued_on_10_february, run_on_hall, set_mode, split_folder, tidy,
}

// Replaces the hall with a copy of itself, as `cp -a` would make.
fn copy_hall() {
  by_hand(() => {
    io.rename_new("hall", "old disk")
    (from, to) = (io.Folder.open_to_read("old disk"), io.Folder.open_or_create("hall"))
    for entry in from.walk(enter: _ => true) {
      metadata = file_details.metadata_in(from, entry.name) else panic("it's listed")
      if metadata.kind is :folder {
        to.make_folders(entry.name)
      } else {
        to.save(entry.name, from.read(entry.name))
      }

      file_details.set_metadata(to, entry.name, mode: metadata.mode, modified: metadata.modified)
    }
  })
}

test "a rescue from a hall that has been copied earns as much as any other" with scenarios {
  in_empty_hall(() => {
    for path in ["Posters/a.pdf", "Posters/b.pdf"] { put_dated(path, "2020-05-04") }
    _ = tidy()
    drag("Leaving Soon/Posters", "Posters")
    expect tidy() == rescued("Posters")
    on_day("2031-01-10")
    expect tidy() == "Moved to Leaving Soon: Posters\n"
    copy_hall()
    on_day("2031-01-11")
    expect tidy() == ""
    on_day("2031-04-20")
    if each(true, false) {
      by_hand(() => io.make_folders("hall/Keep"))
      drag("Leaving Soon/Posters", "Keep/Posters")
      expect tidy() == rescued("Keep", 720)
      expect outlook("Keep")
        == "last used 20 April 2031, stays until 9 April 2033 (earned 720 days)"
    } else {
      drag("Leaving Soon/Posters/a.pdf", "a.pdf")
      expect tidy().ends_with(rescued("Posters", 720) + rescued("a.pdf", 720))
    }
  })
}

// What can be dragged out of Leaving Soon, and a file that it is or has.
table Dragged    | path: Str          | file: Str {
  folder         | "Posters"          | "/Drafts/a"
  subfolder      | "Posters/Drafts"   | "/a"
  file_in_folder | "Posters/Drafts/a" | ""
  loose_file     | "form"             | ""
  holder         | "Busy"             | "/Quiz/b"
  thing          | "Busy/Quiz"        | "/b"
  file_in_thing  | "Busy/Quiz/b"      | ""
}

// Posters, form and Busy/Quiz are on a notice that ends with 9 February.
fn with_each_kind_listed(story: fn()) {
  in_empty_hall(() => {
    for path in ["Posters/Drafts/a", "form", "Busy/Quiz/b"] { put_dated(path, "2020-05-04") }
    for path in ["Keep/c", "Busy/d"] { put(path) }
    split_folder("Busy")
    for command in ["tidy", "notice"] { _ = output_of(command) }
    story()
  })
}

type Change = nothing | renamed | edited | edited_before

test "every kind of rescue ends the same way, whether or not the hall has been copied"
    with scenarios {
  set_time_limit(120s)
  (dragged, folder, change) = (each(Dragged.all), each("Keep/", "Busy/"), each(Change.all))
  var endings = List<Text>()
  for is_copied in [false, true] {
    with_each_kind_listed(() => {
      from = "Leaving Soon/{dragged.path}"
      if change is :edited_before { edit_in_place(from + dragged.file) }
      if is_copied { copy_hall() }

      // Nothing can be put back, so what has been edited is still there afterwards.
      for path in ["", "Busy"] { set_mode(path, 0o555) }
      expect run_on_hall("tidy").exit_code == if change is :edited_before { 1 } else { 0 }
      for path in ["", "Busy"] { set_mode(path, 0o755) }

      to = folder
        + if change is :renamed { "Kept" } else { dragged.path.cut_last('/').1 else dragged.path }
      drag(from, to)
      if change is :edited { edit_in_place(to + dragged.file) }
      endings.push(tidy() + output_of("status"))
    })
  }

  expect endings[1] == endings[0]
}

test "a copy that's taken on the last day keeps what it earned once the original is deleted"
    with scenarios {
  name = each("Posters", "Posters/a.pdf")
  in_empty_hall(() => {
    put_dated("Posters/a.pdf", "2020-05-04")
    if name != "Posters" { split_folder("Posters") }
    for command in ["tidy", "notice"] { _ = output_of(command) }
    on_day("2030-02-09")
    expect tidy() == ""
    put("Posters/a.pdf")
    on_day("2030-02-10")
    expect tidy() == "Deleted: {name}\n" + rescued(name)
    expect outlook(name) == rescued_on_10_february
      and output_of("status").ends_with("In Leaving Soon: nothing\n")
  })
}

// A waiting item, and the file that a copy of it has.
table Original | name: Str   | file: Str {
  folder       | "Posters"   | "Posters/Drafts/a"
  loose_file   | "form"      | "form"
  thing        | "Busy/Quiz" | "Busy/Quiz/b"
}

type Response = copy_back | drag_back | save_there | save_namesake_elsewhere

test "a tidy gives everything at home the life that status showed just before" with scenarios {
  set_time_limit(120s)
  (original, response) = (each(Original.all), each(Response.all))
  (day, is_renamed) = (each("2030-02-09", "2030-02-10"), each(false, true))
  with_each_kind_listed(() => {
    on_day(day)
    match response {
      :copy_back => put(original.file)
      :drag_back => drag("Leaving Soon/{original.name}", original.name)
      :save_there => put("Leaving Soon/{original.file}", text: "edited")
      :save_namesake_elsewhere => put("Keep/{original.name}")
    }

    if is_renamed { drag("Busy", "Active") }
    promised = output_of("status").cut_text("In Leaving Soon").0.lines().map(line => copy line)
    _ = tidy()
    shown = output_of("status")
    for line in promised { expect shown.contains("{line}\n") }
  })
}

// Posters is due to be deleted, and form to be put back, which makes the tidy save its records.
fn before_deleting_posters(story: fn()) {
  with_each_kind_listed(() => {
    on_day("2030-02-10")
    put("Leaving Soon/form", text: "edited")
    story()
  })
}

test "whatever fails in the tidy that deletes its original, a copy keeps what it earned"
    with scenarios {
  set_time_limit(120s)
  before_deleting_posters(() => {
    put("Posters/Drafts/a")
    _ = simulate(() => run_on_hall("tidy"))
    _ = tidy()
    expect outlook("Posters") == rescued_on_10_february
  })
}

test "so does one that's taken at any point in that tidy" with scenarios {
  set_time_limit(120s)
  before_deleting_posters(() => {
    paused = pause_tidy_at_each(450, () => {
      is_there = read_file("hall/Leaving Soon/Posters/Drafts/a") is not none
      if is_there { put("Posters/Drafts/a") }
      is_there
    })

    if paused.outcome == true { expect outlook("Posters") == rescued_on_10_february }
  })
}

test "so does one that can't be read just then, but nothing that comes later does" with scenarios {
  before_deleting_posters(() => {
    put("Posters/Drafts/a")
    set_mode("Posters/Drafts", 0)
    for _ in 0..2 { expect run_on_hall("tidy").exit_code == 1 }
    set_mode("Posters/Drafts", 0o755)
    put("Busy/Quiz/b")
    expect tidy() == rescued("Posters") and outlook("Posters") == rescued_on_10_february
  })
}
