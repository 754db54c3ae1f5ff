// A hall in London whose clutter is inside folders that are always in use.
import io
import time
import server/scenarios { CommandResult, read_file, run_command }
import ./hall { boot, by_hand, caretaker, put, restart_at, wait_until }
import ./main

pub fn run(command: Str, name: Str? = none) -> CommandResult {
  operand = if name is some(given) { "'{given}'" } else { "" }
  run_command("TZ=GMT0BST,M3.5.0/1,M10.5.0 {command} hall {operand}")
}

// Runs a command, which has to succeed, and returns what it prints.
pub fn output_of(command: Str, name: Str? = none) -> Text {
  result = run(command, name)
  expect (result.exit_code, result.stderr) == (0, "")
  result.stdout
}

pub fn tidy() -> Text { output_of("tidy") }

pub fn split_folder(name: Str) {
  expect output_of("split", name) == "Things in {name.trim_suffix("/")} are judged one by one.\n"
}

// Returns what `status` first says of an item.
pub fn outlook(name: Str) -> Text {
  rest = output_of("status").cut_text("\n  {name}: ").1 else panic("{name} is there")
  copy rest.cut('\n').0
}

pub fn on_day(date: Str) { wait_until("{date}T12:00:00Z") }

pub fn put_dated(path: Str, date: Str) {
  noon = time.parse("{date}T12:00:00Z") else panic("it's a date")
  put(path, days_old: (Clock.now() - noon).seconds() / 86_400)
}

pub fn remove(path: Str) {
  by_hand(() => io.Folder.open_to_edit("hall").remove_tree(path))
}

pub fn records() -> Text? { read_file("hall/.leaving-soon/records.json") }

pub fn expect_refusal(command: Str, name: Str, reason: Str) {
  before = records()
  result = run(command, name)
  expect (result.exit_code, result.stdout) == (1, "") and result.stderr.contains(reason)
  expect records() == before
}

// It's noon on 10 January 2030, and the shared folder has been set up, with nothing in it.
pub fn in_empty_hall(story: fn()) {
  scenarios.run(main.main, autostart: false, () => {
    restart_at("2030-01-10T12:00:00Z")
    by_hand(() => io.make_folders("hall"))
    _ = output_of("setup")
    story()
  })
}

// A tidy has just run, and moved nothing.
pub fn in_busy_hall(story: fn()) {
  in_empty_hall(() => {
    for path in ["Posters/Quiz/a.pdf", "Posters/dance.pdf", "Rotas/Quiz/b.ods"] {
      put_dated(path, "2020-05-04")
    }

    put_dated("Posters/panto.pdf", "2029-12-10")
    put_dated("Rotas/january.ods", "2030-01-02")
    expect tidy() == ""
    story()
  })
}

// These folders were split, and their idle things went on a notice. It's now 11 January.
pub fn with_things_listed(folders: [Str], story: fn()) {
  in_busy_hall(() => {
    for name in folders { split_folder(name) }
    for command in ["tidy", "notice"] { _ = output_of(command) }
    on_day("2030-01-11")
    story()
  })
}

pub fn rescued(name: Str) -> Text { "Rescued, and may now sit unused for 360 days: {name}\n" }

pub const unused_panto = "last used 10 December 2029, stays until 8 June 2030"
