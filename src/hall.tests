// A simulated hall computer, whose shared folder is "hall". Every test of the whole program uses
// these helpers, to play the caretaker and the people who share the folder.
import file_details
import io
import sim
import system { FileTime }
import time
import zone
import server/scenarios {
  CommandResult, main_host, move_clock, read_file, run_command, wait, write_file,
}
import ./main

// Its clock starts on 1 March 2027, and shows UTC.
pub fn on_computer(story: fn()) { scenarios.run(main.main, autostart: false, story) }

pub const london = "GMT0BST,M3.5.0/1,M10.5.0"

pub fn on_london_computer(story: fn()) {
  scenarios.run(main.main, autostart: false, settings: ["TZ={london}"], story)
}

// It's noon on 10 January 2030 in London, and the shared folder has been set up, with nothing in
// it.
pub fn in_empty_hall(story: fn()) {
  on_london_computer(() => {
    restart_on("2030-01-10")
    by_hand(() => io.make_folders("hall"))
    _ = output_of("setup")
    story()
  })
}

// Gives the computer a new boot ID, as Linux does each time that it starts.
pub fn boot(id: Str) { write_file("/proc/sys/kernel/random/boot_id", "{id}\n") }

// How long it is until a time such as "2030-01-10T12:00:00Z".
fn time_to(moment: Str) -> Duration { (time.parse(moment) else panic("it's a time")) - Clock.now() }

fn noon_on(date: Str) -> Text { "{date}T12:00:00Z" }

pub fn pass_days(days: Int) { wait(24h * days, jumps: 1) }

pub fn wait_until(moment: Str) { wait(time_to(moment), jumps: 1) }

// Waits until noon on this date, with the computer running.
pub fn on_day(date: Str) { wait_until(noon_on(date)) }

// Restarts the computer with its clock at this time. The simulated Linux never starts its count
// again, so it will have been running for as long as the test has waited so far.
pub fn restart_at(moment: Str) {
  boot(moment)
  move_clock(time_to(moment))
}

pub fn restart_on(date: Str) { restart_at(noon_on(date)) }

// Does something on the hall's computer, as a person would.
pub fn by_hand(action: fn() fails io.Error) {
  main_host().run_function(() => action() catch e { panic("couldn't do it by hand: {e}") })
}

// Writes a file in the shared folder, with a date that's `days_old` days ago.
pub fn put(path: Str, days_old: Int = 0, text: Str = "words") {
  by_hand(() => {
    top = io.Folder.open_or_create("hall")
    if path.cut_last('/') is (folder, some(_)) { top.make_folders(folder) }
    top.save(path, text)
    file_details.set_metadata(top, path, modified: FileTime.of(Clock.now() - 24h * days_old))
    top.sync(path)
  })
}

pub fn put_dated(path: Str, date: Str) {
  put(path, days_old: -time_to(noon_on(date)).seconds() / 86_400)
}

pub fn make_folder(path: Str) {
  by_hand(() => io.Folder.open_to_edit("hall").make_folders(path))
}

pub fn edit_in_place(path: Str) {
  by_hand(() => io.Folder.open_to_edit("hall").open_to_write(path).add("!"))
}

pub fn drag(from: Str, to: Str) {
  by_hand(() => io.Folder.open_to_edit("hall").rename_new(from, to))
}

pub fn remove(path: Str) {
  by_hand(() => io.Folder.open_to_edit("hall").remove_tree(path))
}

pub fn set_mode(path: Str, mode: Int) {
  by_hand(() => file_details.set_metadata(io.Folder.open_to_edit("hall"), path, mode: mode))
}

// Has Linux list a bind mount at this path in the shared folder. The simulated disk can't make one,
// but it has the same device, so nothing else about it would look different.
pub fn list_bind_mount(path: Str) {
  write_file(
    "/proc/self/mountinfo",
    """
      32 2 8:1 / / rw,relatime shared:1 - ext4 /dev/sda1 rw
      47 32 8:1 /srv/outside /here/hall/{path.replace(" ", `\040`)} rw shared:1 - ext4 /dev/sda1 rw

      """,
  )
}

// Runs a command on the shared folder. `name` is the folder to split or join.
pub fn run_on_hall(command: Str, name: Str? = none) -> CommandResult {
  operand = if name is some(given) { "'{given}'" } else { "" }
  run_command("{command} hall {operand}")
}

// The same, for a command that has to succeed. It returns what that prints.
pub fn output_of(command: Str, name: Str? = none) -> Text {
  result = run_on_hall(command, name)
  expect (result.exit_code, result.stderr) == (0, "")
  result.stdout
}

pub fn tidy() -> Text { output_of("tidy") }

// `outcome` is what was done in the pause. It's none if the tidy ended before that point.
pub data PausedTidy<T> { point: Int, tidy: CommandResult, outcome: T? }

// Runs a tidy, and does something just before the file operation with this number. `act` is given
// the process, as `sim.kill` takes it.
pub fn pause_tidy_at<T: Copy>(point: Int, act: concurrent fn(Int) -> T) -> PausedTidy<T> {
  (result, outcome) = sim.pause_at_file_operation(point, 1m, () => run_on_hall("tidy"), act)
  PausedTidy { point, tidy: result, outcome }
}

// Has the test run once for each file operation of a tidy, and does something just before that one.
// The tidy has to end before the last of `points`, which shows that no point was left out.
pub fn pause_tidy_at_each<T: Copy>(points: Int, act: concurrent fn() -> T) -> PausedTidy<T> {
  paused = pause_tidy_at(each(1..=points), _ => act())
  if paused.point == points { expect paused.outcome is none }
  paused
}

pub fn split_folder(name: Str) {
  expect output_of("split", name) == "Things in {name.trim_suffix("/")} are judged one by one.\n"
}

// Returns what `status` first says of an item.
pub fn outlook(name: Str) -> Text {
  rest = output_of("status").cut_text("\n  {name}: ").1 else panic("{name} is there")
  copy rest.cut('\n').0
}

pub fn idle_from(name: Str) -> Moment {
  line = outlook(name)
  date = line.cut_text("stays until ").1 else panic("it isn't idle")
  parsed = zone.parse("%d %B %Y", date.cut_text(" (").0) else panic("it's a date")
  parsed.local_time().date.start_of_day()
}

// Lists the people's own things in a folder, which is the shared one unless you say.
pub fn listing(folder: Str = "") -> Text {
  var visible = ""
  by_hand(() => {
    all = io.Folder.open_to_read("hall").list_names(folder)
    visible =
      all.filter(name => not name.starts_with(".") and not name.contains("Leaving Soon")).join(", ")
  })

  visible
}

pub fn change_time(path: Str) -> Moment? {
  var changed: Moment? = none
  by_hand(() => {
    changed = file_details.metadata_in(io.Folder.open_to_read("hall"), path)?.changed.moment()
  })

  changed
}

pub fn records() -> Text? { read_file("hall/.leaving-soon/records.json") }

// The line by which a tidy reports a rescue.
pub fn rescued(name: Str, days: Int = 360) -> Text {
  "Rescued, and may now sit unused for {days} days: {name}\n"
}

// The outlook of an item after its first rescue, on each of two days.
pub const rescued_on_11_january =
  "last used 11 January 2030, stays until 6 January 2031 (earned 360 days)"

pub const rescued_on_10_february =
  "last used 10 February 2030, stays until 5 February 2031 (earned 360 days)"
