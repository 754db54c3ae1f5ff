// A simulated hall computer, whose shared folder is "hall". Its clock starts on 1 March 2027.
import file_details
import io
import system { FileTime }
import time
import zone
import server/scenarios { main_host, move_clock, run_command, wait, write_file }

// Does something on the hall's computer, as a person would.
pub fn by_hand(action: fn() fails io.Error) {
  main_host().run_function(() => action() catch e { panic("couldn't do it by hand: {e}") })
}

// Writes a file in the shared folder, with a date that's `days_old` days ago.
pub fn put(path: Str, days_old: Int = 0, text: Str = "words") {
  by_hand(() => {
    top = io.Folder.open_or_create("hall")
    if path.cut_last('/') is (folder, some(_)) { top.make_folders(folder) }
    top.save(path, text)
    file_details.set_metadata(top, path, modified: FileTime.of(Clock.now() - 24h * days_old))
    top.sync(path)
  })
}

pub fn edit_in_place(path: Str) {
  by_hand(() => io.Folder.open_to_edit("hall").open_to_write(path).add("!"))
}

pub fn drag(from: Str, to: Str) {
  by_hand(() => io.Folder.open_to_edit("hall").rename_new(from, to))
}

pub fn set_mode(path: Str, mode: Int) {
  by_hand(() => file_details.set_metadata(io.Folder.open_to_edit("hall"), path, mode: mode))
}

pub fn change_time(path: Str) -> Moment? {
  var changed: Moment? = none
  by_hand(() => {
    changed = file_details.metadata_in(io.Folder.open_to_read("hall"), path)?.changed.moment()
  })

  changed
}

// Gives the computer a new boot ID, as Linux does each time that it starts.
pub fn boot(id: Str) { write_file("/proc/sys/kernel/random/boot_id", "{id}\n") }

// Has Linux list a bind mount at this path in the shared folder. The simulated disk can't make one,
// but it has the same device, so nothing else about it would look different.
pub fn list_bind_mount(path: Str) {
  write_file(
    "/proc/self/mountinfo",
    """
      32 2 8:1 / / rw,relatime shared:1 - ext4 /dev/sda1 rw
      47 32 8:1 /srv/outside /here/hall/{path.replace(" ", `\040`)} rw shared:1 - ext4 /dev/sda1 rw

      """,
  )
}

// How long it is until a time such as "2030-01-10T12:00:00Z".
fn time_to(moment: Str) -> Duration { (time.parse(moment) else panic("it's a time")) - Clock.now() }

pub fn wait_until(moment: Str) { wait(time_to(moment), jumps: 1) }

// Restarts the computer with its clock at this time. The simulated Linux never starts its count
// again, so it will have been running for as long as the test has waited so far.
pub fn restart_at(moment: Str) {
  boot(moment)
  move_clock(time_to(moment))
}

pub fn pass_days(days: Int) { wait(24h * days, jumps: 1) }

// Runs a command on the shared folder, which has to succeed, and returns what it prints.
pub fn caretaker(command: Str) -> Text {
  result = run_command("{command} hall")
  expect (result.exit_code, result.stderr) == (0, "")
  result.stdout
}

// Lists the people's own things in a folder, which is the shared one unless you say.
pub fn listing(folder: Str = "") -> Text {
  var visible = ""
  by_hand(() => {
    all = io.Folder.open_to_read("hall").list_names(folder)
    visible =
      all.filter(name => not name.starts_with(".") and not name.contains("Leaving Soon")).join(", ")
  })

  visible
}

// Returns the line that `status` has for an item.
pub fn standing(name: Str) -> Text {
  line = caretaker("status").lines().first_where(line => line.starts_with("  {name}: "))
  copy (line else panic("{name} is there"))
}

pub fn idle_from(name: Str) -> Moment {
  line = standing(name)
  date = line.cut_text("stays until ").1 else panic("it isn't idle")
  parsed = zone.parse("%d %B %Y", date.cut_text(" (").0) else panic("it's a date")
  parsed.local_time().date.start_of_day()
}
