// An item that's moved into another folder takes its life with it.
import io
import server/scenarios
import ./hall { by_hand, caretaker, drag, put, restart_at, standing }
import ./main

fn on_day(date: Str) { restart_at("{date}T12:00:00Z") }

fn file(name: Str, folder: Str) {
  by_hand(() => io.Folder.open_to_edit("hall").make_folders(folder))
  drag(name, "{folder}/{name}")
}

test "a filed folder keeps its season" with scenarios {
  scenarios.run(main.main, autostart: false, () => {
    for date in ["2030-06-10", "2030-12-01", "2031-06-10"] {
      on_day(date)
      if date.ends_with("06-10") { put("Fete/poster") }
      for command in ["setup", "tidy"] { _ = caretaker(command) }
    }

    on_day("2031-07-01")
    file("Fete", "Events/Summer")
    is_saved_again = each(false, true)
    if is_saved_again { put("Events/Summer/Fete/poster") }
    expect caretaker("tidy") == ""
    until = if is_saved_again { "1 September 2032" } else { "1 August 2032" }
    expect standing("Events").contains("stays until {until}")
  })
}
