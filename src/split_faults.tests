// Crashes, failing disks, overlapping runs and people's moves, where a folder is split.
import io
import server/scenarios { check_concurrent, read_file }
import ./busy_hall { in_busy_hall, unused_panto }
import ./hall {
  by_hand, change_time, drag, listing, on_day, outlook, output_of, pause_tidy_at_each, put,
  put_dated, rescued_on_10_february, run_on_hall, split_folder, tidy,
}

// The next tidy has to delete Posters/Quiz, put back dance.pdf and remove their holder, and then
// make one for Rotas/summer.ods.
fn before_busy_tidy(story: fn()) {
  in_busy_hall(() => {
    put("Rotas/Quiz/b.ods")
    put_dated("Rotas/summer.ods", "2029-08-01")
    for name in ["Posters", "Rotas"] { split_folder(name) }
    for command in ["tidy", "notice"] { _ = output_of(command) }
    on_day("2030-02-10")
    for name in ["dance.pdf", "Thumbs.db"] { put("Leaving Soon/Posters/{name}", text: "edited") }
    story()
  })
}

fn is_in_both_places(path: Str) -> Bool {
  read_file("hall/{path}") is not none and read_file("hall/Leaving Soon/{path}") is not none
}

test "whatever fails in a tidy of split folders, the next one ends in the same place"
    with scenarios {
  set_time_limit(120s)
  before_busy_tidy(() => {
    before = change_time("Rotas/summer.ods")
    _ = simulate(() => run_on_hall("tidy"))

    // A power cut can undo its move and keep the change time, which looks just like a drag back.
    seems_rescued = change_time("Rotas/summer.ods") is some(after) and after != before

    // It can also leave a file that was being moved in both places, which looks just like a copy.
    has_two_rotas = is_in_both_places("Rotas/summer.ods")
    spare = if is_in_both_places("Posters/dance.pdf") { "dance (rescued).pdf, " } else { "" }
    _ = tidy()
    expect outlook("Rotas/summer.ods")
      == if seems_rescued { rescued_on_10_february } else { "not on a notice yet" }
    expect listing("Leaving Soon") == if seems_rescued and not has_two_rotas { "" } else { "Rotas" }
    expect listing() == "Posters, Rotas" and listing("Posters") == "{spare}dance.pdf, panto.pdf"
    expect read_file("hall/Posters/dance.pdf") == "edited"
    expect outlook("Posters/dance.pdf") == rescued_on_10_february
      and outlook("Posters/panto.pdf") == unused_panto
    expect listing(".leaving-soon/checking") + listing(".leaving-soon/deleting") == ""
  })
}

test "a holder that gets the inode of a thing whose deletion wasn't recorded is still a holder"
    with scenarios {
  before_busy_tidy(() => {
    result =
      simulate(replay: "error(Disk.sync_yielding, 10, failed(other))", () => run_on_hall("tidy"))
    expect result.stderr.contains("couldn't delete Posters/Quiz")
    expect listing("Leaving Soon") == "Rotas"  // So it was erased all the same.
    _ = tidy()
    expect outlook("Rotas/summer.ods") == "not on a notice yet"
  })
}

test "whatever fails in a split or a join, doing it again finishes it" with scenarios {
  command = each("split", "join")
  in_busy_hall(() => {
    if command == "join" { split_folder("Posters") }
    on_day("2030-01-11")
    _ = simulate(() => run_on_hall(command, "Posters"))
    _ = output_of(command, "Posters")
    expect outlook(if command == "join" { "Posters" } else { "Posters/panto.pdf" }) == unused_panto
  })
}

test "a split or a join during a tidy acts as if it came before or after" with scenarios {
  set_time_limit(120s)
  other = each("split hall Rotas", "join hall Posters")
  in_busy_hall(() => {
    split_folder("Posters")
    check_concurrent("tidy hall", other, reads: ["status hall"])
  })
}

// What a person does if `needs` is still in Leaving Soon, and the file that then has to survive.
table Act     | needs: Str     | survivor: Str {
  drag_thing  | "Posters/Quiz" | "Posters/Quiz/a.pdf"
  drag_holder | "Posters/Quiz" | "Saved/Quiz/a.pdf"
  edit_thing  | "Posters/Quiz" | "Posters/Quiz/mine"
  add_file    | "Posters"      | "Posters/mine"
}

fn attempt(act: Act) -> Bool {
  var is_there = false
  by_hand(() => {
    is_there = io.Folder.open_to_read("hall/Leaving Soon").exists(act.needs)
  })

  if not is_there { return false }
  match act {
    :drag_thing => drag("Leaving Soon/Posters/Quiz", "Posters/Quiz")
    :drag_holder => drag("Leaving Soon/Posters", "Saved")
    :edit_thing | :add_file => put("Leaving Soon/{act.survivor}")
  }

  true
}

test "nothing that's rescued or put in a holder at any point in a tidy is deleted" with scenarios {
  set_time_limit(120s)
  act = each(Act.all)
  before_busy_tidy(() => {
    paused = pause_tidy_at_each(400, () => attempt(act))
    if paused.point == 1 { expect paused.outcome == true }
    if paused.outcome != true { return }
    _ = tidy()

    // If the tidy had the holder open, it can take the thing from it, and then rescues it to the
    // top.
    is_at_top = act is :drag_holder and listing().contains("Quiz")
    expect read_file("hall/{if is_at_top { "Quiz/a.pdf" } else { act.survivor }}") == "words"
    expect outlook("Posters/panto.pdf") == unused_panto
  })
}

test "renaming a split folder while its things are being moved rescues none" with scenarios {
  set_time_limit(120s)
  in_busy_hall(() => {
    split_folder("Posters")
    paused = pause_tidy_at_each(300, () => drag("Posters", "Art"))
    if paused.outcome is none { return }
    expect not tidy().contains("Rescued") and listing("Art") == "panto.pdf"
  })
}
