// Crashes, failing disks, overlapping runs, and people who act in the middle of a tidy.
import io
import server/scenarios { check_concurrent, read_file, run_command, start_command }
import ./hall {
  boot, by_hand, change_time, drag, listing, on_computer, outlook, output_of, pass_days,
  pause_tidy_at, pause_tidy_at_each, put, records, rescued, run_on_hall, tidy,
}

// The next tidy has one of each job: to delete Due, put back Edited, reward Dragged and move Idle.
fn before_busy_tidy(story: fn()) {
  on_computer(() => {
    boot("first")
    for path in ["Due/a", "Due/b", "Edited/a", "Dragged/a"] { put(path, days_old: 400) }
    put("Idle/a", days_old: 170)
    for command in ["setup", "tidy", "notice"] { _ = output_of(command) }
    pass_days(31)
    put("Leaving Soon/Edited/a", text: "edited")
    drag("Leaving Soon/Dragged", "Dragged")
    story()
  })
}

const after_busy_tidy = """
  In the shared folder:
    Dragged: last used 1 April 2027, stays until 26 March 2028 (earned 360 days)
    Edited: last used 1 April 2027, stays until 26 March 2028 (earned 360 days)
  In Leaving Soon:
    Idle: not on a notice yet

  """

const after_rescue_of_idle = """
  In the shared folder:
    Dragged: last used 1 April 2027, stays until 26 March 2028 (earned 360 days)
    Edited: last used 1 April 2027, stays until 26 March 2028 (earned 360 days)
    Idle: last used 1 April 2027, stays until 26 March 2028 (earned 360 days)
  In Leaving Soon: nothing

  """

// Runs a tidy that would move Idle, with faults. A power cut can undo that move and still keep the
// change time that it set. Nothing tells that from a drag back, and this returns whether it did so.
fn faulty_tidy_mimics_rescue() -> Bool {
  before = change_time("Idle")
  _ = simulate(() => run_on_hall("tidy"))
  change_time("Idle") is some(after) and after != before
}

test "whatever fails in a tidy, the next one ends in the same place" with scenarios {
  before_busy_tidy(() => {
    seems_rescued = faulty_tidy_mimics_rescue()
    _ = tidy()
    expect output_of("status") == if seems_rescued { after_rescue_of_idle } else { after_busy_tidy }
    expect read_file("hall/Edited/a") == "edited" and read_file("hall/Dragged/a") == "words"
    expect read_file(if seems_rescued { "hall/Idle/a" } else { "hall/Leaving Soon/Idle/a" })
      == "words"
    expect listing(".leaving-soon/checking") + listing(".leaving-soon/deleting") == ""
  })
}

test "whatever fails in a notice, no period starts unless it was printed" with scenarios {
  before_busy_tidy(() => {
    _ = tidy()
    result = simulate(() => run_on_hall("notice"))
    has_started = output_of("status").contains("Idle: to be deleted")
    expect not has_started or result.stdout.contains("  Idle (last used")
    expect has_started or result.exit_code != 0
  })
}

test "whatever fails in the first setup, a second one finishes it" with scenarios {
  on_computer(() => {
    put("Idle/a", days_old: 400)
    _ = simulate(() => run_on_hall("setup"))
    _ = output_of("setup")
    expect tidy() == "Moved to Leaving Soon: Idle\n"
  })
}

fn expect_rescue_of_idle() {
  expect tidy() == rescued("Idle")
  expect read_file("hall/Idle/a") == "words" and listing("Leaving Soon") == ""
}

test "whatever fails in the first tidy, items are judged by their files' dates" with scenarios {
  on_computer(() => {
    put("Idle/a", days_old: 400)
    put("Rota/a", days_old: 10)
    _ = output_of("setup")
    pass_days(1)  // A simulation can set the clock back a little, and that mustn't pass the setup.
    if faulty_tidy_mimics_rescue() { return expect_rescue_of_idle() }
    _ = tidy()
    expect output_of("status") == """
      In the shared folder:
        Rota: last used 19 February 2027, stays until 18 August 2027
      In Leaving Soon:
        Idle: not on a notice yet

      """
  })
}

table Other | arguments: Str {
  tidy      | "tidy hall"
  notice    | "notice hall"
  setup     | "setup hall --idle-days 300"
  status    | "status hall"
}

test "a command during a tidy acts as if it came before or after" with scenarios {
  set_time_limit(120s)
  other = each(Other.all)
  before_busy_tidy(() => check_concurrent("tidy hall", other.arguments, reads: ["status hall"]))
}

type Rescue = drag_back | edit_in_place

// Returns false if Due wasn't there any more.
fn rescue_due(how: Rescue) -> Bool {
  var was_there = false
  by_hand(() => {
    was_there = io.exists("hall/Leaving Soon/Due")
    if not was_there { return }
    match how {
      :drag_back => io.rename_new("hall/Leaving Soon/Due", "hall/Due")
      :edit_in_place => io.save("hall/Leaving Soon/Due/a", "mine!")
    }
  })

  was_there
}

test "a rescue at any point in the tidy that would delete it succeeds" with scenarios {
  how = each(Rescue.all)
  before_busy_tidy(() => {
    paused = pause_tidy_at_each(250, () => rescue_due(how))
    if paused.point == 1 { expect paused.outcome == true }

    _ = tidy()
    if paused.outcome == true {
      expect listing("Due") == "a, b"
      expect read_file("hall/Due/a") == if how is :drag_back { "words" } else { "mine!" }
      expect output_of("status").contains("Due: last used 1 April 2027, stays until 26 March 2028")
    } else {
      expect output_of("status") == after_busy_tidy
    }
  })
}

// A program whose working folder is the item can still reach it during its last check. An empty
// file doesn't change the hash of the contents, so only the survey that follows can notice one.
test "a file that's added during an item's last check rescues it, until the survey has listed it"
    with scenarios {
  last_listing = 97  // the file operation at which that survey lists Due
  before_busy_tidy(() => {
    paused = pause_tidy_at(each(1..=last_listing), _ => {
      is_in_check = listing(".leaving-soon/checking") == "Due"
      if is_in_check { put(".leaving-soon/checking/Due/c", text: "") }
      is_in_check
    })

    if paused.point == last_listing { expect paused.outcome == true }
    _ = tidy()
    if paused.outcome == true { expect listing() == "Dragged, Due, Edited" }
  })
}

// Checking the others can take an hour. A save into a folder that has gone fails, and says so, but
// one into a folder in the bin seems to work, and is then deleted.
test "an item doesn't lie in the bin, where it can be saved to, while others are checked"
    with scenarios {
  on_computer(() => {
    for path in ["First/a", "Second/a"] { put(path, days_old: 400) }
    for command in ["setup", "tidy", "notice"] { _ = output_of(command) }
    pass_days(31)
    paused = pause_tidy_at_each(230, () => {
      (listing(".leaving-soon/deleting"), listing(".leaving-soon/checking"))
    })

    expect paused.outcome != ("First", "Second")
    expect paused.tidy.stdout == "Deleted: First\nDeleted: Second\n"
  })
}

test "an item that's used while it's being moved isn't left waiting" with scenarios {
  before_busy_tidy(() => {
    had_moved = pause_tidy_at_each(250, () => {
      has_moved = listing("Leaving Soon").contains("Idle")
      if has_moved { drag("Leaving Soon/Idle", "Idle") } else { put("Idle/b") }
      has_moved
    }).outcome

    _ = tidy()
    if had_moved is not none { expect listing() == "Dragged, Edited, Idle" }
    if had_moved == true {
      expect output_of("status").contains("Idle: last used 1 April 2027, stays until 26 March 2028")
    }
  })
}

test "an item that's saved to after it's chosen, and before its turn, isn't moved" with scenarios {
  var times_saved = 0
  for operation in 1..=200 {
    on_computer(() => {
      for path in ["Posters/a", "Rota/a"] { put(path, days_old: 400) }
      _ = output_of("setup")
      paused = pause_tidy_at(operation, _ => {
        saved = records() else panic("it's set up")
        is_chosen = saved.contains(`"moving"`) and listing() == "Posters, Rota"
        if is_chosen { put("Rota/a", text: "mine!") }
        is_chosen
      })

      if paused.outcome != true { return }
      times_saved += 1
      expect paused.tidy.stdout == "Moved to Leaving Soon: Posters\n" and listing() == "Rota"
      expect tidy() == ""
      expect outlook("Rota") == "last used 1 March 2027, stays until 28 August 2027"
    })
  }

  expect times_saved > 0
}

// As with `leaving-soon tidy hall | head`, the tidy ends when it reports its first move.
test "an item that's dragged back after a tidy was cut short earns its longer life" with scenarios {
  on_computer(() => {
    for path in ["Forms/a", "Posters/a"] { put(path, days_old: 400) }
    _ = output_of("setup")
    process = start_command("tidy hall")
    process.close_output()
    expect process.wait_for_exit(1m) != 0
    expect listing("Leaving Soon") == "Forms"

    pass_days(1)
    drag("Leaving Soon/Forms", "Forms")
    expect tidy()
      == "Rescued, and may now sit unused for 360 days: Forms\nMoved to Leaving Soon: Posters\n"
  })
}

table Response | rewarded: Str {
  drag_back    | "Idle"
  drag_renamed | "Kept"
  drag_inside  | "Rota"
  edit_there   | "Idle"
  copy_back    | "Idle"
}

test "whatever fails in a tidy, what people then do to a moved item counts as usual"
    with scenarios {
  response = each(Response.all)
  on_computer(() => {
    put("Idle/a", days_old: 179)
    put("Rota/a")
    for command in ["setup", "tidy"] { _ = output_of(command) }
    pass_days(1)
    if faulty_tidy_mimics_rescue() { return expect_rescue_of_idle() }
    pass_days(1)
    if listing("Leaving Soon") == "" { expect tidy() == "Moved to Leaving Soon: Idle\n" }

    match response {
      :drag_back => drag("Leaving Soon/Idle", "Idle")
      :drag_renamed => drag("Leaving Soon/Idle", "Kept")
      :drag_inside => drag("Leaving Soon/Idle", "Rota/Idle")
      :edit_there => put("Leaving Soon/Idle/a", text: "edited")
      :copy_back => put("Idle/a")
    }

    put_back = if response is :edit_there { "Put back in the shared folder: Idle\n" } else { "" }
    expect tidy() == "{put_back}Rescued, and may now sit unused for 360 days: {response.rewarded}\n"
    expect listing("Leaving Soon") == if response is :copy_back { "Idle" } else { "" }
  })
}
