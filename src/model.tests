// Compares the program with a plain account of the spec, in whole days, over random histories.
// These are too short for seasons, which seasons.tests covers.
import file_details
import io
import time
import zone
import server/scenarios { read_file, run_command }
import ./hall {
  boot, by_hand, drag, listing, on_computer, outlook, output_of, pass_days, put, split_folder, tidy,
}

table Name | file: Str {
  folder   | "folder/a"
  loose    | "loose"
}

type FewDays = Int where 1 <= it <= 9
type Action = nothing | save(Name) | browse | drag_back(Name) | set_notice_days(FewDays)
type DaysAhead = Int where -1 <= it <= 15

data Turn {
  action: Action,
  tidies: Bool,
  prints_notice: Bool,
  chosen_day: DaysAhead?,  // for that notice
  days_after: FewDays,
}

type Turns = List<Turn> where it.size <= 25

type Place = home | waiting | deleted

data Thing {
  place: Place = :home,
  lifetime: Int = 4,
  last_used: Int = -20,
  last_day_of_notice: Int? = none,
  promised: Int = -20,  // the last day that any notice has given it
  was_saved: Bool = false,
  was_dragged: Bool = false,
  text: Text = "words",
}

fn Thing.path(self, within: Str, name: Name) -> Text {
  if @place is :waiting { "Leaving Soon/{within}{name.file}" } else { within + name.file }
}

fn Thing.tidy(edit self, today: Int) {
  if @was_dragged or (@was_saved and @place is :waiting) {
    @place = :home
    @lifetime *= 2
    @last_day_of_notice = none
  }

  if @was_dragged or @was_saved { @last_used = today }
  (@was_dragged, @was_saved) = (false, false)
  if @last_day_of_notice is some(last) and today > last { @place = :deleted }
  if @place is :home and today >= @last_used + @lifetime and today > @promised { @place = :waiting }
}

// Returns the day that the page gives it, if it's listed.
fn Thing.notice(edit self, usual_day: Int, chosen_day: Int?) -> Int? {
  if @place is not :waiting or @was_saved { return none }
  var last_day = @last_day_of_notice else usual_day
  if chosen_day is some(chosen) and chosen > last_day { last_day = chosen }
  @last_day_of_notice = last_day
  @promised = last_day
  last_day
}

// Day 0 is when the computer's clock starts.
fn date_in(format: Str, day: Int) -> Text {
  date = time.Date.of(2027, 3, 1)?.plus_days(day) else panic("it's soon")
  zone.format(format, date.start_of_day())
}

fn heading_over(name: Str, page: Str) -> Text? {
  above = page.cut_text("\n  {name} (last used ")
  if above.1 is none { return none }
  copy try above.0.lines().last_where(line => line.starts_with("To be deleted"))
}

fn print_notice(edit things: Map<Name, Thing>, within: Str, today: Int, days: Int, ahead: Int?) {
  chosen_day = ahead.map(count => today + count)
  option = chosen_day.map(day => "--last-day " + date_in("%Y-%m-%d", day)) else ""
  result = run_command("notice hall {option}")
  if ahead == -1 {
    expect (result.exit_code, result.stdout) == (1, "")
    return
  }

  var is_too_soon = false
  for name in Name.all {
    last_day = things[name].notice(today + days, chosen_day)
    date = last_day.map(day => date_in("%A %-d %B %Y", day))
    path = within + name.name
    expect heading_over(path, result.stdout) == date.map(day => "To be deleted after {day}:")
    if date is some(day) { expect outlook(path) == "to be deleted after {day}" }

    if chosen_day is not none and last_day is not none and last_day != chosen_day {
      is_too_soon = true
    }
  }

  expect result.exit_code == 0 and result.stderr.is_empty() != is_too_soon
}

fn names_in(things: Map<Name, Thing>, place: Place) -> Text {
  Name.all.filter(name => things[name].place == place).map(name => name.name).join(", ")
}

test "everything is where a plain model says" (turns: Turns) with scenarios {
  set_time_limit(120s)
  compare(turns, "")
}

test "so is every thing in a split folder" (turns: Turns) with scenarios {
  set_time_limit(120s)
  compare(turns, "Busy/")
}

// The simulated disk keeps no creation times. So, as NOTES.md says, a new file that got the inode
// of one that had been saved over would be taken for it.
fn keep_inode_in_use(path: Str, number: Int) {
  by_hand(() => {
    file_details.make_hard_link_in(io.Folder.open_to_edit("."), "hall/{path}", "version {number}")
  })
}

test "an item that's saved over passes nothing to another that's saved next" with scenarios {
  turn = Turn {
    action: :nothing,
    tidies: true,
    prints_notice: false,
    chosen_day: none,
    days_after: 8,
  }

  compare(
    [
      Turn { ..turn, action: :drag_back(:loose) },
      turn,
      Turn { ..turn, action: :drag_back(:loose), days_after: 1 },
      Turn { ..turn, action: :save(:loose), tidies: false, days_after: 1 },
      Turn { ..turn, action: :save(:folder) },
      turn,
    ],
    "",
  )
}

// `within` is the split folder that the items are in, or is empty for the top.
fn compare(turns: Turns, within: Str) {
  on_computer(() => {
    boot("first")
    for name in Name.all { put(within + name.file, days_old: 20) }
    _ = output_of("setup --idle-days 4 --notice-days 5")
    if within != "" { split_folder(within) }
    _ = tidy()
    var things = Map.of(Name.all, name => (name, Thing { place: :waiting }))
    var today = 0, notice_days = 5, holder = copy within
    for number, turn in turns {
      match turn.action {
        :nothing => {}
        :save(name) => if things[name].place is not :deleted {
          things[name].text = "version {number}"
          things[name].was_saved = true
          path = things[name].path(within, name)
          keep_inode_in_use(path, number)
          put(path, text: things[name].text)
        }
        :browse => if things[:folder].place is not :deleted {
          put(things[:folder].path(within, :folder).replace("/a", "/Thumbs.db"))
        }
        :drag_back(name) => if things[name].place is :waiting {
          drag("Leaving Soon/{within}{name.name}", within + name.name)
          things[name].place = :home
          things[name].was_dragged = true
        }
        :set_notice_days(days) => {
          _ = output_of("setup --notice-days {days}")
          notice_days = days
        }
      }

      if turn.tidies {
        _ = tidy()
        for name in Name.all { things[name].tidy(today) }
        holder = if names_in(things, :waiting) == "" { "" } else { within }
      }

      if turn.prints_notice {
        print_notice(edit things, within, today, notice_days, turn.chosen_day)
      }

      expect listing(within.trim_suffix("/")) == names_in(things, :home)
      expect listing("Leaving Soon/{holder}".trim_suffix("/")) == names_in(things, :waiting)
      for name, thing in things {
        expect thing.place is :deleted or read_file("hall/{thing.path(within, name)}") == thing.text
      }

      pass_days(turn.days_after)
      today += turn.days_after
    }
  })
}
