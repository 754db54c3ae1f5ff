// These tests run the real main on a simulated machine.
import exec { Script }
import file_details
import io
import server/scenarios {
  CommandResult, main_host, move_clock, read_file, run_command, start_command, wait, write_file,
}
import ./hall {
  boot, by_hand, drag, listing, on_computer, output_of, pass_days, put, remove, rescued,
  run_on_hall, wait_until,
}

// Posters is idle, and Rota is in use.
fn in_hall(story: fn()) {
  on_computer(() => {
    boot("first")
    put("Posters/jumble.pdf", days_old: 400)
    put("Rota/old.ods", days_old: 900)
    put("Rota/spring.ods", days_old: 10)
    _ = output_of("setup")
    story()
  })
}

fn refusal(message: Str) -> CommandResult {
  CommandResult { exit_code: 1, stderr: "leaving-soon: {message}\n" }
}

test "status judges each item by its newest file" with scenarios {
  in_hall(() => {
    put("clock was wrong.jpg", days_old: -9000)
    expect output_of("status") == """
      In the shared folder:
        Posters: last used 25 January 2026, idle, moves at the next tidy
        Rota: last used 19 February 2027, stays until 18 August 2027
        clock was wrong.jpg: last used 1 March 2027, stays until 28 August 2027
      In Leaving Soon: nothing

      """
  })
}

test "setup changes only the periods that it's given" with scenarios {
  in_hall(() => {
    _ = output_of("setup --idle-days 90")
    expect output_of("setup --notice-days 1")
      == "Items move to Leaving Soon after 90 days unused, and a notice lasts 1 day.\n"
    expect run_command("setup hall --notice-days {each(0, -1, 36_501)}").exit_code == 2
  })
}

test "a folder that hasn't been set up is refused" with scenarios {
  in_hall(() => {
    expect run_command("status hall/Rota")
      == refusal("\"hall/Rota\" hasn't been set up, so run `leaving-soon setup` on it first")
    expect run_command("setup nowhere") == refusal(`"nowhere": no such file or folder`)
  })
}

test "damaged records are refused, and not replaced" with scenarios {
  in_hall(() => {
    write_file("hall/.leaving-soon/records.json", "\{")
    result = run_command("{each("setup", "status")} hall")
    expect result.exit_code == 1 and result.stderr.contains(`records.json" is damaged`)
    expect read_file("hall/.leaving-soon/records.json") == "\{"
  })
}

test "records that belong to someone else are refused" with scenarios {
  in_hall(() => {
    by_hand(() => file_details.chown("hall/.leaving-soon", 1234, none))
    expect run_on_hall("status")
      == refusal(`"hall/.leaving-soon" belongs to another user, so run this as that user`)
  })
}

test "tidy moves what's idle, once" with scenarios {
  in_hall(() => {
    put("form.doc", days_old: 181)
    put(".hidden", days_old: 999)
    expect output_of("tidy") == "Moved to Leaving Soon: Posters\nMoved to Leaving Soon: form.doc\n"
    expect output_of("tidy") == ""
    expect listing() == "Rota" and listing("Leaving Soon") == "Posters, form.doc"
    expect read_file("hall/Leaving Soon/Posters/jumble.pdf") == "words"
    expect read_file("hall/.hidden") == "words"
    expect output_of("status").contains("In Leaving Soon:\n  Posters: not on a notice yet\n")
  })
}

type Use = save_file | copy_in_old_file | remove_file | rename_folder

test "any use starts an item's lifetime again, and litter doesn't" with scenarios {
  in_hall(() => {
    _ = output_of("tidy")
    pass_days(100)
    var name = "Rota"
    match each(Use.all) {
      :save_file => put("Rota/spring.ods")
      :copy_in_old_file => put("Rota/ancient.ods", days_old: 5000)
      :remove_file => by_hand(() => io.remove("hall/Rota/old.ods"))
      :rename_folder => {
        name = "Rotas"
        drag("Rota", name)
      }
    }

    _ = output_of("tidy")
    pass_days(179)
    put("{name}/Thumbs.db")
    expect output_of("tidy") == ""
    pass_days(1)
    expect output_of("tidy") == "Moved to Leaving Soon: {name}\n"
  })
}

test "an old file that's put there after the first tidy is new" with scenarios {
  in_hall(() => {
    _ = output_of("tidy")
    put("1977.jpg", days_old: 18_000)
    expect output_of("tidy") == ""
  })
}

test "an item that can't be read is reported, and holds up no other" with scenarios {
  in_hall(() => {
    put("Accounts/private/2019.ods", days_old: 999)
    by_hand(() => file_details.chmod("hall/Accounts/private", 0))
    result = run_on_hall("tidy")
    expect result.exit_code == 1 and result.stderr.contains("couldn't look through Accounts")
    expect listing() == "Accounts, Rota"
  })
}

test "an item that the first tidies couldn't read still goes by its files' dates" with scenarios {
  in_hall(() => {
    put("Accounts/private/2019.ods", days_old: 999)
    by_hand(() => file_details.chmod("hall/Accounts/private", 0))
    for _ in 0..2 { expect run_on_hall("tidy").exit_code == 1 }
    by_hand(() => file_details.chmod("hall/Accounts/private", 0o755))
    expect output_of("tidy") == "Moved to Leaving Soon: Accounts\n"
  })
}

test "the waiting area is open to the same people as the shared folder" with scenarios {
  in_hall(() => {
    by_hand(() => {
      io.remove_tree("hall/Leaving Soon")
      file_details.chown("hall", none, 77)
      file_details.chmod("hall", 0o2770)
    })

    _ = output_of("tidy")
    by_hand(() => {
      area = file_details.metadata("hall/Leaving Soon", false) else panic("it's made again")
      expect (area.mode, area.group) == (0o2770, 77)
    })
  })
}

test "a link in place of the waiting area isn't followed" with scenarios {
  in_hall(() => {
    by_hand(() => {
      io.remove_tree("hall/Leaving Soon")
      file_details.make_symlink("Rota", "hall/Leaving Soon")
    })

    expect run_on_hall("tidy").exit_code == 1
    expect listing() == "Posters, Rota" and listing("Rota") == "old.ods, spring.ods"
  })
}

// Posters has been in Leaving Soon for five days.
fn with_posters_waiting(story: fn()) {
  in_hall(() => {
    put("Posters/quiz.pdf", days_old: 500)
    _ = output_of("tidy")
    pass_days(5)
    story()
  })
}

test "each time that an item is dragged back, it earns twice the life" with scenarios {
  with_posters_waiting(() => {
    remove("Rota")
    for days in [360, 720] {
      drag("Leaving Soon/Posters", "Posters")
      expect output_of("status").contains("(earned {days} days)")
      expect output_of("tidy") == rescued("Posters", days)
      pass_days(days - 1)
      expect output_of("tidy") == ""
      pass_days(1)
      expect output_of("tidy") == "Moved to Leaving Soon: Posters\n"
    }
  })
}

test "an item that's dragged anywhere in the shared folder earns it for that place" with scenarios {
  with_posters_waiting(() => {
    (to, item) = each(("Keep these", "Keep these"), ("Rota/Posters", "Rota"))
    drag("Leaving Soon/Posters", to)
    expect output_of("tidy") == rescued(item)
    expect output_of("tidy") == ""
  })
}

test "a file that's dragged into a folder, and saved there, earns it for that folder"
    with scenarios {
  in_hall(() => {
    put("form.doc", days_old: 400)
    _ = output_of("tidy")
    drag("Leaving Soon/form.doc", "Rota/form.doc")
    put("Rota/form.doc", text: "filled in")
    expect output_of("tidy") == rescued("Rota")
  })
}

// What's dragged out of Leaving Soon, and the file in it that may then be edited.
table Dragged    | path: Str          | file: Str {
  loose_file     | "form.doc"         | ""
  small_folder   | "Quiz"             | "/questions"
  part_of_folder | "Posters/quiz.pdf" | ""
}

// Most programs save a new file in the old one's place.
type Editing = not_at_all | in_place | by_replacing

test "wherever something is dragged, and however it's then edited, that place is rewarded"
    with scenarios {
  dragged = each(Dragged.all)
  folder = each("", "Rota/", "Rota/2027/", "New/")
  editing = each(Editing.all)

  // Then nothing is left to know it by, as NOTES.md says.
  if dragged is :part_of_folder and editing is :by_replacing { return }
  in_hall(() => {
    for path in ["form.doc", "Quiz/questions", "Posters/quiz.pdf"] { put(path, days_old: 400) }
    put("Club/questions")  // A namesake of a file that's deep in a waiting item earns nothing.
    _ = output_of("tidy")
    pass_days(1)
    put("Club/questions", text: "more")
    if folder != "" { put("{folder}notes") }

    to = folder + (dragged.path.cut('/').1 else dragged.path)
    drag("Leaving Soon/{dragged.path}", to)
    match editing {
      :not_at_all => {}
      :in_place =>
        by_hand(() => io.Folder.open_to_edit("hall").open_to_write(to + dragged.file).add("!"))
      :by_replacing => put(to + dragged.file, text: "edited")
    }

    source: List<Text> = if dragged is :part_of_folder { [rescued("Posters")] } else { [] }
    expect output_of("tidy")
        .lines()
        .filter(line => line.starts_with("Rescued"))
        .map(line => "{line}\n")
      == (source + [rescued(to.cut('/').0)]).sorted()
  })
}

test "dragging one file out of a folder rescues both" with scenarios {
  with_posters_waiting(() => {
    drag("Leaving Soon/Posters/quiz.pdf", "quiz.pdf")
    expect output_of("tidy")
      == "Put back in the shared folder: Posters\n" + rescued("Posters") + rescued("quiz.pdf")
  })
}

test "a copy that's dragged back earns a longer life, and the original waits on" with scenarios {
  with_posters_waiting(() => {
    put("Posters/jumble.pdf")
    expect output_of("tidy") == rescued("Posters")
    put("Posters/jumble.pdf", text: "more")
    expect output_of("tidy") == "" and listing("Leaving Soon") == "Posters"
  })
}

test "editing a waiting item rescues it, and looking at it doesn't" with scenarios {
  with_posters_waiting(() => {
    put("Leaving Soon/Posters/.DS_Store")
    expect output_of("tidy") == ""
    put("Leaving Soon/Posters/quiz.pdf", text: "new date")
    expect output_of("status").contains("Posters: goes back at the next tidy")
    expect output_of("tidy") == "Put back in the shared folder: Posters\n" + rescued("Posters")
    expect read_file("hall/Posters/quiz.pdf") == "new date"
  })
}

test "renaming a waiting item, or the waiting area, rescues it" with scenarios {
  with_posters_waiting(() => {
    (from, to, item) =
      each(("Leaving Soon/Posters", "Leaving Soon/KEEP", "KEEP"), ("Leaving Soon", "Old", "Old"))
    drag(from, to)
    expect output_of("tidy").ends_with(rescued(item))
    expect listing() == "{item}, Rota"
  })
}

test "an item that's put back never replaces another" with scenarios {
  with_posters_waiting(() => {
    put("Posters/new.pdf")
    put("Posters (rescued)", text: "mine")
    put("Leaving Soon/Posters/quiz.pdf")
    expect output_of("tidy").contains(rescued("Posters (rescued 2)"))
    expect listing("Posters") == "new.pdf" and read_file("hall/Posters (rescued)") == "mine"
    expect listing("Posters (rescued 2)") == "jumble.pdf, quiz.pdf"
  })
}

test "an idle item stays while another of its name is waiting" with scenarios {
  with_posters_waiting(() => {
    put("Posters/new.pdf")
    remove("Rota")
    _ = output_of("tidy")
    pass_days(360)
    expect output_of("tidy") == ""
    _ = output_of("notice")
    pass_days(31)
    expect output_of("tidy") == "Deleted: Posters\nMoved to Leaving Soon: Posters\n"
    expect listing("Leaving Soon/Posters") == "new.pdf"

    // The earlier one's notice isn't this one's.
    expect output_of("status").contains("Posters: not on a notice yet")
    expect output_of("tidy") == ""
  })
}

test "what someone saves in the waiting area is put in the shared folder" with scenarios {
  with_posters_waiting(() => {
    put("Leaving Soon/minutes.odt", days_old: 999)
    expect output_of("tidy") == "Put back in the shared folder: minutes.odt\n"
    expect listing() == "Rota, minutes.odt"
  })
}

test "an item that someone deletes is forgotten" with scenarios {
  with_posters_waiting(() => {
    remove("Leaving Soon/Posters")
    expect output_of("tidy") == ""
    put("Posters/new.pdf")
    expect output_of("tidy") == ""
  })
}

test "a later notice adds new items, and keeps the earlier dates" with scenarios {
  with_posters_waiting(() => {
    _ = output_of("setup --notice-days 200")
    _ = output_of("notice")
    _ = output_of("setup --notice-days 14")
    pass_days(170)
    _ = output_of("tidy")
    expect output_of("notice") == """
      LEAVING SOON
      Notice of 23 August 2027

      Nobody has used these for a long time, so they have been moved to
      /here/hall/Leaving Soon

      TO KEEP ONE, drag it back out of Leaving Soon, or edit it where it is.
      It will then be left alone for twice as long as before.

      To be deleted after Monday 6 September 2027:
        Rota (last used February 2027)

      To be deleted after Wednesday 22 September 2027:
        Posters (last used January 2026)

      """
    expect output_of("status").contains("Rota: to be deleted after Monday 6 September 2027")
  })
}

test "a notice leaves out what has been rescued since the last tidy" with scenarios {
  with_posters_waiting(() => {
    if each(true, false) {
      drag("Leaving Soon/Posters", "Posters")
    } else {
      put("Leaving Soon/Posters/a")
    }

    expect output_of("notice").ends_with("Nothing is waiting to be deleted.\n")
    expect output_of("tidy").ends_with(rescued("Posters"))
  })
}

test "a notice that couldn't be printed starts nothing" with scenarios {
  with_posters_waiting(() => {
    process = start_command("notice hall")
    process.close_output()
    expect process.wait_for_exit(1m) == 1
    expect output_of("status").contains("Posters: not on a notice yet")
  })
}

test "a notice gives the local date" with scenarios {
  with_posters_waiting(() => {
    expect output_of("TZ=HST10 notice").contains("after Sunday 4 April 2027")
    expect output_of("TZ=HST10 status").contains("after Sunday 4 April 2027")

    // That's ten in the morning on Monday here, so Monday can't be promised.
    expect output_of("status").contains("after Sunday 4 April 2027")
    expect output_of("TZ=LINT-14 status").contains("after Monday 5 April 2027")
  })
}

test "a rescued item stays at least until its notice would have ended" with scenarios {
  with_posters_waiting(() => {
    _ = output_of("setup --idle-days 1 --notice-days 60")
    expect output_of("notice").contains("after Wednesday 5 May 2027")
    drag("Leaving Soon/Posters", "Posters")
    _ = output_of("tidy")
    expect output_of("status").contains("Posters: last used 6 March 2027, stays until 6 May 2027")
  })
}

// Posters is on a notice that was issued at 9 in the morning, and has 30 days to run.
fn with_posters_listed(story: fn()) {
  with_posters_waiting(() => {
    expect output_of("notice").contains("after Monday 5 April 2027")
    story()
  })
}

test "an item is deleted once the notice's last day is over, and not a second sooner"
    with scenarios {
  with_posters_listed(() => {
    _ = output_of("setup --notice-days 1")
    pass_days(30)
    wait_until("2027-04-05T23:59:59Z")
    _ = output_of("notice")
    expect output_of("tidy") == ""
    wait_until("2027-04-06T00:00:00Z")
    expect output_of("tidy") == "Deleted: Posters\n"
    expect listing("Leaving Soon") == "" and listing() == "Rota"
    expect listing(".leaving-soon/checking") + listing(".leaving-soon/deleting") == ""
  })
}

test "time in the waiting area doesn't count until there's a notice" with scenarios {
  with_posters_waiting(() => {
    pass_days(100)
    expect output_of("tidy") == ""
    _ = output_of("notice")
    pass_days(30)
    expect output_of("tidy") == ""
    pass_days(1)
    expect output_of("tidy") == "Deleted: Posters\n"
  })
}

test "an item that waits a second time needs a second notice" with scenarios {
  with_posters_listed(() => {
    drag("Leaving Soon/Posters", "Posters")
    for _ in 0..4 {
      expect not output_of("tidy").contains("Deleted")
      pass_days(200)
    }

    expect listing("Leaving Soon") == "Posters, Rota"
  })
}

test "an edit rescues an item even after its date" with scenarios {
  with_posters_listed(() => {
    pass_days(40)
    put("Leaving Soon/Posters/quiz.pdf")
    expect output_of("tidy") == "Put back in the shared folder: Posters\n" + rescued("Posters")
  })
}

test "an edit that keeps a file's size and date still rescues it" with scenarios {
  with_posters_listed(() => {
    by_hand(() => {
      path: Path = "hall/Leaving Soon/Posters/quiz.pdf"
      before = io.stat(path) else panic("it's waiting")
      io.save(path, "WORDS")
      file_details.set_times(path, before.modified, before.modified)
    })

    pass_days(31)
    expect output_of("tidy") == "Put back in the shared folder: Posters\n" + rescued("Posters")
    expect read_file("hall/Posters/quiz.pdf") == "WORDS"
  })
}

test "an item that can't be read through isn't deleted, and stays in view" with scenarios {
  with_posters_listed(() => {
    by_hand(() => file_details.chmod("hall/Leaving Soon/Posters/quiz.pdf", 0))
    pass_days(31)
    expect run_on_hall("tidy").exit_code == 1
    expect listing("Leaving Soon/Posters") == "jumble.pdf, quiz.pdf"
  })
}

test "an item with another disk or other records in it is neither moved nor deleted"
    with scenarios {
  with_posters_listed(() => {
    is_mount = each(true, false)
    for folder in ["Leaving Soon/Posters", "Rota"] {
      if is_mount {
        put("{folder}/disk/file")
        main_host().edit_disk(disk => disk.mount("hall/{folder}/disk"))
      } else {
        put("{folder}/.leaving-soon/records.json")
      }
    }

    pass_days(300)
    why = if is_mount {
      "another disk is mounted in it"
    } else {
      "it has a Leaving Soon folder of its own"
    }

    expect output_of("tidy") == "Left for now, as {why}: Posters\nLeft for now, as {why}: Rota\n"
    expect listing() == "Rota" and listing("Leaving Soon") == "Posters"
  })
}

test "a folder with a read-only folder in it is deleted" with scenarios {
  in_hall(() => {
    put("Posters/CD/2009/fete.jpg", days_old: 6000)
    by_hand(() => {
      file_details.chmod("hall/Posters/CD/2009", 0o555)
      file_details.chmod("hall/Posters/CD", 0o555)
    })

    _ = output_of("tidy")
    _ = output_of("notice")
    pass_days(31)
    expect output_of("tidy") == "Deleted: Posters\n" and listing(".leaving-soon/deleting") == ""
  })
}

test "a folder that's used each December is spared until it misses one" with scenarios {
  in_hall(() => {
    put("Panto/2024.pdf", days_old: 810)
    put("Panto/2025.pdf", days_old: 445)
    put("Carols/2025.pdf", days_old: 445)
    put("Carols/2026.pdf", days_old: 80)
    expect output_of("status")
      .contains("stays until 1 February 2028 (used around December each year)")
    _ = output_of("tidy")
    expect listing() == "Carols, Rota"
    pass_days(336)
    _ = output_of("tidy")
    expect listing() == "Carols"
    pass_days(1)
    expect output_of("tidy") == "Moved to Leaving Soon: Carols\n"
  })
}

test "a season is learned from a file that's saved over, even across a rescue" with scenarios {
  in_hall(() => {
    put("Fete/poster.pdf")
    _ = output_of("tidy")
    pass_days(200)
    _ = output_of("tidy")
    pass_days(170)
    put("Leaving Soon/Fete/poster.pdf")
    _ = output_of("tidy")
    expect output_of("status").contains("stays until 1 May 2029 (used around March each year)")
  })
}

test "impossible dates neither spare an item nor spoil the records" with scenarios {
  in_hall(() => {
    put("Camera/1.jpg", days_old: -3650)
    put("Camera/2.jpg", days_old: -4015)
    put("Camera/3.jpg", days_old: -5_000_000)
    put("ancient", days_old: 5_000_000)
    _ = output_of("tidy")
    pass_days(180)
    _ = output_of("tidy")
    expect listing("Leaving Soon") == "Camera, Posters, Rota, ancient"
  })
}

test "a clock that jumps deletes nothing, and all is well once it's put right" with scenarios {
  with_posters_listed(() => {
    (days, boot_id) = each((40, "first"), (365, "second"), (-9000, "second"))
    boot(boot_id)
    move_clock(24h * days)
    result = run_command("{each("tidy", "notice")} hall")
    expect result.exit_code == 1 and result.stdout == "" and result.stderr.contains("the clock")
    move_clock(24h * -days)
    expect output_of("tidy") == ""
    pass_days(31)
    expect output_of("tidy") == "Deleted: Posters\n"
  })
}

test "a clock that was refused for a jump is still refused after a restart" with scenarios {
  with_posters_listed(() => {
    move_clock(24h * 40)
    expect run_command("{each("tidy", "notice")} hall").exit_code == 1
    boot("second")
    result = run_on_hall("tidy")
    expect result.stdout == "" and result.exit_code == 1 and result.stderr.contains("put forward")
    _ = output_of("setup --trust-clock")
    boot("third")
    expect not output_of("tidy").contains("Deleted")
  })
}

type SomeDays = Int where 1 <= it <= 40
type ClockEvent = time_passes(SomeDays) | put_forward(SomeDays) | put_right | restart
type ClockHistory = List<(ClockEvent, Bool)> where it.size <= 10

// A run follows each event, since nothing can tell of a change that's hidden by a restart.
test "whatever is done to the clock, a notice lasts 30 real days" (history: ClockHistory)
    with scenarios {
  with_posters_listed(() => {
    var real_days = 0, days_ahead = 0, has_restarted_ahead = false
    for number, (event, is_tidy) in history {
      match event {
        :time_passes(days) => {
          pass_days(days)
          real_days += days
        }
        :put_forward(days) => {
          move_clock(24h * days)
          days_ahead += days
        }
        :put_right => {
          move_clock(24h * -days_ahead)
          days_ahead = 0
        }
        :restart => {
          boot("boot {number}")
          if days_ahead > 0 { has_restarted_ahead = true }
        }
      }

      result = run_command(if is_tidy { "tidy hall" } else { "notice hall" })
      expect real_days >= 30 or listing("Leaving Soon").contains("Posters")
      expect (result.exit_code == 0) == (days_ahead == 0 and not has_restarted_ahead)
    }
  })
}

test "trusting the clock takes a new notice, which keeps the old one's promise" with scenarios {
  with_posters_listed(() => {
    move_clock(48h)
    _ = output_of("setup --trust-clock --notice-days 3")
    expect output_of("status").contains("Posters: not on a notice yet")
    expect output_of("notice").contains("after Monday 5 April 2027")
    pass_days(28)
    expect output_of("tidy") == ""
    pass_days(1)
    expect output_of("tidy") == "Deleted: Posters\n"
  })
}

test "a clock that was years behind at the first tidy doesn't make everything idle" with scenarios {
  in_hall(() => {
    put("Carols/2025.pdf", days_old: 445)
    put("Carols/2026.pdf", days_old: 80)
    put("Photos/fete.jpg", days_old: 3)
    put("Photos/clock was wrong.jpg", days_old: -9000)
    move_clock(24h * -9000)
    remove(".leaving-soon")
    for command in ["setup", "tidy"] { _ = output_of(command) }

    move_clock(24h * 9000)
    _ = output_of("setup --trust-clock")
    expect output_of("tidy") == "Moved to Leaving Soon: Posters\n"
    expect output_of("status") == """
      In the shared folder:
        Carols: last used 11 December 2026, stays until 1 February 2028 (used around December each year)
        Photos: last used 1 March 2027, stays until 28 August 2027
        Rota: last used 19 February 2027, stays until 18 August 2027
      In Leaving Soon:
        Posters: not on a notice yet

      """
    expect output_of("notice").contains("Posters (last used January 2026)")
  })
}

test "a notice for the printer starts only once lp has accepted it" with scenarios {
  with_posters_waiting(() => {
    Exec.register("lp", each(Script { steps: [:read_to_end], code: 1 }, Script { runnable: false }))
    expect run_on_hall("notice --print").exit_code == 1
    expect output_of("status").contains("Posters: not on a notice yet")
    Exec.register("lp", Script { steps: [:read_to_end] })
    expect output_of("notice --print") == ""
    expect output_of("status").contains("Posters: to be deleted after Monday 5 April 2027")
  })
}

test "a notice that's still printing at midnight lasts its full period from then" with scenarios {
  with_posters_waiting(() => {
    Exec.register("lp", Script { steps: [:read_to_end, :sleep(40s)] })
    wait_until("2027-03-06T23:59:50Z")
    _ = output_of("notice --print")
    pass_days(29)
    wait_until("2027-04-06T00:00:29Z")
    expect output_of("tidy") == ""
    wait(2s)
    expect output_of("tidy") == "Deleted: Posters\n"
  })
}

test "a notice that was still printing at midnight gives the same date when it's printed again"
    with scenarios {
  with_posters_waiting(() => {
    Exec.register("lp", Script { steps: [:read_to_end, :sleep(40s)] })
    wait_until("2027-03-06T23:59:50Z")
    _ = output_of("notice --print")
    expect output_of("notice").contains("after Monday 5 April 2027")
    pass_days(29)
    wait_until("2027-04-06T03:00:00Z")
    expect output_of("tidy") == "Deleted: Posters\n"
  })
}

test "the waiting area has a sign, which isn't an item" with scenarios {
  with_posters_waiting(() => {
    expect output_of("tidy") == "" and not output_of("notice").contains("About")
    expect read_file("hall/Leaving Soon/About Leaving Soon.txt") is some(sign)
      and sign.contains("drag it back")
  })
}

test "it works on a disk with no modes, links or case, such as a memory stick" with scenarios {
  on_computer(() => {
    main_host().edit_disk(disk => {
      disk.fixed_mode = 0o755
      disk.supports_links = false
      disk.ignores_case = true
    })

    put("Posters/jumble.pdf", days_old: 400)
    for command in ["setup", "tidy", "notice"] { _ = output_of(command) }
    pass_days(31)
    expect output_of("tidy") == "Deleted: Posters\n"
  })
}
