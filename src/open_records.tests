// The records say what may be deleted, so they're refused if anyone else could change them.
import file_details
import io
import server/scenarios { main_host, write_file }
import ./busy_hall { in_empty_hall, on_day, output_of, put_dated, records, remove, run, tidy }
import ./hall { by_hand, drag, listing, put, set_mode }

const commands: List<(Text, Text?)> = [
  ("tidy", none),
  ("status", none),
  ("notice", none),
  ("setup", none),
  ("split", "Accounts"),
  ("join", "Accounts"),
]

fn every_path() -> List<Text> {
  var paths = List<Text>()
  by_hand(() => {
    paths = io.Folder.open_to_read("hall").walk(enter: _ => true).map(entry => entry.name)
  })

  paths
}

fn expect_every_command_refused(advice: Str) {
  before = (every_path(), records())
  for (command, name) in commands {
    result = run(command, name)
    expect (result.exit_code, result.stdout) == (1, "") and result.stderr.contains(advice)
    expect (every_path(), records()) == before
  }
}

// The hall is set up again, by a program whose umask is 0.
fn in_hall_with_no_umask(story: fn()) {
  in_empty_hall(() => {
    main_host().edit_disk(disk => { disk.default_umask = 0 })
    remove(".leaving-soon")
    _ = output_of("setup")
    story()
  })
}

test "records in a folder that was renamed to look like the program's are refused" with scenarios {
  in_empty_hall(() => {
    for folder in ["", "Leaving Soon"] { set_mode(folder, 0o777) }
    put("Accounts/wages")
    expect tidy() == ""
    drag(".leaving-soon", ".old")
    drag("Leaving Soon", ".leaving-soon")
    write_file("hall/.leaving-soon/records.json", `{"policy":{"idle_days":1}}`)
    on_day("2030-01-12")
    expect_every_command_refused("chmod 700")
  })
}

test "records that have been opened to everyone are refused until they're closed" with scenarios {
  in_hall_with_no_umask(() => {
    put_dated("Posters/a.pdf", "2020-05-04")
    for command in ["tidy", "notice"] { _ = output_of(command) }
    for path in every_path() { set_mode(path, 0o777) }
    on_day("2030-02-10")
    expect_every_command_refused("chmod 700")
    expect listing("Leaving Soon") == "Posters"
    set_mode(".leaving-soon", 0o700)
    expect tidy() == "Deleted: Posters\n"
  })
}
