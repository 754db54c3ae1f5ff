// The records say what may be deleted, so they're refused if anyone else could change them.
import file_details
import io
import server/scenarios { main_host, write_file }
import ./hall {
  by_hand, drag, in_empty_hall, listing, on_day, output_of, put, put_dated, records, remove,
  run_on_hall, set_mode, tidy,
}

const commands: List<(Text, Text?)> = [
  ("tidy", none),
  ("status", none),
  ("notice", none),
  ("setup", none),
  ("split", "Accounts"),
  ("join", "Accounts"),
]

fn every_path() -> List<Text> {
  var paths = List<Text>()
  by_hand(() => {
    paths = io.Folder.open_to_read("hall").walk(enter: _ => true).map(entry => entry.name)
  })

  paths
}

fn expect_every_command_refused(advice: Str) {
  before = (every_path(), records())
  for (command, name) in commands {
    result = run_on_hall(command, name)
    expect (result.exit_code, result.stdout) == (1, "") and result.stderr.contains(advice)
    expect (every_path(), records()) == before
  }
}

// The hall is set up again, by a program whose umask is 0.
fn in_hall_with_no_umask(story: fn()) {
  in_empty_hall(() => {
    main_host().edit_disk(disk => { disk.default_umask = 0 })
    remove(".leaving-soon")
    _ = output_of("setup")
    story()
  })
}

test "records in a folder that was renamed to look like the program's are refused" with scenarios {
  in_empty_hall(() => {
    for folder in ["", "Leaving Soon"] { set_mode(folder, 0o777) }
    put("Accounts/wages")
    expect tidy() == ""
    drag(".leaving-soon", ".old")
    drag("Leaving Soon", ".leaving-soon")
    write_file("hall/.leaving-soon/records.json", `{"policy":{"idle_days":1}}`)
    on_day("2030-01-12")
    expect_every_command_refused("chmod 700")
  })
}

test "records that have been opened to everyone are refused until they're closed" with scenarios {
  in_hall_with_no_umask(() => {
    put_dated("Posters/a.pdf", "2020-05-04")
    for command in ["tidy", "notice"] { _ = output_of(command) }
    for path in every_path() { set_mode(path, 0o777) }
    on_day("2030-02-10")
    expect_every_command_refused("chmod 700")
    expect listing("Leaving Soon") == "Posters"
    set_mode(".leaving-soon", 0o700)
    expect tidy() == "Deleted: Posters\n"
  })
}

// The last two are what a tidy that was cut short leaves in the bin.
table Part | path: Str {
  records  | "records.json"
  checking | "checking"
  bin      | "deleting"
  leftover | "deleting/Old"
  file     | "deleting/Old/a"
}

type Rights = Int where 0 <= it <= 7

// What the group, or else everyone, may do to the private folder, to one part, and to the others.
data Opening { is_group: Bool, folder: Rights, part: Part, to_part: Rights, to_rest: Rights }

fn Opening.mode(self, rights: Rights) -> Int {
  0o700 + if @is_group { 8 * rights } else { rights }
}

fn Opening.lets_others_change(self, is_given_away: Bool) -> Bool {
  (write, enter) = (2, 1)
  is_in_reach = @folder & enter != 0 and (@to_rest & enter != 0 or @part is not :leftover | :file)
  @folder & write != 0
    or (@folder & enter != 0 and @to_rest & write != 0)
    or (is_in_reach and (@to_part & write != 0 or is_given_away))
    or (is_given_away and @part is :records)
}

test "records are refused just when someone else could change them, or what's with them" (
  opening: Opening,
  is_given_away: Bool,
) with scenarios {
  in_empty_hall(() => {
    put(".leaving-soon/deleting/Old/a")
    set_mode(".leaving-soon", opening.mode(opening.folder))
    for part in Part.all {
      rights = if part == opening.part { opening.to_part } else { opening.to_rest }
      set_mode(".leaving-soon/{part.path}", opening.mode(rights))
    }

    if is_given_away { give_away(opening.part.path) }
    if opening.lets_others_change(is_given_away) {
      expect_every_command_refused("run ")
    } else {
      expect tidy() == "" and listing(".leaving-soon/deleting") == ""
    }
  })
}

fn give_away(path: Str) {
  by_hand(() => {
    file_details.set_metadata(io.Folder.open_to_edit("hall/.leaving-soon"), path, user: 1234)
  })
}

test "records that others can write by another name are refused" with scenarios {
  in_empty_hall(() => {
    by_hand(() => file_details.make_hard_link("hall/.leaving-soon/records.json", "hall/.copy"))
    expect output_of("status").contains("nothing")
    set_mode(".copy", 0o666)
    expect_every_command_refused("chmod 600")
    set_mode(".leaving-soon/records.json", 0o600)
    expect tidy() == ""
  })
}

test "whatever its umask, the program opens up nothing in a folder that others can look in"
    with scenarios {
  in_hall_with_no_umask(() => {
    remove(".leaving-soon")
    by_hand(() => file_details.make_folder("hall/.leaving-soon", 0o755))
    put_dated("Accounts/wages", "2020-05-04")
    for command in ["setup", "status"] { _ = output_of(command) }
    _ = output_of("split", "Accounts")
    for command in ["tidy", "notice"] { _ = output_of(command) }
    on_day("2030-02-10")
    expect tidy() == "Deleted: Accounts/wages\n" and tidy() == ""
  })
}
