// A holder shows its things to nobody who can't see them in their split folder.
import file_details
import io
import sim
import server/scenarios
import ./hall {
  by_hand, drag, in_empty_hall, listing, on_day, output_of, pause_tidy_at, pause_tidy_at_each, put,
  put_dated, run_on_hall, set_mode, split_folder, tidy,
}

data Permissions { user: Int = 0, group: Int = 0, mode: Int }

fn permissions(path: Str) -> Permissions? {
  var found: Permissions? = none
  by_hand(() => {
    metadata = file_details.metadata_in(io.Folder.open_to_read("hall"), path) else return
    found = Permissions { user: metadata.user, group: metadata.group, mode: metadata.mode }
  })

  found
}

const holder = "Leaving Soon/Accounts"

// Anyone can change the hall. Accounts is split, and 2020.ods is idle, as wages is by 1 February.
fn with_accounts(mode: Int, story: fn()) {
  in_empty_hall(() => {
    for folder in ["", "Leaving Soon"] { set_mode(folder, 0o777) }
    put_dated("Accounts/2020.ods", "2020-05-04")
    put_dated("Accounts/wages", "2029-08-01")
    set_mode("Accounts", mode)
    split_folder("Accounts")
    story()
  })
}

test "a holder becomes private once its split folder has" with scenarios {
  with_accounts(0o755, () => {
    _ = tidy()
    expect permissions(holder)?.mode == 0o777
    set_mode("Accounts", 0o700)
    on_day("2030-01-11")
    expect tidy() == "" and permissions(holder)?.mode == 0o700
    on_day("2030-02-01")
    expect tidy() == "Moved to Leaving Soon: Accounts/wages\n"
    expect permissions(holder)?.mode == 0o700
  })
}

test "a holder that someone made first is made private too" with scenarios {
  with_accounts(0o700, () => {
    put("{holder}/.keep")
    set_mode(holder, 0o777)
    expect tidy() == "Moved to Leaving Soon: Accounts/2020.ods\n"
    expect permissions(holder)?.mode == 0o700
  })
}

fn set_permissions(path: Str, wanted: Permissions) {
  Permissions { user, group, mode } = wanted
  by_hand(() => {
    top = io.Folder.open_to_edit("hall")
    file_details.set_metadata(top, path, mode: mode, user: user, group: group)
  })
}

// There are three users and three groups, and an owner can always do everything.
type Id = Int where 0 <= it <= 2
type Rights = Int where 0 <= it <= 0o77
data Choice { user: Id, group: Id, rights: Rights }

fn Choice.permissions(self) -> Permissions {
  Permissions { user: @user, group: @group, mode: 0o700 + @rights }
}

// Whoever can read the folder can change the hall, so they get to write as well.
fn Permissions.for_holder(self) -> Permissions {
  Permissions { ..self, mode: @mode | (@mode & 0o044) >> 1 }
}

test "whatever is done to a split folder and its holder, a tidy makes that like a new one" (
  folder: Choice,
  tampered: Choice,
  is_renamed: Bool,
  is_due: Bool,
) with scenarios {
  with_accounts(0o755, () => {
    _ = tidy()
    set_permissions("Accounts", folder.permissions())
    set_permissions(holder, tampered.permissions())
    if is_renamed { drag("Accounts", "Money") }
    if is_due { on_day("2030-02-01") }
    expect tidy().contains("wages") == is_due
    expect permissions(holder) == folder.permissions().for_holder()
  })
}

// The program runs as user 0, who needs no leave.
fn Permissions.shows_only_what(self, other: Permissions) -> Bool {
  for user in 1..=3 {
    for groups in 0..8 {
      if @rights(user, groups) & ~other.rights(user, groups) & 0o5 != 0 { return false }
    }
  }

  true
}

// `groups` has a bit for each group that the user is in.
fn Permissions.rights(self, user: Int, groups: Int) -> Int {
  if user == @user { 7 } else if (groups >> @group) & 1 == 1 { @mode >> 3 } else { @mode }
}

test "a holder whose name has passed to another split folder exposes the things of neither" (
  first: Choice,
  second: Choice,
) with scenarios {
  with_accounts(0o755, () => {
    set_permissions("Accounts", first.permissions())
    _ = tidy()
    drag("Accounts", "Money")
    put_dated("Accounts/sums", "2020-05-04")
    set_permissions("Accounts", second.permissions())
    split_folder("Accounts")
    for _ in 0..2 {
      result = run_on_hall("tidy")
      has_moved = listing(holder) == "2020.ods, sums"
      now = permissions(holder) else panic("2020.ods is waiting")
      expect now.shows_only_what(first.permissions())
      expect if has_moved {
        now == second.permissions().for_holder()
      } else {
        result.exit_code == 1
      }
    }
  })
}

test "a holder that's swapped for an open one at any point in a tidy gets nothing private"
    with scenarios {
  set_time_limit(120s)
  with_accounts(0o700, () => {
    for command in ["tidy", "notice"] { _ = output_of(command) }
    put("{holder}/.keep")
    on_day("2030-02-10")
    _ = pause_tidy_at_each(330, () => {
      drag(holder, "Leaving Soon/.taken")
      put("{holder}/.mine")
      set_permissions(holder, Permissions { user: 1, mode: 0o777 })
    })

    expect listing(holder) == "" or permissions(holder) == Permissions { mode: 0o700 }
  })
}

test "a private thing whose last check is cut short stays private, though its holder has gone"
    with scenarios {
  set_time_limit(120s)
  is_replaced = each(true, false)
  var times_in_check = 0
  for operation in 1..=130 {
    with_accounts(0o700, () => {
      for command in ["tidy", "notice"] { _ = output_of(command) }
      on_day("2030-02-10")
      _ = pause_tidy_at(operation, process => sim.kill(process))
      if permissions(".leaving-soon/checking/.things/Accounts/2020.ods") is none { return }
      times_in_check += 1
      drag(holder, "Leaving Soon/.taken")
      if is_replaced {
        put("{holder}/.mine")
        set_permissions(holder, Permissions { user: 1, mode: 0o777 })
      }

      _ = output_of("status")
      expect listing("Leaving Soon/Accounts (rescued)") == "2020.ods"
      expect permissions("Leaving Soon/Accounts (rescued)") == Permissions { mode: 0o700 }
    })
  }

  expect times_in_check > 0
}

test "nothing moves into a holder that can't be made private, and each tidy says so"
    with scenarios {
  with_accounts(0o700, () => {
    scenarios.main_host().edit_disk(disk => { disk.fixed_mode = 0o755 })
    put("{holder}/.keep")
    for _ in 0..2 {
      result = run_on_hall("tidy")
      expect (result.exit_code, result.stdout) == (1, "") and listing(holder) == ""
      expect result.stderr.contains("couldn't set the permissions of the holder Accounts")
    }
  })
}

test "a holder is made private even while it's left alone for the records in it" with scenarios {
  with_accounts(0o755, () => {
    _ = tidy()
    put("{holder}/.leaving-soon/records.json")
    set_mode("Accounts", 0o700)
    expect tidy().starts_with("Left for now") and permissions(holder)?.mode == 0o700
  })
}

test "things join another folder's in a holder, unless that's the more private" with scenarios {
  (first, second) = each((0o755, 0o755), (0o755, 0o700), (0o700, 0o755))
  with_accounts(first, () => {
    for command in ["tidy", "notice"] { _ = output_of(command) }
    drag("Accounts", "Money")
    put("Money/wages")
    put_dated("Accounts/sums", "2020-05-04")
    set_mode("Accounts", second)
    split_folder("Accounts")
    if first == 0o700 {
      expect run_on_hall("tidy").stderr.contains("has things from a more private folder")
      on_day("2030-02-10")
    }

    expect tidy().ends_with("Moved to Leaving Soon: Accounts/sums\n")
    expect permissions(holder) == Permissions { mode: second }.for_holder()
  })
}
