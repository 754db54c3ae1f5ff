// A holder shows its things to nobody who can't see them in their split folder.
import file_details
import io
import server/scenarios
import ./busy_hall { in_empty_hall, on_day, put_dated, split_folder, tidy }
import ./hall { by_hand, put, set_mode }

data Permissions { user: Int = 0, group: Int = 0, mode: Int }

fn permissions(path: Str) -> Permissions? {
  var found: Permissions? = none
  by_hand(() => {
    metadata = file_details.metadata_in(io.Folder.open_to_read("hall"), path) else return
    found = Permissions { user: metadata.user, group: metadata.group, mode: metadata.mode }
  })

  found
}

const holder = "Leaving Soon/Accounts"

// Anyone can change the hall. Accounts is split, and 2020.ods is idle, as wages is by 1 February.
fn with_accounts(mode: Int, story: fn()) {
  in_empty_hall(() => {
    for folder in ["", "Leaving Soon"] { set_mode(folder, 0o777) }
    put_dated("Accounts/2020.ods", "2020-05-04")
    put_dated("Accounts/wages", "2029-08-01")
    set_mode("Accounts", mode)
    split_folder("Accounts")
    story()
  })
}

test "a holder becomes private once its split folder has" with scenarios {
  with_accounts(0o755, () => {
    _ = tidy()
    expect permissions(holder)?.mode == 0o777
    set_mode("Accounts", 0o700)
    on_day("2030-01-11")
    expect tidy() == "" and permissions(holder)?.mode == 0o700
    on_day("2030-02-01")
    expect tidy() == "Moved to Leaving Soon: Accounts/wages\n"
    expect permissions(holder)?.mode == 0o700
  })
}

test "a holder that someone made first is made private too" with scenarios {
  with_accounts(0o700, () => {
    put("{holder}/.keep")
    set_mode(holder, 0o777)
    expect tidy() == "Moved to Leaving Soon: Accounts/2020.ods\n"
    expect permissions(holder)?.mode == 0o700
  })
}
