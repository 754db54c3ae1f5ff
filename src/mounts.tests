import file_details
import server/scenarios { run_command }
import ./hall {
  boot, by_hand, list_bind_mount, listing, on_computer, output_of, pass_days, put, run_on_hall,
  tidy,
}

// The next tidy would delete Posters, and move Rota and form.
fn before_tidy(story: fn()) {
  on_computer(() => {
    boot("first")
    put("Posters/old ones/a", days_old: 400)
    for path in ["Rota/old ones/a", "form"] { put(path, days_old: 170) }
    for command in ["setup", "tidy", "notice"] { _ = output_of(command) }
    pass_days(31)
    story()
  })
}

const left = "Left for now, as another disk is mounted in it"

test "an item that has a folder of the same disk mounted in it isn't deleted" with scenarios {
  before_tidy(() => {
    list_bind_mount("Leaving Soon/Posters/old ones")
    expect tidy().starts_with("{left}: Posters\n")
    expect listing("Leaving Soon/Posters/old ones") == "a"
  })
}

test "any mount at or in an item leaves that item alone, and no other" with scenarios {
  (mount, item) = each(
    ("Leaving Soon/Posters", "Posters"),
    ("Leaving Soon/Posters/old ones/a", "Posters"),
    ("Rota", "Rota"),
    ("Rota/old ones", "Rota"),
    ("Rota/old ones/a", "Rota"),
    ("form", "form"),
    ("Rotas/Rota", ""),
  )
  before_tidy(() => {
    list_bind_mount(mount)
    jobs = [
      ("Deleted", "Posters"),
      ("Moved to Leaving Soon", "Rota"),
      ("Moved to Leaving Soon", "form"),
    ]
    expect tidy().lines().sorted().join("\n")
      == jobs
        .map(((job, name)) => "{if name == item { left } else { job }}: {name}")
        .sorted()
        .join("\n")
  })
}

test "what's in the bin isn't erased while there's a mount at or in it" with scenarios {
  before_tidy(() => {
    put(".leaving-soon/deleting/Old/disk/a")
    list_bind_mount(".leaving-soon/deleting/{each("Old", "Old/disk", "Old/disk/a")}")
    result = run_on_hall("tidy")
    expect result.exit_code == 1 and result.stderr.contains("couldn't finish deleting Old")
    expect listing(".leaving-soon/deleting/Old/disk") == "a"
  })
}

test "a mount that appears after the first look is found by the last check" with scenarios {
  before_tidy(() => {
    list_bind_mount(".leaving-soon/checking/Posters/old ones")
    expect tidy().starts_with("{left}: Posters\n")
    expect listing("Leaving Soon/Posters/old ones") == "a"
  })
}

test "nothing is moved or deleted if the list of mounts can't be read" with scenarios {
  before_tidy(() => {
    list_bind_mount("elsewhere")
    by_hand(() => file_details.chmod("/proc/self/mountinfo", 0))
    expect run_on_hall("tidy").exit_code == 1
    expect listing() == "Rota, form" and listing("Leaving Soon") == "Posters"
  })
}
