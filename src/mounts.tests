import server/scenarios
import ./hall { boot, caretaker, list_bind_mount, listing, pass_days, put }
import ./main

// The next tidy would delete Posters, and move Rota and form.
fn before_tidy(story: fn()) {
  scenarios.run(main.main, autostart: false, () => {
    boot("first")
    put("Posters/old ones/a", days_old: 400)
    for path in ["Rota/old ones/a", "form"] { put(path, days_old: 170) }
    for command in ["setup", "tidy", "notice"] { _ = caretaker(command) }
    pass_days(31)
    story()
  })
}

const left = "Left for now, as another disk is mounted in it"

test "an item that has a folder of the same disk mounted in it isn't deleted" with scenarios {
  before_tidy(() => {
    list_bind_mount("Leaving Soon/Posters/old ones")
    expect caretaker("tidy").starts_with("{left}: Posters\n")
    expect listing("Leaving Soon/Posters/old ones") == "a"
  })
}
