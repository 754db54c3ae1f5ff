// Notices on a computer that has been off, or whose clock says so.
import server/scenarios { wait }
import ./hall { caretaker, listing, put, restart_at }
import ./main

const london = "TZ=GMT0BST,M3.5.0/1,M10.5.0"

fn in_london(command: Str) -> Text { caretaker("{london} {command}") }

fn with_notice_of(issued: Str, story: fn()) {
  scenarios.run(main.main, autostart: false, () => {
    restart_at(issued)
    put("Posters/jumble.pdf", days_old: 400)
    for command in ["setup", "tidy", "notice"] { _ = in_london(command) }
    story()
  })
}

// Posters is to be deleted after 9 February 2030, and the last tidy was at noon on 11 January.
// After a restart, Linux will have been running for 2 minutes.
fn with_january_notice(story: fn()) {
  with_notice_of("2030-01-10T12:00:00Z", () => {
    restart_at("2030-01-11T12:00:00Z")
    expect in_london("tidy") == ""
    wait(2m)
    story()
  })
}

test "a clock that gains 40 days across a restart deletes nothing" with scenarios {
  with_january_notice(() => {
    restart_at("2030-02-20T12:00:00Z")
    _ = in_london("tidy")
    expect listing("Leaving Soon") == "Posters"
  })
}
