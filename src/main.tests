// These tests run the real main on a simulated machine.
import file_details
import server/scenarios { CommandResult, read_file, run_command, write_file }
import ./hall { by_hand, caretaker, put }

// Posters is idle, and Rota is in use.
fn in_hall(story: fn()) {
  scenarios.run(main, autostart: false, () => {
    put("Posters/jumble.pdf", days_old: 400)
    put("Rota/old.ods", days_old: 900)
    put("Rota/spring.ods", days_old: 10)
    _ = caretaker("setup")
    story()
  })
}

fn refusal(message: Str) -> CommandResult {
  CommandResult { exit_code: 1, stderr: "leaving-soon: {message}\n" }
}

test "status judges each item by its newest file" with scenarios {
  in_hall(() => {
    put("clock was wrong.jpg", days_old: -9000)
    expect caretaker("status") == """
      In the shared folder:
        Posters: last used 25 January 2026, idle, moves at the next tidy
        Rota: last used 19 February 2027, stays until 18 August 2027
        clock was wrong.jpg: last used 1 March 2027, stays until 28 August 2027

      """
  })
}

test "setup changes only the periods that it's given" with scenarios {
  in_hall(() => {
    _ = caretaker("setup --idle-days 90")
    expect caretaker("setup --notice-days 1")
      == "Items move to Leaving Soon after 90 days unused, and a notice lasts 1 day.\n"
    expect run_command("setup hall --notice-days {each(0, -1, 36_501)}").exit_code == 2
  })
}

test "a folder that hasn't been set up is refused" with scenarios {
  in_hall(() => {
    expect run_command("status hall/Rota")
      == refusal("\"hall/Rota\" hasn't been set up, so run `leaving-soon setup` on it first")
    expect run_command("setup nowhere") == refusal(`"nowhere": no such file or folder`)
  })
}

test "damaged records are refused, and not replaced" with scenarios {
  in_hall(() => {
    write_file("hall/.leaving-soon/records.json", "\{")
    result = run_command("{each("setup", "status")} hall")
    expect result.exit_code == 1 and result.stderr.contains(`records.json" is damaged`)
    expect read_file("hall/.leaving-soon/records.json") == "\{"
  })
}

test "records that belong to someone else are refused" with scenarios {
  in_hall(() => {
    by_hand(() => file_details.chown("hall/.leaving-soon", 1234, none))
    expect run_command("status hall")
      == refusal(`"hall/.leaving-soon" belongs to another user, so run this as that user`)
  })
}
