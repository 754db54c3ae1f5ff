// leaving-soon setup|tidy|notice|status FOLDER
// leaving-soon split|join FOLDER NAME
import cli
import exec
import io
import system
import time { Date }
import zone { Zone }
import ./access
import ./board
import ./clock_check
import ./deletion
import ./life { Days, Policy }
import ./names
import ./notice
import ./share { Share }
import ./splitting
import ./status
import ./survey
import ./tidy

// Whatever is sent for deletion has a notice in the saved records, and the computer's clock has
// shown a time past both its full period and its printed date. That time fits the last run's.
claim before Share.discard(_, gone) {
  last Share.load returned saved
    and saved.waiting.get(gone)?.stage is some(:listed(promise))
    and any clock_check.read returned clock {
      Clock.now returned clock.now
        and clock.now >= promise.issued + 24h * promise.days
        and clock.now >= promise.ends
        and if saved.last_run is some(last_run) { clock_check.doubt(last_run, clock) is none }
    }
}

// That period leaves out the days that earlier runs have added to the notice, and all but 8 of
// those that have passed unseen since the last run.
claim before Share.discard(_, gone) {
  last Share.load returned saved
    and saved.waiting.get(gone)?.stage is some(:listed(promise))
    and last clock_check.read returned clock
    and if saved.last_run is some(last_run) {
      days = promise.days + promise.extra_days + clock_check.days_to_add(last_run, clock)
      clock.now >= promise.issued + 24h * days
    }
}

// It's also just as those records describe it.
claim before Share.discard(_, gone) {
  last Share.load returned saved
    and saved.waiting.get(gone) is some(record)
    and last survey.contents(_, names.in_checking(gone)) returned record.contents
    and last survey.survey(_, names.in_checking(gone)) returned seen
    and seen.stamp == record.item.stamp
}

// Each notice that's saved was in the records already, or has just been printed and has the full
// period that the caretaker chose, from a time that was read after that.
claim before Share.save(_, saved) {
  saved.waiting.is_empty()
    or (last Share.load returned loaded
      and (saved.has_no_new_notice(loaded)
        or (board.print returned _ and after board.print(_, _) returned _ {
          last Clock.now returned issued and saved.has_new_notices_from(issued, loaded)
        })))
}

// What's saved has every life that was loaded, except a deleted item's. Once a tidy has looked at
// the shared folder, it has those of the items that were there. A split or a join regroups some.
claim before Share.save(share, saved) {
  not Share.load called or saved.accounts_for_lives(share) or saved.accounts_for_regrouping()
}

// An item is moved to the waiting area only if it's idle by the computer's clock, and only once the
// move is in the saved records.
claim before Share.move_to_area(_, name, _, _) {
  last Share.save(_, saved) returned _
    and any Clock.now returned now { saved.is_moving_as_idle(name, now) }
}

// And a last look, after that save, found it just as it was when it was judged idle.
claim before Share.move_to_area(share, name, _, _) {
  last Share.save(_, saved) returned _
    and saved.waiting.get(name) is some(record)
    and after Share.save(_, _) returned _ {
      last survey.survey(share.top, name) returned seen and seen.stamp == record.item.stamp
    }
}

// There's one road to deletion, and one to a notice period, so the claims along each cover every
// command. No move may replace anything. (The program that is run is lp, as package.stet says.)
claim never uses Share.discard except [deletion.discard_if_unclaimed]
claim never uses Share.move_to_checking except [deletion.discard_if_unclaimed]
claim never uses notice.Notice.new except [board.issue_notice]
claim never uses io.Folder.open_to_edit except [Share.open, Share.create]

claim never uses io.Folder.remove_folder_if_empty except [
  Share.remove_holder,
  Share.return_from_checking,
]

// Each of these says where it moves things from and to. Only `discard` moves any into the bin.
claim never uses io.Folder.rename_new except [
  Share.move_to_area,
  Share.put_back,
  Share.move_to_checking,
  Share.return_from_checking,
  Share.discard,
  share.make_area,
  Share.make_holder_for,
]

// The functions of ours that are let off here have claims of their own on what they change.
claim never uses files except [
  files.read,
  io.Folder.open_to_edit,
  io.Folder.lock,
  io.Folder.make_folders,
  io.Folder.sync,
  io.Folder.rename_new,
  io.Folder.remove_folder_if_empty,
  access.copy_to,
  share.make_area,
  Share.make_holder_for,
  Share.save,
  Share.erase,
  Share.remove_holder,
  exec.run,
]

// Clears a shared folder by moving idle items into plain view before deleting them.
type Command =
  | setup(folder: cli.File, Setup)       // start looking after a folder, or change its periods
  | tidy(folder: cli.File)               // rescue, delete and move whatever is ready for it
  | notice(folder: cli.File, Printing)   // print the notice for the board, and start its period
  | status(folder: cli.File)             // show where each item stands
  | split(folder: cli.File, name: Text)  // judge the things in a folder at the top one by one
  | join(folder: cli.File, name: Text)   // judge a split folder as a whole again

Command is cli.Cli

data Setup {
  idle_days: Days?,    // how long an item may sit unused (180 at first)
  notice_days: Days?,  // how long a notice gives people (30 at first)
  trust_clock: Bool,   // accept the date as right, and start every notice again
}

data Printing {
  print: Bool,      // send it to the default printer with lp, and not to standard output
  last_day: Date?,  // give everything this last day, written as YYYY-MM-DD, unless it's too soon
}

fn set_up(share: Share, options: Setup, local: Zone) {
  var ledger = share.load()
  ledger.set_policy(Policy {
    idle_days: options.idle_days else ledger.policy.idle_days,
    notice_days: options.notice_days else ledger.policy.notice_days,
  })

  clock = clock_check.read()
  if options.trust_clock or ledger.last_run is none {
    ledger.trust_clock(clock)
  } else {
    _ = ledger.follow_clock_if_right(clock, local)
  }

  share.save(ledger)

  idle = ledger.policy.idle_days.with_noun("day", "days")
  notice = ledger.policy.notice_days.with_noun("day", "days")
  Console.print("Items move to Leaving Soon after {idle} unused, and a notice lasts {notice}.")
  if options.trust_clock {
    Console.print("Nothing will be deleted until you print a new notice.")
  }
}

// The clock is read after the folder is opened, since that may wait for another run to end.
fn run(command: Command) -> u8 {
  local = zone.local(system.time_zone())
  match command {
    :setup(folder, options) => set_up(Share.create(folder.path()), options, local)
    :tidy(folder) => {
      share = Share.open(folder.path())
      if not tidy.run(share, local, clock_check.read()) { return 1 }
    }
    :notice(folder, options) => {
      share = Share.open(folder.path())
      place = "{io.real_path(folder.path())}/{names.waiting_area}"
      output: board.Output = if options.print { :printer } else { :standard_output }
      board.issue_notice(share, place, output, options.last_day, local, clock_check.read())
    }
    :status(folder) => {
      share = Share.open(folder.path())
      io.write_stdout(status.report(share, local, clock_check.read()))
    }
    :split(folder, name) => {
      share = Share.open(folder.path())
      splitting.split(share, name, local, clock_check.read())
    }
    :join(folder, name) => {
      share = Share.open(folder.path())
      splitting.join(share, name, local, clock_check.read())
    }
  }

  0
}

fn main() -> u8 {
  command = cli.read<Command>("leaving-soon") catch e { return cli.report(e) }
  run(command) catch e { io.report(1, "leaving-soon: {e}") }
}
