// The commands that choose whether a folder is judged as a whole or thing by thing. Each works out
// where its folder stands as `status` would, and leaves every other item to the next tidy.
import error
import zone { Zone }
import ./clock_check { Reading }
import ./ledger { Ledger, joining_keeps_lives }
import ./looks
import ./names
import ./share { Share }
import ./survey { Survey }
import ./words { shown }

pub fn split(share: Share, given: Str, local: Zone, clock: Reading) {
  claim before Share.save(folder, saved) {
    saved.accounts_for_lives(folder) or saved.accounts_for_regrouping()
  }

  claim before Share.save(_, saved) {
    last Share.load returned was and saved.has_no_new_notice(was)
  }

  var ledger = share.load_or_refuse_clock(clock, local).0
  (name, whole) = chosen_folder(share, given)
  var current = copy ledger
  (area, home) = share.observe(edit current, clock.now)
  if area.found.has(name) or (area.blocked.has(name) and ledger.waiting.has(name)) {
    fail error.other("an item called {name} is waiting in Leaving Soon")
  }

  if not ledger.splits.has(name) {
    if home.found.get(name)?.identity != whole.identity { fail has_changed(name) }
    things = looks.things_in(share.top, name) catch obstacle { fail blocked(name, obstacle) }
    ledger.observe_area(area)
    ledger.split(name, whole, current.home[name].life, things, clock.now)
    share.save(ledger)
  }

  Console.print("Things in {shown(name)} are judged one by one.")
}

pub fn join(share: Share, given: Str, local: Zone, clock: Reading) {
  claim before Share.save(folder, saved) {
    saved.accounts_for_lives(folder) or saved.accounts_for_regrouping()
  }

  claim before Share.save(_, saved) {
    last Share.load returned was and saved.has_no_new_notice(was)
  }

  // The folder is saved with the life of each thing that was found in it, under any name.
  claim before Share.save(_, saved) {
    if Ledger.join called {
      last Share.load returned loaded
        and last Share.look_at_home returned home
        and last Ledger.join(_, folder, _, _, _) returned _
        and saved.home.get(folder) is some(item)
        and every thing, seen in home.found {
          if names.folder_of(thing) == folder { loaded.passes_lives_to(item.life, thing, seen) }
        }
    }
  }

  var ledger = share.load_or_refuse_clock(clock, local).0
  (name, whole) = chosen_folder(share, given)
  if ledger.splits.has(name) {
    var current = copy ledger
    (area, home) = share.observe(edit current, clock.now)
    if ledger.has_things_waiting(name, area) {
      fail error.other("things from {name} are waiting in Leaving Soon")
    }

    if not home.entered.has(name) or home.blocked.any((other, _) => names.top_of(other) == name) {
      fail has_changed(name)
    }

    spec loaded = ledger

    ledger.observe_area(area)
    ledger.join(name, whole, current, home)
    proof joining_keeps_lives(loaded, current, home, name, ledger.home[name].life)
    share.save(ledger)
  }

  Console.print("{shown(name)} is judged as a whole.")
}

// Fails unless the caretaker has named a folder at the top that can be looked through.
fn chosen_folder(share: Share, given: Str) -> (Text, Survey) {
  name = given.trim_suffix("/")
  if not looks.folder_names(share.top).has(name) {
    fail error.other(
      if name.has('/') {
        "{given} is a path, and not the name of a folder at the top"
      } else if not names.is_item(name) {
        "{given} is never judged"
      } else {
        "there's no folder called {given} at the top of {share.top.name}"
      }
    )
  }

  whole = survey.survey(share.top, name) catch obstacle { fail blocked(name, obstacle) }
  (name, whole)
}

fn blocked(name: Str, obstacle: survey.Obstacle) -> error.Error {
  error.other("couldn't look through {name}: {obstacle}")
}

fn has_changed(name: Str) -> error.Error {
  error.other("{name} changed while it was being looked through, so try again")
}
