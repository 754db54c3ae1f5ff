// The commands that choose whether a folder is judged as a whole or thing by thing. Each works out
// where its folder stands as `status` would, and leaves every other item to the next tidy.
import error
import zone { Zone }
import ./clock_check { Reading }
import ./names
import ./share { Share }
import ./survey { Survey }
import ./words { shown }

pub fn split(share: Share, given: Str, local: Zone, clock: Reading) {
  var ledger = share.load_by_clock(clock, local).0
  (name, whole) = chosen_folder(share, given)
  var current = copy ledger
  (area, home) = share.observe(edit current, clock.now)
  if area.has(name) {
    fail error.other("an item called {name} is waiting in Leaving Soon")
  }

  if not ledger.splits.has(name) {
    if home.found.get(name)?.identity != whole.identity { fail has_changed(name) }
    things = survey.things_in(share.top, name) catch obstacle { fail blocked(name, obstacle) }
    ledger.observe_area(area)
    ledger.split(name, whole, current.home[name].life, things, clock.now)
    share.save(ledger)
  }

  Console.print("Things in {shown(name)} are judged one by one.")
}

// Fails unless the caretaker has named a folder at the top that can be looked through.
fn chosen_folder(share: Share, given: Str) -> (Text, Survey) {
  name = given.trim_suffix("/")
  if not survey.folder_names(share.top).has(name) {
    fail error.other(
      if name.has('/') {
        "{given} is a path, and not the name of a folder at the top"
      } else if not names.is_item(name) {
        "{given} is never judged"
      } else {
        "there's no folder called {given} at the top of {share.top.name}"
      }
    )
  }

  whole = survey.survey(share.top, name) catch obstacle { fail blocked(name, obstacle) }
  (name, whole)
}

fn blocked(name: Str, obstacle: survey.Obstacle) -> error.Error {
  error.other("couldn't look through {name}: {obstacle}")
}

fn has_changed(name: Str) -> error.Error {
  error.other("{name} changed while it was being looked through, so try again")
}
