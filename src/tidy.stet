// One round of tidying. Trouble with one item is reported, and doesn't stop the others.
import io
import ./ledger { Ledger }
import ./share { Share }
import ./survey { Look, Obstacle }
import ./words { shown }

type Round { share: Share, ledger: Ledger, now: Moment, had_trouble: Bool = false }

// Returns false if there was trouble with some item.
pub fn run(take share: Share, now: Moment) -> Bool {
  ledger = share.load()
  var round = Round { share, ledger, now }
  home = round.look_at_home()
  round.move_idle(home)
  not round.had_trouble
}

fn say(what: Str, name: Str) { Console.print("{what}: {shown(name)}") }

fn Round.report_trouble(edit self, action: Str, name: Str, cause: io.Error) {
  io.print_error("leaving-soon: couldn't {action} {shown(name)}: {cause}")
  @had_trouble = true
}

fn Round.report_obstacle(edit self, name: Str, obstacle: Obstacle) {
  match obstacle {
    :unreadable(cause) => @report_trouble("look through", name, cause)
    :other_disk | :own_records | :open_for_writing => say("Left for now, as {obstacle}", name)
  }
}

fn Round.look_at_home(edit self) -> Look {
  home = survey.look_at(@share.top)
  for name, obstacle in home.blocked { @report_obstacle(name, obstacle) }
  @ledger.observe_home(home, @now)
  home
}

fn Round.move_idle(edit self, home: Look) {
  for name, _ in home.found {
    if not @ledger.home[name].life.is_idle(@ledger.policy, @now) { continue }

    // An earlier item of this name has to go, one way or the other, before this one can wait.
    if @ledger.waiting.has(name) or @share.area.exists(name) { continue }
    survey.check_closed(@share.top, name) catch obstacle {
      @report_obstacle(name, obstacle)
      continue
    }

    @ledger.begin_move(name)
  }

  @share.save(@ledger)
  for name in @ledger.moving() {
    @share.move_to_area(name) catch cause {
      @report_trouble("move", name, cause)
      continue
    }

    say("Moved to Leaving Soon", name)
  }

  @share.settle_moves(edit @ledger)
  @share.save(@ledger)
}
