// Says where each item stands. It saves nothing, so it never affects a later tidy.
import zone { Zone }
import ./life { Life, Policy }
import ./share { Share }
import ./survey
import ./words { date, shown }

pub fn report(share: Share, local: Zone, now: Moment) -> Text {
  var ledger = share.load()
  home = survey.look_at(share.top)
  ledger.observe_home(home, now)

  var lines = List<Text>()
  for name, _ in home.found {
    lines.push("{shown(name)}: {outlook(ledger.home[name].life, ledger.policy, local, now)}")
  }

  for name, obstacle in home.blocked { lines.push("{shown(name)}: left alone, as {obstacle}") }
  waiting = ledger.waiting.keys().sorted().map(name => "{shown(name)}: not on a notice yet")
  section("In the shared folder", lines) + section("In Leaving Soon", waiting)
}

fn outlook(life: Life, policy: Policy, local: Zone, now: Moment) -> Text {
  used = "last used {date(local, life.last_used)}"
  if life.is_idle(policy, now) { return "{used}, idle, moves at the next tidy" }
  "{used}, stays until {date(local, life.idle_from(policy))}"
}

fn section(title: Str, lines: [Text]) -> Text {
  if lines.is_empty() { return "{title}: nothing\n" }
  "{title}:\n" + lines.map(line => "  {line}\n").join("")
}
