// Says where each item stands. It saves nothing, so it never affects a later tidy.
import io
import zone { Zone }
import ./clock_check { Reading }
import ./ledger { Stage }
import ./life { Life, Policy }
import ./looks { Look }
import ./names
import ./seasons
import ./share { Share }
import ./words { date, last_day, shown }

pub fn report(share: Share, local: Zone, clock: Reading) -> Text {
  claim never uses files except [files.read, io.Folder.sync]

  now = clock.now
  var ledger = share.load()
  _ = ledger.follow_clock_if_right(clock, local)
  (area, home) = share.observe(edit ledger, now)

  split_folders = home.entered.keys().map(name => (name, copy "judged one by one"))

  // What's on the board has its day here too, even if it can't be looked through just now.
  unseen_on_notice = ledger.waiting
    .filter((name, record) => record.stage is :listed(_) and area.blocks(name))
    .map((name, record) => (copy name, fate(record.stage, local)))

  at_home = section("In the shared folder", home, split_folders, name => {
    outlook(ledger.home[name].life, ledger.policy, local, now)
  })

  at_home + section("In Leaving Soon", area, unseen_on_notice, name => {
    fate(ledger.waiting.get(name)?.stage, local)
  })
}

fn fate(stage: Stage?, local: Zone) -> Text {
  match stage {
    none | some(:claimed) => "goes back at the next tidy"
    some(:moving | :unlisted) => "not on a notice yet"
    some(:listed(notice)) => "to be deleted after {last_day(local, notice.ends)}"
  }
}

fn outlook(life: Life, policy: Policy, local: Zone, now: Moment) -> Text {
  used = "last used {date(local, life.last_used)}"
  if life.is_idle(policy, now) { return "{used}, idle, moves at the next tidy" }
  "{used}, stays until {date(local, life.idle_from(policy))}{reason_to_stay(life, policy)}"
}

fn reason_to_stay(life: Life, policy: Policy) -> Text {
  if life.latest_season() is some(season)
      and seasons.end_of_next(season) == life.idle_from(policy) {
    return " (used around {seasons.name_of(season)} each year)"
  }

  if life.earned_days > policy.idle_days { " (earned {life.earned_days} days)" } else { "" }
}

// `others` are more names to list, each with what to say of it.
fn section(title: Str, look: Look, others: [(Text, Text)], describe: fn(Str) -> Text) -> Text {
  judged = others + look.found.map((name, _) => (copy name, describe(name)))
  lines = judged
      .sorted_by(((name, _)) => copy names.top_of(name))
      .map(((name, standing)) => "  {shown(name)}: {standing}\n")
    + look.blocked.map((name, item) => "  {shown(name)}: left alone, as {item.obstacle}\n")
  if lines.is_empty() { "{title}: nothing\n" } else { "{title}:\n" + lines.join("") }
}
