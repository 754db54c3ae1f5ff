// Names and dates as people read them.
import printf
import zone { Zone }

// A name is anybody's to choose, so it mustn't be able to start a line or steer a terminal.
pub fn shown(name: Str) -> Text { printf.replace_control_chars(name) }

pub fn date(local: Zone, moment: Moment) -> Text { local.format("%-d %B %Y", moment) }

// Names the last whole day of a period that runs up to `end`, which may not be a local midnight.
pub fn last_day(local: Zone, end: Moment) -> Text {
  local.format("%A %-d %B %Y", local.start_of_day(local.to_local(end).date) - 1us)
}

expect shown("a\nb") == "a\u{fffd}b"
expect date(Zone.new_utc(), Moment.epoch()) == "1 January 1970"
expect last_day(Zone.new_utc(), Moment.epoch() + 24h) == "Thursday 1 January 1970"
