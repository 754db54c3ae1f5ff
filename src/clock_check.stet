// Catches a wrong clock, which would cut a notice period short. An old computer with a flat battery
// can wake up in any year.
import io
import json { Json }
import unix

// Linux's count of the time since it started can't be set, and runs on while the machine sleeps.
pub data Uptime { boot_id: Text?, seconds: Size, micros: Micros = 0 }
type Micros = Int where 0 <= it < 1_000_000

pub data Reading {
  now: Moment,
  uptime: Uptime?,                     // Older records have none if there was no boot ID.
  was_followed_by_jump: Bool = false,  // A later run found that the clock had been put forward.
}

pub Reading is Json

pub fn read() -> Reading {
  boot_id = read_boot_id()
  micros = unix.Process.read_clock(:since_boot) / 1000
  uptime = Uptime { boot_id, seconds: micros / 1_000_000, micros: micros % 1_000_000 }
  Reading { now: Clock.now(), uptime }
}

// With none, there may have been a restart between any two runs.
fn read_boot_id() -> Text? {
  line = io.read_text("/proc/sys/kernel/random/boot_id") catch io.Error { reason: :missing, .. } {
    return none
  }

  copy line.trim()
}

fn Uptime.is_same_boot(self, other: Uptime) -> Bool {
  @boot_id is not none and @boot_id == other.boot_id
}

pub table Doubt | reason: LogLine {
  went_back     | "the clock is earlier than it was at the last run"
  jumped        | "the clock has been put forward since the last run"
  long_gap      | "the clock says that the last run was a year or more ago"
}

pub Doubt is Shown {
  fn text(self) -> LogLine {
    "{@reason}. Check the date, and if it's right, run `leaving-soon setup` with --trust-clock"
  }
}

pub fn doubt(last: Reading, current: Reading) -> Doubt? {
  claim if current.now < last.now { result is not none }

  // It's trusted if it has gained at most an hour on the time since Linux started, or, across a
  // restart, if it shows less than a year since the last run and wasn't known to have jumped.
  claim if current.now >= last.now {
    (result is none)
      == if last.uptime is some(then)
          and current.uptime is some(up)
          and then.boot_id is some(id)
          and up.boot_id == id {
            (current.now - last.now).micros() <= (up.seconds - then.seconds + 3600) * 1_000_000
          } else {
            (current.now - last.now).micros() < 365 * 86_400_000_000
              and not last.was_followed_by_jump
          }
  }

  passed = current.now - last.now
  if passed < 0s { return :went_back }
  if last.uptime is some(then) and current.uptime is some(up) and then.is_same_boot(up) {
    // The hour lets a clock that has drifted be corrected.
    return if passed > Duration.from_seconds(up.seconds - then.seconds) + 1h {
      :jumped
    } else {
      none
    }
  }

  // A restart has wiped out the count that could show whether it has been put right since.
  if last.was_followed_by_jump { return :jumped }

  // There's no telling how long the computer was off, but a wrong year stands out.
  if passed >= 24h * 365 { :long_gap } else { none }
}

// Across a restart, this much of the clock's gap is more than Linux has been running.
spec fn unseen_micros(last: Reading, current: Reading) -> Int {
  gap = current.now.micros() - last.now.micros()
  up = current.uptime else return gap
  if last.uptime?.boot_id is some(id) and up.boot_id == id { return 0 }
  gap - up.seconds * 1_000_000 - up.micros
}

const max_unseen = 24h * 8

// How much longer notices have to run. A wrong clock can't be told from a hall that was shut, but
// nobody reads the board of a shut hall either.
pub fn days_to_add(last: Reading, current: Reading) -> Size {
  // It's the fewest whole days that leave at most 8 unseen.
  claim unseen_micros(last, current) <= (8 + result) * 86_400_000_000
  claim result == 0 or unseen_micros(last, current) > (7 + result) * 86_400_000_000

  var unseen = current.now - last.now
  if current.uptime is some(up) {
    if last.uptime is some(then) and then.is_same_boot(up) { return 0 }
    unseen -= Duration.from_seconds(up.seconds) + 1us * up.micros
  }

  if unseen <= max_unseen { 0 } else { (unseen - max_unseen).micros().ceil_div(24h.micros()) }
}
