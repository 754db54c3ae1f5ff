fn at(hours: Int, boot_id: Str, hours_up: Size) -> Reading {
  Reading { now: Moment.epoch() + 1h * hours, uptime: Uptime { boot_id, seconds: hours_up * 3600 } }
}

expect doubt(at(10, "a", 1), at(10, "a", 1)) is none
expect doubt(at(10, "a", 1), at(9, "b", 1)) == :went_back
expect doubt(at(10, "a", 1), at(15, "a", 5)) is none
expect doubt(at(10, "a", 1), at(16, "a", 5)) == :jumped
expect doubt(at(0, "a", 0), at(20_000, "a", 20_000)) is none
expect doubt(at(0, "a", 1), at(8759, "b", 1)) is none
expect doubt(at(0, "a", 1), at(8760, "b", 1)) == :long_gap
expect doubt(at(0, "a", 1), Reading { ..at(8760, "a", 8761), uptime: none }) == :long_gap

fn restarted_after(gap: Duration, up: Duration) -> Reading {
  Reading { now: Moment.epoch() + gap, uptime: Uptime { boot_id: "b", seconds: up.seconds() } }
}

test days_to_add {
  at(0, "a", 1), restarted_after(192h + 2m, up: 2m)               => 0
  at(0, "a", 1), restarted_after(192h + 2m + 1us, up: 2m)         => 1
  at(0, "a", 1), restarted_after(216h + 2m, up: 2m)               => 1
  at(0, "a", 1), restarted_after(216h + 3m, up: 2m)               => 2
  at(0, "a", 1), restarted_after(1h, up: 999h)                    => 0
  at(0, "a", 1), at(960, "a", 961)                                => 0
  Reading { now: Moment.epoch(), uptime: none }, at(960, "a", 24) => 31
}
