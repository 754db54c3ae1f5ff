fn at(hours: Int, boot_id: Str, hours_up: Size) -> Reading {
  Reading { now: Moment.epoch() + 1h * hours, uptime: Uptime { boot_id, seconds: hours_up * 3600 } }
}

expect doubt(at(10, "a", 1), at(10, "a", 1)) is none
expect doubt(at(10, "a", 1), at(9, "b", 1)) == :went_back
expect doubt(at(10, "a", 1), at(15, "a", 5)) is none
expect doubt(at(10, "a", 1), at(16, "a", 5)) == :jumped
expect doubt(at(0, "a", 0), at(20_000, "a", 20_000)) is none
expect doubt(at(0, "a", 1), at(8759, "b", 1)) is none
expect doubt(at(0, "a", 1), at(8760, "b", 1)) == :long_gap
expect doubt(at(0, "a", 1), Reading { ..at(8760, "a", 8761), uptime: none }) == :long_gap
