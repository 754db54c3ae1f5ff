fn day(number: Int) -> Moment { Moment.epoch() + 24h * number }

test "an item is idle once its whole lifetime has passed" {
  life = Life.new(day(10))
  expect not life.is_idle(Policy {}, day(190) - 1ms)
  expect life.is_idle(Policy {}, day(190))
}

test "each rescue doubles the lifetime, and starts it again" {
  var life = Life.new(day(0))
  life.reward_rescue(copy life, Policy {}, day(200))
  expect life.idle_from(Policy {}) == day(560)
  life.reward_rescue(copy life, Policy {}, day(600))
  expect life.idle_from(Policy {}) == day(1320)
}

test "an earned lifetime outlasts a shorter policy, and gives way to a longer one" {
  var life = Life.new(day(0))
  life.reward_rescue(copy life, Policy {}, day(200))
  expect life.days(Policy { idle_days: 7 }) == 360
  expect life.days(Policy { idle_days: 400 }) == 400
}

test "a rescue under a clock that has gone back takes nothing away" {
  var life = Life.new(day(1000))
  life.reward_rescue(copy life, Policy {}, day(0))
  expect life.idle_from(Policy {}) == day(1360)
}

test "lifetimes stop growing at a century" {
  var life = Life.new(day(0))
  for _ in 0..70 { life.reward_rescue(copy life, Policy {}, day(0)) }
  expect life.days(Policy {}) == 36_500
}

test "a notice that ends on the first of a month doesn't give steady use a season" {
  var life = Life.new(day(0))
  life.record_months(List.filled_by(14, month => Month(month)))
  life.spare_until(seasons.end_of_next(0))
  life.record_months([14])
  expect life.latest_season() is none
}
