// Shows that the formula in `traffic_until` adds up the weight of each millisecond.
part of pace

spec fn formula(pattern: Pattern, ms: Int) -> Int {
  hours = ms.floor_div(hour_ms) - 96
  whole_hours(pattern, hours) * hour_ms
    + pattern[hours.floor_mod(pattern.size)] * ms.floor_mod(hour_ms)
}

spec fn whole_hours(pattern: Pattern, hours: Int) -> Int {
  hours.floor_div(pattern.size) * pattern.sum() + pattern[..hours.floor_mod(pattern.size)].sum()
}

proof fn one_more_hour(pattern: Pattern, hours: Int) {
  claim whole_hours(pattern, hours + 1)
    == whole_hours(pattern, hours) + pattern[hours.floor_mod(pattern.size)]
}

proof fn one_more_ms(pattern: Pattern, ms: Int) {
  claim formula(pattern, ms + 1) == formula(pattern, ms) + weight_of(pattern, ms)

  hours = ms.floor_div(hour_ms) - 96
  one_more_hour(pattern, hours)
  prove weight_of(pattern, ms) == pattern[hours.floor_mod(pattern.size)]
}

proof fn formula_adds_up(pattern: Pattern, from: Int, to: Int) {
  claim if from <= to {
    formula(pattern, to) - formula(pattern, from) == traffic(pattern, from, to)
  }

  decreases max(to - from, 0)

  if from < to {
    formula_adds_up(pattern, from, to - 1)
    one_more_ms(pattern, to - 1)
  }
}
