// Why days whose ranges hold the truth add up to a total whose range does.
part of totals

proof fn true_days_add_up(listed: [Listed], from: Int, to: Int, power: fn(Int) -> Source?) {
  require are_within(listed, from, to)
  require every day in listed { is_true(day.hours, day.period, power) }
  claim from <= to
  claim least_of(listed) <= time_on(:generator, power, from, to) <= to - from - ruled_out(listed)

  if listed.last() is some(last) {
    true_days_add_up(listed[..listed.size - 1], from, last.period.from, power)

    // The time falls into three parts: before the last day, on it, and the unlisted time after it.
    time_splits(from, last.period.from, last.period.to, power)
    time_splits(from, last.period.to, to, power)  // This adds the third.
  }
}

proof fn sum_is_true(listed: [Listed], whole: Period, power: fn(Int) -> Source?) {
  require every day in listed { is_true(day.hours, day.period, power) }
  claim if add_up(listed, whole) returns total { is_true(total, whole, power) }

  if are_within(listed, whole.from, whole.to) {
    true_days_add_up(listed, whole.from, whole.to, power)
  }
}

proof fn time_splits(from: Int, middle: Int, to: Int, power: fn(Int) -> Source?) {
  require from <= middle <= to
  claim time_on(:generator, power, from, to)
    == time_on(:generator, power, from, middle) + time_on(:generator, power, middle, to)
}
