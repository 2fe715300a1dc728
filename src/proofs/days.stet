// Why a day's range holds the hours that the generator really ran.
part of days

// A stretch of true time, from `from` up to `to`.
spec data Stretch { from: Int, to: Int, source: Source? }

spec fn Stretch.time_on(self, source: Source?, from: Int, to: Int) -> Int {
  if @source == source { max(min(@to, to) - max(@from, from), 0) } else { 0 }
}

// Whether they're in order, and each has the source that the house really ran on.
spec fn are_true(stretches: [Stretch], power: fn(Int) -> Source?) -> Bool {
  every i in 0..stretches.size {
    (every j in i + 1..stretches.size { stretches[i].to <= stretches[j].from })
      and every time in stretches[i].from..stretches[i].to { power(time) == stretches[i].source }
  }
}

proof fn time_is_whole(source: Source?, power: fn(Int) -> Source?, from: Int, to: Int) {
  require from <= to and every time in from..to { power(time) == source }
  claim time_on(source, power, from, to) == to - from
}

// Stretches that don't overlap can't add up to more than the source really had.
proof fn stretches_fit(
  stretches: [Stretch],
  source: Source?,
  power: fn(Int) -> Source?,
  from: Int,
  to: Int,
) {
  require are_true(stretches, power)
  claim stretches.sum(stretch => stretch.time_on(source, from, to))
    <= time_on(source, power, from, to)

  if stretches.last() is some(last) {
    earlier = stretches[..stretches.size - 1]
    if last.time_on(source, from, to) == 0 {
      stretches_fit(earlier, source, power, from, to)
    } else {
      (begin, end) = (max(last.from, from), min(last.to, to))
      stretches_fit(earlier, source, power, from, begin)
      sum_same(
        earlier,
        stretch => stretch.time_on(source, from, to),
        stretch => stretch.time_on(source, from, begin),
      )
      time_is_whole(source, power, begin, end)
    }
  }
}

spec fn TimedSpell.stretch(self, starts: [Time]) -> Stretch {
  start = starts.get(@boot.position) else 0
  Stretch { from: start + @spell.from, to: start + @spell.to, source: @spell.source }
}

proof fn spells_are_true(
  timed_spells: [TimedSpell],
  history: History,
  dates: [DatedBoot],
  starts: [Time],
  power: fn(Int) -> Source?,
) {
  require could_have_happened(history, dates, starts, power) and are_in_order(dates)
  require are_in_turn(timed_spells)
  require every timed in timed_spells { dates.has(timed.boot) and timed.is_shown_by(history) }
  claim are_true(timed_spells.map(timed => timed.stretch(starts)), power)

  all = dates.map(dated => history.boots()[dated.position])
  truth = dates.map(dated => starts[dated.position])
  dating.true_boots_dont_overlap(all, truth, history.logger.slack)
}

proof fn certain_time_is_true(day: Day, source: Source, starts: [Time], power: fn(Int) -> Source?) {
  require are_true(day.spells.map(timed => timed.stretch(starts)), power)
  require every timed in day.spells {
    starts.get(timed.boot.position) is some(start) and timed.boot.start.has(start)
  }

  claim day.certain_time(source) <= time_on(source, power, day.period.from, day.period.to)

  stretches_fit(
    day.spells.map(timed => timed.stretch(starts)),
    source,
    power,
    day.period.from,
    day.period.to,
  )
}

proof fn dark_length_is_true(day: Day, power: fn(Int) -> Source?) {
  require are_apart(day.dark_times)
  require every dark in day.dark_times {
    every time in dark.from..dark.to { power(time) is none }
  }

  claim day.dark_length() <= time_on(none, power, day.period.from, day.period.to)

  stretches = day.dark_times.map(dark => Stretch { from: dark.from, to: dark.to, source: none })
  stretches_fit(stretches, none, power, day.period.from, day.period.to)
}

spec fn Day.is_honest(self, power: fn(Int) -> Source?) -> Bool {
  ruled_out = @certain_time(:grid) + @certain_time(:battery) + @dark_length()
  @certain_time(:generator)
    <= time_on(:generator, power, @period.from, @period.to)
    <= max(@period.to - @period.from - ruled_out, 0)
}

proof fn day_is_honest(
  day: Day,
  history: History,
  dates: [DatedBoot],
  starts: [Time],
  power: fn(Int) -> Source?,
) {
  require could_have_happened(history, dates, starts, power) and are_in_order(dates)
  require every dated in dates { dated.start.has(starts[dated.position]) }
  require are_in_turn(day.spells) and are_apart(day.dark_times)
  require every timed in day.spells { dates.has(timed.boot) and timed.is_shown_by(history) }
  require every dark in day.dark_times { is_dark_time_of(history, dates, dark) }
  claim day.is_honest(power)

  spells_are_true(day.spells, history, dates, starts, power)

  // This gives the least that the generator ran.
  certain_time_is_true(day, :generator, starts, power)

  // The rest of the day went to one of these three, which gives the most.
  certain_time_is_true(day, :grid, starts, power)
  certain_time_is_true(day, :battery, starts, power)
  dark_length_is_true(day, power)
}
