// Which periods are open, and copies of a problem that have fewer.
part of problem

// Whether a plan can stop here, either for a visit or because it's the horizon.
pub spec fn Problem.is_date(self, period: Int) -> Bool {
  period == @periods.size or rules.is_open(@periods, period)
}

// Returns the first open period that isn't before start, or else the horizon.
pub fn Problem.next_open(self, start: Size) -> Size {
  claim result <= @horizon() and if start <= @horizon() { start <= result }
  claim @is_date(result)
  claim every period in start..result { not rules.is_open(@periods, period) }

  for period in start..@horizon() {
    if @periods[period] is not :blocked { return period }
  }

  @horizon()
}

// Whether the period is open for a visit that takes this long.
pub fn Problem.allows(self, period: Size, time: Int) -> Bool {
  proved require period < @horizon()

  match @periods[period] {
    :open(_) => true
    :limited(_, limit) => time <= limit
    :blocked => false
  }
}

// Returns the longest visit that the period could have.
pub fn time_allowed(period: Period) -> Time {
  match period {
    :open(_) => Int.max_value()
    :limited(_, limit) => limit
    :blocked => 0
  }
}

fn any_is_limited(periods: [Period]) -> Bool { periods.any(period => period is :limited(_, _)) }

// Returns the same problem with an earlier horizon.
pub fn Problem.up_to(self, horizon: Size) -> Problem {
  proved require horizon <= @horizon()

  claim result.items == @items and result.periods == @periods[..horizon]

  periods = @periods[..horizon]
  Problem { ..self, periods, has_limits: any_is_limited(periods) }
}

// Returns the same problem with the marked periods blocked too.
pub fn Problem.with_blocked(self, is_blocked: [Bool]) -> Problem {
  proved require is_blocked.size == @horizon()

  claim result.items == @items and blocks_more(@periods, result.periods)
  claim every at, period in result.periods {
    period == if is_blocked[at] { :blocked } else { @periods[at] }
  }

  periods =
    List.filled_by(@horizon(), at => if is_blocked[at] { Period.blocked } else { @periods[at] })
  Problem { ..self, periods, has_limits: any_is_limited(periods) }
}

pub spec fn blocks_more(periods: [Period], fewer: [Period]) -> Bool {
  fewer.size == periods.size
    and every at, period in fewer { period is :blocked or period == periods[at] }
}
