// Who wore a collar when, and so where each of its readings belongs.

// One animal's time with a collar. `number` is 1 the first time that this animal wore this collar.
pub data Wearing { animal: Text, number: Int }

// The collar was worn from `fitted` up to, but not including, `removed`. With no `removed`, it's
// still being worn. `recovery` is how long the animal takes to get over the fitting.
pub data Period { wearing: Wearing, fitted: Moment, removed: Moment?, recovery: Duration = 0s }

// Where a reading is filed. It's `undated` if its time can't be read.
pub type Place = worn(Wearing) | unworn | undated

pub fn Period.covers(self, time: Moment) -> Bool {
  // The instant of a fitting is inside the period, and the instant of a removal is outside it.
  claim result == (@fitted <= time and not (@removed is some(end) and end <= time))

  time >= @fitted and (@removed is none or (@removed is some(end) and time < end))
}

fn Period.is_recovering_at(self, time: Moment) -> Bool {
  // A recovery includes the instant of the fitting, and not the instant at which it ends.
  claim result == (@covers(time) and time.micros() < @fitted.micros() + @recovery.micros())

  @covers(time) and time - @fitted < @recovery
}

// If two periods share an instant, they share the later of their two fittings.
fn Period.overlaps(self, other: Period) -> Bool {
  claim every time: Moment {
    if @covers(time) and other.covers(time) { result }
  }

  start = if @fitted < other.fitted { other.fitted } else { @fitted }
  @covers(start) and other.covers(start)
}

// The periods of one collar.
pub type Schedule { pub readonly periods: List<Period> = [] }
  // The collar is never on two animals at once.
  claim every i in 0..@periods.size {
    every j in 0..i {
      every time: Moment { not (@periods[i].covers(time) and @periods[j].covers(time)) }
    }
  }

pub fn Schedule.new() -> Schedule { Schedule {} }

// `earlier` is the position in `periods` of the one that's in the way, and both cover `time`.
pub data Clash { earlier: Size, time: Moment }

pub fn Schedule.add(edit self, take period: Period) fails Clash {
  claim if succeeds { @periods == old @periods + [old period] } else { @periods == old @periods }

  // A period is only refused for a real clash, so a handover with no gap is accepted.
  claim if fails Clash { earlier, time } {
    earlier < @periods.size and @periods[earlier].covers(time) and (old period).covers(time)
  }

  if @periods.find_where(other => other.overlaps(period)) is some(earlier) {
    other = @periods[earlier].fitted
    fail Clash { earlier, time: if other < period.fitted { period.fitted } else { other } }
  }

  @periods.push(period)
}

pub fn Schedule.place_at(self, time: Moment) -> Place {
  claim every period in @periods {
    if period.covers(time) { result is :worn(wearing) and wearing == period.wearing }
  }

  // No animal is given a reading from a time when the collar wasn't on one.
  claim (result is :unworn) == not @periods.any(period => period.covers(time))

  period = @periods.first_where(period => period.covers(time)) else return :unworn
  :worn(period.wearing)
}

pub spec fn Schedule.has_recovery_at(self, time: Moment) -> Bool {
  any period in @periods { period.is_recovering_at(time) }
}

pub data Wearer { animal: Str, is_recovering: Bool }

pub fn Schedule.wearer_at(self, time: Moment) -> Wearer? {
  // So a reading goes in the track of the animal that it's filed under, and in no other.
  claim if @place_at(time) is :worn(wearing) {
    result?.animal == wearing.animal
  } else {
    result is none
  }

  claim (result is some(wearer) and wearer.is_recovering) == @has_recovery_at(time)

  period = try @periods.first_where(period => period.covers(time))
  Wearer { animal: period.wearing.animal, is_recovering: period.is_recovering_at(time) }
}

// A reading at the instant of a handover belongs to the later period.
pub proof fn handover_goes_to_later(schedule: Schedule, earlier: Period, later: Period) {
  require schedule.periods.has(earlier), schedule.periods.has(later)
  require earlier.removed is some(end) and end == later.fitted
  require not (later.removed is some(end) and end <= later.fitted)
  claim schedule.place_at(later.fitted) is :worn(wearing) and wearing == later.wearing
}

// The times from `first` to `last`, including both.
pub data Span { first: Moment, last: Moment }

pub spec fn Span.has(self, time: Moment) -> Bool { @first <= time <= @last }

pub fn widened(span: Span?, time: Moment) -> Span {
  claim result.has(time)
  claim every other: Moment {
    if span is some(before) and before.has(other) { result.has(other) }
  }

  known = span else return Span { first: time, last: time }
  Span {
    first: if time < known.first { time } else { known.first },
    last: if time > known.last { time } else { known.last },
  }
}

// Returns the part of this period that's in `span`. An end that's beyond the span is forgotten, so
// that correcting it makes no difference here. So is the recovery, which moves no reading.
fn Period.during(self, span: Span) -> Period? {
  claim every time: Moment {
    if span.has(time) {
      @covers(time) == (result is some(part) and part.covers(time))
    }
  }

  claim if result is some(part) { part.wearing == @wearing }

  fitted = if @fitted < span.first { span.first } else { @fitted }
  if fitted > span.last or not @covers(fitted) { return none }
  removed = if @covers(span.last) { none } else { @removed }
  Period { wearing: @wearing, fitted, removed, recovery: 0s }
}

// Returns all that the schedule says about who wore the collar in `span`, and nothing else.
pub fn Schedule.during(self, span: Span) -> List<Period> {
  @periods.filter_map(period => period.during(span))
}

// So a file needn't be read again after a correction that leaves `during` the same for its span.
pub proof fn same_during_means_same_place(a: Schedule, b: Schedule, span: Span, time: Moment) {
  require span.has(time)
  claim if a.during(span) == b.during(span) { a.place_at(time) == b.place_at(time) }
}

// Returns the part of this period's recovery that's in `span`.
fn Period.recovery_during(self, span: Span) -> Span? {
  claim every time: Moment {
    (result is some(part) and part.has(time)) == (span.has(time) and @is_recovering_at(time))
  }

  first = if @fitted < span.first { span.first } else { @fitted }
  if first > span.last or not @is_recovering_at(first) { return none }
  if @is_recovering_at(span.last) { return Span { first, last: span.last } }

  recovered = @fitted + @recovery
  end = if @removed is some(removed) and removed < recovered { removed } else { recovered }
  Span { first, last: end - 1us }
}

pub fn Schedule.recoveries_during(self, span: Span) -> List<Span> {
  claim every time: Moment {
    (any part in result { part.has(time) }) == (span.has(time) and @has_recovery_at(time))
  }

  @periods.filter_map(period => period.recovery_during(span))
}
