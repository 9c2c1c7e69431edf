fn hour(count: Int) -> Moment { Moment.epoch() + 1h * count }

fn period(animal: Str, fitted: Int, removed: Int?) -> Period {
  Period {
    wearing: Wearing { animal, number: 1 },
    fitted: hour(fitted),
    removed: removed.map(count => hour(count)),
  }
}

fn worn_by(animal: Str) -> Place { :worn(Wearing { animal, number: 1 }) }

test "a collar goes from the workshop to one animal, then another, and falls off" {
  var schedule = Schedule.new()
  schedule.add(period("Rex", 20, 30))
  schedule.add(period("Luna", 10, 20))

  expect schedule.place_at(hour(10) - 1us) == :unworn
  expect schedule.place_at(hour(10)) == worn_by("Luna")
  expect schedule.place_at(hour(20) - 1us) == worn_by("Luna")
  expect schedule.place_at(hour(20)) == worn_by("Rex")
  expect schedule.place_at(hour(30)) == :unworn
}

test "a collar that was never removed is still worn, and can't be fitted again" {
  var schedule = Schedule.new()
  expect schedule.place_at(hour(0)) == :unworn
  schedule.add(period("Luna", 10, none))

  expect schedule.place_at(hour(70_000_000)) == worn_by("Luna")
  expect schedule.add(period("Rex", 500, 600)) fails Clash { earlier: 0, .. }
}

test "a period is refused if it shares any time with another" {
  var schedule = Schedule.new()
  schedule.add(period("Luna", 10, 20))
  (fitted, removed) = each((10, 20), (5, 11), (19, 25), (12, 13), (5, 25))
  expect schedule.add(period("Rex", fitted, removed)) fails Clash { earlier: 0, .. }
}

test "a span sees a correction only if one of its instants changes hands" {
  span = Span { first: hour(2), last: hour(4) }
  var before = Schedule.new(), after = Schedule.new()
  before.add(period("Luna", each(0..4), each(4..8)))
  fitted = each(0..7)
  after.add(period("Luna", fitted, each(fitted + 1..8)))

  is_same = [2, 3, 4].all(at => before.place_at(hour(at)) == after.place_at(hour(at)))
  expect (before.during(span) == after.during(span)) == is_same
}

test "a span sees a change to a recovery only if one of its instants enters or leaves it" {
  span = Span { first: hour(2), last: hour(4) }
  var before = Schedule.new(), after = Schedule.new()
  before.add(Period { ..period("Luna", 1, none), recovery: 1h * each(0..5) })
  fitted = each(0..6)
  removed = each(none, some(fitted + 1), some(fitted + 3))
  after.add(Period { ..period("Luna", fitted, removed), recovery: 1h * each(0, 1, 2, 9999) })

  is_same = [2, 3, 4].all(at => {
    (before.wearer_at(hour(at))?.is_recovering else false)
      == (after.wearer_at(hour(at))?.is_recovering else false)
  })

  expect (before.recoveries_during(span) == after.recoveries_during(span)) == is_same
}
