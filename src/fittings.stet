// Turns the table's rows into a schedule for each collar, and refuses rows that clash.
import csv
import time
import ./periods { Period, Schedule, Wearing }
import ./table_rows { Refusal, Row, read_rows }

// Each collar's schedule, by its serial number.
pub type Fittings = Map<Text, Schedule>

pub fn parse(text: Str) -> Fittings fails Refusal {
  claim if read_rows(text) returns rows { fails == has_clash(rows) } else { fails }

  // An animal gets a collar's readings from just the times when a row has it wearing that collar.
  claim if succeeds and read_rows(text) returns rows {
    every collar: Text {
      every time: Moment {
        every animal: Text {
          (result.get(collar) is some(schedule)
              and schedule.place_at(time) is :worn(worn)
              and worn.animal == animal)
            == any row in rows {
              row.collar == collar and row.animal == animal and row.covers(time)
            }
        }
      }
    }
  }

  // A collar's reading is in a recovery just when that collar's row for that time says so.
  claim if succeeds and read_rows(text) returns rows {
    every collar: Text {
      every time: Moment {
        (result.get(collar) is some(schedule) and schedule.has_recovery_at(time))
          == any row in rows {
            row.collar == collar and row.covers(time) and time - row.fitted < row.recovery
          }
      }
    }
  }

  rows = read_rows(text) catch csv.ParseError(e) {
    fail Refusal { line: e.line, reason: "{e.kind.message()}" }
  }

  schedules_of(rows)
}

spec fn wearers(rows: [Row], collar: Text, time: Moment) -> Int {
  rows.count(row => row.collar == collar and row.covers(time))
}

spec fn has_clash(rows: [Row]) -> Bool {
  any collar: Text {
    any time: Moment { wearers(rows, collar, time) > 1 }
  }
}

// An animal's periods with a collar are numbered by time.
spec fn number_of(row: Row, rows: [Row]) -> Int {
  rows.count(other => {
    other.collar == row.collar and other.animal == row.animal and other.fitted <= row.fitted
  })
}

spec fn is_period_of(period: Period, row: Row, rows: [Row]) -> Bool {
  period.wearing.animal == row.animal
    and period.wearing.number == number_of(row, rows)
    and period.fitted == row.fitted
    and period.removed == row.removed
    and period.recovery == row.recovery
}

fn schedules_of(rows: [Row]) -> Fittings fails Refusal {
  // The rows are refused if they put a collar on two animals at once, and for no other reason.
  claim fails == has_clash(rows)

  // The schedules hold every row, and nothing else.
  claim if succeeds {
    every row in rows {
      result.get(row.collar) is some(schedule)
        and any period in schedule.periods { is_period_of(period, row, rows) }
    }
  }

  claim if succeeds {
    every collar, schedule in result {
      every period in schedule.periods {
        any row in rows { row.collar == collar and is_period_of(period, row, rows) }
      }
    }
  }

  groups = rows.group_by(row => row.collar)
  var fittings = Fittings()
  for collar, own_rows in groups {
    invariant every done: Text {
      if fittings.has(done) {
        every time: Moment { wearers(rows, done, time) <= 1 }
      }
    }

    invariant every row in rows {
      _rest.has(row.collar)
        or (fittings.get(row.collar) is some(schedule)
          and any period in schedule.periods { is_period_of(period, row, rows) })
    }

    invariant every done, schedule in fittings {
      every period in schedule.periods {
        any row in rows { row.collar == done and is_period_of(period, row, rows) }
      }
    }

    in_order = own_rows.sorted_by(row => row.fitted)
    prove every row in in_order { row.collar == collar and rows.has(row) }
    prove every row in rows {
      if row.collar == collar { in_order.has(row) }
    }

    prove every time: Moment {
      wearers(in_order, collar, time) == wearers(rows, collar, time)
    }

    prove every row in in_order { number_of(row, in_order) == number_of(row, rows) }
    fittings[collar] = schedule_of(collar, in_order)
  }

  fittings
}

fn schedule_of(collar: Text, rows: [Row]) -> Schedule {
  proved require every row in rows { row.collar == collar }
  proved require every i in 0..rows.size {
    every j in 0..i { rows[j].fitted <= rows[i].fitted }
  }

  claim succeeds == every time: Moment { wearers(rows, collar, time) <= 1 }
  claim if succeeds {
    result.periods.size == rows.size
      and every i in 0..rows.size { is_period_of(result.periods[i], rows[i], rows) }
  }

  var schedule = Schedule.new(), times_worn = Map<Text, Int>()
  for done, row in rows {
    invariant schedule.periods.size == done
    invariant every i in 0..done { is_period_of(schedule.periods[i], rows[i], rows[..done]) }
    invariant every animal: Text {
      (times_worn.get(animal) else 0) == rows[..done].count(other => other.animal == animal)
    }

    invariant every time: Moment { wearers(rows[..done], collar, time) <= 1 }

    edit number = times_worn.get_or_insert(row.animal, 0)
    number += 1

    wearing = Wearing { animal: row.animal, number }
    period = Period { wearing, fitted: row.fitted, removed: row.removed, recovery: row.recovery }
    schedule.add(period) catch clash {
      other = rows[clash.earlier]
      fail Refusal {
        line: row.line,
        reason: "collar {row.collar} is fitted to {row.animal} at {time.Timestamp.of(clash.time)}, "
          + "while line {other.line} still has it on {other.animal}",
      }
    }
  }

  schedule
}
