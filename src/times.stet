// Reads the times in the table and in the collars' files. A time with no offset is in UTC.
import time

// A reading's time has to include the seconds. A date alone couldn't settle a handover on that day.
pub fn of_reading(cell: [u8]) -> Moment? { time.parse(cell) else time.parse(concat([cell, "Z"])) }

// Counts the readings' times in `text`, even those that aren't a cell of their own.
pub fn count_in(text: [u8]) -> Int {
  size = "2026-03-01 12:30:00".size
  first_colon = "2026-03-01 12".size

  var count = 0
  for at in 0..=text.size - size {
    if text[at + first_colon] == ':' and of_reading(text[at..at + size]) is not none { count += 1 }
  }

  count
}

// People write the table, so it may also leave out the seconds, or the whole time of day.
pub fn of_fitting(cell: [u8]) -> Moment? {
  minutes_end = "2026-03-01 12:30".size

  if time.Date.parse(cell) is some(date) { return date.start_of_day() }
  if cell.size < minutes_end or cell.get(minutes_end) is some(':' | '.') { return of_reading(cell) }
  of_reading(concat([cell[..minutes_end], ":00", cell[minutes_end..]]))
}
