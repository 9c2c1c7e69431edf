// Works out where each line of an original belongs.
import io
import ./body { Body, has_changed_header, meaning_at, starts_line }
import ./division { Division }
import ./line_reader { line_at, line_end }
import ./lines { Header, Line }
import ./periods { Place, Schedule, Span }
import ./scan { Scan }

// `span` is none if no reading has a time. `digest` is a scan's of the whole file, if it has a
// header, and later shows whether the file still starts with what was filed.
pub data Survey { division: Division, span: Span? = none, digest: u64 = 0 }

// Whether the line from `start` to `end` goes, whole, to where its time belongs.
spec fn Survey.has_line(self, line: Line, start: Int, end: Int, schedule: Schedule) -> Bool {
  match line {
    :reading(some(time)) => @span is some(span)
      and span.has(time)
      and every offset in start..end { @division.sends(offset, schedule.place_at(time)) }
    :reading(none) => every offset in start..end { @division.sends(offset, :undated) }
    :filler => true
  }
}

pub fn of_file(file: io.File, time_name: Str, schedule: Schedule) -> Survey {
  claim never uses files except [files.read]

  // Whatever a file holds, only its start is tried as its first header.
  claim before Header.parse(line, _) { line.size <= lines.max_header_size + 1 or Body.new called }

  // The division reaches the end of the file.
  claim every contents: List<u8> {
    if succeeds and io.holds(file.name, contents) { result.division.size == contents.size }
  }

  // Every line below the header is placed, and a file with no header is undated throughout.
  claim every contents: List<u8> {
    if succeeds and io.holds(file.name, contents) {
      if Header.parse(line_at(contents, 0), time_name) is some(header) {
        every start in 1..contents.size {
          if contents[start - 1] == '\n' {
            result.has_line(
              meaning_at(contents, start, header),
              start,
              line_end(contents, start),
              schedule,
            )
          }
        }
      } else {
        every offset in 0..contents.size { result.division.sends(offset, :undated) }
      }
    }
  }

  // No animal gets a changed header, or any reading below it, until the first header returns.
  claim every contents: List<u8> {
    if succeeds
        and io.holds(file.name, contents)
        and Header.parse(line_at(contents, 0), time_name) is some(header) {
      every start in 1..contents.size {
        if starts_line(contents, start)
            and not lines.is_blank(line_at(contents, start))
            and has_changed_header(contents, start + 1, header) {
          every offset in start..line_end(contents, start) {
            result.division.sends(offset, :undated)
          }
        }
      }
    }
  }

  size = file.size()
  var scan = Scan.open(file, time_name, end: size) else return wholly_undated(size)
  var survey = Survey { division: Division.new(scan.position()) }
  loop {
    invariant scan.is_of(file.name, size) and survey.division.size == scan.position()
    invariant every contents: List<u8> {
      if io.holds(file.name, contents) {
        scan.is_in_step_with(contents)
          and identical(Header.parse(line_at(contents, 0), time_name), some(scan.header()))
      }
    }

    invariant every contents: List<u8> {
      if io.holds(file.name, contents) {
        every start in 1..contents.size {
          if start < scan.position() and contents[start - 1] == '\n' {
            survey.has_line(
              meaning_at(contents, start, scan.header()),
              start,
              line_end(contents, start),
              schedule,
            )
          }
        }
      }
    }

    line = scan.next() else return Survey { ..survey, digest: scan.digest() }
    survey.add(line, scan.position(), schedule)
  }
}

fn wholly_undated(size: Size) -> Survey {
  var division = Division.new(0)
  if size > 0 { division.add(:undated, size) }
  Survey { division }
}

// Takes in the file's next line, which ends at offset `end`.
fn Survey.add(edit self, line: Line, end: Size, schedule: Schedule) {
  claim @division.size == end
  claim @has_line(line, old @division.size, end, schedule)

  // Earlier lines stay where they were.
  claim every offset: Int {
    every place: Place {
      if (old @division).sends(offset, place) { @division.sends(offset, place) }
    }
  }

  claim every time: Moment {
    if old @span is some(before) and before.has(time) { @span is some(span) and span.has(time) }
  }

  match line {
    :reading(some(time)) => {
      @division.add(schedule.place_at(time), end)
      @span = periods.widened(@span, time)
    }
    :reading(none) => @division.add(:undated, end)
    :filler => @division.add_filler(end)
  }
}
