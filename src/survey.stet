// Works out where each line of an original belongs.
import io
import ./division { Division }
import ./lines { Header, Line }
import ./periods { Schedule, Span }

// `span` is none if no reading has a time.
pub data Survey { division: Division, span: Span? = none }

pub fn of_file(file: io.File, size: Size, time_name: Str, schedule: Schedule) -> Survey {
  var reader = file.reader(max_bytes: size)
  first_line = reader.read_until('\n') else return Survey { division: Division.new(0) }
  header = Header.parse(first_line, time_name) else return wholly_undated(size)

  var survey = Survey { division: Division.new(reader.position()) }
  while reader.read_until('\n') is some(line) {
    survey.add(header.read(line), reader.position(), schedule)
  }

  survey
}

fn wholly_undated(size: Size) -> Survey {
  var division = Division.new(0)
  division.add(:undated, size)
  Survey { division }
}

// Takes in the file's next line, which ends at offset `end`.
fn Survey.add(edit self, line: Line, end: Size, schedule: Schedule) {
  claim if line is :reading(time) {
    every offset in old @division.size..end {
      @division.sends(offset, if time is some(known) { schedule.place_at(known) } else { :undated })
    }
  }

  claim if line is :reading(some(time)) { @span is some(span) and span.has(time) }
  claim every time: Moment {
    if old @span is some(before) and before.has(time) { @span is some(span) and span.has(time) }
  }

  match line {
    :reading(some(time)) => {
      @division.add(schedule.place_at(time), end)
      @span = periods.widened(@span, time)
    }
    :reading(none) => @division.add(:undated, end)
    :filler => @division.add_filler(end)
  }
}
