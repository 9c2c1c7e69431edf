// Tells whether a file could be made again from another.
import io
import system
import ./line_reader { buffer_line, line_at, line_end }

// A last line with no newline may have been filed while the rest of it was still arriving.
spec fn is_held_by(line: [u8], candidate: [u8]) -> Bool {
  line.is_prefix_of(candidate) or line == candidate + "\n"
}

// Whether dropping some of the lines of `whole`, from offset `from` on, leaves those of `part` from
// offset `at` on.
spec fn can_be_picked(part: [u8], at: Int, whole: [u8], from: Int) -> Bool {
  decreases whole.size - from

  if at >= part.size { return true }
  if from < 0 or from >= whole.size { return false }

  next = line_end(whole, from)
  can_be_picked(part, at, whole, next)
    or (is_held_by(line_at(part, at), line_at(whole, from))
      and can_be_picked(part, line_end(part, at), whole, next))
}

// Returns true if `source` has all the lines of `file`, in the same order.
pub fn is_excerpt(file: io.File, source: io.File) -> Bool {
  claim never uses files except [files.read]
  claim every part: List<u8> {
    every whole: List<u8> {
      if succeeds and io.holds(file.name, part) and io.holds(source.name, whole) {
        result == can_be_picked(part, 0, whole, 0)
      }
    }
  }

  var lines = file.reader(), candidates = source.reader()
  loop {
    invariant lines.name == file.name and lines.end == system.no_limit
    invariant candidates.name == source.name and candidates.end == system.no_limit
    invariant every part: List<u8> {
      every whole: List<u8> {
        if io.holds(file.name, part) and io.holds(source.name, whole) {
          lines.position() <= part.size
            and candidates.position() <= whole.size
            and can_be_picked(part, 0, whole, 0)
              == can_be_picked(part, lines.position(), whole, candidates.position())
        }
      }
    }

    line_size = buffer_line(edit lines)
    if line_size == 0 { return true }

    candidate_size = buffer_line(edit candidates)
    if candidate_size == 0 { return false }

    if holds_line(candidates.buffered()[..candidate_size], lines.buffered()[..line_size]) {
      lines.skip(line_size)
    }

    candidates.skip(candidate_size)
  }
}

fn holds_line(candidate: [u8], line: [u8]) -> Bool {
  claim result == is_held_by(line, candidate)

  candidate.starts_with(line) or (line.strip_suffix("\n") is some(text) and text == candidate)
}

// So it's never wrong to take the first line that matches.
proof fn rest_can_be_picked(part: [u8], at: Int, whole: [u8], from: Int) {
  about can_be_picked(part, at, whole, from)

  decreases whole.size - from

  claim if 0 <= at < part.size and can_be_picked(part, at, whole, from) {
    can_be_picked(part, line_end(part, at), whole, from)
  }

  if 0 <= from < whole.size { rest_can_be_picked(part, at, whole, line_end(whole, from)) }
}

// Deleting an excerpt loses nothing: the text of each of its lines is still in the source.
pub proof fn no_line_is_lost(part: [u8], at: Int, whole: [u8], from: Int, start: Int) {
  require 0 <= at <= start < part.size, start == at or part[start - 1] == '\n'
  require can_be_picked(part, at, whole, from)
  decreases whole.size - from
  claim any offset in 0..whole.size {
    appears_at(whole, line_at(part, start).strip_suffix("\n") else line_at(part, start), offset)
  }

  next = line_end(whole, from)
  if can_be_picked(part, at, whole, next) {
    no_line_is_lost(part, at, whole, next, start)
  } else if start > at {
    no_line_is_lost(part, line_end(part, at), whole, next, start)
  }
}
