// Divides a file into lines. `Reader.read_until` does that too, but says nothing that a proof could
// use about where in the file a line is.
import io
import system

// Returns the offset just past the next newline, or the end of the file if there's none.
pub spec fn line_end(contents: [u8], start: Int) -> Int {
  if start < 0 or start > contents.size { return contents.size }
  if contents[start..].find('\n') is some(at) { start + at + 1 } else { contents.size }
}

// The line that begins at `start`, with its newline.
pub spec fn line_at(contents: [u8], start: Int) -> [u8] {
  if 0 <= start <= contents.size { contents[start..line_end(contents, start)] } else { [] }
}

// Buffers the next line and returns its size, which counts the newline. It's 0 at the file's end.
// A line that's longer than `limit` is cut short there.
pub fn buffer_line(edit reader: io.Reader, limit: Size = system.no_limit) -> Size {
  claim reader.name == old reader.name and reader.end == old reader.end
  claim reader.position() == (old reader).position()
  claim if succeeds { result <= reader.buffered().size and result <= limit }
  claim every contents: List<u8> {
    if succeeds
        and io.holds(reader.name, contents)
        and contents.size <= reader.end
        and reader.position() <= contents.size {
      reader.position() + result
          == min(line_end(contents, reader.position()), reader.position() + limit)
        and reader.buffered()[..result] == line_at(contents, reader.position())[..result]
    }
  }

  var searched = 0
  while searched < limit and reader.fill(searched + 1) > searched {
    invariant reader.name == old reader.name and reader.end == old reader.end
    invariant reader.position() == (old reader).position()
    invariant 0 <= searched <= reader.buffered().size
      and not reader.buffered()[..searched].has('\n')

    if reader.buffered()[searched..].find('\n') is some(at) { return min(searched + at + 1, limit) }
    searched = reader.buffered().size
  }

  min(searched, limit)
}
