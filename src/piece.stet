// The part of an original that goes to one place: its header, and then that place's readings.
import io
import ./division { Division, Run }
import ./periods { Place }

pub type Piece {
  pub readonly source: read io.File,
  pub readonly header_size: Size,
  pub readonly runs: List<Run>,
}

pub fn Piece.new(source: io.File, division: Division, place: Place) -> Piece {
  Piece { source, header_size: division.header_size, runs: division.runs_for(place) }
}

pub fn Piece.each_chunk(self, handle: fn([u8]) fails io.Error) {
  @source.read_with(max_bytes: @header_size, handle)
  for run in @runs {
    @source.read_with(at: run.start, max_bytes: run.end - run.start, handle)
  }
}

pub fn Piece.has_contents_of(self, file: io.File) -> Bool {
  if file.size() != @header_size + @runs.sum(run => run.end - run.start) { return false }

  var offset = 0, is_same = true
  @each_chunk(chunk => {
    is_same = is_same and file.read_exact(offset, chunk.size) is some(found) and found == chunk
    offset += chunk.size
  })

  is_same
}
