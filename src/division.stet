// How one file's bytes are shared out between places. This holds offsets and not the bytes
// themselves, so a file needn't fit in memory.
import ./periods { Place }

// The bytes from `start` up to, but not including, `end`, which all go to one place.
pub data Run { place: Place, start: Size, end: Size }

spec fn Run.holds(self, offset: Int) -> Bool { @start <= offset < @end }

spec fn are_in_order(runs: [Run]) -> Bool {
  every i in 0..runs.size {
    every j in 0..i { runs[j].end <= runs[i].start }
  }
}

// Covers the first `size` bytes of a file. Every piece of the file gets a copy of the header.
pub type Division { pub readonly header_size: Size, pub readonly size: Size, runs: List<Run> }
  claim @header_size <= @size
  claim every run in @runs { @header_size <= run.start < run.end <= @size }
  claim if @runs.last() is some(run) { run.end == @size } else { @header_size == @size }
  claim are_in_order(@runs)
  claim every offset in @header_size..@size {
    any run in @runs { run.holds(offset) }
  }

pub spec fn Division.sends(self, offset: Int, place: Place) -> Bool {
  any run in @runs { run.place == place and run.holds(offset) }
}

pub fn Division.new(header_size: Size) -> Division {
  Division { header_size, size: header_size, runs: [] }
}

// Sends the next bytes of the file, up to offset `end`, to `place`.
pub fn Division.add(edit self, place: Place, end: Size) {
  require end > @size
  claim @size == end and @header_size == old @header_size
  claim every offset in old @size..end { @sends(offset, place) }
  claim every offset in 0..old @size {
    every other: Place { @sends(offset, other) == (old self).sends(offset, other) }
  }

  count = @runs.size
  if count > 0 and @runs[count - 1].place == place {
    @runs[count - 1].end = end
  } else {
    @runs.push(Run { place, start: @size, end })
  }

  @size = end
}

// Keeps bytes that aren't a reading, such as a blank line, with whatever came before them.
pub fn Division.add_filler(edit self, end: Size) {
  require end > @size
  claim @size == end
  claim every offset in 0..old @size {
    every place: Place { @sends(offset, place) == (old self).sends(offset, place) }
  }

  if @runs.last() is some(run) { @add(run.place, end) } else { self = Division.new(end) }
}

pub fn Division.has_place(self, is_sought: fn(Place) -> Bool) -> Bool {
  @runs.any(run => is_sought(run.place))
}

// Returns each place that gets any of the file, once.
pub fn Division.places(self) -> List<Place> {
  claim every offset: Int {
    every place: Place {
      if @sends(offset, place) { result.has(place) }
    }
  }

  claim every place in result { result.count(other => other == place) == 1 }

  var places = List<Place>()
  for done, run in @runs {
    invariant every earlier in @runs[..done] { places.has(earlier.place) }

    places.push_unique(run.place)
  }

  places
}

// Returns what follows the header in the piece for `place`.
pub fn Division.runs_for(self, place: Place) -> List<Run> {
  claim every offset: Int {
    @sends(offset, place) == any run in result { run.holds(offset) }
  }

  // So no byte is written twice, and readings keep their order.
  claim are_in_order(result)

  @runs.filter(run => run.place == place)
}

// Every byte after the header goes to one place, and to no other.
pub proof fn lands_exactly_once(division: Division, offset: Int, first: Place, second: Place) {
  require division.header_size <= offset < division.size
  claim any place: Place { division.sends(offset, place) }
  claim if division.sends(offset, first) and division.sends(offset, second) { first == second }
}
