// Sums up what an original gives each animal, so that a run can tell whose readings have changed.
import io
import xxh { Xxh64 }
import ./access { Access }
import ./lines { Header }
import ./periods { Schedule, Wearer }
import ./scan { Dated, Scan }

// The animal's readings are all between the offsets `start` and `end`. `digest` covers everything
// that its track takes from the original, and not the other readings or the numbers of periods.
pub data Share { animal: Text, start: Size, end: Size, digest: u64 }

// Takes the file to have just its first `size` bytes, and also returns their digest, which is
// the same as a survey's of those bytes.
pub fn of_file(
  file: io.File,
  size: Size,
  time_name: Str,
  schedule: Schedule,
) -> (List<Share>, u64) {
  var scan = Scan.open(file, time_name, end: size) else fail file.error(:changed)
  var sums = Sums.new(Access.of(file), scan.header())
  scan.each_dated(dated => sums.add(dated, schedule.wearer_at(dated.time) else return))
  (sums.shares(), scan.digest())
}

// The shares of one original, as far as it's been read.
pub type Sums { preface: List<u8>, by_animal: Map<Text, Sum> = Map() }

data Sum { start: Size, end: Size, hash: Xxh64 }

pub fn Sums.new(access: Access, header: Header) -> Sums {
  Sums { preface: concat(["{access}\n", header.text, "\n"]) }
}

pub fn Sums.add(edit self, dated: Dated, wearer: Wearer) {
  edit sum = @by_animal.get_or_insert_by(wearer.animal, () => {
    var hash = Xxh64.new()
    hash.add(@preface)
    hash.add([u8(dated.may_trail)])
    Sum { start: dated.start, end: dated.start, hash }
  })

  sum.end = dated.start + dated.line.size
  if wearer.is_recovering { sum.hash.add("\n") }  // No reading's line begins with this.
  sum.hash.add(dated.line)
}

pub fn Sums.shares(self) -> List<Share> {
  @by_animal.map((animal, sum) => Share {
    animal,
    start: sum.start,
    end: sum.end,
    digest: sum.hash.digest(),
  })
}
