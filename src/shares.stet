// Sums up what an original gives each animal, so that a run can tell whose readings have changed.
import io
import xxh { Xxh64 }
import ./access { Access }
import ./periods { Schedule }
import ./scan { Scan }

// The animal's readings are all between the offsets `start` and `end`. `digest` covers everything
// that its track takes from the original, and not the other readings or the numbers of periods.
pub data Share { animal: Text, start: Size, end: Size, digest: u64 }

data Sum { start: Size, end: Size, hash: Xxh64 }

pub fn of_file(file: io.File, time_name: Str, schedule: Schedule) -> List<Share> {
  var scan = Scan.open(file, time_name) else return []
  preface = concat(["{Access.of(file)}\n", scan.header().text, "\n"])

  var sums = Map<Text, Sum>()
  scan.each_dated(dated => {
    wearer = schedule.wearer_at(dated.time) else return
    edit sum = sums.get_or_insert_by(wearer.animal, () => {
      var hash = Xxh64.new()
      hash.add(preface)
      hash.add([u8(dated.may_trail)])
      Sum { start: dated.start, end: dated.start, hash }
    })

    sum.end = dated.start + dated.line.size
    if wearer.is_recovering { sum.hash.add("\n") }  // No reading's line begins with this.
    sum.hash.add(dated.line)
  })

  sums.map((animal, sum) => Share {
    animal,
    start: sum.start,
    end: sum.end,
    digest: sum.hash.digest(),
  })
}
