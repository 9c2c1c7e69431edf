// Brings the output folder into line with the originals and the table.
import ./archive { Archive }
import ./fittings { Fittings }
import ./layout { Original }
import ./output { Draft, Output }
import ./periods { Schedule }
import ./piece { Piece }
import ./survey

pub data Report {
  added: List<Draft> = [],
  undated: List<Text> = [],  // the paths of the files in undated/
  strays: List<Text> = [],
  collars_without_files: List<Text> = [],
}

type Job { archive: Archive, output: Output, time_name: Text, report: Report = Report {} }

pub fn run(table: Fittings, take archive: Archive, take output: Output, time_name: Str) -> Report {
  listing = archive.list()
  var job = Job { archive, output, time_name }
  never_fitted = Schedule.new()
  for original in listing.originals {
    job.file(original, table.get(original.collar) else never_fitted)
  }

  job.output.commit()

  collars = Set.of(listing.originals.map(original => original.collar))
  Report {
    ..job.report,
    added: job.output.drafts,
    strays: listing.strays,
    collars_without_files: table.keys().filter(collar => not collars.has(collar)),
  }
}

// Links the original if all of its readings go to one place, and otherwise divides it.
fn Job.file(edit self, original: Original, schedule: Schedule) {
  source = @archive.open_file(original)
  source.fail_if_changed(() => {
    division = survey.of_file(source, source.size(), @time_name, schedule).division
    places = division.places()
    for place in places {
      path = layout.path_of(original, place)
      if place is :undated { @report.undated.push(path) }

      if places.size == 1 {
        @output.draft_link(path, @archive.link_target(original))
      } else {
        @output.draft_piece(path, Piece.new(source, division, place))
      }
    }
  })
}
