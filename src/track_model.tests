// A slow model of a track, for the histories in refile.tests. It follows the rules for tracks in
// README.md and NOTES.md, and shares no code with the program.
import ./samples { Reading, Sample }

// A line that has a time. `values` are by the column's name in lower case, and are none if the line
// is damaged.
pub data Fix {
  collar: Text,
  instant: Int,
  time: Text,
  names: List<Text>,
  values: Map<Text, Text>?,
  is_in_recovery: Bool = false,
}

pub fn fix_at(collar: Str, sample: Sample, at: Int) -> Fix? {
  reading = try sample.dated_reading(at)
  if sample.format is :no_times { return none }

  cells = sample.format.other_cells()
  values = Map.of(cells, ((name, value)) => (name.lower_ascii(), value))
  Fix {
    collar,
    instant: reading.instant(),
    time: Reading { tick: reading.tick, nudge: reading.nudge }.time().replace(" ", "T"),
    names: cells.map(cell => cell.0),
    values: if sample.is_too_long(reading) { none } else { values },
  }
}

fn Fix.value(self, name: Str) -> Text { (@values else return "").get(name.lower_ascii()) else "" }

fn quoted(value: Str) -> Text {
  if value.has(',') { "\"{value}\"" } else { value }
}

fn names_in(fixes: [Fix]) -> List<Text> {
  var names = List<Text>()
  for name in fixes.flat_map(fix => fix.names) {
    if not names.any(known => known.equals_no_case_ascii(name)) { names.push(name) }
  }

  names
}

// Returns the rows for one collar's instant, from the flag on.
fn rows_for(fixes: [Fix], names: [Text]) -> List<List<Text>> {
  sound = fixes.filter(fix => fix.values is not none)
  choices =
    names.map(name => Set.of(sound.map(fix => fix.value(name)).filter(value => value != "")))

  var rows = List<List<Text>>()
  for fix in sound {
    rows.push_unique(
      if choices.all(values => values.size <= 1) {
        [if fix.is_in_recovery { "capture" } else { "" }]
          + choices.map(values => values.keys().join(""))
      } else {
        ["conflict"] + names.map(name => fix.value(name))
      }
    )
  }

  if sound.size < fixes.size { rows.push(["damaged"] + names.map(_ => "")) }
  rows
}

// `fixes` are in the order of their originals' paths, and then of their lines.
pub fn track_text(animal: Str, fixes: [Fix]) -> Text {
  names = names_in(fixes)
  var text = "animal,collar,time_utc,flag,{names.join(",")}\n"
  for (instant, collar) in Set.of(fixes.map(fix => (fix.instant, fix.collar))).keys().sorted() {
    group = fixes.filter(fix => fix.instant == instant and fix.collar == collar)
    for row in rows_for(group, names) {
      text.add("{animal},{collar},{group[0].time},{row.map(cell => quoted(cell)).join(",")}\n")
    }
  }

  text
}

// Whether `fixes` hold all the values in a track that was made from `made_from`.
pub fn are_held(made_from: [Fix], fixes: [Fix]) -> Bool {
  made_from.all(old_fix => {
    same = fixes.filter(fix => fix.instant == old_fix.instant and fix.collar == old_fix.collar)
    not same.is_empty() and old_fix.names.all(name => {
      old_fix.value(name) == "" or same.any(fix => fix.value(name) == old_fix.value(name))
    })
  })
}
