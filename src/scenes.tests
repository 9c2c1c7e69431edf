// The tables and originals that the tests of the whole program start from. Each scene runs the real
// main on a simulated machine.
import server/scenarios { write_file }
import ./helpers { link, readings, refile_with_tracks, set_table }
import ./main

// A table in which C1 passes from Luna to Rex. It only has a column of hours if some are given.
pub data Handovers {
  to_luna: Text = "2026-03-02",
  to_rex: Text = "2026-03-10",
  off_rex: Text = "",
  goes_to_ulv: Bool = false,  // when it comes off Rex
  lunas_hours: Int? = none,
  rexs_hours: Int? = none,
  other_rows: List<Text> = [],
}

pub fn set_handovers(table: Handovers) {
  var rows: List<(Text, Int?)> = [
    ("C1,Luna,{table.to_luna},{table.to_rex}", table.lunas_hours),
    ("C1,Rex,{table.to_rex},{table.off_rex}", table.rexs_hours),
  ]
  if table.goes_to_ulv { rows.push(("C1,Ulv,{table.off_rex},", none)) }
  for row in table.other_rows { rows.push((row, none)) }

  has_hours = table.lunas_hours is not none or table.rexs_hours is not none
  var text = "collar,animal,fitted,removed{if has_hours { ",recovery_hours" } else { "" }}"
  for (row, hours) in rows {
    text.add("\n{row}")
    if has_hours { text.add(",") }
    if hours is some(count) { text.add_int(count) }
  }

  write_file("fittings.csv", text)
}

// C1 passes from Luna to Rex on the 10th, and has no files yet.
pub fn with_one_collar(scene: fn()) {
  scenarios.run(main.main, autostart: false, () => {
    set_handovers(Handovers {})
    write_file("collars/.keep", "")
    scene()
  })
}

// C1 passes from Luna to Rex on the 10th, when Luna gets C2. It falls off Rex on the 20th.
pub const study = Handovers {
  to_luna: "2026-03-05",
  off_rex: "2026-03-20",
  other_rows: ["C2,Luna,2026-03-10,"],
}

pub fn with_study(scene: fn()) {
  scenarios.run(main.main, autostart: false, () => {
    set_handovers(study)
    write_file("collars/C1/a.csv", readings([1, 2]))
    write_file("collars/C1/b.csv", readings([5, 6]))
    write_file("collars/C1/c.csv", readings([9, 10, 11, 20]))
    write_file("collars/C2/2026/a.csv", readings([12]))
    scenarios.wait(1m)  // A file that has only just been written isn't put in the index.
    scene()
  })
}

pub fn study_tree() -> Map<Text, Text> {
  Map.of_pairs([
    ("animals/Luna/C1/period-1/b.csv", link("C1/b.csv")),
    ("animals/Luna/C1/period-1/c.csv", readings([9])),
    ("animals/Luna/C2/period-1/2026/a.csv", link("C2/2026/a.csv")),
    ("animals/Rex/C1/period-1/c.csv", readings([10, 11])),
    ("unworn/C1/a.csv", link("C1/a.csv")),
    ("unworn/C1/c.csv", readings([20])),
  ])
}

// The study, once its trees have been built.
pub fn with_built_study(scene: fn()) {
  with_study(() => {
    expect helpers.refile().exit_code == 0
    scene()
  })
}

pub fn write_overlapping_downloads() {
  set_table(["C1,Luna,2026-03-02,2026-03-10", "C1,Rex,2026-03-10,", "C2,Ulv,2026-03-02,"])
  write_file(
    "collars/C1/full.csv",
    "Timestamp;Lat;DOP\r\n2026-03-01 08:00:00;59.9;1\r\n2026-03-05 09:00:00+01:00;61.2;2\r\n"
      + "2026-03-04 08:00:00;61.1;3\r\n2026-03-10 00:00:00;61.4;2\r\n",
  )
  write_file(
    "collars/C1/sat1.csv",
    "timestamp,lat,lon\n2026-03-05T08:00:00Z,61.2,11.2\n2026-03-06T08:00:00Z,61.3,11.3\n",
  )
  write_file(
    "collars/C1/sat2.csv",
    "lon,timestamp,lat\n11.2,2026-03-05T08:00:00Z,\n\n\"11.3\",2026-03-06T08:00:00Z, 61.3\n",
  )
  write_file("collars/C2/a.csv", "timestamp,lat\n2026-03-05 08:00:00,60.1\n")
}

// The overlapping downloads, once their tracks have been built and the index has them all.
pub fn with_built_tracks(scene: fn()) {
  with_one_collar(() => {
    write_overlapping_downloads()
    scenarios.wait(1m)
    expect refile_with_tracks().exit_code == 0
    scene()
  })
}

// C1 passes from Luna to Rex on the 10th, and to Ulv on the 20th.
pub const three_animals = Handovers { off_rex: "2026-03-20", goes_to_ulv: true }

// One file is for all three, and each has another of its own. So Luna has readings on the 4th, the
// 5th and the 9th, in two of the four originals.
pub fn with_three_animals(scene: fn()) {
  with_one_collar(() => {
    set_handovers(three_animals)
    write_file("collars/C1/full.csv", readings([5, 9, 15, 25]))
    for day in [4, 14, 24] { write_file("collars/C1/{day}.csv", readings([day])) }
    scenarios.wait(1m)
    scene()
  })
}
