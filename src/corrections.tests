// Runs the program again after a change, to see that it rebuilds and reads only what it has to.
import server/scenarios { CommandResult, read_file, run_command, write_file }
import ./helpers { files_in, lines_of, link, readings, refile_with_tracks, set_table, track_lines }
import ./scenes {
  Handovers, set_handovers, study, study_tree, three_animals, with_built_study, with_one_collar,
  with_study, with_three_animals, write_overlapping_downloads,
}

test "a correction that moves no reading changes nothing" with scenarios {
  with_built_study(() => {
    (handover, count) = each(("2026-03-10", 0), ("2026-03-09 12:00", 1))
    set_handovers(Handovers { ..study, to_rex: handover })
    expect helpers.refile()
      == CommandResult { stdout: "read {count} of 4 originals: 0 made, 0 removed, 6 unchanged\n" }
    expect files_in("out") == study_tree()
  })
}

test "a correction rebuilds only what it affects, and can be undone" with scenarios {
  with_built_study(() => {
    set_handovers(Handovers { ..study, to_rex: "2026-03-06" })
    expect helpers.refile().stdout.lines() == [
      "removed animals/Luna/C1/period-1/c.csv",
      "wrote animals/Luna/C1/period-1/b.csv",
      "wrote animals/Rex/C1/period-1/b.csv",
      "wrote animals/Rex/C1/period-1/c.csv",
      "read 2 of 4 originals: 3 made, 1 removed, 3 unchanged",
    ]
    expect read_file("out/animals/Rex/C1/period-1/c.csv") == readings([9, 10, 11])
    expect read_file("collars/C1/b.csv") == readings([5, 6])

    set_handovers(study)
    expect helpers.refile().exit_code == 0
    expect files_in("out") == study_tree()
  })
}

test "a correction reaches a file's earliest reading, wherever in the file that is" with scenarios {
  with_study(() => {
    write_file("collars/C1/b.csv", readings([6, 4, 7]))
    scenarios.wait(1m)
    expect helpers.refile().exit_code == 0

    set_table(["C1,Luna,2026-03-04,"])
    expect helpers.refile().exit_code == 0
    expect files_in("out").get("animals/Luna/C1/period-1/b.csv") == link("C1/b.csv")
  })
}

test "a refused correction leaves the trees as they were" with scenarios {
  with_built_study(() => {
    set_table(["C1,Luna,2026-03-05,2026-03-11", "C1,Rex,2026-03-10,"])
    expect helpers.refile().exit_code == 2
    expect files_in("out") == study_tree()
  })
}

test "a lost or damaged index only costs a reading of every original" with scenarios {
  with_built_study(() => {
    if each(true, false) {
      helpers.remove("out/.refile/index")
    } else {
      write_file("out/.refile/index", "damaged")
    }

    expect helpers.refile().stdout == "read 4 of 4 originals: 0 made, 0 removed, 6 unchanged\n"
    expect helpers.refile().stdout == "read 0 of 4 originals: 0 made, 0 removed, 6 unchanged\n"
  })
}

test "another time column refiles everything" with scenarios {
  with_built_study(() => {
    expect run_command("{helpers.command} --time-column lat").exit_code == 1
    expect files_in("out").keys().sorted()
      == ["undated/C1/a.csv", "undated/C1/b.csv", "undated/C1/c.csv", "undated/C2/2026/a.csv"]
  })
}

test "a correction rewrites or removes outdated tracks, even without the option" with scenarios {
  with_one_collar(() => {
    write_overlapping_downloads()
    expect refile_with_tracks().exit_code == 0
    if each(false, true) { helpers.remove("out/.refile/index") }

    set_table(["C1,Luna,2026-03-02,2026-03-11", "C1,Rex,2026-03-11,", "C2,Ulv,2026-03-02,"])
    expect lines_of(helpers.refile()) == [
      "removed animals/Rex/C1/period-1/full.csv",
      "wrote animals/Luna/C1/period-1/full.csv",
      "wrote tracks/Luna.csv (readings 7, rows 4, flagged 0)",
      "removed tracks/Rex.csv",
      "read 4 of 4 originals: 2 made, 2 removed, 5 unchanged",
    ]
    expect files_in("out/tracks").keys() == ["Luna.csv", "Ulv.csv"]
  })
}

test "a correction reads only what it affects, and the originals of animals whose readings change"
    with scenarios {
  with_three_animals(() => {
    expect refile_with_tracks().exit_code == 0
    expect lines_of(helpers.refile()) == ["read 0 of 4 originals: 0 made, 0 removed, 9 unchanged"]

    set_handovers(Handovers { ..three_animals, to_rex: "2026-03-11", off_rex: "2026-03-21" })
    expect lines_of(helpers.refile()) == ["read 1 of 4 originals: 0 made, 0 removed, 9 unchanged"]

    set_handovers(Handovers { ..three_animals, to_rex: "2026-03-08", off_rex: "2026-03-21" })
    expect lines_of(helpers.refile())[2..] == [
      "wrote tracks/Luna.csv (readings 2, rows 2, flagged 0)",
      "wrote tracks/Rex.csv (readings 3, rows 3, flagged 0)",
      "read 3 of 4 originals: 4 made, 0 removed, 5 unchanged",
    ]
  })
}

test "a period's new number doesn't change its animal's readings" with scenarios {
  with_one_collar(() => {
    rows = ["C1,Luna,2026-03-02,", "C2,Luna,2026-03-02,"]
    set_table(rows)
    for collar in ["C1", "C2"] { write_file("collars/{collar}/a.csv", readings([5])) }
    scenarios.wait(1m)
    expect refile_with_tracks().exit_code == 0

    set_table(rows + ["C1,Luna,2026-02-01,2026-02-02"])
    expect lines_of(helpers.refile()).last()
      == "read 1 of 2 originals: 1 made, 1 removed, 2 unchanged"
  })
}

test "a change to an original's header or first line reaches the animals further down"
    with scenarios {
  with_one_collar(() => {
    first = "timestamp,lat\n2026-03-01 08:00:00,59.9\n"
    rest = "2026-03-01 09:00:00,59.9\n2026-03-05 08:00:00,61.2,\n"
    write_file("collars/C1/a.csv", first + rest)
    expect refile_with_tracks().exit_code == 0

    (changed, column, row) = each(
      (first.replace("lat", "Lat"), "Lat", "damaged,"),
      (first.replace("59.9", "59.9,"), "lat", ",61.2"),
    )
    write_file("collars/C1/a.csv", changed + rest)
    _ = helpers.refile()
    expect track_lines("Luna")
      == ["animal,collar,time_utc,flag,{column}", "Luna,C1,2026-03-05T08:00:00Z,{row}"]
  })
}
