// Runs the program with hours of recovery, which flag a track's rows as `capture`.
import server/scenarios { CommandResult, run_command, write_file }
import ./helpers {
  files_in, flags_of, lines_of, refile_with_tracks, set_table_with_hours, track_lines,
}
import ./scenes {
  Handovers, set_handovers, three_animals, with_one_collar, with_study, with_three_animals,
}

test "mistaken hours of recovery refuse the table, with or without tracks" with scenarios {
  with_study(() => {
    not_hours = "and not a whole number of one to four digits"
    (rest, reason) = each(
      ("\nC1,Luna,2026-03-02,,1.5\n", "line 2: recovery_hours is '1.5', {not_hours}"),
      (
        "\nC1,Luna,2026-03-02,2026-03-10,24\nC1,Rex,2026-03-10,,10000\n",
        "line 3: recovery_hours is '10000', {not_hours}",
      ),
      (
        ",RECOVERY_HOURS\nC1,Luna,2026-03-02,,24,24\n",
        "line 1: there's more than one column called recovery_hours",
      ),
    )
    write_file("fittings.csv", "collar,animal,fitted,removed,recovery_hours{rest}")
    expect run_command(helpers.command + each("", " --tracks"))
      == CommandResult { exit_code: 2, stderr: "refile: the table is refused: {reason}\n" }
    expect files_in("out").is_empty()
  })
}

test "readings in a recovery are filed under their animal as usual" with scenarios {
  with_one_collar(() => {
    helpers.set_table_with_hours(["C1,Luna,2026-03-02,,24"])
    write_file(
      "collars/C1/a.csv",
      "timestamp,lat\n2026-03-02 01:00:00,61.0\n2026-03-04 01:00:00,61.1\n",
    )
    expect helpers.refile() == CommandResult {
      stdout: """
        linked animals/Luna/C1/period-1/a.csv
        read 1 of 1 originals: 1 made, 0 removed, 0 unchanged

        """,
    }
  })
}

test "a recovery includes its first instant, and not the one at which it ends" with scenarios {
  with_one_collar(() => {
    set_table_with_hours(["C1,Luna,2026-03-02 10:30,,24"])
    write_file(
      "collars/C1/a.csv",
      "timestamp,lat\n2026-03-02 10:29:59,59.9\n2026-03-02 10:30:00,61.0\n"
        + "2026-03-03T10:29:59.999999Z,61.1\n2026-03-03T11:30:00+01:00,61.2\n",
    )
    expect lines_of(refile_with_tracks()) == [
      "wrote unworn/C1/a.csv",
      "wrote animals/Luna/C1/period-1/a.csv",
      "wrote tracks/Luna.csv (readings 3, rows 3, flagged 2)",
      "read 1 of 1 originals: 3 made, 0 removed, 0 unchanged",
    ]
    expect track_lines("Luna") == [
      "animal,collar,time_utc,flag,lat",
      "Luna,C1,2026-03-02T10:30:00Z,capture,61.0",
      "Luna,C1,2026-03-03T10:29:59.999999Z,capture,61.1",
      "Luna,C1,2026-03-03T10:30:00Z,,61.2",
    ]
  })
}

test "each period has its own recovery, which ends at its removal" with scenarios {
  with_one_collar(() => {
    write_file(
      "fittings.csv",
      "Recovery_Hours,collar,animal,fitted,removed\n9999,C1,Luna,2026-03-02,2026-03-04\n"
        + ",C1,Rex,2026-03-04,2026-03-06\n0,C1,Ulv,2026-03-06,2026-03-08\n"
        + " 02 ,C1,Luna,2026-03-08,\n",
    )
    write_file(
      "collars/C1/a.csv",
      "timestamp,lat\n2026-03-03 23:00:00,61.0\n2026-03-04 00:00:00,61.1\n"
        + "2026-03-06 00:00:00,61.2\n2026-03-08 01:00:00,61.3\n2026-03-08 02:00:00,61.4\n",
    )
    expect lines_of(refile_with_tracks()) == [
      "wrote animals/Luna/C1/period-1/a.csv",
      "wrote animals/Rex/C1/period-1/a.csv",
      "wrote animals/Ulv/C1/period-1/a.csv",
      "wrote animals/Luna/C1/period-2/a.csv",
      "wrote tracks/Luna.csv (readings 3, rows 3, flagged 2)",
      "wrote tracks/Rex.csv (readings 1, rows 1, flagged 0)",
      "wrote tracks/Ulv.csv (readings 1, rows 1, flagged 0)",
      "read 1 of 1 originals: 7 made, 0 removed, 0 unchanged",
    ]
    expect flags_of("Luna") == ["capture", "capture", ""]
  })
}

test "conflicts and damaged lines keep their flags in a recovery" with scenarios {
  with_one_collar(() => {
    set_table_with_hours(["C1,Luna,2026-03-02,,6"])
    write_file(
      "collars/C1/a.csv",
      "timestamp,lat\n2026-03-02 01:00:00,61.0\n2026-03-02 02:00:00,61.1\n"
        + "2026-03-02 06:00:00,61.2\n",
    )
    write_file(
      "collars/C1/b.csv",
      "timestamp,lat\n2026-03-02 01:00:00,61.05\n2026-03-02 02:00:00,61.1\n"
        + "2026-03-02 02:00:00,61,1\n",
    )
    expect lines_of(refile_with_tracks()) == [
      "linked animals/Luna/C1/period-1/a.csv",
      "linked animals/Luna/C1/period-1/b.csv",
      "wrote tracks/Luna.csv (readings 6, rows 5, flagged 4)",
      "read 2 of 2 originals: 3 made, 0 removed, 0 unchanged",
    ]
    expect flags_of("Luna") == ["conflict", "conflict", "capture", "damaged", ""]
  })
}

test "a recovery doesn't cover the animal's other collar" with scenarios {
  with_one_collar(() => {
    set_table_with_hours(["C1,Luna,2026-03-02,,12", "C2,Luna,2026-03-05,,48"])
    first = "timestamp,lat\n2026-03-05 08:00:00,61.0\n"
    write_file("collars/C1/a.csv", first + "2026-03-06 08:00:00,61.1\n")
    write_file("collars/C2/a.csv", first + "2026-03-07 00:00:00,61.2\n")
    expect lines_of(refile_with_tracks()) == [
      "linked animals/Luna/C1/period-1/a.csv",
      "linked animals/Luna/C2/period-1/a.csv",
      "wrote tracks/Luna.csv (readings 4, rows 4, flagged 1)",
      "read 2 of 2 originals: 3 made, 0 removed, 0 unchanged",
    ]
    expect flags_of("Luna") == ["", "capture", "", ""]
  })
}

test "correcting the hours rewrites only that track, and can be undone" with scenarios {
  with_three_animals(() => {
    expect refile_with_tracks().exit_code == 0
    before = files_in("out")
    trees = helpers.identities_in("out/animals")

    set_handovers(Handovers { ..three_animals, lunas_hours: 73 })
    expect lines_of(helpers.refile()) == [
      "wrote tracks/Luna.csv (readings 3, rows 3, flagged 2)",
      "read 2 of 4 originals: 1 made, 0 removed, 8 unchanged",
    ]
    expect flags_of("Luna") == ["capture", "capture", ""]
    expect helpers.identities_in("out/animals") == trees

    if each(false, true) { helpers.remove("out/.refile/index") }
    set_handovers(three_animals)
    expect helpers.refile().exit_code == 0 and files_in("out") == before
  })
}

test "a corrected fitting moves the end of its recovery, even if no reading changes place"
    with scenarios {
  with_three_animals(() => {
    set_handovers(Handovers { ..three_animals, lunas_hours: 73 })
    expect refile_with_tracks().exit_code == 0

    set_handovers(Handovers { ..three_animals, to_luna: "2026-03-01", lunas_hours: 73 })
    expect helpers.refile().exit_code == 0 and flags_of("Luna") == ["capture", "", ""]
  })
}

test "hours that change no reading's flag are only looked for in the originals that span them"
    with scenarios {
  with_three_animals(() => {
    set_handovers(Handovers { ..three_animals, lunas_hours: 49 })
    expect refile_with_tracks().exit_code == 0

    set_handovers(Handovers { ..three_animals, lunas_hours: 72 })
    expect lines_of(helpers.refile()) == ["read 0 of 4 originals: 0 made, 0 removed, 9 unchanged"]

    set_handovers(Handovers { ..three_animals, lunas_hours: 73 })
    expect helpers.refile().exit_code == 0
    set_handovers(Handovers { ..three_animals, lunas_hours: 168 })
    expect lines_of(helpers.refile()) == ["read 1 of 4 originals: 0 made, 0 removed, 9 unchanged"]
  })
}

test "without tracks the hours cost no reading, and they're noticed once tracks are back"
    with scenarios {
  with_three_animals(() => {
    expect refile_with_tracks().exit_code == 0
    helpers.rename("out/tracks", "tracks")

    set_handovers(Handovers { ..three_animals, lunas_hours: 73 })
    expect lines_of(helpers.refile()) == ["read 0 of 4 originals: 0 made, 0 removed, 6 unchanged"]

    helpers.rename("tracks", "out/tracks")
    expect helpers.refile().exit_code == 0 and flags_of("Luna") == ["capture", "capture", ""]
  })
}

test "whatever fails, the next run finishes a correction of the hours, or withdraws it"
    with scenarios {
  set_time_limit(120s)
  with_three_animals(() => {
    set_handovers(Handovers { ..three_animals, lunas_hours: 73 })
    expect refile_with_tracks().exit_code == 0

    set_handovers(Handovers { ..three_animals, lunas_hours: 49 })
    _ = simulate(() => helpers.refile())

    (hours, second) = each((49, ""), (73, "capture"))
    set_handovers(Handovers { ..three_animals, lunas_hours: hours })
    expect helpers.refile().exit_code == 0 and flags_of("Luna") == ["capture", second, ""]
  })
}
