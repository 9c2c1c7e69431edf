// Runs the program on files whose header changes further down.
import server/scenarios { CommandResult, run_command, write_file }
import ./helpers { files_in, refile_with_tracks, track_lines, undated_warning }
import ./scenes { with_one_collar }

test "a reading below a changed header isn't filed by the time it was received" with scenarios {
  with_one_collar(() => {
    header = "timestamp,received\n"
    above = "2026-03-05 08:00:00,2026-03-05 09:00:00\n"
    changed = "received,timestamp\n2026-03-11 09:00:00,2026-03-09 08:00:00\n"
    write_file("collars/C1/a.csv", header + above + changed)

    expect helpers.refile() == CommandResult {
      exit_code: 1,
      stdout: "wrote animals/Luna/C1/period-1/a.csv\nwrote undated/C1/a.csv\n"
        + "read 1 of 1 originals: 2 made, 0 removed, 0 unchanged\n",
      stderr: undated_warning,
    }

    expect files_in("out") == Map.of_pairs([
      ("animals/Luna/C1/period-1/a.csv", header + above),
      ("undated/C1/a.csv", header + changed),
    ])
  })
}

test "readings are dated again once the first header returns" with scenarios {
  with_one_collar(() => {
    header = "timestamp,received\n"
    above = "2026-03-01 08:00:00,2026-03-01 09:00:00\n"
    changed = "received,timestamp\n2026-03-05 09:00:00,2026-03-01 10:00:00\n\n"
      + "2026-03-06 09:00:00,2026-03-01 11:00:00\n"
    below = "2026-03-10 00:00:00,2026-03-12 09:00:00\n"
    write_file("collars/C1/a.csv", header + above + changed + header + below)

    expect helpers.refile() == CommandResult {
      exit_code: 1,
      stdout: "wrote unworn/C1/a.csv\nwrote undated/C1/a.csv\n"
        + "wrote animals/Rex/C1/period-1/a.csv\n"
        + "read 1 of 1 originals: 3 made, 0 removed, 0 unchanged\n",
      stderr: undated_warning,
    }

    expect files_in("out") == Map.of_pairs([
      ("animals/Rex/C1/period-1/a.csv", header + below),
      ("undated/C1/a.csv", header + changed + header),
      ("unworn/C1/a.csv", header + above),
    ])
  })
}

test "the column of times ignores case beyond ASCII, in a first header and in a later one"
    with scenarios {
  with_one_collar(() => {
    write_file("collars/C1/a.csv", "Čas,lat\n2026-03-04 08:00:00,60.9\n")
    write_file(
      "collars/C1/b.csv",
      "čas,lat,lon\n2026-03-05 08:00:00,61.0,11.0\nČas,lon,lat\n2026-03-06 08:00:00,11.1,61.1\n",
    )
    expect run_command("{helpers.command} --tracks --time-column čas") == CommandResult {
      exit_code: 1,
      stdout: """
        linked animals/Luna/C1/period-1/a.csv
        wrote animals/Luna/C1/period-1/b.csv
        wrote undated/C1/b.csv
        wrote tracks/Luna.csv (readings 2, rows 2, flagged 0)
        read 2 of 2 originals: 4 made, 0 removed, 0 unchanged

        """,
      stderr: "refile: some lines have no readable time: see undated/C1/b.csv\n",
    }

    expect track_lines("Luna") == [
      "animal,collar,time_utc,flag,lat,lon",
      "Luna,C1,2026-03-04T08:00:00Z,,60.9,",
      "Luna,C1,2026-03-05T08:00:00Z,,61.0,11.0",
    ]
  })
}

test "a changed header that has run into the line above is noticed" with scenarios {
  with_one_collar(() => {
    write_file(
      "collars/C1/a.csv",
      "timestamp,received,lat\n2026-03-05 08:00:00,2026-03-0received,timestamp,lat\n"
        + "2026-03-11 08:00:00,2026-03-09 08:00:00,61.1\n",
    )
    write_file(
      "collars/C1/b.csv",
      """
        timestamp,lat,lon
        2026-03-04 08:00:00,60.9,10.9
        2026-03-05 08:00:00,61.0,11.0"Timestamp","lon","lat"
        2026-03-06 08:00:00,11.1,61.1
        timestamp,lat,lon
        2026-03-12 08:00:00,61.2,11.2

        """,
    )
    write_file(
      "collars/C1/c.csv",
      "timestamp,lat,lon\n2026-03-07 08:00:00,61.0,11.0timestamp,lon,lat\n"
        + "2026-03-08 08:00:00,11.1,61.1\n",
    )

    result = refile_with_tracks()
    expect result.exit_code == 1 and result.stderr.contains("undated/C1/a.csv")
    expect result.stdout.lines() == [
      "linked undated/C1/a.csv",
      "wrote animals/Luna/C1/period-1/b.csv",
      "wrote undated/C1/b.csv",
      "wrote animals/Rex/C1/period-1/b.csv",
      "linked undated/C1/c.csv",
      "wrote tracks/Luna.csv (readings 1, rows 1, flagged 0)",
      "wrote tracks/Rex.csv (readings 1, rows 1, flagged 0)",
      "read 3 of 3 originals: 7 made, 0 removed, 0 unchanged",
    ]
    expect track_lines("Luna")[1..] == ["Luna,C1,2026-03-04T08:00:00Z,,60.9,10.9"]
  })
}

test "a header that has run into a line is noticed by another separator" with scenarios {
  with_one_collar(() => {
    write_file(
      "collars/C1/a.csv",
      "timestamp,lat,lon\n2026-03-05 08:00:00,61.0,11.0\n2026-03-0timestamp;lon;lat\n"
        + "2026-03-12 08:00:00,61.1,11.1\n",
    )
    expect helpers.refile() == CommandResult {
      exit_code: 1,
      stdout: "wrote animals/Luna/C1/period-1/a.csv\nwrote undated/C1/a.csv\n"
        + "read 1 of 1 originals: 2 made, 0 removed, 0 unchanged\n",
      stderr: undated_warning,
    }
  })
}

test "neither a failed fix nor a repeat that has run in is taken for a changed header"
    with scenarios {
  with_one_collar(() => {
    write_file(
      "collars/C1/a.csv",
      """
        fix,status,lat
        no fix,no fix,
        2026-03-06 08:00:00,3D fix,61.1
        2026-03-07 08:00:00,3D fix,61.2fix,status,lat
        2026-03-12 08:00:00,3D fix,61.3

        """,
    )
    expect run_command("{helpers.command} --tracks --time-column fix") == CommandResult {
      exit_code: 1,
      stdout: """
        wrote undated/C1/a.csv
        wrote animals/Luna/C1/period-1/a.csv
        wrote animals/Rex/C1/period-1/a.csv
        wrote tracks/Luna.csv (readings 2, rows 2, flagged 1)
        wrote tracks/Rex.csv (readings 1, rows 1, flagged 0)
        read 1 of 1 originals: 5 made, 0 removed, 0 unchanged

        """,
      stderr: "refile: some lines have no readable time: see undated/C1/a.csv\n",
    }
  })
}
