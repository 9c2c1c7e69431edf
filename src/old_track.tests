// Runs the program with outdated tracks, and other files among them, which may or may not be
// deleted.
import file_details
import server/scenarios { CommandResult, main_host, read_file, run_command, write_file }
import ./helpers { files_in, lines_of, refile_with_tracks, set_table, track_lines }
import ./scenes { with_built_tracks, with_one_collar }

test "a track is replaced after new data, and set aside after a loss" with scenarios {
  with_one_collar(() => {
    luna = "timestamp,lat\n2026-03-05 08:00:00,61.2\n"
    write_file("collars/C1/a.csv", luna)
    write_file("grown/C1/a.csv", luna + "2026-03-06 08:00:00,61.4\n")
    for folder in ["collars", "grown", "shrunk"] {
      write_file("{folder}/C1/b.csv", "timestamp,lat\n2026-03-15 08:00:00,61.3\n")
    }

    for folder in ["grown", "shrunk"] {
      write_file("{folder}/C1/full.csv", "timestamp,dop,lat\n2026-03-05 08:00:00,2,61.2\n")
    }

    expect lines_of(refile_with_tracks()) == [
      "linked animals/Luna/C1/period-1/a.csv",
      "linked animals/Rex/C1/period-1/b.csv",
      "wrote tracks/Luna.csv (readings 1, rows 1, flagged 0)",
      "wrote tracks/Rex.csv (readings 1, rows 1, flagged 0)",
      "read 2 of 2 originals: 4 made, 0 removed, 0 unchanged",
    ]
    expect lines_of(run_command("fittings.csv grown out --tracks")) == [
      "linked animals/Luna/C1/period-1/a.csv",
      "linked animals/Rex/C1/period-1/b.csv",
      "linked animals/Luna/C1/period-1/full.csv",
      "wrote tracks/Luna.csv (readings 3, rows 2, flagged 0)",
      "read 3 of 3 originals: 4 made, 0 removed, 1 unchanged",
    ]

    grown = read_file("out/tracks/Luna.csv")
    expect run_command("fittings.csv shrunk out --tracks") == CommandResult {
      exit_code: 1,
      stdout: """
        removed animals/Luna/C1/period-1/a.csv
        linked animals/Rex/C1/period-1/b.csv
        linked animals/Luna/C1/period-1/full.csv
        wrote tracks/Luna.csv (readings 1, rows 1, flagged 0)
        read 2 of 2 originals: 3 made, 1 removed, 1 unchanged

        """,
      stderr: "refile: missing original C1/a.csv\n"
        + "refile: kept set-aside/1/tracks/Luna.csv, which no original accounts for\n",
    }

    expect read_file("out/set-aside/1/tracks/Luna.csv") == grown
  })
}

test "a lost original's track is deleted if other originals hold its values" with scenarios {
  with_built_tracks(() => {
    before = files_in("out")
    write_file("collars/C1/a.csv", "timestamp,LON,empty\n2026-03-05 08:00:00,11.2,\n")
    expect helpers.refile().exit_code == 0
    expect track_lines("Luna")[0] == "animal,collar,time_utc,flag,LON,empty,Lat,DOP"

    helpers.remove("collars/C1/a.csv")
    expect helpers.refile().stderr == "refile: missing original C1/a.csv\n"
    expect files_in("out") == before
  })
}

test "a track from before a correction is deleted if someone puts it back" with scenarios {
  with_built_tracks(() => {
    before = files_in("out")["tracks/Ulv.csv"]
    set_table(["C1,Luna,2026-03-02,2026-03-10", "C1,Rex,2026-03-10,"])
    expect helpers.refile().exit_code == 0

    write_file("out/tracks/Ulv.csv", before)
    expect lines_of(helpers.refile())[0] == "removed tracks/Ulv.csv"
  })
}

test "tracks that were made with another column of times are deleted" with scenarios {
  with_built_tracks(() => {
    before = files_in("out")
    result = run_command("{helpers.command} --time-column lat")
    expect result.stdout.contains("removed tracks/Luna.csv\n") and files_in("out/tracks").is_empty()
    expect helpers.refile().exit_code == 0 and files_in("out") == before
  })
}

test "another column of times can move a track's readings, and sets nothing aside" with scenarios {
  with_one_collar(() => {
    header = "timestamp,received,lat\n"
    write_file("collars/C1/a.csv", header + "2026-03-09 08:00:00,2026-03-11 09:00:00,61.0\n")
    write_file("collars/C1/b.csv", header + "2026-03-01 08:00:00,2026-03-01 09:00:00,59.9\n")
    write_file("collars/C1/c.csv", "")
    expect lines_of(refile_with_tracks()) == [
      "linked animals/Luna/C1/period-1/a.csv",
      "linked unworn/C1/b.csv",
      "wrote tracks/Luna.csv (readings 1, rows 1, flagged 0)",
      "read 3 of 3 originals: 3 made, 0 removed, 0 unchanged",
    ]
    expect lines_of(run_command("{helpers.command} --time-column received")) == [
      "removed animals/Luna/C1/period-1/a.csv",
      "linked animals/Rex/C1/period-1/a.csv",
      "removed tracks/Luna.csv",
      "wrote tracks/Rex.csv (readings 1, rows 1, flagged 0)",
      "read 3 of 3 originals: 2 made, 2 removed, 1 unchanged",
    ]
    expect files_in("out/set-aside").is_empty()
  })
}

test "an edited track is rebuilt, and set aside unless the originals hold its values"
    with scenarios {
  with_built_tracks(() => {
    (from, to, is_held) = each(
      ("\n", "\r\n", true),
      ("11.3\n", "11.3\n\n", true),
      ("Lat", "LAT", true),
      (",61.1,3,", `,"61.1",,`, true),
      ("Luna,C1,2026-03-04T08:00:00Z,,61.1,3,\n", "", true),
      ("04T08:00:00Z,,61.1,3,", "01T08:00:00Z,,59.9,1,", true),  // That reading is unworn.
      (",61.1,3,", ",61.1,3,den", false),
      (",61.1,3,", ",61.1,3,,den", false),
      (",61.1,3,", ",61.10,3,", false),
      (",61.1,3,", ",3,61.1,", false),
      (",61.1,3,", ",61.2,3,", false),    // That's the next reading's.
      (",,61.1", ",capture,61.1", true),  // That looks like a track from before a correction.
      (",,61.1", ",checked,61.1", false),
      ("04T08:00:00Z,,61.1,3,", "04T09:00:00Z,,,,", false),
      ("04T08:00:00Z", "04T08:00:00Z?", false),
      ("Luna,C1,2026-03-04", "Luna?,C1,2026-03-04", false),
      ("Luna,C1,2026-03-04", "Luna,C2,2026-03-04", false),
      ("Luna,C1,2026-03-04", "Luna,C3,2026-03-04", false),
      ("11.3\n", "11.3\nseen with cubs", false),
      ("lon\n", "lon,checked by Ann\n", false),
      ("flag,", "flag (see mail),", false),
      ("DOP", "HDOP", false),
    )
    var expected = files_in("out")
    edited = expected["tracks/Luna.csv"].replace(from, to)
    helpers.remove("out/tracks/Luna.csv")
    write_file("out/tracks/Luna.csv", edited)

    expect helpers.refile().exit_code == u8(not is_held)
    if not is_held { expected["set-aside/1/tracks/Luna.csv"] = edited }
    expect files_in("out") == expected
  })
}

test "any other file in tracks is set aside, even a copy of a track" with scenarios {
  with_built_tracks(() => {
    var expected = files_in("out")
    name = each("notes.txt", ".Luna.csv.swp", "Luna copy.csv", "old/Luna.csv", "Rex.csv/in-the-way")
    held = each("", copy expected["tracks/Luna.csv"])
    helpers.remove("out/tracks/Rex.csv")
    write_file("out/tracks/{name}", held)

    expect helpers.refile().stderr
      == "refile: kept set-aside/1/tracks/{name}, which no original accounts for\n"
    expected["set-aside/1/tracks/{name}"] = held
    expect files_in("out") == expected and not helpers.has_empty_folder("out")
  })
}

test "a link or an unreadable file with a track's name is set aside" with scenarios {
  with_built_tracks(() => {
    tracks = files_in("out/tracks")
    if each(true, false) {
      helpers.rename("out/tracks/Luna.csv", "Luna.csv")
      helpers.make_link("out/tracks/Luna.csv", "/here/Luna.csv")
    } else {
      main_host().run_function(() => file_details.chmod("out/tracks/Luna.csv", 0))
    }

    expect helpers.refile().stderr
      == "refile: kept set-aside/1/tracks/Luna.csv, which no original accounts for\n"
    expect files_in("out/tracks") == tracks
  })
}
