// Runs the program to see which tracks it makes, and what's in them.
import server/scenarios { CommandResult, main_host, run_command, write_file }
import ./helpers { files_in, lines_of, readings, refile_with_tracks, set_table, track_lines }
import ./scenes { with_one_collar, with_three_animals, write_overlapping_downloads }

test "overlapping downloads make one track for each animal" with scenarios {
  with_one_collar(() => {
    write_overlapping_downloads()
    expect lines_of(refile_with_tracks()) == [
      "wrote unworn/C1/full.csv",
      "wrote animals/Luna/C1/period-1/full.csv",
      "wrote animals/Rex/C1/period-1/full.csv",
      "linked animals/Luna/C1/period-1/sat1.csv",
      "linked animals/Luna/C1/period-1/sat2.csv",
      "linked animals/Ulv/C2/period-1/a.csv",
      "wrote tracks/Luna.csv (readings 6, rows 3, flagged 0)",
      "wrote tracks/Rex.csv (readings 1, rows 1, flagged 0)",
      "wrote tracks/Ulv.csv (readings 1, rows 1, flagged 0)",
      "read 4 of 4 originals: 9 made, 0 removed, 0 unchanged",
    ]
    expect track_lines("Luna") == [
      "animal,collar,time_utc,flag,Lat,DOP,lon",
      "Luna,C1,2026-03-04T08:00:00Z,,61.1,3,",
      "Luna,C1,2026-03-05T08:00:00Z,,61.2,2,11.2",
      "Luna,C1,2026-03-06T08:00:00Z,,61.3,,11.3",
    ]
    expect lines_of(helpers.refile()) == ["read 4 of 4 originals: 0 made, 0 removed, 9 unchanged"]
  })
}

test "conflicts and damaged lines are flagged, and don't change the exit code" with scenarios {
  with_one_collar(() => {
    write_file(
      "collars/C1/a.csv",
      """
        timestamp,note,lat
        2026-03-05 08:00:00.5,dry
        2026-03-05 08:00:00,wet, cold,61.2
        2026-03-05 08:00:00,"wet, cold",61.2
        2026-03-05 08:00:00,dry,61.2,

        """,
    )
    write_file(
      "collars/C1/b.csv",
      "timestamp,lat\n2026-03-05 08:00:00,61.20,\n2026-03-05T08:00:00Z,61.20\n",
    )
    expect lines_of(refile_with_tracks()) == [
      "linked animals/Luna/C1/period-1/a.csv",
      "linked animals/Luna/C1/period-1/b.csv",
      "wrote tracks/Luna.csv (readings 6, rows 4, flagged 3)",
      "read 2 of 2 originals: 3 made, 0 removed, 0 unchanged",
    ]
    expect track_lines("Luna") == [
      "animal,collar,time_utc,flag,note,lat",
      `Luna,C1,2026-03-05T08:00:00Z,conflict,"wet, cold",61.2`,
      "Luna,C1,2026-03-05T08:00:00Z,conflict,,61.20",
      "Luna,C1,2026-03-05T08:00:00Z,damaged,,",
      "Luna,C1,2026-03-05T08:00:00.500000Z,,dry,",
    ]
  })
}

test "a track covers all of an animal's collars and periods" with scenarios {
  with_one_collar(() => {
    set_table(["C9,Luna,2026-03-02,2026-03-04", "C9,Luna,2026-03-05,", "C10,Luna,2026-03-05,"])
    write_file(
      "collars/C10/a.csv",
      "fix;collar;x;x\n2026-03-05 08:00:00;ten;1,5;2,5\n2026-03-05 08:00:00;ten;1,5;\n",
    )
    write_file(
      "collars/C9/a.csv",
      "X\tFix\n7\t2026-03-05 08:00:00\n8\t2026-03-03 08:00:00\n9\t2026-03-04 08:00:00\n",
    )
    expect lines_of(run_command("{helpers.command} --tracks --time-column fix")) == [
      "linked animals/Luna/C10/period-1/a.csv",
      "wrote animals/Luna/C9/period-2/a.csv",
      "wrote animals/Luna/C9/period-1/a.csv",
      "wrote unworn/C9/a.csv",
      "wrote tracks/Luna.csv (readings 4, rows 3, flagged 0)",
      "read 2 of 2 originals: 5 made, 0 removed, 0 unchanged",
    ]
    expect track_lines("Luna") == [
      "animal,collar,time_utc,flag,collar,x,x",
      "Luna,C9,2026-03-03T08:00:00Z,,,8,",
      `Luna,C10,2026-03-05T08:00:00Z,,ten,"1,5","2,5"`,
      "Luna,C9,2026-03-05T08:00:00Z,,,7,",
    ]
  })
}

test "undated and unworn readings give a track neither rows nor columns" with scenarios {
  with_one_collar(() => {
    write_file(
      "collars/C1/a.csv",
      "timestamp,received\n2026-03-05 08:00:00,2026-03-05 09:00:00\nno fix,2026-03-05 10:00:00\n"
        + "received,timestamp\n2026-03-11 09:00:00,2026-03-09 08:00:00\n",
    )
    write_file("collars/C1/b.csv", "timestamp,volts\n2026-03-01 08:00:00,3.6\n")
    expect refile_with_tracks() == CommandResult {
      exit_code: 1,
      stdout: """
        wrote animals/Luna/C1/period-1/a.csv
        wrote undated/C1/a.csv
        linked unworn/C1/b.csv
        wrote tracks/Luna.csv (readings 1, rows 1, flagged 0)
        read 2 of 2 originals: 4 made, 0 removed, 0 unchanged

        """,
      stderr: "refile: some lines have no readable time: see undated/C1/a.csv\n",
    }

    expect track_lines("Luna") == [
      "animal,collar,time_utc,flag,received",
      "Luna,C1,2026-03-05T08:00:00Z,,2026-03-05 09:00:00",
    ]
  })
}

test "columns go by the bytes of COLLAR/FILE, rows by collar, and the report by animal"
    with scenarios {
  with_one_collar(() => {
    set_table(["C1,Luna,2026-03-02,", "C1-b,Luna,2026-03-02,", "C0,Luna 2,2026-03-02,"])
    for at, path in ["C1-b/a.csv", "C1/a.csv", "C1/a/z.csv", "C0/a.csv"] {
      write_file("collars/{path}", "timestamp,x{at}\n2026-03-05 08:00:00,{at}\n")
    }

    expect lines_of(refile_with_tracks())[4..6] == [
      "wrote tracks/Luna.csv (readings 3, rows 2, flagged 0)",
      "wrote tracks/Luna 2.csv (readings 1, rows 1, flagged 0)",
    ]
    expect track_lines("Luna") == [
      "animal,collar,time_utc,flag,x0,x1,x2",
      "Luna,C1,2026-03-05T08:00:00Z,,,1,2",
      "Luna,C1-b,2026-03-05T08:00:00Z,,0,,",
    ]
  })
}

test "the folder is made even with no readings, and keeps tracks on until it's removed"
    with scenarios {
  with_one_collar(() => {
    expect refile_with_tracks().exit_code == 0
    expect helpers.refile().exit_code == 0
    write_file("collars/C1/a.csv", readings([5]))
    expect helpers.refile().exit_code == 0
    expect files_in("out/tracks").keys() == ["Luna.csv"]

    main_host().run_function(() => io.remove_tree("out/tracks"))
    expect lines_of(helpers.refile()) == ["read 1 of 1 originals: 0 made, 0 removed, 1 unchanged"]
    expect not main_host().run_function(() => io.exists("out/tracks"))
  })
}

test "a file or a link called tracks is only in the way of the option" with scenarios {
  with_one_collar(() => {
    write_file("collars/C1/a.csv", readings([5]))
    expect helpers.refile().exit_code == 0
    if each(true, false) {
      write_file("out/tracks", "mine")
    } else {
      helpers.make_link("out/tracks", "/here/collars")
    }

    before = files_in("out")
    expect helpers.refile().exit_code == 0 and files_in("out") == before
    expect refile_with_tracks().exit_code == 1
    expect files_in("out")["set-aside/1/tracks"] == before["tracks"]
    expect files_in("out/tracks").keys() == ["Luna.csv"]
  })
}

test "an animal whose name is too long for a track is still filed" with scenarios {
  with_one_collar(() => {
    (longest, too_long) = ("a".repeat(251), "b".repeat(252))
    set_table(["C1,{longest},2026-03-02,2026-03-10", "C1,{too_long},2026-03-10,"])
    write_file("collars/C1/a.csv", readings([5, 15]))

    result = refile_with_tracks()
    expect result.exit_code == 1
    expect result.stderr == "refile: skipped the track of {too_long}: that name is too long\n"
    expect files_in("out/tracks").keys() == ["{longest}.csv"]
    expect files_in("out/animals").size == 2
  })
}

test "tracks can be added to trees that were built without them" with scenarios {
  with_three_animals(() => {
    write_file("collars/C1/workshop.csv", readings([1]))
    scenarios.wait(1m)
    expect helpers.refile().exit_code == 0
    expect lines_of(refile_with_tracks()).last()
      == "read 4 of 5 originals: 3 made, 0 removed, 7 unchanged"

    helpers.remove("out/tracks/Rex.csv")
    expect lines_of(helpers.refile()) == [
      "wrote tracks/Rex.csv (readings 2, rows 2, flagged 0)",
      "read 2 of 5 originals: 1 made, 0 removed, 9 unchanged",
    ]
  })
}
