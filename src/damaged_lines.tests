// Runs the program on lines that are damaged, or that only look it.
import sim
import server/scenarios { CommandResult, read_file, write_file }
import ./helpers { files_in, flags_of, link, refile_with_tracks, track_lines, undated_warning }
import ./scenes { study_tree, with_built_study, with_one_collar, with_study }

test "a damaged line is undated, and not filed by another time that's in it" with scenarios {
  with_study(() => {
    (luna, rex) = ("2026-03-09T00:00:00Z", "2026-03-11T00:00:00Z")
    contents = each(
      "timestamp,lat,lon\n{luna},61.2,11.{rex},61.3,11.5\n",  // A write was cut off.
      "note,received,timestamp\nok, moving,{rex},{luna}\n",   // The note has a comma.
      "timestamp,lat{luna},61.2\n",                           // The header lost its newline.
    )
    write_file("collars/C1/d.csv", contents)

    expect helpers.refile().exit_code == 1
    var expected = study_tree()
    expected["undated/C1/d.csv"] = link("C1/d.csv")
    expect files_in("out") == expected
  })
}

test "a line that's too long is undated even if its second time ends it" with scenarios {
  with_one_collar(() => {
    line = "wet, cold,2026-03-11 09:00:00,2026-03-09 08:00:00"
    write_file("collars/C1/a.csv", "note,received,timestamp\n{line}\n")
    expect helpers.refile() == CommandResult {
      exit_code: 1,
      stdout: "linked undated/C1/a.csv\nread 1 of 1 originals: 1 made, 0 removed, 0 unchanged\n",
      stderr: undated_warning,
    }
  })
}

test "a failed fix with a cell too many isn't filed by the time it was received" with scenarios {
  with_one_collar(() => {
    header = "id,received,timestamp,lat\n"
    failed = "2,,2026-03-11 08:00:00,,\n2,203,2026-03-11 08:00:00,,\n"
    sound = "1,2026-03-05 09:00:00,2026-03-05 08:00:00,61.0\n"
    write_file("collars/C1/a.csv", header + sound + failed)
    write_file(
      "collars/C1/b.csv",
      "id,timestamp,lat\n1,2026-03-12 08:00:00,61.0,\n2,2026-03-13 08:00:00,61.1,\n",
    )

    expect helpers.refile() == CommandResult {
      exit_code: 1,
      stdout: "wrote animals/Luna/C1/period-1/a.csv\nwrote undated/C1/a.csv\n"
        + "linked animals/Rex/C1/period-1/b.csv\n"
        + "read 2 of 2 originals: 3 made, 0 removed, 0 unchanged\n",
      stderr: undated_warning,
    }

    expect read_file("out/undated/C1/a.csv") == header + failed
  })
}

test "a time that a stray separator has parted from its offset is undated" with scenarios {
  with_one_collar(() => {
    write_file(
      "collars/C1/a.csv",
      """
        timestamp,lat
        2026-03-09T12:00:00+02:00,61.0
        2026-03-10T01:00:00,+02:00,61.1
        2026-03-10T01:30:00,500000000+02:00,61.2
        2026-03-10T05:30:00+05,:45,61.3
        2026-03-09T23:00:00,-08,61.4
        2026-03-09 13:00:00,61,5

        """,
    )
    expect refile_with_tracks() == CommandResult {
      exit_code: 1,
      stdout: """
        wrote animals/Luna/C1/period-1/a.csv
        wrote undated/C1/a.csv
        wrote tracks/Luna.csv (readings 2, rows 2, flagged 1)
        read 1 of 1 originals: 3 made, 0 removed, 0 unchanged

        """,
      stderr: "refile: some lines have no readable time: see undated/C1/a.csv\n",
    }

    expect flags_of("Luna") == ["", "damaged"]
  })
}

test "a file whose lines all end in a comma is filed by animal" with scenarios {
  with_one_collar(() => {
    header = "timestamp,received,lat\n"
    luna = "2026-03-05 08:00:00,2026-03-11 09:00:00,61.2,\n"
    rex = "2026-03-12 08:00:00,2026-03-12 09:00:00,61.3,\n"
    write_file("collars/C1/a.csv", header + luna + rex)

    expect helpers.refile() == CommandResult {
      stdout: "wrote animals/Luna/C1/period-1/a.csv\nwrote animals/Rex/C1/period-1/a.csv\n"
        + "read 1 of 1 originals: 2 made, 0 removed, 0 unchanged\n",
    }

    expect files_in("out") == Map.of_pairs([
      ("animals/Luna/C1/period-1/a.csv", header + luna),
      ("animals/Rex/C1/period-1/a.csv", header + rex),
    ])
  })
}

test "a comma in a note isn't taken for one that ends every line" with scenarios {
  with_one_collar(() => {
    write_file(
      "collars/C1/a.csv",
      """
        note,received,timestamp
        ok,2026-03-11 09:00:00,2026-03-05 08:00:00,
        wet, cold,2026-03-11 09:00:00,2026-03-09 08:00:00,

        """,
    )
    write_file(
      "collars/C1/b.csv",
      """
        note,received,timestamp,heat
        ok,2026-03-11 09:00:00,2026-03-06 08:00:00,4
        wet, cold,2026-03-11 09:00:00,2026-03-09 10:00:00,

        """,
    )

    expect helpers.refile() == CommandResult {
      exit_code: 1,
      stdout: """
        wrote animals/Luna/C1/period-1/a.csv
        wrote undated/C1/a.csv
        wrote animals/Luna/C1/period-1/b.csv
        wrote undated/C1/b.csv
        read 2 of 2 originals: 4 made, 0 removed, 0 unchanged

        """,
      stderr: undated_warning + undated_warning.replace("a.csv", "b.csv"),
    }
  })
}

test "quotes make no difference to trailing separators or extra cells" with scenarios {
  with_one_collar(() => {
    lines = [
      "\u{feff}\"timestamp\";note;lat",
      "2026-03-05 08:00:00;dry;61,0;",
      `" 2026-03-05 08:00:00";"dry";"61,0";""`,
      `2026-03-06 08:00:00;2" of snow;61,1`,
      `2026-03-07 08:00:00;"2"" of snow; wet";61,2`,
      `"2026-03-08 08:00:00";dry;61,3;x`,
      `"2026-03-09 08:00:00";"ice-free";61,4;x`,
    ]
    write_file("collars/C1/a.csv", lines.map(line => "{line}\r\n").join(""))
    expect refile_with_tracks() == CommandResult {
      exit_code: 1,
      stdout: """
        wrote animals/Luna/C1/period-1/a.csv
        wrote undated/C1/a.csv
        wrote tracks/Luna.csv (readings 4, rows 3, flagged 1)
        read 1 of 1 originals: 3 made, 0 removed, 0 unchanged

        """,
      stderr: "refile: some lines have no readable time: see undated/C1/a.csv\n",
    }

    expect track_lines("Luna") == [
      "animal,collar,time_utc,flag,note,lat",
      `Luna,C1,2026-03-05T08:00:00Z,,dry,"61,0"`,
      `Luna,C1,2026-03-07T08:00:00Z,,"2"" of snow; wet","61,2"`,
      "Luna,C1,2026-03-08T08:00:00Z,damaged,,",
    ]
  })
}

test "a space before a time is ignored on a line that has quotes" with scenarios {
  with_one_collar(() => {
    write_file("collars/C1/a.csv", "note, timestamp\n\"wet, cold\", 2026-03-05 08:00:00\n")
    expect helpers.refile() == CommandResult {
      stdout: "linked animals/Luna/C1/period-1/a.csv\n"
        + "read 1 of 1 originals: 1 made, 0 removed, 0 unchanged\n",
    }
  })
}

test "a memory dump with no lines takes no more reading for being larger" with scenarios {
  with_built_study(() => {
    operations = [2, 4, 8].map(megabytes => {
      write_file("collars/C1/dump.bin", List.filled(megabytes << 20, u8(0xff)))
      before = sim.file_operations()
      expect helpers.refile().stderr.contains("undated/C1/dump.bin")
      sim.file_operations() - before
    })

    expect operations[1] == operations[2]  // The first run also made the link.
  })
}
