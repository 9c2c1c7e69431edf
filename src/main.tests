// Runs the program to see what it files, what it reports and what it refuses.
import server/scenarios { CommandResult, check_concurrent, read_file, run_command, write_file }
import ./helpers { files_in, link, permissions_of, readings, set_table }
import ./scenes {
  Handovers, set_handovers, study, study_tree, with_built_study, with_one_collar, with_study,
}

test "files that fit one period are linked, and the others are divided" with scenarios {
  with_study(() => {
    originals = files_in("collars")
    expect helpers.refile() == CommandResult {
      stdout: """
        linked unworn/C1/a.csv
        linked animals/Luna/C1/period-1/b.csv
        wrote animals/Luna/C1/period-1/c.csv
        wrote animals/Rex/C1/period-1/c.csv
        wrote unworn/C1/c.csv
        linked animals/Luna/C2/period-1/2026/a.csv
        read 4 of 4 originals: 6 made, 0 removed, 0 unchanged

        """,
    }

    expect files_in("out") == study_tree()
    expect files_in("collars") == originals
  })
}

test "a handover is exact across offsets, and a collar with no files only gets a note"
    with scenarios {
  with_one_collar(() => {
    write_file(
      "fittings.csv",
      "removed|Animal|fitted|collar\n2026-03-10 14:00+02:00|Luna|2026-03-02|C1\n"
        + "|Rex|2026-03-10 12:00|C1\n|Ulv|2026-03-02|C9\n",
    )
    write_file(
      "collars/C1/2026/a.csv",
      "timestamp,lat\n2026-03-10T11:59:59.9999999Z,61.0\n2026-03-10T07:00:00-05:00,61.1\n",
    )
    write_file("collars/C1/c.csv", "timestamp,lat\n")
    for path in ["C1/.partial/b.csv", "C2/a.csv"] {
      write_file("collars/{path}", "timestamp,lat\n2026-03-05 08:00:00,61.0\n")
    }

    expect helpers.refile() == CommandResult {
      stdout: """
        wrote animals/Luna/C1/period-1/2026/a.csv
        wrote animals/Rex/C1/period-1/2026/a.csv
        linked unworn/C2/a.csv
        read 3 of 3 originals: 3 made, 0 removed, 0 unchanged

        """,
      stderr: "refile: note: collar C9 has no files yet\n",
    }
  })
}

test "commas in a table's notes aren't taken for its separator" with scenarios {
  with_one_collar(() => {
    write_file(
      "fittings.csv",
      """
        collar;animal;fitted;removed;notes (sex, age, weight, drug, dose, vet)
        C1;Luna;2026-03-02;2026-03-10;"Female, adult
        Zoletil, 5 ml
        Lame, left leg"
        C1;Rex;2026-03-10;;M, 3, 35, Zoletil, 5 ml, none

        """,
    )
    write_file("collars/C1/a.csv", "timestamp,lat\n2026-03-05 08:00:00,61.0\n")
    write_file("collars/C1/b.csv", "timestamp,lat\n2026-03-12 08:00:00,61.0\n")
    expect helpers.refile() == CommandResult {
      stdout: "linked animals/Luna/C1/period-1/a.csv\nlinked animals/Rex/C1/period-1/b.csv\n"
        + "read 2 of 2 originals: 2 made, 0 removed, 0 unchanged\n",
    }
  })
}

test "what can't be filed by animal is reported" with scenarios {
  with_study(() => {
    set_table(["C1,Luna,2026-03-01,", "C9,Rex,2026-03-01,"])
    write_file("collars/C1/b.csv", readings([5]) + "2026-03-0\n")
    write_file("collars/C1/boot.log", "ok\n")
    write_file("collars/C1/.d.csv.partial", readings([6]))
    write_file("collars/loose.csv", readings([7]))

    result = helpers.refile()
    expect result.exit_code == 1
    expect result.stderr.lines() == [
      "refile: note: collar C9 has no files yet",
      "refile: some lines have no readable time: see undated/C1/b.csv",
      "refile: some lines have no readable time: see undated/C1/boot.log",
      "refile: skipped loose.csv: it isn't a regular file in a collar's folder",
    ]
    expect files_in("out") == Map.of_pairs([
      ("animals/Luna/C1/period-1/a.csv", link("C1/a.csv")),
      ("animals/Luna/C1/period-1/b.csv", readings([5])),
      ("animals/Luna/C1/period-1/c.csv", link("C1/c.csv")),
      ("undated/C1/b.csv", "timestamp,lat\n2026-03-0\n"),
      ("undated/C1/boot.log", link("C1/boot.log")),
      ("unworn/C2/2026/a.csv", link("C2/2026/a.csv")),
    ])
  })
}

test "undated files are warned of on every run, with those that are new last" with scenarios {
  with_built_study(() => {
    write_file("collars/C2/boot.log", "ok\n")
    scenarios.wait(1m)
    expect helpers.refile().exit_code == 1

    write_file("collars/C1/boot.log", "ok\n")
    expect helpers.refile().stderr.lines() == [
      "refile: some lines have no readable time: see undated/C2/boot.log",
      "refile: some lines have no readable time: see undated/C1/boot.log",
    ]
  })
}

test "a table that puts a collar on two animals is refused" with scenarios {
  with_study(() => {
    set_table(["C1,Luna,2026-03-02,", "C1,Rex,2026-03-05,"])
    expect helpers.refile() == CommandResult {
      exit_code: 2,
      stderr: "refile: the table is refused: line 3: collar C1 is fitted to Rex at "
        + "2026-03-05T00:00:00Z, while line 2 still has it on Luna\n",
    }

    expect files_in("out").is_empty()
  })
}

test "a clash is found by the rows' offsets, before OUT is made" with scenarios {
  with_one_collar(() => {
    set_table(["C1,Luna,2026-03-02,2026-03-10 12:00", "C1,Rex,2026-03-10 13:00+02:00,"])
    write_file("collars/C1/a.csv", "timestamp,lat\n2026-03-05 08:00:00,61.0\n")
    expect helpers.refile() == CommandResult {
      exit_code: 2,
      stderr: "refile: the table is refused: line 3: collar C1 is fitted to Rex at "
        + "2026-03-10T11:00:00Z, while line 2 still has it on Luna\n",
    }

    expect not scenarios.main_host().run_function(() => io.exists("out"))
  })
}

test "the output can't overlap the input, or go in someone else's folder" with scenarios {
  with_study(() => {
    write_file("documents/thesis.txt", "mine")
    before = files_in(".")
    out = each("collars", "collars/C1/out", ".", "documents")
    expect run_command("fittings.csv collars {out}").exit_code == 2
    expect files_in(".") == before
  })
}

test "someone else's folder is refused for not being empty" with scenarios {
  with_one_collar(() => {
    write_file("collars/C1/a.csv", "timestamp,lat\n2026-03-05 08:00:00,61.0\n")
    write_file("out/thesis.txt", "Chapter 1\n")
    expect helpers.refile() == CommandResult {
      exit_code: 2,
      stderr: "refile: OUT isn't empty, and wasn't made by refile\n",
    }

    expect scenarios.main_host().run_function(() => io.list_names("out")) == ["thesis.txt"]
    expect read_file("out/thesis.txt") == "Chapter 1\n"
  })
}

test "the originals can't be inside the output of an earlier run" with scenarios {
  with_built_study(() => {
    helpers.rename("collars", "out/unworn/collars")
    before = files_in("out")
    expect run_command("fittings.csv out/unworn/collars out").exit_code == 2
    expect files_in("out") == before
  })
}

test "a disk that has only lost+found counts as empty" with scenarios {
  with_study(() => {
    write_file("out/lost+found/1", "")
    expect helpers.refile().exit_code == 0
  })
}

test "a link among the originals is skipped, so its readings aren't filed twice" with scenarios {
  with_study(() => {
    helpers.make_link("collars/C1/latest.csv", "c.csv")
    result = helpers.refile()
    expect result.exit_code == 1
    expect result.stderr
      == "refile: skipped C1/latest.csv: it isn't a regular file in a collar's folder\n"
    expect files_in("out") == study_tree()
  })
}

test "a piece follows its original's permissions" with scenarios {
  with_built_study(() => {
    scenarios.main_host().run_function(() => file_details.chmod("collars/C1/c.csv", 0o600))
    expect helpers.refile().stdout.ends_with(": 3 made, 0 removed, 3 unchanged\n")
    expect permissions_of("out/unworn/C1/c.csv") == (0, 0, 0o400)
  })
}

test "a piece follows its original to another owner and group" with scenarios {
  with_built_study(() => {
    scenarios.main_host().run_function(() => file_details.chown("collars/C1/c.csv", 7, 50))
    expect helpers.refile().stdout.ends_with(": 3 made, 0 removed, 3 unchanged\n")
    expect permissions_of("out/unworn/C1/c.csv") == (7, 50, 0o444)
  })
}

test "a piece that can't have its original's group is private, and isn't rebuilt" with scenarios {
  with_study(() => {
    scenarios.main_host().run_function(() => {
      file_details.chown("collars/C1/c.csv", 7, 50)
      file_details.chmod("collars/C1/c.csv", 0o640)
    })

    scenarios.main_host().edit_disk(disk => disk.user = 7)

    expect helpers.refile().exit_code == 0
    expect permissions_of("out/unworn/C1/c.csv") == (7, 0, 0o400)
    expect helpers.refile().stdout == "read 1 of 4 originals: 0 made, 0 removed, 6 unchanged\n"
  })
}

test "an original that can't be read leaves the old trees" with scenarios {
  with_built_study(() => {
    set_handovers(Handovers { ..study, to_rex: "2026-03-06" })
    scenarios.main_host().run_function(() => file_details.chmod("collars/C1/c.csv", 0))
    expect helpers.refile().exit_code == 3
    expect files_in("out") == study_tree()
  })
}

// Returns every reading in the trees, following links.
fn filed_readings() -> List<Text> {
  files_in("out").values().flat_map(held => {
    contents = if held.strip_prefix("-> /here/") is some(original) {
      read_file(original) else panic("a link leads nowhere")
    } else {
      held
    }

    contents.lines().filter(line => line.starts_with("2026")).map(line => copy line)
  })
}

test "whatever fails, no reading is in two places, and the next run finishes" with scenarios {
  set_time_limit(120s)
  with_study(() => {
    originals = files_in("collars")
    if each(false, true) {
      set_handovers(Handovers { ..study, to_rex: "2026-03-06" })
      expect helpers.refile().exit_code == 0
      set_handovers(study)
    }

    exit_code = simulate(() => helpers.refile()).exit_code
    filed = filed_readings()
    expect Set.of(filed).size == filed.size

    if exit_code != 0 { expect helpers.refile().exit_code == 0 }
    scenarios.power_loss()
    expect files_in("out") == study_tree()
    expect files_in("collars") == originals
  })
}

test "whatever fails, a correction can be withdrawn before it's finished" with scenarios {
  set_time_limit(120s)
  with_built_study(() => {
    set_handovers(Handovers { ..study, to_rex: "2026-03-06" })
    _ = simulate(() => helpers.refile())

    set_handovers(study)
    expect helpers.refile().exit_code == 0
    scenarios.power_loss()
    expect files_in("out") == study_tree()
  })
}

test "whatever fails, a file that's being set aside is kept" with scenarios {
  set_time_limit(120s)
  with_built_study(() => {
    write_file("out/animals/Luna/notes.txt", "mine")
    _ = simulate(() => helpers.refile())
    _ = helpers.refile()
    scenarios.power_loss()
    expect files_in("out/set-aside").values().has("mine")
  })
}

test "a full disk leaves the old trees" with scenarios {
  with_built_study(() => {
    set_handovers(Handovers { ..study, to_rex: "2026-03-06" })
    scenarios.main_host().edit_disk(disk => disk.free_bytes = readings([5]).size)
    expect helpers.refile().exit_code == 3
    expect files_in("out") == study_tree()
    expect files_in("out/.refile/drafts").is_empty()
  })
}

test "two runs at once act as if one came after the other" with scenarios {
  set_time_limit(120s)
  with_study(() => {
    write_file("other.csv", "collar,animal,fitted,removed\nC1,Rex,2026-03-02,2026-03-11")
    check_concurrent(helpers.command, "other.csv collars out", busy: ["another run is using OUT"])
  })
}

test "a lost+found at the top of COLLARS is ignored, whether or not it can be read" with scenarios {
  with_one_collar(() => {
    write_file("collars/C1/a.csv", "timestamp,lat\n2026-03-05 08:00:00,61.2\n")
    write_file("collars/C1/b.csv", "timestamp,lat\n2026-03-15 08:00:00,61.3\n")
    write_file("collars/lost+found/12", "scraps\n")
    mode = each(0, 0o700)
    scenarios.main_host().run_function(() => file_details.chmod("collars/lost+found", mode))

    expect helpers.refile() == CommandResult {
      stdout: "linked animals/Luna/C1/period-1/a.csv\nlinked animals/Rex/C1/period-1/b.csv\n"
        + "read 2 of 2 originals: 2 made, 0 removed, 0 unchanged\n",
    }
  })
}

table Ignored      | path: Str {
  lost_and_found   | "lost+found"
  hidden_collar    | ".trash"
  hidden_subfolder | "C1/.partial"
}

type Occupant = file | link | folder | unreadable_folder

// Earlier releases filed what was in lost+found, so the trees may have links into it.
test "whatever has an ignored name in COLLARS, it isn't filed and never stops a run"
    with scenarios {
  with_built_study(() => {
    (name, occupant) = (each(Ignored.all).path, each(Occupant.all))
    was_linked = occupant is :folder | :unreadable_folder and each(false, true)
    collars: Path = "collars"
    at = collars.inside(name) else panic("it's a relative path")
    match occupant {
      :file => write_file("collars/{name}", readings([6]))
      :link => helpers.make_link(at, "/here/collars/C2")
      :folder | :unreadable_folder => write_file("collars/{name}/12", readings([6]))
    }

    if occupant is :unreadable_folder {
      scenarios.main_host().run_function(() => file_details.chmod(at, 0))
    }

    var expected = study_tree(), warning = ""
    if was_linked {
      unworn: Path = "out/unworn"
      folder = unworn.inside(name) else panic("it's a relative path")
      scenarios.main_host().run_function(() => io.make_folders(folder))
      helpers.make_link("{folder}/12", "/here/collars/{name}/12")
      expected["set-aside/1/unworn/{name}/12"] = link("{name}/12")
      warning = "refile: kept set-aside/1/unworn/{name}/12, which no original accounts for\n"
    }

    expect helpers.refile() == CommandResult {
      exit_code: u8(was_linked),
      stdout: "read 0 of 4 originals: 0 made, 0 removed, 6 unchanged\n",
      stderr: warning,
    }

    expect files_in("out") == expected
  })
}

test "only that very name is ignored, and only at the top of COLLARS" with scenarios {
  with_study(() => {
    path = each("C1/lost+found", "C1/lost+found/a.csv", "lost+found2/a.csv")
    write_file("collars/{path}", readings([1]))
    expect helpers.refile().exit_code == 0
    expect files_in("out").get("unworn/{path}") == link(path)
  })
}
