// Runs the program to see what it files, what it reports and what it refuses.
import server/scenarios { CommandResult, read_file, run_command, write_file }
import ./helpers { files_in, link, readings, set_table }
import ./scenes { study_tree, with_built_study, with_one_collar, with_study }

test "files that fit one period are linked, and the others are divided" with scenarios {
  with_study(() => {
    originals = files_in("collars")
    expect helpers.refile() == CommandResult {
      stdout: """
        linked unworn/C1/a.csv
        linked animals/Luna/C1/period-1/b.csv
        wrote animals/Luna/C1/period-1/c.csv
        wrote animals/Rex/C1/period-1/c.csv
        wrote unworn/C1/c.csv
        linked animals/Luna/C2/period-1/2026/a.csv
        read 4 of 4 originals: 6 made, 0 removed, 0 unchanged

        """,
    }

    expect files_in("out") == study_tree()
    expect files_in("collars") == originals
  })
}

test "a handover is exact across offsets, and a collar with no files only gets a note"
    with scenarios {
  with_one_collar(() => {
    write_file(
      "fittings.csv",
      "removed|Animal|fitted|collar\n2026-03-10 14:00+02:00|Luna|2026-03-02|C1\n"
        + "|Rex|2026-03-10 12:00|C1\n|Ulv|2026-03-02|C9\n",
    )
    write_file(
      "collars/C1/2026/a.csv",
      "timestamp,lat\n2026-03-10T11:59:59.9999999Z,61.0\n2026-03-10T07:00:00-05:00,61.1\n",
    )
    write_file("collars/C1/c.csv", "timestamp,lat\n")
    for path in ["C1/.partial/b.csv", "C2/a.csv"] {
      write_file("collars/{path}", "timestamp,lat\n2026-03-05 08:00:00,61.0\n")
    }

    expect helpers.refile() == CommandResult {
      stdout: """
        wrote animals/Luna/C1/period-1/2026/a.csv
        wrote animals/Rex/C1/period-1/2026/a.csv
        linked unworn/C2/a.csv
        read 3 of 3 originals: 3 made, 0 removed, 0 unchanged

        """,
      stderr: "refile: note: collar C9 has no files yet\n",
    }
  })
}

test "commas in a table's notes aren't taken for its separator" with scenarios {
  with_one_collar(() => {
    write_file(
      "fittings.csv",
      """
        collar;animal;fitted;removed;notes (sex, age, weight, drug, dose, vet)
        C1;Luna;2026-03-02;2026-03-10;"Female, adult
        Zoletil, 5 ml
        Lame, left leg"
        C1;Rex;2026-03-10;;M, 3, 35, Zoletil, 5 ml, none

        """,
    )
    write_file("collars/C1/a.csv", "timestamp,lat\n2026-03-05 08:00:00,61.0\n")
    write_file("collars/C1/b.csv", "timestamp,lat\n2026-03-12 08:00:00,61.0\n")
    expect helpers.refile() == CommandResult {
      stdout: "linked animals/Luna/C1/period-1/a.csv\nlinked animals/Rex/C1/period-1/b.csv\n"
        + "read 2 of 2 originals: 2 made, 0 removed, 0 unchanged\n",
    }
  })
}

test "what can't be filed by animal is reported" with scenarios {
  with_study(() => {
    set_table(["C1,Luna,2026-03-01,", "C9,Rex,2026-03-01,"])
    write_file("collars/C1/b.csv", readings([5]) + "2026-03-0\n")
    write_file("collars/C1/boot.log", "ok\n")
    write_file("collars/C1/.d.csv.partial", readings([6]))
    write_file("collars/loose.csv", readings([7]))

    result = helpers.refile()
    expect result.exit_code == 1
    expect result.stderr.lines() == [
      "refile: note: collar C9 has no files yet",
      "refile: some lines have no readable time: see undated/C1/b.csv",
      "refile: some lines have no readable time: see undated/C1/boot.log",
      "refile: skipped loose.csv: it isn't a regular file in a collar's folder",
    ]
    expect files_in("out") == Map.of_pairs([
      ("animals/Luna/C1/period-1/a.csv", link("C1/a.csv")),
      ("animals/Luna/C1/period-1/b.csv", readings([5])),
      ("animals/Luna/C1/period-1/c.csv", link("C1/c.csv")),
      ("undated/C1/b.csv", "timestamp,lat\n2026-03-0\n"),
      ("undated/C1/boot.log", link("C1/boot.log")),
      ("unworn/C2/2026/a.csv", link("C2/2026/a.csv")),
    ])
  })
}

test "undated files are warned of on every run, with those that are new last" with scenarios {
  with_built_study(() => {
    write_file("collars/C2/boot.log", "ok\n")
    scenarios.wait(1m)
    expect helpers.refile().exit_code == 1

    write_file("collars/C1/boot.log", "ok\n")
    expect helpers.refile().stderr.lines() == [
      "refile: some lines have no readable time: see undated/C2/boot.log",
      "refile: some lines have no readable time: see undated/C1/boot.log",
    ]
  })
}

test "a table that puts a collar on two animals is refused" with scenarios {
  with_study(() => {
    set_table(["C1,Luna,2026-03-02,", "C1,Rex,2026-03-05,"])
    expect helpers.refile() == CommandResult {
      exit_code: 2,
      stderr: "refile: the table is refused: line 3: collar C1 is fitted to Rex at "
        + "2026-03-05T00:00:00Z, while line 2 still has it on Luna\n",
    }

    expect files_in("out").is_empty()
  })
}

test "a clash is found by the rows' offsets, before OUT is made" with scenarios {
  with_one_collar(() => {
    set_table(["C1,Luna,2026-03-02,2026-03-10 12:00", "C1,Rex,2026-03-10 13:00+02:00,"])
    write_file("collars/C1/a.csv", "timestamp,lat\n2026-03-05 08:00:00,61.0\n")
    expect helpers.refile() == CommandResult {
      exit_code: 2,
      stderr: "refile: the table is refused: line 3: collar C1 is fitted to Rex at "
        + "2026-03-10T11:00:00Z, while line 2 still has it on Luna\n",
    }

    expect not scenarios.main_host().run_function(() => io.exists("out"))
  })
}

test "the output can't overlap the input, or go in someone else's folder" with scenarios {
  with_study(() => {
    write_file("documents/thesis.txt", "mine")
    before = files_in(".")
    out = each("collars", "collars/C1/out", ".", "documents")
    expect run_command("fittings.csv collars {out}").exit_code == 2
    expect files_in(".") == before
  })
}

test "someone else's folder is refused for not being empty" with scenarios {
  with_one_collar(() => {
    write_file("collars/C1/a.csv", "timestamp,lat\n2026-03-05 08:00:00,61.0\n")
    write_file("out/thesis.txt", "Chapter 1\n")
    expect helpers.refile() == CommandResult {
      exit_code: 2,
      stderr: "refile: OUT isn't empty, and wasn't made by refile\n",
    }

    expect scenarios.main_host().run_function(() => io.list_names("out")) == ["thesis.txt"]
    expect read_file("out/thesis.txt") == "Chapter 1\n"
  })
}

test "the originals can't be inside the output of an earlier run" with scenarios {
  with_built_study(() => {
    helpers.rename("collars", "out/unworn/collars")
    before = files_in("out")
    expect run_command("fittings.csv out/unworn/collars out").exit_code == 2
    expect files_in("out") == before
  })
}

test "a disk that has only lost+found counts as empty" with scenarios {
  with_study(() => {
    write_file("out/lost+found/1", "")
    expect helpers.refile().exit_code == 0
  })
}
