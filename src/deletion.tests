// Runs the program with files in the trees that may or may not be deleted, and with originals that
// have moved or are missing.
import sim
import server/scenarios { CommandResult, read_file, run_command, write_file }
import ./helpers { files_in, link, readings }
import ./scenes { Handovers, set_handovers, study, study_tree, with_built_study, with_one_collar }

test "a piece that isn't in its original is set aside, and not deleted" with scenarios {
  with_built_study(() => {
    if each(true, false) {
      helpers.remove("collars/C1/c.csv")
    } else {
      write_file("collars/C1/c.csv", readings([10]))
    }

    expect helpers.refile().exit_code == 1
    expect files_in("out/set-aside/1") == Map.of_pairs([
      ("animals/Luna/C1/period-1/c.csv", readings([9])),
      ("animals/Rex/C1/period-1/c.csv", readings([10, 11])),
      ("unworn/C1/c.csv", readings([20])),
    ])
    expect helpers.refile().exit_code == 0
  })
}

test "people's own files are set aside, and never over one another" with scenarios {
  with_built_study(() => {
    path = each("animals/Luna/notes.txt", "unworn/C1/c.csv", "unworn/C1/a.csv/in-the-way")
    for number in 1..=2 {
      helpers.remove("out/unworn/C1/a.csv")
      helpers.remove("out/unworn/C1/c.csv")
      write_file("out/{path}", "version {number}")
      expect helpers.refile().stderr
        == "refile: kept set-aside/{number}/{path}, which no original accounts for\n"
    }

    var expected = study_tree()
    for number in 1..=2 { expected["set-aside/{number}/{path}"] = "version {number}" }
    expect files_in("out") == expected
  })
}

test "a note in the trees is kept, even if the index is damaged" with scenarios {
  with_one_collar(() => {
    write_file("collars/C1/a.csv", "timestamp,lat\n2026-03-05 08:00:00,61.0\n")
    write_file("collars/C1/boot.log", "ok\n")
    write_file("collars/readme.txt", "Spring\n")
    write_file("out/.refile/index", "damaged\n")
    write_file("out/animals/Luna/notes.txt", "Lame, left leg\n")
    expect helpers.refile() == CommandResult {
      exit_code: 1,
      stdout: "linked animals/Luna/C1/period-1/a.csv\nlinked undated/C1/boot.log\n"
        + "read 2 of 2 originals: 2 made, 0 removed, 0 unchanged\n",
      stderr: """
        refile: some lines have no readable time: see undated/C1/boot.log
        refile: kept set-aside/1/animals/Luna/notes.txt, which no original accounts for
        refile: skipped readme.txt: it isn't a regular file in a collar's folder

        """,
    }

    expect read_file("out/set-aside/1/animals/Luna/notes.txt") == "Lame, left leg\n"
  })
}

test "a piece that someone edited, or copied elsewhere, is set aside" with scenarios {
  with_built_study(() => {
    (path, contents) = each(
      ("animals/Rex/C1/period-1/c.csv", readings([10, 11]).replace("61.11", "61.12")),
      ("animals/Rex/C1/period-1/c.csv", readings([10, 11]) + "seen with cubs"),
      ("animals/Rex/C1/period-1/c.csv", readings([11, 10])),
      ("animals/Rex/C1/period-1/b.csv", readings([10, 11])),
      ("animals/Rex/C1/period-1/copy.csv", readings([10, 11])),
      ("animals/Rex/C1/period-best/c.csv", readings([10])),
    )
    helpers.remove("out/animals/Rex/C1/period-1/c.csv")
    write_file("out/{path}", contents)

    expect helpers.refile().exit_code == 1
    var expected = study_tree()
    expected["set-aside/1/{path}"] = contents
    expect files_in("out") == expected
  })
}

test "a file that's saved over a piece is kept, even after the run has examined that piece"
    with scenarios {
  set_time_limit(120s)
  with_built_study(() => {
    set_handovers(Handovers { ..study, to_rex: "2026-03-06" })

    // The run sets this aside once it has examined everything, as its first change to the trees.
    write_file("out/animals/notes.txt", "mine")

    last_operation = 600
    operation = each(1..=last_operation)
    (result, was_saved) = sim.pause_at_file_operation(
      operation,
      1m,
      () => helpers.refile(),
      _ => {
        if read_file("out/animals/notes.txt") is none { return false }
        helpers.remove("out/animals/Luna/C1/period-1/c.csv")
        write_file("out/animals/Luna/C1/period-1/c.csv", "checked by Ann")
        true
      },
    )
    if operation == last_operation { expect was_saved is none }  // So no operation was left out.

    if was_saved == true {
      expect not result.stdout.contains("removed animals/Luna/C1/period-1/c.csv")
      _ = helpers.refile()
      expect files_in("out/set-aside").values().sorted() == ["checked by Ann", "mine"]
    }
  })
}

test "people's own links are set aside, even where they look like ours" with scenarios {
  with_built_study(() => {
    write_file("collars/C1/photos/.hidden", "")
    (name, target) = each(
      ("vet.pdf", "/home/ann/vet.pdf"),
      ("b.csv", "/backup/C1/b.csv"),  // This takes the place of one of ours.
      ("a.csv", "/here/collars/C1/b.csv"),
      ("a.csv", "../../../../../collars/C1/a.csv"),
      ("photos", "/here/collars/C1/photos"),
    )
    helpers.remove("out/animals/Luna/C1/period-1/{name}")
    helpers.make_link("out/animals/Luna/C1/period-1/{name}", target)

    expect helpers.refile().exit_code == 1
    var expected = study_tree()
    expected["set-aside/1/animals/Luna/C1/period-1/{name}"] = "-> {target}"
    expect files_in("out") == expected
  })
}

fn study_tree_from(folder: Str) -> Map<Text, Text> {
  Map.of_pairs(study_tree().map((path, held) => (path, held.replace("/collars/", "/{folder}/"))))
}

test "our links are still ours after the originals move, whatever fails" with scenarios {
  set_time_limit(120s)
  with_built_study(() => {
    helpers.rename("collars", "moved")
    _ = simulate(() => run_command("fittings.csv moved out"))

    helpers.rename("moved", "moved-again")
    expect run_command("fittings.csv moved-again out").exit_code == 0
    expect files_in("out") == study_tree_from("moved-again")
  })
}

test "without the index, links to an earlier folder of originals are set aside" with scenarios {
  with_built_study(() => {
    helpers.rename("collars", "moved")
    helpers.remove("out/.refile/index")
    expect run_command("fittings.csv moved out").exit_code == 1
    expect files_in("out/set-aside").values().sorted()
      == [link("C1/a.csv"), link("C1/b.csv"), link("C2/2026/a.csv")]
  })
}

test "after a move of COLLARS, only the original that was left behind is missing" with scenarios {
  with_one_collar(() => {
    write_file("collars/C1/a.csv", "timestamp,lat\n2026-03-05 08:00:00,61.2\n")
    write_file("collars/C1/b.csv", "timestamp,lat\n2026-03-15 08:00:00,61.3\n")
    write_file("moved/C1/b.csv", "timestamp,lat\n2026-03-15 08:00:00,61.3\n")
    expect helpers.refile() == CommandResult {
      stdout: "linked animals/Luna/C1/period-1/a.csv\nlinked animals/Rex/C1/period-1/b.csv\n"
        + "read 2 of 2 originals: 2 made, 0 removed, 0 unchanged\n",
    }

    expect run_command("fittings.csv moved out") == CommandResult {
      exit_code: 1,
      stdout: "removed animals/Luna/C1/period-1/a.csv\nlinked animals/Rex/C1/period-1/b.csv\n"
        + "read 1 of 1 originals: 1 made, 1 removed, 0 unchanged\n",
      stderr: "refile: missing original C1/a.csv\n",
    }
  })
}

const missing_warning = "refile: missing original C2/2026/a.csv"

test "our link to a lost original is removed, with a warning" with scenarios {
  with_built_study(() => {
    helpers.remove("collars/C2/2026/a.csv")
    if each(false, true) {
      helpers.remove("collars/C2/2026")
      write_file("collars/C2/2026", "")
    }

    result = helpers.refile()
    expect result.exit_code == 1 and result.stderr.lines().has(missing_warning)
    expect files_in("out").keys().sorted()
      == study_tree().keys().filter(path => not path.contains("C2"))
  })
}

test "if COLLARS isn't mounted, each link that goes is warned of, just once" with scenarios {
  with_built_study(() => {
    helpers.rename("collars", "unmounted")
    write_file("collars/.mount-point", "")

    result = helpers.refile()
    expect result.exit_code == 1
    expect result.stderr.lines().filter(line => line.contains("missing")).sorted() == [
      "refile: missing original C1/a.csv",
      "refile: missing original C1/b.csv",
      "refile: missing original C2/2026/a.csv",
    ]

    again = helpers.refile()
    expect again.exit_code == 0 and not again.stderr.contains("missing")
  })
}

fn has_lost_link() -> Bool { files_in("out").has("animals/Luna/C2/period-1/2026/a.csv") }

test "whatever fails, the run that removes a missing original's link warns of it" with scenarios {
  set_time_limit(120s)
  with_built_study(() => {
    helpers.remove("collars/C2/2026/a.csv")
    first = simulate(() => helpers.refile())
    is_left = has_lost_link()
    expect first.exit_code != 0

    // If standard error itself fails, the exit code is all that's left.
    is_unwritable = Stderr.write.calls.any(call => call.result is some(:failed(_)))
    expect is_left or is_unwritable or first.stderr.lines().has(missing_warning)
    expect helpers.refile().stderr.lines().has(missing_warning) == is_left
  })
}

test "an empty folder is removed, even if nothing else has to change" with scenarios {
  with_built_study(() => {
    helpers.remove("collars/C2/2026/a.csv")
    helpers.remove("out/animals/Luna/C2/period-1/2026/a.csv")
    expect helpers.refile().stdout == "read 0 of 3 originals: 0 made, 0 removed, 5 unchanged\n"
    expect not helpers.has_empty_folder("out")
  })
}

test "whatever fails, the next run removes the folders that were left empty" with scenarios {
  set_time_limit(120s)
  with_built_study(() => {
    helpers.remove("collars/C2/2026/a.csv")
    _ = simulate(() => helpers.refile())
    exit_code = Int(has_lost_link())
    expect helpers.refile().exit_code == exit_code
    scenarios.power_loss()
    expect not helpers.has_empty_folder("out")
  })
}
