// These tests run the real main on a simulated machine.
import server/scenarios { CommandResult, read_file, run_command, write_file }
import ./helpers { files_in, link, readings, set_table }

// C1 passes from Luna to Rex on the 10th, when Luna gets C2. It falls off Rex on the 20th.
fn with_study(scene: fn()) {
  scenarios.run(main, autostart: false, () => {
    set_handover("2026-03-10")
    write_file("collars/C1/a.csv", readings([1, 2]))
    write_file("collars/C1/b.csv", readings([5, 6]))
    write_file("collars/C1/c.csv", readings([9, 10, 11, 20]))
    write_file("collars/C2/2026/a.csv", readings([12]))
    scene()
  })
}

fn set_handover(time: Str) {
  set_table(["C1,Luna,2026-03-05,{time}", "C1,Rex,{time},2026-03-20", "C2,Luna,2026-03-10,"])
}

fn study_tree() -> Map<Text, Text> {
  Map.of_pairs([
    ("animals/Luna/C1/period-1/b.csv", link("C1/b.csv")),
    ("animals/Luna/C1/period-1/c.csv", readings([9])),
    ("animals/Luna/C2/period-1/2026/a.csv", link("C2/2026/a.csv")),
    ("animals/Rex/C1/period-1/c.csv", readings([10, 11])),
    ("unworn/C1/a.csv", link("C1/a.csv")),
    ("unworn/C1/c.csv", readings([20])),
  ])
}

test "files that fit one period are linked, and the others are divided" with scenarios {
  with_study(() => {
    originals = files_in("collars")
    expect helpers.refile() == CommandResult {
      stdout: """
        linked unworn/C1/a.csv
        linked animals/Luna/C1/period-1/b.csv
        wrote animals/Luna/C1/period-1/c.csv
        wrote animals/Rex/C1/period-1/c.csv
        wrote unworn/C1/c.csv
        linked animals/Luna/C2/period-1/2026/a.csv

        """,
    }

    expect files_in("out") == study_tree()
    expect files_in("collars") == originals
  })
}

test "what can't be filed by animal is reported" with scenarios {
  with_study(() => {
    set_table(["C1,Luna,2026-03-01,", "C9,Rex,2026-03-01,"])
    write_file("collars/C1/b.csv", readings([5]) + "2026-03-0\n")
    write_file("collars/C1/boot.log", "ok\n")
    write_file("collars/C1/.d.csv.partial", readings([6]))
    write_file("collars/loose.csv", readings([7]))

    result = helpers.refile()
    expect result.exit_code == 1
    expect result.stderr.lines() == [
      "refile: note: collar C9 has no files yet",
      "refile: some lines have no readable time: see undated/C1/b.csv",
      "refile: some lines have no readable time: see undated/C1/boot.log",
      "refile: skipped loose.csv: it isn't a regular file in a collar's folder",
    ]
    expect files_in("out") == Map.of_pairs([
      ("animals/Luna/C1/period-1/a.csv", link("C1/a.csv")),
      ("animals/Luna/C1/period-1/b.csv", readings([5])),
      ("animals/Luna/C1/period-1/c.csv", link("C1/c.csv")),
      ("undated/C1/b.csv", "timestamp,lat\n2026-03-0\n"),
      ("undated/C1/boot.log", link("C1/boot.log")),
      ("unworn/C2/2026/a.csv", link("C2/2026/a.csv")),
    ])
  })
}

test "a table that puts a collar on two animals is refused" with scenarios {
  with_study(() => {
    set_table(["C1,Luna,2026-03-02,", "C1,Rex,2026-03-05,"])
    expect helpers.refile() == CommandResult {
      exit_code: 2,
      stderr: "refile: the table is refused: line 3: collar C1 is fitted to Rex at "
        + "2026-03-05T00:00:00Z, while line 2 still has it on Luna\n",
    }

    expect files_in("out").is_empty()
  })
}

test "the output can't overlap the input, or go in someone else's folder" with scenarios {
  with_study(() => {
    write_file("documents/thesis.txt", "mine")
    before = files_in(".")
    out = each("collars", "collars/C1/out", ".", "documents")
    expect run_command("fittings.csv collars {out}").exit_code == 2
    expect files_in(".") == before
  })
}
