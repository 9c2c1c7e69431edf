// Runs the program while originals are still arriving, or are being rewritten.
import file_details
import io
import sim
import server/scenarios { CommandResult, main_host, read_file, run_command, write_file }
import ./helpers { files_in, fresh_tracks, lines_of, readings, refile_with_tracks }
import ./scenes {
  Handovers, set_handovers, study_tree, with_built_study, with_one_collar, with_study,
}
import ./index

test "a line that was still arriving is filed once it's whole" with scenarios {
  with_built_study(() => {
    write_file("collars/C1/c.csv", readings([9, 10, 11, 20]) + "2026-03-2")
    expect helpers.refile().exit_code == 1

    write_file("collars/C1/c.csv", readings([9, 10, 11, 20, 21]))
    expect helpers.refile() == CommandResult {
      stdout: "removed undated/C1/c.csv\nwrote unworn/C1/c.csv\n"
        + "read 1 of 4 originals: 1 made, 1 removed, 5 unchanged\n",
    }
  })
}

test "a file that was written just before a run is read again by the next" with scenarios {
  with_built_study(() => {
    write_file("collars/C1/a.csv", readings([1, 3]))
    for _ in 0..2 { expect helpers.refile().stdout.starts_with("read 1 of 4") }
  })
}

test "an original that's rewritten during a run is never filed half old and half new"
    with scenarios {
  set_time_limit(120s)
  with_study(() => {
    last_operation = 400
    operation = each(1..=last_operation)
    (result, rewrite) = sim.pause_at_file_operation(
      operation,
      1m,
      () => helpers.refile(),
      _ => { write_file("collars/C1/c.csv", readings([20, 11, 10, 9])) },
    )
    if operation == last_operation { expect rewrite is none }  // So no operation was left out.

    var rewritten = study_tree()
    rewritten["animals/Rex/C1/period-1/c.csv"] = readings([11, 10])
    if result.exit_code == 3 {
      expect files_in("out").is_empty()
    } else {
      expect result.exit_code == 0 and [study_tree(), rewritten].has(files_in("out"))
    }

    if rewrite is not none {
      _ = helpers.refile()
      expect helpers.trees_in(files_in("out")) == rewritten
    }
  })
}

test "an original that's rewritten during a run never leaves tracks at odds with the trees"
    with scenarios {
  set_time_limit(120s)
  with_one_collar(() => {
    write_file("collars/C1/a.csv", readings([5, 15]))
    scenarios.wait(1m)
    _ = fresh_tracks("before")

    last_operation = 300
    operation = each(1..=last_operation)
    (result, rewrite) = sim.pause_at_file_operation(
      operation,
      1m,
      () => refile_with_tracks(),
      _ => { write_file("collars/C1/a.csv", readings([16, 15, 6, 5])) },
    )
    if operation == last_operation { expect rewrite is none }  // So no operation was left out.

    _ = fresh_tracks("after")
    if result.exit_code == 3 {
      expect files_in("out").is_empty()
    } else {
      expect result.exit_code == 0 and [files_in("before"), files_in("after")].has(files_in("out"))
    }

    expect refile_with_tracks().exit_code == 0 and files_in("out") == files_in("after")
  })
}

fn append(text: Str) {
  main_host().run_function(() => file_details.append("collars/C1/a.csv", text, 0o644))
}

test "a reading that arrives once its original is filed is left for the next run" with scenarios {
  set_time_limit(120s)
  with_one_collar(() => {
    for name in ["a", "b"] { write_file("collars/C1/{name}.csv", readings([5, 15])) }
    scenarios.wait(1m)

    (result, was_added) = sim.pause_at_file_operation(
      each(1..=200),
      1m,
      () => refile_with_tracks(),
      _ => {
        // This is the first piece of the second original.
        if read_file("out/.refile/drafts/2") is none { return false }
        append("2026-03-06T00:00:00Z,61.6\n")
        true
      },
    )

    if was_added == true {
      expect lines_of(result)[4] == "wrote tracks/Luna.csv (readings 2, rows 1, flagged 0)"
      expect lines_of(helpers.refile())[1]
        == "wrote tracks/Luna.csv (readings 3, rows 2, flagged 0)"
    }
  })
}

// Why a run has to read the original.
type Occasion = first_run | first_tracks | new_handover | new_hours

// Its last line is still arriving.
const unfinished = "timestamp,lat\n2026-03-05T00:00:00Z,61.5\n2026-03-15T00:00:00Z,61.1"

// Leaves the original, the table and OUT so that the next run has this occasion to read.
fn give_occasion_to_read(occasion: Occasion, option: Str) {
  main_host().run_function(() => io.remove_tree("out"))
  write_file("collars/C1/a.csv", unfinished)
  scenarios.wait(3s)

  set_handovers(Handovers {
    to_rex: if occasion is :new_handover { "2026-03-04" } else { "2026-03-10" },
    rexs_hours: if occasion is :new_hours { 999 } else { 0 },
  })

  match occasion {
    :first_run => {}
    :first_tracks => expect helpers.refile().exit_code == 0
    :new_handover | :new_hours => expect run_command(helpers.command + option).exit_code == 0
  }

  set_handovers(Handovers { rexs_hours: 0 })
}

// Changes the original before each of a run's file operations in turn. The run has to stop with
// nothing changed, or leave what a fresh start would from before the change or from after it.
// Returns how many of the runs stopped.
fn count_stops(occasion: Occasion, option: Str, change: concurrent fn()) -> Int {
  command = helpers.command + option
  fresh = [false, true].map(is_changed => {
    give_occasion_to_read(:first_run, option)
    if is_changed { change() }
    expect run_command(command).exit_code == 0
    files_in("out")
  })

  var stops = 0, operation = 0
  loop {
    operation += 1
    give_occasion_to_read(occasion, option)
    before = files_in("out")
    (result, changed) =
      sim.pause_at_file_operation(operation, 1m, () => run_command(command), _ => change())
    if changed is none { return stops }

    if result.exit_code == 3 {
      expect files_in("out") == before
      stops += 1
    } else {
      expect fresh.has(helpers.trees_in(files_in("out")))
    }

    // Once its last value is finished or rewritten, an old track is set aside.
    next = run_command(command)
    expect next.exit_code == u8(next.stderr.contains("kept set-aside/"))
    expect helpers.trees_in(files_in("out")) == fresh[1]
  }
}

test "lines that are appended stop a run with tracks no more often than one without"
    with scenarios {
  set_time_limit(120s)
  with_one_collar(() => {
    occasion = each(Occasion.all)
    arrival = "5\n2026-03-06T00:00:00Z,61.6\n2026-03-16T00:00:00Z,61.16\n"
    expect count_stops(occasion, " --tracks", () => append(arrival))
      == count_stops(occasion, "", () => append(arrival))
  })
}

test "a rewrite of the readings that a run is using stops it, even if the file only grows"
    with scenarios {
  set_time_limit(120s)
  with_one_collar(() => {
    rewritten = unfinished.replace("61.", "62.") + "\n2026-03-16T00:00:00Z,62.16\n"
    occasion = each(Occasion.all)
    expect count_stops(occasion, " --tracks", () => write_file("collars/C1/a.csv", rewritten)) > 0
  })
}

test "a wrong digest in the index isn't taken for a rewrite, which would stop every run"
    with scenarios {
  with_one_collar(() => {
    give_occasion_to_read(each(:first_tracks, :new_hours), " --tracks")
    saved = scenarios.read_file_bytes("out/.refile/index") else panic("a run has saved it")
    var damaged = index.Index.decode(saved, "/here/collars", "timestamp")
    edit entry = damaged.entries["C1/a.csv"]
    entry.extent.digest = 0
    if edit entry.shares is :summed(shares, _) {
      for edit share in shares { share.digest = 0 }
    }

    write_file("out/.refile/index", damaged.encode())

    if each(false, true) { set_handovers(Handovers { rexs_hours: 999 }) }
    expect refile_with_tracks().exit_code == 0 and files_in("out/tracks") == fresh_tracks("fresh")
  })
}
