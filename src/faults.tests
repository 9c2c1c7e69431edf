// Runs the program through kills, power cuts and failing disks, and beside another run.
import file_details
import server/scenarios { check_concurrent, read_file, write_file }
import ./helpers { files_in, fresh_tracks, readings, refile_with_tracks }
import ./scenes {
  Handovers, set_handovers, study, study_tree, three_animals, with_built_study, with_study,
  with_three_animals,
}

test "an original that can't be read leaves the old trees" with scenarios {
  with_built_study(() => {
    set_handovers(Handovers { ..study, to_rex: "2026-03-06" })
    scenarios.main_host().run_function(() => file_details.chmod("collars/C1/c.csv", 0))
    expect helpers.refile().exit_code == 3
    expect files_in("out") == study_tree()
  })
}

test "a full disk leaves the old trees" with scenarios {
  with_built_study(() => {
    set_handovers(Handovers { ..study, to_rex: "2026-03-06" })
    scenarios.main_host().edit_disk(disk => disk.free_bytes = readings([5]).size)
    expect helpers.refile().exit_code == 3
    expect files_in("out") == study_tree()
    expect files_in("out/.refile/drafts").is_empty()
  })
}

// Returns every reading in the trees, following links.
fn filed_readings() -> List<Text> {
  files_in("out").values().flat_map(held => {
    contents = if held.strip_prefix("-> /here/") is some(original) {
      read_file(original) else panic("a link leads nowhere")
    } else {
      held
    }

    contents.lines().filter(line => line.starts_with("2026")).map(line => copy line)
  })
}

test "whatever fails, no reading is in two places, and the next run finishes" with scenarios {
  set_time_limit(120s)
  with_study(() => {
    originals = files_in("collars")
    if each(false, true) {
      set_handovers(Handovers { ..study, to_rex: "2026-03-06" })
      expect helpers.refile().exit_code == 0
      set_handovers(study)
    }

    exit_code = simulate(() => helpers.refile()).exit_code
    filed = filed_readings()
    expect Set.of(filed).size == filed.size

    if exit_code != 0 { expect helpers.refile().exit_code == 0 }
    scenarios.power_loss()
    expect files_in("out") == study_tree()
    expect files_in("collars") == originals
  })
}

test "whatever fails, a correction can be withdrawn before it's finished" with scenarios {
  set_time_limit(120s)
  with_built_study(() => {
    set_handovers(Handovers { ..study, to_rex: "2026-03-06" })
    _ = simulate(() => helpers.refile())

    set_handovers(study)
    expect helpers.refile().exit_code == 0
    scenarios.power_loss()
    expect files_in("out") == study_tree()
  })
}

test "whatever fails, a file that's being set aside is kept" with scenarios {
  set_time_limit(120s)
  with_built_study(() => {
    write_file("out/animals/Luna/notes.txt", "mine")
    _ = simulate(() => helpers.refile())
    _ = helpers.refile()
    scenarios.power_loss()
    expect files_in("out/set-aside").values().has("mine")
  })
}

test "whatever fails, tracks are whole and share no reading, and the next run finishes"
    with scenarios {
  set_time_limit(120s)
  with_three_animals(() => {
    before = fresh_tracks("before")
    if each(true, false) { expect refile_with_tracks().exit_code == 0 }

    // A reading moves back to Luna, and all of Ulv's go to Rex.
    set_handovers(Handovers { ..three_animals, to_rex: "2026-03-15", off_rex: "2026-03-30" })
    after = fresh_tracks("after")
    exit_code = simulate(() => refile_with_tracks()).exit_code

    left = files_in("out/tracks")
    expect left.all((name, text) => before.get(name) == text or after.get(name) == text)
    times = left.values()
      .flat_map(text => text.lines()[1..].map(row => row.cut(',').1.map(rest => copy rest)))
    expect Set.of(times).size == times.size

    is_withdrawn = each(false, true)
    if is_withdrawn { set_handovers(three_animals) }
    if exit_code != 0 or is_withdrawn { expect refile_with_tracks().exit_code == 0 }
    scenarios.power_loss()
    expect files_in("out") == files_in(if is_withdrawn { "before" } else { "after" })
  })
}

test "whatever fails, a track with the last copy of a reading is kept" with scenarios {
  set_time_limit(120s)
  with_three_animals(() => {
    expect refile_with_tracks().exit_code == 0
    track = files_in("out")["tracks/Luna.csv"]
    helpers.remove("collars/C1/4.csv")
    _ = simulate(() => helpers.refile())
    _ = helpers.refile()
    scenarios.power_loss()
    expect files_in("out/set-aside").values().has(track)
  })
}

test "two runs at once act as if one came after the other" with scenarios {
  set_time_limit(120s)
  with_study(() => {
    write_file("other.csv", "collar,animal,fitted,removed\nC1,Rex,2026-03-02,2026-03-11")
    check_concurrent(helpers.command, "other.csv collars out", busy: ["another run is using OUT"])
  })
}

test "two runs at once leave the tracks as if one came after the other" with scenarios {
  set_time_limit(120s)
  with_three_animals(() => {
    write_file("other.csv", "collar,animal,fitted,removed\nC1,Rex,2026-03-02,2026-03-11")
    scenarios.check_concurrent("{helpers.command} --tracks", "other.csv collars out", busy: [
      "another run is using OUT",
    ])
  })
}
