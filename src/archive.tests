// Runs the program with things in COLLARS that aren't originals.
import server/scenarios { CommandResult, write_file }
import ./helpers { files_in, link, readings }
import ./scenes { study_tree, with_built_study, with_one_collar, with_study }

test "a link among the originals is skipped, so its readings aren't filed twice" with scenarios {
  with_study(() => {
    helpers.make_link("collars/C1/latest.csv", "c.csv")
    result = helpers.refile()
    expect result.exit_code == 1
    expect result.stderr
      == "refile: skipped C1/latest.csv: it isn't a regular file in a collar's folder\n"
    expect files_in("out") == study_tree()
  })
}

test "a lost+found at the top of COLLARS is ignored, whether or not it can be read" with scenarios {
  with_one_collar(() => {
    write_file("collars/C1/a.csv", "timestamp,lat\n2026-03-05 08:00:00,61.2\n")
    write_file("collars/C1/b.csv", "timestamp,lat\n2026-03-15 08:00:00,61.3\n")
    write_file("collars/lost+found/12", "scraps\n")
    mode = each(0, 0o700)
    scenarios.main_host().run_function(() => file_details.chmod("collars/lost+found", mode))

    expect helpers.refile() == CommandResult {
      stdout: "linked animals/Luna/C1/period-1/a.csv\nlinked animals/Rex/C1/period-1/b.csv\n"
        + "read 2 of 2 originals: 2 made, 0 removed, 0 unchanged\n",
    }
  })
}

table Ignored      | path: Str {
  lost_and_found   | "lost+found"
  hidden_collar    | ".trash"
  hidden_subfolder | "C1/.partial"
}

type Occupant = file | link | folder | unreadable_folder

// Earlier releases filed what was in lost+found, so the trees may have links into it.
test "whatever has an ignored name in COLLARS, it isn't filed and never stops a run"
    with scenarios {
  with_built_study(() => {
    (name, occupant) = (each(Ignored.all).path, each(Occupant.all))
    was_linked = occupant is :folder | :unreadable_folder and each(false, true)
    collars: Path = "collars"
    at = collars.inside(name) else panic("it's a relative path")
    match occupant {
      :file => write_file("collars/{name}", readings([6]))
      :link => helpers.make_link(at, "/here/collars/C2")
      :folder | :unreadable_folder => write_file("collars/{name}/12", readings([6]))
    }

    if occupant is :unreadable_folder {
      scenarios.main_host().run_function(() => file_details.chmod(at, 0))
    }

    var expected = study_tree(), warning = ""
    if was_linked {
      unworn: Path = "out/unworn"
      folder = unworn.inside(name) else panic("it's a relative path")
      scenarios.main_host().run_function(() => io.make_folders(folder))
      helpers.make_link("{folder}/12", "/here/collars/{name}/12")
      expected["set-aside/1/unworn/{name}/12"] = link("{name}/12")
      warning = "refile: kept set-aside/1/unworn/{name}/12, which no original accounts for\n"
    }

    expect helpers.refile() == CommandResult {
      exit_code: u8(was_linked),
      stdout: "read 0 of 4 originals: 0 made, 0 removed, 6 unchanged\n",
      stderr: warning,
    }

    expect files_in("out") == expected
  })
}

test "only that very name is ignored, and only at the top of COLLARS" with scenarios {
  with_study(() => {
    path = each("C1/lost+found", "C1/lost+found/a.csv", "lost+found2/a.csv")
    write_file("collars/{path}", readings([1]))
    expect helpers.refile().exit_code == 0
    expect files_in("out").get("unworn/{path}") == link(path)
  })
}
