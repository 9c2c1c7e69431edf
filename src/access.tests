// Runs the program to see who can read its pieces and tracks. output.tests has generated changes.
import server/scenarios { main_host }
import ./helpers { lines_of, permissions_of, refile_with_tracks }
import ./scenes { with_built_study, with_study, with_three_animals }

test "a piece follows its original's permissions" with scenarios {
  with_built_study(() => {
    scenarios.main_host().run_function(() => file_details.chmod("collars/C1/c.csv", 0o600))
    expect helpers.refile().stdout.ends_with(": 3 made, 0 removed, 3 unchanged\n")
    expect permissions_of("out/unworn/C1/c.csv") == (0, 0, 0o400)
  })
}

test "a piece follows its original to another owner and group" with scenarios {
  with_built_study(() => {
    scenarios.main_host().run_function(() => file_details.chown("collars/C1/c.csv", 7, 50))
    expect helpers.refile().stdout.ends_with(": 3 made, 0 removed, 3 unchanged\n")
    expect permissions_of("out/unworn/C1/c.csv") == (7, 50, 0o444)
  })
}

test "a piece that can't have its original's group is private, and isn't rebuilt" with scenarios {
  with_study(() => {
    scenarios.main_host().run_function(() => {
      file_details.chown("collars/C1/c.csv", 7, 50)
      file_details.chmod("collars/C1/c.csv", 0o640)
    })

    scenarios.main_host().edit_disk(disk => disk.user = 7)

    expect helpers.refile().exit_code == 0
    expect permissions_of("out/unworn/C1/c.csv") == (7, 0, 0o400)
    expect helpers.refile().stdout == "read 1 of 4 originals: 0 made, 0 removed, 6 unchanged\n"
  })
}

test "a track has its originals' permissions if they agree, and is otherwise private"
    with scenarios {
  with_three_animals(() => {
    expect refile_with_tracks().exit_code == 0
    expect permissions_of("out/tracks/Luna.csv") == (0, 0, 0o444)

    (group, mode) = each((0, 0o640), (50, 0o644))
    for name, expected in Map.of_pairs([("full", (0, 0, 0o400)), ("4", (0, group, mode & 0o444))]) {
      main_host().run_function(() => {
        file_details.chown("collars/C1/{name}.csv", none, group)
        file_details.chmod("collars/C1/{name}.csv", mode)
      })

      expect helpers.refile().exit_code == 0
      expect permissions_of("out/tracks/Luna.csv") == expected
        and permissions_of("out/tracks/Rex.csv") == (0, 0, 0o400)
    }

    main_host().run_function(() => file_details.chmod("out/tracks/Rex.csv", 0o666))
    expect helpers.refile().exit_code == 0
    expect permissions_of("out/tracks/Rex.csv") == (0, 0, 0o400)

    helpers.remove("out/.refile/index")
    expect lines_of(helpers.refile()) == ["read 4 of 4 originals: 0 made, 0 removed, 9 unchanged"]
  })
}
