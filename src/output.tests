// Compares who can read a piece, after any changes to its original's permissions, with a fresh
// start. The simulated disk has no ACLs, so those are in test/acl.py.
import server/scenarios { main_host, run_command, write_file }
import ./helpers
import ./main

const original: Path = "collars/C1/a.csv"

type Id = Int where 0 <= it <= 2
type Change = user(Id) | group(Id) | mode(group_reads: Bool, others_read: Bool)
type Changes = List<Change> where it.size <= 4

fn apply(change: Change) {
  main_host().run_function(() => match change {
    :user(id) => file_details.chown(original, id, none)
    :group(id) => file_details.chown(original, none, id)
    :mode(group_reads, others_read) =>
      file_details.chmod(original, 0o600 + 0o040 * Int(group_reads) + 0o004 * Int(others_read))
  })
}

fn piece_in(out: Path) -> (Int, Int, Int) { helpers.permissions_of("{out}/unworn/C1/a.csv") }

fn run_as(user: Id) { main_host().edit_disk(disk => disk.user = user) }

test "a piece always has the readers that a fresh start would give it" (user: Id, changes: Changes)
    with scenarios {
  set_time_limit(120s)
  scenarios.run(main.main, autostart: false, () => {
    helpers.set_table(["C1,Luna,2026-03-05,"])
    write_file("collars/C1/a.csv", helpers.readings([4, 5]))
    run_as(user)
    expect helpers.refile().exit_code == 0

    for number, change in changes {
      before = piece_in("out")
      run_as(0)
      apply(change)
      run_as(user)

      report = helpers.refile().stdout
      expect run_command("fittings.csv collars fresh-{number}").exit_code == 0
      fresh = piece_in("fresh-{number}")
      expect piece_in("out") == fresh
      (_, _, mode) = fresh
      expect mode & 0o333 == 0
      expect report.contains(" 0 made") == (fresh == before)
      expect not main_host().run_function(() => io.exists("out/.refile/drafts"))
    }
  })
}
