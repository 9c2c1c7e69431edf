// These tests run the real main on a simulated machine.
import server/scenarios { CommandResult, run_command }

const header = "collar,animal,fitted,removed\n"

test "a table that puts a collar on two animals is refused" with scenarios {
  table = header + "C1,Luna,2026-03-02,\nC1,Rex,2026-03-05,\n"
  scenarios.run(main, autostart: false, files: [("fittings.csv", table)], () => {
    expect run_command("fittings.csv") == CommandResult {
      exit_code: 2,
      stderr: "refile: the table is refused: line 3: collar C1 is fitted to Rex at "
        + "2026-03-05T00:00:00Z, while line 2 still has it on Luna\n",
    }
  })
}
