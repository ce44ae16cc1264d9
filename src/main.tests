// These tests run the real main on a simulated machine.
import server/scenarios { run_command }

test "a seed has to be a number" with scenarios {
  scenarios.run(main, autostart: false, () => {
    expect run_command("--seed 1").stdout.contains("The timetable is printed in")
    expect run_command("--seed soon").exit_code == 2
  })
}
