// How the command ends when the fault isn't in the tables.
import server/scenarios { CommandResult, remove_file, run_command, start_command }
import ./lab { example, lab_with, run, run_plan, titanium_rates, with_lab }

test "a wrong option or a missing file exits with 2" with scenarios {
  expect run(example(), each("lab", "lab --factor -1", "lab --factor 0.0001")).exit_code == 2
  expect run(example(), "x --factor 8")
    == CommandResult { exit_code: 2, stderr: "cooling: \"x/places.csv\": no such file or folder\n" }
}

test "a folder with no stays.csv exits with 2, and names it" with scenarios {
  with_lab(lab_with(titanium_rates, ["rod,titanium,300"], []), () => {
    remove_file("lab/stays.csv")
    expect run_command("lab --factor 8") == CommandResult {
      exit_code: 2,
      stderr: "cooling: \"lab/stays.csv\": no such file or folder\n",
    }
  })
}

test "a wrong date for the plan exits with 2" with scenarios {
  date = each(
    "",
    "soon",
    "2026-02-29",
    "2026-11-20T00:00",
    "2026-11-20T0:00:00",
    "2026-1-2",
    "10000-01-01",
  )
  expect run_plan(example(), date) is CommandResult { exit_code: 2, stdout: "", .. }
}

test "a reader that goes away ends the tool with 141" with scenarios {
  with_lab(example(), () => {
    process = start_command("lab --factor 8")
    process.close_output()
    expect process.wait_for_exit(1m) == 141
  })
}
