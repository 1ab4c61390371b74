// These tests run the real main on a simulated machine.
import server/scenarios { CommandResult, run_command }

const example: Str = embed "../examples/platform.json"
const example_report: Str = embed "../examples/platform.out"

fn with_tool(scene: fn()) {
  scenarios.run(main, autostart: false, files: [("platform.json", example)], scene)
}

test "plans the example, from a file or from standard input" with scenarios {
  with_tool(() => {
    expected = CommandResult { stdout: example_report }
    expect run_command("platform.json") == expected
    expect run_command("-", input: example) == expected
  })
}

test "a mistake in the file exits with 1, and a wrong command with 2" with scenarios {
  with_tool(() => {
    expect run_command("-", input: example.replace("N-2", "N-1"))
      == CommandResult { exit_code: 1, stderr: "liftgas: two wells are named \"N-1\"\n" }
    expect run_command("x")
      == CommandResult { exit_code: 2, stderr: "liftgas: \"x\": no such file or folder\n" }
    expect run_command("").exit_code == 2
    expect run_command("--help").stdout.contains("usage")
  })
}
