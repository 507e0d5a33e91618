// These tests run the real main on a simulated machine.
import server/scenarios { CommandResult, run_command }

const example: Str = embed "../examples/regrowth.json"

fn with_tool(scene: fn()) {
  scenarios.run(main, autostart: false, files: [("in.json", example)], scene)
}

test "reads a file or standard input" with scenarios {
  with_tool(() => {
    expect run_command("in.json") == CommandResult { stdout: "2 sections\n" }
    expect run_command("-", input: example) == run_command("in.json")
  })
}

test "a mistake gets a message and an exit code, and no sheet" with scenarios {
  with_tool(() => {
    expect run_command("-", input: example.replace(`"back"`, `"front"`))
      == CommandResult { exit_code: 1, stderr: "lighten: two sections are named \"front\"\n" }
    expect run_command("x")
      == CommandResult { exit_code: 2, stderr: "lighten: \"x\": no such file or folder\n" }
    expect run_command("").exit_code == 2
    expect run_command("--help").stdout.contains("usage")
  })
}
