// These tests run the real main on a simulated machine.
import json
import server/scenarios { CommandResult, run_command, start_command }
import ./samples { example, job_with, plain_band }

fn with_tool(scene: fn()) {
  scenarios.run(main, autostart: false, files: [("in.json", example)], scene)
}

test "the command reads a file or standard input" with scenarios {
  with_tool(() => {
    result = run_command("in.json")
    expect result.exit_code == 0 and result.stdout.contains("front / ends: level 7.0, too dark.")
    expect run_command("-", input: example) == result
  })
}

test "a mistake gets a message and an exit code, and no sheet" with scenarios {
  with_tool(() => {
    expect run_command("-", input: example.replace(`"back"`, `"front"`))
      == CommandResult { exit_code: 1, stderr: "lighten: two sections are named \"front\"\n" }
    no_bowl = `"bowls": { "most": 0, "mix_minutes": 2, "use_within_minutes": 15 }, "sections"`
    expect run_command("-", input: example.replace(`"sections"`, no_bowl))
      == CommandResult { exit_code: 1, stderr: "lighten: bowls.most: must be 1 to 20\n" }
    no_time = `"apply_minutes": 3, "leave_on_minutes": 0`
    expect run_command("-", input: example.replace(`"apply_minutes": 3`, no_time))
      == CommandResult {
        exit_code: 1,
        stderr: "lighten: sections[0].bands[0].leave_on_minutes: must be 1 to 1440\n",
      }

    expect run_command("x")
      == CommandResult { exit_code: 2, stderr: "lighten: \"x\": no such file or folder\n" }
    expect run_command("").exit_code == 2
    expect run_command("--help").stdout.contains("usage")
  })
}

test "two bands whose names read the same are refused" with scenarios {
  with_tool(() => {
    expect run_command("-", input: example.replace(`"lengths"`, `" Roots"`)) == CommandResult {
      exit_code: 1,
      stderr: "lighten: two bands of \"back\" are named \" Roots\"\n",
    }
  })
}

test "the command prints the whole sheet" with scenarios {
  var request = job_with([
    job.Band { ..plain_band(), name: "roots", celsius: 32 },
    job.Band { ..plain_band(), level: 3 },
    job.Band { ..plain_band(), name: "ends", level: 9, damage: 60 },
  ])
  request.limits.contact_minutes = 30
  expected = """
    Target: level 8.0, give or take 0.3
    Limits: 30 minutes of contact, damage 50.0

    MISSES THE TARGET: 2 of 3 bands
      back / lengths: level 7.4, too dark. The contact limit is too short for it, even with a fresh bowl.
      back / ends: level 9.0, too light. It's that light already.
    WARNING: back / ends is already over the damage limit. Keep lightener off it.

    TIMETABLE, in minutes from mixing the bowl
    From  To  Do     Where
       0   2  apply  back / lengths
       2  14  wait
      14  16  apply  back / roots
      16  28  wait
      28  30  RINSE  back

    PREDICTIONS
    Band            Contact  Level now  Level after  Warmth left  Damage
    back / roots     16 min        5.0          8.0          4.6    20.3
    back / lengths   30 min        3.0          7.4          4.5    19.6  MISS
    back / ends        none        9.0          9.0          7.0    60.0  MISS

    """
  with_tool(() => {
    expect run_command("-", input: json.encode(request)) == CommandResult { stdout: expected }
  })
}

test "a sheet that couldn't be written is a failure" with scenarios {
  with_tool(() => {
    process = start_command("in.json")
    process.close_output()
    expect process.wait_for_exit(1m) == 3
  })
}
