// These tests run the real main on a simulated machine.
import server/scenarios { CommandResult, run_command }

const list = "Ann, 1995-06-01, born\nAnn, 2000-06-01, 110\nAnn, 2000-07-01, 131\n"

const expected_report = """
  Ann: used 1 mark, on 2000-06-01

  Set aside 1 line, to check before you paint:
    line 3: Ann, 2000-07-01, 131
      too much growth, as line 2 says 110.0 cm 30 days earlier

  """

fn with_tool(scene: fn()) {
  scenarios.run(main, autostart: false, files: [("marks", list), ("binary", [0xff])], scene)
}

test "reports on a file or on standard input" with scenarios {
  with_tool(() => {
    expect run_command("marks") == CommandResult { stdout: expected_report }
    expect run_command("-", input: list) == CommandResult { stdout: expected_report }
  })
}

test "a number alone is in the chosen units" with scenarios {
  with_tool(() => {
    input = "Ann, 1995-06-01, born\nAnn, 2000-06-01, 43"
    expect run_command("- --units inches", input: input).exit_code == 0
    expect run_command("-", input: input).exit_code == 1
  })
}

test "a list that can't be read" with scenarios {
  with_tool(() => {
    expect run_command("x")
      == CommandResult { exit_code: 2, stderr: "doorframe: \"x\": no such file or folder\n" }
    expect run_command("binary")
      == CommandResult { exit_code: 2, stderr: "doorframe: the list isn't UTF-8 text\n" }
  })
}
