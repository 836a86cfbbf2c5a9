// These tests run the real main on a simulated machine. So do those in cases/, by subject.
import server/scenarios { CommandResult, run_command }

const readme: Str = embed "../README.md"
const example: Str = embed "../examples/report.txt"
const example_report: Str = embed "../examples/report.out"

fn with_tool(scene: fn()) {
  scenarios.run(main, autostart: false, files: [("report.txt", example)], scene)
}

test "reports on a file or on standard input" with scenarios {
  with_tool(() => {
    expected = CommandResult { exit_code: 1, stdout: example_report }
    expect run_command("report.txt") == expected
    expect run_command("", input: example) == expected
    expect run_command("-", input: example.replace("\n", "\r\n")) == expected
  })
}

// The indented lines of README.md that follow these words.
fn shown_after(words: Str) -> Text {
  rest = (readme.cut_text("{words}\n\n").1 else panic("README.md has these words")).lines()
  end = rest.find_where(line => not line.is_empty() and not line.starts_with("    ")) else rest.size
  rest[..end].map(line => line.trim_prefix("    ")).join("\n")
}

test "README.md's table gets the report that it shows" with scenarios {
  with_tool(() => {
    scenarios.write_file("visits.txt", shown_after("as visits.txt:"))
    expect run_command("visits.txt")
      == CommandResult { exit_code: 1, stdout: shown_after("prints this report:") }
  })
}

test "rounding is no excuse for counts" with scenarios {
  with_tool(() => {
    table = "a  10\nb  20\nTotal  31\n"
    expect run_command("", input: table).exit_code == 0
    strict = run_command("--counts", input: table)
    expect strict.exit_code == 1 and strict.stdout.contains("rounding can explain none of it")
  })
}

test "questions alone have their own exit code" with scenarios {
  with_tool(() => {
    expect run_command("", input: "a  40\nb  50\nAll  46\n").exit_code == 3
  })
}

test "says so if there are no tables, or no file" with scenarios {
  with_tool(() => {
    expect run_command("", input: "Just prose.").stdout.starts_with("No tables were found")
    expect run_command("x")
      == CommandResult { exit_code: 2, stderr: "totals: \"x\": no such file or folder\n" }
  })
}

pub fn expect_report(manuscript: Str, printed: Str, exit_code: u8, args: Str = "") {
  with_tool(() => {
    expect run_command(args, input: manuscript)
      == CommandResult { exit_code, stdout: "{printed}\n" }
  })
}
