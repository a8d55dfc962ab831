// Helpers for the tests that run the real main on a simulated machine. main.tests has those of the
// command line, and each file named *_commands.tests has those of one job.
import server/scenarios { CommandResult }
import ./main
import ./printouts
import ./samples { office }

pub fn with_tool(scene: fn()) {
  scenarios.run(main.main, autostart: false, files: [("office.room", office)], scene)
}

pub fn impossible(reasons: [Str]) -> CommandResult {
  lines = reasons.map(reason => "  - {reason}\n").join("")
  CommandResult { exit_code: 1, stderr: "rack-layout: no layout is possible:\n{lines}" }
}

pub fn not_found(fault: Str) -> CommandResult {
  stderr = """
    rack-layout: no layout was found. In the closest attempt:
      - {fault}
    Ease one of those limits, or search for longer with --effort.

    """
  CommandResult { exit_code: 1, stderr }
}

pub fn refusal(message: Str) -> CommandResult {
  CommandResult { exit_code: 2, stderr: "rack-layout: {message}\n" }
}

// The report of a run that has to have succeeded, from the section with this title on.
pub fn report_from(title: Str, run: CommandResult) -> Text {
  expect run.exit_code == 0 and run.stderr == ""
  printouts.heading(title) + printouts.cut_at(run.stdout, title).1
}
