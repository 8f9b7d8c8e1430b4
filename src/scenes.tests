// What main.tests and the main_*.tests files share, to run the real main on a simulated machine.
import server/scenarios { CommandResult }
import ./main

// Runs a scene on a machine whose s.txt has these lines.
pub fn with_scenario(lines: [Str], scene: fn()) {
  scenarios.run(main.main, autostart: false, files: [("s.txt", as_text(lines))], scene)
}

pub fn as_text(lines: [Str]) -> Text { lines.map(line => "{line}\n").join("") }

pub fn complete(lines: [Str]) -> CommandResult { CommandResult { stdout: as_text(lines) } }

pub fn incomplete(lines: [Str]) -> CommandResult {
  CommandResult { exit_code: 1, stdout: as_text(lines), stderr: "incomplete\n" }
}

pub fn refused(message: Str) -> CommandResult {
  CommandResult { exit_code: 2, stderr: "{message}\n" }
}

pub const one_report: List<Str> = [
  "scan east 0 ok r=100:1",
  "scan east 0 ok r=100:1",
  "parse east r 100:1 0 ok Ruiz 55",
]

pub const two_reports: List<Str> = [
  "scan w 0 ok p=5:1 q=6:1",
  "scan w 0 ok p=5:1 q=6:1",
  "parse w p 5:1 0 ok Lee 70",
  "parse w q 6:1 0 ok Kim 65",
]
