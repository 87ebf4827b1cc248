// Runs the real main on a simulated machine, for main.tests and the main_*.tests files.
import server/scenarios { CommandResult, read_file, run_command, write_file }
import ./lists { pair }
import ./main

pub fn with_tool(scene: fn()) {
  scenarios.run(main.main, autostart: false, files: [("pair", pair)], scene)
}

pub const french_warning = "luncheon: warning: line 9: only Émile lists the language \"French\"\n"

pub fn refusal(message: Str, warnings: Str = "") -> CommandResult {
  CommandResult { exit_code: 1, stderr: "{warnings}luncheon: {message}\n" }
}

// Saves the list and the old plan, and keeps that plan, within any limit. It mustn't be written to.
pub fn keep(list: Str, old_plan: Str, max_moves: Str? = none) -> CommandResult {
  write_file("list", list)
  write_file("monday", old_plan)
  limit = if max_moves is some(typed) { " --max-moves {typed}" } else { "" }
  result = run_command("list --keep monday{limit}")
  expect read_file("monday") == old_plan
  result
}

// Returns the lines under the heading "Changes".
pub fn changes_of(result: CommandResult) -> List<Text> {
  expect result.exit_code == 0
  changes = result.stdout.cut_text("\n\nChanges\n=======\n").1 else panic("there are no changes")
  changes.lines().map(line => Text(line))
}

// Returns the lines under the heading "Left out".
pub fn left_out_of(result: CommandResult) -> List<Text> {
  rest = result.stdout.cut_text("\n\nLeft out\n========\n").1 else panic("there's no such list")
  rest.cut_text("\n\n").0.lines().map(line => Text(line))
}
