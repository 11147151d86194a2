// Runs the real main on a simulated machine. The tests that do so are in commands/, grouped by what
// they show, and commands/folders.tests has the way that they describe a library.
import server/scenarios { CommandResult, run_command, write_file }

// Runs a command line on a machine that has these files, by their names, in the folder gym.
pub fn run_with_files(files: Map<Text, Text>, line: Str) -> CommandResult {
  var result = CommandResult {}
  scenarios.run(main, autostart: false, () => {
    for name, text in files { write_file("gym/{name}", text) }
    result = run_command(line)
  })

  result
}

pub fn printed(lines: [Text]) -> CommandResult { CommandResult { stdout: lines.join("\n") + "\n" } }

pub fn refusal(message: Str, exit_code: u8 = 2) -> CommandResult {
  CommandResult { exit_code, stderr: "smooth-joins: {message}\n" }
}
