// Runs the real main on a simulated machine, for the tests in command/, which has a file for each
// feature.
import server/scenarios { CommandResult, run_command }

// The machine starts with the brief in a file called "in".
pub fn with_brief(text: Str, scene: fn()) {
  scenarios.run(main, autostart: false, files: [("in", text)], scene)
}

// It's for a scene that brings its own briefs, by `answer_to`.
pub fn with_machine(scene: fn()) { with_brief("", scene) }

// The page is empty if none was saved.
pub data Answer { command: CommandResult, page: Text }

// Replaces the brief and runs `design` on it, saving the page over an empty file.
pub fn answer_to(text: Str, options: Str = "") -> Answer {
  scenarios.write_file("in", text)
  scenarios.write_file("out", "")
  command = run_command("design in --html out {options}")
  Answer { command, page: scenarios.read_file("out") else "" }
}
