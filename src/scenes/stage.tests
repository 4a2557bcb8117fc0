// Sets up the simulated machine on which a scene runs the real main, and reads what came of it.
import io
import system
import server/scenarios { CommandResult, write_file }
import ../main

// Runs a scene on a disk that lists these files in this order. It lists the newest first.
pub fn with_files(paths: Str, scene: fn()) {
  scenarios.run(main.main, autostart: false, () => {
    for path in reverse paths.split_text(" | ").list() { write_file(path, "sound") }
    scene()
  })
}

// Runs a scene on a disk that has these files, each with what it holds.
pub fn with_contents(files: [(Str, Str)], scene: fn()) {
  scenarios.run(main.main, autostart: false, () => {
    for (path, text) in files { write_file(path, text) }
    scene()
  })
}

// The first line of each book's report.
pub fn verdicts(result: CommandResult) -> List<Text> {
  result.stdout.lines().filter(line => not line.is_empty() and line[0] != ' ').map(line => "{line}")
}

// The lines about copies.
pub fn copy_lines(result: CommandResult) -> Text {
  starts = ["Cop", "Not copied", "Already in", "Names"]
  lines = result.stdout.lines().map(line => line.trim())
  lines.filter(line => starts.any(start => line.starts_with(start))).join(" | ")
}

// Every file below a folder, with what it holds.
pub fn files_in(folder: Str) -> Text {
  scenarios.main_host().run_function(() => {
    io
      .walk(system.any_path(folder), _ => true)
      .filter(entry => entry.stat.kind == :file)
      .map(entry => "{entry.name}={io.read_text(entry.path)}")
      .join(" | ")
  })
}
