// These tests run the real main on a simulated machine.
import server/scenarios { CommandResult, run_command, write_file }

// Runs a scene on a disk that lists these files in this order. It lists the newest first.
fn with_files(paths: Str, scene: fn()) {
  scenarios.run(main, autostart: false, () => {
    for path in reverse paths.split_text(" | ").list() { write_file(path, "sound") }
    scene()
  })
}

test "a book that plays in order everywhere is ready" with scenarios {
  with_files("Heidi/01.mp3 | Heidi/02.mp3 | Heidi/cover.jpg", () => {
    stdout = """
      Heidi: ready
        Player by spelling: plays in order
        Player by spelling, any case: plays in order
        Player by number: plays in order
        Player by listing order: plays in order
        Intended order:
          1  01.mp3
          2  02.mp3


      """
    expect run_command("Heidi") == CommandResult { stdout }
  })
}

test "a scrambled book gets its jumps, gaps, strays and names" with scenarios {
  with_files("Heidi/10.mp3 | Heidi/1.mp3 | Heidi/2.mp3 | Heidi/._1.mp3", () => {
    stdout = """
      Heidi: needs fixing
        Missing: numbers 3 to 9, before "10.mp3"
        Hidden track: "._1.mp3" (some players will play it, so remove it)
        Player by spelling: jumps from "1.mp3" to "10.mp3" instead of "2.mp3"
          The proposed names fix this.
        Player by spelling, any case: jumps from "1.mp3" to "10.mp3" instead of "2.mp3"
          The proposed names fix this.
        Player by number: plays in order
        Player by listing order: starts with "10.mp3" instead of "1.mp3"
          Don't count on renaming. Try copying the tracks to an empty card one by one, in order.
        Intended order, and proposed names in the book's own folder:
          1  1.mp3   ->  01.mp3
          2  2.mp3   ->  02.mp3
          3  10.mp3  ->  10.mp3


      """
    expect run_command("Heidi") == CommandResult { exit_code: 1, stdout }
  })
}

test "an ambiguous book is sent for review" with scenarios {
  with_files("Heidi/1.mp3 | Heidi/2.mp3 | Heidi/Two.mp3", () => {
    stdout = """
      Heidi: needs review
        The names allow more than one order. A * marks where one differs from the first.
        Order 1, the likeliest reading of the names:
          1  1.mp3
          2  2.mp3
          3  Two.mp3
        Order 2, if names with the same number, or with none, go the other way round:
          1  1.mp3
          2  Two.mp3  *
          3  2.mp3  *


      """
    expect run_command("Heidi") == CommandResult { exit_code: 3, stdout }
  })
}

test "a book that can't be read doesn't stop the others" with scenarios {
  with_files("Heidi/a.mp3 | Heidi/b.mp3", () => {
    result = run_command("Lost Heidi")
    expect result.exit_code == 2
    expect result.stderr == "playorder: \"Lost\": no such file or folder\n"
    expect result.stdout.starts_with("Heidi: needs review\n")
    expect run_command("Heidi/a.mp3").exit_code == 2
    expect run_command("").exit_code == 2
  })
}
