// An order that's given in playorder.txt.
import file_details
import io
import system
import server/scenarios { CommandResult, run_command, write_file }
import ./stage { verdicts, with_contents, with_files }

test "a given order is the intended one, and a wrong one fails just its own book" with scenarios {
  paths = "Alice/1.mp3 | Bambi/1.mp3 | Heidi/1.mp3 | Heidi/Interlude.mp3 | Pooh/1.mp3 | Pooh/2.mp3"
  with_files(paths, () => {
    write_file("Alice/playorder.txt", "1.mp3\n2.mp3\n")
    write_file("Bambi/playorder.txt", "1.mp3\n1.mp3\n")
    write_file("Heidi/playorder.txt", "1.mp3\n")
    write_file("Pooh/playorder.txt", "2.mp3\n1.mp3\n")
    stdout = """
      Pooh: needs fixing
        Order given by "playorder.txt"
        Player by number: starts with "1.mp3" instead of "2.mp3"
          The proposed names fix this.
        Intended order, and proposed names for players that sort (all in the book's own folder):
          1  2.mp3  ->  01 - 2.mp3
          2  1.mp3  ->  02 - 1.mp3


      """
    stderr = """
      playorder: "Alice/playorder.txt": line 2 names no track: "2.mp3"
      playorder: "Bambi/playorder.txt": line 2 repeats a track: "1.mp3"
      playorder: "Heidi/playorder.txt": a track is left out: "Interlude.mp3"

      """
    expect run_command("--player number Alice Bambi Heidi Pooh")
      == CommandResult { exit_code: 2, stdout, stderr }
  })
}

test "a given order ends a review and closes the gaps, but strays remain" with scenarios {
  with_files("A/1.mp3 | A/5.mp3 | A/Song.mp3 | A/.x.mp3", () => {
    expect run_command("A").exit_code == 3
    write_file("A/playorder.txt", "1.mp3\n5.mp3\nSong.mp3\n")
    stdout = `{"book":"A","verdict":"needs_fixing","order_given":true,"missing":[],`
      + `"strays":[{"kind":"hidden_track","path":".x.mp3"}],"order":["1.mp3","5.mp3","Song.mp3"],`
      + `"players":[{"player":"number"}],"renames":[],"competing_orders":[]}`
    expect run_command("--json -p number A") == CommandResult { exit_code: 1, stdout: "{stdout}\n" }
  })
}

test "an order that can't be read is never passed over" with scenarios {
  with_files("all/A/1.mp3 | all/B/1.mp3 | all/B/Notes/playorder.txt", () => {
    write_file("all/A/order.txt", "1.mp3\n")
    kind = each(system.FileKind.file, :link, :folder, :pipe)
    scenarios.main_host().run_function(() => {
      match kind {
        :link => file_details.make_symlink("order.txt", "all/A/playorder.txt")
        :folder => io.make_folders("all/A/playorder.txt")
        :pipe => file_details.make_pipe("all/A/playorder.txt", 0o600)
        else => {
          io.save("all/A/playorder.txt", "1.mp3\n")
          file_details.chmod("all/A/playorder.txt", 0o200)
        }
      }
    })

    result = run_command("--library all")
    expect verdicts(result) == ["all/B: ready"]
    expect result.stderr.starts_with(`playorder: "all/A/playorder.txt": `)
    expect result.exit_code == 2
  })
}

test "an order in a library's folder is only for the tracks outside its books" with scenarios {
  with_files("all/Heidi/1.mp3", () => {
    write_file("all/playorder.txt", "a.mp3\nb.mp3\n")
    expect run_command("--library all").exit_code == 0
    write_file("all/a.mp3", "sound")
    expect run_command("--library all").exit_code == 2
    write_file("all/b.mp3", "sound")
    expect verdicts(run_command("-p number --library all")) == ["all/Heidi: ready", "all: ready"]
  })
}

test "a given order goes with its book, so that a survey of the card agrees" with scenarios {
  files: List<(Str, Str)> = [
    ("Oz/Chapter 1-3.mp3", "Chapter 1-3.mp3"),
    ("Oz/Interlude.mp3", "Interlude.mp3"),
    ("Oz/Chapter 4-6.mp3", "Chapter 4-6.mp3"),
    ("Oz/Extras/Song.mp3", "Extras/Song.mp3"),
    (
      "Oz/playorder.txt",
      "\u{feff}Chapter 1-3.mp3\r\nInterlude.mp3\r\n\r\nChapter 4-6.mp3\r\nExtras/Song.mp3",
    ),
    ("card/notes.txt", "mine"),
  ]

  with_contents(files, () => {
    first = """
      Oz: needs fixing
        Order given by "playorder.txt"
        Player by number: jumps from "Chapter 1-3.mp3" to "Chapter 4-6.mp3" instead of "Interlude.mp3"
          The proposed names fix this.
        Intended order, and proposed names for players that sort (all in the book's own folder):
          1  Chapter 1-3.mp3  ->  01 - Chapter 1-3.mp3
          2  Interlude.mp3    ->  02 - Interlude.mp3
          3  Chapter 4-6.mp3  ->  03 - Chapter 4-6.mp3
          4  Extras/Song.mp3  ->  04 - Extras - Song.mp3
        Copied to "card/Oz"


      """
    expect run_command("--player number --copy-to card Oz") == CommandResult { stdout: first }

    second = """
      card/Oz: ready
        Order given by "playorder.txt"
        Player by number: plays in order
        Intended order:
          1  01 - Chapter 1-3.mp3
          2  02 - Interlude.mp3
          3  03 - Chapter 4-6.mp3
          4  04 - Extras - Song.mp3


      """
    expect run_command("--player number --library card") == CommandResult { stdout: second }
  })
}
