// Which books are copied to a card, what their copies hold, and what's said of them.
import file_details
import json
import server/scenarios { CommandResult, run_command }
import ./stage { copy_lines, files_in, with_contents, with_files }

test "a book is copied in order, and then each of its library's is dealt with" with scenarios {
  files: List<(Str, Str)> = [
    ("Stories/Heidi/CD1/1.mp3", "one"),
    ("Stories/Heidi/CD1/2.mp3", "two"),
    ("Stories/Heidi/CD2/1.mp3", "three"),
    ("Stories/Heidi/Epilogue.mp3", "four"),
    ("Stories/Heidi/CD1/._1.mp3", "fork"),
    ("Stories/Heidi/cover.jpg", "picture"),
    ("Stories/Alice/Chapter 1.mp3", "one"),
    ("Stories/Alice/Bonus.mp3", "two"),
    ("Stories/Bambi/01.mp3", "one"),
    ("Stories/Bambi/03.mp3", "three"),
    ("Stories/Pooh/01.mp3", "one"),
    ("Stories/Toad: Tales/1 River.mp3", "one"),
    ("Stories/Toad: Tales/2 Road.mp3", "two"),
    ("Stories/Jingle.mp3", "tune"),
    ("card/POOH/notes.txt", "mine"),
  ]

  with_contents(files, () => {
    stories = files_in("Stories")
    first = """
      Stories/Heidi: needs fixing
        Hidden track: "CD1/._1.mp3" (some players will play it, so remove it)
        Player by number: starts with "Epilogue.mp3" instead of "CD1/1.mp3"
          The proposed names fix this.
        Intended order, and proposed names for players that sort (all in the book's own folder):
          1  CD1/1.mp3     ->  01 - CD1 - 1.mp3
          2  CD1/2.mp3     ->  02 - CD1 - 2.mp3
          3  CD2/1.mp3     ->  03 - CD2 - 1.mp3
          4  Epilogue.mp3  ->  04 - Epilogue.mp3
        Copied to "card/Heidi"


      """
    expect run_command("--player number --copy-to card Stories/Heidi")
      == CommandResult { stdout: first }

    second = """
      Stories/Alice: needs review
        The names allow more than one order. A * marks where one differs from the first.
        Order 1, the likeliest reading of the names:
          1  Chapter 1.mp3
          2  Bonus.mp3
        Order 2, if names that lack a number go on the other side of those that have it:
          1  Bonus.mp3  *
          2  Chapter 1.mp3  *
        Not copied: it needs review

      Stories/Bambi: needs fixing
        Missing: number 2, before "03.mp3"
        Player by number: plays in order
        Intended order:
          1  01.mp3
          2  03.mp3
        Not copied: it may not be whole

      Stories/Heidi: needs fixing
        Hidden track: "CD1/._1.mp3" (some players will play it, so remove it)
        Player by number: starts with "Epilogue.mp3" instead of "CD1/1.mp3"
          The proposed names fix this.
        Intended order, and proposed names for players that sort (all in the book's own folder):
          1  CD1/1.mp3     ->  01 - CD1 - 1.mp3
          2  CD1/2.mp3     ->  02 - CD1 - 2.mp3
          3  CD2/1.mp3     ->  03 - CD2 - 1.mp3
          4  Epilogue.mp3  ->  04 - Epilogue.mp3
        Already in "card/Heidi"

      Stories/Pooh: ready
        Player by number: plays in order
        Intended order:
          1  01.mp3
        Not copied: "card/Pooh" is taken

      Stories/Toad: Tales: ready
        Player by number: plays in order
        Intended order:
          1  1 River.mp3
          2  2 Road.mp3
        Copied to "card/Toad_ Tales"

      Stories: ready
        Player by number: plays in order
        Intended order:
          1  Jingle.mp3
        Not copied: it's outside the library's books


      """
    expect run_command("--player number --library --copy-to card Stories")
      == CommandResult { exit_code: 3, stdout: second }

    third = """
      card/Heidi: ready
        Player by spelling: plays in order
        Player by spelling, any case: plays in order
        Player by number: plays in order
        Intended order:
          1  01 - CD1 - 1.mp3
          2  02 - CD1 - 2.mp3
          3  03 - CD2 - 1.mp3
          4  04 - Epilogue.mp3

      card/Toad_ Tales: ready
        Player by spelling: plays in order
        Player by spelling, any case: plays in order
        Player by number: plays in order
        Intended order:
          1  01 River.mp3
          2  02 Road.mp3


      """
    expect run_command(`-p spelling -p caseless-spelling -p number card/Heidi "card/Toad_ Tales"`)
      == CommandResult { stdout: third }

    expect files_in("Stories") == stories
    expect files_in("card")
      == "Heidi/01 - CD1 - 1.mp3=one | Heidi/02 - CD1 - 2.mp3=two"
        + " | Heidi/03 - CD2 - 1.mp3=three | Heidi/04 - Epilogue.mp3=four | POOH/notes.txt=mine"
        + " | Toad_ Tales/01 River.mp3=one | Toad_ Tales/02 Road.mp3=two"
  })
}

test "a book with a possible track isn't copied, nor is one over other bytes" with scenarios {
  files: List<(Str, Str)> = [
    ("Bambi/01.mp3", "one"),
    ("Bambi/02.mp3.part", "tw"),
    ("Pooh/01.mp3", "one"),
    ("Pooh/02.mp3", "two"),
    ("card/Pooh/01.mp3", "one"),
    ("card/Pooh/02.mp3", "TWO"),
  ]

  with_contents(files, () => {
    stdout = """
      Bambi: needs fixing
        Possible track: "02.mp3.part" (it may be part of the story, so convert, finish or remove it)
        Player by number: plays in order
        Intended order:
          1  01.mp3
        Not copied: it may not be whole

      Pooh: ready
        Player by number: plays in order
        Intended order:
          1  01.mp3
          2  02.mp3
        Not copied: "card/Pooh" is taken


      """
    expect run_command("--player number --copy-to card Bambi Pooh")
      == CommandResult { exit_code: 1, stdout }
    expect files_in("card") == "Pooh/01.mp3=one | Pooh/02.mp3=TWO"
  })
}

test "JSON names each outcome, and the outcome gives the exit code" with scenarios {
  paths = "all/A/a.mp3 | all/A/b.mp3 | all/B/1.mp3 | all/B/3.mp3 | all/C/1.mp3 | all/C/.1.mp3"
  with_files("{paths} | all/D/1.mp3 | all/1.mp3 | card/d", () => {
    for (arguments, outcome, exit_code) in [
      ("all/A", "needs_review", 3),
      ("all/B", "not_whole", 1),
      ("all/C", "copied", 0),
      ("all/C", "already_there", 0),
      ("all/D", "name_taken", 1),
      ("--library all/D", "loose", 1),
    ] {
      result = run_command("--json --copy-to card {arguments}")
      expect json.parse(result.stdout).at("copy").text() == outcome
      expect result.exit_code == exit_code
    }
  })
}

test "a copy is named for the book's own folder, however that's reached" with scenarios {
  with_files("Heidi/CD1/1.mp3 | card/notes.txt", () => {
    scenarios.main_host().run_function(() => file_details.make_symlink("Heidi", "latest"))
    path = each("Heidi/", "Heidi/.", "Heidi/CD1/..", "latest")
    expect copy_lines(run_command("-p number --copy-to card {path}")) == `Copied to "card/Heidi"`
  })
}

test "a card inside a folder to survey, or one that isn't a folder, only gets an error"
    with scenarios {
  with_files(
    "Pooh/01.mp3 | Heidi/01.mp3 | Heidi/card/.playorder-unfinished/1.txt | notes.txt",
    () => {
      before = files_in(".")
      path = each("Pooh/../Heidi/card", "Heidi", "lost", "notes.txt")
      result = run_command("--player number --copy-to {path} Pooh Heidi")
      expect result.exit_code == 2 and result.stdout == "" and result.stderr.contains(path)
      expect files_in(".") == before
    },
  )
}

test "a new copy is only said to play by listing if the card lists it so" with scenarios {
  with_files("A/1.mp3 | B/1.mp3 | B/2.mp3 | card/notes.txt", () => {
    one = run_command("--copy-to card/ A")
    expect copy_lines(one) == `Copied to "card/A" | Copy by listing: plays in order`
    expect one.exit_code == 0

    // This disk lists the newest first.
    two = run_command("--copy-to card B")
    expect copy_lines(two)
      == `Copied to "card/B" | Copy by listing: starts with "02.mp3" instead of "01.mp3"`
    expect two.exit_code == 1
    expect run_command("-p number --copy-to card B").exit_code == 0
  })
}

test "a copy that's already there is judged by its own listing, and a taken name isn't"
    with scenarios {
  with_files(
    "A/3.mp3 | A/2.mp3 | A/1.mp3 | good/A/01.mp3 | good/A/02.mp3 | good/A/03.mp3"
      + " | bad/A/01.mp3 | bad/A/03.mp3 | bad/A/02.mp3 | taken/A/01.mp3",
    () => {
      good = run_command("--copy-to good A")
      expect copy_lines(good) == `Already in "good/A" | Copy by listing: plays in order`
      expect good.exit_code == 0
      expect run_command("--json --copy-to good A").stdout
        .ends_with(`,"copy":"already_there"}` + "\n")

      bad = run_command("--copy-to bad A")
      expect copy_lines(bad)
        == `Already in "bad/A"`
          + ` | Copy by listing: jumps from "01.mp3" to "03.mp3" instead of "02.mp3"`
      expect bad.exit_code == 1
      expect run_command("--json --copy-to bad A").stdout
        .contains(`"copy_wrong_jump":{"position":1,"plays":"03.mp3","instead_of":"02.mp3"}`)

      expect copy_lines(run_command("--copy-to taken A")) == `Not copied: "taken/A" is taken`
    },
  )
}

test "a book with an empty track, an empty disc or no tracks isn't copied" with scenarios {
  paths = [
    "Bambi/1.mp3",
    "Bambi/2.mp3",
    "Heidi/Heidi 1/01.mp3",
    "Heidi/Heidi 2/01.mp3",
    "Heidi/Heidi 3/cover.jpg",
    "Heidi/Artwork/front.jpg",
    "Pooh/cover.jpg",
    "card/notes.txt",
  ]

  with_files(paths.join(" | "), () => {
    scenarios.write_file("Bambi/2.mp3", "")
    stdout = """
      Bambi: needs fixing
        Empty track: "2.mp3" (it has no bytes)
        Player by number: plays in order
        Intended order:
          1  1.mp3
          2  2.mp3
        Not copied: it may not be whole

      Heidi: needs fixing
        Empty folder: "Heidi 3" (it's named as part of the story, but has no tracks)
        Player by number: plays in order
        Intended order:
          1  Heidi 1/01.mp3
          2  Heidi 2/01.mp3
        Not copied: it may not be whole

      Pooh: needs fixing
        It has no tracks.
        Not copied: it may not be whole


      """
    stderr = "playorder: \"Lost\": no such file or folder\n"
    expect run_command("-p number --copy-to card Bambi Lost Heidi Pooh")
      == CommandResult { exit_code: 2, stdout, stderr }
  })
}
