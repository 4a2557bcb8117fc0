// Copying with --keep-names.
import server/scenarios { CommandResult, run_command }
import ./stage { copy_lines, files_in, with_contents, with_files }

test "--keep-names needs --copy-to" with scenarios {
  with_files("Heidi/Chapter 01.mp3 | Heidi/Chapter 02.mp3 | Heidi/Chapter 03.mp3", () => {
    result = run_command("--keep-names Heidi")
    expect result.exit_code == 2 and result.stdout == "" and result.stderr.contains("--copy-to")
  })
}

test "a copy keeps its own names, and is then taken for a run that wouldn't" with scenarios {
  files: List<(Str, Str)> = [
    ("Heidi/Chapter 01.mp3", "sound of Chapter 01.mp3\n"),
    ("Heidi/Chapter 02.mp3", "sound of Chapter 02.mp3\n"),
    ("Heidi/Chapter 03.mp3", "sound of Chapter 03.mp3\n"),
    ("Heidi/cover.jpg", "sound of cover.jpg\n"),
    ("card/notes.txt", "mine\n"),
  ]

  with_contents(files, () => {
    first = """
      Heidi: ready
        Player by number: plays in order
        Intended order:
          1  Chapter 01.mp3
          2  Chapter 02.mp3
          3  Chapter 03.mp3
        Copied to "card/Heidi"
        Names kept


      """
    expect run_command("--player number --keep-names --copy-to card Heidi")
      == CommandResult { stdout: first }

    second = """
      card/Heidi: ready
        Player by number: plays in order
        Intended order:
          1  Chapter 01.mp3
          2  Chapter 02.mp3
          3  Chapter 03.mp3


      """
    expect run_command("--player number card/Heidi") == CommandResult { stdout: second }

    third = """
      Heidi: ready
        Player by number: plays in order
        Intended order:
          1  Chapter 01.mp3
          2  Chapter 02.mp3
          3  Chapter 03.mp3
        Not copied: "card/Heidi" is taken


      """
    expect run_command("--player number --copy-to card Heidi")
      == CommandResult { exit_code: 1, stdout: third }
  })
}

test "each book of a library keeps all its names or none" with scenarios {
  files: List<(Str, Str)> = [
    ("Stories/Bambi/CD1/Track 1.mp3", "sound of CD1/Track 1.mp3\n"),
    ("Stories/Bambi/CD1/Track 2.mp3", "sound of CD1/Track 2.mp3\n"),
    ("Stories/Bambi/CD2/Track 1.mp3", "sound of CD2/Track 1.mp3\n"),
    ("Stories/Bambi/CD2/Track 2.mp3", "sound of CD2/Track 2.mp3\n"),
    ("Stories/Fables/Ant.mp3", "sound of Ant.mp3\n"),
    ("Stories/Fables/Bee: Why?.mp3", "sound of Bee: Why?.mp3\n"),
    ("Stories/Fables/Cat.mp3", "sound of Cat.mp3\n"),
    ("Stories/Fables/playorder.txt", "Ant.mp3\nBee: Why?.mp3\nCat.mp3\n"),
    ("Stories/Heidi/CD1/Chapter 1.mp3", "sound of CD1/Chapter 1.mp3\n"),
    ("Stories/Heidi/CD1/Chapter 2.mp3", "sound of CD1/Chapter 2.mp3\n"),
    ("Stories/Heidi/CD2/Chapter 3.mp3", "sound of CD2/Chapter 3.mp3\n"),
    ("card/notes.txt", "mine\n"),
  ]

  with_contents(files, () => {
    first = """
      Stories/Bambi: ready
        Player by number: plays in order
        Intended order:
          1  CD1/Track 1.mp3
          2  CD1/Track 2.mp3
          3  CD2/Track 1.mp3
          4  CD2/Track 2.mp3
        Copied to "card/Bambi"
        Names not kept

      Stories/Fables: ready
        Order given by "playorder.txt"
        Player by number: plays in order
        Intended order:
          1  Ant.mp3
          2  Bee: Why?.mp3
          3  Cat.mp3
        Copied to "card/Fables"
        Names kept

      Stories/Heidi: ready
        Player by number: plays in order
        Intended order:
          1  CD1/Chapter 1.mp3
          2  CD1/Chapter 2.mp3
          3  CD2/Chapter 3.mp3
        Copied to "card/Heidi"
        Names kept


      """
    expect run_command("--player number --keep-names --copy-to card --library Stories")
      == CommandResult { stdout: first }

    second = """
      card/Bambi: ready
        Player by number: plays in order
        Intended order:
          1  01 - CD1 - Track 1.mp3
          2  02 - CD1 - Track 2.mp3
          3  03 - CD2 - Track 1.mp3
          4  04 - CD2 - Track 2.mp3

      card/Fables: ready
        Order given by "playorder.txt"
        Player by number: plays in order
        Intended order:
          1  Ant.mp3
          2  Bee_ Why_.mp3
          3  Cat.mp3

      card/Heidi: ready
        Player by number: plays in order
        Intended order:
          1  Chapter 1.mp3
          2  Chapter 2.mp3
          3  Chapter 3.mp3


      """
    expect run_command("--player number --library card") == CommandResult { stdout: second }

    expect files_in("card/Fables")
      == "Ant.mp3=sound of Ant.mp3\n | Bee_ Why_.mp3=sound of Bee: Why?.mp3\n"
        + " | Cat.mp3=sound of Cat.mp3\n | playorder.txt=Ant.mp3\nBee_ Why_.mp3\nCat.mp3\n"
  })
}

test "a copy that I made by hand is already there, but one under other names is taken"
    with scenarios {
  files: List<(Str, Str)> = [
    ("Pippi/1.mp3", "sound of 1.mp3\n"),
    ("Pippi/2.mp3", "sound of 2.mp3\n"),
    ("card/Pippi/1.mp3", "sound of 1.mp3\n"),
    ("card/Pippi/2.mp3", "sound of 2.mp3\n"),
    ("Oz/Chapter 1.mp3", "sound of Chapter 1.mp3\n"),
    ("Oz/Chapter 3.mp3", "sound of Chapter 3.mp3\n"),
    ("Momo/1.mp3", "sound of 1.mp3\n"),
    ("Momo/2.mp3", "sound of 2.mp3\n"),
    ("card/Momo/01.mp3", "sound of 1.mp3\n"),
    ("card/Momo/02.mp3", "sound of 2.mp3\n"),
  ]

  with_contents(files, () => {
    stdout = """
      Pippi: ready
        Player by number: plays in order
        Intended order:
          1  1.mp3
          2  2.mp3
        Already in "card/Pippi"
        Names kept

      Oz: needs fixing
        Missing: chapter 2, before "Chapter 3.mp3"
        Player by number: plays in order
        Intended order:
          1  Chapter 1.mp3
          2  Chapter 3.mp3
        Not copied: it may not be whole

      Momo: ready
        Player by number: plays in order
        Intended order:
          1  1.mp3
          2  2.mp3
        Not copied: "card/Momo" is taken


      """
    expect run_command("--player number --keep-names --copy-to card Pippi Oz Momo")
      == CommandResult { exit_code: 1, stdout }
  })
}

test "names that only the chosen player sorts in order aren't kept" with scenarios {
  paths = List.filled_by(10, at => "A/{at + 1}.mp3").join(" | ")
  with_files("{paths} | card/notes.txt", () => {
    result = run_command("--player number --keep-names --copy-to card A")
    expect copy_lines(result) == `Copied to "card/A" | Names not kept` and result.exit_code == 0
    expect copy_lines(run_command("--player number --copy-to card A")) == `Already in "card/A"`
  })
}

test "a copy's listing comes after the line about its names, and uses them" with scenarios {
  with_files("A/1?.mp3 | A/2.mp3 | card/notes.txt", () => {
    result = run_command("--keep-names --copy-to card A")
    expect copy_lines(result)
      == `Copied to "card/A" | Names kept`
        + ` | Copy by listing: starts with "2.mp3" instead of "1_.mp3"`
    expect result.exit_code == 1

    ending = `"copy":"already_there","names_kept":true,`
      + `"copy_wrong_jump":{"position":0,"plays":"2.mp3","instead_of":"1_.mp3"}}`
    expect run_command("--json --keep-names --copy-to card A").stdout.ends_with("{ending}\n")
  })
}

test "JSON only says if names were kept of a copy that's on the card" with scenarios {
  paths = "A/a.mp3 | A/b.mp3 | B/1.mp3 | B/3.mp3 | C/1.mp3 | D/CD1/1.mp3 | D/CD2/1.mp3"
  with_files("{paths} | E/1.mp3 | card/e", () => {
    for (arguments, ending, exit_code) in [
      ("A", `"copy":"needs_review"}`, 3),
      ("B", `"copy":"not_whole"}`, 1),
      ("C", `"copy":"copied","names_kept":true}`, 0),
      ("C", `"copy":"already_there","names_kept":true}`, 0),
      ("D", `"copy":"copied","names_kept":false}`, 0),
      ("D", `"copy":"already_there","names_kept":false}`, 0),
      ("E", `"copy":"name_taken"}`, 1),
      ("--library E", `"copy":"loose"}`, 1),
    ] {
      result = run_command("--json -p number --keep-names --copy-to card {arguments}")
      expect result.stdout.ends_with("{ending}\n") and result.exit_code == exit_code
    }
  })
}

test "a book that can't keep its names gets the proposed ones, over what a killed run left"
    with scenarios {
  paths = [
    "Monsters Inc./Chapter 1.mp3",
    "Monsters Inc./Chapter 2.mp3",
    "Monsters Inc./Chapter 3.mp3",
    "Monsters Inc./Chapter 4.mp3",
    "Monsters Inc./Chapter 5.mp3",
    "Monsters Inc./Chapter 6.mp3",
    "Monsters Inc./Chapter 7.mp3",
    "Monsters Inc./Chapter 8.mp3",
    "Monsters Inc./Chapter 9.mp3",
    "Monsters Inc./Chapter 10.mp3",
    "card/.playorder-unfinished/01.mp3",
  ]

  with_files(paths.join(" | "), () => {
    stdout = """
      Monsters Inc.: ready
        Player by number: plays in order
        Intended order:
           1  Chapter 1.mp3
           2  Chapter 2.mp3
           3  Chapter 3.mp3
           4  Chapter 4.mp3
           5  Chapter 5.mp3
           6  Chapter 6.mp3
           7  Chapter 7.mp3
           8  Chapter 8.mp3
           9  Chapter 9.mp3
          10  Chapter 10.mp3
        Copied to "card/Monsters Inc_"
        Names not kept


      """
    expect run_command(`-p number --keep-names --copy-to card "Monsters Inc."`)
      == CommandResult { stdout }

    on_card = """
      card/Monsters Inc_: ready
        Player by spelling: plays in order
        Intended order:
           1  01 - Chapter 1.mp3
           2  02 - Chapter 2.mp3
           3  03 - Chapter 3.mp3
           4  04 - Chapter 4.mp3
           5  05 - Chapter 5.mp3
           6  06 - Chapter 6.mp3
           7  07 - Chapter 7.mp3
           8  08 - Chapter 8.mp3
           9  09 - Chapter 9.mp3
          10  10 - Chapter 10.mp3


      """
    expect run_command("-p spelling -l card") == CommandResult { stdout: on_card }
  })
}
