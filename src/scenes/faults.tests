// Copying through a kill, a power cut, a full or failing disk, or a second run.
import server/scenarios { run_command }
import ./stage { files_in, verdicts, with_contents, with_files }

test "a book that doesn't fit gets no report and leaves nothing, and the others go on"
    with scenarios {
  with_files("all/A/1.mp3 | all/A/2.mp3 | all/B/1.mp3 | card/notes.txt", () => {
    scenarios.main_host().edit_disk(disk => disk.free_bytes = 7)
    result = run_command(each("--copy-to card --library all", "--copy-to card all/A all/B"))
    expect verdicts(result) == ["all/B: ready"]
    expect result.stderr.starts_with(`playorder: copying "all/A": `)
    expect result.exit_code == 2
    expect files_in("card") == "B/01.mp3=sound | notes.txt=sound"
  })
}

const two_books: [(Str, Str)] = [
  ("old/Heidi/1.mp3", "one"),
  ("old/Heidi/2.mp3", "two"),
  ("old/Heidi/playorder.txt", "2.mp3\n1.mp3"),
  ("new/heidi/1.mp3", "uno"),
  ("new/Bambi/1.mp3", "eins"),
  ("card/notes.txt", "mine"),
]

test "a copy is whole or absent through a kill, a power cut or a failing disk" with scenarios {
  with_contents(two_books, () => {
    scenarios.check_all_or_nothing("-p number --copy-to card old/Heidi", reads: [
      "-p number card/Heidi",
    ])
  })
}

test "whatever fails, nothing of mine changes, and the next run clears what's left" with scenarios {
  with_contents(two_books, () => {
    before = files_in("old")
    result = simulate(() => run_command("-p number --copy-to card old/Heidi"))
    expect run_command("--copy-to card lost").exit_code == 2
    whole = "Heidi/01 - 2.mp3=two | Heidi/02 - 1.mp3=one"
      + " | Heidi/playorder.txt=01 - 2.mp3\n02 - 1.mp3\n | notes.txt=mine"
    left = files_in("card")
    expect left == whole or (result.exit_code != 0 and left == "notes.txt=mine")
    expect files_in("old") == before
  })
}

test "whatever fails, I'm only told that names were kept if the copy has them" with scenarios {
  files: List<(Str, Str)> = [("A/CD1/1.mp3", "one"), ("A/CD2/2.mp3", "two"), ("card/a.txt", "mine")]
  with_contents(files, () => {
    result = simulate(() => run_command("-p number --keep-names --copy-to card A"))
    expect run_command("--copy-to card lost").exit_code == 2
    left = files_in("card")
    expect left == "A/1.mp3=one | A/2.mp3=two | a.txt=mine"
      or (result.exit_code != 0 and not result.stdout.contains("Names") and left == "a.txt=mine")
  })
}

test "two runs at once come out as if one had followed the other" with scenarios {
  with_contents(two_books, () => {
    other = each("old/Heidi", "new/heidi", "new/Bambi")
    scenarios.check_concurrent(
      "-p number --copy-to card old/Heidi",
      "-p number --copy-to card {other}",
    )
  })
}

test "of two runs at once, only one of which keeps names, the second finds the name taken"
    with scenarios {
  with_contents(two_books, () => {
    scenarios.check_concurrent(
      "-p number --keep-names --copy-to card new/Bambi",
      "-p number --copy-to card new/Bambi",
    )
  })
}
