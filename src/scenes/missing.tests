// The chapters, sides and parts that a book is said to lack.
import server/scenarios { CommandResult, run_command }
import ./stage { with_files }

test "a total after a letter is the number's" with scenarios {
  with_files("A/1 of 200.mp3 | A/2a of 200.mp3 | A/2b of 200.mp3", () => {
    result = run_command("A")
    expect result.exit_code == 1
    expect result.stdout.lines().filter(line => line.contains("Missing"))
      == [`  Missing: numbers 3 to 200, after "2b of 200.mp3"`]
  })
}

test "a fraction sign in a title hides no gap, and makes none" with scenarios {
  paths = [
    "School/01 The Letter.mp3",
    "School/02 Platform 9¾.mp3",
    "School/03 The Hat.mp3",
    "Bear/13½ Lives 1.mp3",
    "Bear/13½ Lives 2.mp3",
    "Bear/13½ Lives 4.mp3",
    "card/notes.txt",
  ]

  with_files(paths.join(" | "), () => {
    stdout = """
      School: ready
        Player by number: plays in order
        Intended order:
          1  01 The Letter.mp3
          2  02 Platform 9¾.mp3
          3  03 The Hat.mp3
        Copied to "card/School"

      Bear: needs fixing
        Missing: number 3, before "13½ Lives 4.mp3"
        Player by number: plays in order
        Intended order:
          1  13½ Lives 1.mp3
          2  13½ Lives 2.mp3
          3  13½ Lives 4.mp3
        Not copied: it may not be whole


      """
    expect run_command("--player number --copy-to card School Bear")
      == CommandResult { exit_code: 1, stdout }
  })
}

test "a tape that lacks its side B has a gap, whether it's named in files or in folders"
    with scenarios {
  paths = [
    "Bambi/Tape 1 Side A.mp3",
    "Bambi/Tape 2 Side A.mp3",
    "Bambi/Tape 2 Side B.mp3",
    "Pooh/Tape 1/Side A/01.mp3",
    "Pooh/Tape 1/Side A/02.mp3",
    "Pooh/Tape 2/Side A/01.mp3",
    "Pooh/Tape 2/Side B/01.mp3",
  ]

  with_files(paths.join(" | "), () => {
    stdout = """
      Bambi: needs fixing
        Missing: side 2, before "Tape 2 Side A.mp3"
        Player by number: plays in order
        Intended order:
          1  Tape 1 Side A.mp3
          2  Tape 2 Side A.mp3
          3  Tape 2 Side B.mp3

      Pooh: needs fixing
        Missing: side 2, before "Tape 2/Side A/01.mp3"
        Player by number: plays in order
        Intended order:
          1  Tape 1/Side A/01.mp3
          2  Tape 1/Side A/02.mp3
          3  Tape 2/Side A/01.mp3
          4  Tape 2/Side B/01.mp3


      """
    expect run_command("--player number Bambi Pooh") == CommandResult { exit_code: 1, stdout }
  })
}

test "a book's last tape needs no side B, and nor does any tape if none has one" with scenarios {
  paths = [
    "Narnia/Book 1 Tape 1 Side A.mp3",
    "Narnia/Book 1 Tape 1 Side B.mp3",
    "Narnia/Book 1 Tape 2 Side A.mp3",
    "Narnia/Book 2 Tape 1 Side A.mp3",
    "Pooh/Tape 1 Side A.mp3",
    "Pooh/Tape 2 Side A.mp3",
  ]

  with_files(paths.join(" | "), () => {
    stdout = """
      Narnia: ready
        Player by number: plays in order
        Intended order:
          1  Book 1 Tape 1 Side A.mp3
          2  Book 1 Tape 1 Side B.mp3
          3  Book 1 Tape 2 Side A.mp3
          4  Book 2 Tape 1 Side A.mp3

      Pooh: ready
        Player by number: plays in order
        Intended order:
          1  Tape 1 Side A.mp3
          2  Tape 2 Side A.mp3


      """
    expect run_command("--player number Narnia Pooh") == CommandResult { stdout }
  })
}

test "a lost side B is found when sides are named before their tapes" with scenarios {
  paths = [
    "Bambi/Side A Tape 1.mp3",
    "Bambi/Side B Tape 1.mp3",
    "Bambi/Side A Tape 2.mp3",
    "Bambi/Side A Tape 3.mp3",
  ]

  with_files(paths.join(" | "), () => {
    stdout = """
      Bambi: needs fixing
        Missing: side 2, before "Side A Tape 3.mp3"
        Player by number: jumps from "Side A Tape 1.mp3" to "Side A Tape 2.mp3" instead of "Side B Tape 1.mp3"
          The proposed names fix this.
        Intended order, and proposed names for players that sort (all in the book's own folder):
          1  Side A Tape 1.mp3  ->  01 - Side A Tape 1.mp3
          2  Side B Tape 1.mp3  ->  02 - Side B Tape 1.mp3
          3  Side A Tape 2.mp3  ->  03 - Side A Tape 2.mp3
          4  Side A Tape 3.mp3  ->  05 - Side A Tape 3.mp3


      """
    expect run_command("--player number Bambi") == CommandResult { exit_code: 1, stdout }
  })
}

test "an episode that lacks its first or last part isn't copied" with scenarios {
  paths = [
    "Serial/Episode 1 Part 1 of 2.mp3",
    "Serial/Episode 2 Part 1 of 2.mp3",
    "Serial/Episode 2 Part 2 of 2.mp3",
    "Tales/1 Storm Part 1 of 2.mp3",
    "Tales/1 Storm Part 2 of 2.mp3",
    "Tales/2 Home Part 2 of 2.mp3",
    "card/notes.txt",
  ]

  with_files(paths.join(" | "), () => {
    stdout = """
      Serial: needs fixing
        Missing: part 2, before "Episode 2 Part 1 of 2.mp3"
        Player by number: plays in order
        Intended order:
          1  Episode 1 Part 1 of 2.mp3
          2  Episode 2 Part 1 of 2.mp3
          3  Episode 2 Part 2 of 2.mp3
        Not copied: it may not be whole

      Tales: needs fixing
        Missing: part 1, before "2 Home Part 2 of 2.mp3"
        Player by number: plays in order
        Intended order:
          1  1 Storm Part 1 of 2.mp3
          2  1 Storm Part 2 of 2.mp3
          3  2 Home Part 2 of 2.mp3
        Not copied: it may not be whole


      """
    expect run_command("--player number --copy-to card Serial Tales")
      == CommandResult { exit_code: 1, stdout }
  })
}

test "a chapter whose only track is its second part lacks the first" with scenarios {
  paths = [
    "Heidi/Chapter 1 Part 1 of 2.mp3",
    "Heidi/Chapter 1 Part 2 of 2.mp3",
    "Heidi/Chapter 2 Part 1 of 1.mp3",
    "Heidi/Chapter 3 Part 2 of 2.mp3",
    "card/notes.txt",
  ]

  with_files(paths.join(" | "), () => {
    stdout = """
      Heidi: needs fixing
        Missing: part 1, before "Chapter 3 Part 2 of 2.mp3"
        Player by number: plays in order
        Intended order:
          1  Chapter 1 Part 1 of 2.mp3
          2  Chapter 1 Part 2 of 2.mp3
          3  Chapter 2 Part 1 of 1.mp3
          4  Chapter 3 Part 2 of 2.mp3
        Not copied: it may not be whole


      """
    expect run_command("--player number --copy-to card Heidi")
      == CommandResult { exit_code: 1, stdout }
  })
}

test "parts may span several numbers, and a number's parts may span two discs" with scenarios {
  paths = [
    "Bambi/01 Part 1 of 2.mp3",
    "Bambi/02 Part 1 of 2.mp3",
    "Bambi/03 Part 2 of 2.mp3",
    "Bambi/04 Part 2 of 2.mp3",
    "Pooh/CD1/Chapter 1 Part 1 of 2.mp3",
    "Pooh/CD1/Chapter 1 Part 2 of 2.mp3",
    "Pooh/CD1/Chapter 2 Part 1 of 2.mp3",
    "Pooh/CD2/Chapter 2 Part 2 of 2.mp3",
    "card/notes.txt",
  ]

  with_files(paths.join(" | "), () => {
    stdout = """
      Bambi: ready
        Player by number: plays in order
        Intended order:
          1  01 Part 1 of 2.mp3
          2  02 Part 1 of 2.mp3
          3  03 Part 2 of 2.mp3
          4  04 Part 2 of 2.mp3
        Copied to "card/Bambi"

      Pooh: ready
        Player by number: plays in order
        Intended order:
          1  CD1/Chapter 1 Part 1 of 2.mp3
          2  CD1/Chapter 1 Part 2 of 2.mp3
          3  CD1/Chapter 2 Part 1 of 2.mp3
          4  CD2/Chapter 2 Part 2 of 2.mp3
        Copied to "card/Pooh"


      """
    expect run_command("--player number --copy-to card Bambi Pooh") == CommandResult { stdout }
  })
}

test "totals, ranges, letters, hundreds and discs each show a gap" with scenarios {
  paths = [
    "Total/Heidi 1 of 4.mp3",
    "Total/Heidi 2 of 4.mp3",
    "Ranges/Chapters 1-3.mp3",
    "Ranges/Chapters 5-6.mp3",
    "Letters/Chapter 1.mp3",
    "Letters/Chapter 2b.mp3",
    "Letters/Chapter 3.mp3",
    "Hundreds/101.mp3",
    "Hundreds/102.mp3",
    "Hundreds/202.mp3",
    "Discs/CD1/1.mp3",
    "Discs/CD1/2.mp3",
    "Discs/CD3/1.mp3",
    "Discs/CD3/2.mp3",
  ]

  with_files(paths.join(" | "), () => {
    stdout = """
      Total: needs fixing
        Missing: numbers 3 to 4, after "Heidi 2 of 4.mp3"
        Player by number: plays in order
        Intended order:
          1  Heidi 1 of 4.mp3
          2  Heidi 2 of 4.mp3

      Ranges: needs fixing
        Missing: chapter 4, before "Chapters 5-6.mp3"
        Player by number: plays in order
        Intended order:
          1  Chapters 1-3.mp3
          2  Chapters 5-6.mp3

      Letters: needs fixing
        Missing: letter a, before "Chapter 2b.mp3"
        Player by number: plays in order
        Intended order:
          1  Chapter 1.mp3
          2  Chapter 2b.mp3
          3  Chapter 3.mp3

      Hundreds: needs fixing
        Missing: number 201, before "202.mp3"
        Player by number: plays in order
        Intended order:
          1  101.mp3
          2  102.mp3
          3  202.mp3

      Discs: needs fixing
        Missing: disc 2, before "CD3/1.mp3"
        Player by number: plays in order
        Intended order:
          1  CD1/1.mp3
          2  CD1/2.mp3
          3  CD3/1.mp3
          4  CD3/2.mp3


      """
    expect run_command("-p number Total Ranges Letters Hundreds Discs")
      == CommandResult { exit_code: 1, stdout }
  })
}

test "a title, a closing 99, a lone track, hundreds and a split number show none" with scenarios {
  paths = [
    "Steps/39 Steps - 01.mp3",
    "Steps/39 Steps - 02.mp3",
    "Parked/01 Storm.mp3",
    "Parked/02 Home.mp3",
    "Parked/99 Closing Credits.mp3",
    "Lone/2.mp3",
    "Hundreds/101.mp3",
    "Hundreds/102.mp3",
    "Hundreds/201.mp3",
    "Split/CD1/1.mp3",
    "Split/CD1/2 Part 1 of 3.mp3",
    "Split/CD1/2 Part 2 of 3.mp3",
    "Split/CD2/2 Part 3 of 3.mp3",
    "Split/CD2/3.mp3",
  ]

  with_files(paths.join(" | "), () => {
    stdout = """
      Steps: ready
        Player by number: plays in order
        Intended order:
          1  39 Steps - 01.mp3
          2  39 Steps - 02.mp3

      Parked: ready
        Player by number: plays in order
        Intended order:
          1  01 Storm.mp3
          2  02 Home.mp3
          3  99 Closing Credits.mp3

      Lone: ready
        Player by number: plays in order
        Intended order:
          1  2.mp3

      Hundreds: ready
        Player by number: plays in order
        Intended order:
          1  101.mp3
          2  102.mp3
          3  201.mp3

      Split: ready
        Player by number: plays in order
        Intended order:
          1  CD1/1.mp3
          2  CD1/2 Part 1 of 3.mp3
          3  CD1/2 Part 2 of 3.mp3
          4  CD2/2 Part 3 of 3.mp3
          5  CD2/3.mp3


      """
    expect run_command("-p number Steps Parked Lone Hundreds Split") == CommandResult { stdout }
  })
}
