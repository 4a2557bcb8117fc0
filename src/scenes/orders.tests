// The order that a book's names give it, and when it's sent for review instead.
import server/scenarios { CommandResult, run_command }
import ./stage { with_files }

test "an ambiguous book is sent for review" with scenarios {
  with_files("Heidi/1.mp3 | Heidi/2.mp3 | Heidi/Two.mp3", () => {
    stdout = """
      Heidi: needs review
        The names allow more than one order. A * marks where one differs from the first.
        Order 1, the likeliest reading of the names:
          1  1.mp3
          2  2.mp3
          3  Two.mp3
        Order 2, if names with the same number, or with none, go the other way round:
          1  1.mp3
          2  Two.mp3  *
          3  2.mp3  *


      """
    expect run_command("Heidi") == CommandResult { exit_code: 3, stdout }
  })
}

test "a book whose discs are named after their tracks is sent for review" with scenarios {
  paths = [
    "Heidi/Track 1 Disc 1.mp3",
    "Heidi/Track 2 Disc 1.mp3",
    "Heidi/Track 1 Disc 2.mp3",
    "Heidi/Track 2 Disc 2.mp3",
  ]

  with_files(paths.join(" | "), () => {
    stdout = """
      Heidi: needs review
        The names allow more than one order. A * marks where one differs from the first.
        Order 1, the likeliest reading of the names:
          1  Track 1 Disc 1.mp3
          2  Track 1 Disc 2.mp3
          3  Track 2 Disc 1.mp3
          4  Track 2 Disc 2.mp3
        Order 2, if the book, disc or side number counts first, wherever it stands in the name:
          1  Track 1 Disc 1.mp3
          2  Track 2 Disc 1.mp3  *
          3  Track 1 Disc 2.mp3  *
          4  Track 2 Disc 2.mp3


      """
    expect run_command("Heidi") == CommandResult { exit_code: 3, stdout }
  })
}

test "titles don't hide a late disc, and a prologue and an epilogue keep their ends"
    with scenarios {
  paths = [
    "Heidi/Prologue.mp3",
    "Heidi/01 The Storm (CD1).mp3",
    "Heidi/02 The Hut (CD1).mp3",
    "Heidi/03 Goats (CD1).mp3",
    "Heidi/01 Away (CD2).mp3",
    "Heidi/02 Home (CD2).mp3",
    "Heidi/Epilogue.mp3",
  ]

  with_files(paths.join(" | "), () => {
    stdout = """
      Heidi: needs review
        The names allow more than one order. A * marks where one differs from the first.
        Order 1, the likeliest reading of the names:
          1  Prologue.mp3
          2  01 The Storm (CD1).mp3
          3  01 Away (CD2).mp3
          4  02 The Hut (CD1).mp3
          5  02 Home (CD2).mp3
          6  03 Goats (CD1).mp3
          7  Epilogue.mp3
        Order 2, if the book, disc or side number counts first, wherever it stands in the name:
          1  Prologue.mp3
          2  01 The Storm (CD1).mp3
          3  02 The Hut (CD1).mp3  *
          4  03 Goats (CD1).mp3  *
          5  01 Away (CD2).mp3  *
          6  02 Home (CD2).mp3  *
          7  Epilogue.mp3


      """
    expect run_command("Heidi") == CommandResult { exit_code: 3, stdout }
  })
}

test "tapes and sides count first in the order that they stand" with scenarios {
  paths = [
    "Bambi/01 - Tape 1 Side A.mp3",
    "Bambi/02 - Tape 1 Side A.mp3",
    "Bambi/01 - Tape 1 Side B.mp3",
    "Bambi/02 - Tape 1 Side B.mp3",
    "Bambi/01 - Tape 2 Side A.mp3",
  ]

  with_files(paths.join(" | "), () => {
    stdout = """
      Bambi: needs review
        The names allow more than one order. A * marks where one differs from the first.
        Order 1, the likeliest reading of the names:
          1  01 - Tape 1 Side A.mp3
          2  01 - Tape 1 Side B.mp3
          3  01 - Tape 2 Side A.mp3
          4  02 - Tape 1 Side A.mp3
          5  02 - Tape 1 Side B.mp3
        Order 2, if the book, disc or side number counts first, wherever it stands in the name:
          1  01 - Tape 1 Side A.mp3
          2  02 - Tape 1 Side A.mp3  *
          3  01 - Tape 1 Side B.mp3  *
          4  02 - Tape 1 Side B.mp3  *
          5  01 - Tape 2 Side A.mp3  *


      """
    expect run_command("Bambi") == CommandResult { exit_code: 3, stdout }
  })
}

test "a late book number in the names of folders is doubted too" with scenarios {
  paths = [
    "Narnia/Chapter 1 of Book 1/1.mp3",
    "Narnia/Chapter 1 of Book 1/2.mp3",
    "Narnia/Chapter 2 of Book 1/1.mp3",
    "Narnia/Chapter 1 of Book 2/1.mp3",
  ]

  with_files(paths.join(" | "), () => {
    stdout = """
      Narnia: needs review
        The names allow more than one order. A * marks where one differs from the first.
        Order 1, the likeliest reading of the names:
          1  Chapter 1 of Book 1/1.mp3
          2  Chapter 1 of Book 1/2.mp3
          3  Chapter 1 of Book 2/1.mp3
          4  Chapter 2 of Book 1/1.mp3
        Order 2, if the book, disc or side number counts first, wherever it stands in the name:
          1  Chapter 1 of Book 1/1.mp3
          2  Chapter 1 of Book 1/2.mp3
          3  Chapter 2 of Book 1/1.mp3  *
          4  Chapter 1 of Book 2/1.mp3  *


      """
    expect run_command("Narnia") == CommandResult { exit_code: 3, stdout }
  })
}

test "a chapter that's split between two discs is ready" with scenarios {
  paths = [
    "Split/Chapter 1 Disc 1.mp3",
    "Split/Chapter 2 Disc 1.mp3",
    "Split/Chapter 2 Disc 2.mp3",
    "Split/Chapter 3 Disc 2.mp3",
  ]

  with_files(paths.join(" | "), () => {
    stdout = """
      Split: ready
        Player by number: plays in order
        Intended order:
          1  Chapter 1 Disc 1.mp3
          2  Chapter 2 Disc 1.mp3
          3  Chapter 2 Disc 2.mp3
          4  Chapter 3 Disc 2.mp3


      """
    expect run_command("--player number Split") == CommandResult { stdout }
  })
}

test "a book with running numbers is ready, whatever its sides" with scenarios {
  paths = [
    "Tapes/01 Side A.mp3",
    "Tapes/02 Side B.mp3",
    "Tapes/03 Side A.mp3",
    "Tapes/04 Side B.mp3",
  ]

  with_files(paths.join(" | "), () => {
    stdout = """
      Tapes: ready
        Player by number: plays in order
        Intended order:
          1  01 Side A.mp3
          2  02 Side B.mp3
          3  03 Side A.mp3
          4  04 Side B.mp3


      """
    expect run_command("--player number Tapes") == CommandResult { stdout }
  })
}

test "JSON names the reading in which discs count first" with scenarios {
  with_files("A/1 CD1.mp3 | A/2 CD1.mp3 | A/1 CD2.mp3", () => {
    stdout = `{"book":"A","verdict":"needs_review","missing":[],"strays":[],"players":[],`
      + `"renames":[],"competing_orders":[`
      + `{"reading":"likeliest","order":["1 CD1.mp3","1 CD2.mp3","2 CD1.mp3"]},`
      + `{"reading":"discs_first","order":["1 CD1.mp3","2 CD1.mp3","1 CD2.mp3"]}]}`
    expect run_command("--json A") == CommandResult { exit_code: 3, stdout: "{stdout}\n" }
  })
}

test "a book whose discs each have an introduction is sent for review" with scenarios {
  paths = [
    "Heidi/Intro CD1.mp3",
    "Heidi/01 CD1.mp3",
    "Heidi/02 CD1.mp3",
    "Heidi/Intro CD2.mp3",
    "Heidi/03 CD2.mp3",
  ]

  with_files(paths.join(" | "), () => {
    stdout = """
      Heidi: needs review
        The names allow more than one order. A * marks where one differs from the first.
        Order 1, the likeliest reading of the names:
          1  Intro CD1.mp3
          2  Intro CD2.mp3
          3  01 CD1.mp3
          4  02 CD1.mp3
          5  03 CD2.mp3
        Order 2, if the book, disc or side number counts first, wherever it stands in the name:
          1  Intro CD1.mp3
          2  01 CD1.mp3  *
          3  02 CD1.mp3  *
          4  Intro CD2.mp3  *
          5  03 CD2.mp3


      """
    expect run_command("Heidi") == CommandResult { exit_code: 3, stdout }
  })
}

test "labels that name their discs raise no doubt if the order is the same" with scenarios {
  paths = [
    "Heidi/Prologue CD1.mp3",
    "Heidi/01 CD1.mp3",
    "Heidi/02 CD2.mp3",
    "Heidi/Epilogue CD2.mp3",
  ]

  with_files(paths.join(" | "), () => {
    stdout = """
      Heidi: needs fixing
        Player by number: starts with "01 CD1.mp3" instead of "Prologue CD1.mp3"
          The proposed names fix this.
        Intended order, and proposed names for players that sort (all in the book's own folder):
          1  Prologue CD1.mp3  ->  01 - Prologue CD1.mp3
          2  01 CD1.mp3        ->  02 - 01 CD1.mp3
          3  02 CD2.mp3        ->  03 - 02 CD2.mp3
          4  Epilogue CD2.mp3  ->  04 - Epilogue CD2.mp3


      """
    expect run_command("--player number Heidi") == CommandResult { exit_code: 1, stdout }
  })
}

test "a side that's named before its tape is still part of that tape" with scenarios {
  paths = [
    "Bambi/Side A Tape 1.mp3",
    "Bambi/Side B Tape 1.mp3",
    "Bambi/Side A Tape 2.mp3",
    "Bambi/Side B Tape 2.mp3",
  ]

  with_files(paths.join(" | "), () => {
    stdout = """
      Bambi: needs fixing
        Player by number: jumps from "Side A Tape 1.mp3" to "Side A Tape 2.mp3" instead of "Side B Tape 1.mp3"
          The proposed names fix this.
        Intended order, and proposed names for players that sort (all in the book's own folder):
          1  Side A Tape 1.mp3  ->  01 - Side A Tape 1.mp3
          2  Side B Tape 1.mp3  ->  02 - Side B Tape 1.mp3
          3  Side A Tape 2.mp3  ->  03 - Side A Tape 2.mp3
          4  Side B Tape 2.mp3  ->  04 - Side B Tape 2.mp3


      """
    expect run_command("--player number Bambi") == CommandResult { exit_code: 1, stdout }
  })
}

test "the same book in two formats is sent for review, and nothing is missing" with scenarios {
  with_files("Heidi/mp3/01.mp3 | Heidi/mp3/02.mp3 | Heidi/m4a/01.m4a | Heidi/m4a/02.m4a", () => {
    stdout = """
      Heidi: needs review
        The names allow more than one order. A * marks where one differs from the first.
        Order 1, the likeliest reading of the names:
          1  m4a/01.m4a
          2  m4a/02.m4a
          3  mp3/01.mp3
          4  mp3/02.mp3
        Order 2, if names with the same number, or with none, go the other way round:
          1  mp3/01.mp3  *
          2  mp3/02.mp3  *
          3  m4a/01.m4a  *
          4  m4a/02.m4a  *


      """
    expect run_command("Heidi") == CommandResult { exit_code: 3, stdout }
  })
}

test "a word that only ends in a format's name keeps its number" with scenarios {
  with_files("Camp/Camp1.mp3 | Camp/Camp2.mp3 | Camp/Camp3.mp3", () => {
    stdout = """
      Camp: ready
        Player by number: plays in order
        Intended order:
          1  Camp1.mp3
          2  Camp2.mp3
          3  Camp3.mp3


      """
    expect run_command("--player number Camp") == CommandResult { stdout }
  })
}

test "a book that only its day-first dates could order is sent for review" with scenarios {
  paths = [
    "Bedtime/Bedtime 01.01.2024.mp3",
    "Bedtime/Bedtime 01.02.2024.mp3",
    "Bedtime/Bedtime 02.01.2024.mp3",
    "Bedtime/Bedtime 02.02.2024.mp3",
    "card/notes.txt",
  ]

  with_files(paths.join(" | "), () => {
    stdout = """
      Bedtime: needs review
        The names allow more than one order. A * marks where one differs from the first.
        Order 1, the likeliest reading of the names:
          1  Bedtime 01.01.2024.mp3
          2  Bedtime 01.02.2024.mp3
          3  Bedtime 02.01.2024.mp3
          4  Bedtime 02.02.2024.mp3
        Order 2, if names with the same number, or with none, go the other way round:
          1  Bedtime 02.02.2024.mp3  *
          2  Bedtime 02.01.2024.mp3  *
          3  Bedtime 01.02.2024.mp3  *
          4  Bedtime 01.01.2024.mp3  *
        Not copied: it needs review


      """
    expect run_command("--player number --copy-to card Bedtime")
      == CommandResult { exit_code: 3, stdout }
  })
}

test "a date leaves no gap, and one that starts with its year gives an order" with scenarios {
  paths = [
    "Weekly/Story Time 2024-12-30.mp3",
    "Weekly/Story Time 2025-01-06.mp3",
    "Weekly/Story Time 2025-01-13.mp3",
    "Nightly/01 Bedtime 30-11-2026.mp3",
    "Nightly/02 Bedtime 01-12-2026.mp3",
    "card/notes.txt",
  ]

  with_files(paths.join(" | "), () => {
    stdout = """
      Weekly: ready
        Player by number: plays in order
        Intended order:
          1  Story Time 2024-12-30.mp3
          2  Story Time 2025-01-06.mp3
          3  Story Time 2025-01-13.mp3
        Copied to "card/Weekly"

      Nightly: ready
        Player by number: plays in order
        Intended order:
          1  01 Bedtime 30-11-2026.mp3
          2  02 Bedtime 01-12-2026.mp3
        Copied to "card/Nightly"


      """
    expect run_command("--player number --copy-to card Weekly Nightly") == CommandResult { stdout }
  })
}

test "a half chapter ties with its chapter" with scenarios {
  paths = [
    "Toad/Chapter 1.mp3",
    "Toad/Chapter 1½.mp3",
    "Toad/Chapter 2.mp3",
    "Toad/Chapter 3.mp3",
    "Toad/Chapter 4.mp3",
    "Toad/Chapter 5.mp3",
    "Toad/Chapter 6.mp3",
    "Toad/Chapter 7.mp3",
    "Toad/Chapter 8.mp3",
    "Toad/Chapter 9.mp3",
    "Toad/Chapter 10.mp3",
    "card/notes.txt",
  ]

  with_files(paths.join(" | "), () => {
    stdout = """
      Toad: needs review
        The names allow more than one order. A * marks where one differs from the first.
        Order 1, the likeliest reading of the names:
           1  Chapter 1.mp3
           2  Chapter 1½.mp3
           3  Chapter 2.mp3
           4  Chapter 3.mp3
           5  Chapter 4.mp3
           6  Chapter 5.mp3
           7  Chapter 6.mp3
           8  Chapter 7.mp3
           9  Chapter 8.mp3
          10  Chapter 9.mp3
          11  Chapter 10.mp3
        Order 2, if names with the same number, or with none, go the other way round:
           1  Chapter 1½.mp3  *
           2  Chapter 1.mp3  *
           3  Chapter 2.mp3
           4  Chapter 3.mp3
           5  Chapter 4.mp3
           6  Chapter 5.mp3
           7  Chapter 6.mp3
           8  Chapter 7.mp3
           9  Chapter 8.mp3
          10  Chapter 9.mp3
          11  Chapter 10.mp3
        Not copied: it needs review


      """
    expect run_command("--player number --copy-to card Toad")
      == CommandResult { exit_code: 3, stdout }
  })
}

test "a review says what each competing order supposes" with scenarios {
  paths = [
    "Two/Bambi 1.mp3",
    "Two/Bambi 2.mp3",
    "Two/Heidi 1.mp3",
    "Two/Heidi 2.mp3",
    "Chapters/01 Chapter 2.mp3",
    "Chapters/02 Song.mp3",
    "Chapters/03 Chapter 1.mp3",
    "Parts/01 Part 2.mp3",
    "Parts/02 Part 1.mp3",
    "Ends/1 Epilogue.mp3",
    "Ends/2 Storm.mp3",
    "Ends/3 Home.mp3",
  ]

  with_files(paths.join(" | "), () => {
    stdout = """
      Two: needs review
        The names allow more than one order. A * marks where one differs from the first.
        Order 1, the likeliest reading of the names:
          1  Bambi 1.mp3
          2  Bambi 2.mp3
          3  Heidi 1.mp3
          4  Heidi 2.mp3
        Order 2, if the separately numbered series go the other way round:
          1  Heidi 1.mp3  *
          2  Heidi 2.mp3  *
          3  Bambi 1.mp3  *
          4  Bambi 2.mp3  *
        Order 3, if the separately numbered series are really one:
          1  Bambi 1.mp3
          2  Heidi 1.mp3  *
          3  Bambi 2.mp3  *
          4  Heidi 2.mp3

      Chapters: needs review
        The names allow more than one order. A * marks where one differs from the first.
        Order 1, the likeliest reading of the names:
          1  01 Chapter 2.mp3
          2  02 Song.mp3
          3  03 Chapter 1.mp3
        Order 2, if the chapter numbers and labels are right, and the other numbers aren't:
          1  03 Chapter 1.mp3  *
          2  02 Song.mp3
          3  01 Chapter 2.mp3  *

      Parts: needs review
        The names allow more than one order. A * marks where one differs from the first.
        Order 1, the likeliest reading of the names:
          1  01 Part 2.mp3
          2  02 Part 1.mp3
        Order 2, if the part numbers are right, and the other numbers aren't:
          1  02 Part 1.mp3  *
          2  01 Part 2.mp3  *

      Ends: needs review
        The names allow more than one order. A * marks where one differs from the first.
        Order 1, the likeliest reading of the names:
          1  1 Epilogue.mp3
          2  2 Storm.mp3
          3  3 Home.mp3
        Order 2, if the prologue comes first and the epilogue last, whatever their numbers:
          1  2 Storm.mp3  *
          2  3 Home.mp3  *
          3  1 Epilogue.mp3  *


      """
    expect run_command("Two Chapters Parts Ends") == CommandResult { exit_code: 3, stdout }
  })
}
