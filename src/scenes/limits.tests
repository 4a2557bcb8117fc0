// The examples under "Limits" in README.md. Each shows what the program does today, and not what it
// should do. If one fails because the program has got better, take it out of README.md too.
import server/scenarios { run_command, write_file }
import ./stage { copy_lines, files_in, verdicts, with_contents, with_files }

// Makes the book A, and an empty card. Each track holds its own path.
fn with_book(paths: Str, scene: fn()) {
  with_files("card/notes.txt", () => {
    for path in paths.split_text(" | ") { write_file("A/{path}.mp3", path) }
    scene()
  })
}

// Copies A, and expects its copy to hold just these of its tracks, in this order.
fn expect_copy_of(paths: Str) {
  expect copy_lines(run_command("-p number --copy-to card A")) == `Copied to "card/A"`
  expect files_in("card/A").split_text(" | ").filter_map(file => file.cut('=').1).join(" | ")
    == paths
}

test "the books that names can't settle are copied in the order that's shown" with scenarios {
  paths = each(
    "Track 1 Disc No. 1 | Track 1 Disc No. 2 | Track 2 Disc No. 1",
    "Track 1 D1 | Track 1 D2 | Track 2 D1",
    "01_heidicd1 | 01_heidicd2 | 02_heidicd1",
    "Track01 (1) | Track01 (2) | Track02 (1)",
    "01 Chapter 1 CD1 | 01 Chapter 2 CD2 | 02 Song CD1",
    "Track 1/Disc 1 | Track 1/Disc 2 | Track 2/Disc 1",
    "Side A/Tape 1 | Side A/Tape 2 | Side B/Tape 1",
    "Intro/CD1 | Intro/CD2 | 01 CD1",
    "Jungle Book 01 CD1 | Jungle Book 01 CD2 | Jungle Book 02 CD1",
    "The Best Part - 01 CD1 | The Best Part - 01 CD2 | The Best Part - 02 CD1",
    "The Far Side - 01 Vol 1 | The Far Side - 01 Vol 2 | The Far Side - 02 Vol 1",
    "Part 1 CD1 | Part 1 CD2 | Part 2 CD1",
    "CD1 Book 1 | CD1 Book 2 | CD2 Book 1",
    "Book 1 Intro CD1 | Book 1 Intro CD2 | Book 1 - 01 CD1",
    "Foreword - 02 | Introduction - 01 | Chapter 1 - 03",
    "Chapter 1 | Chapter 2 | Outro Chapter 1 | Outro Chapter 2",
    "Chapter 1 of Part 1 | Chapter 1 of Part 2 | Chapter 2 of Part 1",
    "Scene 1 Act 1 | Scene 1 Act 2 | Scene 2 Act 1",
    "Heidi Chapter 1 | Bambi Chapter 2 | Heidi Chapter 3",
    "1984-13-01 | 1984-01-01",
    "01.01.24 | 01.02.24 | 02.01.24",
  )

  with_book(paths, () => expect_copy_of(paths))
}

test "a fraction in raised digits is read as more digits" with scenarios {
  paths = List.filled_by(10, at => "Chapter {at + 1}").join(" | ") + " | Chapter 1¹\u{2044}₂"
  with_book(paths, () => expect_copy_of(paths))
}

test "an order is passed over if its file has a capital, or is in a subfolder" with scenarios {
  with_book("Heidi/1 | Heidi/2", () => {
    write_file("A/Playorder.txt", "Heidi/2.mp3\nHeidi/1.mp3")
    write_file("A/Heidi/playorder.txt", "2.mp3\n1.mp3")
    expect_copy_of("Heidi/1 | Heidi/2")
  })
}

test "the books whose lost piece doesn't show are ready, and are copied" with scenarios {
  paths = each(
    "Chapter 1 | Chapter 2",
    "Chapter 1 (of 3) | Chapter 2 (of 3)",
    "Chapters 1-3/Chapter 1 | Chapters 1-3/Chapter 2",
    "2",
    "2-01 Storm | 2-02 Home",
    "Volume 2 of 2/Chapter 1 | Volume 2 of 2/Chapter 2",
    "1001 | 1002 | 1004",
    "2024-03-04 | 2024-03-18",
    "CD1/101 | CD1/102 | CD2/202",
    "CD1/1 | CD2/2 | CD2/3",
    "Book 1/Chapter 1 | Book 1/Chapter 2 | Book 2/Chapter 2",
    "Chapter 1a | Chapter 1b | Chapter 2a | Chapter 3b",
    "01 Storm Part 1 of 2 | 02 Home Part 1 of 2 | 03 Home Part 2 of 2",
    "Chapter 1.1 | Chapter 1.2 | Chapter 2 | Chapter 3.2 | Chapter 4 | Chapter 5",
    "Part 1/Heidi 1 | Part 2/Heidi 3 | Part 3/Heidi 4",
    "Tape 1A | Tape 1B | Tape 2A | Tape 3A | Tape 3B",
    "01/Side A | 01/Side B | 02/Side B",
  )

  with_book(paths, () => {
    expect verdicts(run_command("-p number A")) == ["A: ready"]
    expect_copy_of(paths)
  })
}

test "a last chapter stays behind if it starts with a dot, or its format isn't listed"
    with scenarios {
  with_book("Chapter 1 | Chapter 2", () => {
    name = each("...And They Lived Happily.mp3", "Chapter 3.wv", ".Chapter 3.mp3.icloud")
    write_file("A/{name}", "sound")
    expect_copy_of("Chapter 1 | Chapter 2")
  })
}

test "a book that's kept in the card's unfinished folder is deleted" with scenarios {
  with_files("card/.playorder-unfinished/Heidi/1.mp3", () => {
    expect run_command("--copy-to card card/.playorder-unfinished/Heidi").exit_code == 2
    expect files_in("card") == ""
  })
}

test "a whole book with a false gap is refused until its order is given" with scenarios {
  paths = each(
    "Chapter 1 of 101 Dalmatians",
    "01 Storm | 02 The Second Part",
    "01 Storm [xCd5_kkQwpa] | 02 Home",
    "Chapter 1-3 | Chapter 4-6",
    "Chapters 1, 2 and 3 | Chapters 4, 5 and 6",
    "Part 1 | Part 2 | Part 3 | Epilogue to Part 2",
  )

  with_book(paths, () => {
    expect copy_lines(run_command("--copy-to card A")) == "Not copied: it may not be whole"
    write_file("A/playorder.txt", paths.replace(" | ", ".mp3\n") + ".mp3")
    expect copy_lines(run_command("-p number --copy-to card A")) == `Copied to "card/A"`
  })
}
