fn shown(stem: Str) -> Text {
  read(stem)
    .map(clue => match clue {
      :label(label) => "{label.name}"
      :count(count) => {
        var text = "{count.unit.name} {count.value}"
        if count.through != count.value { text.add("-{count.through}") }
        if count.total is some(total) { text.add("/{total}") }
        if count.lead_in.is_empty() { text } else { "({count.lead_in}) {text}" }
      }
    })
    .join(", ")
}

test shown {
  "07 The Storm"                 => "number 7"
  "2-07"                         => "number 2, number 7"
  "CD2 Track 07"                 => "disc 2, track 7"
  "d2t07"                        => "(d) number 2, (t) number 7"
  "Ch. 7"                        => "chapter 7"
  "Chapter Twenty-One The Storm" => "chapter 21"
  "Chapter IX Down the Hole"     => "chapter 9"
  "IX. The Storm"                => "number 9"
  "Seven - The Storm"            => "number 7"
  "The Second Chapter"           => "(the) chapter 2"
  "2nd Chapter - 3 Wishes"       => "chapter 2, number 3"
  "The Jungle Book - 07"         => "(the jungle book) number 7"
  "Book - 7"                     => "book 7"
  "Narnia Book #7"               => "(narnia) book 7"
  "Narnia - Book - 7"            => "(narnia) book 7"
  "01 Narnia Book - 7"           => "number 1, (narnia) book 7"
  "Chapter 3b"                   => "chapter 3, letter 2"
  "7b of 12"                     => "number 7/12, letter 2"
  "Tape 1 Side B"                => "disc 1, side 2"
  "Heidi Side B Tape 1"          => "(heidi) disc 1, side 2"
  "Side 2b - 07 - CD1 of 3"      => "disc 1/3, number 7, side 2, letter 2"
  "Side A CD1 Side B CD2"        => "disc 1, side 1, side 2, disc 2"
  "CD1 Side B Tape 3"            => "disc 1, side 2, disc 3"
  "Tape 1 Side C The Storm"      => "disc 1, side 3"
  "CD1 Far Side - A New Day"     => "disc 1"
  "Disc C Track 2"               => "disc 3, track 2"
  "Chapter C"                    => "chapter 100"
  "Part I"                       => "part 1"
  "Chapters 4-6"                 => "chapter 4-6"
  "Chapters 4 to 6"              => "chapter 4-6"
  "Heidi (3 of 12)"              => "(heidi) number 3/12"
  "Part Two of Three"            => "part 2/3"
  "m4b-07"                       => "(m4b) number 7"
  "Chapter 7.MP3"                => "chapter 7"
  "mp4"                          => "(mp) number 4"
  "9780141354828_004"            => "(9780141354828) number 4"
}

test "a letter after a marker is its place in the alphabet, or before a plain word is no clue" {
  marker = each("Book", "Part", "Disc", "Side", "Track")
  place = each(1..=8)
  name = "{marker} {Unit.letter.spell(place).upper_ascii()}"
  expect shown(name + each("", " - Storm")) == "{marker.lower_ascii()} {place}"
  expect shown(name + each(" Storm", " mp3", " 01.02.2024", "½")) == ""
}

test "a date is one word or one number" {
  expect shown("1-01-02-2024 CD2") == "number 1, (01-02-2024) disc 2"
  expect shown("Bedtime31.31.1900b") == ""
  expect shown("07_2099_12_31") == "number 7, number 20991231"
  expect shown("2024-3-4-1930") == "number 20240304, number 1930"
  expect shown("1.2.2024-3.4.2024") == ""
  expect shown("２０２４-０３-０４") == "number 20240304"
  expect shown("mp3-01-2024") == "(mp3) number 1, number 2024"
}

test "three numbers that only look like a date stay three" {
  name = each(
    "01.02.1899",
    "01.02.2100",
    "01.02.24",
    "01.02.02024",
    "001.02.2024",
    "01.002.2024",
    "00.02.2024",
    "01.32.2024",
    "32.01.2024",
    "01.02-2024",
    "01 02 2024",
    "01--02--2024",
    "01 - 02 - 2024",
    "1899-01-02",
    "2100-01-02",
    "12024-01-02",
    "2024-00-02",
    "2024-13-02",
    "2024-01-00",
    "2024-01-32",
    "2024-01-002",
    "2024_01-02",
  )

  expect read(name).size == 3
}

test "labels are found" {
  expect shown("Heidi - Prologue") == "prologue"
  expect shown("Prologue The Storm") == "prologue"
  expect shown("00_intro") == "number 0, introduction"
  expect shown("Introduction Part 2") == "introduction, part 2"
  expect shown("About the Author") == "about_the_author"
}

test "the words of a title aren't clues" {
  title = each(
    "Three Little Pigs",
    "I Am Sam",
    "The First Day",
    "An Introduction to Dragons",
    "The Book a Boy Found",
    "The Jungle Book - One Fine Day",
    "By My Side a Friend",
    "Two's Company",
    "Credits",
  )

  expect shown(title) == ""
}

test "any name can be read, and each clue takes a word" (stem: List<u8>) {
  expect read(stem).size <= words.split(stem).size
}
