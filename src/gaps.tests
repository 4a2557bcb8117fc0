import ./helpers

// The paths are in their intended order. Each gap is shown with its position.
fn gaps_in(paths: Str) -> Text {
  tracks = outline.of(helpers.locations(paths))
  find(List.filled_by(tracks.size, track => track), tracks)
    .map(gap => "{gap.unit.name} {gap.first}-{gap.last} at {gap.position}")
    .join(", ")
}

test gaps_in {
  "1 | 2 | 5"                                       => "number 3-4 at 2"
  "Prologue | Chapter Two | Chapter Three"          => "chapter 1-1 at 1"
  "Chapter 3"                                       => "chapter 1-2 at 0"
  "01 Chapter 1 | 02 Chapter 3"                     => "chapter 2-2 at 1"
  "CD1/1 | CD3/1"                                   => "disc 2-2 at 1"
  "CD2/CD2 Track 1"                                 => "disc 1-1 at 0"
  "CD1/1 | CD1/2 | CD2/4"                           => "number 3-3 at 2"
  "CD1/1 | CD1/2 | CD2/2 | CD2/3"                   => "number 1-1 at 2"
  "1-1 | 1-2 | 1-3 | 2-2 | 2-3"                     => "number 1-1 at 3"
  "Heidi 1 of 4 | Heidi 2 of 4 | Epilogue"          => "number 3-4 at 2"
  "Ch 1 Part 1 of 2 | Ch 2 Part 1 of 2 | Ch 2 Part 2 of 2" => "part 2-2 at 1"
  "Chapter 1 (1 of 2) | Chapter 2"                  => "number 2-2 at 1"
  "Chapter 1a | Chapter 1c"                         => "letter 2-2 at 1"
  "Chapters 1-3 | Chapters 5-6"                     => "chapter 4-4 at 1"
  "Chapters 1-3/Chapter 1 | Chapters 1-3/Chapter 3" => "chapter 2-2 at 1"
  "101 | 102 | 202"                                 => "number 201-201 at 2"
  "1 | 999999999"                                   => "number 2-999999998 at 1"
}

test "a tape, a chapter or a disc that lacks its start has a gap" {
  expect gaps_in("Tape 1 Side A | Tape 1 Side B | Tape 2 Side B") == "side 1-1 at 2"
  expect gaps_in("Ch 1 Part 1 | Ch 1 Part 2 | Ch 2 Part 2") == "part 1-1 at 2"
  expect gaps_in("Chapter 1 | Chapter 2b | Chapter 3") == "letter 1-1 at 1"
  expect gaps_in("1a | 1b | 2b | 2c") == "letter 1-1 at 2"
  expect gaps_in("1-1 | 1-2 | 2-2 | 3-1 | 3-2") == "number 1-1 at 2"
}

test "a track that's there isn't missing" {
  expect gaps_in("Ch 1 - 001 | Ch 1 - 002 | Ch 2 - 003 | Ch 3 - 004 | Ch 3 - 005") == ""
  expect gaps_in("98 | 99 Epilogue | 100 Closing Credits") == "number 1-97 at 0"
}

test "complete books have no gaps" {
  paths = each(
    "39 Steps",
    "0 | 1 | 2",
    "Chapter 1 | 02 Storm | Three",
    "CD1/1 | CD1/2 | CD2/1 | CD2/2",
    "CD1/Track 1 | CD1/Track 2 | CD2/3 | CD2/4",
    "CD1/Chapter 1 | CD1/Chapter 2 | CD2/Chapter 2 | CD2/Chapter 3",
    "1 Disc 1 Track 1 | 2 Disc 2 Track 1 | 3 Disc 2 Track 2",
    "39 Steps - 01 | 39 Steps - 02",
    "Book 3 Chapter 1 | Book 3 Chapter 2",
    "Book 3 of 7 Chapter 1",
    "01 Apollo 13 | 02 Room 101 64kb",
    "101 | 102 | 201 | 202",
    "20240101 | 20240108",
    "01 | 02 | 99 Closing Credits",
    "Chapters 1-3 | Chapters 4-6",
  )

  expect gaps_in(paths) == ""
}

table Layout | pattern: Str {
  plain      | "#"
  titled     | "Heidi 1880 - # The Storm"
  chapters   | "Chapter #"
  on_a_disc  | "Disc 1/Track #"
}

type Presence = List<Bool> where 2 <= it.count(is_there => is_there) and it.size <= 30

test "exactly the numbers that were left out are missing" (layout: Layout, present: Presence) {
  numbers = List.filled_by(present.size, index => index + 1)
  kept = numbers.filter(number => present[number - 1])
  tracks = outline.of(kept.map(number => helpers.location(layout.pattern.replace("#", "{number}"))))

  gaps = find(List.filled_by(tracks.size, track => track), tracks)
  expect gaps.flat_map(gap => numbers.filter(number => gap.first <= number <= gap.last))
    == numbers.filter(number => not kept.has(number) and number < kept[kept.size - 1])
  expect gaps.all(gap => kept[gap.position] == gap.last + 1)
}
