import random
import ./helpers

// The paths are in their intended order.
fn gaps_of(paths: [Text]) -> List<Gap> {
  find(
    List.filled_by(paths.size, track => track),
    outline.of(paths.map(path => helpers.location(path))),
  )
}

// The same for paths with " | " between them. Each gap is shown with its position.
fn gaps_in(paths: Str) -> Text {
  gaps_of(paths.split_text(" | ").map(path => Text(path)))
    .map(gap => "{gap.unit.name} {gap.first}-{gap.last} at {gap.position}")
    .join(", ")
}

test gaps_in {
  "1 | 2 | 5"                                       => "number 3-4 at 2"
  "Prologue | Chapter Two | Chapter Three"          => "chapter 1-1 at 1"
  "Chapter 3"                                       => "chapter 1-2 at 0"
  "01 Chapter 1 | 02 Chapter 3"                     => "chapter 2-2 at 1"
  "CD1/1 | CD3/1"                                   => "disc 2-2 at 1"
  "CD2/CD2 Track 1"                                 => "disc 1-1 at 0"
  "CD1/1 | CD1/2 | CD2/4"                           => "number 3-3 at 2"
  "CD1/1 | CD1/2 | CD2/2 | CD2/3"                   => "number 1-1 at 2"
  "1-1 | 1-2 | 1-3 | 2-2 | 2-3"                     => "number 1-1 at 3"
  "Heidi 1 of 4 | Heidi 2 of 4 | Epilogue"          => "number 3-4 at 2"
  "Ch 1 Part 1 of 2 | Ch 2 Part 1 of 2 | Ch 2 Part 2 of 2" => "part 2-2 at 1"
  "Chapter 1 (1 of 2) | Chapter 2"                  => "number 2-2 at 1"
  "Chapter 1a | Chapter 1c"                         => "letter 2-2 at 1"
  "Chapters 1-3 | Chapters 5-6"                     => "chapter 4-4 at 1"
  "Chapters 1-3/Chapter 1 | Chapters 1-3/Chapter 3" => "chapter 2-2 at 1"
  "101 | 102 | 202"                                 => "number 201-201 at 2"
  "1 | 999999999"                                   => "number 2-999999998 at 1"
}

test "a tape, a chapter or a disc that lacks its start has a gap" {
  expect gaps_in("Tape 1 Side A | Tape 1 Side B | Tape 2 Side B") == "side 1-1 at 2"
  expect gaps_in("Ch 1 Part 1 | Ch 1 Part 2 | Ch 2 Part 2") == "part 1-1 at 2"
  expect gaps_in("Chapter 1 | Chapter 2b | Chapter 3") == "letter 1-1 at 1"
  expect gaps_in("1a | 1b | 2b | 2c") == "letter 1-1 at 2"
  expect gaps_in("1-1 | 1-2 | 2-2 | 3-1 | 3-2") == "number 1-1 at 2"
}

test "a lost side B comes once, before the next tape and whatever else is missing there" {
  whole = "Tape 1 Side A | Tape 1 Side B"
  expect gaps_in("{whole} | Tape 2 Side A | Tape 4 Side A") == "side 2-2 at 3, disc 3-3 at 3"
  expect gaps_in("{whole} | Tape 2 Side A | Tape 2 Outro | Tape 3") == "side 2-2 at 4"
  expect gaps_in("{whole} | Tape 2 Side A | Tape 3 Intro | Tape 3 Side A") == "side 2-2 at 3"
  expect gaps_in("{whole} | Tape 2 Side 1 of 2 | Tape 2 Outro | Tape 3 Side A") == "side 2-2 at 3"
  expect gaps_in("Side A/Tape 1 | Side A/Tape 2 | Side A/Tape 3 | Side B/Tape 1") == "side 2-2 at 2"
}

test "a track that names both sides has its side B" {
  expect not gaps_in("Tape 1 Side A | Tape 1 Side B | Tape 2 Side A + Side B | Tape 3")
    .contains("side 2")
}

test "tapes that start again end a book in a numbered folder, but not in a part" {
  tapes = "%1/Tape 1 Side A | %1/Tape 1 Side B | %1/Tape 2 Side A"
    + " | %2/Tape 1 Side A | %2/Tape 2 Side A"
  expect gaps_in(tapes.replace("%", "Story ")) == "side 2-2 at 4"
  expect gaps_in(tapes.replace("%", "Part ")) == "side 2-2 at 3, side 2-2 at 4"
}

test "a track that's there isn't missing" {
  expect gaps_in("Ch 1 - 001 | Ch 1 - 002 | Ch 2 - 003 | Ch 3 - 004 | Ch 3 - 005") == ""
  expect gaps_in("98 | 99 Epilogue | 100 Closing Credits") == "number 1-97 at 0"
}

test "complete books have no gaps" {
  paths = each(
    "39 Steps",
    "2.mp3",
    "0 | 1 | 2",
    "Chapter 1 | 02 Storm | Three",
    "CD1/1 | CD1/2 | CD2/1 | CD2/2",
    "CD1/Track 1 | CD1/Track 2 | CD2/3 | CD2/4",
    "CD1/Chapter 1 | CD1/Chapter 2 | CD2/Chapter 2 | CD2/Chapter 3",
    "1 Disc 1 Track 1 | 2 Disc 2 Track 1 | 3 Disc 2 Track 2",
    "39 Steps - 01 | 39 Steps - 02",
    "Book 3 Chapter 1 | Book 3 Chapter 2",
    "Book 3 of 7 Chapter 1",
    "01 Apollo 13 | 02 Room 101 64kb",
    "101 | 102 | 201 | 202",
    "20240101 | 20240108",
    "01 | 02 | 99 Closing Credits",
    "Chapters 1-3 | Chapters 4-6",
    "Ch 1 Side A | Ch 2 Side A | Ch 2 Side B | Ch 3 Side B",
    "Ch 1 Part 1 | Ch 2 Part 1 | Ch 3 Part 2 | Ch 4 Part 2",
    "1 Tape 1 Side A | 2 Tape 1 Side B | 3 Tape 1 Side B",
    "Tape 1 Side A | Tape 1 Side B | Tape 2 | Tape 3 Side A | Epilogue",
    "Tape 1 Side 1 | Tape 1 Side 2 | Tape 2 Side 3 | Tape 3 Side 4",
    "m4a/Tape 1 Side A | m4a/Tape 1 Side B | m4a/Tape 2 Side A | mp3/Tape 1 Side A",
    "1 | 2 221B Baker Street | 3r | 4 In 3D",
    "Ch 1 | Ch 2 (1) | Ch 2 (2) | Ch 3 - 7 Ravens | Ch 4 | Ch 5 | Ch 6",
    "CD1/Heidi 1 | CD1/Heidi 2 | CD2/12 Princesses 1 | CD2/12 Princesses 2",
    "CD1/1 | CD1/2 | CD2/101 Dalmatians",
    "1/Heidi 1 | 1/Heidi 2 | 2/The 7 Ravens",
  )

  expect gaps_in(paths) == ""
}

table Layout | pattern: Str {
  plain      | "#"
  titled     | "Heidi 1880 - # The Storm"
  chapters   | "Chapter #"
  on_a_disc  | "Disc 1/Track #"
}

type Presence = List<Bool> where 2 <= it.count(is_there => is_there) and it.size <= 30

test "exactly the numbers that were left out are missing" (layout: Layout, present: Presence) {
  numbers = List.filled_by(present.size, index => index + 1)
  kept = numbers.filter(number => present[number - 1])
  gaps = gaps_of(kept.map(number => layout.pattern.replace("#", "{number}")))
  expect gaps.flat_map(gap => numbers.filter(number => gap.first <= number <= gap.last))
    == numbers.filter(number => not kept.has(number) and number < kept[kept.size - 1])
  expect gaps.all(gap => kept[gap.position] == gap.last + 1)
}

// A book in groups, such as tapes or chapters. A % is the group's number, and a # or a @ is the
// track's number or letter.
table Grouping   | pattern: Str               | may_run_on: Bool {
  disc_folders   | "CD%/#"                    | true
  titled_tracks  | "Disc %/Heidi #"           | true
  track_words    | "Disc % Track #"           | true
  disc_prefixes  | "%-# The Storm"            | true
  split_chapters | "Chapter % - #"            | true
  folders        | "Part %/#/Storm"           | true
  sides          | "Tape % Side @"            | false
  side_folders   | "Heidi Tape %/Side @/1"    | false
  parts          | "Chapter % Part #"         | false
  part_files     | "Chapter %/Heidi - Part #" | false
  letters        | "Chapter %@"               | false
  plain_letters  | "%@ The Storm"             | false
}

type GroupSize = Int where 1 <= it <= 4
type GroupSizes = List<GroupSize> where 2 <= it.size <= 4

data Grouped { grouping: Grouping, sizes: GroupSizes, runs_on: Bool }

fn Grouped.numbers_run_on(self) -> Bool { @runs_on and @grouping.may_run_on }

fn Grouped.number(self, group: Size, index: Int) -> Int {
  if @numbers_run_on() { @sizes[..group].sum() + index + 1 } else { index + 1 }
}

fn Grouped.paths(self) -> List<Text> {
  var paths = List<Text>()
  for group, size in @sizes {
    for index in 0..size {
      number = @number(group, index)
      paths.push(
        @grouping.pattern
          .replace("%", "{group + 1}")
          .replace("#", "{number}")
          .replace("@", Unit.letter.spell(number))
      )
    }
  }

  paths
}

// Where each tape but the last ends, if it has only side A and some tape has a side B.
fn Grouped.lost_sides(self) -> List<Int> {
  if @grouping is not (:sides | :side_folders) or @sizes.all(size => size == 1) { return [] }
  List
    .filled_by(@sizes.size - 1, group => group)
    .filter(group => @sizes[group] == 1)
    .map(group => @sizes[..group + 1].sum())
}

test "a book in whole groups has no gap, unless a tape stops at side A" (book: Grouped) {
  expect gaps_of(book.paths())
    == book.lost_sides().map(position => Gap { position, unit: :side, first: 2, last: 2 })
}

test "a track that's lost from before the end of its group is missing" (
  drawn: Grouped,
  at: (u8, u8),
) {
  // The group needs a later track. One other has two tracks as well, to show how they're numbered.
  group = Int(at.0) % drawn.sizes.size
  var sizes: List<GroupSize> = copy drawn.sizes
  for other in [group, (group + 1) % sizes.size] { sizes[other] = max(sizes[other], 2) }
  book = Grouped { ..drawn, sizes }
  index = Int(at.1) % (sizes[group] - 1)
  (position, lost) = (sizes[..group].sum() + index, book.number(group, index))
  var paths = book.paths()
  _ = paths.remove(position)

  // After a group of one, a 2 could be carrying on, and NOTES.md says that it's taken to be.
  could_carry_on = not book.numbers_run_on() and index == 0 and group > 0 and sizes[group - 1] == 1
  var expected =
    book.lost_sides().map(at_end => (if at_end > position { at_end - 1 } else { at_end }, 2, 2))
  if not could_carry_on { expected.push((position, lost, lost)) }
  expect gaps_of(paths).map(gap => (Int(gap.position), gap.first, gap.last)) == expected.sorted()
}

test "a closing label leaves no gap, whatever its place in a whole book" {
  size = each(98..102)
  labeled = each(97..=size)
  total = each("", " of {size}")
  paths = List.filled_by(size, at => {
    "{at + 1}{total} - {if at + 1 >= labeled { "Appendix" } else { "Storm" }}"
  })

  expect gaps_of(paths).is_empty()
}

test "the listing order has no effect on the gaps" {
  paths = "CD1/Storm 1 | CD1/Home 2 | CD2/Storm 3 | CD3/Hut 4 | CD3/Snow 5"
  backwards = outline.of(helpers.locations(paths).reversed())
  expect gaps_in(paths) == ""
  expect find([4, 3, 2, 1, 0], backwards).is_empty()
}

// Books on tapes. An & is the book's number, a % the tape's and a @ the side's letter. A # counts
// the tracks of a side, and a * all of the tracks.
table Taping   | pattern: Str {
  files        | "Book & Tape % Side @ - #"
  folders      | "Book &/Tape %/Side @/#"
  tape_folders | "Volume &/Heidi CD%/Side @ Track #"
  side_folders | "Book & - Cassette % Side @/#"
  book_last    | "Tape % Side @ (Book &) - #"
  own_numbers  | "* Book & Tape % Side @"
  chapters     | "Book &/Chapter * - Tape % Side @"
  parts        | "Book &/Part * - Tape % Side @"
  folder_each  | "Book &/*/Tape % Side @"
  title_below  | "Book &/Tape %/Side @/The Jungle Book #"
  named_twice  | "Book &/Tape %/Side @/Tape % Side @ #"
}

// The number of tracks on each side.
data Cassette { a: GroupSize, b: GroupSize? }
type Cassettes = List<Cassette> where 1 <= it.size <= 3
type BoxedSet = List<Cassettes> where 1 <= it.size <= 3

test "just the tapes that stop at side A before their book ends lack side B, if any tape has one" (
  taping: Taping,
  books: BoxedSet,
  tapes_run_on: Bool,
) {
  var paths = List<Text>(), lost = List<Gap>(), tape_number = 0
  for book, tapes in books {
    if not tapes_run_on { tape_number = 0 }
    for index, tape in tapes {
      tape_number += 1
      for (side, size) in [("A", Int(tape.a)), ("B", tape.b else 0)] {
        for track in 1..=size {
          paths.push(
            taping.pattern
              .replace("&", "{book + 1}")
              .replace("%", "{tape_number}")
              .replace("@", side)
              .replace("#", "{track}")
              .replace("*", "{paths.size + 1}")
          )
        }
      }

      if tape.b is none and index < tapes.size - 1 {
        lost.push(Gap { position: paths.size, unit: :side, first: 2, last: 2 })
      }
    }
  }

  has_side_b = books.any(tapes => tapes.any(tape => tape.b is not none))
  expect gaps_of(paths) == if has_side_b { lost } else { [] }
}

// Books whose numbers come in parts. A # is the number, an & the part and its total, a % the disc,
// and a * a title that's different for each track.
table Serial     | pattern: Str {
  episodes       | "Episode # &"
  titled         | "# * &"
  chapters       | "Chapter # &"
  tracks         | "Heidi - Track # (&) *"
  with_a_year    | "Episode # (2024) &"
  folders        | "Episode # &/1"
  in_a_part      | "Part 1/Chapter # &"
  disc_folders   | "CD%/Episode # &"
  split_chapters | "Heidi %/Chapter # &"
  disc_first     | "Disc % Track # &"
  disc_between   | "Chapter # CD% &"
  disc_last      | "# & (Tape %)"
}

// Whether each of a number's parts is there.
type Parts = List<Bool> where it.size <= 4 and it.has(true)
type Numbers = List<Parts> where 1 <= it.size <= 4

test "each number lacks just the parts that were left out, wherever the discs divide the book" (
  serial: Serial,
  drawn: Numbers,
  split: u8,
) {
  // The first and the last number are whole, and show that parts divide numbers on either disc.
  whole: Parts = [true, true]
  first_disc_size = 3 + Int(split) % drawn.sum(parts => parts.count(is_there => is_there))
  var paths = List<Text>(), lost = List<(Int, Unit, Int)>()
  for index, parts in [whole] + drawn + [whole] {
    for part, is_there in parts {
      if not is_there {
        lost.push((paths.size, :part, part + 1))
        continue
      }

      paths.push(
        serial.pattern
          .replace("#", "{index + 1}")
          .replace("&", "Part {part + 1} of {parts.size}")
          .replace("%", if paths.size < first_disc_size { "1" } else { "2" })
          .replace("*", "Storm" + "s".repeat(paths.size))
      )
    }
  }

  expect gaps_of(paths).flat_map(gap => {
    List.filled_by(gap.last - gap.first + 1, at => (Int(gap.position), gap.unit, gap.first + at))
  }) == lost
}

test "a number lacks the same parts in any order that a review could offer" (seed: u16) {
  paths = "1 Part 1 of 3 | 1 Part 3 of 3 | 2 Part 1 of 2 | 2 Part 2 of 2 | 3 Part 2 of 4"
  var order: List<Size> = [0, 1, 2, 3, 4], rng = random.new(Int(seed))
  rng.shuffle(edit order)
  lacking = find(order, outline.of(helpers.locations(paths))).filter(gap => gap.unit == :part)
  expect lacking.map(gap => (gap.first, gap.last)).sorted() == [(1, 1), (2, 2), (3, 4)]
}

test "a number on a new disc doesn't borrow parts from another that has the same number" {
  one = "Track 1 Part 1 of 2 | CD%/Track 1 Part 2 of 2"
  (first, second) = ("CD1/{one.replace("%", "1")}", "CD2/{one.replace("%", "2")}")
  expect gaps_in("CD1/Track 1 Part 1 of 2 | {second}") == "part 2-2 at 1"
  expect gaps_in(
    "{first} | CD2/Track 1 Part 2 of 2 | CD2/Track 2 Part 1 of 2 | CD2/Track 2 Part 2 of 2"
  ) == "part 1-1 at 2"
  expect gaps_in("{first} | CD1/Track 2 Part 1 of 2 | {second}") == "part 2-2 at 3"
  expect gaps_in("CD1/Track 1 Part 1 of 2 | CD1/Track 2 | {second}") == "part 2-2 at 1"
  expect gaps_in(
    "CD1/1 | CD1/2 Part 1 of 2 | CD1/2 Part 2 of 2 | CD1/3"
      + " | CD2/1 | CD2/2 Part 2 of 2 | CD2/3 Part 1 of 2 | CD2/3 Part 2 of 2"
  ) == "part 1-1 at 5"
  expect gaps_in(
    "Book 1/1 Part 1 of 3 | Book 1/1 Part 2 of 3 | Book 2/1 Part 3 of 4 | Book 2/1 Part 4 of 4"
  ) == "part 3-3 at 2, part 1-2 at 2"
}

test "a number carries on past a disc's own labels, and one of its parts may be split too" {
  first = "CD1/1 | CD1/2 Part 1 of 3 | CD1/2 Part 2 of 3"
  between = each("", " | CD1/Outro | CD2/Intro")
  second = each("CD2/2 Part 3 of 3", "CD2/2 Part 2 of 3 | CD2/2 Part 3 of 3")
  expect gaps_in("{first}{between} | {second} | CD2/3") == ""
}

test "only a number whose parts give a total, in a folder where parts divide one, is held to it" {
  whole = "1 Part 1 of 2 | 1 Part 2 of 2"
  expect gaps_in("{whole} | 2 Part 1 of 2 | 3 Part 2") == "part 2-2 at 3"
  expect gaps_in("{whole} | 2 Part 1 | 3 Part 2 | 4 Part 2") == ""
  expect gaps_in("{whole} | 2 Part 1 | 3 Part 2 | 3 Part 3 of 3") == "part 1-1 at 3"
  expect gaps_in("1 Part 1 of 3 | 1 Part 2 of 2") == "part 3-3 at 2"
  expect gaps_in("CD1/1 Part 1 | CD1/1 Part 2 | CD2/1 Part 1 of 2 | CD2/2 Part 2 of 2") == ""
  expect gaps_in("CD1/Ch 1 Part 1 of 3 | CD1/Ch 1 Part 2 of 3 | CD2/Ch 1 Part 3 of 3") == ""
}

test "a number's lost last part comes after a skipped chapter, and before the next number's parts" {
  expect gaps_in("Ch 1 Part 1 of 3 | Ch 1 Part 2 of 3 | Ch 3 Part 2 of 2")
    == "chapter 2-2 at 2, part 3-3 at 2, part 1-1 at 2"
}

test "another story's disc starts its tracks again, but another word for a track doesn't" {
  expect gaps_in("Heidi CD1 - 1 | Heidi CD1 - 2 | Bambi CD1 - 2") == "number 1-1 at 2"
  expect gaps_in("CD1/1 | CD1/Track 2 Part 1 of 3 | CD1/Track 2 Part 2 of 3 | CD2/2 Part 3 of 3")
    == ""
}
