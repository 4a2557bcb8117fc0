// How the discs, tapes and sides in a book's names are read, wherever they stand.
import random
import ../book { Location }
import ../clues
import ../helpers { orders_in, survey_of }
import ../survey { Survey, in_order, verdict_of }

type Small = Int where 1 <= it <= 12

// The ways in which a ripped book is named. A # is the track, a % the disc and a & the title.
table RipLayout   | pattern: Str {
  disc_first      | "% Track #.mp3"
  disc_folders    | "%/# &.mp3"
  track_first     | "Track # %.mp3"
  book_title      | "# - Heidi %.mp3"
  track_title     | "# & (%).mp3"
  title_last      | "# - % - &.mp3"
  chapter_folders | "Chapter # of %/1.mp3"
  in_a_folder     | "Heidi/# - %.mp3"
  number_in_title | "1984 - # - %.mp3"
  sides_of_a_tape | "Tape 1 - # & - %.mp3"
}

table DiscWord | text: Str {
  book         | "Book "
  volume       | "Volume "
  vol          | "Vol. "
  disc         | "Disc "
  disk         | "disk_"
  cd           | "CD"
  tape         | "Tape "
  cassette     | "Cassette "
  side         | "Side "
}

// Where a disc's numbers start: at 1, at the last disc's last number, or after it.
type Numbering = restarts | splits | runs_on

type DiscSizes = List<Small> where 1 <= it.size <= 4

data Rip { layout: RipLayout, word: DiscWord, numbering: Numbering, sizes: DiscSizes }
data RippedTrack { number: Int, location: Location }

// Returns the tracks disc by disc.
fn Rip.tracks(self) -> List<RippedTrack> {
  titles = ["The Storm", "Away", "Goats", "Home", "The Hut"]
  var tracks = List<RippedTrack>(), first = 1
  for disc, size in @sizes {
    for number in first..first + size {
      path = @layout.pattern
        .replace("#", "{number}")
        .replace("%", "{@word.text}{disc + 1}")
        .replace("&", titles[tracks.size % titles.size])
      tracks.push(RippedTrack { number, location: helpers.location(path) })
    }

    first = match @numbering {
      :restarts => 1
      :splits => first + size - 1
      :runs_on => first + size
    }
  }

  tracks
}

test "a ripped book has one order only if its names don't allow a second" (
  rip: Rip,
  has_labels: Bool,
  seed: u16,
) {
  (opening, closing) = if has_labels {
    (helpers.locations("Prologue.mp3"), helpers.locations("Epilogue.mp3"))
  } else {
    (List<Location>(), List<Location>())
  }

  tracks = rip.tracks()
  by_disc = opening + tracks.map(track => track.location) + closing
  by_track =
    opening + tracks.sorted_by(track => track.number).map(track => track.location) + closing
  allows_both = rip.layout is not (:disc_first | :disc_folders) and by_track != by_disc

  var listed = copy by_disc, rng = random.new(Int(seed))
  rng.shuffle(edit listed)
  match survey_of(listed).outcome {
    :played(playback) => {
      expect not allows_both
      expect in_order(listed, playback.order) == by_disc
    }
    :review(candidates) => {
      orders = candidates.map(candidate => in_order(listed, candidate.order))
      expect allows_both
      expect orders[0] == by_track and orders.has(by_disc)
    }
  }
}

// Where a label names its disc, which is a %. The label is a *.
table LabelLayout | pattern: Str {
  plain           | "* %.mp3"
  titled          | "Heidi - * (%).mp3"
  folder          | "* - %/1.mp3"
}

data LabeledDisc { has_intro: Bool, size: Small, has_outro: Bool }
type LabeledDiscs = List<LabeledDisc> where 1 <= it.size <= 4

test "a label that names its disc may go with it, or at its end of the book" (
  layout: LabelLayout,
  word: DiscWord,
  discs: LabeledDiscs,
  seed: u16,
) {
  (opening, closing) = each(("Intro", "Outro"), ("Prologue", "Afterword"))

  // Each track has the part of the book that its label suggests: the start, the middle or the end.
  var tracks = List<(Int, Location)>(), number = 0
  for index, disc in discs {
    name = "{word.text}{index + 1}"
    labeled = layout.pattern.replace("%", name)
    if disc.has_intro {
      tracks.push((0, helpers.location(labeled.replace("*", opening))))
    }

    for _ in 0..disc.size {
      number += 1
      tracks.push((1, helpers.location("{number} {name}.mp3")))
    }

    if disc.has_outro {
      tracks.push((2, helpers.location(labeled.replace("*", closing))))
    }
  }

  by_disc = tracks.map(track => track.1)
  by_label = tracks.sorted_by(track => track.0).map(track => track.1)
  expect helpers.orders_when_shuffled(by_disc, seed).map(order => in_order(by_disc, order))
    == if by_label == by_disc { [by_disc] } else { [by_label, by_disc] }
}

table BookTitle | text: Str {
  jungle        | "The Jungle Book - "
  no_article    | "Jungle Book: "
  underscores   | "The_Blue_Fairy_Book_-_"
  long_dash     | "The Second Jungle Book – "
  numbered      | "My First Book - "
}

// Puts the title before the name of each track, and leaves out those that are lost.
fn survey_titled(rip: Rip, title: Str, lost: [u8]) -> Survey {
  var tracks = rip.tracks().map(track => track.location)
  for at in lost.first_items(min(2, tracks.size - 1)) { _ = tracks.remove(Int(at) % tracks.size) }
  survey_of(tracks.map(track => Location { ..track, name: title.bytes + track.name }))
}

test "a book's own title has no say in its orders and gaps" (
  rip: Rip,
  title: BookTitle,
  lost: List<u8>,
) {
  (titled, plain) = (survey_titled(rip, title.text, lost), survey_titled(rip, "Heidi - ", lost))
  expect orders_in(titled) == orders_in(plain)
  expect titled.missing == plain.missing
}

test "a side's letter counts before a word, whichever comes first" {
  expect verdict_of("Side A Tape 1 Storm.mp3 | Side B Tape 1 The Hut.mp3") == :ready
  expect verdict_of("Tape 1 Side A Storm.mp3 | Tape 1 Side B The Hut.mp3") == :ready
  expect verdict_of("Side A of Tape 1.mp3 | Side B of Tape 1.mp3") == :ready
  expect verdict_of("Tape 1 Side B Storm.mp3 | Tape 2 Side A The Hut.mp3") == :needs_fixing
}

// Where a name gives its tape and its side, which are the two %. A # is the track.
table TapeLayout | pattern: Str {
  alone          | "% % #.mp3"
  titled         | "Heidi - % - % - #.mp3"
  title_between  | "% - Heidi - % Track #.mp3"
  word_after     | "% % The Storm #.mp3"
  word_between   | "% of % - #.mp3"
  track_first    | "# (%, %).mp3"
  track_between  | "% - # - %.mp3"
  in_a_book      | "Book 1 % % Chapter #.mp3"
  folders        | "Heidi % %/#.mp3"
}

// How the two are written. A # is the number, a @ the same as a letter, and an & a piece's letter.
table TapeStyle | tape: Str         | side: Str {
  usual         | "Tape #"          | "Side @"
  letters       | "Tape @"          | "Side #"
  digits        | "CD#"             | "side_#"
  totals        | "Cassette # of 4" | "Side # of 3"
  split_sides   | "Tape #"          | "Side #&"
  split_tapes   | "Disc #&"         | "Side #"
}

type Few = Int where 1 <= it <= 3
data TapeTrack { tape: Few, side: Few, letter: Few, number: Few }

fn TapeTrack.path(self, layout: TapeLayout, style: TapeStyle, names_side_first: Bool) -> Text {
  [tape, side] = [(style.tape, @tape), (style.side, @side)].map(((pattern, value)) => {
    pattern
      .replace("#", "{value}")
      .replace("@", clues.Unit.letter.spell(value))
      .replace("&", clues.Unit.letter.spell(@letter))
  }) else panic("there are two")

  [before, between, after] = layout.pattern.replace("#", "{@number}")
      .split('%')
      .map(text => Text(text))
    else panic("there are two %")
  (first, second) = if names_side_first { (side, tape) } else { (tape, side) }
  "{before}{first}{between}{second}{after}"
}

test "a name gets the same place and gaps whether it gives its side or its tape first" (
  layout: TapeLayout,
  style: TapeStyle,
  drawn: List<TapeTrack>,
  side_first: Set<(Few, Few)>,
) {
  var usual = List<Location>(), mixed = List<Location>()
  for track in drawn.first_items(12) {
    location = helpers.location(track.path(layout, style, false))
    if usual.has(location) { continue }
    usual.push(location)
    mixed.push(
      helpers.location(track.path(layout, style, side_first.has((track.tape, track.side))))
    )
  }

  expect orders_in(survey_of(mixed)) == orders_in(survey_of(usual))
  expect survey_of(mixed).missing == survey_of(usual).missing
}
