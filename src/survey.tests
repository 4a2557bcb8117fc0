import random
import ./clues
import ./helpers { orders_in, survey_of }

fn playback_of(survey: Survey) -> Playback {
  :played(playback) = survey.outcome else panic("the book was sent for review")
  playback
}

fn verdict_of(listing: Str) -> Verdict { survey_of(helpers.locations(listing)).verdict() }

test verdict_of {
  "1.mp3 | 2.mp3"   => :ready
  "2.mp3 | 1.mp3"   => :needs_fixing
  "1.mp3 | 3.mp3"   => :needs_fixing
  "1.mp3 | One.mp3" => :needs_review
}

expect survey_of([]).verdict() == :needs_fixing

test "no names are proposed when only the listing is wrong" {
  playback = playback_of(survey_of(helpers.locations("2.mp3 | 1.mp3")))
  expect playback.plays.map(each => each.fault?.remedy) == [none, none, none, some(:copy_in_order)]
  expect playback.names is none
}

test "a book under review is only missing what all of its orders lack" {
  expect survey_of(helpers.locations("1 Chapter 2.mp3 | 2 Chapter 1.mp3")).missing.is_empty()
  missing = survey_of(helpers.locations("1.mp3 | One.mp3 | 3.mp3")).missing
  expect missing == [Gap { position: 2, unit: :number, first: 2, last: 2 }]
}

test "a book under review lacks a side B just once, though its tapes' tracks are mixed" {
  survey = survey_of(
    helpers.locations(
      "1 Tape 1 Side A | 1 Tape 1 Side B | 1 Tape 2 Side A | 1 Tape 3 Side A"
        + " | 2 Tape 1 Side A | 2 Tape 2 Side A"
    )
  )

  expect survey.verdict() == :needs_review
  expect survey.missing == [Gap { position: 3, unit: :side, first: 2, last: 2 }]
}

// The ways in which a generated book is named. A # is the chapter, and a % the disc.
table Layout    | pattern: Str {
  bare          | "#.mp3"
  titled        | "# The Three Bears.mp3"
  chapters      | "Heidi - Chapter #.mp3"
  disc_folders  | "Disc %/Chapter #.mp3"
  disc_tracks   | "CD%/Track #.ogg"
  disc_prefixes | "%-#.mp3"
}

type Small = Int where 1 <= it <= 12

data Shape { layout: Layout, discs: Small, per_disc: Small, restarts: Bool, has_labels: Bool }

// Returns the book's tracks in their intended order.
fn Shape.tracks(self) -> List<Location> {
  has_discs = @layout.pattern.contains("%")
  var paths = List<Text>()
  for disc in 0..@discs {
    for track in 1..=@per_disc {
      chapter = if has_discs and @restarts { track } else { disc * @per_disc + track }
      paths.push(@layout.pattern.replace("%", "{disc + 1}").replace("#", "{chapter}"))
    }
  }

  if @has_labels { paths = ["Prologue.mp3"] + paths + ["Epilogue.mp3"] }
  paths.map(path => helpers.location(path))
}

test "a shuffled book gets its order back, and is ready once renamed" (shape: Shape, seed: u16) {
  intended = shape.tracks()
  var listed = copy intended, rng = random.new(Int(seed))
  rng.shuffle(edit listed)

  survey = survey_of(listed)
  playback = playback_of(survey)
  expect playback.order.map(track => listed[track]) == intended
  expect survey.missing.is_empty()
  if playback.names is some(names) {
    expect survey_of(names.map(name => Location { name })).verdict() == :ready
  }
}

test "renaming doesn't hide a missing chapter" {
  names = playback_of(survey_of(helpers.locations("One.mp3 | Two.mp3 | Four.mp3"))).names else []
  expect survey_of(names.map(name => Location { name })).missing.map(gap => gap.first) == [3]
}

test "a jumble of clues is surveyed, and any names fix each sorting player" (
  jumble: helpers.Names,
) {
  if survey_of(helpers.tracks_of(jumble)).outcome is :played(playback)
      and playback.names is some(names) {
    renamed = names.reversed().map(name => Location { name })
    player = each(Player.spelling, :caseless_spelling, :number)
    expect player.play(renamed).map(track => renamed[track].name) == names
  }
}

// The ways in which a ripped book is named. A # is the track, a % the disc and a & the title.
table RipLayout   | pattern: Str {
  disc_first      | "% Track #.mp3"
  disc_folders    | "%/# &.mp3"
  track_first     | "Track # %.mp3"
  book_title      | "# - Heidi %.mp3"
  track_title     | "# & (%).mp3"
  title_last      | "# - % - &.mp3"
  chapter_folders | "Chapter # of %/1.mp3"
  in_a_folder     | "Heidi/# - %.mp3"
  number_in_title | "1984 - # - %.mp3"
  sides_of_a_tape | "Tape 1 - # & - %.mp3"
}

table DiscWord | text: Str {
  book         | "Book "
  volume       | "Volume "
  vol          | "Vol. "
  disc         | "Disc "
  disk         | "disk_"
  cd           | "CD"
  tape         | "Tape "
  cassette     | "Cassette "
  side         | "Side "
}

// Where a disc's numbers start: at 1, at the last disc's last number, or after it.
type Numbering = restarts | splits | runs_on

type DiscSizes = List<Small> where 1 <= it.size <= 4

data Rip { layout: RipLayout, word: DiscWord, numbering: Numbering, sizes: DiscSizes }
data RippedTrack { number: Int, location: Location }

// Returns the tracks disc by disc.
fn Rip.tracks(self) -> List<RippedTrack> {
  titles = ["The Storm", "Away", "Goats", "Home", "The Hut"]
  var tracks = List<RippedTrack>(), first = 1
  for disc, size in @sizes {
    for number in first..first + size {
      path = @layout.pattern
        .replace("#", "{number}")
        .replace("%", "{@word.text}{disc + 1}")
        .replace("&", titles[tracks.size % titles.size])
      tracks.push(RippedTrack { number, location: helpers.location(path) })
    }

    first = match @numbering {
      :restarts => 1
      :splits => first + size - 1
      :runs_on => first + size
    }
  }

  tracks
}

test "a ripped book has one order only if its names don't allow a second" (
  rip: Rip,
  has_labels: Bool,
  seed: u16,
) {
  (opening, closing) = if has_labels {
    (helpers.locations("Prologue.mp3"), helpers.locations("Epilogue.mp3"))
  } else {
    (List<Location>(), List<Location>())
  }

  tracks = rip.tracks()
  by_disc = opening + tracks.map(track => track.location) + closing
  by_track =
    opening + tracks.sorted_by(track => track.number).map(track => track.location) + closing
  allows_both = rip.layout is not (:disc_first | :disc_folders) and by_track != by_disc

  var listed = copy by_disc, rng = random.new(Int(seed))
  rng.shuffle(edit listed)
  match survey_of(listed).outcome {
    :played(playback) => {
      expect not allows_both
      expect in_order(listed, playback.order) == by_disc
    }
    :review(candidates) => {
      orders = candidates.map(candidate => in_order(listed, candidate.order))
      expect allows_both
      expect orders[0] == by_track and orders.has(by_disc)
    }
  }
}

// Where a label names its disc, which is a %. The label is a *.
table LabelLayout | pattern: Str {
  plain           | "* %.mp3"
  titled          | "Heidi - * (%).mp3"
  folder          | "* - %/1.mp3"
}

data LabeledDisc { has_intro: Bool, size: Small, has_outro: Bool }
type LabeledDiscs = List<LabeledDisc> where 1 <= it.size <= 4

test "a label that names its disc may go with it, or at its end of the book" (
  layout: LabelLayout,
  word: DiscWord,
  discs: LabeledDiscs,
  seed: u16,
) {
  (opening, closing) = each(("Intro", "Outro"), ("Prologue", "Afterword"))

  // Each track has the part of the book that its label suggests: the start, the middle or the end.
  var tracks = List<(Int, Location)>(), number = 0
  for index, disc in discs {
    name = "{word.text}{index + 1}"
    labeled = layout.pattern.replace("%", name)
    if disc.has_intro {
      tracks.push((0, helpers.location(labeled.replace("*", opening))))
    }

    for _ in 0..disc.size {
      number += 1
      tracks.push((1, helpers.location("{number} {name}.mp3")))
    }

    if disc.has_outro {
      tracks.push((2, helpers.location(labeled.replace("*", closing))))
    }
  }

  by_disc = tracks.map(track => track.1)
  by_label = tracks.sorted_by(track => track.0).map(track => track.1)
  expect helpers.orders_when_shuffled(by_disc, seed).map(order => in_order(by_disc, order))
    == if by_label == by_disc { [by_disc] } else { [by_label, by_disc] }
}

table BookTitle | text: Str {
  jungle        | "The Jungle Book - "
  no_article    | "Jungle Book: "
  underscores   | "The_Blue_Fairy_Book_-_"
  long_dash     | "The Second Jungle Book – "
  numbered      | "My First Book - "
}

// Puts the title before the name of each track, and leaves out those that are lost.
fn survey_titled(rip: Rip, title: Str, lost: [u8]) -> Survey {
  var tracks = rip.tracks().map(track => track.location)
  for at in lost.first_items(min(2, tracks.size - 1)) { _ = tracks.remove(Int(at) % tracks.size) }
  survey_of(tracks.map(track => Location { ..track, name: title.bytes + track.name }))
}

test "a book's own title has no say in its orders and gaps" (
  rip: Rip,
  title: BookTitle,
  lost: List<u8>,
) {
  (titled, plain) = (survey_titled(rip, title.text, lost), survey_titled(rip, "Heidi - ", lost))
  expect orders_in(titled) == orders_in(plain)
  expect titled.missing == plain.missing
}

table TrackTitle | text: Str {
  plain          | "The Storm"
  digits         | "101 Dalmatians"
  small_digits   | "3 Wishes"
  word           | "Seven"
  roman          | "X"
}

type TrackTitles = List<TrackTitle> where 1 <= it.size <= 4

test "a track's own title has no say in the order" (titles: TrackTitles) {
  pattern = each("# Chapter - &.mp3", "The # Part: &.mp3", "Chapter # - &.mp3", "# - &.mp3")
  places = each("1st 2nd 3rd 4th", "First Second Third Fourth").words().list()
  tracks = List.filled_by(titles.size, at => {
    helpers.location(pattern.replace("#", places[at]).replace("&", titles[at].text))
  })

  survey = survey_of(tracks)
  expect orders_in(survey) == [List.filled_by(tracks.size, track => Size(track))]
  expect survey.missing.is_empty()
}

// Each format whose name has a digit, and a word with none that sorts as it does.
table FormatName | text: Str | plain_word: Str {
  m4a            | "m4a"     | "mfa"
  m4b            | "M4B"     | "MFB"
  mp2            | "Mp2"     | "Mpb"
  mp3            | "mp3"     | "mpc"
}

// Where a word stands beside the rest of a name, which is a #. The word is a %.
table Placing  | pattern: Str {
  nowhere      | "#"
  own_folder   | "%/#"
  in_a_folder  | "Heidi (%)/#"
  plural       | "%'s/#"
  leading      | "%-#"
  trailing     | "# %"
  underscores  | "Heidi_%_#"
  in_brackets  | "# [%]"
  as_extension | "#.%"
}

data FormatTrack { stem: helpers.Pieces, placing: Placing, format: FormatName }
type FormatTracks = List<FormatTrack> where it.size <= 6

// Leaves out repeats, since no two files have the same path.
fn survey_naming(tracks: FormatTracks, word_for: fn(FormatName) -> Text) -> Survey {
  paths = tracks.map(track => {
    stem = track.stem.map(piece => piece.text).join(" ")
    track.placing.pattern.replace("#", stem).replace("%", word_for(track.format)) + ".mp3"
  })

  survey_of(Set.of(paths).keys().map(path => helpers.location(path)))
}

test "a format's name has no more say in orders and gaps than a plain word" (tracks: FormatTracks) {
  with_formats = survey_naming(tracks, format => "{format.text}")
  with_words = survey_naming(tracks, format => "{format.plain_word}")
  expect orders_in(with_formats) == orders_in(with_words)
  expect with_formats.missing == with_words.missing
}

test "a side's letter counts before a word, whichever comes first" {
  expect verdict_of("Side A Tape 1 Storm.mp3 | Side B Tape 1 The Hut.mp3") == :ready
  expect verdict_of("Tape 1 Side A Storm.mp3 | Tape 1 Side B The Hut.mp3") == :ready
  expect verdict_of("Side A of Tape 1.mp3 | Side B of Tape 1.mp3") == :ready
  expect verdict_of("Tape 1 Side B Storm.mp3 | Tape 2 Side A The Hut.mp3") == :needs_fixing
}

// Where a name gives its tape and its side, which are the two %. A # is the track.
table TapeLayout | pattern: Str {
  alone          | "% % #.mp3"
  titled         | "Heidi - % - % - #.mp3"
  title_between  | "% - Heidi - % Track #.mp3"
  word_after     | "% % The Storm #.mp3"
  word_between   | "% of % - #.mp3"
  track_first    | "# (%, %).mp3"
  track_between  | "% - # - %.mp3"
  in_a_book      | "Book 1 % % Chapter #.mp3"
  folders        | "Heidi % %/#.mp3"
}

// How the two are written. A # is the number, a @ the same as a letter, and an & a piece's letter.
table TapeStyle | tape: Str         | side: Str {
  usual         | "Tape #"          | "Side @"
  letters       | "Tape @"          | "Side #"
  digits        | "CD#"             | "side_#"
  totals        | "Cassette # of 4" | "Side # of 3"
  split_sides   | "Tape #"          | "Side #&"
  split_tapes   | "Disc #&"         | "Side #"
}

type Few = Int where 1 <= it <= 3
data TapeTrack { tape: Few, side: Few, letter: Few, number: Few }

fn TapeTrack.path(self, layout: TapeLayout, style: TapeStyle, names_side_first: Bool) -> Text {
  [tape, side] = [(style.tape, @tape), (style.side, @side)].map(((pattern, value)) => {
    pattern
      .replace("#", "{value}")
      .replace("@", clues.Unit.letter.spell(value))
      .replace("&", clues.Unit.letter.spell(@letter))
  }) else panic("there are two")

  [before, between, after] = layout.pattern.replace("#", "{@number}")
      .split('%')
      .map(text => Text(text))
    else panic("there are two %")
  (first, second) = if names_side_first { (side, tape) } else { (tape, side) }
  "{before}{first}{between}{second}{after}"
}

test "a name gets the same place and gaps whether it gives its side or its tape first" (
  layout: TapeLayout,
  style: TapeStyle,
  drawn: List<TapeTrack>,
  side_first: Set<(Few, Few)>,
) {
  var usual = List<Location>(), mixed = List<Location>()
  for track in drawn.first_items(12) {
    location = helpers.location(track.path(layout, style, false))
    if usual.has(location) { continue }
    usual.push(location)
    mixed.push(
      helpers.location(track.path(layout, style, side_first.has((track.tape, track.side))))
    )
  }

  expect orders_in(survey_of(mixed)) == orders_in(survey_of(usual))
  expect survey_of(mixed).missing == survey_of(usual).missing
}

// Where a word stands in a name, which is a #. The word is a %.
table Spot     | pattern: Str {
  nowhere      | "#"
  alone        | "%"
  own_folder   | "%/#"
  leading      | "% #"
  trailing     | "# %"
  after_a_dash | "# - %"
  in_brackets  | "# (%) Part 1"
  as_a_chapter | "Chapter % #"
  as_a_total   | "# of %"
  underscores  | "Heidi_%_Storm #"
}

data Spotted { stem: helpers.Pieces, spot: Spot, word: u8 }

// Expects the same orders and gaps whether the names have the first word of each pair or the
// second.
fn expect_the_same_say(tracks: [Spotted], pairs: [(Text, Text)]) {
  var firsts = List<Location>(), seconds = List<Location>()
  for track in tracks.first_items(6) {
    stem = track.stem.map(piece => piece.text).join(" ")
    path = track.spot.pattern.replace("#", stem) + ".mp3"
    pair = pairs[Int(track.word) % pairs.size]
    first = helpers.location(path.replace("%", pair.0))
    if firsts.has(first) { continue }
    firsts.push(first)
    seconds.push(helpers.location(path.replace("%", pair.1)))
  }

  (a, b) = (survey_of(firsts), survey_of(seconds))
  expect (a.outcome is :review(_)) == (b.outcome is :review(_))

  // Under review, what ties goes by its spelling, which differs.
  if a.outcome is :played(_) {
    expect orders_in(a) == orders_in(b)
    expect a.missing == b.missing
  }
}

type Year = Int where 1900 <= it <= 2099
type Month = Int where 1 <= it <= 12
type Day = Int where 1 <= it <= 31
type Dates<T> = List<T> where 1 <= it.size <= 3

fn joined(numbers: [Int], joiner: Str, width: Size) -> Text {
  numbers.map(number => number.zero_pad(width)).join(joiner)
}

test "a date that ends in its year has no more say than a plain word" (
  tracks: List<Spotted>,
  dates: Dates<(Day, Day, Year)>,
) {
  (joiner, width) = (each("-", ".", "_"), each(1, 2))
  expect_the_same_say(tracks, dates.map(((first, second, year)) => {
    word = "Word" + "s".repeat(dates.find((first, second, year)) else panic("it's one of them"))
    (joined([first, second, year], joiner, width), word)
  }))
}

test "a date that starts with its year has the say of its eight digits" (
  tracks: List<Spotted>,
  dates: Dates<(Year, Month, Day)>,
) {
  (joiner, width) = (each("-", ".", "_"), each(1, 2))
  expect_the_same_say(tracks, dates.map(((year, month, day)) => {
    (joined([year, month, day], joiner, width), joined([year, month, day], "", 2))
  }))
}

test "stories named by dates play in the order of the calendar or go to review, and none is missing" (
  drawn: Set<(Year, Month, Day)>,
) {
  dates = drawn.keys().first_items(8).sorted()
  (joiner, width, style) = (each("-", ".", "_"), each(1, 2), each("ymd", "dmy", "mdy"))
  tracks = dates.map(((year, month, day)) => {
    numbers = style.bytes.map(letter => match letter {
      'y' => Int(year)
      'm' => month
      else => day
    })

    helpers.location("Bedtime {joined(numbers, joiner, width)}.mp3")
  })

  survey = survey_of(tracks)
  expect survey.missing.is_empty()
  if style == "ymd" or tracks.size < 2 {
    expect in_order(tracks, playback_of(survey).order) == tracks
  } else {
    expect survey.verdict() == :needs_review
  }
}

const fraction_signs = "¼½¾⅐⅑⅒⅓⅔⅕⅖⅗⅘⅙⅚⅛⅜⅝⅞⅟↉"

test "a fraction sign has no more say than a plain word" (tracks: List<Spotted>) {
  signs = fraction_signs.char_list()
  expect_the_same_say(
    tracks,
    List.filled_by(signs.size, at => ("{signs[at]}", "Word" + "s".repeat(at))),
  )
}

test "a chapter with a fraction ties with the whole one, and none is missing" (
  count: Small,
  at: u8,
  sign: u8,
) {
  signs = fraction_signs.char_list()
  pattern = each("#.mp3", "Chapter #.mp3", "#_The Storm.mp3", "CD#/1.mp3")
  halved = Int(at) % count + 1
  var numbers = List.filled_by(count, index => "{index + 1}")
  numbers.push("{halved}{each("", " ")}{signs[Int(sign) % signs.size]}")
  survey = survey_of(numbers.map(number => helpers.location(pattern.replace("#", number))))
  expect survey.verdict() == :needs_review and survey.missing.is_empty()
  expect orders_in(survey)
    .all(order => order.find(count) is some(place) and halved - 1 <= place <= halved)
}

test "side C before a date or a fraction isn't put last" {
  survey = survey_of(
    helpers.locations("Side A.mp3 | Side B.mp3 | Side C{each(" 01.02.2024", "½")}.mp3 | Side D.mp3")
  )

  expect survey.verdict() == :needs_review
  expect survey.missing.all(gap => gap.last <= 4)
}
