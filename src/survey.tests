import random
import ./helpers { playback_of, survey_of }

pub fn verdict_of(listing: Str) -> Verdict { survey_of(helpers.locations(listing)).verdict() }

test verdict_of {
  "1.mp3 | 2.mp3"   => :ready
  "2.mp3 | 1.mp3"   => :needs_fixing
  "1.mp3 | 3.mp3"   => :needs_fixing
  "1.mp3 | One.mp3" => :needs_review
}

expect survey_of([]).verdict() == :needs_fixing

test "no names are proposed when only the listing is wrong" {
  playback = playback_of(survey_of(helpers.locations("2.mp3 | 1.mp3")))
  expect playback.plays.map(each => each.fault?.remedy) == [none, none, none, some(:copy_in_order)]
  expect playback.names is none
}

test "a book under review is only missing what all of its orders lack" {
  expect survey_of(helpers.locations("1 Chapter 2.mp3 | 2 Chapter 1.mp3")).missing.is_empty()
  missing = survey_of(helpers.locations("1.mp3 | One.mp3 | 3.mp3")).missing
  expect missing == [Gap { position: 2, unit: :number, first: 2, last: 2 }]
}

test "a book under review lacks a side B just once, though its tapes' tracks are mixed" {
  survey = survey_of(
    helpers.locations(
      "1 Tape 1 Side A | 1 Tape 1 Side B | 1 Tape 2 Side A | 1 Tape 3 Side A"
        + " | 2 Tape 1 Side A | 2 Tape 2 Side A"
    )
  )

  expect survey.verdict() == :needs_review
  expect survey.missing == [Gap { position: 3, unit: :side, first: 2, last: 2 }]
}

// The ways in which a generated book is named. A # is the chapter, and a % the disc.
table Layout    | pattern: Str {
  bare          | "#.mp3"
  titled        | "# The Three Bears.mp3"
  chapters      | "Heidi - Chapter #.mp3"
  disc_folders  | "Disc %/Chapter #.mp3"
  disc_tracks   | "CD%/Track #.ogg"
  disc_prefixes | "%-#.mp3"
}

type Small = Int where 1 <= it <= 12

data Shape { layout: Layout, discs: Small, per_disc: Small, restarts: Bool, has_labels: Bool }

// Returns the book's tracks in their intended order.
fn Shape.tracks(self) -> List<Location> {
  has_discs = @layout.pattern.contains("%")
  var paths = List<Text>()
  for disc in 0..@discs {
    for track in 1..=@per_disc {
      chapter = if has_discs and @restarts { track } else { disc * @per_disc + track }
      paths.push(@layout.pattern.replace("%", "{disc + 1}").replace("#", "{chapter}"))
    }
  }

  if @has_labels { paths = ["Prologue.mp3"] + paths + ["Epilogue.mp3"] }
  paths.map(path => helpers.location(path))
}

test "a shuffled book gets its order back, and is ready once renamed" (shape: Shape, seed: u16) {
  intended = shape.tracks()
  var listed = copy intended, rng = random.new(Int(seed))
  rng.shuffle(edit listed)

  survey = survey_of(listed)
  playback = playback_of(survey)
  expect playback.order.map(track => listed[track]) == intended
  expect survey.missing.is_empty()
  if playback.names is some(names) {
    expect survey_of(names.map(name => Location { name })).verdict() == :ready
  }
}

test "renaming doesn't hide a missing chapter" {
  names = playback_of(survey_of(helpers.locations("One.mp3 | Two.mp3 | Four.mp3"))).names else []
  expect survey_of(names.map(name => Location { name })).missing.map(gap => gap.first) == [3]
}

test "a jumble of clues is surveyed, and any names fix each sorting player" (
  jumble: helpers.Names,
) {
  if survey_of(helpers.tracks_of(jumble)).outcome is :played(playback)
      and playback.names is some(names) {
    renamed = names.reversed().map(name => Location { name })
    player = each(Player.spelling, :caseless_spelling, :number)
    expect player.play(renamed).map(track => renamed[track].name) == names
  }
}
