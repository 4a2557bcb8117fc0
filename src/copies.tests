import ./contents { Contents, Stray, StrayKind }
import ./helpers
import ./players { Player }

fn found_in(tracks: [Location]) -> Contents {
  Contents { tracks, top_names: tracks.map(track => copy track.name_at(0)) }
}

fn planned(paths: Str, is_loose: Bool) -> Text {
  surveyed = survey.of(found_in(helpers.locations(paths)), [:number])
  names = plan(surveyed, is_loose).names catch refusal { return refusal.name }
  names.map(name => name.utf8_lossy()).join(" | ")
}

test planned {
  "2 Road.mp3 | 1 River.mp3", false => "01 River.mp3 | 02 Road.mp3"
  "CD2/1.mp3 | CD1/1.mp3", false    => "01 - CD1 - 1.mp3 | 02 - CD2 - 1.mp3"
  "1.mp3 | 3.mp3 | Song.mp3", true  => "needs_review"
  "1.mp3 | 3.mp3", true             => "loose"
  "1.mp3 | 3.mp3", false            => "not_whole"
}

expect plan(survey.of(Contents {}, Player.all), false) fails :not_whole

test "only a hidden stray lets a book be copied" {
  kind = each(StrayKind.all)
  strays: List<Stray> = [Stray { kind, location: helpers.location("2.mp3") }]
  surveyed = survey.of(Contents { tracks: helpers.locations("1.mp3"), strays }, Player.all)
  if kind.title.starts_with("Hidden") {
    expect plan(surveyed, false).tracks == surveyed.contents.tracks
  } else {
    expect plan(surveyed, false) fails :not_whole
  }
}

test "a copy has the report's names, and its own order file agrees" (jumble: helpers.Names) {
  tracks = helpers.tracks_of(jumble)
  if tracks.is_empty() { return }
  backward: List<Size> = List.filled_by(tracks.size, at => tracks.size - 1 - at)
  surveyed = survey.in_given_order(found_in(tracks), backward, Player.all)
  copied = plan(surveyed, false)
  expect copied.tracks == tracks.reversed()
  if surveyed.outcome is :played(playback) and playback.names is some(names) {
    expect copied.names == names
  }

  on_card = copied.names.reversed().map(name => Location { name })
  expect given_order.parse(copied.order_file else [], on_card) == backward
  expect each(Player.spelling, :caseless_spelling, :number).play(on_card) == backward
}

test "a listing that has lost or gained a track isn't the copy's" {
  names = helpers.locations("1.mp3 | 2.mp3").map(track => track.name)
  listed = helpers.locations(each("1.mp3", "1.mp3 | 3.mp3", "1.mp3 | 2.mp3 | 3.mp3"))
  expect listing_of(names, listed.map(track => track.name)) is none
}
