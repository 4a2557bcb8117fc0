import ./contents { Contents, Stray, StrayKind }
import ./helpers { contents_of }
import ./players { Player }

// What the copy's own playorder.txt holds, which is its last file.
fn Plan.order_file(self) -> [u8] {
  last = @files[@files.size - 1]
  expect last.name == "playorder.txt".bytes and @files.size == @tracks().size + 1
  :text(text) = last.source else panic("an order file isn't a track")
  text
}

fn planned(paths: Str, is_loose: Bool) -> Text {
  surveyed = survey.of(contents_of(helpers.locations(paths)), [:number])
  names = plan(surveyed, is_loose).track_names() catch refusal { return refusal.name }
  names.map(name => name.utf8_lossy()).join(" | ")
}

test planned {
  "2 Road.mp3 | 1 River.mp3", false => "01 River.mp3 | 02 Road.mp3"
  "CD2/1.mp3 | CD1/1.mp3", false    => "01 - CD1 - 1.mp3 | 02 - CD2 - 1.mp3"
  "1.mp3 | 3.mp3 | Song.mp3", true  => "needs_review"
  "1.mp3 | 3.mp3", true             => "loose"
  "1.mp3 | 3.mp3", false            => "not_whole"
}

expect plan(survey.of(Contents {}, Player.all), false) fails :not_whole

test "only a hidden stray lets a book be copied" {
  kind = each(StrayKind.all)
  strays: List<Stray> = [Stray { kind, location: helpers.location("2.mp3") }]
  surveyed = survey.of(Contents { ..contents_of(helpers.locations("1.mp3")), strays }, Player.all)
  if kind.title.starts_with("Hidden") {
    expect plan(surveyed, false).tracks() == surveyed.contents.tracks
  } else {
    expect plan(surveyed, false) fails :not_whole
  }
}

test "a copy has the report's names, and its own order file agrees" (jumble: helpers.Names) {
  tracks = helpers.tracks_of(jumble)
  if tracks.is_empty() { return }
  backward: List<Size> = List.filled_by(tracks.size, at => tracks.size - 1 - at)
  surveyed = survey.in_given_order(contents_of(tracks), backward, Player.all)
  copied = plan(surveyed, false)
  expect copied.tracks() == tracks.reversed()
  if surveyed.outcome is :played(playback) and playback.names is some(names) {
    expect copied.track_names() == names
  }

  on_card = copied.track_names().reversed().map(name => Location { name })
  expect given_order.parse(copied.order_file(), on_card) == backward
  expect each(Player.spelling, :caseless_spelling, :number).play(on_card) == backward
}

fn planned_keeping_names(paths: Str) -> (Text, Bool?) {
  copied =
    plan(survey.of(contents_of(helpers.locations(paths)), [:number]), false, keep_names: true)
  (copied.track_names().map(name => name.utf8_lossy()).join(" | "), copied.names_kept)
}

test planned_keeping_names {
  "2 Road.mp3 | 1 River.mp3"      => ("1 River.mp3 | 2 Road.mp3", true)
  "CD2/2.mp3 | CD1/1.mp3"         => ("1.mp3 | 2.mp3", true)
  "CD2/1.mp3 | CD1/1.mp3"         => ("01 - CD1 - 1.mp3 | 02 - CD2 - 1.mp3", false)
  "One.mp3 | Two.mp3 | Three.mp3" => ("01 - One.mp3 | 02 - Two.mp3 | 03 - Three.mp3", false)
}

test "a copy has all of its own names, or is as it would be without them" (jumble: helpers.Names) {
  tracks = helpers.tracks_of(jumble).sorted_by(track => track.name)
  if tracks.is_empty() { return }
  order: List<Size> = List.filled_by(tracks.size, at => at)
  surveyed = survey.in_given_order(contents_of(tracks), order, [:listing])
  (usual, copied) = (plan(surveyed, false), plan(surveyed, false, keep_names: true))
  expect usual.names_kept is none
  if copied.track_names() == tracks.map(track => track.name) {
    expect copied.names_kept == true and copied.tracks() == tracks
  } else {
    expect copied == Plan { ..usual, names_kept: false }
  }

  on_card = copied.track_names().reversed().map(name => Location { name })
  expect given_order.parse(copied.order_file(), on_card) == order.reversed()
  expect each(Player.spelling, :caseless_spelling, :number).play(on_card) == order.reversed()
}

test "a kept name that starts with a byte order mark is read back from the order file" {
  tracks = helpers.locations("\u{feff}1.mp3 | \u{feff}2.mp3")
  surveyed = survey.in_given_order(contents_of(tracks), [0, 1], Player.all)
  copied = plan(surveyed, false, keep_names: true)
  expect copied.names_kept == true
  expect given_order.parse(copied.order_file(), tracks) == [0, 1]
}

test "a listing that has lost or gained a track isn't the copy's" {
  names = helpers.locations("1.mp3 | 2.mp3").map(track => track.name)
  listed = helpers.locations(each("1.mp3", "1.mp3 | 3.mp3", "1.mp3 | 2.mp3 | 3.mp3"))
  expect listing_of(names, listed.map(track => track.name)) is none
}
