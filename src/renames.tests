import ./helpers
import ./players { Player }

fn top_names(tracks: [Location]) -> List<Name> { tracks.map(track => copy track.name_at(0)) }

// The paths are in their intended order.
fn proposed(paths: Str, missing: [Gap] = []) -> Text {
  tracks = helpers.locations(paths)
  propose(tracks, missing, top_names(tracks)).map(name => name.utf8_lossy()).join(" | ")
}

test "numbers that are right are only padded" {
  expect proposed("1.mp3 | 2 Storm.MP3 | 03_Home.mp3 | Epilogue.mp3")
    == "01.mp3 | 02 Storm.MP3 | 03_Home.mp3 | 04 - Epilogue.mp3"
  expect proposed("1Storm.mp3") == "01 Storm.mp3"
}

test "other names are kept whole, after the new number" {
  expect proposed("Prologue.mp3 | 1 Storm.mp3") == "01 - Prologue.mp3 | 02 - 1 Storm.mp3"
  expect proposed("CD1/1.mp3 | CD2/1.mp3") == "01 - CD1 - 1.mp3 | 02 - CD2 - 1.mp3"
}

test "room is left for what's missing" {
  missing = [Gap { position: 1, unit: :chapter, first: 2, last: 99 }]
  expect proposed("One.mp3 | Hundred.mp3", missing) == "001 - One.mp3 | 100 - Hundred.mp3"
}

test "a name that's in use is avoided, whatever its case" {
  expect proposed("Intro.mp3 | 01 - INTRO.mp3") == "01 - Intro (2).mp3 | 02 - 01 - INTRO.mp3"
}

test "names fit on a FAT card" {
  expect proposed("Who?\n: \"Me\".mp3") == "01 - Who___ _Me_.mp3"
  expect proposed("{"é".repeat(125)}.mp3") == "01 - {"é".repeat(122)}.mp3"
  latin_1 = Location { name: concat(["caf", [0xe9], ".mp3"]) }
  expect propose([latin_1], [], []) == [copy "01 - caf_.mp3".bytes]
}

fn expect_plays_in_order(names: [Name]) {
  listed_backwards = names.reversed().map(name => Location { name })
  for player in Player.all.filter(player => player != :listing) {
    expect player.play(listed_backwards).map(track => listed_backwards[track].name) == names
  }
}

test "the names play in order, whatever the old ones were" (stems: List<List<u8>>) {
  tracks = stems.map(stem => Location { name: concat([stem, ".mp3"]) })
  names = propose(tracks, [], top_names(tracks))
  expect_plays_in_order(names)
  expect names.all(name => name.size <= 255 and name.ends_with(".mp3") and name.utf8() is not none)
}

type Extension = Text where it is "mp3" | "M4B" | "flac" | "Opus"
type Padding = Int where 230 <= it <= 260

test "a name at the limit keeps its extension and whole characters, even if it's in use" (
  folder: List<u8>,
  start: List<u8>,
  padding: Padding,
  extension: Extension,
) {
  filler = each("a", "é", "語", "🐐")
  name = concat([start, filler.repeat(padding / filler.size), ".{extension}"])
  track = Location { folders: if folder.is_empty() { [] } else { [folder] }, name }
  var in_use = List<Name>()
  for _ in 0..11 {
    proposal = propose([track], [], in_use)[0]
    expect proposal.size <= 255 and proposal.ends_with(".{extension}") and not proposal.has('/')
    expect proposal.utf8() is not none
    expect proposal == name or not in_use.any(other => other.equals_no_case_ascii(proposal))
    in_use.push(proposal.upper_ascii())
  }
}

test "the names play in order where the numbers get wider" {
  tracks = List.filled(each(9, 10, 99, 100, 1000), helpers.location("a.mp3"))
  expect_plays_in_order(propose(tracks, [], []))
}

test folder_name {
  "Café, Vol. 2"  => "Café, Vol. 2"
  "Toad: Tales?"  => "Toad_ Tales_"
  "Monsters Inc." => "Monsters Inc_"
  " Heidi\t "     => " Heidi__"
}

expect folder_name(['c', 0xe9]) == "c_"
