import ./helpers
import ./players { Player }

// The paths are in their intended order.
fn proposed(paths: Str, missing: [Gap] = []) -> Text {
  tracks = helpers.locations(paths)
  propose(tracks, missing, helpers.contents_of(tracks).top_names)
    .map(name => name.utf8_lossy())
    .join(" | ")
}

test "numbers that are right are only padded" {
  expect proposed("1.mp3 | 2 Storm.MP3 | 03_Home.mp3 | Epilogue.mp3")
    == "01.mp3 | 02 Storm.MP3 | 03_Home.mp3 | 04 - Epilogue.mp3"
  expect proposed("1Storm.mp3") == "01 Storm.mp3"
}

test "other names are kept whole, after the new number" {
  expect proposed("Prologue.mp3 | 1 Storm.mp3") == "01 - Prologue.mp3 | 02 - 1 Storm.mp3"
  expect proposed("CD1/1.mp3 | CD2/1.mp3") == "01 - CD1 - 1.mp3 | 02 - CD2 - 1.mp3"
}

test "room is left for what's missing" {
  missing = [Gap { position: 1, unit: :chapter, first: 2, last: 99 }]
  expect proposed("One.mp3 | Hundred.mp3", missing) == "001 - One.mp3 | 100 - Hundred.mp3"
}

test "a name that's in use is avoided, whatever its case" {
  expect proposed("Intro.mp3 | 01 - INTRO.mp3") == "01 - Intro (2).mp3 | 02 - 01 - INTRO.mp3"
}

test "names fit on a FAT card" {
  expect proposed("Who?\n: \"Me\".mp3") == "01 - Who___ _Me_.mp3"
  expect proposed("{"é".repeat(125)}.mp3") == "01 - {"é".repeat(122)}.mp3"
  latin_1 = Location { name: concat(["caf", [0xe9], ".mp3"]) }
  expect propose([latin_1], [], []) == [copy "01 - caf_.mp3".bytes]
}

fn expect_plays_in_order(names: [Name]) {
  listed_backwards = names.reversed().map(name => Location { name })
  for player in Player.all.filter(player => player != :listing) {
    expect player.play(listed_backwards).map(track => listed_backwards[track].name) == names
  }
}

test "the names play in order, whatever the old ones were" (stems: List<List<u8>>) {
  tracks = stems.map(stem => Location { name: concat([stem, ".mp3"]) })
  names = propose(tracks, [], helpers.contents_of(tracks).top_names)
  expect_plays_in_order(names)
  expect names.all(name => name.size <= 255 and name.ends_with(".mp3") and name.utf8() is not none)
}

type Extension = Text where it is "mp3" | "M4B" | "flac" | "Opus"
type Padding = Int where 230 <= it <= 260

test "a name at the limit keeps its extension and whole characters, even if it's in use" (
  folder: List<u8>,
  start: List<u8>,
  padding: Padding,
  extension: Extension,
) {
  filler = each("a", "é", "語", "🐐")
  name = concat([start, filler.repeat(padding / filler.size), ".{extension}"])
  track = Location { folders: if folder.is_empty() { [] } else { [folder] }, name }
  var in_use = List<Name>()
  for _ in 0..11 {
    proposal = propose([track], [], in_use)[0]
    expect proposal.size <= 255 and proposal.ends_with(".{extension}") and not proposal.has('/')
    expect proposal.utf8() is not none
    expect proposal == name or not in_use.any(other => other.equals_no_case_ascii(proposal))
    in_use.push(proposal.upper_ascii())
  }
}

test "the names play in order where the numbers get wider" {
  tracks = List.filled(each(9, 10, 99, 100, 1000), helpers.location("a.mp3"))
  expect_plays_in_order(propose(tracks, [], []))
}

// The paths are in their intended order.
fn kept(paths: Str) -> Text {
  names = own_names(helpers.locations(paths)) else return "not kept"
  names.map(name => name.utf8_lossy()).join(" | ")
}

test kept {
  "Chapter 1.mp3"                => "Chapter 1.mp3"
  "CD1/1.mp3 | CD2/2.MP3"        => "1.mp3 | 2.MP3"
  "Ant.mp3 | Bee: Why?\n.mp3"    => "Ant.mp3 | Bee_ Why__.mp3"
  "Prologue.mp3 | Chapter 1.mp3" => "not kept"
  "CD1/1.mp3 | CD2/1.mp3"        => "not kept"
}

test "names aren't kept if just one sort scrambles them" {
  by_spelling = "apple.mp3 | Zebra.mp3"
  by_caseless_spelling = "A9.mp3 | a10.mp3"
  by_number = "10.mp3 | 9.mp3"
  expect kept(each(by_spelling, by_caseless_spelling, by_number)) == "not kept"
}

test "names aren't kept if FAT would take two of them for one" {
  expect kept(each("A.mp3 | a.mp3", "1.MP3 | 1.mp3", "É.mp3 | à.mp3 | é.mp3", "a*.mp3 | a?.mp3"))
    == "not kept"
}

test "names are sorted as the card would have them" {
  expect kept("1?.mp3 | 1A.mp3") == "not kept"
  expect kept("1=.mp3 | 1:.mp3") == "1=.mp3 | 1_.mp3"
}

test "a name is kept whole or not at all" {
  longest = "{"a".repeat(251)}.mp3"
  expect kept(longest) == longest
  expect kept("a{longest}") == "not kept"
}

type Letter = Text where it is "1" | "9" | "0" | "a" | "A" | "Z" | "_" | "?" | " "
type Stem = List<Letter> where 1 <= it.size <= 3
type Stems = List<Stem> where it.size <= 5

test "names are kept just if they differ and every sorting player plays them in order" (
  stems: Stems,
) {
  var paths = stems.map(stem => stem.join("") + ".mp3")
  if each(true, false) { paths.sort() }  // Few would be kept otherwise.
  on_card = paths.map(path => helpers.location(path.replace("?", "_")))
  backward = on_card.reversed()
  is_played_in_order = [Player.spelling, :caseless_spelling, :number].all(player => {
    player.play(backward).map(track => backward[track]) == on_card
  })

  differ = Set.of(on_card.map(track => track.name.lower_ascii())).size == on_card.size
  expect own_names(paths.map(path => helpers.location("CD1/{path}")))
    == if differ and is_played_in_order { some(on_card.map(track => track.name)) } else { none }
}

test folder_name {
  "Café, Vol. 2"  => "Café, Vol. 2"
  "Toad: Tales?"  => "Toad_ Tales_"
  "Monsters Inc." => "Monsters Inc_"
  " Heidi\t "     => " Heidi__"
}

expect folder_name(['c', 0xe9]) == "c_"
