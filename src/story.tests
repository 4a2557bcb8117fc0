// Draws a book whose tracks have numbers of their own, and also say where they are in the story.
// Then it puts some in the wrong place, so that the two disagree.
import ./helpers

// A % is the disc, a # the track's own number, an & a title of its own and a * its place in the
// story.
table Layout      | pattern: Str {
  numbered        | "# *.mp3"
  track_numbers   | "Track # - *.mp3"
  folder_each     | "# */1.mp3"
  disc_folders    | "CD%/# *.mp3"
  late_discs      | "# Disc % *.mp3"
  title_last      | "CD%/# * - &.mp3"
  title_first     | "CD%/# & - *.mp3"
  book_title      | "CD%/# Heidi - *.mp3"
  disc_prefixes   | "%-# *.mp3"
  disc_and_track  | "Disc % Track # *.mp3"
  number_in_title | "CD%/1984 - # *.mp3"
}

// How a disc's story is told. A # is a number that counts up, and a @ a letter that does.
table Telling          | pattern: Str {
  chapters             | "Chapter #"
  parts                | "Part #"
  parts_of_a_chapter   | "Chapter 1 Part #"
  parts_with_a_chapter | "Part # Chapter 1"
  letters              | "Chapter 1@"
}

type Places = Int where 2 <= it <= 5
type DiscSizes = List<Places> where 1 <= it.size <= 3

data Story { layout: Layout, sizes: DiscSizes, restarts: Bool }

// A disc's places in the story, such as "Chapter 3", in order.
type Disc = List<Text>

fn Story.discs(self, telling: Telling) -> List<Disc> {
  sizes = if @layout.pattern.contains("%") { @sizes[..] } else { @sizes[..1] }
  List.filled_by(sizes.size, disc => {
    first = if @restarts { 1 } else { sizes[..disc].sum() + 1 }
    List.filled_by(sizes[disc], index => {
      number = first + index
      telling.pattern.replace("#", "{number}").replace("@", Unit.letter.spell(number))
    })
  })
}

// Numbers the tracks as they stand, and returns each order that the book gets, as its discs'
// places one after another.
fn Story.orders(self, discs: [Disc], seed: u16) -> List<List<Text>> {
  titles = ["The Storm", "Away", "Goats", "Home", "The Hut", "Snow", "Clara"]
  var tracks = List<book.Location>()
  for disc, places in discs {
    for index, place in places {
      number = if @layout == :late_discs { tracks.size + 1 } else { index + 1 }
      path = @layout.pattern
        .replace("%", "{disc + 1}")
        .replace("#", "{number}")
        .replace("&", titles[tracks.size % titles.size])
        .replace("*", place)
      tracks.push(helpers.location(path))
    }
  }

  told = in_turn(discs)
  helpers.orders_when_shuffled(tracks, seed).map(order => order.map(track => told[track]))
}

fn in_turn(discs: [Disc]) -> List<Text> { discs.flat_map(places => places) }

fn with_labels(take discs: List<Disc>) -> List<Disc> {
  discs[0].insert(0, "Prologue")
  discs[discs.size - 1].push("Epilogue")
  discs
}

test "a story that agrees with its numbers has one order" (
  story: Story,
  telling: Telling,
  has_labels: Bool,
  seed: u16,
) {
  discs = if has_labels { with_labels(story.discs(telling)) } else { story.discs(telling) }
  expect story.orders(discs, seed) == [in_turn(discs)]
}

// Swaps two different places on one disc.
fn with_a_swap(take discs: List<Disc>, at: (u8, u8, u8)) -> List<Disc> {
  edit places = discs[Int(at.0) % discs.size]
  first = Int(at.1) % places.size
  places.swap(first, (first + 1 + Int(at.2) % (places.size - 1)) % places.size)
  discs
}

test "two places in a story that are swapped compete with the numbers" (
  story: Story,
  telling: Telling,
  at: (u8, u8, u8),
  seed: u16,
) {
  told = story.discs(telling)
  swapped = with_a_swap(told, at)
  expect story.orders(swapped, seed) == [in_turn(swapped), in_turn(told)]
}

test "a story with two levels has one order until any two places are swapped" (
  story: Story,
  chapters_are_outer: Bool,
  at: (u8, u8, u8),
  seed: u16,
) {
  (outer, inner) = if chapters_are_outer {
    (Telling.chapters, "Part")
  } else {
    (Telling.parts, "Chapter")
  }

  told = story.discs(outer).map(places => {
    places.first_items(3).flat_map(place => ["{place} {inner} 1", "{place} {inner} 2"])
  })

  expect story.orders(told, seed) == [in_turn(told)]
  expect story.orders(with_a_swap(told, at), seed).size > 1
}

test "a prologue or an epilogue among the chapters competes with the numbers" (
  story: Story,
  moves_prologue: Bool,
  at: u8,
  seed: u16,
) {
  told = with_labels(story.discs(:chapters))
  var moved = copy told
  edit places = moved[if moves_prologue { 0 } else { told.size - 1 }]
  label = places.remove(if moves_prologue { 0 } else { places.size - 1 })
  places.insert(Int(at) % places.size + if moves_prologue { 1 } else { 0 }, label)
  orders = story.orders(moved, seed)
  expect orders[0] == in_turn(moved) and orders[1..].has(in_turn(told))
}

test "a prologue or an epilogue on the wrong disc competes with the numbers" (
  story: Story,
  telling: Telling,
  moves_prologue: Bool,
  at: u8,
  seed: u16,
) {
  boxed = Story { ..story, layout: :disc_folders, sizes: story.sizes.first_items(2) + [2] }
  told = with_labels(boxed.discs(telling))
  var moved = copy told
  disc = Int(at) % (told.size - 1)
  if moves_prologue {
    moved[disc + 1].insert(0, moved[0].remove(0))
  } else {
    moved[disc].push(moved[told.size - 1].remove(told[told.size - 1].size - 1))
  }

  orders = boxed.orders(moved, seed)
  expect orders[0] == in_turn(moved) and orders[1..].has(in_turn(told))
}
