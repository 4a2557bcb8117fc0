// Draws a book that has one clear order, and then gives it one reason for doubt. The orders that a
// test expects come from how it built the book, and not from the readings.
import ./helpers

// A book's paths, in one order.
type Paths = List<Text>

// Expects the book to get just these orders, in any sequence, however its tracks are listed.
fn expect_orders(expected: [Paths], seed: u16) {
  paths = expected[0]
  orders = helpers.orders_when_shuffled(paths.map(path => helpers.location(path)), seed)
  expect orders.map(order => order.map(track => paths[track])).sorted() == expected.sorted()
}

// A % is the disc, and a # the track. What comes before the | is the same for a whole disc.
table Layout    | pattern: Str {
  bare          | "|#"
  chapters      | "|Chapter #"
  book_title    | "|Heidi - Track #"
  disc_folders  | "Disc %/|#"
  deep_folders  | "Heidi/Book 1/CD%/|Chapter #"
  disc_prefixes | "Tape % - |Track #"
}

table Notation | numbers: Str {
  digits       | "1 2 3 4 5 6 7 8 9 10 11 12"
  padded       | "001 002 003 004 005 006 007 008 009 010 011 012"
  words        | "One Two Three Four Five Six Seven Eight Nine Ten Eleven Twelve"
  roman        | "I II III IV V VI VII VIII IX X XI XII"
}

fn Notation.write(self, number: Int) -> Text { @numbers.words().list()[number - 1] }

type Tracks = Int where 2 <= it <= 12
type DiscSizes = List<Tracks> where 1 <= it.size <= 3

data Book { layout: Layout, notation: Notation, sizes: DiscSizes, has_labels: Bool }

fn Book.disc_count(self) -> Int {
  if @layout.pattern.contains("%") { @sizes.size } else { 1 }
}

fn Book.disc_prefix(self, disc: Size) -> Text {
  @layout.pattern.cut('|').0.replace("%", "{disc + 1}")
}

fn Book.stem(self, disc: Size, number: Int) -> Text {
  @layout.pattern.replace("|", "").replace("%", "{disc + 1}").replace("#", @notation.write(number))
}

fn Book.disc(self, disc: Size) -> Paths {
  List.filled_by(@sizes[disc], index => "{@stem(disc, index + 1)}.mp3")
}

// The whole book in order, with these paths in place of one disc's.
fn Book.with_disc(self, replaced: Size, paths: Paths) -> Paths {
  var story = Paths()
  for disc in 0..@disc_count() {
    story += if disc == replaced { paths } else { @disc(disc) }
  }

  if @has_labels { ["Prologue.mp3"] + story + ["Epilogue.mp3"] } else { story }
}

// Expects a review with just these orders for the disc, and the rest of the book left in place.
fn Book.expect_review(self, disc: Size, orders: [Paths], seed: u16) {
  expect_orders(orders.map(paths => @with_disc(disc, paths)), seed)
}

test "a book with no reason for doubt has its one order" (drawn: Book, seed: u16) {
  expect_orders([drawn.with_disc(0, drawn.disc(0))], seed)
}

// The ways in which a second track can have the same number.
type Twin = other_format | other_title | other_notation

test "two tracks with one number may go either way" (drawn: Book, twin: Twin, at: u8, seed: u16) {
  disc = Int(at) % drawn.disc_count()
  index = Int(at) % drawn.sizes[disc]
  respelled = Book {
    ..drawn,
    notation: Notation.all[(Int(drawn.notation) + 1) % Notation.all.size],
  }

  second = match twin {
    :other_format => "{drawn.stem(disc, index + 1)}.ogg"
    :other_title => "{drawn.stem(disc, index + 1)} - The Storm.mp3"
    :other_notation => respelled.disc(disc)[index]
  }

  paths = drawn.disc(disc)
  drawn.expect_review(
    disc,
    [index, index + 1].map(place => paths[..place] + [second] + paths[place..]),
    seed,
  )
}

test "two folders with one number may go either way" (drawn: Book, at: u8, seed: u16) {
  foldered = Book { ..drawn, layout: :disc_folders }
  disc = Int(at) % foldered.disc_count()
  first = foldered.disc(disc)
  second = first.map(path => path.replace("Disc", "CD"))
  foldered.expect_review(disc, [first + second, second + first], seed)
}

table Unnumbered | path: Str {
  song           | "Song.mp3"
  title          | "Three Little Pigs.mp3"
  credits        | "Credits.mp3"
  folder         | "Extras/1.mp3"
}

test "a track with no number may go on either side of the others" (
  drawn: Book,
  extra: Unnumbered,
  at: u8,
  seed: u16,
) {
  disc = Int(at) % drawn.disc_count()
  (numbered, unnumbered) = (drawn.disc(disc), "{drawn.disc_prefix(disc)}{extra.path}")
  drawn.expect_review(disc, [numbered + [unnumbered], [unnumbered] + numbered], seed)
}

// Two ways of counting that say nothing about each other.
table SeriesPair | first: Str            | second: Str {
  titles         | "Bambi #.mp3"         | "Heidi #.mp3"
  titled_units   | "Bambi Chapter #.mp3" | "Heidi Chapter #.mp3"
  titled_folders | "Bambi #/1.mp3"       | "Heidi #/1.mp3"
  parts          | "Part #.mp3"          | "Chapter #.mp3"
  folders        | "Part #/1.mp3"        | "Track #.mp3"
}

test "two series may go either way, or be one" (
  drawn: Book,
  pair: SeriesPair,
  sizes: (Tracks, Tracks),
  at: u8,
  seed: u16,
) {
  disc = Int(at) % drawn.disc_count()
  [first, second] = [(pair.first, sizes.0), (pair.second, sizes.1)].map(((pattern, size)) => {
    List.filled_by(size, index => {
      drawn.disc_prefix(disc) + pattern.replace("#", drawn.notation.write(index + 1))
    })
  }) else panic("there are two series")

  var merged = Paths()
  for index in 0..max(first.size, second.size) {
    for series in [first, second] {
      if index < series.size { merged.push(series[index]) }
    }
  }

  drawn.expect_review(disc, [first + second, second + first, merged], seed)
}
