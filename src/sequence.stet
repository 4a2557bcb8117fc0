// Infers a book's intended order. The names are read in several ways, which differ wherever the
// clues leave a choice, and the order is only certain if every reading gives the same one.
import ./book { Order }
import ./clues { Clue }
import ./outline { Outlined }
import ./story

// The first is the likeliest, and each of the others makes one choice differently.
pub table Reading  | supposes: Str {
  likeliest        | "the likeliest reading of the names"
  ties_reversed    | "if names with the same number, or with none, go the other way round"
  unnumbered_moved | "if names that lack a number go on the other side of those that have it"
  series_reversed  | "if the separately numbered series go the other way round"
  series_merged    | "if the separately numbered series are really one"
  chapters_trusted | "if the chapter numbers and labels are right, and the other numbers aren't"
  parts_trusted    | "if the part numbers are right, and the other numbers aren't"
  ends_trusted     | "if the prologue comes first and the epilogue last, whatever their numbers"
  discs_first      | "if the book, disc or side number counts first, wherever it stands in the name"
}

// Only a book with a folder whose discs may count first has that reading.
fn Reading.applies_to(self, tracks: [Outlined]) -> Bool {
  self != :discs_first or tracks.any(track => not track.rereadings.is_empty())
}

pub data Candidate { reading: Reading, order: Order }

pub type Sequence = certain(Order) | ambiguous(List<Candidate>)

pub fn infer(tracks: [Outlined]) -> Sequence {
  claim if result is :certain(order) {
    book.has_each_once(order, tracks.size) and every reading: Reading {
      if reading.applies_to(tracks) { order_under(reading, tracks) == order }
    }
  }

  claim if result is :ambiguous(candidates) {
    candidates.size >= 2
      and (every candidate in candidates { book.has_each_once(candidate.order, tracks.size) })
      and every i in 0..candidates.size {
        every j in 0..i { candidates[i].order != candidates[j].order }
      }
  }

  // No reading's order is kept from the reviewer, and the likeliest is the first.
  claim if result is :ambiguous(candidates) {
    candidates[0].order == order_under(:likeliest, tracks) and every reading: Reading {
      if reading.applies_to(tracks) {
        candidates.any(candidate => candidate.order == order_under(reading, tracks))
      }
    }
  }

  var candidates = List<Candidate>()
  for reading in Reading.all {
    if not reading.applies_to(tracks) { continue }
    order = order_under(reading, tracks)
    if not candidates.any(candidate => candidate.order == order) {
      candidates.push(Candidate { reading, order })
    }
  }

  if candidates is [only] { :certain(only.order) } else { :ambiguous(candidates) }
}

fn order_under(reading: Reading, tracks: [Outlined]) -> Order {
  claim book.has_each_once(result, tracks.size)

  order = book.order_by(tracks.size, (a, b) => comes_before(reading, tracks[a], tracks[b]))
  spec sorted = order
  reordered = match reading {
    :chapters_trusted => story.by_chapters(order, tracks)
    :parts_trusted => story.by_parts(order, tracks)
    :ends_trusted => story.by_ends(order, tracks)
    :likeliest | :ties_reversed | :unnumbered_moved | :series_reversed | :series_merged => order
    :discs_first => order
  }

  // This step keeps the proof quick: a second opinion only moves tracks about.
  proof book.reordering_keeps_each_once(sorted, reordered, tracks.size)
  reordered
}

// Two tracks go by the names at which their paths part, so a folder's tracks stay together.
fn comes_before(reading: Reading, a: Outlined, b: Outlined) -> Bool {
  depth = book.shared_depth(a.location, b.location)
  verdict = if reading == :discs_first and a.rereadings.get(depth) is some(first) {
    second = b.rereadings[depth]  // Both names are in the same folder.
    less(first.discs, second.discs) else clues_before(reading, first.rest, second.rest)
  } else {
    clues_before(reading, a.clues[depth], b.clues[depth])
  }

  if verdict is some(is_before) { return is_before }

  (a_name, b_name) = (a.location.name_at(depth), b.location.name_at(depth))
  if reading == :ties_reversed { b_name < a_name } else { a_name < b_name }
}

// Goes by the first clue in which two names differ. Returns none for a tie.
fn clues_before(reading: Reading, a: [Clue], b: [Clue]) -> Bool? {
  for level in 0..max(a.size, b.size) {
    verdict = clue_before(reading, level, a.get(level), b.get(level))
    if verdict is not none { return verdict }
  }

  none
}

// A clue is none if its name has run out of them. Returns none for a tie.
fn clue_before(reading: Reading, level: Size, a: read Clue?, b: read Clue?) -> Bool? {
  if a is some(:count(first)) and b is some(:count(second)) {
    (a_series, b_series) = (outline.series_of(first), outline.series_of(second))
    if a_series == b_series or (reading == :series_merged and first.value != second.value) {
      return less(first.value, second.value)
    }

    return if reading == :series_reversed { b_series < a_series } else { a_series < b_series }
  }

  less(rank(reading, level, a), rank(reading, level, b))
}

// Opening labels come first and closing labels last. Between them are the numbers, and the names
// that have no clue.
fn rank(reading: Reading, level: Size, clue: read Clue?) -> (Int, Int) {
  // "Song" is likeliest to follow the chapters, but "Chapter 1" to precede "Chapter 1.5".
  lacking_goes_first = (level > 0) != (reading == :unnumbered_moved)
  match clue {
    some(:label(label)) => (if label.is_opening { 0 } else { 2 }, Int(label))
    some(:count(_)) => (1, 0)
    none => (1, if lacking_goes_first { -1 } else { 1 })
  }
}

fn less<T: Ordered + Equal>(a: T, b: T) -> Bool? {
  if a == b { none } else { a < b }
}
