// Infers a book's intended order. The names are read in several ways, which differ wherever the
// clues leave a choice, and the order is only certain if every reading gives the same one.
part proofs/sequence

import ./book { Order }
import ./clues { Clue }
import ./outline { Outlined }
import ./story

// The first is the likeliest, and each of the others makes one choice differently.
pub table Reading  | supposes: Str {
  likeliest        | "the likeliest reading of the names"
  ties_reversed    | "if names with the same number, or with none, go the other way round"
  unnumbered_moved | "if names that lack a number go on the other side of those that have it"
  series_reversed  | "if the separately numbered series go the other way round"
  series_merged    | "if the separately numbered series are really one"
  chapters_trusted | "if the chapter numbers and labels are right, and the other numbers aren't"
  parts_trusted    | "if the part numbers are right, and the other numbers aren't"
  ends_trusted     | "if the prologue comes first and the epilogue last, whatever their numbers"
  discs_first      | "if the book, disc or side number counts first, wherever it stands in the name"
}

// Only a book with a folder whose discs may count first has that reading.
fn Reading.applies_to(self, tracks: [Outlined]) -> Bool {
  self != :discs_first or tracks.any(track => not track.rereadings.is_empty())
}

pub data Candidate { reading: Reading, order: Order }

pub type Sequence = certain(Order) | ambiguous(List<Candidate>)

// Whether the names themselves put `a` before `b`, where their paths part at this depth or below.
// This doesn't mention the readings, so it still has to hold if one of them changes.
pub spec fn names_settle(a: Outlined, b: Outlined, depth: Int) -> Bool {
  decreases a.location.folders.size - depth

  if share_folder(a, b, depth) { return names_settle(a, b, depth + 1) }
  clues_settle(a.clues_at(depth), b.clues_at(depth), 0)
}

spec fn share_folder(a: Outlined, b: Outlined, depth: Int) -> Bool {
  a.location.folders.get(depth) is some(name) and b.location.folders.get(depth) == name
}

// The first clues that differ have to be numbers of one series, or else a label has to decide. So a
// tie settles nothing, and nor does a number that one name lacks, or two different series.
spec fn clues_settle(a: [Clue], b: [Clue], level: Int) -> Bool {
  decreases max(a.size, b.size) - level

  if level >= max(a.size, b.size) { return false }
  if are_alike(a.get(level), b.get(level)) { return clues_settle(a, b, level + 1) }
  match (a.get(level), b.get(level)) {
    (some(:count(first)), some(:count(second))) =>
      first.unit == second.unit and first.lead_in == second.lead_in and first.value < second.value
    (some(:label(first)), some(:label(second))) => Int(first) < Int(second)
    (some(:label(first)), _) => first.is_opening
    (_, some(:label(second))) => not second.is_opening
    else => false
  }
}

spec fn are_alike(a: Clue?, b: Clue?) -> Bool {
  match (a, b) {
    (some(:count(first)), some(:count(second))) =>
      first.unit == second.unit and first.lead_in == second.lead_in and first.value == second.value
    (some(:label(first)), some(:label(second))) => first == second
    else => a is none and b is none
  }
}

// Whether the names put every two tracks the way round that the order has them.
pub spec fn is_settled(order: [Size], tracks: [Outlined]) -> Bool {
  every j in 0..order.size {
    every i in 0..j {
      tracks.get(order[i]) is some(a)
        and tracks.get(order[j]) is some(b)
        and (a.location == b.location or names_settle(a, b, 0))
    }
  }
}

pub fn infer(tracks: [Outlined]) -> Sequence {
  // An order is never a guess.
  claim if result is :certain(order) and outline.is_one_tree(tracks) { is_settled(order, tracks) }

  claim if result is :certain(order) {
    book.has_each_once(order, tracks.size) and every reading: Reading {
      if reading.applies_to(tracks) { order_under(reading, tracks) == order }
    }
  }

  claim if result is :ambiguous(candidates) {
    candidates.size >= 2
      and (every candidate in candidates { book.has_each_once(candidate.order, tracks.size) })
      and every i in 0..candidates.size {
        every j in 0..i { candidates[i].order != candidates[j].order }
      }
  }

  // No reading's order is kept from the reviewer, and the likeliest is the first.
  claim if result is :ambiguous(candidates) {
    candidates[0].order == order_under(:likeliest, tracks) and every reading: Reading {
      if reading.applies_to(tracks) {
        candidates.any(candidate => candidate.order == order_under(reading, tracks))
      }
    }
  }

  var candidates = List<Candidate>()
  for reading in Reading.all {
    if not reading.applies_to(tracks) { continue }
    order = order_under(reading, tracks)
    if not candidates.any(candidate => candidate.order == order) {
      candidates.push(Candidate { reading, order })
    }
  }

  [only] = candidates else return :ambiguous(candidates)

  // A tie, a missing number or a second series would have made one of these differ.
  prove only.order == order_under(:likeliest, tracks)
    and only.order == order_under(:ties_reversed, tracks)
    and only.order == order_under(:unnumbered_moved, tracks)
    and only.order == order_under(:series_reversed, tracks)
  proof agreement_settles_order(only.order, tracks)
  :certain(only.order)
}

fn order_under(reading: Reading, tracks: [Outlined]) -> Order {
  claim book.has_each_once(result, tracks.size)
  claim if is_plain(reading) and outline.is_one_tree(tracks) { follows(result, reading, tracks) }

  order = sorted_under(reading, tracks)
  spec sorted = order
  reordered = match reading {
    :chapters_trusted => story.by_chapters(order, tracks)
    :parts_trusted => story.by_parts(order, tracks)
    :ends_trusted => story.by_ends(order, tracks)
    :likeliest | :ties_reversed | :unnumbered_moved | :series_reversed | :series_merged => order
    :discs_first => order
  }

  // This step keeps the proof quick: a second opinion only moves tracks about.
  proof book.reordering_keeps_each_once(sorted, reordered, tracks.size)
  reordered
}

fn sorted_under(reading: Reading, tracks: [Outlined]) -> Order {
  claim book.has_each_once(result, tracks.size)
  claim if is_plain(reading) and outline.is_one_tree(tracks) { follows(result, reading, tracks) }

  proof reading_orders_tracks(reading, tracks)
  prove every a in 0..tracks.size {
    every b in 0..tracks.size {
      if is_plain(reading) {
        comes_before(reading, tracks[a], tracks[b])
          == path_goes_first(reading, tracks[a], tracks[b], 0)
      }
    }
  }

  book.order_by(tracks.size, (a, b) => comes_before(reading, tracks[a], tracks[b]))
}

// Two tracks go by the names at which their paths part, so a folder's tracks stay together.
fn comes_before(reading: Reading, a: Outlined, b: Outlined) -> Bool {
  claim if is_plain(reading) { result == path_goes_first(reading, a, b, 0) }

  depth = book.shared_depth(a.location, b.location)
  proof shared_folders_are_passed(reading, a, b, depth)
  verdict = if reading == :discs_first and a.rereadings.get(depth) is some(first) {
    second = b.rereadings[depth]  // Both names are in the same folder.
    less(first.discs, second.discs) else clues_before(reading, first.rest, second.rest)
  } else {
    clues_before(reading, a.clues[depth], b.clues[depth])
  }

  if verdict is some(is_before) { return is_before }

  (a_name, b_name) = (a.location.name_at(depth), b.location.name_at(depth))
  if reading == :ties_reversed { b_name < a_name } else { a_name < b_name }
}

// Goes by the first clue in which two names differ. Returns none for a tie.
fn clues_before(reading: Reading, a: [Clue], b: [Clue]) -> Bool? {
  claim if is_plain(reading) {
    (result == some(true)) == clues_go_first(reading, a, b, 0)
      and (result == some(false)) == clues_go_first(reading, b, a, 0)
  }

  for level in 0..max(a.size, b.size) {
    invariant if is_plain(reading) {
      clues_go_first(reading, a, b, 0) == clues_go_first(reading, a, b, level)
        and clues_go_first(reading, b, a, 0) == clues_go_first(reading, b, a, level)
    }

    verdict = clue_before(reading, level, a.get(level), b.get(level))
    if verdict is not none { return verdict }
  }

  none
}

// A clue is none if its name has run out of them. Returns none for a tie.
fn clue_before(reading: Reading, level: Size, a: read Clue?, b: read Clue?) -> Bool? {
  claim if is_plain(reading) {
    (result is none) == are_alike(a, b)
      and (result == some(true)) == clue_goes_first(reading, level, a, b)
      and (result == some(false)) == clue_goes_first(reading, level, b, a)
  }

  if a is some(:count(first)) and b is some(:count(second)) {
    (a_series, b_series) = (outline.series_of(first), outline.series_of(second))
    if a_series == b_series or (reading == :series_merged and first.value != second.value) {
      return less(first.value, second.value)
    }

    return if reading == :series_reversed { b_series < a_series } else { a_series < b_series }
  }

  less(rank(reading, level, a), rank(reading, level, b))
}

// Opening labels come first and closing labels last. Between them are the numbers, and the names
// that have no clue.
fn rank(reading: Reading, level: Size, clue: read Clue?) -> (Int, Int) {
  // "Song" is likeliest to follow the chapters, but "Chapter 1" to precede "Chapter 1.5".
  lacking_goes_first = (level > 0) != (reading == :unnumbered_moved)
  match clue {
    some(:label(label)) => (if label.is_opening { 0 } else { 2 }, Int(label))
    some(:count(_)) => (1, 0)
    none => (1, if lacking_goes_first { -1 } else { 1 })
  }
}

fn less<T: Ordered + Equal>(a: T, b: T) -> Bool? {
  if a == b { none } else { a < b }
}
