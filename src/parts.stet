// Finds the numbers that need all of their own parts, as "Episode 1" of "Episode 1 Part 1 of 2"
// does. A part may also span numbers, as in "01 Part 1 of 2" and "02 Part 1 of 2", so it takes a
// folder where two names are first told apart by a part to show which is meant.
import ./book { Name }
import ./clues { Count }
import ./outline { Outlined, Spot }
import ./places { Ignoring, Place, Prefix }

// "CD1/Chapter 2 Storm Part 1" and "CD2/02 Home Part 2" may be parts of one number.
const ignored: Ignoring = :titles_and_track_words

pub data Divided {
  standings: Map<(Size, Spot), Standing> = Map(),  // by a track's position, and the part's spot
  splits: Set<Size> = Set(),  // the positions where such a number carries on from another disc
}

// Where a track stands among all that its number has, wherever the order puts them.
pub data Standing {
  follows: Int,  // the part of the track before it, or 0 for the first
  total: Int?,   // the number's total, if this track is its last
}

// A part that follows a chapter, track or plain number in its name.
type Piece {
  position: Size,
  spot: Spot,
  part: Count,
  prefix: Prefix,
  number: List<Place>,  // what it's a part of, on whichever disc
}

pub fn divided_numbers(order: [Size], tracks: [Outlined]) -> Divided {
  // Both parts of "1 Part 1/1 Part 2" are pieces, so a path's nth part only goes with other nths.
  var by_nth = Map<Int, List<Piece>>()
  var first_parts = Map<Prefix, Int>(), dividing = Set<List<Name>>()
  for position, track in order {
    for (nth, piece) in pieces_in(tracks[track], position) {
      if first_parts.get_or_insert(piece.prefix, piece.part.value) != piece.part.value {
        dividing.add(piece.prefix.folders)
      }

      by_nth.get_or_insert(nth, []).push(piece)
    }
  }

  var divided = Divided {}
  for _, pieces in take by_nth {
    for _, own in by_number(pieces, order, tracks) {
      total = own.filter_map(piece => piece.part.total).max() else continue
      if not own.any(piece => dividing.has(piece.prefix.folders)) { continue }
      for at, piece in own {
        divided.standings[(piece.position, piece.spot)] = Standing {
          follows: if at > 0 { own[at - 1].part.value } else { 0 },
          total: if at == own.size - 1 { total } else { none },
        }

        if at > 0 and own[at - 1].prefix != piece.prefix { divided.splits.add(piece.position) }
      }
    }
  }

  divided
}

// Returns each number's pieces, sorted by part, under the index of its first. In an order that's
// under review, they needn't be neighbors.
fn by_number(
  take pieces: List<Piece>,
  order: [Size],
  tracks: [Outlined],
) -> Map<Size, List<Piece>> {
  var starts = Map<Prefix, Size>()
  for at, piece in pieces {
    if starts.has(piece.prefix) { continue }
    starts[piece.prefix] = if pieces.get(at - 1) is some(last)
        and piece.carries_on(last)
        and order[last.position + 1..piece.position].all(track => has_any_label(tracks[track])) {
      starts[last.prefix]
    } else {
      at
    }
  }

  pieces.sort_by(piece => piece.part.value)
  var numbers = Map<Size, List<Piece>>()
  for piece in take pieces { numbers.get_or_insert(starts[piece.prefix], []).push(piece) }
  numbers
}

// A disc's own introduction or closing credits may come between the parts of a number.
fn has_any_label(track: Outlined) -> Bool {
  track.clues.any(name => name.any(clue => clue is :label(_)))
}

// On a new disc, a number may carry on with a later part. One part may be split between the discs
// too, but a part 1 or a number 1 that comes again has started again.
fn Piece.carries_on(self, earlier: Piece) -> Bool {
  if @number != earlier.number { return false }
  if @part.value != earlier.part.value { return @part.value > earlier.part.value }
  @part.value != 1 and @number.last() != :count(:number, "", 1)
}

// Each comes with its place among all the parts in the path, from 1.
fn pieces_in(track: Outlined, position: Size) -> List<(Int, Piece)> {
  var pieces = List<(Int, Piece)>(), nth = 0
  for depth, name in track.clues {
    for level, clue in name {
      :count(part) = clue else continue
      if part.unit != :part { continue }
      nth += 1
      if name[..level].any(earlier => earlier.is_chapter_track_or_plain()) {
        prefix = places.prefix_of(track, (depth, level), ignored)
        number = number_before(track, depth, level)
        pieces.push((nth, Piece { position, spot: (depth, level), part, prefix, number }))
      }
    }
  }

  pieces
}

// The book, the last chapter, and the numbers after it in the part's own name, each with its
// letter. Any other may be a disc's, as in "Heidi 2/Chapter 7" or "2-01 Chapter 7".
fn number_before(track: Outlined, own_depth: Size, own_level: Size) -> List<Place> {
  var books = List<Place>(), numbers = List<Place>(), was_kept = false
  for depth, name in track.clues[..own_depth + 1] {
    for clue in name.first_items(if depth == own_depth { own_level } else { name.size }) {
      :count(count) = clue else continue
      if count.unit == :book { books.push(places.of(clue, ignored)) }
      if count.unit == :chapter { numbers.clear() }
      was_kept = match count.unit {
        :chapter => true
        :track | :number => depth == own_depth
        :letter => was_kept
        :book | :part | :disc | :side => false
      }

      if was_kept { numbers.push(places.of(clue, ignored)) }
    }
  }

  books + numbers
}
