// Finds the numbers that need all of their own parts, as "Episode 1" of "Episode 1 Part 1 of 2"
// does. A part may also span numbers, as in "01 Part 1 of 2" and "02 Part 1 of 2", so it takes a
// folder where two names are first told apart by a part to show which is meant.
import ./book { Name }
import ./clues { Count }
import ./discs { Mark }
import ./outline { Outlined }

pub data Divided {
  // For the nth part in the path at a position, the position where its number starts.
  starts: Map<(Size, Int), Size> = Map(),
  splits: Set<Size> = Set(),  // the positions where such a number carries on from another disc
}

// A part that follows a chapter, track or plain number in its name.
type Piece {
  position: Size,
  part: Count,
  prefix: Prefix,
  number: List<Mark>,  // what it's a part of, on whichever disc
}

// A name's folder, and its clues before a part. Titles don't tell two of these apart.
type Prefix { folders: List<Name>, marks: List<Mark> }

pub fn divided_numbers(order: [Size], tracks: [Outlined]) -> Divided {
  var by_nth = Map<Int, List<Piece>>()
  var first_parts = Map<Prefix, Int>(), dividing = Set<List<Name>>()
  for position, track in order {
    for (nth, piece) in pieces_in(tracks[track], position) {
      if first_parts.get_or_insert(piece.prefix, piece.part.value) != piece.part.value {
        dividing.add(piece.prefix.folders)
      }

      by_nth.get_or_insert(nth, []).push(piece)
    }
  }

  var divided = Divided {}
  for nth, pieces in by_nth {
    for own in by_number(pieces, order, tracks) {
      if own.any(piece => piece.part.total is not none)
          and own.any(piece => dividing.has(piece.prefix.folders)) {
        for at, piece in own {
          divided.starts[(piece.position, nth)] = own[0].position
          if at > 0 and piece.prefix != own[at - 1].prefix { divided.splits.add(piece.position) }
        }
      }
    }
  }

  divided
}

fn by_number(pieces: [Piece], order: [Size], tracks: [Outlined]) -> List<[Piece]> {
  var numbers = List<[Piece]>(), start = 0
  for end in 1..=pieces.size {
    if pieces.get(end) is some(next) {
      last = pieces[end - 1]
      is_next = order[last.position + 1..next.position].all(track => has_label(tracks[track]))
      if next.prefix == last.prefix or (is_next and next.carries_on(last)) { continue }
    }

    numbers.push(pieces[start..end])
    start = end
  }

  numbers
}

// A disc's own introduction or closing credits may come between the parts of a number.
fn has_label(track: Outlined) -> Bool {
  track.clues.any(name => name.any(clue => clue is :label(_)))
}

// On a new disc, a number may carry on with a later part. One part may be split between the discs
// too, but a part 1 or a number 1 that comes again has started again.
fn Piece.carries_on(self, earlier: Piece) -> Bool {
  if @number != earlier.number { return false }
  if @part.value != earlier.part.value { return @part.value > earlier.part.value }
  @part.value != 1 and @number.last() != :track(1)
}

// Each comes with its place among all the parts in the path, from 1.
fn pieces_in(track: Outlined, position: Size) -> List<(Int, Piece)> {
  var pieces = List<(Int, Piece)>(), nth = 0
  for depth, name in track.clues {
    for level, clue in name {
      :count(part) = clue else continue
      if part.unit != :part { continue }
      nth += 1
      marks = name[..level].map(earlier => discs.mark_of(earlier))
      if marks.any(mark => mark is :track(_)) {
        prefix = Prefix { folders: track.location.folders[..depth], marks }
        pieces.push(
          (nth, Piece { position, part, prefix, number: number_before(track, depth, level) })
        )
      }
    }
  }

  pieces
}

// The book, the last chapter, and the numbers after it in the part's own name, each with its
// letter. Any other may be a disc's, as in "Heidi 2/Chapter 7" or "2-01 Chapter 7".
fn number_before(track: Outlined, own_depth: Size, own_level: Size) -> List<Mark> {
  var books = List<Mark>(), numbers = List<Mark>(), was_kept = false
  for depth, name in track.clues[..own_depth + 1] {
    for clue in name.first_items(if depth == own_depth { own_level } else { name.size }) {
      :count(count) = clue else continue
      if count.unit == :book { books.push(discs.mark_of(clue)) }
      if count.unit == :chapter { numbers.clear() }
      was_kept = match count.unit {
        :chapter => true
        :track | :number => depth == own_depth
        :letter => was_kept
        :book | :part | :disc | :side => false
      }

      if was_kept { numbers.push(discs.mark_of(clue)) }
    }
  }

  books + numbers
}
