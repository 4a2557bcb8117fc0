// Finds the tapes that have lost their second side. No number is skipped there, so only the other
// tapes can show it. Here any disc is called a tape.
import ./clues { Unit }
import ./outline { Outlined }

// `start` is the position of its first track.
type Tape { start: Size, sides: Set<Int> = Set() }

// A count, and the depth of its name in the path.
type PathCount { depth: Size, unit: Unit, value: Int }

// What a track's path says about the tape that it's on.
type Recording {
  tape: Int,
  sides: List<Int>,
  books: List<Int>,    // the book numbers down to the name that has the tape's
  folders: List<Int>,  // the plain numbers of the folders above that name
  parts: List<Int>,    // the part numbers before the tape's
}

// For each tape that lacks its side 2, returns where it starts, and where the next one does.
pub fn lacking_side_two(order: [Size], tracks: [Outlined]) -> List<(Size, Size)> {
  books = tapes_by_book(order, tracks)
  if not books.any(tapes => tapes.any(tape => tape.sides.has(1) and tape.sides.has(2))) {
    return []
  }

  var lacking = List<(Size, Size)>()
  for tapes in books {
    for index, tape in tapes {
      if tape.sides.keys() == [1] and tapes.get(index + 1) is some(next) {
        lacking.push((tape.start, next.start))
      }
    }
  }

  lacking
}

// A tape's tracks needn't be neighbors, as in an order that's under review. So a number that comes
// back is the same tape, unless the tapes have started again in a new part or a numbered folder.
// Such a folder, like "2 Bambi", is a book of its own.
fn tapes_by_book(order: [Size], tracks: [Outlined]) -> List<List<Tape>> {
  var books = Map<(List<Int>, Int), Map<(Int, Int), Tape>>()
  var previous: Recording? = none, story = 0, part = 0
  for position, track in order {
    recording = recording_of(tracks[track]) else continue
    if previous is some(earlier) and recording.goes_back_from(earlier) {
      if recording.folders != earlier.folders { story += 1 }
      if recording.parts != earlier.parts { part += 1 }
    }

    edit tapes = books.get_or_insert((recording.books, story), Map())
    edit tape = tapes.get_or_insert((part, recording.tape), Tape { start: position })
    tape.sides.extend(recording.sides)
    previous = recording
  }

  books.map((_, tapes) => tapes.values())
}

fn Recording.goes_back_from(self, earlier: Recording) -> Bool {
  @tape < earlier.tape or (@tape == earlier.tape and @sides.has(1) and earlier.sides.has(2))
}

// A track's tape is the last one before its side, or else the first in its path.
fn recording_of(track: Outlined) -> Recording? {
  var counts = List<PathCount>()
  for depth, name in track.clues {
    for clue in name {
      if clue is :count(count) {
        counts.push(PathCount { depth, unit: count.unit, value: count.value })
      }
    }
  }

  side = counts.find_where(count => count.unit == :side) else 0
  at = try (counts[..side].find_last_where(count => count.unit == :disc)
    else counts.find_where(count => count.unit == :disc))
  tape = counts[at]
  Recording {
    tape: tape.value,
    sides: values_of(:side, counts),
    books: values_of(:book, counts.filter(count => count.depth <= tape.depth)),
    folders: values_of(:number, counts.filter(count => count.depth < tape.depth)),
    parts: values_of(:part, counts[..at]),
  }
}

fn values_of(unit: Unit, counts: [PathCount]) -> List<Int> {
  counts.filter(count => count.unit == unit).map(count => count.value)
}
