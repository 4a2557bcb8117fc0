// A book, disc or side number that stands late in a name, as in "Track 1 Disc 2" or "Intro CD2",
// may divide the track or may count before it. This finds the folders where that's open, and gives
// their names the second reading. Here each of the three numbers is called a disc.
import ./book { Name }
import ./clues { Clue }
import ./outline { Siblings }
import ./places { Place }

// A name as it's read when discs count first. It sorts by `discs`, and then by its other clues.
pub data Rereading { discs: List<Step>, rest: List<Clue> }

// Sorts as the story goes: what opens a run of discs, then each disc, then what follows them.
type Step = (Int, Int, Int)

const before_the_discs: Step = (0, 0, 0)
const after_the_discs: Step = (2, 0, 0)

fn is_disc(clue: Clue) -> Bool {
  clue is :count(count) and count.unit is :book | :disc | :side
}

// Titles don't tell "01 Storm CD1" from "01 Hut CD1".
fn places_in(name: [Clue]) -> List<Place> {
  name.map(clue => places.of(clue, :titles_and_track_words))
}

pub fn may_count_first(siblings: Siblings) -> Bool {
  siblings.any((_, name) => name is [:label(_), next, ..] and is_disc(next))
    or disc_divides_a_track(siblings)
}

// Whether two names in the folder share a track, chapter or plain number, and are first told apart
// by a later disc, which one or both of them have.
fn disc_divides_a_track(siblings: Siblings) -> Bool {
  // For each start of a name that has such a number and then goes on with a disc, one such disc.
  var disc_after = Map<List<Place>, Place>()
  for _, name in siblings {
    track = name.find_where(clue => clue.is_chapter_track_or_plain()) else continue
    for level in track..name.size {
      if is_disc(name[level]) {
        disc_after[places_in(name[..level])] = places.of(name[level], :titles_and_track_words)
      }
    }
  }

  not disc_after.is_empty() and siblings.any((_, name) => {
    own = places_in(name)
    any level in 0..=own.size {
      disc_after.get(own[..level]) is some(disc) and own.get(level) != disc
    }
  })
}

pub fn reread(siblings: Siblings) -> Map<Name, Rereading> {
  most_discs = siblings.map((_, found) => found.count(clue => is_disc(clue))).max() else 0
  var rests = Siblings(), groups = Map<List<Step>, List<Name>>()
  for name, found in siblings {
    rests[name] = found.filter(clue => not is_disc(clue))
    groups.get_or_insert(steps_of(found, most_discs), []).push(name)
  }

  var rereadings = Map<Name, Rereading>()
  for discs, names in groups {
    outline.align(edit rests, names, 0)
    for name in names { rereadings[name] = Rereading { discs, rest: rests[name] } }
  }

  rereadings
}

// A name that lacks a disc which others have goes after them, unless it's an opening such as
// "Prologue" or "00 Intro".
fn steps_of(name: [Clue], most_discs: Size) -> List<Step> {
  var steps = List<Step>()
  for clue in name {
    if is_disc(clue) and clue is :count(count) { steps.push((1, Int(count.unit), count.value)) }
  }

  if steps.size < most_discs {
    first_label = name.first_where(clue => clue is :label(_))
    is_opening = first_label is some(:label(label)) and label.is_opening
    steps.push(if is_opening { before_the_discs } else { after_the_discs })
  }

  steps
}
