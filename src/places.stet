// Says when two clues count as the same, and so when two paths agree up to some clue. That depends
// on what a rule is asking, so each rule says what it ignores.
import ./book { Name }
import ./clues { Clue, Label, Unit }
import ./outline { Outlined, Spot }

// A clue, without its total or the end of its range, and without what's being ignored.
pub type Place = label(Label) | count(unit: Unit, lead_in: Text, value: Int)

pub type Ignoring =
  // For orders and gaps. The titles that the outline keeps name a series, so "Heidi CD1" and "Bambi
  // CD1" are two discs.
  | nothing
  // For the sections of a story, since each track of one may have its own title. "Chapter 1" still
  // isn't "Track 1".
  | titles
  // For finding a number that several names share, which a disc or a part then divides. "Chapter
  // 1", "Track 1" and "Storm 1" are all the plain number 1.
  | titles_and_track_words

// What stands before a clue: the folders above its name, and the earlier clues in that name.
pub data Prefix { folders: List<Name>, places: List<Place> }

pub fn of(clue: Clue, ignoring: Ignoring) -> Place {
  match clue {
    :label(label) => :label(label)
    :count(count) => match ignoring {
      :nothing => :count(count.unit, count.lead_in, count.value)
      :titles_and_track_words if count.unit.is_chapter_track_or_plain() =>
        :count(:number, "", count.value)
      :titles | :titles_and_track_words => :count(count.unit, "", count.value)
    }
  }
}

pub fn prefix_of(track: Outlined, spot: Spot, ignoring: Ignoring) -> Prefix {
  (depth, level) = spot
  Prefix {
    folders: track.location.folders[..depth],
    places: track.clues[depth][..level].map(clue => of(clue, ignoring)),
  }
}
