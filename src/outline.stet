// Reads the clues in every name of a book, each in the light of the other names in its folder.
import ./book { Location, Name }
import ./clues { Clue, Count, Unit }
import ./discs { Rereading }
import ./places { Place }

// A track, and the clues of each name in its path. The last are those of the file's own name.
pub data Outlined {
  location: Location,
  clues: List<List<Clue>>,
  rereadings: Map<Size, Rereading>,  // by depth, for each folder whose discs may count first
} where clues.size == location.folders.size + 1

// Where a clue is: the depth of its name in the path, and its position in that name.
pub type Spot = (Size, Size)

pub spec fn Outlined.name_in_path(self, depth: Int) -> [u8] {
  @location.folders.get(depth) else @location.name
}

pub spec fn Outlined.clues_at(self, depth: Int) -> [Clue] { @clues.get(depth) else [] }

// Whether the names at this depth of two paths are in the same folder.
pub spec fn Outlined.is_beside(self, other: Outlined, depth: Int) -> Bool {
  0 <= depth <= min(@location.folders.size, other.location.folders.size)
    and @location.folders[..depth] == other.location.folders[..depth]
}

// A name that two paths share has the same clues in both, and isn't both a file's and a folder's.
pub spec fn Outlined.fits_with(self, other: Outlined) -> Bool {
  every depth in 0..=@location.folders.size {
    if @is_beside(other, depth) and @name_in_path(depth) == other.name_in_path(depth) {
      @clues_at(depth) == other.clues_at(depth)
        and (depth == @location.folders.size) == (depth == other.location.folders.size)
    }
  }
}

pub spec fn is_one_tree(tracks: [Outlined]) -> Bool {
  every a in tracks {
    every b in tracks { a.fits_with(b) }
  }
}

// The names in one folder.
pub type Siblings = Map<Name, List<Clue>>

pub fn of(tracks: [Location]) -> List<Outlined> {
  claim result.size == tracks.size
  claim every i in 0..tracks.size { result[i].location == tracks[i] }
  claim if book.no_file_is_a_folder(tracks) { is_one_tree(result) }

  var folders = Map<List<Name>, Siblings>()
  for track in tracks {
    for depth in 0..=track.folders.size {
      edit siblings = folders.get_or_insert(track.folders[..depth], Map())
      _ = siblings.get_or_insert_by(track.name_at(depth), () => clues.read(track.stem_at(depth)))
    }
  }

  for _, edit siblings in folders { align(edit siblings, siblings.keys(), 0) }

  var reread = Map<List<Name>, Map<Name, Rereading>>()
  for folder, siblings in folders {
    if discs.may_count_first(siblings) { reread[folder] = discs.reread(siblings) }
  }

  outline_each(tracks, folders, reread)
}

fn outline_each(
  tracks: [Location],
  folders: Map<List<Name>, Siblings>,
  reread: Map<List<Name>, Map<Name, Rereading>>,
) -> List<Outlined> {
  claim result.size == tracks.size
  claim every i in 0..tracks.size { result[i].location == tracks[i] }
  claim if book.no_file_is_a_folder(tracks) { is_one_tree(result) }

  outlined = tracks.map(track => {
    Outlined {
      location: track,
      clues: clues_of(track, folders),
      rereadings: rereadings_of(track, reread),
    }
  })

  prove every each in outlined {
    every depth in 0..=each.location.folders.size {
      folders.get(each.location.folders[..depth]) is some(siblings)
        and siblings.get(each.name_in_path(depth)) == each.clues_at(depth)
    }
  }

  outlined
}

fn rereadings_of(
  track: Location,
  reread: Map<List<Name>, Map<Name, Rereading>>,
) -> Map<Size, Rereading> {
  var rereadings = Map<Size, Rereading>()
  for depth in 0..=track.folders.size {
    if reread.get(track.folders[..depth]) is some(siblings) {
      rereadings[depth] = siblings[track.name_at(depth)]
    }
  }

  rereadings
}

fn clues_of(track: Location, folders: Map<List<Name>, Siblings>) -> List<List<Clue>> {
  claim result.size == track.folders.size + 1
  claim every depth in 0..result.size {
    folders.get(track.folders[..depth]) is some(siblings)
      and siblings.get(track.folders.get(depth) else track.name) == result[depth]
  }

  List.filled_by(
    track.folders.size + 1,
    depth => folders[track.folders[..depth]][track.name_at(depth)],
  )
}

// Makes counts alike where they plainly belong to one series. The names agree on every clue before
// the one at `level`.
pub fn align(edit siblings: Siblings, names: [Name], level: Size) {
  if names.size < 2 { return }
  counts = names.filter_map(name => {
    if siblings[name].get(level) is some(:count(count)) { count } else { none }
  })

  unit = playing_unit(counts)
  are_titles = lead_ins_are_titles(counts)

  var groups = Map<Place, List<Name>>()
  for name in names {
    edit clue = siblings[name].get(level) else continue
    if edit clue is :count(count) {
      if count.unit.is_chapter_track_or_plain() { count.unit = unit }
      if are_titles { count.lead_in.clear() }
    }

    groups.get_or_insert(places.of(clue, :nothing), []).push(name)
  }

  for _, group in groups { align(edit siblings, group, level + 1) }
}

// "Chapter 1", "Track 2" and "03" count the same thing. This is the most telling word for it.
fn playing_unit(counts: [Count]) -> Unit {
  [Unit.chapter, :track].first_where(unit => counts.any(count => count.unit == unit)) else :number
}

// Whether the words before the numbers are only titles, as in "The Storm 1" and "Home 2". Otherwise
// they name separate series, as in "Heidi 1" and "Pinocchio 1", or the numbers are part of the
// titles, as in "Apollo 13" and "Room 101".
fn lead_ins_are_titles(counts: [Count]) -> Bool {
  var lead_ins = Map<Int, Str>()
  for count in counts {
    if lead_ins.get_or_insert(count.value, count.lead_in) != count.lead_in { return false }
  }

  values = lead_ins.keys().sorted()
  counts.all(count => count.unit != :number)
    or every i in 1..values.size { values[i] == values[i - 1] + 1 }
}

// Only counts in the same series can be compared.
pub fn series_of(count: Count) -> (Int, Str) { (Int(count.unit), count.lead_in) }
