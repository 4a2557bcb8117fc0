// Lets tests write a book as a list of paths.
import ./book { Location }

pub fn location(path: Str) -> Location {
  var folders = path.split('/').map(name => copy name.bytes)
  name = folders.pop() else panic("a split has at least one part")
  Location { folders, name }
}

// Takes paths with " | " between them.
pub fn locations(paths: Str) -> List<Location> {
  paths.split_text(" | ").map(path => location(path))
}

pub fn path_of(track: Location) -> Text { track.path().utf8_lossy() }

pub fn paths_in(order: [Size], tracks: [Location]) -> Text {
  order.map(track => path_of(tracks[track])).join(" | ")
}

// Generated names are made of these, so that they often share or contradict each other's clues.
pub table Piece | text: Str {
  one           | "1"
  two           | "02"
  ten           | "10"
  word          | "Two"
  roman         | "IV"
  chapter       | "Chapter"
  disc          | "Disc"
  part          | "Part"
  of            | "of"
  prologue      | "Prologue"
  intro         | "Intro"
  epilogue      | "Epilogue"
  title         | "Storm"
  dash          | "-"
  slash         | "Disc 2/"
}

pub type Pieces = List<Piece> where 1 <= it.size <= 4
pub type Names = List<Pieces> where it.size <= 8

// Leaves out repeats, since no two files have the same path.
pub fn tracks_of(names: Names) -> List<Location> {
  paths = names.map(pieces => pieces.map(piece => piece.text).join(" ") + ".mp3")
  Set.of(paths).keys().map(path => location(path))
}
