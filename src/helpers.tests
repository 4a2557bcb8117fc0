// Lets tests write a book as a list of paths, and survey it without a disk.
import random
import system
import ./book { Location, Order }
import ./contents { Contents }
import ./players { Player }
import ./survey { Playback, Survey }

pub fn location(path: Str) -> Location {
  var folders = path.split('/').map(name => copy name.bytes)
  name = folders.pop() else panic("a split has at least one part")
  Location { folders, name }
}

// Takes paths with " | " between them.
pub fn locations(paths: Str) -> List<Location> {
  paths.split_text(" | ").map(path => location(path))
}

pub fn path_of(track: Location) -> Text { track.path().utf8_lossy() }

pub fn paths_in(order: [Size], tracks: [Location]) -> Text {
  order.map(track => path_of(tracks[track])).join(" | ")
}

// What's found in a folder that lists just these tracks, in this order.
pub fn contents_of(tracks: [Location]) -> Contents {
  var stats = Map<Location, system.Stat>()
  for inode, track in tracks {
    modified = system.FileTime.from_seconds(0)
    stats[track] = system.Stat { kind: :file, size: 1, modified, device: 1, inode }
  }

  Contents { tracks, stats, top_names: tracks.map(track => copy track.name_at(0)) }
}

pub fn survey_of(tracks: [Location]) -> Survey { survey.of(contents_of(tracks), Player.all) }

pub fn playback_of(surveyed: Survey) -> Playback {
  :played(playback) = surveyed.outcome else panic("the book was sent for review")
  playback
}

// Returns the book's one order, or else each of the competing ones.
pub fn orders_in(surveyed: Survey) -> List<Order> {
  match surveyed.outcome {
    :played(playback) => [playback.order]
    :review(candidates) => candidates.map(candidate => candidate.order)
  }
}

// The same for a folder that lists the tracks in a random order. The positions are still those in
// `tracks`.
pub fn orders_when_shuffled(tracks: [Location], seed: u16) -> List<Order> {
  var listing: Order = List.filled_by(tracks.size, track => track), rng = random.new(Int(seed))
  rng.shuffle(edit listing)
  orders_in(survey_of(survey.in_order(tracks, listing)))
    .map(order => order.map(listed => listing[listed]))
}

// Generated names are made of these, so that they often share or contradict each other's clues.
pub table Piece | text: Str {
  one           | "1"
  two           | "02"
  ten           | "10"
  word          | "Two"
  roman         | "IV"
  chapter       | "Chapter"
  disc          | "Disc"
  part          | "Part"
  of            | "of"
  prologue      | "Prologue"
  intro         | "Intro"
  epilogue      | "Epilogue"
  title         | "Storm"
  dash          | "-"
  slash         | "Disc 2/"
}

pub type Pieces = List<Piece> where 1 <= it.size <= 4
pub type Names = List<Pieces> where it.size <= 8

// Leaves out repeats, since no two files have the same path.
pub fn tracks_of(names: Names) -> List<Location> {
  paths = names.map(pieces => pieces.map(piece => piece.text).join(" ") + ".mp3")
  Set.of(paths).keys().map(path => location(path))
}
