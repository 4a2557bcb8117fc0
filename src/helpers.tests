// Lets tests write a book as a list of paths.
import ./book { Location }

pub fn location(path: Str) -> Location {
  var folders = path.split('/').map(name => copy name.bytes)
  name = folders.pop() else panic("a split has at least one part")
  Location { folders, name }
}

// Takes paths with " | " between them.
pub fn locations(paths: Str) -> List<Location> {
  paths.split_text(" | ").map(path => location(path))
}

pub fn path_of(track: Location) -> Text {
  (track.folders + [track.name]).map(name => name.utf8_lossy()).join("/")
}

pub fn paths_in(order: [Size], tracks: [Location]) -> Text {
  order.map(track => path_of(tracks[track])).join(" | ")
}
