// Reads and writes the file in which a book's owner gives its order, with a track on each line.
import io
import ./book { Location, Name, Order }
import ./contents { Contents }

pub const file_name = "playorder.txt"

const byte_order_mark = "\u{feff}"

pub type Mistake =
  | no_such_track(line_number: Int, path: List<u8>)
  | repeated(line_number: Int, path: List<u8>)
  | left_out(path: List<u8>)

// Returns none if the book has no such file. One that's there is never passed over.
pub fn read(folder: io.Folder, found: Contents) -> Order? {
  claim if succeeds {
    (result is none) == not found.top_names.any(name => name == file_name.bytes)
  }

  claim if succeeds and result is some(order) { book.has_each_once(order, found.tracks.size) }

  if not found.top_names.any(name => name == file_name.bytes) { return none }
  parse(folder.read(file_name), found.tracks)
}

// Fails with the first wrong line, or else with a track that no line names.
pub fn parse(text: [u8], tracks: [Location]) -> Order {
  claim if succeeds { book.has_each_once(result, tracks.size) }
  claim if succeeds {
    result.map(track => tracks[track].path()) == lines_in(text).filter(line => line.size > 0)
  }

  var by_path = Map<List<u8>, Size>()
  for track, location in tracks {
    invariant every path, each in by_path { each < tracks.size and tracks[each].path() == path }

    by_path[location.path()] = track
  }

  var order: Order = [], is_named = List.filled(tracks.size, false)
  lines = lines_in(text)
  for index, path in lines {
    invariant order.size == is_named.count(each => each)
    invariant every i in 0..tracks.size {
      order.count(each => each == i) == if is_named[i] { 1 } else { 0 }
    }

    invariant order.map(track => tracks[track].path())
      == lines[..index].filter(line => line.size > 0)

    if path.is_empty() { continue }
    track = by_path.get(path) else fail Mistake.no_such_track(index + 1, path)
    if is_named[track] { fail Mistake.repeated(index + 1, path) }
    is_named[track] = true
    order.push(track)
  }

  if is_named.find(false) is some(track) { fail Mistake.left_out(tracks[track].path()) }
  order
}

// A line is bytes, since a path needn't be UTF-8.
fn lines_in(text: [u8]) -> List<List<u8>> {
  body = text.strip_prefix(byte_order_mark) else text
  body.split('\n').map(line => copy (line.strip_suffix("\r") else line))
}

pub fn text_for(names: [Name]) -> List<u8> {
  text = names.flat_map(name => name + "\n".bytes)

  // A leading mark is dropped as the file is read, so it mustn't be the first name's own.
  if text.starts_with(byte_order_mark) { concat([byte_order_mark, text]) } else { text }
}
