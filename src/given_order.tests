import random
import ./helpers

// The order that a file gives to a small book, or the mistake in it.
fn reading_of(text: Str) -> Text {
  tracks = helpers.locations("a.mp3 | CD1/b.mp3")
  order = parse(text, tracks) catch mistake {
    return match mistake {
      :no_such_track(line_number, path) => "unknown at {line_number}: {path.utf8_lossy()}"
      :repeated(line_number, path) => "repeated at {line_number}: {path.utf8_lossy()}"
      :left_out(path) => "left out: {path.utf8_lossy()}"
    }
  }

  helpers.paths_in(order, tracks)
}

test reading_of {
  "CD1/b.mp3\na.mp3\n"                => "CD1/b.mp3 | a.mp3"
  "\u{feff}a.mp3\r\n\r\n\nCD1/b.mp3"  => "a.mp3 | CD1/b.mp3"
  ""                                  => "left out: a.mp3"
  "a.mp3\n"                           => "left out: CD1/b.mp3"
  "\nb.mp3\n"                         => "unknown at 2: b.mp3"
  "A.mp3\nCD1/b.mp3"                  => "unknown at 1: A.mp3"
  "a.mp3\nCD1"                        => "unknown at 2: CD1"
  "a.mp3\n \nCD1/b.mp3"               => "unknown at 2:  "
  "a.mp3\n\u{feff}CD1/b.mp3"          => "unknown at 2: \u{feff}CD1/b.mp3"
  "a.mp3\na.mp3\nc.mp3"               => "repeated at 2: a.mp3"
  "a.mp3\nc.mp3\na.mp3"               => "unknown at 2: c.mp3"
  "a.mp3\nCD1/b.mp3\r\n\r\nCD1/b.mp3" => "repeated at 4: CD1/b.mp3"
}

test "a path that isn't UTF-8 is given by its bytes" {
  name = concat(["caf", [0xe9], ".mp3"])
  expect parse(name, [Location { name }]) == [0]
}

test "any order can be given, but not with a line lost or doubled" (
  names: helpers.Names,
  seed: u16,
) {
  tracks = helpers.tracks_of(names)
  var order: Order = List.filled_by(tracks.size, track => track), rng = random.new(Int(seed))
  rng.shuffle(edit order)
  ending = each("\n", "\r\n", "\n\r\n")
  lines = order.map(track => helpers.path_of(tracks[track]) + ending)
  expect parse(lines.join(""), tracks) == order

  for at, line in lines {
    path = tracks[order[at]].path()
    expect parse((lines[..at] + lines[at + 1..]).join(""), tracks) fails Mistake.left_out(path)
    expect parse(lines.join("") + line, tracks) fails Mistake.repeated(_, path)
  }
}
