import ./helpers

// The numbers that count in each track's path.
fn counted_in(paths: Str) -> Text {
  tracks = outline.of(helpers.locations(paths))
  usages = usages_of(tracks)
  tracks
    .map(track => usages.counted(track).map(mention => "{mention.count.value}").join(" "))
    .join(" | ")
}

test counted_in {
  "39 Steps - 01 | 39 Steps - 02"                   => "1 | 2"
  "01 Apollo 13 | 02 Room 101"                      => "1 | 2"
  "Book 3 Chapter 1 | Book 3 Chapter 2"             => "1 | 2"
  "CD1/1 | CD1/2 | CD2/3"                           => "1 1 | 1 2 | 2 3"
  "Chapters 1-3/Chapter 1 | Chapters 1-3/Chapter 3" => "1 | 3"
  "Chapter 1r | Chapter 2b"                         => "1 | 2 2"
}
