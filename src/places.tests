import ./helpers

// Each way of ignoring under which two names have the same prefix before their second clue.
fn alike_ignoring(first: Str, second: Str) -> Text {
  [a, b] =
    [first, second].map(path => outline.of([helpers.location(path)])[0]) else panic("there are two")
  Ignoring.all
    .filter(ignoring => prefix_of(a, (0, 1), ignoring) == prefix_of(b, (0, 1), ignoring))
    .map(ignoring => ignoring.name)
    .join(" ")
}

test alike_ignoring {
  "Heidi CD1 of 2 - 01", "Heidi Disc One - 02" => "nothing titles titles_and_track_words"
  "Heidi CD1 - 01", "Bambi CD1 - 01"           => "titles titles_and_track_words"
  "Chapter 1 Part 1", "Storm 1 Part 1"         => "titles_and_track_words"
  "Chapter 1 Part 1", "Side 1 Part 1"          => ""
  "Chapter 1 Part 1", "Chapter 2 Part 1"       => ""
}
