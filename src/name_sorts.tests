fn sorted_names(sort: NameSort, names: Str) -> Text {
  var sorted = names.split(' ').list()
  sorted.sort_with((a, b) => sort.is_before(a, b))
  sorted.join(" ")
}

test sorted_names {
  :spelling, "2 apple 10 Zebra 1"          => "1 10 2 Zebra apple"
  :caseless_spelling, "2 apple 10 Zebra 1" => "1 10 2 apple Zebra"
  :number, "2 apple 10 Zebra 1"            => "1 2 10 apple Zebra"
  :number, "CD10t1 cd2t10 CD2t9"           => "CD2t9 cd2t10 CD10t1"
  :number, "1 01b 01 1a"                   => "01 1 1a 01b"
  :number, "two one three"                 => "one three two"
  :caseless_spelling, "a A"                => "A a"
}

expect NameSort.number.is_before("99999999999999999999", "100000000000000000000")

table Piece | text: Str {
  zero      | "0"
  one       | "1"
  nine      | "9"
  small     | "a"
  capital   | "A"
  last      | "Z"
  dot       | "."
}

type Pieces = List<Piece> where it.size <= 8

fn spelled(pieces: [Piece]) -> Text { pieces.map(piece => piece.text).join("") }

// Pads each run of digits to one width, after which spelling gives the order by number.
fn with_padded_numbers(name: Str) -> Text {
  var padded = ""
  for run in name.bytes.chunks_by(byte => byte.is_digit()) {
    text = run.utf8_lossy()
    padded.add(if run[0].is_digit() { text.pad_start(8, '0') } else { text.lower_ascii() })
  }

  padded
}

test "sorting by number agrees with padding every number" (first: Pieces, second: Pieces) {
  (a, b) = (spelled(first), spelled(second))
  expect NameSort.number.is_before(a, b)
    == ((with_padded_numbers(a), a) < (with_padded_numbers(b), b))
}
