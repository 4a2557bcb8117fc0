// The ways in which cheap players compare two names in a folder.

pub type NameSort =
  | spelling           // byte by byte, so "10" is before "2", and "Zebra" is before "apple"
  | caseless_spelling  // the same, but A to Z count as a to z
  | number             // caseless too, but a run of digits counts as its value

pub const digits = ascii_set("0123456789")

// Names that a sort can't tell apart, such as "01" and "1", go by their plain spelling.
pub fn NameSort.is_before(self, a: [u8], b: [u8]) -> Bool {
  verdict = match self {
    :spelling => none
    :caseless_spelling => before_by_caseless_spelling(a, b)
    :number => before_by_number(a, b)
  }

  verdict else (a < b)
}

// Returns none for a tie.
fn before_by_caseless_spelling(a: [u8], b: [u8]) -> Bool? {
  (left, right) = (a.lower_ascii(), b.lower_ascii())
  if left == right { none } else { left < right }
}

// Returns none for a tie.
fn before_by_number(a: [u8], b: [u8]) -> Bool? {
  var i = 0, j = 0
  while i < a.size and j < b.size {
    if a[i].is_digit() and b[j].is_digit() {
      (a_end, b_end) = (a.skip(i, digits), b.skip(j, digits))
      if is_smaller(a[i..a_end], b[j..b_end]) is some(verdict) { return verdict }
      (i, j) = (a_end, b_end)
    } else {
      (left, right) = (a[i].lower_ascii(), b[j].lower_ascii())
      if left != right { return left < right }
      (i, j) = (i + 1, j + 1)
    }
  }

  if i == a.size and j == b.size { none } else { i == a.size }
}

// Compares two runs of digits by value, however long they are. Returns none if they're equal.
fn is_smaller(a: [u8], b: [u8]) -> Bool? {
  (left, right) = (a[a.skip(0, "0")..], b[b.skip(0, "0")..])
  if left.size != right.size { return left.size < right.size }
  if left == right { none } else { left < right }
}
