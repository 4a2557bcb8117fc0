// The ways in which cheap players compare two names in a folder.

pub type NameSort =
  | spelling           // byte by byte, so "10" is before "2", and "Zebra" is before "apple"
  | caseless_spelling  // the same, but A to Z count as a to z
  | number             // caseless too, but a run of digits counts as its value

pub const digits = ascii_set("0123456789")

// Whether a name starts with exactly `width` digits, and has more after them.
pub spec fn is_numbered(name: [u8], width: Int) -> Bool {
  0 < width < name.size
    and (every i in 0..width { name[i].is_digit() })
    and not name[width].is_digit()
}

// Every sort goes by the numbers of two names that start with equally many digits, whatever
// follows.
pub proof fn numbers_decide(sort: NameSort, a: [u8], b: [u8], width: Int) {
  require is_numbered(a, width), is_numbered(b, width)
  require value_of_digits(a[..width], 10) < value_of_digits(b[..width], 10)
  claim sort.is_before(a, b) and not sort.is_before(b, a)

  digits_sort_by_value(a[..width], b[..width])
  less_before(a.lower_ascii(), b.lower_ascii(), width)
}

proof fn digits_sort_by_value(a: [u8], b: [u8]) {
  require a.size == b.size, every byte in a { byte.is_digit() }, every byte in b { byte.is_digit() }
  claim a.less(b) == (value_of_digits(a, 10) < value_of_digits(b, 10))
  claim (a == b) == (value_of_digits(a, 10) == value_of_digits(b, 10))
  decreases a.size

  if a.size > 0 {
    last = a.size - 1
    digits_sort_by_value(a[..last], b[..last])
    if a[..last] == b[..last] { less_past(a, b, last) } else { less_before(a, b, last) }
  }
}

// Names that a sort can't tell apart, such as "01" and "1", go by their plain spelling.
pub fn NameSort.is_before(self, a: [u8], b: [u8]) -> Bool {
  verdict = match self {
    :spelling => none
    :caseless_spelling => before_by_caseless_spelling(a, b)
    :number => before_by_number(a, b)
  }

  verdict else (a < b)
}

// Returns none for a tie.
fn before_by_caseless_spelling(a: [u8], b: [u8]) -> Bool? {
  (left, right) = (a.lower_ascii(), b.lower_ascii())
  if left == right { none } else { left < right }
}

// Returns none for a tie.
fn before_by_number(a: [u8], b: [u8]) -> Bool? {
  spec width = a.skip(0, digits)
  spec numbers_differ = width == b.skip(0, digits) and a[..width] != b[..width]
  claim if numbers_differ { result == some(a[..width] < b[..width]) }

  var i = 0, j = 0
  while i < a.size and j < b.size {
    invariant if numbers_differ { i == 0 and j == 0 }

    if a[i].is_digit() and b[j].is_digit() {
      (a_end, b_end) = (a.skip(i, digits), b.skip(j, digits))
      if is_smaller(a[i..a_end], b[j..b_end]) is some(verdict) { return verdict }
      (i, j) = (a_end, b_end)
    } else {
      (left, right) = (a[i].lower_ascii(), b[j].lower_ascii())
      if left != right { return left < right }
      (i, j) = (i + 1, j + 1)
    }
  }

  if i == a.size and j == b.size { none } else { i == a.size }
}

// Compares two runs of digits by value, however long they are. Returns none if they're equal.
fn is_smaller(a: [u8], b: [u8]) -> Bool? {
  width = min(a.size, b.size)
  (a_extra, b_extra) = (a.size - width, b.size - width)
  if a[..a_extra].any(digit => digit != '0') { return false }
  if b[..b_extra].any(digit => digit != '0') { return true }
  if a[a_extra..] == b[b_extra..] { none } else { a[a_extra..] < b[b_extra..] }
}
