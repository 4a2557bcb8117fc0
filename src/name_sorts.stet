// The ways in which cheap players compare two names in a folder.

pub type NameSort =
  | spelling           // byte by byte, so "10" is before "2", and "Zebra" is before "apple"
  | caseless_spelling  // the same, but A to Z count as a to z
  | number             // caseless too, but a run of digits counts as its value

pub const digits = ascii_set("0123456789")

// What each sort means.
pub spec fn sorts_before(sort: NameSort, a: [u8], b: [u8]) -> Bool {
  opaque
  match sort {
    :spelling => a.less(b)
    :caseless_spelling => if a.lower_ascii() == b.lower_ascii() {
      a.less(b)
    } else {
      a.lower_ascii().less(b.lower_ascii())
    }
    :number => pieces_before(a, b) or (not pieces_before(b, a) and a.less(b))
  }
}

// Compares two names a piece at a time. A piece is a run of digits, or any other byte.
spec fn pieces_before(a: [u8], b: [u8]) -> Bool {
  decreases a.size

  if a.size == 0 or b.size == 0 { return a.size < b.size }
  if piece_rank(a) != piece_rank(b) { return piece_rank(a) < piece_rank(b) }
  if piece_value(a) != piece_value(b) { return piece_value(a) < piece_value(b) }
  pieces_before(a[piece_size(a)..], b[piece_size(b)..])
}

// These describe a name's first piece.
spec fn piece_size(name: [u8]) -> Int {
  claim if name.size > 0 { 0 < result <= name.size }

  max(1, name.skip(0, digits))
}

spec fn piece_rank(name: [u8]) -> Int {
  if name.size == 0 or name[0].is_digit() { Int('0') } else { Int(name[0].lower_ascii()) }
}

spec fn piece_value(name: [u8]) -> Int { value_of_digits(name[..name.skip(0, digits)], 10) }

// Every sort puts any set of names in just one order.
pub proof fn sorts_are_total(sort: NameSort, a: [u8], b: [u8], c: [u8]) {
  claim not (sorts_before(sort, a, b) and sorts_before(sort, b, a))
  claim sorts_before(sort, a, b) or sorts_before(sort, b, a) or a == b
  claim if sorts_before(sort, a, c) { sorts_before(sort, a, b) or sorts_before(sort, b, c) }

  pieces_are_ordered(a, b, c)
  pieces_are_ordered(b, c, a)
  pieces_are_ordered(c, a, b)
}

proof fn pieces_are_ordered(a: [u8], b: [u8], c: [u8]) {
  claim not (pieces_before(a, b) and pieces_before(b, a))
  claim if pieces_before(a, c) { pieces_before(a, b) or pieces_before(b, c) }
  decreases a.size + b.size + c.size

  if a.size > 0 and b.size > 0 {
    pieces_are_ordered(
      a[piece_size(a)..],
      b[piece_size(b)..],
      if c.size > 0 { c[piece_size(c)..] } else { c },
    )
  }
}

// Whether a name starts with exactly `width` digits, and has more after them.
pub spec fn is_numbered(name: [u8], width: Int) -> Bool {
  0 < width < name.size
    and (every i in 0..width { name[i].is_digit() })
    and not name[width].is_digit()
}

// Every sort goes by the numbers of two names that start with equally many digits, whatever
// follows.
pub proof fn numbers_decide(sort: NameSort, a: [u8], b: [u8], width: Int) {
  require is_numbered(a, width), is_numbered(b, width)
  require value_of_digits(a[..width], 10) < value_of_digits(b[..width], 10)
  claim sort.is_before(a, b) and not sort.is_before(b, a)

  digits_sort_by_value(a[..width], b[..width])
  less_before(a.lower_ascii(), b.lower_ascii(), width)
}

proof fn digits_sort_by_value(a: [u8], b: [u8]) {
  require a.size == b.size, every byte in a { byte.is_digit() }, every byte in b { byte.is_digit() }
  claim a.less(b) == (value_of_digits(a, 10) < value_of_digits(b, 10))
  claim (a == b) == (value_of_digits(a, 10) == value_of_digits(b, 10))
  decreases a.size

  if a.size > 0 {
    last = a.size - 1
    digits_sort_by_value(a[..last], b[..last])
    if a[..last] == b[..last] { less_past(a, b, last) } else { less_before(a, b, last) }
  }
}

// Names that a sort can't tell apart, such as "01" and "1", go by their plain spelling.
pub fn NameSort.is_before(self, a: [u8], b: [u8]) -> Bool {
  claim result == sorts_before(self, a, b)

  verdict = match self {
    :spelling => none
    :caseless_spelling => before_by_caseless_spelling(a, b)
    :number => before_by_number(a, b)
  }

  verdict else (a < b)
}

// Whether the names are already in this sort's order, with no repeat.
pub fn NameSort.keeps_order(self, names: [List<u8>]) -> Bool {
  claim result == are_sorted(self, names)

  proof neighbors_decide(self, names, names.size)
  every i in 1..names.size { @is_before(names[i - 1], names[i]) }
}

// Whether the sort puts every two of these names the way round that they are.
pub spec fn are_sorted(sort: NameSort, names: [List<u8>]) -> Bool {
  every j in 0..names.size {
    every i in 0..j {
      sorts_before(sort, names[i], names[j]) and not sorts_before(sort, names[j], names[i])
    }
  }
}

proof fn neighbors_decide(sort: NameSort, names: [List<u8>], count: Int) {
  require 0 <= count <= names.size
  claim if (every i in 1..count { sorts_before(sort, names[i - 1], names[i]) }) {
    every j in 0..count {
      every i in 0..j {
        sorts_before(sort, names[i], names[j]) and not sorts_before(sort, names[j], names[i])
      }
    }
  }

  decreases count

  if count > 1 {
    neighbors_decide(sort, names, count - 1)
    last = count - 1
    prove every i in 0..last {
      if sorts_before(sort, names[last - 1], names[last])
          and (i == last - 1 or sorts_before(sort, names[i], names[last - 1])) {
        sorts_before(sort, names[i], names[last]) and not sorts_before(sort, names[last], names[i])
      }
    } by {
      sorts_are_total(sort, names[i], names[last], names[last - 1])
      sorts_are_total(sort, names[last - 1], names[last], names[i])
    }
  }
}

// Returns none for a tie.
fn before_by_caseless_spelling(a: [u8], b: [u8]) -> Bool? {
  (left, right) = (a.lower_ascii(), b.lower_ascii())
  if left == right { none } else { left < right }
}

// Returns none for a tie.
fn before_by_number(a: [u8], b: [u8]) -> Bool? {
  claim (result == some(true)) == pieces_before(a, b)
  claim (result == some(false)) == pieces_before(b, a)

  var i = 0, j = 0
  while i < a.size and j < b.size {
    invariant pieces_before(a, b) == pieces_before(a[i..], b[j..])
    invariant pieces_before(b, a) == pieces_before(b[j..], a[i..])

    if a[i].is_digit() and b[j].is_digit() {
      (a_end, b_end) = (a.skip(i, digits), b.skip(j, digits))
      if is_smaller(a[i..a_end], b[j..b_end]) is some(verdict) { return verdict }
      (i, j) = (a_end, b_end)
    } else {
      (left, right) = (a[i].lower_ascii(), b[j].lower_ascii())
      if left != right { return left < right }
      (i, j) = (i + 1, j + 1)
    }
  }

  if i == a.size and j == b.size { none } else { i == a.size }
}

// Compares two runs of digits by value, however long they are. Returns none if they're equal.
fn is_smaller(a: [u8], b: [u8]) -> Bool? {
  proved require every byte in a { byte.is_digit() }
  proved require every byte in b { byte.is_digit() }
  claim (result == some(true)) == (value_of_digits(a, 10) < value_of_digits(b, 10))
  claim (result == some(false)) == (value_of_digits(b, 10) < value_of_digits(a, 10))

  width = min(a.size, b.size)
  (a_extra, b_extra) = (a.size - width, b.size - width)
  proof extra_digits_decide(a, a_extra, b[b_extra..])
  proof extra_digits_decide(b, b_extra, a[a_extra..])
  proof digits_sort_by_value(a[a_extra..], b[b_extra..])
  if a[..a_extra].any(digit => digit != '0') { return false }
  if b[..b_extra].any(digit => digit != '0') { return true }
  if a[a_extra..] == b[b_extra..] { none } else { a[a_extra..] < b[b_extra..] }
}

// The first `extra` digits of a longer run add nothing if they're zeros, and otherwise make it
// greater.
proof fn extra_digits_decide(long: [u8], extra: Int, short: [u8]) {
  require 0 <= extra, long.size == extra + short.size
  require every byte in long { byte.is_digit() }, every byte in short { byte.is_digit() }
  claim if long[..extra].any(digit => digit != '0') {
    value_of_digits(short, 10) < value_of_digits(long, 10)
  } else {
    value_of_digits(long, 10) == value_of_digits(long[extra..], 10)
  }

  decreases long.size

  if short.size > 0 {
    extra_digits_decide(long[..long.size - 1], extra, short[..short.size - 1])
  } else if extra > 0 {
    extra_digits_decide(long[..extra - 1], extra - 1, short)
  }
}
