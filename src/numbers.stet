// Reads a number from a name's words, however it's written.
import ./words { Word }

// A longer run of digits is a catalog number or a time stamp, and not a place in a story.
pub type Value = Int where 0 <= it <= 999_999_999

pub type Notation = digits | cardinal | ordinal | roman

// `end` is the position of the first word after the number.
pub data Number { value: Value, notation: Notation, end: Size }

table NumberWord | value: Value | ordinal: Str {
  zero           | 0            | "zeroth"
  one            | 1            | "first"
  two            | 2            | "second"
  three          | 3            | "third"
  four           | 4            | "fourth"
  five           | 5            | "fifth"
  six            | 6            | "sixth"
  seven          | 7            | "seventh"
  eight          | 8            | "eighth"
  nine           | 9            | "ninth"
  ten            | 10           | "tenth"
  eleven         | 11           | "eleventh"
  twelve         | 12           | "twelfth"
  thirteen       | 13           | "thirteenth"
  fourteen       | 14           | "fourteenth"
  fifteen        | 15           | "fifteenth"
  sixteen        | 16           | "sixteenth"
  seventeen      | 17           | "seventeenth"
  eighteen       | 18           | "eighteenth"
  nineteen       | 19           | "nineteenth"
  twenty         | 20           | "twentieth"
  thirty         | 30           | "thirtieth"
  forty          | 40           | "fortieth"
  fifty          | 50           | "fiftieth"
  sixty          | 60           | "sixtieth"
  seventy        | 70           | "seventieth"
  eighty         | 80           | "eightieth"
  ninety         | 90           | "ninetieth"
  hundred        | 100          | "hundredth"
}

// Returns the number that starts at this word, if one does.
pub fn read_at(name: [Word], at: Size) -> Number? {
  claim if result is some(number) { at < number.end <= name.size }

  if at >= name.size { return none }
  in_digits(name, at) else in_words(name, at) else in_roman(name, at)
}

fn in_digits(name: [Word], at: Size) -> Number? {
  value = try Value.of(try name[at].text.parse_digits(10))
  if name.get(at + 1) is some(next)
      and next.spacing == :nothing
      and next.text is "st" | "nd" | "rd" | "th" {
    return Number { value, notation: :ordinal, end: at + 2 }
  }

  Number { value, notation: :digits, end: at + 1 }
}

// Reads as far as "nine hundred and ninety-ninth".
fn in_words(name: [Word], at: Size) -> Number? {
  var number = try single_word(name, at)
  while number.notation == :cardinal and words.continuing(name, number.end) is some(text) {
    invariant at < number.end <= name.size

    has_and = text == "and" and number.value >= 100 and number.value % 100 == 0
    next = single_word(name, if has_and { number.end + 1 } else { number.end }) else break
    number = Number { ..next, value: combined(number.value, next.value) else break }
  }

  number
}

fn single_word(name: [Word], at: Size) -> Number? {
  text = (try name.get(at)).text
  word = try NumberWord.all.first_where(word => word.name == text or word.ordinal == text)
  notation: Notation = if word.name == text { :cardinal } else { :ordinal }
  Number { value: word.value, notation, end: at + 1 }
}

// The value of a number with one more word after it, or none if that word starts something else.
fn combined(so_far: Value, next: Value) -> Value? {
  if next == 100 {
    return if 1 <= so_far <= 9 { so_far * 100 } else { none }
  }

  follows_hundreds = so_far >= 100 and so_far % 100 == 0
  follows_tens = so_far % 100 >= 20 and so_far % 10 == 0 and next <= 9
  if next > 0 and (follows_hundreds or follows_tens) { so_far + next } else { none }
}

const roman_hundreds: [Str] = ["", "c", "cc", "ccc"]
const roman_tens: [Str] = ["", "x", "xx", "xxx", "xl", "l", "lx", "lxx", "lxxx", "xc"]
const roman_ones: [Str] = ["", "i", "ii", "iii", "iv", "v", "vi", "vii", "viii", "ix"]

// Leaves out D and M, so that "CD" and "Mix" aren't numbers.
fn in_roman(name: [Word], at: Size) -> Number? {
  (hundreds, after_hundreds) = roman_digit(name[at].text, roman_hundreds)
  (tens, after_tens) = roman_digit(after_hundreds, roman_tens)
  (ones, rest) = roman_digit(after_tens, roman_ones)
  if not rest.is_empty() { return none }
  Number { value: hundreds * 100 + tens * 10 + ones, notation: :roman, end: at + 1 }
}

// Returns the greatest digit that the text starts with, and the text after it.
fn roman_digit(text: Str, spellings: [Str]) -> (Int, Str) {
  for digit, spelling in reverse spellings {
    if text.strip_prefix(spelling) is some(rest) { return (digit, rest) }
  }

  (0, text)
}
