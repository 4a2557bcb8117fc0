// Splits a name into the words and the runs of digits that a person would see in it.
import system
import unicode
import ./contents

// What separates a word from the one before it.
pub type Spacing =
  | nothing  // as in "3a" or "ChapterOne"
  | space    // spaces and underscores, or a lone hyphen or dot, as in "twenty-one"
  | dash     // any other dash, or a colon, as in "One - The Storm" or "One: The Storm"
  | mark     // any other punctuation, as in "One (The Storm)" or "Book #1"

pub fn Spacing.is_pause(self) -> Bool { self is :dash | :mark }

// The text is in lower case. It's all ASCII digits or has none, except in a format such as "mp3" or
// a date such as "01.02.2024".
pub data Word { text: Text, spacing: Spacing }

type Kind = digit | capital | letter | fraction

pub fn split(name: [u8]) -> List<Word> {
  var words = List<Word>(), separators = List<Text>(), separator = "", previous: Kind? = none
  var text = normalized(system.decode_file_name(name)).char_list()
  text.retain(char => not unicode.is_default_ignorable(char))
  kinds = kinds_in(text)
  for position, char in text {
    if char is '\'' | '’' { continue }
    kind = kinds[position] else {
      separator.push_char(char)
      continue
    }

    if not separator.is_empty() or starts_word(previous, kind) {
      words.push(Word { text: "", spacing: spacing_of(separator) })
      separators.push(replace(edit separator, ""))
    }

    edit word = words[words.size - 1]
    if unicode.digit_value(char) is some(digit) {
      word.text.add_int(digit)
    } else {
      word.text.push_char(unicode.fold_char(char))
    }

    previous = kind
  }

  with_dates_joined(words, separators)
}

// Turns "１２" into "12" and "Ⅳ" into "IV". A fraction sign is kept, since ½ would turn into
// digits.
fn normalized(name: Str) -> Text {
  var text = "", rest = name
  while not rest.is_empty() {
    (others, from_signs) = unicode.split_prefix_where(rest, char => not is_fraction(char))
    (signs, after) = unicode.split_prefix_where(from_signs, char => is_fraction(char))
    text.add(unicode.nfkc(others) + signs)
    rest = after
  }

  text
}

fn is_fraction(char: Char) -> Bool { char is '¼'..='¾' | '⅐'..='⅟' | '↉' }

// Each word has the separator that came before it. Of two dates that overlap, the first counts.
fn with_dates_joined(words: [Word], separators: [Text]) -> List<Word> {
  var joined = List<Word>(), at = 0
  while at < words.size {
    if words[at..] is [first, second, third, ..]
        and separators[at + 1] == separators[at + 2]
        and date_of(first.text, second.text, third.text, separators[at + 1]) is some(text) {
      joined.push(Word { text, spacing: first.spacing })
      at += 3
    } else {
      joined.push(words[at])
      at += 1
    }
  }

  joined
}

// Returns the one word that a date is. That's a number if its year is first. If its year is last,
// nothing says which of the others is the day, so it keeps its joiners, and is no number.
fn date_of(first: Str, second: Str, third: Str, joiner: Str) -> Text? {
  if joiner is not ("-" | "." | "_") { return none }
  if is_up_to(31, first) and is_up_to(31, second) and is_year(third) {
    return [first, second, third].join(joiner)
  }

  if is_year(first) and is_up_to(12, second) and is_up_to(31, third) {
    return first + second.pad_start(2, '0') + third.pad_start(2, '0')
  }

  none
}

fn is_year(text: Str) -> Bool {
  text.size == 4 and text.parse_digits(10) is some(1900..=2099)
}

fn is_up_to(greatest: Int, text: Str) -> Bool {
  text.size <= 2 and text.parse_digits(10) is some(value) and 1 <= value <= greatest
}

// All of a format's name takes the kind of its first letter, so that it stays one word. It's only
// such a name if no letter or digit touches it, so "Camp3" has none.
fn kinds_in(text: [Char]) -> List<Kind?> {
  var kinds = text.map(char => kind_of(char)), run = ""
  for end in 0..=text.size {
    if end < text.size and kinds[end] is not (none | some(:fraction)) {
      run.push_char(text[end])
      continue
    }

    if contents.is_format(run) {
      start = end - run.size
      kinds[start..end].fill(kinds[start])
    }

    run.clear()
  }

  kinds
}

// Returns none for a separator. Bytes that aren't UTF-8 arrive as private-use characters, and count
// as letters, since they're usually accented ones in an older encoding.
fn kind_of(char: Char) -> Kind? {
  if unicode.digit_value(char) is not none { return :digit }
  if is_fraction(char) { return :fraction }
  if unicode.is_upper(char) { return :capital }
  if unicode.is_letter(char) { return :letter }
  if unicode.category(char) is :nonspacing_mark | :spacing_mark | :private_use { return :letter }
  none
}

fn starts_word(previous: Kind?, kind: Kind) -> Bool {
  last = previous else return true
  if last == :fraction or kind == :fraction { return true }
  (last == :digit) != (kind == :digit) or (last == :letter and kind == :capital)
}

fn spacing_of(separator: Str) -> Spacing {
  if separator.is_empty() { return :nothing }
  is_blank = separator.bytes.all(byte => byte is ' ' | '_')
  if is_blank or separator is "-" | "." { return :space }
  if separator.chars.any(char => char is '-' | '–' | '—' | ':') { :dash } else { :mark }
}

// Returns the word at this position, unless the name has ended or a pause comes before it.
pub fn continuing(words: [Word], at: Int) -> Str? {
  word = try words.get(at)
  if word.spacing.is_pause() { none } else { word.text }
}
