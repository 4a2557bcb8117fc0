// Finds what one name says about its place in the story.
import ./numbers { Number, Value }
import ./words { Word }

// What a number counts. A `number` has no word that says, and a `letter` is the "b" of "3b".
pub table Unit | markers: Str {
  book         | "book volume vol"
  part         | "part pt"
  disc         | "disc disk cd tape cassette"
  side         | "side"
  chapter      | "chapter chapters chap ch"
  track        | "track trk"
  number       | ""
  letter       | ""
}

// The named sections of a book, in their customary order. Those that publishers put at either end,
// such as plain "credits" and acknowledgments, are left out, since they don't settle a place.
pub table Label    | is_opening: Bool | phrases: Str {
  opening_credits  | true             | "opening credits"
  dedication       | true             | "dedication"
  epigraph         | true             | "epigraph"
  foreword         | true             | "foreword"
  preface          | true             | "preface"
  introduction     | true             | "introduction,intro"
  prologue         | true             | "prologue,prolog"
  epilogue         | false            | "epilogue,epilog"
  afterword        | false            | "afterword"
  appendix         | false            | "appendix"
  about_the_author | false            | "about the author"
  closing_credits  | false            | "closing credits,end credits,outro"
}

pub data Count {
  unit: Unit,
  value: Value,
  through: Value,  // the end of a range such as "Chapters 1-3", and otherwise the value
  total: Value?,   // the 12 of "3 of 12"
  lead_in: Text,   // the words since the last clue, such as a title
  wording: Text,   // the same words, which stay when the outline drops a title from `lead_in`
}

pub type Clue = count(Count) | label(Label)

// Whether this only numbers files, as "Track 2" and "03" do. Gaps count those as one numbering. A
// chapter has its own, since it may span several files or be split between discs.
pub fn Unit.is_track_or_plain(self) -> Bool { self is :track | :number }

// Whether this can be the number that gives a file its place, as "Chapter 1" can too.
pub fn Unit.is_chapter_track_or_plain(self) -> Bool { self is :chapter | :track | :number }

pub fn Clue.is_chapter_track_or_plain(self) -> Bool {
  self is :count(count) and count.unit.is_chapter_track_or_plain()
}

// Writes a number in this unit as a person would. A letter's value is from 1 to 26.
pub fn Unit.spell(self, value: Int) -> Text {
  if self == :letter { "{Char(u8(value - 1) + 'a')}" } else { "{value}" }
}

// Whether the label is part of the story itself, and not something that's said about the book.
pub fn Label.is_story(self) -> Bool { self is :prologue | :epilogue }

// Returns the clues from left to right, except that a disc comes before its side. A file's name
// must come without its extension.
pub fn read(stem: [u8]) -> List<Clue> {
  name = words.split(stem)
  var found = List<Clue>(), at = 0, lead_in = List<Str>()
  while at < name.size {
    if label_at(name, at) is some((label, end)) {
      found.push(:label(label))
      at = end
    } else if not ends_title(name, at, lead_in, found)
        and count_at(name, at) is some((unit, number)) {
      (through, range_end) = range_after(name, at, number)
      (total, end) = total_of(unit, name, range_end)
      wording = lead_in.join(" ")
      found.push(:count(Count {
        unit,
        value: number.value,
        through,
        total,
        lead_in: wording,
        wording,
      }))

      at = end
    } else {
      lead_in.push(name[at].text)
      at += 1
      continue
    }

    lead_in.clear()
  }

  with_disc_before_side(found)
}

// A side is part of its tape, so "Side A Tape 1" reads as "Tape 1 Side A". The words before each
// number stay where they are, since they may be the book's title.
fn with_disc_before_side(take found: List<Clue>) -> List<Clue> {
  (side_at, side) = first_count(found, :side) else return found
  (disc_at, disc) = first_count(found, :disc) else return found
  if disc_at < side_at { return found }

  found[side_at] = :count(Count { ..side, lead_in: disc.lead_in, wording: disc.wording })
  found[disc_at] = :count(Count { ..disc, lead_in: side.lead_in, wording: side.wording })
  (side_end, disc_end) = (end_of_count(found, side_at), end_of_count(found, disc_at))
  found[..side_at]
    + found[disc_at..disc_end]
    + found[side_end..disc_at]
    + found[side_at..side_end]
    + found[disc_end..]
}

fn first_count(found: [Clue], unit: Unit) -> (Size, Count)? {
  for at, clue in found {
    if clue is :count(count) and count.unit == unit { return (at, count) }
  }

  none
}

// The b of "Side 1b" goes with its number.
fn end_of_count(found: [Clue], at: Size) -> Size {
  if found.get(at + 1) is some(:count(next)) and next.unit == :letter { at + 2 } else { at + 1 }
}

// Returns the label and where it ends. "An Introduction to Dragons" is only a title.
fn label_at(name: [Word], at: Size) -> (Label, Size)? {
  for label in Label.all {
    for phrase in label.phrases.split(',') {
      end = end_of_phrase(name, at, phrase) else continue
      if label.is_story() or ends_phrase(name, end) or count_at(name, end) is not none {
        return (label, end)
      }
    }
  }

  none
}

fn end_of_phrase(name: [Word], at: Size, phrase: Str) -> Size? {
  var end = at
  for text in phrase.words() {
    if (try name.get(end)).text != text { return none }
    end += 1
  }

  end
}

// True of the Book in "The Jungle Book - 01", whose number is a track's. But in "01 Narnia Book -
// 2" the track has its number already.
fn ends_title(name: [Word], at: Size, lead_in: [Str], earlier: [Clue]) -> Bool {
  name[at].text == "book"
    and not lead_in.is_empty()
    and not name[at].spacing.is_pause()
    and dash_follows(name, at)
    and not earlier.any(clue => clue.is_chapter_track_or_plain())
}

fn dash_follows(name: [Word], at: Size) -> Bool { name.get(at + 1)?.spacing == :dash }

fn count_at(name: [Word], at: Size) -> (Unit, Number)? {
  if marker_at(name, at) is some(unit) {
    return (unit, try number_after_marker(name, at + 1, unit))
  }

  if is_letter_suffix(name, at) { return (:letter, try letter_at(name, at, 'z')) }

  number = try numbers.read_at(name, at)
  if number.notation == :ordinal
      and words.continuing(name, number.end) is not none
      and marker_at(name, number.end) is some(unit)
      and (dash_follows(name, number.end) or count_at(name, number.end) is none) {
    return (unit, Number { ..number, end: number.end + 1 })  // as in "The Second Chapter"
  }

  if stands_alone(name, number) { (:number, number) } else { none }
}

fn marker_at(name: [Word], at: Size) -> Unit? {
  word = try name.get(at)
  Unit.all.first_where(unit => unit.markers.words().has(word.text))
}

fn number_after_marker(name: [Word], at: Size, unit: Unit) -> Number? {
  // "Chapter C" is the hundredth, but "Disc C" is the third.
  if unit != :chapter and letter_at(name, at, 'h') is some(letter) {
    counts =
      ends_phrase(name, letter.end) or count_follows(name, letter.end) or is_paired(name, at, unit)
    return if counts { letter } else { none }
  }

  number = try numbers.read_at(name, at)
  if not name[at].spacing.is_pause() or stands_alone(name, number) { number } else { none }
}

fn count_follows(name: [Word], at: Size) -> Bool {
  marker_at(name, at) is not none or numbers.read_at(name, at)?.notation == :digits
}

// Whether this word follows "Side" in a name that has a tape too, or the other way about. Then a
// letter counts whatever follows it, so that it doesn't matter which of the two comes last.
fn is_paired(name: [Word], at: Size, unit: Unit) -> Bool {
  other: Unit = if unit == :side { :disc } else { :side }
  unit is :side | :disc
    and not name[at].spacing.is_pause()
    and any index in 0..name.size { marker_at(name, index) == other }
}

// Whether a number with no marker is a clue. Digits always are, but "Three Little Pigs" and
// "I Am Sam" don't start with one.
fn stands_alone(name: [Word], number: Number) -> Bool {
  number.notation == :digits or ends_phrase(name, total_at(name, number.end).1)
}

fn ends_phrase(name: [Word], at: Size) -> Bool { words.continuing(name, at) is none }

// Reads a single letter from a to `last` as its place in the alphabet.
fn letter_at(name: [Word], at: Size, last: u8) -> Number? {
  [letter] = (try name.get(at)).text.bytes else return none
  if not ('a' <= letter <= last) { return none }
  Number { value: Int(letter - 'a') + 1, notation: :cardinal, end: at + 1 }
}

// True of the b in "3b", but not of the t in "d1t2".
fn is_letter_suffix(name: [Word], at: Size) -> Bool {
  at > 0
    and name.get(at) is some(word)
    and word.spacing == :nothing
    and word.text.size == 1
    and name[at - 1].text.parse_digits(10) is not none
    and name.get(at + 1)?.spacing != :nothing
}

// Reads the rest of "Chapters 1-3" or "Chapters 1 to 3". Returns its last number, and its end.
fn range_after(name: [Word], marker: Size, first: Number) -> (Value, Size) {
  if name[marker].text == "chapters" {
    at = if name.get(first.end)?.text is some("to" | "and") { first.end + 1 } else { first.end }
    if numbers.read_at(name, at) is some(last) and last.value > first.value {
      return (last.value, last.end)
    }
  }

  (first.value, first.end)
}

// Returns the total of the count that ends here, and where the next clue may start. The 12 of "7b
// of 12" is the total of the 7, and a letter has none.
fn total_of(unit: Unit, name: [Word], at: Size) -> (Value?, Size) {
  if unit == :letter { return (none, total_at(name, at).1) }
  if is_letter_suffix(name, at) { (total_at(name, at + 1).0, at) } else { total_at(name, at) }
}

// Reads "of 12", if it's there. Returns the total, and its end.
fn total_at(name: [Word], at: Size) -> (Value?, Size) {
  if words.continuing(name, at) == "of"
      and numbers.read_at(name, at + 1) is some(total)
      and (total.notation == :digits or ends_phrase(name, total.end)) {
    return (total.value, total.end)
  }

  (none, at)
}
