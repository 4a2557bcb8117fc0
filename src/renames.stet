// Proposes names that sort into the intended order. Each starts with a number of one fixed width,
// and all go directly in the book's folder, so that it doesn't matter how a player walks folders.
import unicode
import ./book { Location, Name }
import ./contents
import ./gaps { Gap }
import ./name_sorts { NameSort, digits }

// The longest name that Linux allows. FAT allows at least as much.
const max_name_bytes = 255

// Takes the tracks in their intended order, and returns a name for each. `in_use` has all the names
// that are directly in the book's folder now.
pub fn propose(tracks: [Location], missing: [Gap], in_use: [Name]) -> List<Name> {
  require every gap in missing { gap.position <= tracks.size }
  claim result.size == tracks.size

  // Every sort puts every two names in the intended order.
  claim every sort: NameSort { name_sorts.are_sorted(sort, result) }

  // No rename overwrites a file.
  claim result.all_distinct(name => name)
  claim every i in 0..result.size {
    not in_use.has(result[i]) or tracks[i] == Location { name: result[i] }
  }

  // Each name can be given to its file, which is then still a track, and isn't hidden.
  claim every i in 0..result.size {
    if contents.is_audio(tracks[i].name) { is_fit_name(result[i], tracks[i].name) }
  }

  numbers = numbering(tracks.size, missing)
  width = width_for(numbers.last() else 0)
  taken = Set.of(in_use.map(name => caseless(name)))

  // If the numbers that the tracks already start with are right, they only need padding.
  only_pads = every i in 0..tracks.size {
    leading_digits(tracks[i]).is_empty() or leading_digits(tracks[i]).parse_digits(10) == numbers[i]
  }

  var names = List<Name>()
  for position, track in tracks {
    invariant names.size == position
    invariant every i in 0..position { has_number(names[i], numbers[i], width) }

    proof widths_rise(numbers[position], numbers[numbers.size - 1])
    names.push(free_name(padded(numbers[position], width), track, only_pads, taken))
  }

  prove every sort: NameSort {
    every j in 0..names.size {
      every i in 0..j {
        sort.is_before(names[i], names[j]) and not sort.is_before(names[j], names[i])
      }
    }
  } by {
    name_sorts.numbers_decide(sort, names[i], names[j], width)
  }

  names
}

// Takes the tracks in their intended order, and returns the name that each would keep on a FAT
// card. Returns none if they can't share one folder there, or if some player would sort them
// wrongly.
pub fn own_names(tracks: [Location]) -> List<Name>? {
  spec own = tracks.map(track => portable(track.name).into_bytes())
  spec can_be_kept = (every name in own { name.size <= 255 })
    and own.all_distinct(name => caseless(name))
    and every sort: NameSort { name_sorts.are_sorted(sort, own) }
  claim (result is not none) == can_be_kept
  claim if result is some(names) { names == own }

  // A kept name is one that FAT can hold, and nothing is done to one that it could hold already.
  claim if result is some(names) {
    names.size == tracks.size and every i in 0..tracks.size {
      (every byte in names[i] { is_fit_byte(byte) })
        and (not is_fit_ascii(tracks[i].name) or names[i] == tracks[i].name)
    }
  }

  names = tracks.map(track => portable(track.name).into_bytes())
  if names.any(name => name.size > max_name_bytes) { return none }
  if Set.of(names.map(name => caseless(name))).size != names.size { return none }
  if not NameSort.all.all(sort => sort.keeps_order(names)) { return none }
  names
}

// Whether a file can be renamed from `old_name` to `name`, on Linux or on a FAT card, and stay in
// the same format. Its limits are the file systems' own, and don't come from the code that it
// judges.
pub spec fn is_fit_name(name: [u8], old_name: [u8]) -> Bool {
  0 < name.size <= 255
    and name[0].is_digit()
    and (every byte in name { is_fit_byte(byte) })
    and name.cut_last('.').1 == old_name.cut_last('.').1
}

spec fn is_fit_byte(byte: u8) -> Bool {
  byte >= ' ' and byte is not ('"' | '*' | '/' | ':' | '<' | '>' | '?' | '\\' | '|')
}

spec fn is_fit_ascii(name: [u8]) -> Bool {
  every byte in name { is_fit_byte(byte) and byte <= '~' }
}

spec fn has_number(name: [u8], number: Int, width: Int) -> Bool {
  name_sorts.is_numbered(name, width) and value_of_digits(name[..width], 10) == number
}

// Counts from 1, and leaves room for what's missing, so that renaming doesn't hide it.
fn numbering(count: Size, missing: [Gap]) -> List<Int> {
  claim result.size == count and every number in result { number > 0 }
  claim every j in 0..count {
    every i in 0..j { result[i] < result[j] }
  }

  var room = List.filled(count + 1, Size(0))
  for gap in missing {
    room[gap.position] = max(room[gap.position], gap.last - gap.first + 1)
  }

  var numbers = List<Int>(), number = 0
  for position in 0..count {
    number += 1 + room[position]
    numbers.push(number)
  }

  numbers
}

fn width_for(greatest: Int) -> Int { max(2, "{greatest}".size) }

pub proof fn widths_rise(smaller: Int, greater: Int) {
  require 0 <= smaller <= greater
  claim decimal(smaller).size <= decimal(greater).size

  if smaller >= 10 { widths_rise(smaller / 10, greater / 10) }
}

fn padded(number: Int, width: Int) -> List<u8> {
  proved require number >= 0 and decimal(number).size <= width
  claim result.size == width and value_of_digits(result, 10) == number
  claim every byte in result { byte.is_digit() }

  number.zero_pad(width).into_bytes()
}

// The digits that start the name of a track which is directly in the book's folder.
fn leading_digits(track: Location) -> [u8] {
  track.name[..if track.folders.is_empty() { track.name.skip(0, digits) } else { 0 }]
}

// Returns a name that no other file has, so the renames can be made one by one in any order.
fn free_name(number: [u8], track: Location, only_pads: Bool, taken: Set<Text>) -> Name {
  claim result.size > number.size and result[..number.size] == number
  claim not result[number.size].is_digit()
  claim not taken.has(caseless(result)) or track == Location { name: result }
  claim if contents.is_audio(track.name)
      and 0 < number.size <= 20
      and (every byte in number { byte.is_digit() }) {
    is_fit_name(result, track.name)
  }

  title = title_of(track, only_pads)
  extension = portable(track.name[track.stem().size..])
  var attempt = 1
  loop {
    ending = if attempt == 1 { extension } else { " ({attempt}){extension}" }
    room = max_name_bytes - number.size - 1 - ending.size
    name = number + separated("{title.first_bytes(room)}{ending}")
    if track == Location { name } or not taken.has(caseless(name)) { return name }
    attempt += 1
  }
}

// Keeps the rest of a name from running into its number.
fn separated(rest: [u8]) -> List<u8> {
  claim result.size > 0 and not result[0].is_digit()

  if rest.first() is some(' ' | '-' | '_' | '.' | ')') { copy rest } else { [' '] + rest }
}

// What follows the number: the old path, so that nothing it said is lost.
fn title_of(track: Location, only_pads: Bool) -> Text {
  claim every byte in result.bytes { is_fit_byte(byte) }

  old_number = leading_digits(track)
  if only_pads and not old_number.is_empty() { return portable(track.stem()[old_number.size..]) }

  var title = ""
  for folder in track.folders { title.add(" - {portable(folder)}") }
  title + " - {portable(track.stem())}"
}

// What a folder is called on a FAT card, which can't keep a dot or a space at the end of a name.
pub fn folder_name(own_name: [u8]) -> Text {
  name = portable(own_name)
  if name.ends_with(".") or name.ends_with(" ") { name[..name.size - 1] + "_" } else { name }
}

// Replaces what a player's FAT card can't hold in a name.
fn portable(name: [u8]) -> Text {
  claim every byte in result.bytes { is_fit_byte(byte) }
  claim if is_fit_ascii(name) { result.bytes == name }

  var text = ""
  for char in name.utf8_lossy().chars {
    invariant if is_fit_ascii(name) { text.bytes + _rest.bytes == name }

    is_refused = char.is_unsafe_to_print()
      or char < ' '
      or char is '"' | '*' | '/' | ':' | '<' | '>' | '?' | '\\' | '|' | '\u{fffd}'
    text.push_char(if is_refused { '_' } else { char })
  }

  text
}

// On a FAT card, names that differ only in case are the same file.
pub fn caseless(name: [u8]) -> Text { unicode.fold_simple(name.utf8_lossy()) }
