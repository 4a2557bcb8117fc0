// What has no more say in a name than a plain word: a title, a format, a fraction sign and most
// dates.
import ../book { Location }
import ../helpers { orders_in, playback_of, survey_of }
import ../survey { in_order }

type Small = Int where 1 <= it <= 12

table TrackTitle | text: Str {
  plain          | "The Storm"
  digits         | "101 Dalmatians"
  small_digits   | "3 Wishes"
  word           | "Seven"
  roman          | "X"
}

type TrackTitles = List<TrackTitle> where 1 <= it.size <= 4

test "a track's own title has no say in the order" (titles: TrackTitles) {
  pattern = each("# Chapter - &.mp3", "The # Part: &.mp3", "Chapter # - &.mp3", "# - &.mp3")
  places = each("1st 2nd 3rd 4th", "First Second Third Fourth").words().list()
  tracks = List.filled_by(titles.size, at => {
    helpers.location(pattern.replace("#", places[at]).replace("&", titles[at].text))
  })

  survey = survey_of(tracks)
  expect orders_in(survey) == [List.filled_by(tracks.size, track => Size(track))]
  expect survey.missing.is_empty()
}

// Where a word stands beside the rest of a name, which is a #. The word is a %.
table Placing   | pattern: Str {
  nowhere       | "#"
  alone         | "%"
  own_folder    | "%/#"
  in_a_folder   | "Heidi (%)/#"
  plural        | "%'s/#"
  leading       | "% #"
  hyphenated    | "%-#"
  trailing      | "# %"
  after_a_dash  | "# - %"
  in_brackets   | "# [%]"
  before_a_part | "# (%) Part 1"
  as_a_chapter  | "Chapter % #"
  as_a_total    | "# of %"
  underscores   | "Heidi_%_#"
  in_a_title    | "Heidi_%_Storm #"
  as_extension  | "#.%"
}

data Worded { stem: helpers.Pieces, placing: Placing, word: u8 }

// Expects the same orders and gaps whether the names have the first word of each pair or the
// second. Under review, what ties goes by its spelling. So those orders and gaps are only compared
// if `sorts_alike` says that the second words sort just as the first do.
fn expect_the_same_say(tracks: [Worded], pairs: [(Text, Text)], sorts_alike: Bool = false) {
  var firsts = List<Location>(), seconds = List<Location>()
  for track in tracks.first_items(6) {
    stem = track.stem.map(piece => piece.text).join(" ")
    path = track.placing.pattern.replace("#", stem) + ".mp3"
    pair = pairs[Int(track.word) % pairs.size]
    first = helpers.location(path.replace("%", pair.0))
    if firsts.has(first) { continue }
    firsts.push(first)
    seconds.push(helpers.location(path.replace("%", pair.1)))
  }

  (a, b) = (survey_of(firsts), survey_of(seconds))
  expect (a.outcome is :review(_)) == (b.outcome is :review(_))
  if sorts_alike or a.outcome is :played(_) {
    expect orders_in(a) == orders_in(b)
    expect a.missing == b.missing
  }
}

// A different word for each index, even once a placing has added an s.
fn plain_word(index: Size) -> Text { "Word" + "y".repeat(index) }

test "a format's name has no more say in orders and gaps than a plain word" (tracks: List<Worded>) {
  // Each format whose name has a digit, and a word with none that sorts as it does.
  pairs: List<(Text, Text)> = [("m4a", "mfa"), ("M4B", "MFB"), ("Mp2", "Mpb"), ("mp3", "mpc")]
  expect_the_same_say(tracks, pairs, sorts_alike: true)
}

type Year = Int where 1900 <= it <= 2099
type Month = Int where 1 <= it <= 12
type Day = Int where 1 <= it <= 31
type Dates<T> = List<T> where 1 <= it.size <= 3

fn joined(numbers: [Int], joiner: Str, width: Size) -> Text {
  numbers.map(number => number.zero_pad(width)).join(joiner)
}

test "a date that ends in its year has no more say than a plain word" (
  tracks: List<Worded>,
  dates: Dates<(Day, Day, Year)>,
) {
  (joiner, width) = (each("-", ".", "_"), each(1, 2))
  expect_the_same_say(tracks, dates.map(((first, second, year)) => {
    word = plain_word(dates.find((first, second, year)) else panic("it's one of them"))
    (joined([first, second, year], joiner, width), word)
  }))
}

test "a date that starts with its year has the say of its eight digits" (
  tracks: List<Worded>,
  dates: Dates<(Year, Month, Day)>,
) {
  (joiner, width) = (each("-", ".", "_"), each(1, 2))
  expect_the_same_say(tracks, dates.map(((year, month, day)) => {
    (joined([year, month, day], joiner, width), joined([year, month, day], "", 2))
  }))
}

test "stories named by dates play in the order of the calendar or go to review, and none is missing" (
  drawn: Set<(Year, Month, Day)>,
) {
  dates = drawn.keys().first_items(8).sorted()
  (joiner, width, style) = (each("-", ".", "_"), each(1, 2), each("ymd", "dmy", "mdy"))
  tracks = dates.map(((year, month, day)) => {
    numbers = style.bytes.map(letter => match letter {
      'y' => Int(year)
      'm' => month
      else => day
    })

    helpers.location("Bedtime {joined(numbers, joiner, width)}.mp3")
  })

  survey = survey_of(tracks)
  expect survey.missing.is_empty()
  if style == "ymd" or tracks.size < 2 {
    expect in_order(tracks, playback_of(survey).order) == tracks
  } else {
    expect survey.verdict() == :needs_review
  }
}

const fraction_signs = "¼½¾⅐⅑⅒⅓⅔⅕⅖⅗⅘⅙⅚⅛⅜⅝⅞⅟↉"

test "a fraction sign has no more say than a plain word" (tracks: List<Worded>) {
  signs = fraction_signs.char_list()
  expect_the_same_say(tracks, List.filled_by(signs.size, at => ("{signs[at]}", plain_word(at))))
}

test "a chapter with a fraction ties with the whole one, and none is missing" (
  count: Small,
  at: u8,
  sign: u8,
) {
  signs = fraction_signs.char_list()
  pattern = each("#.mp3", "Chapter #.mp3", "#_The Storm.mp3", "CD#/1.mp3")
  halved = Int(at) % count + 1
  var numbers = List.filled_by(count, index => "{index + 1}")
  numbers.push("{halved}{each("", " ")}{signs[Int(sign) % signs.size]}")
  survey = survey_of(numbers.map(number => helpers.location(pattern.replace("#", number))))
  expect survey.verdict() == :needs_review and survey.missing.is_empty()
  expect orders_in(survey)
    .all(order => order.find(count) is some(place) and halved - 1 <= place <= halved)
}

test "side C before a date or a fraction isn't put last" {
  survey = survey_of(
    helpers.locations("Side A.mp3 | Side B.mp3 | Side C{each(" 01.02.2024", "½")}.mp3 | Side D.mp3")
  )

  expect survey.verdict() == :needs_review
  expect survey.missing.all(gap => gap.last <= 4)
}
