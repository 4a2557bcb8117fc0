// Finds the chapters, discs and tracks that a book's numbering skips.
import ./clues { Count, Unit }
import ./mentions { Mention }
import ./outline { Outlined }
import ./parts { Standing }
import ./places { Prefix }
import ./tapes
import ./titles

// The numbers from `first` to `last` are missing, after `position` tracks have played.
pub data Gap { position: Size, unit: Unit, first: Int, last: Int } where first <= last

// Follows one numbering through the book.
type Counter {
  latest: Latest,
  stretch: Stretch,

  // What a divided number lacks after its last part, if that's the latest. Like a stretch's
  // shortfall, it's listed when the next number comes, which fixes its turn among the gaps there.
  lost_parts: Gap? = none,
}

// The number before this one, which shows whether the numbering starts again.
type Latest {
  value: Int,  // -1 until there is one
  prefix: Prefix,
  divides: Int?,
  first_piece: Int,  // the first value since `divides` last changed
}

// The numbers since the numbering last started.
type Stretch {
  unit: Unit,
  start: Int,
  reached: Int = 0,  // the greatest so far, which is 3 after "Chapters 1-3"
  total: Int? = none,
  end: Size = 0,  // the position after its latest track
}

// What counting a number shows: what the numbers before it lacked at their end, and what it skips.
type Findings = [Gap?; 2]

// Returns the gaps in the order that a listener would meet them.
pub fn find(order: [Size], tracks: [Outlined]) -> List<Gap> {
  skipped = skipped_numbers(order, tracks)
  (lost_sides(order, tracks, skipped) + skipped).sorted_by(gap => gap.position)
}

// Leaves out a side that the numbers already show to be missing, as "Side 1 of 2" does.
fn lost_sides(order: [Size], tracks: [Outlined], skipped: [Gap]) -> List<Gap> {
  shown = skipped
    .filter(gap => gap.unit == :side and gap.first <= 2 <= gap.last)
    .map(gap => gap.position)
    .sorted()
  tapes.lacking_side_two(order, tracks)
    .filter(((start, next)) => {
      shown.partition_point(at => at <= start) == shown.partition_point(at => at <= next)
    })
    .map(((_, next)) => Gap { position: next, unit: :side, first: 2, last: 2 })
}

fn skipped_numbers(order: [Size], tracks: [Outlined]) -> List<Gap> {
  (usages, divided) = (titles.usages_of(tracks), parts.divided_numbers(order, tracks))
  var counters = Map<(Unit, Int), Counter>(), found = Set<Gap>()
  for position, track in order {
    // The two numbers of "2-07" have the same unit, and each has a counter of its own.
    var seen = Map<Unit, Int>()
    for mention in usages.counted(tracks[track]) {
      unit = if mention.count.unit.is_track_or_plain() { Unit.number } else { mention.count.unit }
      seen.increment(unit)
      edit counter = counters.get_or_insert((unit, seen[unit]), Counter(mention))
      if counter.stretch.is_parked_after(tracks[track], mention.count) { continue }

      findings = match divided.standings.get((position, mention.spot)) {
        some(standing) => counter.count_divided(mention, position, standing)
        none => counter.count(mention, position, is_split: divided.splits.has(position))
      }

      for finding in findings {
        if finding is some(gap) { found.add(gap) }
      }
    }
  }

  for _, counter in counters {
    if counter.shortfall() is some(gap) { found.add(gap) }
  }

  found.keys()
}

// Returns none if there are no numbers from `first` to `last`.
fn gap_of(position: Size, unit: Unit, first: Int, last: Int) -> Gap? {
  if first <= last { Gap { position, unit, first, last } } else { none }
}

// Makes a counter that's about to count this number.
fn Counter.new(mention: Mention) -> Counter {
  Counter {
    latest: Latest.at(mention, value: -1),
    stretch: Stretch { unit: mention.count.unit, start: mention.count.value },
  }
}

// Holds a number to the ones before it. `is_split` says that its track carries on a divided number
// from the disc before.
fn Counter.count(edit self, mention: Mention, position: Size, is_split: Bool) -> Findings {
  ended = if @latest.restarts_at(mention, is_split) {
    replace(edit self, Counter(mention)).shortfall()
  } else {
    @lost_parts.take()
  }

  @latest.move_to(mention)
  [ended, @stretch.advance(mention.count, position)]
}

// Holds a part of a divided number to that number's other parts alone. It ends the stretch before
// it. A later part may carry on from it, but isn't held to its total.
fn Counter.count_divided(edit self, part: Mention, position: Size, standing: Standing) -> Findings {
  (value, ended) = (part.count.value, @shortfall())
  self = Counter {
    latest: Latest.at(part, value),
    stretch: Stretch { unit: :part, start: value, reached: value },
    lost_parts: if standing.total is some(total) {
      gap_of(position + 1, :part, value + 1, total)
    } else {
      none
    },
  }

  [ended, gap_of(position, :part, standing.follows + 1, value - 1)]
}

// What's missing from the end, which only a total such as "3 of 12" can show.
fn Counter.shortfall(self) -> Gap? { @lost_parts else @stretch.shortfall() }

fn Latest.at(mention: Mention, value: Int) -> Latest {
  Latest {
    value,
    prefix: numbering_prefix(mention),
    divides: mention.divides,
    first_piece: mention.count.value,
  }
}

fn Latest.move_to(edit self, mention: Mention) {
  (@value, @prefix) = (mention.count.value, numbering_prefix(mention))
  if mention.divides != @divides { (@divides, @first_piece) = (mention.divides, @value) }
}

// Numbers may either carry on or start again on a new disc. If one ends with 5 and the next begins
// with 5, that's a chapter that was split between them, but a track is only split if its parts show
// it. Nor is a side split between two tapes, or a part between two chapters, once one of those has
// had several.
fn Latest.restarts_at(self, mention: Mention, is_split: Bool) -> Bool {
  (value, is_track) = (mention.count.value, mention.count.unit.is_track_or_plain())
  if value != @value { return value < @value }
  if is_track and is_split { return false }
  if mention.divides != @divides and @first_piece < @value { return true }
  numbering_prefix(mention) != @prefix and (value == 1 or is_track)
}

// "99 Closing Credits" is numbered to come last, and not because there are 98 tracks before it,
// unless there are.
fn Stretch.is_parked_after(self, track: Outlined, count: Count) -> Bool {
  count.value is 99 | 999
    and not (@reached <= count.value <= @reached + 1)
    and track.clues[track.location.folders.size].any(clue => {
      clue is :label(label) and not label.is_opening
    })
}

// Counts the track at this position, and returns what was skipped on the way to it.
fn Stretch.advance(edit self, count: Count, position: Size) -> Gap? {
  expected = @expected_before(count.value)
  (@reached, @end) = (max(@reached, count.through), position + 1)
  if count.total is some(total) { @total = total }
  gap_of(position, count.unit, expected, count.value - 1)
}

// The number that should have come next, given the one that did.
fn Stretch.expected_before(self, value: Int) -> Int {
  if @unit == :number {
    // Plain numbers that start in the thousands are years or dates.
    if @start >= 1000 { return value }

    // From 101 on, the hundreds are the disc: 101, 102, 201.
    if @start > 100 and value / 100 > @reached / 100 { return (@reached / 100 + 1) * 100 + 1 }
  }

  @reached + 1
}

fn Stretch.shortfall(self) -> Gap? { gap_of(@end, @unit, @reached + 1, try @total) }

// Leaves out the track's own number, so that "01 Disc 1" and "02 Disc 1" are the same disc.
fn numbering_prefix(mention: Mention) -> Prefix {
  if mention.count.unit == :number { return mention.prefix }
  kept = mention.prefix.places.filter(
    place => not (place is :count(unit, _, _) and unit.is_track_or_plain())
  )
  Prefix { folders: mention.prefix.folders, places: kept }
}
