// Finds the chapters, discs and tracks that a book's numbering skips.
import ./clues { Count, Unit }
import ./mentions { Mention, Scope }
import ./outline { Outlined }
import ./parts
import ./tapes
import ./titles

// The numbers from `first` to `last` are missing, after `position` tracks have played.
pub data Gap { position: Size, unit: Unit, first: Int, last: Int } where first <= last

// Follows one numbering through the book.
type Counter {
  unit: Unit,
  scope: Scope,
  start: Int,
  latest: Int,
  reached: Int,  // differs from `latest` after a range such as "Chapters 1-3"
  total: Int?,
  end: Size,  // the position after the latest track that it counted
  divides: Int?,
  first_piece: Int,            // its first value since `divides` last changed
  has_standing: Bool = false,  // whether its latest was a part of a number that needs them all
}

// Returns the gaps in the order that a listener would meet them.
pub fn find(order: [Size], tracks: [Outlined]) -> List<Gap> {
  skipped = skipped_numbers(order, tracks)
  (lost_sides(order, tracks, skipped) + skipped).sorted_by(gap => gap.position)
}

// Leaves out a side that the numbers already show to be missing, as "Side 1 of 2" does.
fn lost_sides(order: [Size], tracks: [Outlined], skipped: [Gap]) -> List<Gap> {
  shown = skipped
    .filter(gap => gap.unit == :side and gap.first <= 2 <= gap.last)
    .map(gap => gap.position)
    .sorted()
  tapes.lacking_side_two(order, tracks)
    .filter(((start, next)) => {
      shown.partition_point(at => at <= start) == shown.partition_point(at => at <= next)
    })
    .map(((_, next)) => Gap { position: next, unit: :side, first: 2, last: 2 })
}

fn skipped_numbers(order: [Size], tracks: [Outlined]) -> List<Gap> {
  (usages, divided) = (titles.usages_of(tracks), parts.divided_numbers(order, tracks))
  var counters = Map<(Unit, Int), Counter>(), found = Set<Gap>()
  for position, track in order {
    // The two numbers of "2-07" have the same unit, and each has a counter of its own.
    var seen = Map<Unit, Int>()
    for mention in usages.counted(tracks[track]) {
      unit = if is_track_number(mention.count.unit) { Unit.number } else { mention.count.unit }
      seen.increment(unit)
      edit counter = counters.get_or_insert((unit, seen[unit]), Counter(mention))
      if counter.is_parked_after(tracks[track], mention.count) { continue }

      standing = if unit == :part { divided.standings.get((position, seen[unit])) } else { none }
      is_split =
        unit == :number and mention.count.value == counter.latest and divided.splits.has(position)
      if not is_split and counter.turn_to(mention, standing) is some(gap) { found.add(gap) }
      if counter.advance(mention, position) is some(gap) { found.add(gap) }
    }
  }

  for _, counter in counters {
    if counter.shortfall() is some(gap) { found.add(gap) }
  }

  found.keys()
}

fn is_track_number(unit: Unit) -> Bool { unit is :track | :number }

fn Counter.new(mention: Mention) -> Counter {
  Counter {
    unit: mention.count.unit,
    scope: numbering_scope(mention),
    start: mention.count.value,
    latest: -1,
    reached: 0,
    total: none,
    end: 0,
    divides: mention.divides,
    first_piece: mention.count.value,
  }
}

// Starts again if the numbering does, and returns what the one that ended lacked. A part that has a
// standing goes by that alone. The next part may carry on from it, but its total ends there.
fn Counter.turn_to(edit self, mention: Mention, standing: parts.Standing?) -> Gap? {
  restarts = standing is not none or @restarts_at(mention)
  if not restarts and not @has_standing { return none }
  lacking = @shortfall()
  if restarts { self = Counter(mention) }
  (@has_standing, @total) = (standing is not none, standing?.total)
  if standing is some(own) { @reached = own.follows }
  lacking
}

// Numbers may either carry on or start again on a new disc. If one ends with 5 and the next begins
// with 5, that's a chapter that was split between them, but tracks aren't split. Nor is a side
// split between two tapes, or a part between two chapters, once one of those has had several.
fn Counter.restarts_at(self, mention: Mention) -> Bool {
  value = mention.count.value
  if value != @latest { return value < @latest }
  if mention.divides != @divides and @first_piece < @latest { return true }
  numbering_scope(mention) != @scope and (value == 1 or is_track_number(@unit))
}

// "99 Closing Credits" is numbered to come last, and not because there are 98 tracks before it,
// unless there are.
fn Counter.is_parked_after(self, track: Outlined, count: Count) -> Bool {
  count.value is 99 | 999
    and not (@reached <= count.value <= @reached + 1)
    and track.clues[track.location.folders.size].any(clue => {
      clue is :label(label) and not label.is_opening
    })
}

// Counts the track at this position, and returns what was skipped on the way to it.
fn Counter.advance(edit self, mention: Mention, position: Size) -> Gap? {
  count = mention.count
  expected = @expected_before(count.value)
  @scope = numbering_scope(mention)
  (@latest, @reached, @end) = (count.value, max(@reached, count.through), position + 1)
  if count.total is some(total) and not @has_standing { @total = total }
  if mention.divides != @divides { (@divides, @first_piece) = (mention.divides, count.value) }

  if expected >= count.value { return none }
  Gap { position, unit: count.unit, first: expected, last: count.value - 1 }
}

// The number that should have come next, given the one that did.
fn Counter.expected_before(self, value: Int) -> Int {
  if @unit == :number {
    // Plain numbers that start in the thousands are years or dates.
    if @start >= 1000 { return value }

    // From 101 on, the hundreds are the disc: 101, 102, 201.
    if @start > 100 and value / 100 > @reached / 100 { return (@reached / 100 + 1) * 100 + 1 }
  }

  @reached + 1
}

// What's missing from the end, which only a total such as "3 of 12" can show.
fn Counter.shortfall(self) -> Gap? {
  total = try @total
  if total <= @reached { return none }
  Gap { position: @end, unit: @unit, first: @reached + 1, last: total }
}

// Leaves out the track's own number, so that "01 Disc 1" and "02 Disc 1" are the same disc.
fn numbering_scope(mention: Mention) -> Scope {
  if mention.count.unit == :number { return mention.scope }
  places = mention.scope.places.filter(
    place => not (place is :count(unit, _, _) and is_track_number(unit))
  )
  Scope { folders: mention.scope.folders, places }
}
