// Finds the chapters, discs and tracks that a book's numbering skips.
import ./book { Name }
import ./clues { Count, Unit }
import ./outline { Outlined, Place }

// The numbers from `first` to `last` are missing, after `position` tracks have played.
pub data Gap { position: Size, unit: Unit, first: Int, last: Int } where first <= last

// A count in a track's path, and all that comes before it there.
type Mention { count: Count, scope: Scope, leads_file_name: Bool }
type Scope { folders: List<Name>, places: List<Place> }

// The values of one series in one scope.
type Usage { first: Int, varies: Bool = false, tracks: Int = 0 }
type Usages = Map<(Scope, Unit, Text), Usage>

// Follows one numbering through the book.
type Counter {
  unit: Unit,
  scope: Scope,
  start: Int,
  latest: Int,
  reached: Int,  // differs from `latest` after a range such as "Chapters 1-3"
  total: Int?,
  end: Size,  // the position after the latest track that it counted
}

// Returns the gaps in the order that a listener would meet them.
pub fn find(order: [Size], tracks: [Outlined]) -> List<Gap> {
  usages = usages_of(tracks)
  var counters = Map<(Unit, Int), Counter>(), found = Set<Gap>()
  for position, track in order {
    // The two numbers of "2-07" have the same unit, and each has a counter of its own.
    var seen = Map<Unit, Int>()
    for mention in counted(tracks[track], usages, tracks.size) {
      unit = if is_track_number(mention.count.unit) { Unit.number } else { mention.count.unit }
      seen.increment(unit)
      edit counter = counters.get_or_insert((unit, seen[unit]), Counter(mention))
      if counter.restarts_at(mention) {
        if counter.shortfall() is some(gap) { found.add(gap) }
        counter = Counter(mention)
      }

      if counter.advance(mention, position) is some(gap) { found.add(gap) }
    }
  }

  for _, counter in counters {
    if counter.shortfall() is some(gap) { found.add(gap) }
  }

  found.keys().sorted_by(gap => gap.position)
}

fn is_track_number(unit: Unit) -> Bool { unit is :track | :number }

fn Counter.new(mention: Mention) -> Counter {
  Counter {
    unit: mention.count.unit,
    scope: mention.numbering_scope(),
    start: mention.count.value,
    latest: -1,
    reached: 0,
    total: none,
    end: 0,
  }
}

// Numbers may either carry on or start again on a new disc. If one ends with 5 and the next begins
// with 5, that's a chapter that was split between them, but tracks aren't split.
fn Counter.restarts_at(self, mention: Mention) -> Bool {
  value = mention.count.value
  if value != @latest { return value < @latest }
  mention.numbering_scope() != @scope and (value == 1 or is_track_number(@unit))
}

// Counts the track at this position, and returns what was skipped on the way to it.
fn Counter.advance(edit self, mention: Mention, position: Size) -> Gap? {
  count = mention.count
  expected = @expected_before(count.value)
  @scope = mention.numbering_scope()
  (@latest, @reached, @end) = (count.value, max(@reached, count.through), position + 1)
  if count.total is some(total) { @total = total }

  if expected >= count.value { return none }
  Gap { position, unit: count.unit, first: expected, last: count.value - 1 }
}

// The number that should have come next, given the one that did.
fn Counter.expected_before(self, value: Int) -> Int {
  if @unit == :number {
    // Plain numbers that start in the thousands are years or dates.
    if @start >= 1000 { return value }

    // From 101 on, the hundreds are the disc: 101, 102, 201.
    if @start > 100 and value / 100 > @reached / 100 { return (@reached / 100 + 1) * 100 + 1 }
  }

  @reached + 1
}

// What's missing from the end, which only a total such as "3 of 12" can show.
fn Counter.shortfall(self) -> Gap? {
  total = try @total
  if total <= @reached { return none }
  Gap { position: @end, unit: @unit, first: @reached + 1, last: total }
}

// Leaves out the track's own number, so that "01 Disc 1" and "02 Disc 1" are the same disc.
fn Mention.numbering_scope(self) -> Scope {
  if @count.unit == :number { return @scope }
  places =
    @scope.places.filter(place => not (place is :count(unit, _, _) and is_track_number(unit)))
  Scope { folders: @scope.folders, places }
}

fn mentions_in(track: Outlined) -> List<Mention> {
  var mentions = List<Mention>()
  for depth, name in track.clues {
    var scope = Scope { folders: track.location.folders[..depth], places: [] }
    for level, clue in name {
      if clue is :count(count) {
        leads_file_name =
          depth == track.location.folders.size and level == 0 and count.lead_in.is_empty()
        mentions.push(Mention { count, scope, leads_file_name })
      }

      scope.places.push(outline.place_of(clue))
    }
  }

  mentions
}

fn Mention.series(self) -> (Scope, Unit, Text) { (@scope, @count.unit, @count.lead_in) }

fn usages_of(tracks: [Outlined]) -> Usages {
  var usages = Usages()
  for track in tracks {
    for mention in mentions_in(track) {
      edit usage = usages.get_or_insert(mention.series(), Usage { first: mention.count.value })
      usage.tracks += 1
      if mention.count.value != usage.first { usage.varies = true }
    }
  }

  usages
}

// Returns the counts in a track's path that are part of a numbering.
fn counted(track: Outlined, usages: Usages, book_size: Size) -> List<Mention> {
  mentions = mentions_in(track)

  // A path has one chapter number, and "Chapters 1-5/Chapter 2" has it in the inner name.
  chapters = mentions.filter(mention => mention.count.unit == :chapter)
  chapter = chapters.min_by(mention => -mention.scope.folders.size)

  mentions.filter(mention => {
    usage = usages[mention.series()]
    if is_parked_at_the_end(track, mention.count) { return false }
    if mention.count.total is not none and mention.count.unit != :book { return true }
    match mention.count.unit {
      :part | :disc | :side | :track => true
      :chapter => mention.scope == chapter?.scope
      :book | :letter => usage.varies

      // A number that never changes is in the title, as in "39 Steps - 01", unless it looks like
      // that of the only track on a disc.
      :number => usage.varies
        or (mention.leads_file_name and usage.tracks == 1 and book_size > 1 and usage.first < 100)
    }
  })
}

// "99 Closing Credits" is numbered to come last, and not because there are 98 tracks before it.
fn is_parked_at_the_end(track: Outlined, count: Count) -> Bool {
  count.value is 99 | 999 and track.clues[track.location.folders.size].any(clue => {
    clue is :label(label) and not label.is_opening
  })
}
