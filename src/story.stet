// Second opinions on an order. It comes from the first clue that tells two names apart, and a later
// one can contradict that, as in "01 Chapter 2" and "02 Chapter 1".
import ./book { Order }
import ./clues { Clue, Label, Unit }
import ./outline { Outlined, Spot }
import ./places { Place, Prefix }

// A track whose chapter, part or label gives it a place in the story.
type Landmark {
  position: Size,  // in the order that's being checked
  stage: Stage,
  divides: Int?,   // the chapter, for the part of "Chapter 2 Part 1" or the letter of "Chapter 2a"
  prefix: Prefix,  // its section of the story, in which chapters may start again
  lead_in: Text?,  // the other words before its number, or none for a label
}

// Sorts as the story goes: opening labels, then chapters, then closing labels.
type Stage = (Int, Int)

// Returns the order with its chapters and labels put in story order. Other tracks stay put.
pub fn by_chapters(order: [Size], tracks: [Outlined]) -> Order {
  // Where every label has a number, the numbers settle whether a preface precedes an introduction.
  // "Prologue" beside "00 Intro" has none, so then all of the labels have to agree.
  trusts_all_labels = tracks.any(track => track.clues.any(name => name.first() is some(:label(_))))

  by_numbers = by_landmarks(order, tracks, track => {
    last_count(track, :chapter) else last_clue(
      track,
      clue => clue is :label(label) and (trusts_all_labels or label.is_story()),
    )
  })

  by_landmarks(by_numbers, tracks, track => {
    (depth, level) = try last_count(track, :chapter)
    has_letter = track.clues[depth].get(level + 1) is some(:count(next)) and next.unit == :letter
    if has_letter { (depth, level + 1) } else { none }
  })
}

// What a part is to the chapter in its path, if there's one.
type PartRole = stands_alone | groups_chapters | divides_a_chapter

// The same for parts. Each is only compared with those in the same role.
pub fn by_parts(order: [Size], tracks: [Outlined]) -> Order {
  claim is_permutation(result, order)

  var reordered = copy order
  for role in PartRole.all {
    reordered = by_landmarks(reordered, tracks, track => {
      part = try last_count(track, :part)
      if role_of(part, last_count(track, :chapter)) == role { part } else { none }
    })
  }

  reordered
}

fn role_of(part: Spot, chapter: Spot?) -> PartRole {
  spot = chapter else return :stands_alone
  if part < spot { :groups_chapters } else { :divides_a_chapter }
}

fn by_landmarks(order: [Size], tracks: [Outlined], find_clue: fn(Outlined) -> Spot?) -> Order {
  claim is_permutation(result, order)

  var landmarks = List<Landmark>()
  for position, track in order {
    if find_clue(tracks[track]) is some(spot) {
      landmarks.push(landmark_at(tracks[track], spot, position))
    }
  }

  if landmarks.is_empty() { return copy order }

  var destinations = List.filled_by(order.size, position => position)
  for run in landmarks.chunks_by(landmark => landmark.divides).flat_map(each => runs_of(each)) {
    for index, landmark in run.sorted_by(landmark => landmark.stage) {
      destinations[landmark.position] = run[index].position
    }
  }

  rearranged(order, destinations)
}

// Splits the landmarks wherever the story may start again. If nothing repeats, it never does.
fn runs_of(landmarks: [Landmark]) -> List<[Landmark]> {
  if not repeats_a_stage(landmarks) { return [landmarks] }

  alike = landmarks.chunks_by(landmark => landmark.prefix)
  var runs = List<[Landmark]>(), start = 0, end = 0
  for index, group in alike {
    end += group.size
    if alike.get(index + 1) is some(next) and differ_by_own_number(group, next) { continue }
    runs.append(stories_in(landmarks[start..end]))
    start = end
  }

  runs
}

// A track's own number is different for each, so it doesn't mark a section. It may lead the name,
// or stand later, as in "1-01 Chapter 1". But the 1 of "CD2 Track 1 Part 1" and "CD2 Track 1 Part
// 2" isn't one track's own. Each group has one prefix.
fn differ_by_own_number(group: [Landmark], next: [Landmark]) -> Bool {
  (a, b) = (group[0].prefix, next[0].prefix)
  var level = 0
  while level < a.places.size and b.places.get(level) == a.places[level] { level += 1 }
  a.folders == b.folders
    and after_own_number(a.places[level..]) == after_own_number(b.places[level..])
    and (level == 0 or (has_one_stage(group) and has_one_stage(next)))
}

fn has_one_stage(group: [Landmark]) -> Bool { group.all(each => each.stage == group[0].stage) }

fn after_own_number(rest: [Place]) -> [Place] {
  if rest.first() is some(:count(unit, _, _)) and unit.is_chapter_track_or_plain() {
    rest[1..]
  } else {
    rest
  }
}

// One section may hold several stories, as "Heidi Chapter 1" and "Bambi Chapter 1" are. Words only
// name a story if they lead to two different numbers, since otherwise they're a chapter's title.
fn stories_in(section: [Landmark]) -> List<[Landmark]> {
  var first_stages = Map<Str, Stage>(), stories = Set<Str>()
  for landmark in section {
    lead_in = landmark.lead_in else continue
    if first_stages.get_or_insert(lead_in, landmark.stage) != landmark.stage {
      stories.add(lead_in)
    }
  }

  names = section.map(landmark => {
    landmark.lead_in.map(words => if stories.has(words) { words } else { "" })
  })

  (before, after) = (carried_on(names), carried_on(names.reversed()).reversed())

  // A label belongs to the story that's around it.
  story_of = List.filled_by(section.size, at => {
    (earlier, later) = (before[at] else after[at], after[at] else before[at])
    if earlier == later { earlier else "" } else { "" }
  })

  var runs = List<[Landmark]>(), start = 0
  for run in story_of.chunks_by(name => name) {
    runs.push(section[start..start + run.size])
    start += run.size
  }

  runs
}

// Fills each hole with the name before it, if there's one.
fn carried_on(take names: List<Str?>) -> List<Str?> {
  for at in 1..names.size {
    if names[at] is none { names[at] = names[at - 1] }
  }

  names
}

fn landmark_at(track: Outlined, spot: Spot, position: Size) -> Landmark {
  (depth, level) = spot
  name = track.clues[depth]
  (stage, lead_in): (Stage, Text?) = match name[level] {
    :count(count) => ((1, Int(count.value)), some(words_in(name[..level + 1])))
    :label(label) => ((if label.is_opening { 0 } else { 2 }, Int(label)), none)
  }

  prefix = places.prefix_of(track, spot, :titles)
  chapter = last_count(track, :chapter)
  divides = if chapter is some(earlier) and earlier < spot {
    number_at(track, earlier)
  } else {
    none
  }

  Landmark { position, stage, divides, prefix, lead_in }
}

fn words_in(name: [Clue]) -> Text {
  var words = ""
  for clue in name {
    if clue is :count(count) { words.add(count.lead_in) }
  }

  words
}

fn last_count(track: Outlined, unit: Unit) -> Spot? {
  last_clue(track, clue => clue is :count(count) and count.unit == unit)
}

fn last_clue(track: Outlined, matches: fn(Clue) -> Bool) -> Spot? {
  for depth, name in reverse track.clues {
    if name.find_last_where(matches) is some(level) { return (depth, level) }
  }

  none
}

// A chapter that's split over neighboring tracks isn't a repeat.
fn repeats_a_stage(landmarks: [Landmark]) -> Bool {
  var stages = landmarks.map(landmark => landmark.stage)
  stages.dedup()
  Set.of(stages).size < stages.size
}

// Returns the order with a misplaced prologue moved to the start, and such an epilogue to the end.
pub fn by_ends(order: [Size], tracks: [Outlined]) -> Order {
  discs = tracks.filter_map(track => disc_of(track))
  moves_prologue =
    is_on_wrong_disc(tracks, :prologue, discs.min()) or follows_the_story(order, tracks, :prologue)
  moves_epilogue = is_on_wrong_disc(tracks, :epilogue, discs.max())
    or follows_the_story(order.reversed(), tracks, :epilogue)
  rearranged(order, order.map(track => {
    if moves_prologue and has_label(tracks[track], :prologue) { return -1 }
    if moves_epilogue and has_label(tracks[track], :epilogue) { 1 } else { 0 }
  }))
}

// Whether the label is on some disc, but not on the one where it belongs.
fn is_on_wrong_disc(tracks: [Outlined], label: Label, home: Int?) -> Bool {
  discs = tracks.filter(track => has_label(track, label)).filter_map(track => disc_of(track))
  not discs.is_empty() and discs.all(disc => disc != home)
}

// Whether the label only comes after all of the tracks that have no label.
fn follows_the_story(order: [Size], tracks: [Outlined], label: Label) -> Bool {
  first = order.find_where(track => has_label(tracks[track], label)) else return false
  last_plain =
    order.find_last_where(track => last_clue(tracks[track], clue => clue is :label(_)) is none)
  last_plain is some(last) and last < first
}

fn disc_of(track: Outlined) -> Int? { number_at(track, try last_count(track, :disc)) }

fn number_at(track: Outlined, spot: Spot) -> Int? {
  (depth, level) = spot
  if track.clues[depth][level] is :count(count) { count.value } else { none }
}

fn has_label(track: Outlined, label: Label) -> Bool {
  track.clues.any(name => name.has(:label(label)))
}

// Sorts an order by a key for each of its positions.
fn rearranged(order: [Size], keys: [Int]) -> Order {
  claim is_permutation(result, order)

  var key_of = Map<Size, Int>()
  for position, track in order { key_of[track] = keys[position] }
  order.sorted_by(track => key_of[track])
}
