// Second opinions on an order. It comes from the first clue that tells two names apart, and a later
// one can contradict that, as in "01 Chapter 2" and "02 Chapter 1".
import ./book { Name, Order }
import ./clues { Clue, Label }
import ./outline { Outlined, Place }

// A track whose chapter number or label gives it a place in the story.
type Landmark {
  position: Size,  // in the order that's being checked
  stage: Stage,
  section: Section,
}

// Sorts as the story goes: opening labels, then chapters, then closing labels.
type Stage = (Int, Int)

// The folders and clues above a landmark. Chapters may start again from 1 where these change.
type Section { folders: List<Name>, places: List<Place>, lead_in: Text }

// Returns the order with its chapters and labels put in story order. Other tracks stay put.
pub fn by_chapters(order: [Size], tracks: [Outlined]) -> Order {
  // Where every label has a number, the numbers settle whether a preface precedes an introduction.
  // "Prologue" beside "00 Intro" has none, so then all of the labels have to agree.
  trusts_all_labels = tracks.any(track => track.clues.any(name => name.first() is some(:label(_))))

  var landmarks = List<Landmark>()
  for position, track in order {
    landmarks.push(landmark_of(tracks[track], position, trusts_all_labels) else continue)
  }

  may_restart = repeats_a_stage(landmarks)
  var destinations = List.filled_by(order.size, position => position)
  for run in landmarks.chunks_by(landmark => if may_restart {
    some(landmark.section)
  } else {
    none
  }) {
    for index, landmark in run.sorted_by(landmark => landmark.stage) {
      destinations[landmark.position] = run[index].position
    }
  }

  rearranged(order, destinations)
}

fn landmark_of(track: Outlined, position: Size, trusts_all_labels: Bool) -> Landmark? {
  found = last_clue(track, clue => clue is :count(count) and count.unit == :chapter)
    else last_clue(track, clue => clue is :label(label) and (trusts_all_labels or label.is_story()))
  (depth, level) = try found

  name = track.clues[depth]
  (stage, lead_in) = match name[level] {
    :count(chapter) => ((1, Int(chapter.value)), chapter.lead_in)
    :label(label) => ((if label.is_opening { 0 } else { 2 }, Int(label)), "")
  }

  // A track's own number is different for each, so it doesn't mark a section.
  has_own_number = level > 0 and name[0] is :count(first) and first.unit.counts_tracks()
  places = name[(if has_own_number { 1 } else { 0 })..level].map(clue => outline.place_of(clue))
  section = Section { folders: track.location.folders[..depth], places, lead_in }
  Landmark { position, stage, section }
}

// Returns the depth of the name that has the last such clue, and the clue's position in it.
fn last_clue(track: Outlined, matches: fn(Clue) -> Bool) -> (Size, Size)? {
  for depth, name in reverse track.clues {
    if name.find_last_where(matches) is some(level) { return (depth, level) }
  }

  none
}

// A chapter that's split over neighboring tracks isn't a repeat.
fn repeats_a_stage(landmarks: [Landmark]) -> Bool {
  var stages = landmarks.map(landmark => landmark.stage)
  stages.dedup()
  Set.of(stages).size < stages.size
}

// Returns the order with a prologue moved to the start if it isn't on the first disc, and an
// epilogue moved to the end if it isn't on the last. Discs that each have their own are left alone.
pub fn by_disc_ends(order: [Size], tracks: [Outlined]) -> Order {
  discs = tracks.filter_map(track => disc_of(track))
  moves_prologue = is_astray(tracks, :prologue, discs.min())
  moves_epilogue = is_astray(tracks, :epilogue, discs.max())
  rearranged(order, order.map(track => {
    if moves_prologue and has_label(tracks[track], :prologue) { return -1 }
    if moves_epilogue and has_label(tracks[track], :epilogue) { 1 } else { 0 }
  }))
}

// Whether the label is on some disc, but not on the one where it belongs.
fn is_astray(tracks: [Outlined], label: Label, home: Int?) -> Bool {
  discs = tracks.filter(track => has_label(track, label)).filter_map(track => disc_of(track))
  not discs.is_empty() and discs.all(disc => disc != home)
}

fn disc_of(track: Outlined) -> Int? {
  (depth, level) = try last_clue(track, clue => clue is :count(count) and count.unit == :disc)
  if track.clues[depth][level] is :count(disc) { disc.value } else { none }
}

fn has_label(track: Outlined, label: Label) -> Bool {
  track.clues.any(name => name.has(:label(label)))
}

// Sorts an order by a key for each of its positions.
fn rearranged(order: [Size], keys: [Int]) -> Order {
  claim is_permutation(result, order)

  var key_of = Map<Size, Int>()
  for position, track in order { key_of[track] = keys[position] }
  order.sorted_by(track => key_of[track])
}
