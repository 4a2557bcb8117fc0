// Plays a book through on paper, and finds where a player first goes wrong.
import ./book { Location, Order }
import ./name_sorts { NameSort }

pub table Player    | title: Str              | sort: NameSort? {
  spelling          | "by spelling"           | :spelling
  caseless_spelling | "by spelling, any case" | :caseless_spelling
  number            | "by number"             | :number
  listing           | "by listing order"      | none
}

// The first place where a player leaves the intended order.
pub data Jump {
  position: Size,  // the number of tracks that it had played correctly
  played: Size,    // the track that it plays next
  intended: Size,  // the track that it should have played
}

// Returns the order in which this player plays the tracks, which are given in listing order.
pub fn Player.play(self, tracks: [Location]) -> Order {
  claim book.has_each_once(result, tracks.size)

  // With no subfolders, and names that the sort can put in one order, it plays them in that order.
  claim if @sort is some(sort)
      and (every track in tracks { track.folders.size == 0 })
      and is_strict_weak_order(tracks, (a, b) => sort.is_before(a.name, b.name)) {
    result.sorted((a, b) => sort.is_before(tracks[a].name, tracks[b].name))
  }

  book.order_by(tracks.size, (a, b) => {
    if @sort is some(sort) { plays_before(sort, tracks[a], tracks[b]) } else { a < b }
  })
}

// A player plays a folder's own tracks first, and then each subfolder in turn.
fn plays_before(sort: NameSort, a: Location, b: Location) -> Bool {
  claim if a.folders.size == 0 and b.folders.size == 0 { result == sort.is_before(a.name, b.name) }

  depth = book.shared_depth(a, b)
  (a_is_here, b_is_here) = (depth == a.folders.size, depth == b.folders.size)
  if a_is_here != b_is_here { return a_is_here }
  sort.is_before(a.name_at(depth), b.name_at(depth))
}

pub fn first_wrong_jump(played: [Size], intended: [Size]) -> Jump? {
  require played.size == intended.size
  claim (result is none) == (played == intended)
  claim if result is some(jump) {
    jump.position < played.size
      and played[..jump.position] == intended[..jump.position]
      and jump.played == played[jump.position]
      and jump.intended == intended[jump.position]
      and jump.played != jump.intended
  }

  for position, track in played {
    if track != intended[position] {
      return Jump { position, played: track, intended: intended[position] }
    }
  }

  none
}
