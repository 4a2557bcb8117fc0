// Plays a book through on paper, and finds where a player first goes wrong.
import ./book { Location, Order }
import ./name_sorts { NameSort }

pub table Player    | title: Str              | sort: NameSort? {
  spelling          | "by spelling"           | :spelling
  caseless_spelling | "by spelling, any case" | :caseless_spelling
  number            | "by number"             | :number
  listing           | "by listing order"      | none
}

// The first place where a player leaves the intended order.
pub data Jump {
  position: Size,  // the number of tracks that it had played correctly
  played: Size,    // the track that it plays next
  intended: Size,  // the track that it should have played
}

// Returns the order in which this player plays the tracks, which are given in listing order.
pub fn Player.play(self, tracks: [Location]) -> Order {
  claim book.has_each_once(result, tracks.size)

  claim if self == :listing {
    every i in 0..result.size { result[i] == i }
  }

  // A sorting player plays every two tracks as its walk meets them, however deep their folders are.
  claim if @sort is some(sort) {
    result.sorted((a, b) => meets_before(sort, tracks[a], tracks[b], 0))
  }

  if @sort is some(sort) {
    proof walk_orders_tracks(sort, tracks)
  }

  book.order_by(tracks.size, (a, b) => {
    if @sort is some(sort) { plays_before(sort, tracks[a], tracks[b]) } else { a < b }
  })
}

// Whether a player that's in the folder at this depth of both paths meets `a` first. It plays the
// folder's own tracks in the order of its sort, and then each subfolder, whole, in that order.
pub spec fn meets_before(sort: NameSort, a: Location, b: Location, depth: Int) -> Bool {
  decreases a.folders.size - depth

  match (a.folders.get(depth), b.folders.get(depth)) {
    (none, none) => name_sorts.sorts_before(sort, a.name, b.name)
    (none, some(_)) => true
    (some(_), none) => false
    (some(first), some(second)) => if first == second {
      meets_before(sort, a, b, depth + 1)
    } else {
      name_sorts.sorts_before(sort, first, second)
    }
  }
}

proof fn walk_orders_tracks(sort: NameSort, tracks: [Location]) {
  claim every a in tracks {
    every b in tracks {
      every c in tracks {
        not (meets_before(sort, a, b, 0) and meets_before(sort, b, a, 0))
          and (not meets_before(sort, a, c, 0)
            or meets_before(sort, a, b, 0)
            or meets_before(sort, b, c, 0))
      }
    }
  } by {
    walk_is_ordered(sort, a, b, c, 0)
  }
}

proof fn walk_is_ordered(sort: NameSort, a: Location, b: Location, c: Location, depth: Int) {
  require depth >= 0
  claim not (meets_before(sort, a, b, depth) and meets_before(sort, b, a, depth))
  claim if meets_before(sort, a, c, depth) {
    meets_before(sort, a, b, depth) or meets_before(sort, b, c, depth)
  }

  decreases a.folders.size - depth

  (x, y, z) = (
    a.folders.get(depth) else a.name,
    b.folders.get(depth) else b.name,
    c.folders.get(depth) else c.name,
  )
  name_sorts.sorts_are_total(sort, x, y, z)
  if depth < a.folders.size { walk_is_ordered(sort, a, b, c, depth + 1) }
}

fn plays_before(sort: NameSort, a: Location, b: Location) -> Bool {
  claim result == meets_before(sort, a, b, 0)

  depth = book.shared_depth(a, b)
  (a_is_here, b_is_here) = (depth == a.folders.size, depth == b.folders.size)
  if a_is_here != b_is_here { return a_is_here }
  sort.is_before(a.name_at(depth), b.name_at(depth))
}

pub fn first_wrong_jump(played: [Size], intended: [Size]) -> Jump? {
  require played.size == intended.size
  claim (result is none) == (played == intended)
  claim if result is some(jump) {
    jump.position < played.size
      and played[..jump.position] == intended[..jump.position]
      and jump.played == played[jump.position]
      and jump.intended == intended[jump.position]
      and jump.played != jump.intended
  }

  for position, track in played {
    if track != intended[position] {
      return Jump { position, played: track, intended: intended[position] }
    }
  }

  none
}
