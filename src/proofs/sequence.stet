// Proves that a book only has one order if its names settle it. Four of the readings are shown to
// be valid orders, so that each one's sort follows it. Two tracks that all four put the same way
// round can then only differ by a number in one series, or by a label.
part of sequence

spec fn is_plain(reading: Reading) -> Bool {
  reading is :likeliest | :ties_reversed | :unnumbered_moved | :series_reversed
}

// These four say what a plain reading does with a clue, a name's clues, a name and a path.
spec fn clue_goes_first(reading: Reading, level: Int, a: Clue?, b: Clue?) -> Bool {
  opaque
  if a is some(:count(first)) and b is some(:count(second)) {
    if first.unit == second.unit and first.lead_in == second.lead_in {
      return first.value < second.value
    }

    is_earlier = Int(first.unit) < Int(second.unit)
      or (first.unit == second.unit and first.lead_in.bytes.less(second.lead_in.bytes))
    return is_earlier != (reading == :series_reversed)
  }

  standing(reading, level, a) < standing(reading, level, b)
}

spec fn standing(reading: Reading, level: Int, clue: Clue?) -> Int {
  match clue {
    some(:label(label)) => Int(label) + if label.is_opening { -100 } else { 100 }
    some(:count(_)) => 0
    none => if (level > 0) != (reading == :unnumbered_moved) { -1 } else { 1 }
  }
}

spec fn clues_go_first(reading: Reading, a: [Clue], b: [Clue], level: Int) -> Bool {
  decreases max(a.size, b.size) - level

  if level >= max(a.size, b.size) { return false }
  if are_alike(a.get(level), b.get(level)) { return clues_go_first(reading, a, b, level + 1) }
  clue_goes_first(reading, level, a.get(level), b.get(level))
}

spec fn name_goes_first(reading: Reading, a: Outlined, b: Outlined, depth: Int) -> Bool {
  opaque
  (first, second) = (a.clues_at(depth), b.clues_at(depth))
  (a_name, b_name) = (a.name_in_path(depth), b.name_in_path(depth))
  clues_go_first(reading, first, second, 0)
    or (not clues_go_first(reading, second, first, 0)
      and if reading == :ties_reversed { b_name.less(a_name) } else { a_name.less(b_name) })
}

spec fn path_goes_first(reading: Reading, a: Outlined, b: Outlined, depth: Int) -> Bool {
  decreases a.location.folders.size - depth

  if share_folder(a, b, depth) {
    path_goes_first(reading, a, b, depth + 1)
  } else {
    name_goes_first(reading, a, b, depth)
  }
}

proof fn clues_are_ordered(reading: Reading, a: [Clue], b: [Clue], c: [Clue], level: Int) {
  require level >= 0
  claim not (clues_go_first(reading, a, b, level) and clues_go_first(reading, b, a, level))
  claim if clues_go_first(reading, a, c, level) {
    clues_go_first(reading, a, b, level) or clues_go_first(reading, b, c, level)
  }

  decreases a.size + b.size + c.size - level

  if level < a.size + b.size + c.size { clues_are_ordered(reading, a, b, c, level + 1) }
}

proof fn names_are_ordered(reading: Reading, a: Outlined, b: Outlined, c: Outlined, depth: Int) {
  claim not (name_goes_first(reading, a, b, depth) and name_goes_first(reading, b, a, depth))
  claim name_goes_first(reading, a, b, depth)
    or name_goes_first(reading, b, a, depth)
    or a.name_in_path(depth) == b.name_in_path(depth)
  claim if a.name_in_path(depth) == b.name_in_path(depth)
      and a.clues_at(depth) == b.clues_at(depth) {
    not name_goes_first(reading, a, b, depth)
  }

  claim if name_goes_first(reading, a, c, depth) {
    name_goes_first(reading, a, b, depth) or name_goes_first(reading, b, c, depth)
  }

  (x, y, z) = (a.clues_at(depth), b.clues_at(depth), c.clues_at(depth))
  clues_are_ordered(reading, x, y, z, 0)
  clues_are_ordered(reading, y, z, x, 0)
  clues_are_ordered(reading, z, x, y, 0)
}

proof fn paths_are_ordered(reading: Reading, a: Outlined, b: Outlined, c: Outlined, depth: Int) {
  require a.fits_with(b), b.fits_with(c), a.fits_with(c)
  require a.is_beside(b, depth), b.is_beside(c, depth), a.is_beside(c, depth)
  claim not (path_goes_first(reading, a, b, depth) and path_goes_first(reading, b, a, depth))
  claim if path_goes_first(reading, a, c, depth) {
    path_goes_first(reading, a, b, depth) or path_goes_first(reading, b, c, depth)
  }

  decreases a.location.folders.size - depth

  names_are_ordered(reading, a, b, c, depth)
  if share_folder(a, b, depth) {
    paths_are_ordered(reading, a, b, if share_folder(a, c, depth) { c } else { a }, depth + 1)
  }
}

proof fn reading_orders_tracks(reading: Reading, tracks: [Outlined]) {
  claim every a in tracks {
    every b in tracks {
      every c in tracks {
        if outline.is_one_tree(tracks) {
          not (path_goes_first(reading, a, b, 0) and path_goes_first(reading, b, a, 0))
            and (not path_goes_first(reading, a, c, 0)
              or path_goes_first(reading, a, b, 0)
              or path_goes_first(reading, b, c, 0))
        }
      }
    }
  } by {
    paths_are_ordered(reading, a, b, c, 0)
  }
}

// The folders that two paths share don't affect their order.
proof fn shared_folders_are_passed(reading: Reading, a: Outlined, b: Outlined, depth: Int) {
  require a.is_beside(b, depth)
  claim path_goes_first(reading, a, b, 0) == path_goes_first(reading, a, b, depth)

  if depth > 0 { shared_folders_are_passed(reading, a, b, depth - 1) }
}

proof fn agreement_settles_clues(a: [Clue], b: [Clue], level: Int) {
  require level >= 0
  claim clues_go_first(:ties_reversed, a, b, level) == clues_go_first(:likeliest, a, b, level)
  claim if clues_go_first(:likeliest, a, b, level)
      and not clues_go_first(:unnumbered_moved, b, a, level)
      and not clues_go_first(:series_reversed, b, a, level) {
    clues_settle(a, b, level)
  }

  decreases max(a.size, b.size) - level

  if level < max(a.size, b.size) { agreement_settles_clues(a, b, level + 1) }
}

proof fn agreement_settles_paths(a: Outlined, b: Outlined, depth: Int) {
  require a.fits_with(b), a.is_beside(b, depth), a.location != b.location
  require not path_goes_first(:likeliest, b, a, depth),
    not path_goes_first(:ties_reversed, b, a, depth)
  require not path_goes_first(:unnumbered_moved, b, a, depth),
    not path_goes_first(:series_reversed, b, a, depth)
  claim names_settle(a, b, depth)
  decreases a.location.folders.size - depth

  if share_folder(a, b, depth) {
    agreement_settles_paths(a, b, depth + 1)
  } else {
    agreement_settles_clues(a.clues_at(depth), b.clues_at(depth), 0)
  }
}

spec fn follows(order: [Size], reading: Reading, tracks: [Outlined]) -> Bool {
  order.sorted(
    (x, y) => tracks.get(x) is some(a)
      and tracks.get(y) is some(b)
      and path_goes_first(reading, a, b, 0)
  )
}

proof fn agreement_settles_order(order: [Size], tracks: [Outlined]) {
  require every track in order { track < tracks.size }
  claim if outline.is_one_tree(tracks)
      and follows(order, :likeliest, tracks)
      and follows(order, :ties_reversed, tracks)
      and follows(order, :unnumbered_moved, tracks)
      and follows(order, :series_reversed, tracks) {
    is_settled(order, tracks)
  } by {
    prove every j in 0..order.size {
      every i in 0..j {
        if tracks[order[i]].location != tracks[order[j]].location {
          names_settle(tracks[order[i]], tracks[order[j]], 0)
        }
      }
    } by {
      agreement_settles_paths(tracks[order[i]], tracks[order[j]], 0)
    }
  }
}
