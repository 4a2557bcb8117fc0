// Decides whether a book may go on the card, and what its copy holds.
import system
import ./book { Location, Name }
import ./given_order
import ./name_sorts { NameSort }
import ./players { Jump }
import ./renames
import ./survey { Survey }

pub table Refusal | reason: Str {
  needs_review    | "it needs review"
  loose           | "it's outside the library's books"
  not_whole       | "it may not be whole"
}

pub type Placement = already_there | name_taken | copied

// What came of a book. `path` is where its copy belongs.
pub type CopyResult = refused(Refusal) | placed(Placed)

pub data Placed {
  path: List<u8>,
  placement: Placement,
  names_kept: Bool? = none,  // if the copy is there, and its own names were asked for
  listing: Listing? = none,  // if the copy is there, and the listing player is tried
}

// How the card lists a copy. The jump's tracks are positions in `names`, the intended order.
pub data Listing { names: List<Name>, jump: Jump? }

pub data Plan {
  files: List<PlannedFile>,  // the tracks in the intended order, and then any playorder.txt
  names_kept: Bool? = none,  // whether the tracks' names are their own, if that was asked for
}

// A file of the copy.
pub data PlannedFile { name: Name, source: Source }

pub type Source =
  | track(Location, system.Stat)  // the bytes of this track, as the survey saw it
  | text(List<u8>)

pub fn Plan.tracks(self) -> List<Location> {
  @files.filter_map(file => if file.source is :track(track, _) { track } else { none })
}

// What each of the tracks is called in the copy.
pub fn Plan.track_names(self) -> List<Name> {
  @files.filter_map(file => if file.source is :track(_, _) { file.name } else { none })
}

// Fails with the first Refusal that applies. `is_loose` is true of what a library holds outside its
// books.
pub fn plan(surveyed: Survey, is_loose: Bool, keep_names: Bool = false) -> Plan {
  spec contents = surveyed.contents
  spec is_whole = contents.tracks.size > 0
    and surveyed.missing.size == 0
    and every stray in contents.strays { stray.kind is :hidden_track | :closed_folder }
  claim succeeds == (surveyed.outcome is :played(_) and not is_loose and is_whole)

  claim if succeeds and surveyed.outcome is :played(playback) {
    result.tracks() == survey.in_order(contents.tracks, playback.order)
      and every file in result.files {
        if file.source is :track(track, stat) { contents.stats.get(track) == stat }
      }
  }

  // Its only other file is a playorder.txt, if the book has one.
  claim if succeeds {
    result.files.size == result.tracks().size + if surveyed.is_order_given { 1 } else { 0 }
  }

  // The copy has all of its own names, or else the ones that the report proposes for it.
  claim if succeeds {
    result.names_kept
      == if keep_names { some(renames.own_names(result.tracks()) is not none) } else { none }
  }

  claim if succeeds {
    if result.names_kept == true {
      renames.own_names(result.tracks()) == result.track_names()
    } else {
      result.track_names() == renames.propose(result.tracks(), surveyed.missing, contents.top_names)
    }
  }

  // No player that sorts by name plays a later track of the copy before an earlier one.
  claim if succeeds {
    every sort: NameSort { name_sorts.are_sorted(sort, result.track_names()) }
  }

  :played(playback) = surveyed.outcome else fail Refusal.needs_review
  if is_loose { fail Refusal.loose }

  found = surveyed.contents
  if found.tracks.is_empty()
      or not surveyed.missing.is_empty()
      or found.strays.any(stray => stray.kind is not (:hidden_track | :closed_folder)) {
    fail Refusal.not_whole
  }

  tracks = survey.in_order(found.tracks, playback.order)
  kept = if keep_names { renames.own_names(tracks) } else { none }
  names_kept = if keep_names { kept is not none } else { none }
  names = kept else renames.propose(tracks, surveyed.missing, found.top_names)
  var files = List.filled_by(tracks.size, at => {
    PlannedFile { name: names[at], source: :track(tracks[at], found.stats[tracks[at]]) }
  })

  if surveyed.is_order_given {
    text = given_order.text_for(names)
    files.push(PlannedFile { name: given_order.file_name.bytes, source: :text(text) })
  }

  Plan { files, names_kept }
}

// `listed` has the tracks in a copy's folder, as the card lists them. Returns none if they aren't
// the planned ones.
pub fn listing_of(names: [Name], listed: [Name]) -> Listing? {
  claim (result is some(listing) and listing.jump is none) == (listed == names)
  claim if result is some(listing) and listing.jump is some(jump) {
    listing.names == names
      and jump.position < names.size
      and jump.played < names.size
      and listed[..jump.position] == names[..jump.position]
      and names[jump.played] == listed[jump.position]
      and jump.intended == jump.position
      and jump.played != jump.intended
  }

  if listed.size != names.size { return none }
  for position, name in listed {
    if name != names[position] {
      return Listing {
        names,
        jump: Jump { position, played: try names.find(name), intended: position },
      }
    }
  }

  Listing { names, jump: none }
}
