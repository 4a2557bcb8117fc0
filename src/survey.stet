// Puts together all that's known about one book.
import ./book { Location, Name, Order }
import ./contents { Contents }
import ./gaps { Gap }
import ./name_sorts { NameSort }
import ./outline
import ./players { Jump, Player }
import ./renames
import ./sequence { Candidate }

pub data Survey {
  contents: Contents,
  missing: List<Gap>,
  outcome: Outcome,
  is_order_given: Bool = false,
}

pub type Outcome = played(Playback) | review(List<Candidate>)

pub data Playback {
  order: Order,
  plays: List<Play>,
  names: List<Name>?,  // one for each position in the order, if renaming would fix some player
}

pub data Play { player: Player, fault: Fault? }
pub data Fault { jump: Jump, remedy: Remedy }
pub type Remedy = rename | copy_in_order

pub table Verdict | title: Str {
  ready           | "ready"
  needs_fixing    | "needs fixing"
  needs_review    | "needs review"
}

pub fn of(take found: Contents, chosen: [Player]) -> Survey {
  claim result.contents == old found and not result.is_order_given
  claim match sequence.infer(outline.of(result.contents.tracks)) {
    :certain(order) =>
      result.outcome == :played(play_back(result.contents, order, result.missing, chosen))
    :ambiguous(candidates) => result.outcome == :review(candidates)
  }

  // A book is only played through, and given names, if its own names settle its order.
  claim if result.outcome is :played(playback)
      and book.no_file_is_a_folder(result.contents.tracks) {
    sequence.is_settled(playback.order, outline.of(result.contents.tracks))
  }

  tracks = outline.of(found.tracks)
  (missing, outcome) = match sequence.infer(tracks) {
    :certain(order) => {
      gaps_found = gaps.find(order, tracks)
      (gaps_found, Outcome.played(play_back(found, order, gaps_found, chosen)))
    }
    :ambiguous(candidates) => (agreed_gaps(candidates, tracks), Outcome.review(candidates))
  }

  Survey { contents: found, missing, outcome }
}

// The names have no say here, so they raise no doubt and show no gap.
pub fn in_given_order(take found: Contents, order: [Size], chosen: [Player]) -> Survey {
  claim result.contents == old found and result.is_order_given and result.missing.size == 0
  claim result.outcome == :played(play_back(result.contents, order, result.missing, chosen))

  playback = play_back(found, order, [], chosen)
  Survey { contents: found, missing: [], outcome: :played(playback), is_order_given: true }
}

// A wrong order makes gaps of its own, so only those that every order has are reported.
fn agreed_gaps(candidates: [Candidate], tracks: [outline.Outlined]) -> List<Gap> {
  var agreed = gaps.find(candidates[0].order, tracks)
  for candidate in candidates[1..] {
    found = Set.of(gaps.find(candidate.order, tracks).map(gap => (gap.unit, gap.first, gap.last)))
    agreed.retain(gap => found.has((gap.unit, gap.first, gap.last)))
  }

  agreed
}

fn play_back(found: Contents, order: [Size], missing: [Gap], chosen: [Player]) -> Playback {
  claim result.order == order
  claim result.plays.size == chosen.size
  claim every i in 0..chosen.size { result.plays[i] == play(chosen[i], found.tracks, order) }

  // There are names just when a player needs them, and they're the ones for this order.
  claim (result.names is not none) == result.plays.any(each => each.fault?.remedy == :rename)
  claim if result.names is some(names) {
    names == renames.propose(in_order(found.tracks, order), missing, found.top_names)
  }

  plays = chosen.map(player => play(player, found.tracks, order))
  names = if plays.any(each => each.fault?.remedy == :rename) {
    renames.propose(in_order(found.tracks, order), missing, found.top_names)
  } else {
    none
  }

  Playback { order, plays, names }
}

// Once a book has its proposed names, a sorting player never plays a later track before an earlier
// one. `listed` is the renamed book in any order, and `positions` has each one's place in the
// story.
pub proof fn renaming_fixes_the_order(
  player: Player,
  intended: [Location],
  missing: [Gap],
  in_use: [Name],
  listed: [Location],
  positions: [Size],
) {
  require player != :listing, positions.size == listed.size
  require every gap in missing { gap.position <= intended.size }
  claim if renames.propose(intended, missing, in_use) returns names
      and (every i in 0..listed.size {
        positions[i] < names.size
          and listed[i].folders.size == 0
          and listed[i].name == names[positions[i]]
      })
      and player.play(listed) returns played {
    played.sorted((a, b) => positions[a] < positions[b])
  }
}

pub fn in_order(tracks: [Location], order: [Size]) -> List<Location> {
  claim result.size == order.size and every i in 0..order.size { result[i] == tracks[order[i]] }

  order.map(track => tracks[track])
}

fn play(player: Player, tracks: [Location], order: [Size]) -> Play {
  claim result.player == player
  claim (result.fault is none) == (player.play(tracks) == order)
  claim result.fault?.jump == players.first_wrong_jump(player.play(tracks), order)
  claim if result.fault is some(fault) { (fault.remedy == :rename) == (player != :listing) }

  remedy: Remedy = if player.sort is none { :copy_in_order } else { :rename }
  jump = players.first_wrong_jump(player.play(tracks), order)
  Play { player, fault: jump.map(first => Fault { jump: first, remedy }) }
}

// The order that the positions of the survey's gaps refer to.
pub fn Outcome.likeliest_order(self) -> [Size] {
  match self {
    :played(playback) => playback.order
    :review(candidates) => candidates[0].order
  }
}

pub fn Survey.has_tried(self, player: Player) -> Bool {
  @outcome is :played(playback) and playback.plays.any(each => each.player == player)
}

pub fn Survey.verdict(self) -> Verdict {
  claim (result == :needs_review) == (@outcome is :review(_))
  claim if result == :ready {
    @contents.tracks.size > 0
      and @contents.strays.size == 0
      and @missing.size == 0
      and @outcome is :played(playback)
      and every each in playback.plays { each.fault is none }
  }

  :played(playback) = @outcome else return :needs_review
  is_flawless =
    not @contents.tracks.is_empty() and @contents.strays.is_empty() and @missing.is_empty()
  if is_flawless and playback.plays.all(each => each.fault is none) {
    :ready
  } else {
    :needs_fixing
  }
}
