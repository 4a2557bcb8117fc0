// Writes a survey as one line of JSON, for other programs. Paths are below the book's folder.
import json { Json }
import system
import ./book { Location }
import ./contents { StrayKind }
import ./copies
import ./gaps { Gap }
import ./players { Jump, Player }
import ./sequence { Reading }
import ./survey { Play, Remedy, Survey, Verdict }

data BookJson {
  book: Text,
  verdict: Verdict,
  order_given: Bool?,  // left out unless it's true
  file_system: Text?,
  missing: List<Gap>,
  strays: List<StrayJson>,
  order: List<Text>? = none,
  players: List<PlayJson> = [],
  renames: List<RenameJson> = [],
  competing_orders: List<CandidateJson> = [],
  copying: Text? = none,
  names_kept: Bool? = none,
  copy_wrong_jump: JumpJson? = none,
}

BookJson is Json { copying as "copy" }

data StrayJson { kind: StrayKind, path: Text }
data PlayJson { player: Player, first_wrong_jump: JumpJson?, remedy: Remedy? }
data JumpJson { position: Size, plays: Text, instead_of: Text }
data RenameJson { from: Text, to: Text }
data CandidateJson { reading: Reading, order: List<Text> }

pub fn line(title: Str, surveyed: Survey, copying: copies.CopyResult?) -> Text {
  var output = book_json(title, surveyed)
  match copying {
    none => {}
    some(:refused(refusal)) => output.copying = refusal.name
    some(:placed(placed)) => {
      output.copying = placed.placement.name
      output.names_kept = placed.names_kept
      if placed.listing is some(listing) and listing.jump is some(jump) {
        names = listing.names.map(name => system.decode_file_name(name))
        output.copy_wrong_jump = jump_json(jump, names)
      }
    }
  }

  json.encode(output)
}

fn book_json(title: Str, surveyed: Survey) -> BookJson {
  spec tracks = surveyed.contents.tracks
  claim result.verdict == surveyed.verdict()
  claim result.order_given == if surveyed.is_order_given { some(true) } else { none }

  // Each old path is paired with its own new name.
  claim if surveyed.outcome is :played(playback) and playback.names is some(names) {
    result.renames.size == names.size and every i in 0..names.size {
      result.renames[i].from == path_text(tracks[playback.order[i]])
        and result.renames[i].to.bytes == system.escaped_name(names[i])
    }
  } else {
    result.renames.size == 0
  }

  claim if surveyed.outcome is :played(playback) {
    result.order is some(order)
      and lists(order, playback.order, tracks)
      and result.competing_orders.size == 0
      and result.players.size == playback.plays.size
      and every i in 0..playback.plays.size { tells(result.players[i], playback.plays[i], tracks) }
  }

  claim if surveyed.outcome is :review(candidates) {
    result.order is none
      and result.players.size == 0
      and result.competing_orders.size == candidates.size
      and every i in 0..candidates.size {
        lists(result.competing_orders[i].order, candidates[i].order, tracks)
      }
  }

  paths = surveyed.contents.tracks.map(track => path_text(track))
  var output = BookJson {
    book: title,
    verdict: surveyed.verdict(),
    order_given: if surveyed.is_order_given { true } else { none },
    file_system: surveyed.contents.file_system,
    missing: surveyed.missing,
    strays: surveyed.contents.strays.map(stray => {
      StrayJson { kind: stray.kind, path: path_text(stray.location) }
    }),
  }

  match surveyed.outcome {
    :played(playback) => {
      output.order = playback.order.map(track => paths[track])
      output.players = playback.plays.map(play => play_json(play, paths))
      if playback.names is some(names) {
        output.renames = List.filled_by(names.size, position => RenameJson {
          from: paths[playback.order[position]],
          to: system.decode_file_name(names[position]),
        })
      }
    }
    :review(candidates) => output.competing_orders = candidates.map(candidate => {
      CandidateJson {
        reading: candidate.reading,
        order: candidate.order.map(track => paths[track]),
      }
    })
  }

  output
}

spec fn lists(paths: [Text], order: [Size], tracks: [Location]) -> Bool {
  paths.size == order.size and every i in 0..order.size { paths[i] == path_text(tracks[order[i]]) }
}

spec fn tells(told: PlayJson, play: Play, tracks: [Location]) -> Bool {
  told.player == play.player and told.remedy == play.fault?.remedy and match play.fault {
    none => told.first_wrong_jump is none
    some(fault) => told.first_wrong_jump is some(jump)
      and jump.position == fault.jump.position
      and jump.plays == path_text(tracks[fault.jump.played])
      and jump.instead_of == path_text(tracks[fault.jump.intended])
  }
}

fn path_text(location: Location) -> Text { system.decode_file_name(location.path()) }

fn play_json(play: Play, paths: [Text]) -> PlayJson {
  first_wrong_jump = (play.fault?.jump).map(jump => jump_json(jump, paths))
  PlayJson { player: play.player, first_wrong_jump, remedy: play.fault?.remedy }
}

fn jump_json(jump: Jump, paths: [Text]) -> JumpJson {
  JumpJson { position: jump.position, plays: paths[jump.played], instead_of: paths[jump.intended] }
}
