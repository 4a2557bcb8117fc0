// Writes a survey as one line of JSON, for other programs. Paths are below the book's folder.
import json { Json }
import system
import ./contents { StrayKind }
import ./gaps { Gap }
import ./players { Player }
import ./sequence { Reading }
import ./survey { Play, Remedy, Survey, Verdict }

data BookJson is Json {
  book: Text,
  verdict: Verdict,
  file_system: Text?,
  missing: List<Gap>,
  strays: List<StrayJson>,
  order: List<Text>? = none,
  players: List<PlayJson> = [],
  renames: List<RenameJson> = [],
  competing_orders: List<CandidateJson> = [],
}

data StrayJson { kind: StrayKind, path: Text }
data PlayJson { player: Player, first_wrong_jump: JumpJson?, remedy: Remedy? }
data JumpJson { position: Size, plays: Text, instead_of: Text }
data RenameJson { from: Text, to: Text }
data CandidateJson { reading: Reading, order: List<Text> }

pub fn line(title: Str, surveyed: Survey) -> Text {
  paths = surveyed.contents.tracks.map(track => system.decode_file_name(track.path()))
  var output = BookJson {
    book: title,
    verdict: surveyed.verdict(),
    file_system: surveyed.contents.file_system,
    missing: surveyed.missing,
    strays: surveyed.contents.strays.map(stray => {
      StrayJson { kind: stray.kind, path: system.decode_file_name(stray.location.path()) }
    }),
  }

  match surveyed.outcome {
    :played(playback) => {
      output.order = playback.order.map(track => paths[track])
      output.players = playback.plays.map(play => play_json(play, paths))
      if playback.names is some(names) {
        output.renames = List.filled_by(names.size, position => RenameJson {
          from: paths[playback.order[position]],
          to: system.decode_file_name(names[position]),
        })
      }
    }
    :review(candidates) => output.competing_orders = candidates.map(candidate => {
      CandidateJson {
        reading: candidate.reading,
        order: candidate.order.map(track => paths[track]),
      }
    })
  }

  json.encode(output)
}

fn play_json(play: Play, paths: [Text]) -> PlayJson {
  first_wrong_jump = (play.fault?.jump).map(jump => {
    JumpJson {
      position: jump.position,
      plays: paths[jump.played],
      instead_of: paths[jump.intended],
    }
  })

  PlayJson { player: play.player, first_wrong_jump, remedy: play.fault?.remedy }
}
