// Writes a survey for a person to read.
import unicode
import ./book { Location }
import ./gaps { Gap }
import ./mounts
import ./players { Jump }
import ./sequence { Candidate }
import ./survey { Playback, Remedy, Survey }

pub fn text(title: [u8], surveyed: Survey) -> Text {
  paths = surveyed.contents.tracks.map(track => shown_path(track))
  var lines: List<Text> = ["{shown(title)}: {surveyed.verdict().title}"]
  if paths.is_empty() { lines.push("  It has no tracks.") }

  likeliest = surveyed.outcome.likeliest_order().map(track => paths[track])
  for gap in surveyed.missing { lines.push("  Missing: {describe_gap(gap, likeliest)}") }
  for stray in surveyed.contents.strays {
    lines.push("  {stray.kind.title}: \"{shown_path(stray.location)}\" ({stray.kind.advice})")
  }

  match surveyed.outcome {
    :played(playback) => if not paths.is_empty() {
      lines.append(describe_plays(playback, paths))
      if listing_caveat(playback, surveyed.contents.file_system) is some(caveat) {
        lines.push(caveat)
      }

      lines.append(describe_order(playback, paths))
    }
    :review(candidates) => lines.append(describe_candidates(candidates, paths))
  }

  lines.join("\n") + "\n"
}

// `playing` has the tracks' paths in order. A book with a gap has at least one.
fn describe_gap(gap: Gap, playing: [Text]) -> Text {
  (first, last) = (gap.unit.spell(gap.first), gap.unit.spell(gap.last))
  what = if first == last {
    "{gap.unit.name} {first}"
  } else {
    "{gap.unit.name}s {first} to {last}"
  }

  if playing.get(gap.position) is some(next) { return "{what}, before \"{next}\"" }
  "{what}, after \"{playing[gap.position - 1]}\""
}

fn describe_plays(playback: Playback, paths: [Text]) -> List<Text> {
  var lines = List<Text>()
  for play in playback.plays {
    fault = play.fault else {
      lines.push("  Player {play.player.title}: plays in order")
      continue
    }

    lines.push("  Player {play.player.title}: {describe_jump(fault.jump, playback.order, paths)}")
    lines.push("    {advice(fault.remedy)}")
  }

  lines
}

fn listing_caveat(playback: Playback, file_system: Text?) -> Text? {
  if not playback.plays.any(play => play.player == :listing) { return none }
  if file_system is some(kind) and mounts.is_players_kind(kind) { return none }
  place = if file_system is some(kind) { " on {shown(kind)}" } else { "" }
  "    That's the listing of this copy{place}. Survey the player's card for its own."
}

fn describe_jump(jump: Jump, order: [Size], paths: [Text]) -> Text {
  mistake = "\"{paths[jump.played]}\" instead of \"{paths[jump.intended]}\""
  if jump.position == 0 { return "starts with {mistake}" }
  "jumps from \"{paths[order[jump.position - 1]]}\" to {mistake}"
}

table advice(remedy: Remedy) -> Str {
  :rename        => "The proposed names fix this."
  :copy_in_order => "Don't count on renaming. Try copying the tracks to an empty card one by one, in order."
}

fn describe_order(playback: Playback, paths: [Text]) -> List<Text> {
  playing = playback.order.map(track => paths[track])
  names = playback.names else return ["  Intended order:"] + numbered(playing)

  width = playing.map(path => unicode.display_width(path)).max() else 0
  rows = List.filled_by(playing.size, position => {
    "{unicode.pad_end(playing[position], width)}  ->  {shown(names[position])}"
  })

  ["  Intended order, and proposed names for players that sort (all in the book's own folder):"]
    + numbered(rows)
}

fn describe_candidates(candidates: [Candidate], paths: [Text]) -> List<Text> {
  var lines: List<Text> = [
    "  The names allow more than one order. A * marks where one differs from the first.",
  ]
  for index, candidate in candidates {
    lines.push("  Order {index + 1}, {candidate.reading.supposes}:")
    lines.append(numbered(List.filled_by(paths.size, position => {
      track = candidate.order[position]
      if track == candidates[0].order[position] { paths[track] } else { "{paths[track]}  *" }
    })))
  }

  lines
}

fn numbered(rows: [Text]) -> List<Text> {
  width = "{rows.size}".size
  List.filled_by(rows.size, index => "    {"{index + 1}".pad_start(width)}  {rows[index]}")
}

fn shown_path(location: Location) -> Text { shown(location.path()) }

// Writes bytes that aren't UTF-8, and characters that could control a terminal, as \xNN.
pub fn shown(name: [u8]) -> Text {
  var safe = "", at = 0
  while at < name.size {
    if name.decode_char(at) is some((char, size))
        and char >= ' '
        and not char.is_unsafe_to_print() {
      if char == '\\' { safe.push('\\') }
      safe.push_char(char)
      at += size
    } else {
      safe.add("\\x{Int(name[at]).hex(2)}")
      at += 1
    }
  }

  safe
}
