// Writes a survey for a person to read.
import unicode
import ./book { Location }
import ./copies
import ./gaps { Gap }
import ./given_order { Mistake }
import ./mounts
import ./players { Jump }
import ./renames
import ./sequence { Candidate }
import ./survey { Playback, Remedy, Survey }

pub fn text(title: [u8], surveyed: Survey, copying: copies.CopyResult? = none) -> Text {
  var lines = lines_of(title, surveyed)
  if copying is some(offered) { lines.append(describe_copy(offered)) }
  lines.join("\n") + "\n"
}

fn lines_of(title: [u8], surveyed: Survey) -> List<Text> {
  spec tracks = surveyed.contents.tracks
  claim result.size > 0 and result[0] == "{shown(title)}: {surveyed.verdict().title}"

  // The report ends with a line for each track, which pairs its old path with its own new name.
  claim if tracks.size > 0
      and surveyed.outcome is :played(playback)
      and playback.names is some(names) {
    count = playback.order.size
    count < result.size and count <= names.size and every i in 0..count {
      shows_rename(
        result[result.size - count + i],
        count,
        shown_path(tracks[playback.order[i]]),
        shown(names[i]),
      )
    }
  }

  paths = surveyed.contents.tracks.map(track => shown_path(track))
  var lines: List<Text> = ["{shown(title)}: {surveyed.verdict().title}"]
  if surveyed.is_order_given { lines.push("  Order given by \"{given_order.file_name}\"") }
  if paths.is_empty() { lines.push("  It has no tracks.") }

  likeliest = surveyed.outcome.likeliest_order().map(track => paths[track])
  for gap in surveyed.missing { lines.push("  Missing: {describe_gap(gap, likeliest)}") }
  for stray in surveyed.contents.strays {
    lines.push("  {stray.kind.title}: \"{shown_path(stray.location)}\" ({stray.kind.advice})")
  }

  match surveyed.outcome {
    :played(playback) => if not paths.is_empty() {
      lines.append(describe_plays(playback, paths))
      if listing_caveat(playback, surveyed.contents.file_system) is some(caveat) {
        lines.push(caveat)
      }

      lines.append(describe_order(playback, paths))
    }
    :review(candidates) => lines.append(describe_candidates(candidates, paths))
  }

  lines
}

// Whether one of `count` numbered lines has the old path after its number, and then the new name.
spec fn shows_rename(line: [u8], count: Int, old_path: [u8], new_name: [u8]) -> Bool {
  opaque
  line.size >= margin(count) and is_rename(line[margin(count)..], old_path, new_name)
}

// Where a numbered line's own text starts.
spec fn margin(count: Int) -> Int { 6 + decimal(count).size }

// Only spaces and an arrow stand between the two.
spec fn is_rename(row: [u8], old_path: [u8], new_name: [u8]) -> Bool {
  opaque
  arrow = row.size - new_name.size - 6
  old_path.size <= arrow
    and row[..old_path.size] == old_path
    and (every i in old_path.size..arrow { row[i] == ' ' })
    and row[arrow..] == "  ->  ".bytes + new_name
}

// `playing` has the tracks' paths in order. A book with a gap has at least one.
fn describe_gap(gap: Gap, playing: [Text]) -> Text {
  (first, last) = (gap.unit.spell(gap.first), gap.unit.spell(gap.last))
  what = if first == last {
    "{gap.unit.name} {first}"
  } else {
    "{gap.unit.name}s {first} to {last}"
  }

  if playing.get(gap.position) is some(next) { return "{what}, before \"{next}\"" }
  "{what}, after \"{playing[gap.position - 1]}\""
}

fn describe_plays(playback: Playback, paths: [Text]) -> List<Text> {
  var lines = List<Text>()
  for play in playback.plays {
    fault = play.fault else {
      lines.push("  Player {play.player.title}: plays in order")
      continue
    }

    lines.push("  Player {play.player.title}: {describe_jump(fault.jump, playback.order, paths)}")
    lines.push("    {advice(fault.remedy)}")
  }

  lines
}

fn listing_caveat(playback: Playback, file_system: Text?) -> Text? {
  if not playback.plays.any(play => play.player == :listing) { return none }
  if file_system is some(kind) and mounts.is_players_kind(kind) { return none }
  place = if file_system is some(kind) { " on {shown(kind)}" } else { "" }
  "    That's the listing of this copy{place}. Survey the player's card for its own."
}

fn describe_jump(jump: Jump, order: [Size], paths: [Text]) -> Text {
  mistake = "\"{paths[jump.played]}\" instead of \"{paths[jump.intended]}\""
  if jump.position == 0 { return "starts with {mistake}" }
  "jumps from \"{paths[order[jump.position - 1]]}\" to {mistake}"
}

table advice(remedy: Remedy) -> Str {
  :rename        => "The proposed names fix this."
  :copy_in_order => "Don't count on renaming. Try copying the tracks to an empty card one by one, in order."
}

fn describe_order(playback: Playback, paths: [Text]) -> List<Text> {
  spec count = playback.order.size
  claim result.size == count + 1
  claim if playback.names is some(names) {
    count <= names.size and every i in 0..count {
      shows_rename(result[i + 1], count, paths[playback.order[i]], shown(names[i]))
    }
  }

  playing = playback.order.map(track => paths[track])
  names = playback.names else return ["  Intended order:"] + numbered(playing)

  width = playing.map(path => unicode.display_width(path)).max() else 0
  rows = List.filled_by(playing.size, position => {
    rename_row(playing[position], width, shown(names[position]))
  })

  ["  Intended order, and proposed names for players that sort (all in the book's own folder):"]
    + numbered(rows)
}

fn rename_row(old_path: Str, width: Int, new_name: Str) -> Text {
  claim is_rename(result, old_path, new_name)

  "{unicode.pad_end(old_path, width)}  ->  {new_name}"
}

fn describe_candidates(candidates: [Candidate], paths: [Text]) -> List<Text> {
  var lines: List<Text> = [
    "  The names allow more than one order. A * marks where one differs from the first.",
  ]
  for index, candidate in candidates {
    lines.push("  Order {index + 1}, {candidate.reading.supposes}:")
    lines.append(numbered(List.filled_by(paths.size, position => {
      track = candidate.order[position]
      if track == candidates[0].order[position] { paths[track] } else { "{paths[track]}  *" }
    })))
  }

  lines
}

fn numbered(rows: [Text]) -> List<Text> {
  claim result.size == rows.size
  claim every i in 0..rows.size {
    result[i].size >= margin(rows.size) and result[i].bytes[margin(rows.size)..] == rows[i].bytes
  }

  List.filled_by(rows.size, index => numbered_line(index + 1, rows.size, rows[index]))
}

fn numbered_line(number: Int, count: Int, row: Str) -> Text {
  proved require 0 < number <= count
  claim result.size >= margin(count) and result.bytes[margin(count)..] == row.bytes

  proof renames.widths_rise(number, count)
  "    {"{number}".pad_start("{count}".size)}  {row}"
}

fn describe_copy(copying: copies.CopyResult) -> List<Text> {
  match copying {
    :refused(refusal) => ["  Not copied: {refusal.reason}"]
    :placed(placed) => {
      var lines: List<Text> = ["  {describe_placement(placed.placement, shown(placed.path))}"]
      if placed.names_kept is some(were_kept) {
        lines.push(if were_kept { "  Names kept" } else { "  Names not kept" })
      }

      if placed.listing is some(listing) {
        lines.push("  Copy by listing: {describe_listing(listing)}")
      }

      lines
    }
  }
}

fn describe_listing(listing: copies.Listing) -> Text {
  jump = listing.jump else return "plays in order"
  order: List<Size> = List.filled_by(listing.names.size, position => position)
  describe_jump(jump, order, listing.names.map(name => shown(name)))
}

fn describe_placement(placement: copies.Placement, path: Str) -> Text {
  match placement {
    :already_there => "Already in \"{path}\""
    :name_taken => "Not copied: \"{path}\" is taken"
    :copied => "Copied to \"{path}\""
  }
}

pub fn describe_mistake(mistake: Mistake) -> Text {
  match mistake {
    :no_such_track(line_number, path) => "line {line_number} names no track: \"{shown(path)}\""
    :repeated(line_number, path) => "line {line_number} repeats a track: \"{shown(path)}\""
    :left_out(path) => "a track is left out: \"{shown(path)}\""
  }
}

fn shown_path(location: Location) -> Text { shown(location.path()) }

// Writes bytes that aren't UTF-8, and characters that could control a terminal, as \xNN.
pub fn shown(name: [u8]) -> Text {
  var safe = "", at = 0
  while at < name.size {
    if name.decode_char(at) is some((char, size))
        and char >= ' '
        and not char.is_unsafe_to_print() {
      if char == '\\' { safe.push('\\') }
      safe.push_char(char)
      at += size
    } else {
      safe.add("\\x{Int(name[at]).hex(2)}")
      at += 1
    }
  }

  safe
}
