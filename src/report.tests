import ./contents { Contents }
import ./helpers
import ./players { Player }

fn report_of(tracks: [Location]) -> Text { text("Heidi", helpers.survey_of(tracks)) }

test shown {
  "Café"             => "Café"
  "a\nb\tc\u{1b}[2J" => `a\x0ab\x09c\x1b[2J`
  "\u{202e}"         => `\xe2\x80\xae`
  `a\x0a`            => `a\\x0a`
}

expect shown(['c', 0xe9]) == `c\xe9`
expect report_of([]) == "Heidi: needs fixing\n  It has no tracks.\n"

test "gaps are placed by a neighboring track" {
  expect report_of(helpers.locations("1 of 3.mp3 | 2 of 3.mp3"))
    .contains(`Missing: number 3, after "2 of 3.mp3"`)
  expect report_of(helpers.locations("Ch 1a.mp3 | Ch 1d.mp3"))
    .contains(`Missing: letters b to c, before "Ch 1d.mp3"`)
}

test "a listing that isn't from a player's card comes with a caveat" {
  tracks = helpers.locations("1.mp3")
  (disk, card) =
    (Contents { tracks, file_system: "ext4" }, Contents { tracks, file_system: "vfat" })
  expect text("Heidi", survey.of(disk, Player.all)).contains("this copy on ext4")
  expect not text("Heidi", survey.of(disk, [:number])).contains("this copy")
  expect not text("Heidi", survey.of(card, Player.all)).contains("this copy")
}

test "names are only shown for a book that isn't under review" (jumble: helpers.Names) {
  report = report_of(helpers.tracks_of(jumble))
  if report.starts_with("Heidi: needs review") {
    expect report.contains("Order 2, ") and not report.contains("->")
  } else {
    expect report.contains("->") == report.contains("The proposed names fix this.")
  }
}

// The paths on the numbered lines, without any mark or new name.
fn paths_listed(report: Str) -> List<Text> {
  report.lines().filter_map(line => {
    (number, row) = line.trim().cut_text("  ")
    _ = try number.to_int()
    Text((try row).cut_text("  ").0)
  })
}

test "the text has each order and each first wrong jump" (jumble: helpers.Names) {
  tracks = helpers.tracks_of(jumble)
  paths = tracks.map(track => helpers.path_of(track))
  report = report_of(tracks)
  match helpers.survey_of(tracks).outcome {
    :review(candidates) => expect paths_listed(report)
      == candidates.flat_map(each => each.order).map(track => paths[track])
    :played(playback) => if not tracks.is_empty() {
      intended = playback.order.map(track => paths[track])
      expect paths_listed(report) == intended
      for player in Player.all {
        played = player.play(tracks).map(track => paths[track])
        wrong = List.filled_by(played.size, at => played[at] != intended[at]).find(true)
        told = match wrong {
          none => "plays in order"
          some(0) => "starts with \"{played[0]}\" instead of \"{intended[0]}\""
          some(at) =>
            "jumps from \"{played[at - 1]}\" to \"{played[at]}\" instead of \"{intended[at]}\""
        }

        after = report.cut_text("  Player {player.title}: {told}\n").1 else ""
        expect not after.is_empty()
        expect after.starts_with("    The proposed names fix")
          == (wrong is not none and player != :listing)
      }
    }
  }
}

type Letters = Int where 0 <= it <= 26
type Chapters = List<Letters> where 1 <= it.size <= 4

test "a total shows just the last chapters that are missing, however the others are split" (
  chapters: Chapters,
  lost: u16,
) {
  total = chapters.size + Int(lost)
  var paths = List<Text>()
  for index, letters in chapters {
    endings: List<Text> = List.filled_by(letters, at => "{Char(u8(at) + 'a')}")
    for ending in if endings.is_empty() { [""] } else { endings } {
      paths.push("Chapter {index + 1}{ending} of {total}.mp3")
    }
  }

  what = if lost == 1 { "chapter {total}" } else { "chapters {chapters.size + 1} to {total}" }
  report = report_of(paths.map(path => helpers.location(path)))
  expect report.lines().filter(line => line.contains("Missing")).join("\n")
    == if lost == 0 { "" } else { "  Missing: {what}, after \"{paths[paths.size - 1]}\"" }
}
