import ./contents { Contents }
import ./helpers
import ./players { Player }

fn report_of(tracks: [Location]) -> Text {
  text("Heidi", survey.of(Contents { tracks }, Player.all))
}

test shown {
  "Café"             => "Café"
  "a\nb\tc\u{1b}[2J" => `a\x0ab\x09c\x1b[2J`
  "\u{202e}"         => `\xe2\x80\xae`
  `a\x0a`            => `a\\x0a`
}

expect shown(['c', 0xe9]) == `c\xe9`
expect report_of([]) == "Heidi: needs fixing\n  It has no tracks.\n"

test "gaps are placed by a neighboring track" {
  expect report_of(helpers.locations("1 of 3.mp3 | 2 of 3.mp3"))
    .contains(`Missing: number 3, after "2 of 3.mp3"`)
  expect report_of(helpers.locations("Ch 1a.mp3 | Ch 1d.mp3"))
    .contains(`Missing: letters b to c, before "Ch 1d.mp3"`)
}

test "a listing that isn't from a player's card comes with a caveat" {
  tracks = helpers.locations("1.mp3")
  (disk, card) =
    (Contents { tracks, file_system: "ext4" }, Contents { tracks, file_system: "vfat" })
  expect text("Heidi", survey.of(disk, Player.all)).contains("this copy on ext4")
  expect not text("Heidi", survey.of(disk, [:number])).contains("this copy")
  expect not text("Heidi", survey.of(card, Player.all)).contains("this copy")
}

test "names are only shown for a book that isn't under review" (jumble: helpers.Names) {
  report = report_of(helpers.tracks_of(jumble))
  if report.starts_with("Heidi: needs review") {
    expect report.contains("Order 2, ") and not report.contains("->")
  } else {
    expect report.contains("->") == report.contains("The proposed names fix this.")
  }
}
