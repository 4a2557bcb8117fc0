import ./helpers

fn played(player: Player, paths: Str) -> Text {
  tracks = helpers.locations(paths)
  helpers.paths_in(player.play(tracks), tracks)
}

test played {
  :spelling, "2 | 10 | 1"                     => "1 | 10 | 2"
  :number, "2 | 10 | 1"                       => "1 | 2 | 10"
  :listing, "2 | 10 | 1"                      => "2 | 10 | 1"
  :spelling, "CD2/1 | CD10/1 | CD10/2"        => "CD10/1 | CD10/2 | CD2/1"
  :number, "CD10/2 | CD10/1 | CD2/1"          => "CD2/1 | CD10/1 | CD10/2"
  :caseless_spelling, "b/1 | B/2 | a/1"       => "a/1 | B/2 | b/1"
  :spelling, "Disc 1/a | Epilogue"            => "Epilogue | Disc 1/a"
  :spelling, "Disc 1 b/1 | Disc 1/2"          => "Disc 1/2 | Disc 1 b/1"
  :number, "A/B/1 | A/2 | 3 | A/10/1 | A/9/1" => "3 | A/2 | A/9/1 | A/10/1 | A/B/1"
}

expect first_wrong_jump([], []) is none
expect first_wrong_jump([2, 0, 1], [2, 0, 1]) is none
expect first_wrong_jump([1, 0], [0, 1]) == Jump { position: 0, played: 1, intended: 0 }
expect first_wrong_jump([0, 3, 2, 1], [0, 1, 2, 3]) == Jump { position: 1, played: 3, intended: 1 }
