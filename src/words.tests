// Shows each spacing as "+" for nothing, " " for a space, " - " for a dash and " / " for a mark.
fn shown(name: [u8]) -> Text {
  var text = ""
  for position, word in split(name) {
    if position > 0 {
      text.add(match word.spacing {
        :nothing => "+"
        :space => " "
        :dash => " - "
        :mark => " / "
      })
    }

    text.add(word.text)
  }

  text
}

test shown {
  ""                         => ""
  "Chapter_03a"              => "chapter 03+a"
  "ChapterTwenty-One"        => "chapter+twenty one"
  "CD1 - The Storm (part 2)" => "cd+1 - the storm / part 2"
  "Author’s Note"            => "authors note"
  "Ｃhapter １２"            => "chapter 12"
  "Chapter Ⅳ"                => "chapter iv"
  "فصل ٣"                    => "فصل 3"
  "Heidi_mP3 (M4A)"          => "heidi mp3 / m4a"
  "MP3's"                    => "mp3s"
  "Camp3 mp34 2m4b émp3"     => "camp+3 mp+34 2+m+4+b émp+3"
  "Cafe\u{301} 1"            => "café 1"
}

test "a fraction sign is a word of its own, whatever touches it" {
  expect shown("１½2 IV¾th ½¼") == "1+½+2 iv+¾+th ½+¼"
  expect shown("mp3½ ½M4A") == "mp3+½ ½+m4a"
}

expect split(['t', 'e', 'n', 0xe9]).size == 1
