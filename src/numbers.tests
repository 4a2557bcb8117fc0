fn value_of(name: Str) -> Int? { read_at(words.split(name), 0)?.value }

test value_of {
  "007"                      => 7
  "9780141354828"            => none
  "21st"                     => 21
  "Twelve"                   => 12
  "Twenty-One"               => 21
  "twenty - one fine day"    => 20
  "Ten Five"                 => 10
  "One Two"                  => 1
  "Twentieth One"            => 20
  "Thirty Second"            => 32
  "one hundred and first"    => 101
  "one hundred and the rest" => 100
  "two and two"              => 2
  "XIV"                      => 14
  "xcix"                     => 99
  "iiii"                     => none
  "civil"                    => none
  "Mix"                      => none
  "CD"                       => none
  "Tennis"                   => none
  ""                         => none
}

fn in_english(number: Int) -> Text {
  small = "zero one two three four five six seven eight nine ten eleven twelve thirteen fourteen"
    + " fifteen sixteen seventeen eighteen nineteen"
  tens = "- - twenty thirty forty fifty sixty seventy eighty ninety"
  if number < 20 { return "{small.words().list()[number]}" }
  if number < 100 {
    return "{tens.words().list()[number / 10]}"
      + if number % 10 == 0 { "" } else { "-{in_english(number % 10)}" }
  }

  "{in_english(number / 100)} hundred"
    + if number % 100 == 0 { "" } else { " and {in_english(number % 100)}" }
}

test "every number below a thousand is read from its words" {
  for number in 0..1000 { expect value_of(in_english(number)) == number }
}

test "every Roman numeral below 400 is read" {
  for number in 1..400 {
    numeral = "I".repeat(number)
      .replace("IIIII", "V")
      .replace("VV", "X")
      .replace("XXXXX", "L")
      .replace("LL", "C")
      .replace("LXXXX", "XC")
      .replace("XXXX", "XL")
      .replace("VIIII", "IX")
      .replace("IIII", "IV")
    expect value_of(numeral) == number
  }
}
