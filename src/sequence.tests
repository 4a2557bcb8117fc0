import random
import ./helpers

fn shown_orders(tracks: [book.Location]) -> List<Text> {
  helpers.orders_in(helpers.survey_of(tracks)).map(order => helpers.paths_in(order, tracks))
}

// Infers the book that has these paths, listed forwards, backwards and shuffled.
fn expect_orders(orders: [Str]) {
  var tracks = helpers.locations(orders[0]), rng = random.new(1)
  expect shown_orders(tracks) == orders.map(order => "{order}")
  expect shown_orders(tracks.reversed()) == orders.map(order => "{order}")
  rng.shuffle(edit tracks)
  expect shown_orders(tracks) == orders.map(order => "{order}")
}

test "clear books have one order" {
  paths = each(
    "Heidi.m4b",
    "1.mp3 | 2.mp3 | 10.mp3",
    "Prologue | Chapter One | Chapter Two | Chapter Twenty-One | Epilogue",
    "Foreword | Introduction | Prologue | The Story | Epilogue | Afterword",
    "Chapter IV | Chapter V | Chapter IX",
    "Chapter 1 | 02 The Storm | Track 3 | Four",
    "01 Seven Ravens | 02 The Three Bears | 03 101 Dalmatians",
    "Prologue | Disc 1/1 | Disc 1/2 | CD Two/1 | Disk 10/1 | Epilogue",
    "Part One/Tape 1/Side A | Part One/Tape 1/Side B | Part Two/Tape 1/Side A",
    "1-9 | 1-10 | 2-1",
    "Chapter 2 | Chapter 3a | Chapter 3b | Chapter 4 Part 1 | Chapter 4 Part 2",
    "1984 - Prologue | 1984 - Chapter 9 | 1984 - Chapter 10",
    "Five Children and It 9 | Five Children and It 10 | Epilogue",
    "The Storm 1 | Home 2",
    "The Storm (Chapter 1) | Home (Chapter 3)",
    "Disc 1 - The Storm - 01 | Disc 1 - Home - 02 | Disc 2 - Away - 01",
  )

  expect_orders([paths])
}

test "names with the same number compete" {
  expect_orders(["1 | Chapter 2 | Chapter Two | 3", "1 | Chapter Two | Chapter 2 | 3"])
  expect_orders(["01.m4a | 01.mp3", "01.mp3 | 01.m4a"])
  expect_orders(["CD 1/1 | CD 1/2 | Disc 1/1", "Disc 1/1 | CD 1/1 | CD 1/2"])
  expect_orders(["Intro | Introduction | 1", "Introduction | Intro | 1"])
}

test "names with no clue compete" {
  expect_orders(["Seven Ravens | Three Bears", "Three Bears | Seven Ravens"])
  expect_orders(["Prologue | 1 | 2 | Song | Epilogue", "Prologue | Song | 1 | 2 | Epilogue"])
  expect_orders(["Chapter 1 | Chapter 1 (2)", "Chapter 1 (2) | Chapter 1"])
}

test "separate series compete" {
  expect_orders(["Disc 1/1 | Chapter 1", "Chapter 1 | Disc 1/1"])
  expect_orders(["Apollo 13 | Room 101", "Room 101 | Apollo 13"])
  expect_orders([
    "Bambi 1 | Bambi 2 | Heidi 1 | Heidi 2",
    "Heidi 1 | Heidi 2 | Bambi 1 | Bambi 2",
    "Bambi 1 | Heidi 1 | Bambi 2 | Heidi 2",
  ])
}

test "chapters and labels that contradict the numbers compete with them" {
  expect_orders(["01 Chapter 2 | 02 Song | 03 Chapter 1", "03 Chapter 1 | 02 Song | 01 Chapter 2"])
  expect_orders(["1 Epilogue | 2 Chapter 1", "2 Chapter 1 | 1 Epilogue"])
  expect_orders(["1 Epilogue | 2 Storm | 3 Home", "2 Storm | 3 Home | 1 Epilogue"])
  expect_orders(["1 Storm | 2 Prologue", "2 Prologue | 1 Storm"])
  expect_orders(["1 Part 2 | 2 Part 1", "2 Part 1 | 1 Part 2"])
  expect_orders(["CD1/Chapter 2 | CD2/Chapter 1", "CD2/Chapter 1 | CD1/Chapter 2"])
  expect_orders(["Prologue | 00 Intro | 01 Storm", "00 Intro | Prologue | 01 Storm"])
  expect_orders(["CD1/1 | CD2/Prologue | CD2/1", "CD2/Prologue | CD1/1 | CD2/1"])
  expect_orders(["CD1/1 | CD1/Epilogue | CD2/1", "CD1/1 | CD2/1 | CD1/Epilogue"])
  expect_orders([
    "CD1/1 Ch 1 | CD1/2 Ch 2 | CD2/1 Ch 2 | CD2/2 Ch 1 | CD3/1 Ch 3",
    "CD1/1 Ch 1 | CD1/2 Ch 2 | CD2/2 Ch 1 | CD2/1 Ch 2 | CD3/1 Ch 3",
  ])
}

test "a track's own number doesn't start a section, wherever it stands" {
  expect_orders([
    "1-1 Ch 2 | 1-2 Ch 1 | 2-1 Ch 1 | 2-2 Ch 2",
    "1-2 Ch 1 | 1-1 Ch 2 | 2-1 Ch 1 | 2-2 Ch 2",
  ])
}

test "a chapter's title doesn't start a section, and a label doesn't end one" {
  expect_orders([
    "CD1/1 Storm Ch 2 | CD1/2 Home Ch 1 | CD2/1 Hut Ch 1 | CD2/2 Away Ch 2",
    "CD1/2 Home Ch 1 | CD1/1 Storm Ch 2 | CD2/1 Hut Ch 1 | CD2/2 Away Ch 2",
  ])
  expect_orders([
    "CD1/1 Heidi Ch 1 | CD1/2 Prologue | CD1/3 Heidi Ch 2 | CD2/1 Heidi Ch 1",
    "CD1/2 Prologue | CD1/1 Heidi Ch 1 | CD1/3 Heidi Ch 2 | CD2/1 Heidi Ch 1",
  ])
}

test "titles don't tell two sections apart, but the word for a number does" {
  expect_orders([
    "1 Storm Track 1 Part 2 | 2 Home Track 1 Part 1 | 3 Storm Track 1 Part 2",
    "2 Home Track 1 Part 1 | 1 Storm Track 1 Part 2 | 3 Storm Track 1 Part 2",
  ])
  expect_orders(["1 Track 1 Part 1 | 1 Track 1 Part 2 | 2-1 Part 1"])
}

test "parts and letters that go with chapters compete with the numbers too" {
  expect_orders(["1 Ch 1 Part 2 | 2 Ch 1 Part 1", "2 Ch 1 Part 1 | 1 Ch 1 Part 2"])
  expect_orders(["1 Part 2 Ch 1 | 2 Part 1 Ch 1", "2 Part 1 Ch 1 | 1 Part 2 Ch 1"])
  expect_orders(["1 Ch 1b | 2 Ch 1a", "2 Ch 1a | 1 Ch 1b"])
  expect_orders([
    "CD1/1 Storm Ch 1b | CD1/2 Home Ch 1a | CD2/1 Hut Ch 1a | CD2/2 Away Ch 1b",
    "CD1/2 Home Ch 1a | CD1/1 Storm Ch 1b | CD2/1 Hut Ch 1a | CD2/2 Away Ch 1b",
  ])
}

test "chapters may be split, or start again in a new section" {
  paths = each(
    "01 Prologue | 02 Chapter 1 | 03 Chapter 1 | 04 Song | 05 Chapter 2 | 06 Epilogue",
    "1 Welcome | 2 Prologue | 3 Storm | 4 Epilogue | 5 Song",
    "1 Storm Part 1 | 2 Storm Part 2 | 3 Home Part 1 | 4 Home Part 2",
    "01 Introduction | 02 Dedication | 03 Chapter 1",
    "CD1/Chapter 1 | CD1/Chapter 2 | CD2/Chapter 1 | CD2/Epilogue",
    "CD1/Prologue | CD1/1 | CD2/Prologue | CD2/1",
    "1 Part 1 Chapter 1 | 2 Part 1 Chapter 2 | 3 Part 2 Chapter 1",
    "1 Heidi Chapter 1 | 2 Heidi Chapter 2 | 3 Bambi Chapter 1",
    "1 Heidi Ch 1 | 2 Heidi Ch 2 | 3 Prologue | 4 Bambi Ch 1 | 5 Bambi Ch 2",
    "1 Heidi Ch 1 | 2 Heidi Ch 2 | 3 Epilogue | 4 Bambi Ch 1 | 5 Bambi Ch 2",
    "1 Storm Part 1 | 2 Home Part 1 | 3 Home Part 2",
    "1 Heidi Part 1 Ch 1 | 2 Heidi Part 1 Ch 2 | 3 Bambi Part 1 Ch 1",
    "CD1 Track 1 Part 1 | CD1 Track 1 Part 2 | CD1 Track 2 Part 1",
    "1984 - 1 Chapter 1 | 1984 - 1 Chapter 2 | 1984 - 2 Chapter 1 | 1984 - 2 Chapter 2",
    "1 Ch 1 Part 2 | 2 Ch 2 Part 1 | 3 Ch 3b | 4 Ch 4a",
    "1 Prologue Part 1 | 2 Prologue Part 2 | 3 Part 1 Ch 1 | 4 Part 2 Ch 1",
  )

  expect_orders([paths])
}

test "discs that follow a shared number compete with it" {
  expect_orders([
    "01 - Heidi CD1 | 01 - Heidi CD2 | 02 - Bambi CD1",
    "01 - Heidi CD1 | 02 - Bambi CD1 | 01 - Heidi CD2",
  ])
  expect_orders(["1 Side A | 1 Side B | 2 Side A", "1 Side A | 2 Side A | 1 Side B"])
  expect_orders(["1a CD9 | 1a CD10 | 1b CD9", "1a CD9 | 1b CD9 | 1a CD10"])
  expect_orders(["1 Prologue CD1 | 1 CD2 | 2 CD1", "1 Prologue CD1 | 2 CD1 | 1 CD2"])
  expect_orders([
    "1 Side A Tape 1 | 1 Side B Tape 1 | 1 Side A Tape 2 | 2 Side A Tape 1",
    "1 Side A Tape 1 | 2 Side A Tape 1 | 1 Side B Tape 1 | 1 Side A Tape 2",
  ])
}

test "a title that ends in Book doesn't hide a late disc" {
  expect_orders([
    "The Jungle Book - 01 (CD1) | The Jungle Book - 01 (CD2) | The Jungle Book - 02 (CD1)",
    "The Jungle Book - 01 (CD1) | The Jungle Book - 02 (CD1) | The Jungle Book - 01 (CD2)",
  ])
}

test "a chapter keeps its ordinal, though its title starts with a number" {
  expect_orders(["1st Chapter - 101 Dalmatians | 2nd Chapter - Home | 3rd Chapter - Away"])
}

// Expects a review whose last order is this one.
fn expect_last_order(paths: Str) {
  orders = shown_orders(helpers.locations(paths).reversed())
  expect orders.size > 1 and orders.last() == paths
}

test "the order with discs first comes after the others" {
  paths = each(
    "1 CD1 | 2 CD1 | 1 CD2 | Song | Epilogue",
    "1 Storm Tape 1 Side A | 2 Hut Tape 1 Side A | 1 Away Tape 1 Side B",
    "Storm 1 CD1 | Hut 2 CD1 | Away 1 CD2 | Home 2 CD2",
    "Track 1 Disc 1 | Disc 1 Track 2 | Track 3 Disc 1 | Track 1 Disc 2",
  )

  expect_last_order(paths)
}

test "a name that lacks a disc follows the discs, unless it's an opening" {
  paths = each(
    "Foreword | Prologue | 1 CD1 | 2 CD1 | 1 CD2 | Epilogue | Afterword",
    "Prologue | 1 CD1 | 2 CD1 | 1 CD2 | Epilogue - Intro",
    "00 Intro | 01 CD1 | 02 CD1 | 01 CD2 | 99 Outro",
    "Book 1 Prologue | Book 1 - 1 CD1 | Book 1 - 2 CD1 | Book 1 - 1 CD2 | Book 1 Epilogue",
    "1 CD2 | 2 CD2 | 1 | 2",
  )

  expect_last_order(paths)
}

test "only the folder with the shared number is read again" {
  expect_orders([
    "1/1 CD1 | 1/1 CD2 | 1/2 CD1 | 2/1 Side B | 2/2 Side A",
    "1/1 CD1 | 1/2 CD1 | 1/1 CD2 | 2/1 Side B | 2/2 Side A",
  ])
}

test "discs raise no doubt unless they follow a shared number, and change the order" {
  paths = each(
    "Tape 1 Side A | Tape 1 Side B | Tape 2 Side A",
    "Part 1 Disc 1 | Part 1 Disc 2 | Part 2 Disc 1",
    "Chapter 1 Part 1 | Chapter 1 Part 2 | Chapter 2 Part 1",
    "1 Part 1 CD2 | 1 Part 2 CD1 | 2 CD1",
    "1984 - 1 Side A | 1984 - 2 Side B | 1984 - 3 Side A",
    "00 Intro | Chapter 1 CD1 | Chapter 1 CD2 | Epilogue",
    "1984 - Prologue | 1984 - CD1 | 1984 - CD2 | 1984 - Epilogue",
    "39 Clues Book 1 Prologue | 39 Clues Book 1 CD1 | 39 Clues Book 1 CD2",
  )

  expect_orders([paths])
}

test "a label that names a part keeps its end of the book" {
  expect_orders(["Part 1 | Part 2 | Epilogue to Part 1"])
}

test "the listing order has no effect on the inferred order" (names: helpers.Names, seed: u16) {
  var tracks = helpers.tracks_of(names), rng = random.new(Int(seed))
  before = shown_orders(tracks)
  rng.shuffle(edit tracks)
  expect shown_orders(tracks) == before
}
