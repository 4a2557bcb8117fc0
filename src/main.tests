// These tests run the real main on a simulated machine. They cover the reports, libraries and exit
// codes, and scenes/ has a file for each other subject.
import json
import random
import server/scenarios { CommandResult, run_command, write_file }
import ./scenes/stage { verdicts, with_files }

test "a book that plays in order everywhere is ready" with scenarios {
  with_files("Heidi/01.mp3 | Heidi/02.mp3 | Heidi/cover.jpg", () => {
    stdout = """
      Heidi: ready
        Player by spelling: plays in order
        Player by spelling, any case: plays in order
        Player by number: plays in order
        Player by listing order: plays in order
          That's the listing of this copy. Survey the player's card for its own.
        Intended order:
          1  01.mp3
          2  02.mp3


      """
    expect run_command("Heidi") == CommandResult { stdout }
  })
}

test "a scrambled book gets its jumps, gaps, strays and names" with scenarios {
  with_files("Heidi/10.mp3 | Heidi/1.mp3 | Heidi/2.mp3 | Heidi/._1.mp3", () => {
    stdout = """
      Heidi: needs fixing
        Missing: numbers 3 to 9, before "10.mp3"
        Hidden track: "._1.mp3" (some players will play it, so remove it)
        Player by spelling: jumps from "1.mp3" to "10.mp3" instead of "2.mp3"
          The proposed names fix this.
        Player by spelling, any case: jumps from "1.mp3" to "10.mp3" instead of "2.mp3"
          The proposed names fix this.
        Player by number: plays in order
        Player by listing order: starts with "10.mp3" instead of "1.mp3"
          Don't count on renaming. Try copying the tracks to an empty card one by one, in order.
          That's the listing of this copy. Survey the player's card for its own.
        Intended order, and proposed names for players that sort (all in the book's own folder):
          1  1.mp3   ->  01.mp3
          2  2.mp3   ->  02.mp3
          3  10.mp3  ->  10.mp3


      """
    expect run_command("Heidi") == CommandResult { exit_code: 1, stdout }
  })
}

test "a book that can't be read doesn't stop the others" with scenarios {
  with_files("Heidi/a.mp3 | Heidi/b.mp3", () => {
    result = run_command("Lost Heidi")
    expect result.exit_code == 2
    expect result.stderr == "playorder: \"Lost\": no such file or folder\n"
    expect result.stdout.starts_with("Heidi: needs review\n")
    expect run_command("Heidi/a.mp3").exit_code == 2
    expect run_command("").exit_code == 2
  })
}

test "a library's books are surveyed one by one, and then what's outside them" with scenarios {
  with_files("all/10/1.mp3 | all/9/CD2/1.mp3 | all/.Trashes/1.mp3 | all/index.txt", () => {
    result = run_command("--library all")
    expect verdicts(result) == ["all/9: needs fixing", "all/10: ready", "all: needs fixing"]
    expect result.stdout.contains(`Hidden track: ".Trashes/1.mp3"`)
    expect result.exit_code == 1
  })
}

test "a library is ready if all of its books are, and it has one" with scenarios {
  with_files("all/Heidi/1.mp3 | all/index.txt | empty/index.txt", () => {
    expect verdicts(run_command("--library all/")) == ["all/Heidi: ready"]
    expect run_command("--library all").exit_code == 0
    expect run_command("--library empty").exit_code == 1
  })
}

test "a book in a library that can't be read gets no verdict" with scenarios {
  with_files("all/Bambi/CD1/1.mp3 | all/Bambi/CD2/1.mp3 | all/Heidi/1.mp3", () => {
    scenarios.main_host().edit_disk(disk => disk.denied = ["all/Bambi/CD2"])
    result = run_command("--library all")
    expect verdicts(result) == ["all/Heidi: ready"]
    expect result.stderr == "playorder: \"all/Bambi/CD2\": access is denied\n"
    expect result.exit_code == 2
  })
}

test "no book in a library is ready unless all of it was read" with scenarios {
  with_files("all/A/CD1/1.mp3 | all/A/CD2/1.mp3 | all/B/1.mp3 | all/B/.old/notes.txt", () => {
    denied = each("all", "all/A", "all/A/CD1", "all/A/CD2/1.mp3", "all/B/1.mp3", "all/B/.old")
    expect verdicts(run_command("--library all")) == ["all/A: ready", "all/B: ready"]

    scenarios.main_host().edit_disk(disk => disk.denied = [denied])
    result = run_command("--library all")
    ready = ["all/A", "all/B"].filter(book => not denied.starts_with(book) and denied != "all")
    expect verdicts(result).filter(line => line.ends_with(": ready"))
      == ready.map(book => "{book}: ready")
    expect result.exit_code == if denied == "all/B/.old" { 1 } else { 2 }
  })
}

test "only the chosen players count" with scenarios {
  with_files("Heidi/Two.mp3 | Heidi/One.mp3", () => {
    expect run_command("-p spelling -p number Heidi").exit_code == 0
    expect run_command("-p caseless-spelling Heidi").exit_code == 0
    expect run_command("-p listing Heidi").exit_code == 1
    expect run_command("-p random Heidi").exit_code == 2
  })
}

test "JSON has a line for each book" with scenarios {
  with_files("A/Three.mp3 | A/Two.mp3 | A/.x.mp3 | B/a.mp3 | B/b.mp3", () => {
    played = `{"book":"A","verdict":"needs_fixing",`
      + `"missing":[{"position":0,"unit":"number","first":1,"last":1}],`
      + `"strays":[{"kind":"hidden_track","path":".x.mp3"}],"order":["Two.mp3","Three.mp3"],`
      + `"players":[{"player":"number",`
      + `"first_wrong_jump":{"position":0,"plays":"Three.mp3","instead_of":"Two.mp3"},`
      + `"remedy":"rename"}],"renames":[{"from":"Two.mp3","to":"02 - Two.mp3"},`
      + `{"from":"Three.mp3","to":"03 - Three.mp3"}],"competing_orders":[]}`
    reviewed = `{"book":"B","verdict":"needs_review","missing":[],"strays":[],"players":[],`
      + `"renames":[],"competing_orders":[{"reading":"likeliest","order":["a.mp3","b.mp3"]},`
      + `{"reading":"ties_reversed","order":["b.mp3","a.mp3"]}]}`
    expect run_command("--json -p number A B")
      == CommandResult { exit_code: 3, stdout: "{played}\n{reviewed}\n" }
  })
}

test "a reader that goes away ends the run with 141" with scenarios {
  with_files("Heidi/1.mp3", () => {
    process = scenarios.start_command("Heidi")
    process.close_output()
    expect process.wait_for_exit(1m) == 141
  })
}

// A % is the disc, and a # the track. Spelling misplaces the prologue of each.
table Layout   | pattern: Str {
  disc_folders | "Disc %/Chapter #.mp3"
  nested       | "Heidi/CD%/#.OGG"
  flat         | "%-# Who? Café.m4a"
}

type Small = Int where 1 <= it <= 11
type DiscSizes = List<Small> where 1 <= it.size <= 3

data Rename { from: Text, to: Text }
data Renames is json.Json { renames: List<Rename> }

// Reads the lines that have an arrow, as a person would.
fn renames_in(stdout: Str) -> List<Rename> {
  stdout.lines().filter_map(line => {
    (numbered, to) = line.cut_text("  ->  ")
    Rename { from: try numbered.trim().cut_text("  ").1, to: try to }
  })
}

test "both reports give the same renames, and following them fixes the book" (
  layout: Layout,
  sizes: DiscSizes,
  seed: u16,
) with scenarios {
  var intended: List<Text> = ["Prologue.mp3"]
  for disc, size in sizes {
    for track in 1..=size {
      intended.push(layout.pattern.replace("%", "{disc + 1}").replace("#", "{track}"))
    }
  }

  intended.push("Epilogue.mp3")
  var listed = copy intended, rng = random.new(Int(seed))
  rng.shuffle(edit listed)
  with_files(listed.map(path => "Old/{path}").join(" | "), () => {
    stdout = run_command("Old").stdout
    renames = renames_in(stdout)
    expect renames.map(rename => rename.from) == intended
    expect renames.map(rename => rename.to).is_sorted()
    expect json.decode<Renames>(run_command("--json Old").stdout).renames == renames

    listing = stdout.cut_text("  Player by listing order: ").1 else panic("every player is tried")
    expect not listing.contains("fix this")

    for rename in renames { write_file("New/{rename.to}", "sound") }
    expect run_command("-p spelling -p caseless-spelling -p number New").exit_code == 0
  })
}

test "each sort has its own first wrong jump, and one set of names fixes them all" with scenarios {
  paths = [
    "Fables/apple 1.mp3",
    "Fables/Zebra 2.mp3",
    "Fables/Zebra 3.mp3",
    "Heidi/Foreword.mp3",
    "Heidi/Prologue.mp3",
    "Heidi/Chapter One.mp3",
    "Heidi/Chapter II.mp3",
    "Heidi/Chapter 3.mp3",
    "Heidi/Chapter Five.mp3",
    "Heidi/Afterword.mp3",
    "Oz/Chapter 1.mp3",
    "Oz/Chapter 2.mp3",
    "Oz/Chapter 3.mp3",
    "Oz/Chapter 4.mp3",
    "Oz/Chapter 5.mp3",
    "Oz/Chapter 6.mp3",
    "Oz/Chapter 7.mp3",
    "Oz/Chapter 8.mp3",
    "Oz/Chapter 9.mp3",
    "Oz/Chapter 10.mp3",
  ]

  with_files(paths.join(" | "), () => {
    stdout = """
      Fables: needs fixing
        Player by spelling: starts with "Zebra 2.mp3" instead of "apple 1.mp3"
          The proposed names fix this.
        Player by spelling, any case: plays in order
        Player by number: plays in order
        Intended order, and proposed names for players that sort (all in the book's own folder):
          1  apple 1.mp3  ->  01 - apple 1.mp3
          2  Zebra 2.mp3  ->  02 - Zebra 2.mp3
          3  Zebra 3.mp3  ->  03 - Zebra 3.mp3

      Heidi: needs fixing
        Missing: chapter 4, before "Chapter Five.mp3"
        Player by spelling: starts with "Afterword.mp3" instead of "Foreword.mp3"
          The proposed names fix this.
        Player by spelling, any case: starts with "Afterword.mp3" instead of "Foreword.mp3"
          The proposed names fix this.
        Player by number: starts with "Afterword.mp3" instead of "Foreword.mp3"
          The proposed names fix this.
        Intended order, and proposed names for players that sort (all in the book's own folder):
          1  Foreword.mp3      ->  01 - Foreword.mp3
          2  Prologue.mp3      ->  02 - Prologue.mp3
          3  Chapter One.mp3   ->  03 - Chapter One.mp3
          4  Chapter II.mp3    ->  04 - Chapter II.mp3
          5  Chapter 3.mp3     ->  05 - Chapter 3.mp3
          6  Chapter Five.mp3  ->  07 - Chapter Five.mp3
          7  Afterword.mp3     ->  08 - Afterword.mp3

      Oz: needs fixing
        Player by spelling: jumps from "Chapter 1.mp3" to "Chapter 10.mp3" instead of "Chapter 2.mp3"
          The proposed names fix this.
        Player by spelling, any case: jumps from "Chapter 1.mp3" to "Chapter 10.mp3" instead of "Chapter 2.mp3"
          The proposed names fix this.
        Player by number: plays in order
        Intended order, and proposed names for players that sort (all in the book's own folder):
           1  Chapter 1.mp3   ->  01 - Chapter 1.mp3
           2  Chapter 2.mp3   ->  02 - Chapter 2.mp3
           3  Chapter 3.mp3   ->  03 - Chapter 3.mp3
           4  Chapter 4.mp3   ->  04 - Chapter 4.mp3
           5  Chapter 5.mp3   ->  05 - Chapter 5.mp3
           6  Chapter 6.mp3   ->  06 - Chapter 6.mp3
           7  Chapter 7.mp3   ->  07 - Chapter 7.mp3
           8  Chapter 8.mp3   ->  08 - Chapter 8.mp3
           9  Chapter 9.mp3   ->  09 - Chapter 9.mp3
          10  Chapter 10.mp3  ->  10 - Chapter 10.mp3


      """
    expect run_command("-p spelling -p caseless-spelling -p number Fables Heidi Oz")
      == CommandResult { exit_code: 1, stdout }
  })
}

test "a proposed name avoids one that's in use, and a right number is only padded" with scenarios {
  paths = [
    "Used/Intro.mp3",
    "Used/01 - INTRO.mp3",
    "Padded/1.mp3",
    "Padded/2 Who?.MP3",
    "Padded/03_Home.ogg",
  ]

  with_files(paths.join(" | "), () => {
    stdout = """
      Used: needs fixing
        Player by spelling: starts with "01 - INTRO.mp3" instead of "Intro.mp3"
          The proposed names fix this.
        Intended order, and proposed names for players that sort (all in the book's own folder):
          1  Intro.mp3       ->  01 - Intro (2).mp3
          2  01 - INTRO.mp3  ->  02 - 01 - INTRO.mp3

      Padded: needs fixing
        Player by spelling: starts with "03_Home.ogg" instead of "1.mp3"
          The proposed names fix this.
        Intended order, and proposed names for players that sort (all in the book's own folder):
          1  1.mp3        ->  01.mp3
          2  2 Who?.MP3   ->  02 Who_.MP3
          3  03_Home.ogg  ->  03_Home.ogg


      """
    expect run_command("-p spelling Used Padded") == CommandResult { exit_code: 1, stdout }
  })
}
