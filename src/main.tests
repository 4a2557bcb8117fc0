// These tests run the real main on a simulated machine. They cover the reports, libraries and exit
// codes, and scenes/ has a file for each other subject.
import file_details
import json
import random
import sim
import tasks
import server/scenarios { CommandResult, run_command, write_file }
import ./scenes/stage { copy_lines, files_in, verdicts, with_contents, with_files }

test "a book that plays in order everywhere is ready" with scenarios {
  with_files("Heidi/01.mp3 | Heidi/02.mp3 | Heidi/cover.jpg", () => {
    stdout = """
      Heidi: ready
        Player by spelling: plays in order
        Player by spelling, any case: plays in order
        Player by number: plays in order
        Player by listing order: plays in order
          That's the listing of this copy. Survey the player's card for its own.
        Intended order:
          1  01.mp3
          2  02.mp3


      """
    expect run_command("Heidi") == CommandResult { stdout }
  })
}

test "a scrambled book gets its jumps, gaps, strays and names" with scenarios {
  with_files("Heidi/10.mp3 | Heidi/1.mp3 | Heidi/2.mp3 | Heidi/._1.mp3", () => {
    stdout = """
      Heidi: needs fixing
        Missing: numbers 3 to 9, before "10.mp3"
        Hidden track: "._1.mp3" (some players will play it, so remove it)
        Player by spelling: jumps from "1.mp3" to "10.mp3" instead of "2.mp3"
          The proposed names fix this.
        Player by spelling, any case: jumps from "1.mp3" to "10.mp3" instead of "2.mp3"
          The proposed names fix this.
        Player by number: plays in order
        Player by listing order: starts with "10.mp3" instead of "1.mp3"
          Don't count on renaming. Try copying the tracks to an empty card one by one, in order.
          That's the listing of this copy. Survey the player's card for its own.
        Intended order, and proposed names for players that sort (all in the book's own folder):
          1  1.mp3   ->  01.mp3
          2  2.mp3   ->  02.mp3
          3  10.mp3  ->  10.mp3


      """
    expect run_command("Heidi") == CommandResult { exit_code: 1, stdout }
  })
}

test "a book that can't be read doesn't stop the others" with scenarios {
  with_files("Heidi/a.mp3 | Heidi/b.mp3", () => {
    result = run_command("Lost Heidi")
    expect result.exit_code == 2
    expect result.stderr == "playorder: \"Lost\": no such file or folder\n"
    expect result.stdout.starts_with("Heidi: needs review\n")
    expect run_command("Heidi/a.mp3").exit_code == 2
    expect run_command("").exit_code == 2
  })
}

test "a library's books are surveyed one by one, and then what's outside them" with scenarios {
  with_files("all/10/1.mp3 | all/9/CD2/1.mp3 | all/.Trashes/1.mp3 | all/index.txt", () => {
    result = run_command("--library all")
    expect verdicts(result) == ["all/9: needs fixing", "all/10: ready", "all: needs fixing"]
    expect result.stdout.contains(`Hidden track: ".Trashes/1.mp3"`)
    expect result.exit_code == 1
  })
}

test "a library is ready if all of its books are, and it has one" with scenarios {
  with_files("all/Heidi/1.mp3 | all/index.txt | empty/index.txt", () => {
    expect verdicts(run_command("--library all/")) == ["all/Heidi: ready"]
    expect run_command("--library all").exit_code == 0
    expect run_command("--library empty").exit_code == 1
  })
}

test "a book in a library that can't be read gets no verdict" with scenarios {
  with_files("all/Bambi/CD1/1.mp3 | all/Bambi/CD2/1.mp3 | all/Heidi/1.mp3", () => {
    scenarios.main_host().edit_disk(disk => disk.denied = ["all/Bambi/CD2"])
    result = run_command("--library all")
    expect verdicts(result) == ["all/Heidi: ready"]
    expect result.stderr == "playorder: \"all/Bambi/CD2\": access is denied\n"
    expect result.exit_code == 2
  })
}

test "no book in a library is ready unless all of it was read" with scenarios {
  with_files("all/A/CD1/1.mp3 | all/A/CD2/1.mp3 | all/B/1.mp3 | all/B/.old/notes.txt", () => {
    denied = each("all", "all/A", "all/A/CD1", "all/A/CD2/1.mp3", "all/B/1.mp3", "all/B/.old")
    expect verdicts(run_command("--library all")) == ["all/A: ready", "all/B: ready"]

    scenarios.main_host().edit_disk(disk => disk.denied = [denied])
    result = run_command("--library all")
    ready = ["all/A", "all/B"].filter(book => not denied.starts_with(book) and denied != "all")
    expect verdicts(result).filter(line => line.ends_with(": ready"))
      == ready.map(book => "{book}: ready")
    expect result.exit_code == if denied == "all/B/.old" { 1 } else { 2 }
  })
}

test "only the chosen players count" with scenarios {
  with_files("Heidi/Two.mp3 | Heidi/One.mp3", () => {
    expect run_command("-p spelling -p number Heidi").exit_code == 0
    expect run_command("-p caseless-spelling Heidi").exit_code == 0
    expect run_command("-p listing Heidi").exit_code == 1
    expect run_command("-p random Heidi").exit_code == 2
  })
}

test "JSON has a line for each book" with scenarios {
  with_files("A/Three.mp3 | A/Two.mp3 | A/.x.mp3 | B/a.mp3 | B/b.mp3", () => {
    played = `{"book":"A","verdict":"needs_fixing",`
      + `"missing":[{"position":0,"unit":"number","first":1,"last":1}],`
      + `"strays":[{"kind":"hidden_track","path":".x.mp3"}],"order":["Two.mp3","Three.mp3"],`
      + `"players":[{"player":"number",`
      + `"first_wrong_jump":{"position":0,"plays":"Three.mp3","instead_of":"Two.mp3"},`
      + `"remedy":"rename"}],"renames":[{"from":"Two.mp3","to":"02 - Two.mp3"},`
      + `{"from":"Three.mp3","to":"03 - Three.mp3"}],"competing_orders":[]}`
    reviewed = `{"book":"B","verdict":"needs_review","missing":[],"strays":[],"players":[],`
      + `"renames":[],"competing_orders":[{"reading":"likeliest","order":["a.mp3","b.mp3"]},`
      + `{"reading":"ties_reversed","order":["b.mp3","a.mp3"]}]}`
    expect run_command("--json -p number A B")
      == CommandResult { exit_code: 3, stdout: "{played}\n{reviewed}\n" }
  })
}

test "a reader that goes away ends the run with 141" with scenarios {
  with_files("Heidi/1.mp3", () => {
    process = scenarios.start_command("Heidi")
    process.close_output()
    expect process.wait_for_exit(1m) == 141
  })
}

// A % is the disc, and a # the track. Spelling misplaces the prologue of each.
table Layout   | pattern: Str {
  disc_folders | "Disc %/Chapter #.mp3"
  nested       | "Heidi/CD%/#.OGG"
  flat         | "%-# Who? Café.m4a"
}

type Small = Int where 1 <= it <= 11
type DiscSizes = List<Small> where 1 <= it.size <= 3

data Rename { from: Text, to: Text }
data Renames is json.Json { renames: List<Rename> }

// Reads the lines that have an arrow, as a person would.
fn renames_in(stdout: Str) -> List<Rename> {
  stdout.lines().filter_map(line => {
    (numbered, to) = line.cut_text("  ->  ")
    Rename { from: try numbered.trim().cut_text("  ").1, to: try to }
  })
}

test "both reports give the same renames, and following them fixes the book" (
  layout: Layout,
  sizes: DiscSizes,
  seed: u16,
) with scenarios {
  var intended: List<Text> = ["Prologue.mp3"]
  for disc, size in sizes {
    for track in 1..=size {
      intended.push(layout.pattern.replace("%", "{disc + 1}").replace("#", "{track}"))
    }
  }

  intended.push("Epilogue.mp3")
  var listed = copy intended, rng = random.new(Int(seed))
  rng.shuffle(edit listed)
  with_files(listed.map(path => "Old/{path}").join(" | "), () => {
    stdout = run_command("Old").stdout
    renames = renames_in(stdout)
    expect renames.map(rename => rename.from) == intended
    expect renames.map(rename => rename.to).is_sorted()
    expect json.decode<Renames>(run_command("--json Old").stdout).renames == renames

    listing = stdout.cut_text("  Player by listing order: ").1 else panic("every player is tried")
    expect not listing.contains("fix this")

    for rename in renames { write_file("New/{rename.to}", "sound") }
    expect run_command("-p spelling -p caseless-spelling -p number New").exit_code == 0
  })
}

test "a book that doesn't fit gets no report and leaves nothing, and the others go on"
    with scenarios {
  with_files("all/A/1.mp3 | all/A/2.mp3 | all/B/1.mp3 | card/notes.txt", () => {
    scenarios.main_host().edit_disk(disk => disk.free_bytes = 7)
    result = run_command(each("--copy-to card --library all", "--copy-to card all/A all/B"))
    expect verdicts(result) == ["all/B: ready"]
    expect result.stderr.starts_with(`playorder: copying "all/A": `)
    expect result.exit_code == 2
    expect files_in("card") == "B/01.mp3=sound | notes.txt=sound"
  })
}

const two_books: [(Str, Str)] = [
  ("old/Heidi/1.mp3", "one"),
  ("old/Heidi/2.mp3", "two"),
  ("old/Heidi/playorder.txt", "2.mp3\n1.mp3"),
  ("new/heidi/1.mp3", "uno"),
  ("new/Bambi/1.mp3", "eins"),
  ("card/notes.txt", "mine"),
]

test "a copy is whole or absent through a kill, a power cut or a failing disk" with scenarios {
  with_contents(two_books, () => {
    scenarios.check_all_or_nothing("-p number --copy-to card old/Heidi", reads: [
      "-p number card/Heidi",
    ])
  })
}

test "whatever fails, nothing of mine changes, and the next run clears what's left" with scenarios {
  with_contents(two_books, () => {
    before = files_in("old")
    result = simulate(() => run_command("-p number --copy-to card old/Heidi"))
    expect run_command("--copy-to card lost").exit_code == 2
    whole = "Heidi/01 - 2.mp3=two | Heidi/02 - 1.mp3=one"
      + " | Heidi/playorder.txt=01 - 2.mp3\n02 - 1.mp3\n | notes.txt=mine"
    left = files_in("card")
    expect left == whole or (result.exit_code != 0 and left == "notes.txt=mine")
    expect files_in("old") == before
  })
}

test "two runs at once come out as if one had followed the other" with scenarios {
  with_contents(two_books, () => {
    other = each("old/Heidi", "new/heidi", "new/Bambi")
    scenarios.check_concurrent(
      "-p number --copy-to card old/Heidi",
      "-p number --copy-to card {other}",
    )
  })
}

test "a track that's rewritten during a run is never copied as a mixture" with scenarios {
  with_contents([("A/1.mp3", "old"), ("card/notes.txt", "mine")], () => {
    operation = each(1..=70)
    (result, rewrite) = sim.pause_at_file_operation(
      operation,
      1m,
      () => run_command("-p number --copy-to card A"),
      _ => scenarios.main_host()
        .run_function(() => io.open_to_write("A/1.mp3").write_at(0, "newer")),
    )

    if operation == 70 { expect rewrite is none }  // So no operation was left out.
    if result.exit_code == 0 {
      expect files_in("card") is "A/01.mp3=old | notes.txt=mine" | "A/01.mp3=newer | notes.txt=mine"
    } else {
      expect result.exit_code == 2 and files_in("card") == "notes.txt=mine"
    }
  })
}

// What another program may do to a file. `other` is one of the same size and time.
type Meddling = emptied | shortened | lengthened | overwritten | replaced | exchanged | removed

fn Meddling.apply(self, folder: io.Folder, name: Str, other: Str) {
  match self {
    :emptied => folder.open_to_write(name).resize(0)
    :shortened => folder.open_to_write(name).resize(2)
    :lengthened => folder.open_to_write(name).add("!")
    :overwritten => folder.open_to_write(name).write_at(0, "!")
    :replaced => {
      modified = folder.open(name).stat().modified
      folder.save(name, "!!!")
      file_details.set_metadata(folder, name, modified: modified)
    }
    :exchanged => { _ = folder.swap(name, other) }
    :removed => folder.remove(name)
  }
}

const three_tracks: [(Str, Str)] = [
  ("A/CD1/1.mp3", "one"),
  ("A/CD1/2.mp3", "two"),
  ("A/CD2/1.mp3", "six"),
  ("card/notes.txt", "mine"),
]

const three_tracks_copied =
  "A/01 - CD1 - 1.mp3=one | A/02 - CD1 - 2.mp3=two" + " | A/03 - CD2 - 1.mp3=six | notes.txt=mine"

const most_operations = 200

// Copies A, and pauses before each file operation in turn. If the copy has been begun by then and
// isn't named yet, `meddle` is given its folder.
fn copy_and_meddle<T: Owned>(options: Str, meddle: fn(io.Folder) -> T?) -> (CommandResult, T?) {
  operation = each(1..=most_operations)
  (result, paused) = sim.pause_at_file_operation(
    operation,
    1m,
    () => run_command("{options} --copy-to card A"),
    _ => scenarios.main_host().run_function(() => {
      _ = tasks.sleep(3s)  // The disk's clock moves on.
      if not io.exists("card/.playorder-unfinished") { return none }
      meddle(io.Folder.open_to_edit("card/.playorder-unfinished"))
    }),
  )

  if operation == most_operations { expect paused is none }  // So no operation was left out.
  (result, paused else none)
}

fn expect_failure_naming(path: Str, result: CommandResult) {
  expect result.exit_code == 2 and result.stdout == ""
  expect result.stderr.starts_with("playorder: copying \"A\": \"{path}\": ")
  expect files_in("card") == "notes.txt=mine"
}

test "whatever is done to a track, and whenever, its book is copied as surveyed or not at all"
    with scenarios {
  with_contents(three_tracks, () => {
    meddling = each(Meddling.all)
    (result, files_begun) = copy_and_meddle("-p number", unfinished => {
      meddling.apply(io.Folder.open_to_edit("A"), "CD1/2.mp3", "CD1/1.mp3")
      unfinished.list_names().size
    })

    // It may go either way as its own turn starts and ends, but not before or after.
    if files_begun is none | some(3) or (files_begun != 0 and result.exit_code == 0) {
      expect result.exit_code == 0 and files_in("card") == three_tracks_copied
    } else if meddling == :exchanged and result.stderr.contains("CD1/1.mp3") {
      expect_failure_naming("A/CD1/1.mp3", result)
    } else {
      expect_failure_naming("A/CD1/2.mp3", result)
    }
  })
}

test "whatever is done to a file of an unfinished copy, it's only named if it's whole"
    with scenarios {
  // The copy's own playorder.txt comes last, so that each track is meddled with once it's finished.
  order = ("A/playorder.txt", "CD1/1.mp3\nCD1/2.mp3\nCD2/1.mp3")
  with_contents(three_tracks + [order], () => {
    (meddling, name) = (each(Meddling.all), each("02 - CD1 - 2.mp3", "03 - CD2 - 1.mp3"))
    (result, was_finished) = copy_and_meddle("-p number", unfinished => {
      size = (try unfinished.stat(name)).size
      if (unfinished.stat("playorder.txt")?.size else 0) > 0 { return none }
      meddling.apply(unfinished, name, "01 - CD1 - 1.mp3")
      size > 0
    })

    // What's done to a file that's still empty may be written over.
    if was_finished is none or (was_finished == false and result.exit_code == 0) {
      expect result.exit_code == 0
      expect files_in("card/A").starts_with(
        "01 - CD1 - 1.mp3=one | 02 - CD1 - 2.mp3=two | 03 - CD2 - 1.mp3=six | playorder.txt="
      )
    } else if meddling == :exchanged and result.stderr.contains("01 - CD1 - 1.mp3") {
      expect_failure_naming("card/.playorder-unfinished/01 - CD1 - 1.mp3", result)
    } else {
      expect_failure_naming("card/.playorder-unfinished/{name}", result)
    }
  })
}

test "a file that's cut short as it's written fails its book, though it may end at the right size"
    with scenarios {
  sound = "x".repeat(200_000)
  with_contents([("A/1.mp3", sound), ("card/notes.txt", "mine")], () => {
    (result, was_cut) = copy_and_meddle(each("-p number", "-p listing"), unfinished => {
      if not (0 < (try unfinished.stat("01.mp3")).size < sound.size) { return none }
      Meddling.shortened.apply(unfinished, "01.mp3", "")
      true
    })

    if was_cut is none {
      expect result.exit_code == 0 and files_in("card/A") == "01.mp3={sound}"
    } else {
      expect_failure_naming("card/.playorder-unfinished/01.mp3", result)
    }
  })
}

test "a copy that gains a track, or whose folder is exchanged, is never named" with scenarios {
  with_contents(three_tracks, () => {
    (first, gains) = ("01 - CD1 - 1.mp3", each(true, false))
    (result, was_done) = copy_and_meddle("-p number", unfinished => {
      if unfinished.list_names().size != 2 { return none }
      if gains {
        unfinished.copy_file(first, "again.mp3")
      } else {
        io.rename("card/.playorder-unfinished", "moved")
        io.make_folders("card/.playorder-unfinished")
      }

      true
    })

    if was_done is none {
      expect result.exit_code == 0 and files_in("card") == three_tracks_copied
    } else {
      expect result.exit_code == 2 and files_in("card") == "notes.txt=mine"
    }
  })
}

test "a folder that I make during a copy is never replaced" with scenarios {
  with_contents([("A/1.mp3", "one"), ("card/notes.txt", "mine")], () => {
    operation = each(1..=70)
    (result, was_made) = sim.pause_at_file_operation(
      operation,
      1m,
      () => run_command("-p number --copy-to card A"),
      _ => scenarios.main_host().run_function(() => {
        is_free = not io.exists("card/A")
        if is_free { io.make_folders("card/A") }
        is_free
      }),
    )

    if operation == 70 { expect was_made is none }  // So no operation was left out.
    expect (copy_lines(result), files_in("card"))
      == if was_made == true {
        (`Not copied: "card/A" is taken`, "notes.txt=mine")
      } else {
        (`Copied to "card/A"`, "A/01.mp3=one | notes.txt=mine")
      }
  })
}

test "of two runs at once, only one of which keeps names, the second finds the name taken"
    with scenarios {
  with_contents(two_books, () => {
    scenarios.check_concurrent(
      "-p number --keep-names --copy-to card new/Bambi",
      "-p number --copy-to card new/Bambi",
    )
  })
}

test "whatever fails, I'm only told that names were kept if the copy has them" with scenarios {
  files: List<(Str, Str)> = [("A/CD1/1.mp3", "one"), ("A/CD2/2.mp3", "two"), ("card/a.txt", "mine")]
  with_contents(files, () => {
    result = simulate(() => run_command("-p number --keep-names --copy-to card A"))
    expect run_command("--copy-to card lost").exit_code == 2
    left = files_in("card")
    expect left == "A/1.mp3=one | A/2.mp3=two | a.txt=mine"
      or (result.exit_code != 0 and not result.stdout.contains("Names") and left == "a.txt=mine")
  })
}
