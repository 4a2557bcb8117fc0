// Copying while another program changes the book or the card.
import file_details
import io
import sim
import tasks
import server/scenarios { CommandResult, run_command }
import ./stage { copy_lines, files_in, with_contents }

// What another program may do to a file. `other` is one of the same size and time.
type Meddling = emptied | shortened | lengthened | overwritten | replaced | exchanged | removed

fn Meddling.apply(self, folder: io.Folder, name: Str, other: Str) {
  match self {
    :emptied => folder.open_to_write(name).resize(0)
    :shortened => folder.open_to_write(name).resize(2)
    :lengthened => folder.open_to_write(name).add("!")
    :overwritten => folder.open_to_write(name).write_at(0, "!")
    :replaced => {
      modified = folder.open(name).stat().modified
      folder.save(name, "!!!")
      file_details.set_metadata(folder, name, modified: modified)
    }
    :exchanged => { _ = folder.swap(name, other) }
    :removed => folder.remove(name)
  }
}

const three_tracks: [(Str, Str)] = [
  ("A/CD1/1.mp3", "one"),
  ("A/CD1/2.mp3", "two"),
  ("A/CD2/1.mp3", "six"),
  ("card/notes.txt", "mine"),
]

const three_tracks_copied =
  "A/01 - CD1 - 1.mp3=one | A/02 - CD1 - 2.mp3=two" + " | A/03 - CD2 - 1.mp3=six | notes.txt=mine"

// More file operations than any run here makes.
const most_operations = 200

// Copies A, and pauses before each file operation in turn to call `meanwhile` on the same machine.
// Its result is none if the run had ended by then.
fn copy_and_pause<T: Owned>(options: Str, meanwhile: fn() -> T) -> (CommandResult, T?) {
  operation = each(1..=most_operations)
  (result, paused) = sim.pause_at_file_operation(
    operation,
    1m,
    () => run_command("{options} --copy-to card A"),
    _ => scenarios.main_host().run_function(meanwhile),
  )

  if operation == most_operations { expect paused is none }  // So no operation was left out.
  (result, paused)
}

// If the copy has been begun by the pause and isn't named yet, `meddle` is given its folder.
fn copy_and_meddle<T: Owned>(options: Str, meddle: fn(io.Folder) -> T?) -> (CommandResult, T?) {
  (result, paused) = copy_and_pause(options, () => {
    _ = tasks.sleep(3s)  // The disk's clock moves on.
    if not io.exists("card/.playorder-unfinished") { return none }
    meddle(io.Folder.open_to_edit("card/.playorder-unfinished"))
  })

  (result, paused else none)
}

fn expect_failure_naming(path: Str, result: CommandResult) {
  expect result.exit_code == 2 and result.stdout == ""
  expect result.stderr.starts_with("playorder: copying \"A\": \"{path}\": ")
  expect files_in("card") == "notes.txt=mine"
}

test "a track that's rewritten during a run is never copied as a mixture" with scenarios {
  with_contents([("A/1.mp3", "old"), ("card/notes.txt", "mine")], () => {
    (result, _) =
      copy_and_pause("-p number", () => io.open_to_write("A/1.mp3").write_at(0, "newer"))
    if result.exit_code == 0 {
      expect files_in("card") is "A/01.mp3=old | notes.txt=mine" | "A/01.mp3=newer | notes.txt=mine"
    } else {
      expect result.exit_code == 2 and files_in("card") == "notes.txt=mine"
    }
  })
}

test "whatever is done to a track, and whenever, its book is copied as surveyed or not at all"
    with scenarios {
  with_contents(three_tracks, () => {
    meddling = each(Meddling.all)
    (result, files_begun) = copy_and_meddle("-p number", unfinished => {
      meddling.apply(io.Folder.open_to_edit("A"), "CD1/2.mp3", "CD1/1.mp3")
      unfinished.list_names().size
    })

    // It may go either way as its own turn starts and ends, but not before or after.
    if files_begun is none | some(3) or (files_begun != 0 and result.exit_code == 0) {
      expect result.exit_code == 0 and files_in("card") == three_tracks_copied
    } else if meddling == :exchanged and result.stderr.contains("CD1/1.mp3") {
      expect_failure_naming("A/CD1/1.mp3", result)
    } else {
      expect_failure_naming("A/CD1/2.mp3", result)
    }
  })
}

test "whatever is done to a file of an unfinished copy, it's only named if it's whole"
    with scenarios {
  // The copy's own playorder.txt comes last, so that each track is meddled with once it's finished.
  order = ("A/playorder.txt", "CD1/1.mp3\nCD1/2.mp3\nCD2/1.mp3")
  with_contents(three_tracks + [order], () => {
    (meddling, name) = (each(Meddling.all), each("02 - CD1 - 2.mp3", "03 - CD2 - 1.mp3"))
    (result, was_finished) = copy_and_meddle("-p number", unfinished => {
      size = (try unfinished.stat(name)).size
      if (unfinished.stat("playorder.txt")?.size else 0) > 0 { return none }
      meddling.apply(unfinished, name, "01 - CD1 - 1.mp3")
      size > 0
    })

    // What's done to a file that's still empty may be written over.
    if was_finished is none or (was_finished == false and result.exit_code == 0) {
      expect result.exit_code == 0
      expect files_in("card/A").starts_with(
        "01 - CD1 - 1.mp3=one | 02 - CD1 - 2.mp3=two | 03 - CD2 - 1.mp3=six | playorder.txt="
      )
    } else if meddling == :exchanged and result.stderr.contains("01 - CD1 - 1.mp3") {
      expect_failure_naming("card/.playorder-unfinished/01 - CD1 - 1.mp3", result)
    } else {
      expect_failure_naming("card/.playorder-unfinished/{name}", result)
    }
  })
}

test "a file that's cut short as it's written fails its book, though it may end at the right size"
    with scenarios {
  sound = "x".repeat(200_000)
  with_contents([("A/1.mp3", sound), ("card/notes.txt", "mine")], () => {
    (result, was_cut) = copy_and_meddle(each("-p number", "-p listing"), unfinished => {
      if not (0 < (try unfinished.stat("01.mp3")).size < sound.size) { return none }
      Meddling.shortened.apply(unfinished, "01.mp3", "")
      true
    })

    if was_cut is none {
      expect result.exit_code == 0 and files_in("card/A") == "01.mp3={sound}"
    } else {
      expect_failure_naming("card/.playorder-unfinished/01.mp3", result)
    }
  })
}

test "a copy that gains a track, or whose folder is exchanged, is never named" with scenarios {
  with_contents(three_tracks, () => {
    (first, gains) = ("01 - CD1 - 1.mp3", each(true, false))
    (result, was_done) = copy_and_meddle("-p number", unfinished => {
      if unfinished.list_names().size != 2 { return none }
      if gains {
        unfinished.copy_file(first, "again.mp3")
      } else {
        io.rename("card/.playorder-unfinished", "moved")
        io.make_folders("card/.playorder-unfinished")
      }

      true
    })

    if was_done is none {
      expect result.exit_code == 0 and files_in("card") == three_tracks_copied
    } else {
      expect result.exit_code == 2 and files_in("card") == "notes.txt=mine"
    }
  })
}

test "a folder that I make during a copy is never replaced" with scenarios {
  with_contents([("A/1.mp3", "one"), ("card/notes.txt", "mine")], () => {
    (result, was_made) = copy_and_pause("-p number", () => {
      is_free = not io.exists("card/A")
      if is_free { io.make_folders("card/A") }
      is_free
    })

    expect (copy_lines(result), files_in("card"))
      == if was_made == true {
        (`Not copied: "card/A" is taken`, "notes.txt=mine")
      } else {
        (`Copied to "card/A"`, "A/01.mp3=one | notes.txt=mine")
      }
  })
}
