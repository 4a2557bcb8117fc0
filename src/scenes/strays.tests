// What's in a book's folder that shouldn't be, or can't be played.
import file_details
import server/scenarios { CommandResult, run_command }
import ./stage { with_files }

test "a last chapter in another format is a possible track" with scenarios {
  with_files("Heidi/01.mp3 | Heidi/02.mp3 | Heidi/03.mp4 | Heidi/cover.jpg", () => {
    stdout = """
      Heidi: needs fixing
        Possible track: "03.mp4" (it may be part of the story, so convert, finish or remove it)
        Player by number: plays in order
        Intended order:
          1  01.mp3
          2  02.mp3


      """
    expect run_command("--player number Heidi") == CommandResult { exit_code: 1, stdout }
  })
}

test "an unfinished download is a possible track, but a checksum or a hidden file isn't"
    with scenarios {
  paths = [
    "Heidi/CD1/01.mp3",
    "Heidi/CD1/01.mp3.md5",
    "Heidi/CD2/01.mp3",
    "Heidi/CD2/02.mp3.PART",
    "Heidi/CD2/._02.mp4",
  ]

  with_files(paths.join(" | "), () => {
    stdout = """
      Heidi: needs fixing
        Possible track: "CD2/02.mp3.PART" (it may be part of the story, so convert, finish or remove it)
        Player by number: plays in order
        Intended order:
          1  CD1/01.mp3
          2  CD2/01.mp3


      """
    expect run_command("--player number Heidi") == CommandResult { exit_code: 1, stdout }
  })
}

test "JSON has a possible track as a stray, even outside a library's books" with scenarios {
  with_files("all/Heidi/1.mp3 | all/Bambi.aax", () => {
    result = run_command("--json --library all")
    expect result.stdout.lines()[1].contains(`[{"kind":"possible_track","path":"Bambi.aax"}]`)
    expect result.exit_code == 1
  })
}

test "a track that can't be opened keeps its place, and its book needs fixing" with scenarios {
  with_files("Heidi/01.mp3 | Heidi/02.mp3 | Heidi/03.mp3", () => {
    scenarios.main_host().edit_disk(disk => {
      with Fs, Disk, FileInfo, FileControl = edit disk { file_details.chmod("Heidi/02.mp3", 0o200) }
    })

    stdout = """
      Heidi: needs fixing
        Unreadable track: "02.mp3" (it can't be opened, so it can't be copied)
        Player by number: plays in order
        Intended order:
          1  01.mp3
          2  02.mp3
          3  03.mp3


      """
    expect run_command("--player number Heidi") == CommandResult { exit_code: 1, stdout }
    expect run_command("--json Heidi").stdout
      .contains(`"strays":[{"kind":"unreadable_track","path":"02.mp3"}]`)
  })
}
