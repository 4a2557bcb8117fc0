import file_details
import system { FakeDisk }
import ./helpers

with Fs, Disk, FileInfo, FileControl = FakeDisk.new()

// The fake disk lists the newest entry first, so this makes them in the opposite order.
fn make_listed(paths: Str) {
  for path in reverse paths.split_text(" | ").list() { Fs.write_file("book/{path}", "sound") }
}

fn read() -> Contents { read_book(io.Folder.open_to_read("book")) }

fn tracks_read() -> Text {
  read().tracks.map(track => helpers.path_of(track)).join(" | ")
}

fn strays_read() -> List<Text> {
  read().strays.map(stray => "{stray.kind.name} {helpers.path_of(stray.location)}").sorted()
}

test "tracks come in listing order, with a folder's own before its subfolders'" {
  make_listed("CD2/2.mp3 | CD2/1.mp3 | b.MP3 | cover.jpg | CD1/1.ogg | a.m4b | mp3")
  expect tracks_read() == "b.MP3 | a.m4b | CD2/2.mp3 | CD2/1.mp3 | CD1/1.ogg"
  expect strays_read().is_empty()
  expect read().top_names.size == 6
}

test "hidden tracks are strays, and not part of the book" {
  make_listed("1.mp3 | ._1.mp3 | .DS_Store | .Trashes/501/old.mp3 | __MACOSX/1.mp3")
  expect tracks_read() == "1.mp3"
  expect strays_read()
    == ["hidden_track .Trashes/501/old.mp3", "hidden_track ._1.mp3", "hidden_track __MACOSX/1.mp3"]
}

test "links, pipes, empty tracks and empty discs are strays" {
  make_listed("CD1/1.mp3 | CD2/cover.jpg | Scans 2019/front.jpg")
  io.save("book/CD1/2.mp3", "")
  file_details.make_symlink("CD1", "book/CD3")
  file_details.make_pipe("book/CD1/3.mp3", 0o600)
  expect tracks_read() == "CD1/2.mp3 | CD1/1.mp3"
  expect strays_read()
    == ["empty_folder CD2", "empty_track CD1/2.mp3", "link CD3", "special_file CD1/3.mp3"]
}

test "an empty folder that's named for a format isn't part of the story" {
  make_listed("1.mp3 | m4a/cover.jpg | MP3/cover.jpg")
  expect strays_read().is_empty()
}

test "a disc that can't be read fails the book" {
  make_listed("CD1/1.mp3 | CD2/1.mp3")
  file_details.chmod("book/CD2", 0)
  expect read() fails io.Error { reason: :denied, .. }
}

test "a listing that fails partway fails the book" {
  make_listed("1.mp3")
  FileInfo.read_folder.answer_next(:failed(:other))
  expect read() fails io.Error { reason: :other, .. }
}

test "a hidden folder that can't be read is reported, and the rest is read" {
  make_listed(".Trashes/501/old.mp3 | CD1/1.mp3")
  file_details.chmod("book/.Trashes/501", 0)
  expect tracks_read() == "CD1/1.mp3"
  expect strays_read() == ["closed_folder .Trashes/501"]
}

test "kinds that a listing leaves out are looked up" {
  make_listed("CD1/1.mp3")
  FileInfo.read_folder.answer_next(:ok([unix.Entry { name: copy "CD1".bytes, kind: :unknown }]))
  expect tracks_read() == "CD1/1.mp3"
}

table FolderName | text: Str  | is_hidden: Bool {
  disc           | "CD1"      | false
  label          | "Epilogue" | false
  artwork        | "Artwork"  | false
  dotted         | ".Trashes" | true
  system         | "__MACOSX" | true
}

table FileName | text: Str   | is_audio: Bool | is_hidden: Bool {
  first        | "1.mp3"     | true           | false
  second       | "2.FLAC"    | true           | false
  fork         | "._1.mp3"   | true           | true
  cover        | "cover.jpg" | false          | false
}

type FolderNames = List<FolderName> where it.size <= 3
data File { folders: FolderNames, name: FileName }
type Tree = List<File> where 1 <= it.size <= 8

fn path_to(folders: [FolderName]) -> Text { folders.map(folder => "{folder.text}/").join("") }
fn File.path(self) -> Text { path_to(@folders) + @name.text }
fn File.is_hidden(self) -> Bool { @name.is_hidden or @folders.any(folder => folder.is_hidden) }

// Makes the files, and returns them without repeats.
fn make_tree(tree: Tree) -> List<File> {
  files = Set.of(tree).keys()
  for file in files { Fs.write_file("book/{file.path()}", "sound") }
  files
}

// What a player that follows the listing plays below a folder, going by the disk's own answers.
fn listed_tracks(above: Str, tracks: [Text]) -> List<Text> {
  folder = io.Folder.open_to_read(system.any_path("book/{above}"))
  :ok(entries) = FileInfo.read_folder(folder.handle) else panic("the disk has no faults")
  var played = entries.map(entry => above + entry.text()).filter(path => tracks.has(path))
  for entry in entries {
    if entry.kind == :folder { played += listed_tracks("{above}{entry.text()}/", tracks) }
  }

  played
}

test "each audio file in a tree is a track, in listing order, or else a hidden one" (tree: Tree) {
  audio = make_tree(tree).filter(file => file.name.is_audio)
  tracks = audio.filter(file => not file.is_hidden()).map(file => file.path())
  played = read().tracks.map(track => helpers.path_of(track))
  expect played.sorted() == tracks.sorted()
  expect played == listed_tracks("", tracks)
  expect strays_read().filter(stray => stray.starts_with("hidden_track"))
    == audio.filter(file => file.is_hidden()).map(file => "hidden_track {file.path()}").sorted()
}

test "every entry of a book's or a library's own folder is a name that's in use" (tree: Tree) {
  _ = make_tree(tree)
  names = io.list_names("book").map(name => copy name.bytes).sorted()
  expect read().top_names.sorted() == names
  expect read_library(io.Folder.open_to_read("book")).loose.top_names.sorted() == names
}

test "any folder that's closed fails the book, or is reported if it's hidden" (tree: Tree, at: u8) {
  files = make_tree(tree)
  folders = files[Int(at) % files.size].folders
  closed = folders.first_items(1 + Int(at) % 3)
  path = path_to(closed).trim_suffix("/")
  file_details.chmod(system.any_path("book/{path}"), 0)
  if closed.any(folder => folder.is_hidden) {
    expect strays_read().has("closed_folder {path}")
  } else {
    expect read() fails io.Error { reason: :denied, .. }
  }
}

test "whichever call to the disk fails, the book fails or a stray says so" (tree: Tree) {
  _ = make_tree(tree)
  whole = read()
  var calls = 0
  loop {
    Fs.failing_calls = [calls]
    found: Contents? = read() catch _ { none }
    if not Fs.failing_calls.is_empty() { break }  // The read ended before that call.
    if found is some(partial) {
      expect partial.tracks == whole.tracks
      expect partial == whole or partial.strays.any(stray => {
        stray.kind == :closed_folder
          or (stray.kind == :unreadable_track and whole.tracks.has(stray.location))
      })
    }

    calls += 1
  }

  expect calls > whole.tracks.size
}

test "a track that's gone by the time it's looked at fails the book" {
  make_listed("1.mp3")
  kind = each(system.FileKind.file, :unknown)
  FileInfo.read_folder.answer_next(:ok([unix.Entry { name: copy "2.mp3".bytes, kind }]))
  expect read() fails io.Error { reason: :missing, .. }
}

test "an empty folder with a label is part of the story" {
  make_listed("1.mp3 | Epilogue/cover.jpg")
  expect strays_read() == ["empty_folder Epilogue"]
}

test "an empty folder that's numbered like the others is part of the story" {
  make_listed("Heidi 1/01.mp3 | Heidi 2/01.mp3 | Heidi 3/cover.jpg")
  expect strays_read() == ["empty_folder Heidi 3"]
}

// The ways in which a book's discs are named. A # is the disc's number.
table DiscName | pattern: Str {
  bare         | "#"
  marked       | "Disc #"
  title_first  | "Heidi #"
  in_brackets  | "The Jungle Book - (#)"
  title_last   | "Heidi # - The Storm"
  initial      | "D#"
  with_a_total | "Heidi # of 4"
}

type HasTracks = List<Bool> where it.size <= 3

test "just the discs that have no tracks are empty folders" (
  naming: DiscName,
  later_discs: HasTracks,
  first_is_a_file: Bool,
  is_nested: Bool,
) {
  above = if is_nested { "Audio/" } else { "" }
  first = naming.pattern.replace("#", "1") + if first_is_a_file { ".mp3" } else { "/1.mp3" }
  for path in [first, "Scans 1/front.jpg", "Scans 2/back.jpg", "Heidi 1 Artwork/cover.jpg"] {
    make_listed(above + path)
  }

  var expected = List<Text>()
  for index, has_tracks in later_discs {
    folder = above + naming.pattern.replace("#", "{index + 2}")
    make_listed(if has_tracks { "{folder}/1.mp3" } else { "{folder}/cover.jpg" })
    if not has_tracks { expected.push("empty_folder {folder}") }
  }

  expect strays_read() == expected
}

// Files that may hold some of the story, though they aren't tracks, and files that only look so.
table Ending  | text: Str         | may_be_story: Bool {
  aa          | ".aa"             | true
  aax         | ".aax"            | true
  aaxc        | ".aaxc"           | true
  amr         | ".amr"            | true
  m4p         | ".m4p"            | true
  mka         | ".mka"            | true
  mp4         | ".mp4"            | true
  webm        | ".webm"           | true
  part        | ".mp3.part"       | true
  crdownload  | ".mp3.crdownload" | true
  checksum    | ".mp4.md5"        | false
  longer_word | ".partial"        | false
  no_dot      | " part"           | false
}

data OtherFile { folders: FolderNames, is_dotted: Bool, is_capitals: Bool }

test "a file that may hold some of the story is a stray, wherever it is, unless it's hidden" (
  tree: Tree,
  other: OtherFile,
) {
  _ = make_tree(tree)
  ending = each(Ending.all)
  name = if other.is_dotted { "._3{ending.text}" } else { "3{ending.text}" }
  path = path_to(other.folders) + if other.is_capitals { name.upper_ascii() } else { name }
  tracks = read().tracks
  make_listed(path)

  is_hidden = other.is_dotted or other.folders.any(folder => folder.is_hidden)
  expect strays_read().filter(stray => stray.ends_with(path))
    == if ending.may_be_story and not is_hidden { ["possible_track {path}"] } else { [] }
  expect read().tracks == tracks
}

test "only a regular file is a possible track" {
  make_listed("Heidi.mp4/1.mp3")
  file_details.make_symlink("Heidi.mp4", "book/2.mp4")
  file_details.make_pipe("book/3.mp4", 0o600)
  expect strays_read() == ["link 2.mp4"]
}

data Access { can_read: Bool, has_bytes: Bool }

test "just the tracks that have bytes and can't be opened are unreadable, and they stay tracks" (
  drawn: List<(File, Access)>,
) {
  files = Map.of_pairs(drawn.first_items(8))
  make_listed("cover.png")
  for file, access in files {
    Fs.write_file("book/{file.path()}", if access.has_bytes { "sound" } else { "" })
  }

  tracks = read().tracks
  var expected = List<Text>()
  for file, access in files {
    if access.can_read { continue }
    file_details.chmod(system.any_path("book/{file.path()}"), 0o200)
    if access.has_bytes and file.name.is_audio and not file.is_hidden() {
      expected.push("unreadable_track {file.path()}")
    }
  }

  expect strays_read().filter(stray => stray.starts_with("unreadable_track")) == expected.sorted()
  expect read().tracks == tracks
}
