import file_details
import system { FakeDisk }
import ./helpers

with Fs, Disk, FileInfo, FileControl = FakeDisk.new()

// The fake disk lists the newest entry first, so this makes them in the opposite order.
fn make_listed(paths: Str) {
  for path in reverse paths.split_text(" | ").list() { Fs.write_file("book/{path}", "sound") }
}

fn read() -> Contents { read_book(io.Folder.open_to_read("book")) }

fn tracks_read() -> Text {
  read().tracks.map(track => helpers.path_of(track)).join(" | ")
}

fn strays_read() -> List<Text> {
  read().strays.map(stray => "{stray.kind.name} {helpers.path_of(stray.location)}").sorted()
}

test "tracks come in listing order, with a folder's own before its subfolders'" {
  make_listed("CD2/2.mp3 | CD2/1.mp3 | b.MP3 | cover.jpg | CD1/1.ogg | a.m4b | mp3")
  expect tracks_read() == "b.MP3 | a.m4b | CD2/2.mp3 | CD2/1.mp3 | CD1/1.ogg"
  expect strays_read().is_empty()
  expect read().top_names.size == 6
}

test "hidden tracks are strays, and not part of the book" {
  make_listed("1.mp3 | ._1.mp3 | .DS_Store | .Trashes/501/old.mp3 | __MACOSX/1.mp3")
  expect tracks_read() == "1.mp3"
  expect strays_read()
    == ["hidden_track .Trashes/501/old.mp3", "hidden_track ._1.mp3", "hidden_track __MACOSX/1.mp3"]
}

test "links, pipes, empty tracks and empty discs are strays" {
  make_listed("CD1/1.mp3 | CD2/cover.jpg | Scans 2019/front.jpg")
  io.save("book/CD1/2.mp3", "")
  file_details.make_symlink("CD1", "book/CD3")
  file_details.make_pipe("book/CD1/3.mp3", 0o600)
  expect tracks_read() == "CD1/2.mp3 | CD1/1.mp3"
  expect strays_read()
    == ["empty_folder CD2", "empty_track CD1/2.mp3", "link CD3", "special_file CD1/3.mp3"]
}

test "an empty folder that's named for a format isn't part of the story" {
  make_listed("1.mp3 | m4a/cover.jpg | MP3/cover.jpg")
  expect strays_read().is_empty()
}

test "a disc that can't be read fails the book" {
  make_listed("CD1/1.mp3 | CD2/1.mp3")
  file_details.chmod("book/CD2", 0)
  expect read() fails io.Error { reason: :denied, .. }
}

test "a listing that fails partway fails the book" {
  make_listed("1.mp3")
  FileInfo.read_folder.answer_next(:failed(:other))
  expect read() fails io.Error { reason: :other, .. }
}

test "a hidden folder that can't be read is reported, and the rest is read" {
  make_listed(".Trashes/501/old.mp3 | CD1/1.mp3")
  file_details.chmod("book/.Trashes/501", 0)
  expect tracks_read() == "CD1/1.mp3"
  expect strays_read() == ["closed_folder .Trashes/501"]
}

test "kinds that a listing leaves out are looked up" {
  make_listed("CD1/1.mp3")
  FileInfo.read_folder.answer_next(:ok([unix.Entry { name: copy "CD1".bytes, kind: :unknown }]))
  expect tracks_read() == "CD1/1.mp3"
}
