import file_details
import system { FakeDisk }
import ./helpers
import ./survey

with Fs, Disk, FileInfo, FileControl = disk_with_book()

fn disk_with_book() -> FakeDisk {
  var disk = FakeDisk.new()
  disk.write_file("book/CD1/1.mp3", "one")
  disk.write_file("book/Epilogue.mp3", "two")
  disk.write_file("card/notes.txt", "mine")
  disk
}

fn planned() -> Plan {
  book = io.Folder.open_to_read("book")
  tracks = [("01.mp3", "CD1/1.mp3"), ("02.mp3", "Epilogue.mp3")].map(((name, path)) => {
    PlannedFile { name: name.bytes, source: :track(helpers.location(path), book.open(path).stat()) }
  })

  order_file = PlannedFile { name: "playorder.txt".bytes, source: :text("order".bytes) }
  Plan { files: tracks + [order_file] }
}

fn put(name: Str = "Heidi") -> Placement {
  open("card").put(name, Copier { book: io.Folder.open_to_read("book"), plan: planned() })
}

// All that's on the card, with what each file holds.
fn on_card() -> Text {
  io
    .walk("card", _ => true)
    .map(entry => {
      if entry.stat.kind == :file { "{entry.name}={io.read_text(entry.path)}" } else { entry.name }
    })
    .join(" ")
}

const untouched = "notes.txt=mine"
const whole = "Heidi Heidi/01.mp3=one Heidi/02.mp3=two Heidi/playorder.txt=order notes.txt=mine"

test "a copy is whole, and survives a power cut" {
  expect put() == :copied
  Disk.restart(each(0..10))
  expect on_card() == whole
}

test "anything that has the name, in any case, is left alone" {
  Fs.write_file(each("card/Héidi", "card/HÉIDI", "card/héidi/01.mp3"), "mine")
  before = on_card()
  expect put("Héidi") == :name_taken
  expect on_card() == before
}

test "no book gets the name that the next run would remove" {
  expect put(each(".playorder-unfinished", ".PlayOrder-Unfinished")) == :name_taken
}

test "what a killed run left is removed, but not a file or a link of that name" {
  Fs.write_file("card/.playorder-unfinished/01.mp3", "o")
  _ = open("card")
  expect on_card() == untouched

  if each(true, false) {
    Fs.write_file("card/.playorder-unfinished", "mine")
  } else {
    file_details.make_symlink(".", "card/.playorder-unfinished")
  }

  before = on_card()
  expect put() fails io.Error { .. }
  expect on_card() == before
}

test "a full card keeps nothing of the book" {
  Fs.free_bytes = each(0..11)
  expect put() fails io.Error { reason: :full, .. }
  expect on_card() == untouched
}

test "whichever call to the disk fails, the copy is whole or nothing of it is left" {
  call = each(0..=100)
  Fs.failing_calls = [call]
  placement: Placement? = put() catch _ { none }
  if call == 100 { expect Fs.failing_calls.size == 1 }  // So no call was left out.
  Fs.failing_calls = []
  expect placement is none | some(:copied)
  expect on_card() == if placement is none { untouched } else { whole }
}

test "after a power cut at any point, the book's folder is whole or absent" {
  changes = each(0..=20)
  Disk.power_loss_after = changes
  placement: Placement? = put() catch _ { none }
  if changes == 20 { expect placement == :copied }  // So no point was left out.
  Disk.restart(each(0..10))
  _ = open("card")
  expect on_card() == whole or (placement is none and on_card() == untouched)
}

test "a copy that's already there needs no room" {
  expect put() == :copied
  Fs.free_bytes = 0
  expect put() == :already_there
  expect on_card() == whole
}

test "a folder that differs from the copy in any way is taken" {
  expect put() == :copied
  path = each("01.mp3", "02.mp3", "playorder.txt")
  folder = io.Folder.open_to_edit("card/Heidi")
  bytes = folder.read(path)
  match each("removed", "renamed", "changed", "longer", "shorter", "extra", "folder", "link") {
    "removed" => folder.remove(path)
    "renamed" => folder.rename(path, path.upper_ascii())
    "changed" => folder.save(path, bytes.upper_ascii())
    "longer" => folder.save(path, bytes + bytes)
    "shorter" => folder.save(path, bytes[..2])
    "extra" => folder.save(".{path}", bytes)
    "folder" => folder.make_folders("Extras")
    else => {
      io.rename("card/Heidi/{path}", "card/moved")
      file_details.make_symlink("../moved", "card/Heidi/{path}")
    }
  }

  before = on_card()
  expect put() == :name_taken
  expect on_card() == before
}

test "a link to a copy isn't one, and nor is a copy in another case, unless the card ignores case" {
  expect put("HEIDI") == :copied
  expect put() == :name_taken
  file_details.make_symlink("HEIDI", "card/Bambi")
  expect put("Bambi") == :name_taken
  Fs.ignores_case = true
  expect put() == :already_there
}

test "every byte of a long track is copied and compared" {
  var sound = List.filled_by(2 * chunk_bytes + 1, at => u8(at % 251))
  Fs.write_file("book/Epilogue.mp3", sound)
  expect put() == :copied
  expect io.read("card/Heidi/02.mp3") == sound
  expect put() == :already_there

  sound[each(0, chunk_bytes - 1, chunk_bytes, 2 * chunk_bytes)] = 255
  Fs.write_file("card/Heidi/02.mp3", sound)
  expect put() == :name_taken
}

fn offer(surveyed: Survey) -> CopyResult {
  open("card").offer(io.Folder.open_to_read("book"), surveyed, is_loose: false, keep_names: false)
}

test "a book that has changed since its survey fails, even if the card has it already" {
  surveyed = survey.of(folders.read_book(io.Folder.open_to_read("book")), [:number])
  if each(false, true) { _ = offer(surveyed) }
  before = on_card()
  if each(false, true) {
    io.open_to_write("book/CD1/1.mp3").resize(0)
  } else {
    io.rename("book/CD1", "moved")
    io.make_folders("book/CD1")
    file_details.copy_with_times("moved/1.mp3", "book/CD1/1.mp3")
  }

  expect offer(surveyed) fails io.Error { reason: :changed, .. }
  expect on_card() == before
}

test "a track that's been played since its survey is copied" {
  surveyed = survey.of(folders.read_book(io.Folder.open_to_read("book")), [:number])
  modified = io.open("book/Epilogue.mp3").stat().modified
  later = system.FileTime.from_seconds(modified.seconds + 60)
  file_details.set_times("book/Epilogue.mp3", modified, accessed: later)
  expect offer(surveyed) is :placed(Placed { placement: :copied, .. })
}

test "the last look at a copy goes by its bytes, and covers its order file" {
  (card, book, plan) = (open("card"), io.Folder.open_to_read("book"), planned())
  copier = Copier { book, plan }
  (folder, stats) = card.write_unfinished(copier)
  name = each("01.mp3", "02.mp3", "playorder.txt")
  bytes = folder.read(name)
  folder.save(name, bytes)  // It's another file now, as a renumbered one seems to be.
  folder.save("Thumbs.db", "no track")
  card.check_unfinished(stats, copier)

  if each(true, false) { folder.remove(name) } else { folder.open_to_write(name).resize(2) }
  expect card.check_unfinished(stats, copier) fails io.Error { reason: :missing | :changed, .. }
}

fn lies(card: Str, folder: Str) -> Bool {
  file_details.make_symlink("book/CD1", "disc")
  file_details.make_symlink("../card", "book/outside")
  Fs.write_file("bookcase/notes.txt", "mine")
  lies_in(system.any_path(card), system.any_path(folder))
}

test lies {
  "book", "book/"            => true
  "book/CD1", "."            => true
  "card/../book/CD1", "book" => true
  "disc", "book"             => true
  "disc/..", "book"          => true
  "book/CD1", "disc"         => true
  "book/../card", "book"     => false
  "book/outside", "book"     => false
  "bookcase", "book"         => false
  ".", "book"                => false
  "card", "lost"             => false
  "card", "card/notes.txt/x" => false
}

test "a card is found in a folder that has two paths, or that can't be listed" {
  Fs.ignores_case = true
  expect lies_in("BOOK", "book") and lies_in("BOOK/CD1", "book")
  file_details.chmod("book", 0o100)
  expect lies_in("book/CD1", "book")
  expect not lies_in("card", "book")
  file_details.chmod("book", 0)
  expect not lies_in("card", "book/CD1")
}
