import file_details
import system { FakeDisk }
import ./helpers

with Fs, Disk, FileInfo, FileControl = disk_with_book()

fn disk_with_book() -> FakeDisk {
  var disk = FakeDisk.new()
  disk.write_file("book/CD1/1.mp3", "one")
  disk.write_file("book/Epilogue.mp3", "two")
  disk.write_file("card/notes.txt", "mine")
  disk
}

fn put(name: Str = "Heidi") -> Placement {
  plan = Plan {
    tracks: helpers.locations("CD1/1.mp3 | Epilogue.mp3"),
    names: [copy "01.mp3".bytes, copy "02.mp3".bytes],
    order_file: copy "order".bytes,
  }

  open("card").put(name, io.Folder.open_to_read("book"), plan)
}

// All that's on the card, with what each file holds.
fn on_card() -> Text {
  io
    .walk("card", _ => true)
    .map(entry => {
      if entry.stat.kind == :file { "{entry.name}={io.read_text(entry.path)}" } else { entry.name }
    })
    .join(" ")
}

const untouched = "notes.txt=mine"
const whole = "Heidi Heidi/01.mp3=one Heidi/02.mp3=two Heidi/playorder.txt=order notes.txt=mine"

test "a copy is whole, and survives a power cut" {
  expect put() == :copied
  Disk.restart(each(0..10))
  expect on_card() == whole
}

test "anything that has the name, in any case, is left alone" {
  Fs.write_file(each("card/Héidi", "card/HÉIDI", "card/héidi/01.mp3"), "mine")
  before = on_card()
  expect put("Héidi") == :name_taken
  expect on_card() == before
}

test "no book gets the name that the next run would remove" {
  expect put(each(".playorder-unfinished", ".PlayOrder-Unfinished")) == :name_taken
}

test "what a killed run left is removed, but not a file or a link of that name" {
  Fs.write_file("card/.playorder-unfinished/01.mp3", "o")
  _ = open("card")
  expect on_card() == untouched

  if each(true, false) {
    Fs.write_file("card/.playorder-unfinished", "mine")
  } else {
    file_details.make_symlink(".", "card/.playorder-unfinished")
  }

  before = on_card()
  expect put() fails io.Error { .. }
  expect on_card() == before
}

test "a full card keeps nothing of the book" {
  Fs.free_bytes = each(0..11)
  expect put() fails io.Error { reason: :full, .. }
  expect on_card() == untouched
}

test "whichever call to the disk fails, the copy is whole or nothing of it is left" {
  call = each(0..=100)
  Fs.failing_calls = [call]
  placement: Placement? = put() catch _ { none }
  if call == 100 { expect Fs.failing_calls.size == 1 }  // So no call was left out.
  Fs.failing_calls = []
  expect placement is none | some(:copied)
  expect on_card() == if placement is none { untouched } else { whole }
}

test "after a power cut at any point, the book's folder is whole or absent" {
  changes = each(0..=20)
  Disk.power_loss_after = changes
  placement: Placement? = put() catch _ { none }
  if changes == 20 { expect placement == :copied }  // So no point was left out.
  Disk.restart(each(0..10))
  _ = open("card")
  expect on_card() == whole or (placement is none and on_card() == untouched)
}
