// Reads a book from the disk. It goes from one open folder to the next, so it follows no link, and
// it takes each folder's entries in the kernel's own order, which the usual listing calls sort
// away.
import io
import system
import unix { FileInfo }
import ./book { Location, Name }
import ./clues
import ./contents { Contents, Stray, StrayKind }
import ./mounts
import ./name_sorts { NameSort }

// A folder of books. `loose` is what it holds outside of them.
pub data Library { books: List<Name>, loose: Contents }

// Whether every listing, every look at an entry and every opening has worked.
spec fn disk_always_answered() -> Bool {
  (every FileInfo.read_folder(_) returned answer { answer is :ok(_) })
    and (every io.Folder.stat(_, _) returned answer { answer is not none })
    and io.Folder.stat never failed
    and io.Folder.subfolder never failed
    and io.Folder.open never failed
}

// Whether a file has been opened for each of these tracks.
spec fn were_opened(tracks: [Location]) -> Bool {
  io.Folder.open.calls.size == tracks.size and every track in tracks {
    any io.Folder.open(_, name) returned _ { name.bytes == system.escaped_name(track.name) }
  }
}

// Fails if any part of the book that isn't hidden can't be read.
pub fn read_book(folder: io.Folder) -> Contents {
  // No failure is swallowed. It leaves at least a stray, and a book with one is never ready.
  claim if succeeds and result.strays.size == 0 { disk_always_answered() }
  claim if succeeds and result.strays.size == 0 { were_opened(result.tracks) }
  claim if succeeds { result.has_only_audio() }

  entries = list(folder)
  read_entries(folder, entries, entries)
}

// Each folder that isn't hidden is a book. They're named in order, and aren't read yet.
pub fn read_library(folder: io.Folder) -> Library {
  claim if succeeds and result.loose.strays.size == 0 { disk_always_answered() }
  claim if succeeds and result.loose.strays.size == 0 { were_opened(result.loose.tracks) }
  claim if succeeds { result.loose.has_only_audio() }

  entries = list(folder)
  var books = entries.filter(entry => is_book(entry)).map(entry => entry.name)
  books.sort_with((a, b) => NameSort.number.is_before(a, b))
  Library {
    books,
    loose: read_entries(folder, entries.filter(entry => not is_book(entry)), entries),
  }
}

// The audio files that are directly in a folder, in listing order.
pub fn listed_audio(folder: io.Folder) -> List<Name> {
  list(folder).map(entry => entry.name).filter(name => contents.is_audio(name))
}

fn is_book(entry: unix.Entry) -> Bool {
  entry.kind == :folder and not contents.is_hidden(entry.name)
}

fn read_entries(folder: io.Folder, chosen: [unix.Entry], all: [unix.Entry]) -> Contents {
  top_names = all.map(entry => entry.name)
  var walk = Walk { found: Contents { top_names, file_system: mounts.file_system_of(folder) } }
  walk.visit(folder, chosen)
  walk.found
}

// Returns the entries in listing order, each with its kind.
fn list(folder: io.Folder) -> List<unix.Entry> {
  claim if succeeds { disk_always_answered() }

  var entries = match FileInfo.read_folder(folder.handle) {
    :ok(listed) => listed
    :failed(reason) => fail folder.error("", reason)
  }

  // Some file systems leave the kind out of a listing.
  for edit entry in entries {
    if entry.kind == :unknown { entry.kind = stat(folder, entry.name).kind }
  }

  entries
}

fn stat(folder: io.Folder, name: [u8]) -> system.Stat {
  text = system.decode_file_name(name)
  folder.stat(text) else fail folder.error(text, :missing)
}

// Only an opening shows this, since a mode doesn't say what an access list or a server allows.
fn can_open(folder: io.Folder, name: [u8]) -> Bool {
  _ = folder.open(system.decode_file_name(name)) catch _ { return false }
  true
}

// `above` has the names from the book's folder down to the one that's being read.
type Walk { found: Contents, above: List<Name> = [] }
  claim @found.has_only_audio()

fn Walk.visit(edit self, folder: io.Folder, entries: [unix.Entry]) {
  claim @found.strays.size >= old @found.strays.size
  claim @found.tracks.starts_with(old @found.tracks)
  claim if succeeds and @found.strays.size == old @found.strays.size {
    disk_always_answered() and were_opened(@found.tracks[old @found.tracks.size..])
  }

  tracks_before = @found.tracks.size
  for entry in entries {
    if entry.kind != :folder { @add_file(folder, entry) }
  }

  for entry in entries {
    if entry.kind == :folder { @add_folder(folder, entry.name) }
  }

  subfolders = entries
    .filter(entry => entry.kind == :folder and not @hides(entry.name))
    .map(entry => entry.name)
  for name in empty_parts(subfolders, @found.tracks[tracks_before..], @above.size) {
    @add_stray(:empty_folder, name)
  }
}

fn Walk.add_file(edit self, folder: io.Folder, entry: unix.Entry) {
  is_audio = contents.is_audio(entry.name)
  if @hides(entry.name) {
    if is_audio { @add_stray(:hidden_track, entry.name) }
  } else if entry.kind == :link {
    @add_stray(:link, entry.name)  // Whatever its name, it may lead to a folder of tracks.
  } else if is_audio and entry.kind != :file {
    @add_stray(:special_file, entry.name)
  } else if is_audio {
    seen = stat(folder, entry.name)
    if seen.size == 0 {
      @add_stray(:empty_track, entry.name)
    } else if not can_open(folder, entry.name) {
      @add_stray(:unreadable_track, entry.name)
    }

    track = Location { folders: @above, name: entry.name }
    @found.stats[track] = seen
    @found.tracks.push(track)
  } else if entry.kind == :file and contents.is_possible_track(entry.name) {
    @add_stray(:possible_track, entry.name)
  }
}

fn Walk.add_folder(edit self, parent: io.Folder, name: [u8]) {
  claim @found.strays.size >= old @found.strays.size
  claim @found.tracks.starts_with(old @found.tracks)
  claim if succeeds and @found.strays.size == old @found.strays.size {
    disk_always_answered() and were_opened(@found.tracks[old @found.tracks.size..])
  }

  depth = @above.size
  @enter(parent, name) catch e {
    @above.truncate(depth)
    if not @hides(name) { fail e }
    @add_stray(:closed_folder, name)
  }
}

fn Walk.enter(edit self, parent: io.Folder, name: [u8]) {
  claim @found.strays.size >= old @found.strays.size
  claim @found.tracks.starts_with(old @found.tracks)
  claim if succeeds and @found.strays.size == old @found.strays.size {
    disk_always_answered() and were_opened(@found.tracks[old @found.tracks.size..])
  }

  folder = parent.subfolder(system.decode_file_name(name))
  @above.push(name)
  @visit(folder, list(folder))
  _ = @above.pop()
}

fn Walk.hides(self, name: [u8]) -> Bool {
  contents.is_hidden(name) or @above.any(folder => contents.is_hidden(folder))
}

fn Walk.add_stray(edit self, kind: StrayKind, name: [u8]) {
  @found.strays.push(Stray { kind, location: Location { folders: @above, name } })
}

// Returns the subfolders that are named as part of the story, but have none of the tracks. Those
// are all that were found below the folder at this depth.
fn empty_parts(subfolders: [Name], tracks: [Location], depth: Size) -> List<Name> {
  if subfolders.is_empty() { return [] }
  holding = Set.of(tracks.filter_map(track => track.folders.get(depth)))
  empty = subfolders.filter(name => not holding.has(name))
  if empty.is_empty() { return [] }

  // "Heidi 3" is the next of "Heidi 1" and "Heidi 2", though "Heidi 2 Artwork" isn't.
  numbered = Set.of(tracks.filter_map(track => first_number(track.stem_at(depth))))
  titles = Set.of(numbered.map(number => number.0))
  empty.filter(name => {
    names_part_of_story(name)
      or (first_number(name) is some(number) and titles.has(number.0) and not numbered.has(number))
  })
}

// A name's first number, after the words before it.
fn first_number(stem: [u8]) -> (Text, Int)? {
  :count(count) = try clues.read(stem).first() else return none
  (count.lead_in, count.value)
}

// True of "Disc 3", "03" and "Epilogue", but not of "Artwork" or "Scans 2019".
fn names_part_of_story(name: [u8]) -> Bool {
  clues.read(name).any(clue => match clue {
    :label(_) => true
    :count(count) => count.unit != :number or count.lead_in.is_empty()
  })
}
