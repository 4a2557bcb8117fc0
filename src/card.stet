// Puts books on the card. No other module changes anything on a disk.
import io
import system
import unix { FileInfo }
import ./book { Location }
import ./contents
import ./copies { Listing, CopyResult, Placed, Placement, Plan, PlannedFile, Source }
import ./folders
import ./renames
import ./survey { Survey }

// A copy is made in this hidden folder, and gets its own name in one step. Only the run whose turn
// it is uses it, so whatever is there as a turn starts was left by a run that didn't finish.
const unfinished = ".playorder-unfinished"

const chunk_bytes = 1 << 16

pub type Card { folder: io.Folder }

// Writes and checks one book's copy. `book` is the folder that its tracks are read from.
type Copier { book: read io.Folder, plan: read Plan }

// A planned file's source, once it's ready to be read.
type Opened = track(io.File) | text(List<u8>)

// Whether the card is this folder or lies inside it, by whatever path. What can't be read of the
// folder is left for its survey to report.
pub fn lies_in(card: Path, folder: Path) -> Bool {
  own = io.stat(card) else return false
  is_below = io.is_within(card, folder) catch e {
    if e.reason is not (:missing | :not_folder | :denied | :invalid) { fail e }
    false
  }

  if is_below { return true }

  // Paths don't show it if a folder is mounted in two places, or if its disk ignores case.
  top = (io.stat(folder) catch _ { none }) else return false
  below = io.walk(folder, enter: _ => true, on_failure: (_, _) => {}) catch _ { [] }
  top.is_same_file(own) or below.any(entry => entry.stat.is_same_file(own))
}

// Removes what a killed run left.
pub fn open(path: Path) -> Card {
  card = Card { folder: io.Folder.open_to_edit(path) }
  _turn = card.folder.lock()
  card.remove_unfinished()
  card
}

// Copies the book that was surveyed in this folder, if it may be copied and its name is free.
pub fn Card.offer(
  self,
  book: io.Folder,
  surveyed: Survey,
  is_loose: Bool,
  keep_names: Bool,
) -> CopyResult {
  // A copy only plays by listing if the card, when it was asked, listed just the planned order.
  claim if succeeds
      and result is :placed(placed)
      and placed.listing is some(listing)
      and listing.jump is none {
    any copies.plan(_, _, _) returned plan {
      last folders.listed_audio returned listed and listed == plan.track_names()
    }
  }

  // Whether names were kept is told just of a copy that's on the card, and only if that was asked.
  claim if succeeds and result is :placed(placed) {
    (placed.names_kept is not none) == (keep_names and placed.placement != :name_taken)
  }

  // They're only said to be kept if what was put on the card had every track's own.
  claim if succeeds and result is :placed(placed) and placed.names_kept == true {
    any Card.put(_, _, copier) returned placement {
      placement != :name_taken
        and renames.own_names(copier.plan.tracks()) == copier.plan.track_names()
    }
  }

  plan = copies.plan(surveyed, is_loose, keep_names) catch refusal { return :refused(refusal) }
  name = system.decode_file_name(renames.folder_name(own_name(book)))
  path = system.raw_name_bytes("{@folder.name.trim_suffix("/")}/{name}")
  placement = @put(name, Copier { book, plan })
  if placement == :name_taken { return :placed(Placed { path, placement }) }

  listing = if surveyed.has_tried(:listing) { @read_listing(name, plan) } else { none }
  :placed(Placed { path, placement, names_kept: plan.names_kept, listing })
}

// Creating files in order doesn't make every file system list them so, and so this asks the card.
fn Card.read_listing(self, name: Str, plan: Plan) -> Listing {
  listed = folders.listed_audio(@folder.subfolder(name))
  copies.listing_of(plan.track_names(), listed) else fail @folder.error(name, :changed)
}

// The path that was given for a folder needn't end in its name, as "." doesn't.
fn own_name(folder: io.Folder) -> List<u8> {
  match FileInfo.real_path_of(folder.handle) {
    :ok(path) => system.raw_name_bytes(path.cut_last('/').1 else path)
    :failed(reason) => fail folder.error("", reason)
  }
}

fn Card.put(self, name: Str, copier: Copier) -> Placement {
  _turn = @folder.lock()
  @remove_unfinished()
  if @holds(name, copier) {
    @folder.sync()  // The run that named it may have been killed before it flushed that name.
    return :already_there
  }

  if @is_taken(name) { :name_taken } else { @add(name, copier) }
}

fn Card.remove_unfinished(self) {
  if @folder.stat(unfinished)?.kind == :folder { @folder.remove_tree(unfinished) }
}

// Whether this is a folder with just what a copy would have, byte for byte.
fn Card.holds(self, name: Str, copier: Copier) -> Bool {
  if @folder.stat(name)?.kind != :folder { return false }
  folder = @folder.subfolder(name)
  entries = folder.list()
  if entries.any(entry => entry.stat.kind != :file) { return false }
  names = copier.plan.files.map(planned => name_of(planned))
  if Set.of(entries.map(entry => entry.name)) != Set.of(names) { return false }

  for planned in copier.plan.files {
    if not copier.has_bytes_of(planned.source, folder.open(name_of(planned))) { return false }
  }

  true
}

fn name_of(planned: PlannedFile) -> Text { system.decode_file_name(planned.name) }

fn Card.is_taken(self, name: Str) -> Bool {
  wanted = renames.caseless(name)
  wanted == unfinished or @folder.list_names().any(other => renames.caseless(other) == wanted)
}

fn Card.add(self, name: Str, copier: Copier) -> Placement {
  // A copy is only named once each of its files has been written and flushed, and then its folder.
  claim before io.Folder.rename_new(_, _, _, _, _) {
    io.Folder.create_new.calls.size == copier.plan.files.size
      and io.File.sync.calls.size == io.Folder.create_new.calls.size
      and io.Folder.sync returned _
      and io.File.add never failed
      and io.File.sync never failed
      and io.Folder.create_new never failed
  }

  // Each track's file was seen to be the one that was surveyed, with the same size and time.
  claim before io.Folder.rename_new(_, _, _, _, _) {
    every file in copier.plan.files {
      if file.source is :track(_, surveyed) {
        any io.File.stat(_) returned seen { seen == surveyed }
      }
    }
  }

  // Nothing that was flushed is taken to be there still. The card is asked afterward.
  claim before io.Folder.rename_new(_, _, _, _, _) {
    after io.Folder.sync(_, _) returned _ { io.Folder.list(path: unfinished) returned _ }
  }

  claim if succeeds and result == :copied { io.Folder.rename_new(to: name) returned _ }

  written = {
    (folder, stats) = @write_unfinished(copier)
    @check_unfinished(stats, copier)
    folder
  } catch e {
    @remove_unfinished() catch _ {}  // The first failure is the one to report.
    fail e
  }

  @folder.rename_new(unfinished, name) catch e {
    // It may have moved, and only the flush have failed. It mustn't lose a track under its name.
    if @folder.stat(name) is some(found) and written.stat()?.is_same_file(found) == true {
      @folder.rename_new(name, unfinished)
    }

    @remove_unfinished()
    if e.reason == :exists { return :name_taken }
    fail e
  }

  :copied
}

// Returns the folder once all of it has been flushed, and each file's Stat as it was read back. A
// FAT card lists files as they were created, so each is created in its turn and under its own name,
// and not saved under a temporary one.
fn Card.write_unfinished(self, copier: Copier) -> (io.Folder, List<system.Stat>) {
  claim if succeeds {
    every file in copier.plan.files {
      any io.Folder.create_new(_, path, _) returned _ {
        path.bytes == system.escaped_name(file.name)
      }
    }
  }

  @folder.make_folders(unfinished, durable: false)
  folder = @folder.subfolder(unfinished)
  var stats = List<system.Stat>()
  for planned in copier.plan.files {
    (name, opened) = (name_of(planned), copier.open(planned.source))
    file = folder.create_new(name, replacing: none)
    match opened {
      :track(track) => track.read_with(chunk => file.add(chunk))
      :text(text) => file.add(text)
    }

    file.sync()
    stats.push(copier.read_back(planned.source, folder.open(name)))
  }

  folder.sync()
  (folder, stats)
}

// Fails unless the folder that's about to be named has each file as it was read back, and no other
// track. Other programs ignore the lock, and a long copy gives them time.
fn Card.check_unfinished(self, stats: [system.Stat], copier: Copier) {
  var found = Map.of(@folder.list(unfinished), entry => (entry.name, entry.stat))
  for position, planned in copier.plan.files {
    name = name_of(planned)

    // FAT may renumber a file that nobody has touched, so its bytes have the last word.
    if found.swap_remove(name) != stats[position] {
      _ = copier.read_back(planned.source, @folder.open("{unfinished}/{name}"))
    }
  }

  for name, _ in found {
    if contents.is_audio(name) { fail @folder.error("{unfinished}/{name}", :changed) }
  }
}

// Returns the Stat of a file of the copy, or fails if its bytes are wrong. Its size wouldn't show
// that, since a file that's cut short just before a write gets a hole in place of what it lost.
fn Copier.read_back(self, source: Source, file: io.File) -> system.Stat {
  stat = file.stat()
  if not @has_bytes_of(source, file) { fail file.error(:changed) }
  stat
}

// Whether a file on the card has just the bytes of this source.
fn Copier.has_bytes_of(self, source: Source, file: io.File) -> Bool {
  match source {
    :text(text) => file.size() == text.size and file.read_all() == text
    :track(location, surveyed) => {
      track = @open_as_surveyed(location, surveyed)
      is_same = have_same_bytes(track, file)
      fail_unless_as_surveyed(track, surveyed)
      is_same
    }
  }
}

fn Copier.open(self, source: Source) -> Opened {
  match source {
    :track(location, surveyed) => :track(@open_as_surveyed(location, surveyed))
    :text(text) => :text(text)
  }
}

fn Copier.open_as_surveyed(self, location: Location, surveyed: system.Stat) -> io.File {
  track = @book.open(system.decode_file_name(location.path()))
  fail_unless_as_surveyed(track, surveyed)
  track
}

// A track's name may lead to another file by now, or to other bytes. Playing it leaves its Stat as
// it was, though that may change its access time or its attributes.
fn fail_unless_as_surveyed(track: io.File, surveyed: system.Stat) {
  if track.stat() != surveyed { fail track.error(:changed) }
}

fn have_same_bytes(a: io.File, b: io.File) -> Bool {
  size = a.size()
  if b.size() != size { return false }
  for at in 0..size by chunk_bytes {
    length = min(chunk_bytes, size - at)
    chunk = a.read_exact(at, length) else fail a.error(:changed)
    if b.read_exact(at, length) != chunk { return false }
  }

  true
}
