// Says which of the things in a book's folder are its tracks, and which shouldn't be there.
import system
import ./book { Location, Name }

pub data Contents {
  tracks: List<Location> = [],  // as they're listed, with a folder's own before its subfolders'
  stats: Stats = Map(),
  strays: List<Stray> = [],
  top_names: List<Name> = [],  // everything that's directly in the book's folder
  file_system: Text? = none,   // its kind, if that's known
}

// Which file each track was when it was found, with its size and the time of its last change.
pub type Stats = Map<Location, system.Stat>

pub spec fn Contents.has_only_audio(self) -> Bool {
  every track in @tracks { is_audio(track.name) }
}

pub data Stray { kind: StrayKind, location: Location }

pub table StrayKind | title: Str         | advice: Str {
  hidden_track      | "Hidden track"     | "some players will play it, so remove it"
  possible_track    | "Possible track"   | "it may be part of the story, so convert, finish or remove it"
  empty_track       | "Empty track"      | "it has no bytes"
  unreadable_track  | "Unreadable track" | "it can't be opened, so it can't be copied"
  empty_folder      | "Empty folder"     | "it's named as part of the story, but has no tracks"
  link              | "Link"             | "it wasn't followed, and a player's card can't hold it"
  special_file      | "Not a file"       | "it's a pipe, a socket or a device"
  closed_folder     | "Hidden folder"    | "it couldn't be searched for hidden tracks"
}

const audio_extensions: [Str] = [
  "aac", "aif", "aiff", "ape", "flac", "m4a", "m4b", "mp2", "mp3", "oga", "ogg", "opus", "wav",
  "wma",
]

// Other formats that a story comes in, and downloads that haven't finished.
const possible_extensions: [Str] = [
  "aa", "aax", "aaxc", "amr", "m4p", "mka", "mp4", "webm", "part", "crdownload",
]

// Folders that other systems keep out of sight, though their names have no dot.
const system_folders: [Str] = [
  "__MACOSX",
  "$RECYCLE.BIN",
  "System Volume Information",
  "lost+found",
]

pub fn is_audio(name: [u8]) -> Bool {
  extension = name.cut_last('.').1 else return false
  is_format(extension)
}

pub fn is_possible_track(name: [u8]) -> Bool {
  extension = name.cut_last('.').1 else return false
  possible_extensions.any(known => extension.equals_no_case_ascii(known))
}

pub fn is_format(word: [u8]) -> Bool {
  audio_extensions.any(known => word.equals_no_case_ascii(known))
}

pub fn is_hidden(name: [u8]) -> Bool {
  name.starts_with(".") or system_folders.any(known => name.equals_no_case_ascii(known))
}
