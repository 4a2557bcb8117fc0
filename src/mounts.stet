// Finds the kind of file system that a folder is on. Listing order belongs to one copy of a book:
// ext4 lists by a hash of the names, and a FAT card by where each entry was written.
import io
import unix { FileInfo }

// Returns a name such as "vfat", or none if the system won't say. A survey doesn't depend on it.
pub fn file_system_of(folder: io.Folder) -> Text? {
  :ok(identity) = FileInfo.id_of(folder.handle) else return none
  table = io.read("/proc/self/mountinfo") catch _ { return none }
  file_system_in(table, identity.mount)
}

// Each line of mountinfo starts with the mount's id, and has its type after a lone dash.
fn file_system_in(table: [u8], mount: Int) -> Text? {
  line = try table.split('\n').first_where(line => line.cut(' ').0.to_int() == mount)
  details = try line.cut_bytes(" - ").1
  details.cut(' ').0.utf8_lossy()
}

// Whether cheap players use this file system, so that its listing order is the one they'd follow.
pub fn is_players_kind(file_system: Str) -> Bool { file_system is "vfat" | "msdos" | "exfat" }
