// What a book's folder holds, as plain values.

// A name in a folder. On Linux that's bytes, which needn't be UTF-8, and players sort those bytes.
pub type Name = List<u8>

// Where a file or a folder is, below the book's folder.
pub data Location { folders: List<Name> = [], name: Name }

// True of what's on any disk, since no two entries of a folder have the same name.
pub spec fn no_file_is_a_folder(tracks: [Location]) -> Bool {
  every file in tracks {
    every other in tracks {
      depth = file.folders.size
      not (depth < other.folders.size
        and other.folders[..depth] == file.folders
        and other.folders[depth] == file.name)
    }
  }
}

// The positions of a book's tracks in its list of them, in the order that they're played.
pub type Order = List<Size>

// Whether an order has each of a book's `count` tracks exactly once, and nothing else.
pub spec fn has_each_once(order: [Size], count: Int) -> Bool {
  order.size == count
    and (every track in order { track < count })
    and every track in 0..count { order.count(each => each == track) == 1 }
}

pub proof fn reordering_keeps_each_once(order: [Size], reordered: [Size], count: Int) {
  require has_each_once(order, count), is_permutation(reordered, order)
  claim has_each_once(reordered, count)
}

// Sorts `count` tracks. Those that tie stay in the order of their positions.
pub inline fn order_by(count: Size, before: fn(Size, Size) -> Bool) -> Order {
  var order: Order = List.filled_by(count, track => track)
  order.sort_with(before)
  order
}

// The name at this depth of the path: a folder's, or at the end the file's own.
pub fn Location.name_at(self, depth: Size) -> [u8] {
  if depth < @folders.size { @folders[depth] } else { @name }
}

// The number of folders that two paths have in common, which is the depth where they part.
pub fn shared_depth(a: Location, b: Location) -> Size {
  claim result <= a.folders.size and result <= b.folders.size
  claim every i in 0..result { a.folders[i] == b.folders[i] }
  claim if result < min(a.folders.size, b.folders.size) { a.folders[result] != b.folders[result] }

  var depth = 0
  while depth < min(a.folders.size, b.folders.size) and a.folders[depth] == b.folders[depth] {
    depth += 1
  }

  depth
}

// The file's name without its extension.
pub fn Location.stem(self) -> [u8] { @name.cut_last('.').0 }

// The name at this depth of the path, without its extension if it's the file's own.
pub fn Location.stem_at(self, depth: Size) -> [u8] {
  if depth < @folders.size { @folders[depth] } else { @stem() }
}

pub fn Location.path(self) -> List<u8> { (@folders + [@name]).join("/".bytes) }
