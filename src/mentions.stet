// Lists the numbers in a track's path, each with what stands before it.
import ./clues { Count, Unit }
import ./outline { Outlined, Spot }
import ./places { Prefix }

// A count in a track's path, and all that comes before it there.
pub data Mention {
  count: Count,
  spot: Spot,
  prefix: Prefix,
  leads_file_name: Bool,
  divides: Int?,  // the number of the tape for a side, of the chapter for a part, or the 3 of "3b"
}

pub fn in_path(track: Outlined) -> List<Mention> {
  var mentions = List<Mention>()
  for depth, name in track.clues {
    for level, clue in name {
      :count(count) = clue else continue
      prefix = places.prefix_of(track, (depth, level), :nothing)
      leads_file_name =
        depth == track.location.folders.size and level == 0 and count.lead_in.is_empty()
      divides = mentions
        .last_where(outer => is_divided_by(outer.count.unit, count.unit))
        .map(outer => Int(outer.count.value))
      mentions.push(Mention { count, spot: (depth, level), prefix, leads_file_name, divides })
    }
  }

  mentions
}

table is_divided_by(outer: Unit, inner: Unit) -> Bool {
  :disc    | :side   => true
  :chapter | :part   => true
  _        | :letter => true
  _        | _       => false
}
