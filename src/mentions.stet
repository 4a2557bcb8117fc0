// Lists the numbers in a track's path, each with what stands before it.
import ./book { Name }
import ./clues { Count, Unit }
import ./outline { Outlined, Place, Spot }

// A count in a track's path, and all that comes before it there.
pub data Mention {
  count: Count,
  spot: Spot,
  scope: Scope,
  leads_file_name: Bool,
  divides: Int?,  // the number of the tape for a side, of the chapter for a part, or the 3 of "3b"
}

pub data Scope { folders: List<Name>, places: List<Place> }

pub fn in_path(track: Outlined) -> List<Mention> {
  var mentions = List<Mention>()
  for depth, name in track.clues {
    var scope = Scope { folders: track.location.folders[..depth], places: [] }
    for level, clue in name {
      if clue is :count(count) {
        leads_file_name =
          depth == track.location.folders.size and level == 0 and count.lead_in.is_empty()
        divides = mentions
          .last_where(outer => is_divided_by(outer.count.unit, count.unit))
          .map(outer => Int(outer.count.value))
        mentions.push(Mention { count, spot: (depth, level), scope, leads_file_name, divides })
      }

      scope.places.push(outline.place_of(clue))
    }
  }

  mentions
}

table is_divided_by(outer: Unit, inner: Unit) -> Bool {
  :disc    | :side   => true
  :chapter | :part   => true
  _        | :letter => true
  _        | _       => false
}
