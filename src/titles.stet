// Decides which of a book's numbers are only titles, as the 39 of "39 Steps - 01" is. Those leave
// no gap. One name can't show it, so this goes by how the whole book uses each number.
import ./book { Name }
import ./clues { Unit }
import ./mentions { Mention }
import ./outline { Outlined, Spot }
import ./places { Prefix }

// The values of one series after one prefix.
type Usage { first: Int, first_name: Name, varies: Bool = false, is_shared: Bool = false }

// The counts that stand at one spot in the paths, whatever their prefix.
type Column {
  tracks: Int = 0,
  greatest: Int = 0,            // of those that vary after their prefix
  wordings: Set<Text> = Set(),  // the words before those
}

pub type Usages {
  series: Map<(Prefix, Unit, Text), Usage> = Map(),
  columns: Map<(Spot, Unit), Column> = Map(),
  book_size: Size,
}

fn series_of(mention: Mention) -> (Prefix, Unit, Text) {
  (mention.prefix, mention.count.unit, mention.count.lead_in)
}

fn column_of(mention: Mention) -> (Spot, Unit) { (mention.spot, mention.count.unit) }

pub fn usages_of(tracks: [Outlined]) -> Usages {
  var usages = Usages { book_size: tracks.size }
  for track in tracks {
    for mention in mentions.in_path(track) {
      value = mention.count.value
      name = track.location.name_at(mention.prefix.folders.size)
      edit usage = usages.series.get_or_insert_by(series_of(mention), () => Usage {
        first: value,
        first_name: name,
      })

      if name != usage.first_name { usage.is_shared = true }
      if value != usage.first { usage.varies = true }
    }
  }

  // Only now is it known which series vary.
  for track in tracks {
    for mention in mentions.in_path(track) {
      edit column = usages.columns.get_or_insert(column_of(mention), Column {})
      column.tracks += 1
      if usages.series[series_of(mention)].varies {
        column.greatest = max(column.greatest, mention.count.value)
        column.wordings.add(mention.count.wording)
      }
    }
  }

  usages
}

// Returns the counts in a track's path that are part of a numbering.
pub fn Usages.counted(self, track: Outlined) -> List<Mention> {
  found = mentions.in_path(track)

  // A path has one chapter number, and "Chapters 1-5/Chapter 2" has it in the inner name.
  chapters = found.filter(mention => mention.count.unit == :chapter)
  chapter = chapters.min_by(mention => -mention.prefix.folders.size)

  var kept = List<Mention>(), previous_counts = false
  for mention in found {
    varies = @series[series_of(mention)].varies
    has_total = mention.count.total is not none
    counts = match mention.count.unit {
      :part | :disc | :side | :track => true
      :chapter => has_total or mention.prefix == chapter?.prefix
      :book => varies
      :letter => varies or (previous_counts and @is_lone_letter(mention))
      :number => has_total or varies or @is_lone_number(mention)
    }

    if counts { kept.push(mention) }
    previous_counts = counts
  }

  kept
}

// A number that never changes is in the title, as in "39 Steps - 01", unless it looks like that of
// the only track of a disc or a chapter. Then it leads the name, or stands where most tracks have
// their numbers, after the same words.
fn Usages.is_lone_number(self, mention: Mention) -> Bool {
  if @series[series_of(mention)].is_shared or @book_size == 1 { return false }
  (value, column) = (mention.count.value, @columns[column_of(mention)])
  if column.wordings.has(mention.count.wording) and column.tracks * 2 > @book_size {
    return value < 100 or value <= column.greatest
  }

  mention.leads_file_name and value < 100
}

// The b of "Chapter 2b" has had an a, but the r of "Chapter 2r" is only a suffix, unless other
// letters go that far.
fn Usages.is_lone_letter(self, mention: Mention) -> Bool {
  mention.count.value <= max(2, @columns[column_of(mention)].greatest)
}
