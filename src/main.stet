// playorder [--library] [--json] [--player KIND]... [--copy-to CARD [--keep-names]] FOLDER...
//
// Surveys each audiobook folder, and prints where cheap players would scramble its story. It
// can also copy each book to a player's card, in order.
import cli
import io
import system
import ./card { Card }
import ./contents { Contents }
import ./copies
import ./folders
import ./given_order { Mistake }
import ./json_report
import ./players { Player }
import ./report
import ./survey { Verdict }

// A run only creates new files, and renames without replacing. All that it removes is an unfinished
// copy.
claim never uses files except [
  files.read,
  io.Folder.open_to_edit,
  io.Folder.lock,
  io.Folder.make_folders,
  io.Folder.create_new,
  io.File.add,
  io.File.sync,
  io.Folder.sync,
  io.Folder.rename_new,
  io.Folder.remove_tree,
]

claim before io.Folder.remove_tree(_, path, _) { path == ".playorder-unfinished" }

// All of that takes a card, and there's only one if the command line names it.
claim never uses files except [files.read, card.open, Card.offer]

claim before card.open(_) {
  any cli.read<Options>(_, _, _, _, _) returned options { options.copy_to is not none }
}

// Infers each audiobook's chapter order, and shows where cheap players would scramble it.
data Options {
  named: Folders,         // a book's folder
  library: Bool,          // take each FOLDER to hold a folder for each book
  players: List<Player>,  // only try this kind of player
  json: Bool,             // print a line of JSON for each book
  copy_to: cli.File?,     // copy each book to a new folder in CARD, in order
  keep_names: Bool,       // copy a book under its tracks' own names, if those play in order
} where copy_to is not none or not keep_names, "--keep-names needs --copy-to"

Options is cli.Cli {
  named as "FOLDER",
  library as "-l --library",
  players as "-p --player KIND",
  copy_to as "--copy-to CARD"
}

type Folders = List<cli.File> where it.size > 0

// A run ends with the last of these that any book has.
table Status   | exit_code: u8 {
  ready        | 0
  needs_fixing | 1
  needs_review | 3
  unreadable   | 2
}

table status_of(verdict: Verdict) -> Status {
  :ready        => :ready
  :needs_fixing => :needs_fixing
  :needs_review => :needs_review
}

fn status_after(copying: copies.CopyResult) -> Status {
  match copying {
    :refused(:needs_review) => :needs_review
    :refused(:loose | :not_whole) => :needs_fixing
    :placed(placed) => {
      is_wrong = placed.placement == :name_taken or placed.listing?.jump is not none
      if is_wrong { :needs_fixing } else { :ready }
    }
  }
}

// Unlike a book that can't be read, this ends the run.
type OutputLost { cause: io.Error }

type Run {
  players: List<Player>,
  prints_json: Bool,
  card: Card?,
  keeps_names: Bool,
  status: Status = :ready,
}

fn Run.note(edit self, status: Status) {
  if Int(status) > Int(@status) { @status = status }
}

fn Run.note_failure(edit self, message: Str) {
  claim @status == :unreadable

  io.print_error("playorder: {message}")
  @note(:unreadable)
}

spec fn a_book_failed() -> Bool {
  io.Folder.open_to_read failed _
    or folders.read_book failed _
    or folders.read_library failed _
    or given_order.read failed _
    or Card.offer failed _
}

fn Run.survey_book(
  edit self,
  title: Str,
  take found: Contents,
  folder: io.Folder,
  is_loose: Bool = false,
) {
  claim if old @status == :unreadable { @status == :unreadable }
  claim if a_book_failed() { @status == :unreadable }

  given = given_order.read(folder, found) catch e {
    return @note_failure(match e {
      io.Error(failure) => "{failure}"
      Mistake(mistake) => {
        path = system.raw_name_bytes(folder.name_of(given_order.file_name))
        "\"{report.shown(path)}\": {report.describe_mistake(mistake)}"
      }
    })
  }

  surveyed = match given {
    some(order) => survey.in_given_order(found, order, @players)
    none => survey.of(found, @players)
  }

  copying = @card?.offer(folder, surveyed, is_loose, @keeps_names) catch e {
    return @note_failure("copying \"{report.shown(system.raw_name_bytes(title))}\": {e}")
  }

  output = if @prints_json {
    json_report.line(title, surveyed, copying)
  } else {
    report.text(system.raw_name_bytes(title), surveyed, copying)
  }

  io.write_stdout("{output}\n") catch cause { fail OutputLost { cause } }
  @note(
    if copying is some(offered) { status_after(offered) } else { status_of(surveyed.verdict()) }
  )
}

fn Run.survey_library(edit self, title: Str, folder: io.Folder) {
  claim if old @status == :unreadable { @status == :unreadable }
  claim if succeeds and a_book_failed() { @status == :unreadable }

  library = folders.read_library(folder)
  for name in library.books {
    // No later book undoes a failure.
    invariant if old @status == :unreadable { @status == :unreadable }

    // Every failure so far has been noted.
    invariant if a_book_failed() { @status == :unreadable }

    text = system.decode_file_name(name)
    {
      own = folder.subfolder(text)
      @survey_book("{title.trim_suffix("/")}/{text}", folders.read_book(own), own)
    } catch io.Error(failure) {
      @note_failure("{failure}")
    }
  }

  // A player would find what's outside the books too. And an empty library mustn't pass as ready.
  has_loose = not library.loose.tracks.is_empty() or not library.loose.strays.is_empty()
  if has_loose or library.books.is_empty() {
    @survey_book(title, library.loose, folder, is_loose: true)
  }
}

// A reader that has gone, as after `| head`, gets no message, and the exit code of a SIGPIPE.
fn report_lost_output(cause: io.Error) -> u8 {
  if cause.reason == :closed { return 141 }
  io.report(2, "playorder: the report is incomplete: {cause}")
}

type CardInside { card: Text, folder: Text }

CardInside is Shown {
  fn text(self) -> LogLine {
    "can't copy to {@card}, which is within {@folder}, a folder to survey"
  }
}

// Returns none if no card was asked for. One that's refused is left as it is.
fn open_card(options: Options) -> Card? {
  chosen = try options.copy_to
  for named in options.named {
    if card.lies_in(chosen.path(), named.path()) {
      fail CardInside { card: chosen.text(), folder: named.text() }
    }
  }

  card.open(chosen.path())
}

fn main() -> u8 {
  // A report is only about what a read returned, so a book that failed partway gets none.
  claim before Run.survey_book(_, _, found, _, _) {
    (any folders.read_book(_) returned book { book == found })
      or any folders.read_library(_) returned library { library.loose == found }
  }

  claim if a_book_failed() { result is 2 | 141 }

  options = cli.read<Options>("playorder") catch e { return cli.report(e) }
  chosen = Player.all.filter(player => options.players.is_empty() or options.players.has(player))
  opened = open_card(options) catch e {
    io.print_error("playorder: {e}")
    return 2
  }

  var run = Run {
    players: chosen,
    prints_json: options.json,
    card: opened,
    keeps_names: options.keep_names,
  }

  for named in options.named {
    // Every failure so far has been noted.
    invariant if a_book_failed() { run.status == :unreadable }

    {
      folder = io.Folder.open_to_read(named.path())
      if options.library {
        run.survey_library(named.text(), folder)
      } else {
        run.survey_book(named.text(), folders.read_book(folder), folder)
      }
    } catch e {
      match e {
        io.Error(failure) => run.note_failure("{failure}")
        OutputLost(lost) => return report_lost_output(lost.cause)
      }
    }
  }

  run.status.exit_code
}
