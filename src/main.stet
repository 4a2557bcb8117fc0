// playorder FOLDER...
//
// Surveys each audiobook folder, and prints where cheap players would scramble its story.
import cli
import io
import system
import ./folders
import ./players { Player }
import ./report
import ./survey { Verdict }

// Infers each audiobook's chapter order, and shows where cheap players would scramble it.
data Options {
  books: Folders,  // a book's folder
}

Options is cli.Cli { books as "FOLDER" }

type Folders = List<cli.File> where it.size > 0

// A run ends with the last of these that any book has.
table Status   | exit_code: u8 {
  ready        | 0
  needs_fixing | 1
  needs_review | 3
  unreadable   | 2
}

table status_of(verdict: Verdict) -> Status {
  :ready        => :ready
  :needs_fixing => :needs_fixing
  :needs_review => :needs_review
}

fn survey_book(named: cli.File) -> Status {
  found = folders.read_book(io.Folder.open_to_read(named.path())) catch e {
    io.print_error("playorder: {e}")
    return :unreadable
  }

  surveyed = survey.of(found, Player.all)
  Console.print(report.text(system.raw_name_bytes(named.text()), surveyed))
  status_of(surveyed.verdict())
}

fn main() -> u8 {
  options = cli.read<Options>("playorder") catch e { return cli.report(e) }
  statuses = options.books.map(named => survey_book(named))
  (statuses.max_by(status => Int(status)) else panic("there's at least one folder")).exit_code
}
