# playorder

Cheap audiobook players sort files in their own ways, so they often play a story out of order.
`playorder` works out a book's intended order from the names of its files and folders, and shows
where each kind of player would first go wrong. It reports missing chapters and stray files, and
proposes names that fix the sorting. It can then copy the book to a player's card, in order. If the
names allow more than one order, it shows you those orders and copies nothing. It runs on Linux.

## From a survey to a copy
Build the program in this folder, and move to an empty one to try it.

```sh
stet release -o out/playorder
PATH="$PWD/out:$PATH"
cd "$(mktemp -d)"
```

Make a small book, and survey it for a player that sorts by number.

```sh
mkdir -p Stories/Heidi
for name in Prologue "Chapter One" "Chapter Two" "Chapter Four"; do
  echo sound > "Stories/Heidi/$name.mp3"
done
playorder --player number Stories/Heidi
```

The survey finds that a chapter is missing, and that the player would start in the wrong place.

```text
Stories/Heidi: needs fixing
  Missing: chapter 3, before "Chapter Four.mp3"
  Player by number: starts with "Chapter Four.mp3" instead of "Prologue.mp3"
    The proposed names fix this.
  Intended order, and proposed names for players that sort (all in the book's own folder):
    1  Prologue.mp3      ->  01 - Prologue.mp3
    2  Chapter One.mp3   ->  02 - Chapter One.mp3
    3  Chapter Two.mp3   ->  03 - Chapter Two.mp3
    4  Chapter Four.mp3  ->  05 - Chapter Four.mp3
```

Add the missing chapter, and copy the book. Here a folder stands in for the card. For a real one,
name the folder where it's mounted.

```sh
echo sound > "Stories/Heidi/Chapter Three.mp3"
mkdir card
playorder --player number --copy-to card Stories/Heidi
ls -1 card/Heidi
```

Your own folder is left as it was, so it still needs fixing. The copy has the proposed names.

```text
Stories/Heidi: needs fixing
  Player by number: starts with "Chapter Four.mp3" instead of "Prologue.mp3"
    The proposed names fix this.
  Intended order, and proposed names for players that sort (all in the book's own folder):
    1  Prologue.mp3       ->  01 - Prologue.mp3
    2  Chapter One.mp3    ->  02 - Chapter One.mp3
    3  Chapter Two.mp3    ->  03 - Chapter Two.mp3
    4  Chapter Three.mp3  ->  04 - Chapter Three.mp3
    5  Chapter Four.mp3   ->  05 - Chapter Four.mp3
  Copied to "card/Heidi"

01 - Prologue.mp3
02 - Chapter One.mp3
03 - Chapter Two.mp3
04 - Chapter Three.mp3
05 - Chapter Four.mp3
```

The program goes by names alone, and some names mislead it. So read the intended order before you
hand a card to a child, and see [Limits](#limits).

## What's proved, in short
The compiler proves these rules for every input, each of the step that it's about:
- A book gets a single order only if the numbers and labels that were read in its names settle it,
  or if you give the order yourself. No order loses or doubles a track that was found.
- The jump that's found for a player is its first wrong one.
- The proposed names sort into the intended order on all three players that sort by name. Renaming
  is never the remedy for a player that follows listing order.
- A book isn't called ready, and no copy of it is planned, if a gap was found in it.
- The program only changes a disk if you give `--copy-to`. It then writes only to new files, and
  removes nothing but the folder `.playorder-unfinished`, with whatever is in it.

Reading the names, and finding gaps and stray files, are only tested. So is the rule that a copy has
the right bytes, and is whole or absent after a kill or a power cut. How the steps are joined is
mostly only tested too. The [last section](#whats-proved-and-whats-tested-in-full) has the full
list.

## Surveying books
Name as many books as you like. With `--library`, each folder that you name holds a folder for each
book. `--json` prints a line of JSON for each book. A book is `ready`, `needs fixing`, or `needs
review` if its order is in doubt. Here a missing piece is called a gap, and a file that shouldn't be
there or can't be played, such as a hidden track or an unfinished download, is a stray.

All four players are tried, unless you choose some with `--player`:

| Player | How it orders a folder |
|-|-|
| `spelling` | Byte by byte: 1, 10, 2, Zebra, apple |
| `caseless-spelling` | The same, ignoring the case of A to Z: 1, 10, 2, apple, Zebra |
| `number` | Runs of digits by their value: 1, 2, 10, apple, Zebra |
| `listing` | As the file system lists it |

The exit code is 2 if something couldn't be read or written, or the command line is wrong. Otherwise
it's 3 if a book needs review, 1 if one needs fixing, and 0 if all are ready. With `--copy-to`,
each book's code comes from the table below.

## Copying to a card
This copies every book in a library. After the example above, it finds Heidi there already.

```sh
playorder --player number --library --copy-to card Stories
```

Each book is surveyed as usual, and copied to a new folder in the card. That's named as the book's
own folder is, with `_` for what FAT refuses. The tracks are created directly in it, one by one in
the intended order, under their proposed names. Other files and hidden tracks stay behind. The
report ends with the first of these lines that applies, whose exit code replaces the verdict's:

| Line | When | JSON `copy` | Exit |
|-|-|-|-|
| `Not copied: it needs review` | | `needs_review` | 3 |
| `Not copied: it's outside the library's books` | | `loose` | 1 |
| `Not copied: it may not be whole` | No tracks, a gap, or a stray that isn't hidden | `not_whole` | 1 |
| `Already in "card/Heidi"` | That holds just what would be written | `already_there` | 0 |
| `Not copied: "card/Heidi" is taken` | Anything there has that name, in any case | `name_taken` | 1 |
| `Copied to "card/Heidi"` | | `copied` | 0 |

If the listing player is tried, a book that's copied or already there gets one more line, from the
card's real listing: `Copy by listing: plays in order`, or else its first wrong jump, with exit
code 1. JSON has that jump as `copy_wrong_jump`.

A copy gets its name only once it's whole and flushed. If copying fails, as on a full card, what was
written of that book is removed, it gets an error in place of its report, and the others go on. What
a killed run leaves is hidden, and the next run with that card removes it. The card has to be an
existing folder, and can't be or lie inside a folder that's surveyed.

### Changes during a copy
A track that's changed, replaced or removed between its book's survey and the end of its own copying
fails the book, with an error that names it. Playing it isn't a change. After its turn it may
change freely, since the copy has it as it was surveyed.

Each file of the copy is read back once it's flushed, and all are looked at again just before the
copy gets its name. If one is gone or has other bytes, or a track has been added, the book fails in
the same way, whichever players are tried.

### Keeping a book's own names
This copies a book whose own names already play in order, and keeps them.

```sh
mkdir Stories/Bambi
echo sound | tee "Stories/Bambi/Chapter 1.mp3" > "Stories/Bambi/Chapter 2.mp3"
playorder --player number --keep-names --copy-to card Stories/Bambi
```

```text
Stories/Bambi: ready
  Player by number: plays in order
  Intended order:
    1  Chapter 1.mp3
    2  Chapter 2.mp3
  Copied to "card/Bambi"
  Names kept
```

With `--keep-names`, which needs `--copy-to`, a copy has its tracks' own file names, with `_` for
what FAT refuses. No number is added or padded, and no folder's name is put in. A book keeps all its
names or none. It gets its proposed names, with the same exit code, if:
- two would be the same in any case, as when two discs each have a "Track 1.mp3", or one is over 255
  bytes
- any player that sorts by name would play them out of order, even one that `--player` leaves out.
  So "Chapter 01" to "Chapter 10" are kept, but "Chapter 1" to "Chapter 10" aren't.

`Names kept` or `Names not kept` comes right after `Copied to` or `Already in`, and JSON has
`names_kept`. A copy under other names than this run would give it is taken.

## Giving the order
To settle a book's order yourself, as when it needs review, put `playorder.txt` directly in its
folder, with a track's path below that folder on each line:

```
Chapter 1-3.mp3
Interlude.mp3
Extras/Song.mp3
```

Empty lines, CRLF endings and a leading byte order mark are allowed. If it names every track exactly
once, that's the intended order: the book isn't sent for review, and its names show no gaps. The
report says so, and JSON has `"order_given": true`. Otherwise the book is treated as one that can't
be read, and the error gives the first wrong line, or a track that's left out. So if you rename the
tracks, change the file too. A copy on the card gets a `playorder.txt`, with the copy's names, just
if its book has one.

## Limits
The program reads names, and not a track's sound or its tags. In the tables below, each track's
".mp3" is left off.

### A book can be copied in the wrong order
Names can't settle everything. Each book here gets one order with no warning, the one shown, and can
be called ready or copied so. Read the intended order in the report. If it's wrong,
[give the order](#giving-the-order) in a `playorder.txt`.

In these, a disc that's named late is mixed with the other discs:

| Form | The order that it gets |
|-|-|
| A word between the disc and its number | `Track 1 Disc No. 1`, `Track 1 Disc No. 2`, `Track 2 Disc No. 1` |
| A disc that's only an initial | `Track 1 D1`, `Track 1 D2`, `Track 2 D1` |
| A disc that's joined to a title | `01_heidicd1`, `01_heidicd2`, `02_heidicd1` |
| A disc with no word at all | `Track01 (1)`, `Track01 (2)`, `Track02 (1)` |
| Another clue tells the names apart first | `01 Chapter 1 CD1`, `01 Chapter 2 CD2`, `02 Song CD1` |
| A number in a folder's name, with the disc below it | `Track 1/Disc 1`, `Track 1/Disc 2`, `Track 2/Disc 1` |
| A side's folder, with its tapes below it | `Side A/Tape 1`, `Side A/Tape 2`, `Side B/Tape 1` |
| A label's folder, with its discs below it | `Intro/CD1`, `Intro/CD2`, `01 CD1` |
| A title that ends in Book, with no dash after it | `Jungle Book 01 CD1`, `Jungle Book 01 CD2`, `Jungle Book 02 CD1` |
| A title that ends in Part | `The Best Part - 01 CD1`, `The Best Part - 01 CD2`, `The Best Part - 02 CD1` |
| A title that ends in Side | `The Far Side - 01 Vol 1`, `The Far Side - 01 Vol 2`, `The Far Side - 02 Vol 1` |
| A part before the disc | `Part 1 CD1`, `Part 1 CD2`, `Part 2 CD1` |
| A disc before the book | `CD1 Book 1`, `CD1 Book 2`, `CD2 Book 1` |
| A label after a book's number | `Book 1 Intro CD1`, `Book 1 Intro CD2`, `Book 1 - 01 CD1` |

In these, another clue misleads:

| Form | The order that it gets |
|-|-|
| A label before a track's number outranks it | `Foreword - 02`, `Introduction - 01`, `Chapter 1 - 03` |
| A label keeps its end of the book, though it names a chapter or a part | `Chapter 1`, `Chapter 2`, `Outro Chapter 1`, `Outro Chapter 2` |
| A late part is taken to divide its chapter | `Chapter 1 of Part 1`, `Chapter 1 of Part 2`, `Chapter 2 of Part 1` |
| A late act is taken to divide its scene | `Scene 1 Act 1`, `Scene 1 Act 2`, `Scene 2 Act 1` |
| Another book's chapter fills a hole | `Heidi Chapter 1`, `Bambi Chapter 2`, `Heidi Chapter 3` |
| A title that's a year is taken for a date, as far as disc 12 | `1984-13-01`, `1984-01-01` |
| A date with a short year, spaces or a month's name is separate numbers | `01.01.24`, `01.02.24`, `02.01.24` |

Raised and lowered digits are digits too, so "Chapter 1¹⁄₂" is taken for chapter 11, and follows
"Chapter 10".

An order that you give can also be passed over without a word, and then the names decide. Check that
the report says `Order given by "playorder.txt"`.
- The file's name must be in lower case. Rename a "Playorder.txt" to "playorder.txt".
- It must be directly in the folder that's surveyed as the book. If "Spyri" holds just the book
  "Heidi", a survey of "Spyri" misses "Heidi/playorder.txt". Name "Spyri/Heidi", or use `--library`
  on "Spyri".

### A book can be copied with a piece lost
A lost piece is only noticed if the other names show it. Each book here is called ready and is
copied. Compare the number of tracks with the book's own list of contents.

| Form | The tracks that are there | What's lost |
|-|-|-|
| The end of a book or a disc, with no total such as "2 of 3" | `Chapter 1`, `Chapter 2` | Chapter 3 |
| A total in brackets, or after "out of" | `Chapter 1 (of 3)`, `Chapter 2 (of 3)` | Chapter 3 |
| A range in a folder's name | `Chapters 1-3/Chapter 1`, `Chapters 1-3/Chapter 2` | Chapter 3 |
| An only track with a plain number | `2` | Track 1 |
| A disc's number that never changes | `2-01 Storm`, `2-02 Home` | Disc 1 |
| A volume's number that never changes | `Volume 2 of 2/Chapter 1`, `Volume 2 of 2/Chapter 2` | Volume 1 |
| Numbers from 1000 on, which are taken for dates | `1001`, `1002`, `1004` | 1003 |
| Stories that are named by dates | `2024-03-04`, `2024-03-18` | The week between |
| A disc that's numbered in hundreds, with one track left | `CD1/101`, `CD1/102`, `CD2/202` | 201 |
| A number that could be carrying on | `CD1/1`, `CD2/2`, `CD2/3` | Disc 2's track 1 |
| A chapter that could be split between books | `Book 1/Chapter 1`, `Book 1/Chapter 2`, `Book 2/Chapter 2` | Book 2's chapter 1 |
| A letter that could be carrying on | `Chapter 1a`, `Chapter 1b`, `Chapter 2a`, `Chapter 3b` | Chapter 3a |
| A part that could span two numbers | `01 Storm Part 1 of 2`, `02 Home Part 1 of 2`, `03 Home Part 2 of 2` | Storm's part 2 |
| A number that's alone in its chapter | `Chapter 1.1`, `Chapter 1.2`, `Chapter 2`, `Chapter 3.2`, `Chapter 4`, `Chapter 5` | Chapter 3.1 |
| A number that's alone in each folder | `Part 1/Heidi 1`, `Part 2/Heidi 3`, `Part 3/Heidi 4` | Heidi 2 |
| A side without the word Side | `Tape 1A`, `Tape 1B`, `Tape 2A`, `Tape 3A`, `Tape 3B` | Tape 2B |
| A tape without the word Tape | `01/Side A`, `01/Side B`, `02/Side B` | Tape 2's side A |

A book with a `playorder.txt` shows no gaps at all, so count its tracks when you write that file.

A piece can also be there, and be left behind or be damaged:
- A title that starts with a dot is hidden. "...And They Lived Happily.mp3" is left out of the copy,
  and the report tells you to remove it. In a library, it says so of each track of the book "...And
  Now Miguel". Don't remove them. Rename the track or the folder so that it has no leading dot.
- A last chapter in an unlisted format, such as "Chapter 3.wv", is passed over without a word. So is
  one that's still in the cloud, such as ".Chapter 3.mp3.icloud". Convert or download it first.
  NOTES.md lists the formats.
- A track that's added after the survey, as by a download that ends during the copy, stays behind.
  Remove the copy from the card, and copy the book again.
- Damage inside a track, as in a "03.mp3" that stops halfway, isn't found. Listen to the book.

### A file can be lost
Anything in the card's folder `.playorder-unfinished` is deleted by each run that copies to that
card, whoever put it there. Even `--copy-to card card/.playorder-unfinished/Heidi` deletes that book
before reading it. Keep nothing of yours in a folder of that name.

### A change during a copy can go unnoticed
A file is known by its disk, its inode number, its size and its modification time. So these changes
can't be noticed:
- A change keeps the size, and either puts the time back, as `cp -p` and some tag editors do, or
  comes in the same tick of the disk's clock as the one before. On FAT a tick is 2 seconds.
- A write through a memory mapping, or from another machine, hasn't changed the time yet.
- A new file of the same size and time is given the removed one's inode number.
- The copy is changed in the moment between the last look at it and its naming, or afterward.

Leave the book and the card alone during a run. To check a copy later, run the same command again.
It only says `Already in` if every byte matches.

### A whole book can be refused
- A number in a title can show a false gap. "Chapter 1 of 101 Dalmatians" has a total, "02 The
  Second Part" lacks part 1, and "01 Storm [xCd5_kkQwpa]" lacks discs 1 to 4. So can a form that
  isn't read, such as "Chapter 1-3" or "Chapters 1, 2 and 3", or a label that names a part, such as
  "Epilogue to Part 2" after "Part 3". Give the order, and the names show no gaps.
- A folder with no tracks, such as "Artwork/CD1", can be taken for an empty disc. Rename it, or move
  it out of the book.
- On a disk that renumbers its files, as FAT may, a book can fail as changed though nothing did. Run
  the copy again.

### A copy's names can mislead
- A kept name loses an invisible direction mark, such as U+200F, to a `_`, though the report says
  `Names kept`. A proposed name can split an ordinal, so that "1st Chapter" becomes "01 st Chapter".
  Both still play in order, so there's nothing to mend.
- A later survey of a copy can doubt its order, or propose a wrong one. "Disc 1/01", "Disc 1/02",
  "Disc 2/Introduction" keeps its names and plays in order, but a survey of that copy puts
  "Introduction" first. Don't rename a copy's tracks. If the book has a `playorder.txt`, its copy
  gets one too, and the survey agrees.

### Players and cards vary
- Listing order belongs to one copy of a book. Renaming isn't a fix for it, and may change it. A
  disk such as ext4 doesn't list files in the order that they were created, so expect a jump there.
  Survey the player's own card to learn its listing.
- Nothing has been tried on a real player or a FAT card. Play the first copy on yours.

## How names are read
You only need this section to learn why a book got its order. These are the clues in a name:
- Numbers: `7`, `7th`, `Seven`, `Seventh`, `VII`, `2-07`, `7b`, `7 of 12` and `Chapters 7-9`.
- What they count: book, volume, part, disc, CD, tape, side, chapter and track.
- Labels, in this order: opening credits, dedication, epigraph, foreword, preface, introduction,
  prologue; and after the chapters, epilogue, afterword, appendix, about the author, closing
  credits.

The name of a track format, such as `mp3` or `M4A`, is an ordinary word wherever no letter or digit
touches it. It gives no number and no letter, though "Camp3" still has its 3.

A fraction sign, such as ½ or ¾, is an ordinary word too, and gives no digit. So "Chapter 1½" ties
with "Chapter 1", and the book goes to review.

A date is three runs of digits, joined twice by the same one of `-`, `.` and `_`, with no other
digit touching it. Its year is from 1900 to 2099, and its other two have one or two digits.
- If the year is last, and the others are from 1 to 31, nothing says which is the day. That date is
  an ordinary word, and gives no number. So "Bedtime 01.02.2024", "Bedtime 02.01.2024" goes to
  review.
- If the year is first, followed by a month from 1 to 12 and a day from 1 to 31, it's one plain
  number. "2024-03-04" is read as "20240304" is, so a book that's named by such dates has no gap.

Anything else is read as separate numbers, as "01.02.24", "01 02 2024" and "1 Feb 2024" are.

Clues count from left to right, so a part number after a chapter, as in "Chapter 2 Part 1", is taken
to divide that chapter. But a side is part of its tape. If a name's first side number stands before
its first disc number, the two count as if they had changed places, for the order and for gaps. So
"Side B Tape 1" is read as "Tape 1 Side B".

A book, disc or side number may also count first wherever it stands:
- The rule applies where two names in a folder, of tracks or of folders, share a track, chapter or
  plain number, and are first told apart by a later book, disc or side number, as "Track 1 Disc 1"
  and "Track 1 Disc 2" are. Volume, CD, tape and the other words for those count too.
- It also applies where a name's first clue is a label, and its next is a book, disc or side number,
  as in "Intro CD2".
- That folder then has one more reading. Each name's book, disc and side numbers count first, in the
  order that they stand but with a tape before its side, and the rest counts as usual. An unnumbered
  prologue or epilogue keeps its end of the book.
- If that gives a different order, the book goes to review, and that order is shown last. In JSON
  its reading is `discs_first`. If it gives the same order, as for a chapter that's split between
  two discs, it raises no doubt.

Where two names in a folder share a chapter, track or plain number, and are first told apart by a
later part, every number there whose parts give a total needs each part up to it. So "Episode 1 Part
1 of 2" lacks part 2 beside both parts of episode 2. A number's parts may be split between discs. In
any other folder a part may span numbers, as in "01 Part 1 of 2", "02 Part 1 of 2", "03 Part 2 of
2".

A label keeps its end of the book though it names a part, so "Epilogue to Part 1" follows "Part 2".

NOTES.md has the remaining rules.

## What's proved and what's tested, in full
Two things bound all of the proofs:
- They start from the numbers, labels, gaps and strays that were found. Finding those is only
  tested, so a misread name can still give a wrong order, and a book that lacks a piece can be
  called ready.
- Each rule is proved of one step, such as choosing the order, planning a copy or writing it. That
  each step is handed the right book, order, plan and options is mostly only tested.

Proved, of the order:
- A book's names give it one order only if they settle which of every two tracks comes first, by a
  label or by two numbers of one series. So a tie, a number that one name lacks, or what was read as
  a second series is never guessed at. This supposes that no file has the path of a folder.
- Every reading of the names that the program tries has to give that same order. Otherwise the book
  gets each reading's order, at least two in all, and no proposed names.
- The lines of a `playorder.txt` are only accepted if they name each track once, and the order that
  they give is that of the lines. Reading the file and splitting it into lines, refusing the book if
  that fails, and accepting every right file are only tested.
- Every intended, competing and played order has each track that was found exactly once.

Of the players:
- Each name sort compares any two names as the players' table says, with ties going by spelling. A
  sorting player plays a folder's own tracks in that order, and then each subfolder, at any depth.
  The listing player keeps the order in which the tracks were found.
- A player has no fault just when its order is the intended one, and a fault is the first place
  where they differ.
- The remedy for the listing player is never renaming, and names are proposed just when another
  player goes wrong.

Of the proposed names:
- Each sorting player plays them in the intended order, however they're listed. They all differ, and
  none is already that of another entry that was found in the book's folder.
- Each starts with a digit, keeps its track's extension and fits in 255 bytes. It has no slash, no
  byte below a space, and none of `"*:<>?\|`.
- Both reports pair each old path with its own new name. The JSON also has the survey's verdict,
  orders, jumps and remedies, and the text starts with its verdict. Joining the text's lines and
  encoding the JSON are only tested.

Of the verdict and the disk:
- A book is only ready if it has tracks, and no gap, stray or fault was found.
- A book isn't ready if any part of its folder couldn't be listed or looked at. It gets a stray, or
  no report.
- A book is only ready if a file was opened by each track's name, and no opening failed. A survey
  reads none of the sound, so damage inside a track isn't found.
- If reading a book, reading its `playorder.txt` or copying it ends in an error, the exit code is 2,
  or 141 if the report's reader has gone.

Of copies:
- Without `--copy-to`, the program uses files only to read them. With it, it only opens a file to
  write by creating a new one, and never renames over anything. It removes nothing but the folder
  `.playorder-unfinished`, with whatever is in it.
- A copy is planned just for a book that isn't under review or outside a library's books, and has
  tracks, no gap, and no stray but hidden ones. The plan has the intended order, and either all
  the proposed names or all the tracks' own. Every name sort puts those in that order.
- A plan keeps the tracks' own names just when that's asked for and it can: once `_` is put in, no
  two are the same but for case, each fits in 255 bytes, and every name sort puts them in order.
  Which names are the same but for case is only tested.
- A kept name has no slash, no byte below a space and none of `"*:<>?\|`. A name in printable ASCII
  that had none of those is unchanged. What's kept of any other name is only tested.
- A copy only counts as having kept its names if its plan kept them.
- A copy only gets its name once as many files were created and flushed as it should hold, no write
  has failed, and a folder has been flushed. Writing it creates a file by each planned name. That
  the files are created in order, and that each has its own track's bytes, are only tested.
- Before a copy gets its name, an open file was seen for each track with the inode number, size and
  time that the survey noted. That the survey notes the right ones, that this is the file which is
  copied, and that it's looked at again afterward are only tested.
- After its folder is flushed, the unfinished copy is listed again before it's named. That a lost or
  damaged file then fails the book is only tested.
- A copy only counts as playing in order by listing if a listing was read that has just the planned
  names, in order. A jump is the first place where they differ. That it's the copy's own listing is
  only tested.

Only tested, mostly on generated books:
- Reading the clues in a name, which words name a series, what a date is, and that a format's name,
  a fraction sign or a date that ends in its year is a plain word.
- That a name gets the same place and gaps whether it gives its side or its tape first.
- That chapters, parts and labels which contradict their numbers send a book to review; when discs
  may count first; and that the competing orders are the ones that a person would think of.
- That a clear book gets its one order, and isn't sent for review.
- That the survey visits every entry, and keeps listing order; finding gaps, such as a lost part or
  side B, and strays, such as a possible track; and a book in a library whose own folder can't be
  opened.
- That all the names in a book's folder are found, and that a proposed name avoids them in any case.
- That a proposed name is UTF-8, and what it keeps of the old path.
- That a copy is whole or absent through a kill, a power cut, a full or failing disk, or a second
  run; that what's left is removed; and that a folder that someone makes meanwhile is left alone.
- That it's also whole and as surveyed, or absent, if a track or the unfinished copy is meddled
  with.
- That `Copied to`, `Already in`, `is taken` and `Names kept` are true of what's on the card.
- A copy's name, its own `playorder.txt`, and refusing a card that's inside a surveyed folder. No
  folder that's mounted twice was tried.
- How a path is joined and escaped, the rest of both reports, and the other exit codes.

The sorts are compared with `sort`, and the listing with the kernel's.

Checked at run time: the program may only read the folders that it's given, and the mount table. It
may only write in the card.
