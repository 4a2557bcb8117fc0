# Notes

## Open questions about the spec
None.

## Rules that must always hold
1. A book under its proposed names, and any copy on the card, plays in the intended order on every
   player that sorts by name.
2. I'm never told that renaming will fix a player that follows listing order.
3. A book whose order is in doubt is never guessed at. I get the competing orders, and no names.
   That includes one whose names allow both disc by disc and track by track. An order that I give
   in "playorder.txt" isn't in doubt.
4. No track is lost or doubled in an order, and no proposed name would overwrite a file.
5. A player is only said to play in order if it does, and the jump that I'm shown is its first
   wrong one. For a copy by listing, that goes by how the card really lists it.
6. A book is never called ready if it couldn't be read in full, or has a possible track or a track
   that I can't open.
7. Nothing is written except in the CARD of `--copy-to`, and no file of mine is changed or removed.
8. A format's name, a fraction sign and a date that ends in its year have just the say of any
   ordinary word, even where a word stops a clue from counting.
9. A name gets the same place and gaps whether it gives its side or its tape first.
10. A book's folder on the card is absent, or holds each track once, whole and as it was surveyed,
    even if a run is killed or two run at once.
11. A copy has the proposed names unless I give `--keep-names`. Only then does a report say if names
    were kept, and it only says that they were if every track of the copy has its own.

README.md's "Limits" says where rules 3, 7, 10 and 11 stop.

## Other rules
Tracks and strays:
- A track is a regular file that ends in aac, aif, aiff, ape, flac, m4a, m4b, mp2, mp3, oga, ogg,
  opus, wav or wma, in any case.
- A regular file that isn't hidden, and ends in aa, aax, aaxc, amr, m4p, mka, mp4, webm, part or
  crdownload, in any case, is a stray: a possible track. It's in no order and gets no name, so its
  number may be reported as missing too.
- A track that isn't empty is opened. If that fails, for any reason, it's a stray: an unreadable
  track. It keeps its place in every order, as an empty one does, and by itself gives exit code 1.
- A name is hidden if it starts with a dot, or is `__MACOSX`, `$RECYCLE.BIN`, `lost+found` or
  `System Volume Information`. So is all that's below it. FAT's hidden attribute isn't read.
- A hidden track is left out of the play-through.
- Links inside a book aren't followed. A book needs fixing if it has one that isn't hidden, a pipe
  or a device named as a track, an empty track, a hidden folder that can't be read, or no tracks.
- It also does if a folder that's named as part of the story, such as "Disc 3", has no tracks. So
  remove the disc folders once their tracks have been renamed out of them. "Heidi 3" is such a name
  if "Heidi 1" beside it is a track or has one.
- What a library holds outside its books is surveyed as one more book, if it has a track or a stray.

Order:
- Words are read in English only, up to 999. A run of digits worth a billion or more isn't a number.
- A date's year has four digits, and of two dates that overlap, the first counts.
- A number word or a Roman numeral counts after a word such as "Chapter", or at the end of a phrase.
  So "Three - The Storm" is third, and "Three Little Pigs" has no number.
- "Book" is a title's last word if a dash or a colon follows it, so "The Jungle Book - 01" has a
  plain number. So does "Narnia Book - 1", which can send a boxed set to review. It counts books in
  "Book - 1", in "Narnia Book 1", and after a track's own number.
- A label counts at the end of a phrase or before a number. Prologue and epilogue count anywhere.
- A letter after a word such as "Side" doesn't count if a plain word follows it, as in "By My Side a
  Friend". But a side's or a tape's does in a name that has both, such as "Side A of Tape 1".
- Where a side and its tape change places, each takes its total and its letter along, as in "Side 1b
  Tape 2 of 3".
- A folder's tracks stay together.
- A book goes to review if two names in a folder tie, if one lacks a number that the others have, or
  if they belong to different series, such as "Disc 1" and "Chapter 1", or "Bambi 1" and "Heidi 1".
- It also does if its chapters, parts, prologue or epilogue contradict the numbers before them. That
  includes the part of "Chapter 1 Part 2" or "Part 2 Chapter 1", and the letter of "Chapter 1b". Of
  several chapters or parts in one path, the last is checked.
- Chapters and parts may start again under a new folder, book, disc or story's name, but not just
  after a track's own number or title. Words only name a story if they lead to two different
  numbers. So "01 Heidi - Storm - Chapter 1", "02 Heidi - Home - Chapter 2", "03 Bambi - Birth -
  Chapter 1" goes to review.
- Among tracks that name no chapter, a prologue may follow some of them on the first disc, and an
  epilogue may precede some on the last, as in "1 Welcome", "2 Prologue", "3 Storm".
- In the rule for a late book, disc or side number, titles don't tell two names apart, and it's
  enough that one of the two has that number, as with "Track 1" and "Track 1 Disc 2".
- When discs count first, a name with no disc number goes before them if it has an opening label, as
  "00 Intro" does, and otherwise after them. So "Chapter 1", "Chapter 2 CD1", "Chapter 2 CD2" goes
  to review.
- The competing orders each change one assumption. They aren't every order that's possible. An order
  that several readings give is shown once, under the first of them.

A given order:
- The file's lines have to match byte for byte. So "./1.mp3", a line of spaces and a
  hidden track's path name no track, and a path with a line break in it can't be given.
- If "playorder.txt" is a link, a folder or a pipe, it can't be read.
- One that's directly in a library's folder orders only the tracks that are outside the books. If
  there's nothing to survey outside them, it isn't read.

Players:
- Every player plays a folder's own tracks before its subfolders.

Missing chapters:
- Numbers start at 0 or 1, and on a new disc they may carry on or start again. A first number that
  could be carrying on is taken to be.
- A chapter may be split between discs. But once a tape has had several sides, the next tape starts
  again, and so do a chapter's parts and a number's letters. "Chapter 2b" alone lacks its a.
- If any tape or disc has both side 1 and side 2 (A and B), one that has only side 1 lacks side 2,
  unless it's the last of its book. The gap comes before the next tape's first track. Tapes and
  sides may be named in files or in folders. The last tape of a part isn't the last of its book.
- In the rule for parts that give a total, the names may be folders, titles don't tell them apart,
  and both need a part. A number's greatest total counts. The rule also holds where parts are
  numbered through the book, so "Chapter 1 Part 1 of 3", "Chapter 1 Part 2 of 3", "Chapter 2 Part 3
  of 3" has gaps, and needs a given order.
- Under that rule, a number that ends one disc and starts the next is split between them if its part
  goes up. It's also split if its part stays the same, unless the part or the number is 1. Only
  tracks with a label may come between.
- In a boxed set, each book or volume number has its own last tape. So does a folder with a plain
  number, such as "1 Heidi", if the tapes start again after it.
- A plain number that never changes in its folder, disc or chapter is part of a title. But it counts
  if one name has it, and it leads that name or stands where most tracks have their numbers.
- Plain numbers that start from 101 to 999 are a disc and a track (101, 102, 201), and a closing
  label may be numbered 99 or 999. Neither leaves a gap.
- Only "Chapters" starts a range, so "Chapter 1-3" is chapter 1, and "Side A + Side B" in one name
  is said to lack a side 1.
- A book under review is only said to lack what every competing order lacks.

Proposed names:
- They put all the tracks directly in the book's folder, so they work however a real player walks.
- A name is a number of at least two digits, and then the old path. If the numbers that tracks start
  with are already right, they're only padded.
- The numbers leave room for what's missing, so that a later survey still sees the gap.
- Characters that FAT refuses, and bytes that aren't UTF-8, become `_`. A name is cut to 255 bytes,
  and gets " (2)" if another entry has it in any case.

Copying:
- A book's own folder is the one that its path leads to, so "." or a link gives that folder's name.
- FAT can't keep a dot or a space at the end of a name, so "Monsters Inc." is copied to
  "Monsters Inc_", on any kind of disk.
- With `--keep-names`, names are judged as the copy would have them, with their `_`.
- If a copy's first name starts with a byte order mark, its "playorder.txt" has one more before it.
- A hidden folder that couldn't be searched is a hidden stray, and doesn't stop a copy.
- A copy is only already there if it's a folder of regular files, with no link and nothing extra. If
  what has its name can't be read to tell, the book is treated as one that can't be read.
- A track that has changed when it's compared with a copy that may be there already fails its book,
  and that copy stays.
- An error about a file of the unfinished copy gives its path on the card. A file that someone adds
  there only fails the book if it has a track's extension.
- If a finished copy can't be listed, it stays, but its book is treated as one that can't be read.
- The jump in a copy's listing is given in the copy's names.
- A copy is made in the folder ".playorder-unfinished" in CARD, so that name is always taken. If
  what a killed run left there can't be removed, the run only prints an error.
- Runs with the same CARD take turns, a book at a time, by a lock on that folder. On a network disk,
  that may only hold among the runs on one machine.
- CARD may hold the folders that are surveyed. But one that's named by a link that's in CARD, and
  leads out of it, can't be read.

Reports:
- Text shows control characters and bytes that aren't UTF-8 as `\xNN`. JSON has such a byte as the
  character U+10FE00 plus its value.
- In JSON, a `position` is the number of tracks that play before that point.
- A book that can't be read gets a line on standard error, and no report.
