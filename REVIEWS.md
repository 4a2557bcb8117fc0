# Reviews

## 2027-01-09, of commit 42cf510
Tried on the built program:
- About 250 hand-made books with odd names, and the gaps that README.md and NOTES.md name.
- 6,000 generated books with a known order. Each one that was clear was copied with and without
  `--keep-names`, copied again, surveyed on the card, and surveyed with a track removed. Another
  1,500 had side and tape exchanged. No clear one of those got a wrong order or a wrong copy.
- Cards reached through links, inside a book and around one; damaged "playorder.txt" files; tracks
  changed during a copy; and three runs at once, killed at 20 moments, which left only whole books.
- Size: a book of 50,000 tracks is surveyed in 1 s. Copying 4,000 tiny books to a memory disk takes
  3 s, and 10,000 take 18 s.

Not tried: a FAT card, a full disk, a real player, or files that the user may not read.

### Bugs, worst first
Each is run as `playorder --player number --copy-to card Book`. Tracks end in ".mp3" and aren't empty.

1. **A half chapter is played last, and the book is copied that way.**
   - Input: "Chapter 1" to "Chapter 10", and "Chapter 1½".
   - Right: "Chapter 1½" is second, or the book goes to review, as it does with "Chapter 1.5". No
     name says 11, and rule 3 forbids a guess.
   - Seen: it's last, as "11 - Chapter 1½.mp3", with `Copied to` and exit code 0. The number player,
     which plays it rightly, is said to jump. "Chapter 1", "Chapter 2", "Chapter 2½", "Chapter 3"
     also gets it last, with `Missing: chapters 4 to 20`.
2. **A book that lacks the first piece of a chapter is called ready, and copied.**
   - Input: "Chapter 1 Part 1 of 2", "Chapter 1 Part 2 of 2", "Chapter 2 Part 1 of 1", "Chapter 3
     Part 2 of 2". Or "Chapter 1a", "Chapter 1b", "Chapter 2a", "Chapter 3b".
   - Right: chapter 3 lacks its part 1, or its a, so the book isn't copied. NOTES.md says that parts
     and letters start again once a chapter has had several, and that "Chapter 2b" alone lacks its a.
   - Seen: `ready`, `Copied to` and exit code 0. It's the same if the third name is "Chapter 2 Part 1
     of 2", where the names show that two tracks are lost.
3. **A track that's emptied while its book is copied arrives empty, with no warning.**
   - Input: "1.mp3" of 1 GB, and "2.mp3". Once "card/.playorder-unfinished/01.mp3" exists, empty
     "2.mp3", as a program that starts to save over it does.
   - Right: the book fails, as it does if "2.mp3" is removed then. A book with an empty track isn't
     to be copied, and rule 12 says that a copy is whole or absent.
   - Seen: `ready`, `Copied to` and exit code 0, and "02.mp3" on the card has 0 bytes.
4. **Disc C or side C is taken for the hundredth if a word follows it.**
   - Input: "Disc A/01", "Disc B/01", "Disc C Bonus/01", "Disc D/01". Or "Side A", "Side B",
     "Side C mp3", "Side D".
   - Right: A, B, C, D, or else review, as with "Side B mp3". NOTES.md says that such a letter doesn't
     count, and rule 9 that a format's name never decides an order.
   - Seen: the one order A, B, D, C, with names to match, such as "100 - Disc C Bonus - 01.mp3", and
     `Missing: discs 5 to 99`.
5. **A whole book is said to lack a part that it has, and isn't copied.**
   - Input: "Part 1", "Part 2", "Part 3", "Epilogue to Part 2". Or "Prologue to Part 2", "Part 1",
     "Part 2". README.md allows a label that names a part.
   - Right: nothing is missing, as with "Part 1", "Part 2", "Epilogue to Part 1".
   - Seen: `Missing: part 1`, `Not copied: it may not be whole` and exit code 1.
6. **Dates with dashes leave gaps, so the book isn't copied.**
   - Input: "Story Time 2024-03-04", "Story Time 2024-03-11".
   - Right: nothing is missing, as with "20240304", "20240311". NOTES.md says that dates leave no gap.
   - Seen: `Missing: numbers 1 to 3`, `Missing: numbers 5 to 10`, `Not copied` and exit code 1.
7. **`Names kept` is said of a name that was changed, though FAT can hold it.**
   - Input: with `--keep-names`, "01 Heidi" followed by U+200F, and "02 Home". That's the invisible
     right-to-left mark, found in Hebrew and Arabic names. U+200E, U+202A and U+2066 do the same.
   - Right: the name is unchanged, since the ticket has `_` only for what FAT refuses (and rule 14).
   - Seen: the copy has "01 Heidi_.mp3", with `Names kept`. An exact copy made by hand is `taken`.
8. **A proposed name splits an ordinal.**
   - Input: "1st Chapter", "2nd Chapter" and so on to "10th Chapter", with `--player spelling`.
   - Right: a name that keeps "1st" whole. NOTES.md says that right numbers are only padded.
   - Seen: "01 st Chapter.mp3", "02 nd Chapter.mp3". They do play in order.

### For the owner to decide
Each of these was seen, and follows a rule in README.md or NOTES.md, or falls between two.

Copied with exit code 0, in what may be the wrong order:
- The forms under "What names can't settle" get their discs mixed, as README.md warns. But the report
  gives no warning: "Jungle Book 01 CD1", "Jungle Book 01 CD2", "Jungle Book 02 CD1", "Jungle Book 02
  CD2" is ready, and copied so. So is "Track01 (1)", "Track01 (2)", "Track02 (1)", "Track02 (2)".
  Should such books go to review?
- "Chapter 1", "Outro Chapter 1", "Chapter 2", "Outro Chapter 2" is ready, with both outros last.
  Should a label that names a chapter raise a doubt?
- "Heidi Chapter 1", "Heidi Chapter 2", "Bambi Chapter 3", "Heidi Chapter 4" is taken for one whole
  book, since no number is used twice. Should that be two series?
- "Playorder.txt", with a capital, is passed over in silence, and the names give the order.

Copied with exit code 0, though a piece may be lost:
- "1001", "1002", "1004", "2001" is ready, since numbers from 1000 on are dates.
- "Tape 1A", "Tape 1B", "Tape 2A", "Tape 3A", "Tape 3B" is ready, and so is "01/Side A", "01/Side B",
  "02/Side B". A lost side only shows where the names say both "Tape" and "Side", or the like.
- "Book 1/Chapter 1", "Book 1/Chapter 2", "Book 2/Chapter 2" is ready, as if a chapter could be split
  between two books. A book whose only track is "2.mp3" is ready too.
- A last chapter in a format that isn't listed, as "Chapter 3.wv" is, or one that's still in the
  cloud, as ".Chapter 4.mp3.icloud" is, is left behind without a word.
- A chapter named "...And They Lived Happily.mp3" is hidden. It's left behind, and the report says to
  remove it. In a library, it says so of each track of the book "...And Now Miguel".
- A track that's added to a book while it's being copied is left behind.

Not copied, though whole, until the user steps in:
- A folder with no tracks, such as "Artwork/CD1", "Scans/001" or a NAS's "@eaDir/Chapter 1.mp3", is
  an empty part of the story.
- "Chapter 1 of 101 Dalmatians", "02 The Second Part" and "Chapter 1-3" show gaps, as NOTES.md warns.

The second open question in NOTES.md was seen too: a copy with kept names can need review on the card.

## 2027-01-09, second review, of commit b1e3d94
The code is as it was in the review above, so its eight bugs stand, and aren't repeated. Tried:
- About 400 more hand-made books: totals, folders with one track, labels beside numbers, and other
  ways to write a disc, a range or a date.
- 30,000 books with random names, and 4,000 with nested folders and labels, each offered to a card
  with and without `--keep-names`. Nothing panicked, and each copy of the first kind had its tracks'
  bytes in the reported order.
- Tracks, books, the card and the unfinished copy renamed, replaced or removed during a copy.
- Files, folders and cards that may not be read or written; odd command lines; and closed output.
- Size: 6,000 folders on one command line, 3,000 tracks copied with 64 open files allowed, folders
  500 deep, and a track of over 4 GiB, copied in 15 MB of memory. None was slow.

Not tried: a FAT card, a full disk or a real player.

### Bugs, worst first
Each is run as `playorder --player number --copy-to card Book`. Tracks end in ".mp3" and aren't empty.

1. **A copy that has lost a track is given its name, and called copied.**
   - Input: "1" to "4", with "2" of 1 GB. While "2" is being copied, run `playorder --library card`.
     It calls ".playorder-unfinished/01.mp3" a hidden track, and says to remove it. Remove it.
   - Right: the book fails and leaves nothing, as it does if "02.mp3" is removed then. Rule 12 says
     that a book's folder on the card is whole or absent.
   - Seen: `Copied to` and exit code 0, and "card/Book" has only "02.mp3" to "04.mp3". With all four
     players there's an error and exit code 2, but that folder still stays.
2. **Tracks that are renamed during a copy arrive doubled, and one is lost.**
   - Input: the same book. While "2" is being copied, exchange the names of "1" and "3", as one does
     to mend an order.
   - Right: the book fails, or its copy has each track once (rules 4 and 12).
   - Seen: `Copied to` and exit code 0. "01.mp3" and "03.mp3" both have the old "1", and the old "3"
     isn't on the card. The book never held that set of tracks.
3. **Discs are mixed if "No." or "Number" stands before the disc's number.**
   - Input: "Track 1 Disc No. 1", "Track 2 Disc No. 1", "Track 1 Disc No. 2", "Track 2 Disc No. 2".
     Or the same with "Disc Number 1".
   - Right: review, as with "Disc 1" and "Disc #1" (rule 8). The form isn't under "What names can't
     settle".
   - Seen: `ready`, `Copied to` and exit code 0, with disc 2's first track played second.
4. **A story that lacks its last part is copied, though its name gives the total.**
   - Input: "Episode 1 Part 1 of 2", "Episode 2 Part 1 of 2", "Episode 2 Part 2 of 2". Or "1 Storm
     Part 1 of 2", "2 Home Part 1 of 2", "2 Home Part 2 of 2".
   - Right: `Missing: part 2`, as with "Chapter" in place of "Episode".
   - Seen: `ready`, `Copied to` and exit code 0.
5. **A last disc that's numbered in hundreds can lose its first track unnoticed.**
   - Input: "CD1/101", "CD1/102", "CD2/202".
   - Right: 201 is missing, as it is without the folders. NOTES.md says that 202 is a disc and a
     track, and that a number counts if one name has it and it leads that name.
   - Seen: `ready`, `Copied to` and exit code 0.
6. **A whole book is said to lack a number that it has, and isn't copied.**
   - Input: "CD1/Storm 1", "CD1/Home 2", "CD2/Goats 3", "CD3/Hut 4", "CD3/End 5".
   - Right: nothing is missing, as when every title is "Heidi". NOTES.md says that a number counts
     if it stands where most tracks have theirs.
   - Seen: `Missing: number 3`, `Not copied: it may not be whole` and exit code 1.
7. **A whole book is said to lack its part 1 or disc 1, and isn't copied.**
   - Input: "01 Part One", "02 Chapter 1 Part 1", "03 Chapter 1 Part 2", "04 Part Two", "05 Chapter
     2", "06 Part Three". Or "CD1/01", "CD1/02", "CD2/Heidi CD2 01", "CD2/Heidi CD2 02".
   - Right: nothing is missing. The first has all its parts, and the second both its discs.
   - Seen: `Missing: part 1` or `Missing: disc 1`, `Not copied` and exit code 1.
8. **A chapter that's named in a list or a range is said to be missing.**
   - Input: "Chapters 1, 2 and 3", "Chapters 4, 5 and 6". Or "Chapters 1 through 3", "Chapters 4
     through 6".
   - Right: nothing is missing, as with "Chapters 1 to 3". NOTES.md says that "Chapters" starts a
     range.
   - Seen: `Missing: chapter 3` or `Missing: chapters 2 to 3`, `Not copied` and exit code 1.

### For the owner to decide
Each of these was seen, and follows a rule in README.md or NOTES.md, or falls between two.

Lost data:
- A book that's surveyed inside "card/.playorder-unfinished", with `--copy-to card`, is deleted
  before it's read. Should that command line be refused?

Copied with exit code 0, in what may be the wrong order:
- Daily stories named day first, "01.01.2024" to "29.02.2024", play 1 January, 1 February,
  2 January and so on.
- A label outranks a track number that follows it. So "Introduction - 01", "Foreword - 02",
  "Chapter 1 - 03", "Chapter 2 - 04" starts with 02, and "About the Author - 01" is put last.
  Should that raise a doubt?
- "Chapter 1 of Part 1", "Chapter 2 of Part 1", "Chapter 1 of Part 2", "Chapter 2 of Part 2" has its
  parts mixed. So do the discs of "Track 1 D1" and "01_heidicd1", and the acts of "Scene 1 Act 1".
- If "Spyri" is surveyed and holds just the book "Heidi", the order in "Heidi/playorder.txt" is
  passed over without a word. A library with a folder for each author has such books.

Copied with exit code 0, though a piece may be lost:
- "2-01 Storm", "2-02 Home" is ready without its disc 1, and "Volume 2 of 2/Chapter 1", "Volume 2 of
  2/Chapter 2" without its volume 1.
- "Chapter 1.1", "Chapter 1.2", "Chapter 2", "Chapter 3.2", "Chapter 4", "Chapter 5" is ready without
  3.1, and "Part 1/Heidi 1", "Part 2/Heidi 3", "Part 3/Heidi 4" without 2.
- "Chapters 1-3/Chapter 1", "Chapters 1-3/Chapter 2" is ready without chapter 3.
- "Chapter 1 (of 3)", "Chapter 2 (of 3)" is ready, since that total isn't read. Nor is "out of 3".

Misleading reports:
- A copy under its proposed names can need review on the card, so the card's listing isn't reported.
  One such book is "Intro", "Part 1/Chapter 1", "Part 2/Intro", "Part 2/Chapter 2", "Part
  2/Epilogue", "Part 3/Chapter 3".
- "Disc 1/01", "Disc 1/02", "Disc 2/Introduction" keeps its names and plays in order. But a survey of
  that copy proposes names that change the order. That adds to the second open question in NOTES.md.
- A library at the top of a disk, whose "lost+found" may not be read, always gets exit code 1 and
  "It has no tracks", though all its books are ready and copied.
- A download's id can show a gap: "01 Storm [xCd5_kkQwpa]" lacks discs 1 to 4. Of 200 books of 20
  tracks with random ids like that, 5 weren't copied.
- If the unfinished copy is removed during a run, the right error comes after two lines that are
  meant for a programmer, which name `Disk.unlink` and `Disk.close`.
