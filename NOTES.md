# Notes

## Open questions about the spec
- **How does a player walk disc folders?** The spec only says how it sorts. Every modeled player
  plays a folder's own tracks first, and then its subfolders. Proposed names put all the tracks
  directly in the book's folder, so they work whichever way a real player walks.
- **Do the players play hidden tracks?** Some real ones do. The survey reports each as a stray to
  remove, and plays the book through without them.
- **Should the survey rename anything?** The spec says that it reports names, so it only reads.

## Rules that must always hold
1. If I use the proposed names, the book plays in order on every player that sorts by name.
2. I'm never told that renaming will fix a player that follows listing order.
3. A book whose order is in doubt is never guessed at. I get the competing orders, and no names.
4. No track is lost or doubled in an order, and no proposed name would overwrite a file.
5. A player is only said to play in order if it does, and the jump that I'm shown is its first
   wrong one.
6. A book that couldn't be read in full is never called ready.
7. The survey changes nothing on my disk.
