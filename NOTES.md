# Notes

## Open questions about the spec
None.

## Rules that must always hold
1. No letter is ever created or destroyed.
2. Every object spells a listed word, so a transfer that would leave either one unlisted is refused.
3. An object behaves like what it spells now, whatever it spelled before.
4. A word never grows into a square that another word or the traveler is on, or off the board.
5. The traveler is never inside something solid, in open water or beside a fire.
6. A hint never misleads. Once one has shown a way, following them gets the traveler to shelter. One that has no way to show says how many times to press u to reach a board from which it has.
7. Every scene that the game lets anyone play can be solved, and any move can be taken back.
8. A par is the fewest moves, and "no way" means that there's none. A search that gives up says "can't tell".
9. A verdict is always that of the map as it now stands. A search is limited by work and not by time, so it's the same on any machine, and the same in the workshop as `--check` gives.
10. A saved scene opens as exactly the scene that was designed.
11. Only s in the workshop, or y at its question, changes a file, and contents that s finds changed are never replaced without that y. With no arguments no file is touched.
12. Writing a title or a story never changes the map or the verdict.
13. In the workshop, u takes back edits of every kind one at a time, the newest first.
14. A key pressed with Alt never changes a game, a design, what's being typed or a file.

## Other rules that a player would notice
### Playing
- A letter can't be moved within its own word.
- A word can be pushed over flat ground, but it can't grow onto it.
- Fire uses nothing up, and a dry word burns only for as long as it touches one that's on fire. Neither heat nor fire passes across a corner.
- A push moves one word, never a chain. The traveler steps into the square that it left.
- A word that floats is afloat as soon as one tile is on water. All of it can then be walked on, and it can't be pushed.
- A shift is refused if it would sink a word, turn the ground under a word or the traveler into something else that can't bear them, or light a fire beside the traveler.
- Undo also takes back the walking since that move. A restart doesn't ask and can't be undone, and opening a scene restarts it, even the one that's open.
- Every scene is open from the start. Stars last until the program ends, and q quits the game without asking.

### The screen and the keys
- A square that's too hot to enter has a `^`, and so has hot water, even in a scene with no boat. On ground, water, a boat or a shelter, it's to the right of the letter and of the pattern below it. A word that floats has none while it's on land, since it's pushed and not entered.
- A letter that's covered shows in small type below whatever is on it, and can still be moved. While the cursor is on it, it trades places with the letter above. A letter underfoot that the cursor or a hint marks shows inside the traveler, as `([E])`.
- With 16 colors, every letter on the board differs from its background, whether or not bold is shown as bright.
- No letter key does its usual job, not even q, while a letter is being chosen or a word, a title or a story is being typed.
- The screen waits while a hint or a verdict is searched for. Keys that are pressed meanwhile, even Ctrl-C, take effect in order once that search has ended.

### Scene files
- A trailing line of nothing but spaces or tabs counts as blank. A space in the map, a blank line inside it and a byte order mark are mistakes.
- Spaces in a title or a story are kept, whether it's read or typed, even in a title that has nothing else.
- Only one of a file's mistakes is reported.
- If several of the files to be played have no par, each one's line is printed.
- More than seven files to play, `--check` with no file, and `--edit` with any other argument are mistakes in the command line, and exit 2. `--edit` exits 1 for a bad or unreadable file.

### Designing
- A file has one thing on a square, so neither a word nor the traveler can be put on ground, water or a shelter.
- While a word is being typed, the arrows move it. A refused word stays there to be mended. If more words begin that way than fit beside the board, the rest are counted.
- While a title or a story is being written, the arrows do nothing. Enter makes it one edit, unless it hasn't changed.
- A character that a title or a story can't have, or that's one too many, is refused as it's typed, and Enter refuses an empty title. The writing then goes on. Text that's pasted goes in whole, or is refused whole.
- What's being written shows below the board in full rows, which may break inside a word, so that every space can be seen.
- Only the last search's verdict is kept, so going back to an earlier map after p on another costs a new search.

### Saving and quitting
- Work is unsaved when the design differs from the one that was opened or last saved, so an edit that's undone isn't.
- If the terminal becomes too small while a title or a story is being written, q is the only key, and it counts what's been written as unsaved work.
- When q or s asks, y goes ahead, n or Esc goes back, and even q does nothing. After going back, the next s asks again.
- s replaces the file whole, with Unix line ends and no trailing blank lines. A new file isn't made until s is pressed.
- s compares a file's bytes, so it asks even if only the line ends or blank lines have changed.
- y replaces whatever the file has by then, even if it has changed again since the question, unless it can no longer be read.
- If a failing disk reports its error only after the file has been replaced, s says that it couldn't save, though the file may have the new scene. If it has, the next s asks before replacing it.
