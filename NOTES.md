# Notes

## Open questions about the spec
None.

## Rules that must always hold
1. No letter is ever created or destroyed.
2. Every object spells a listed word, so a transfer that would leave either one unlisted is refused.
3. An object behaves like what it spells now, whatever it spelled before.
4. A word never grows into a square that another word or the traveler is on, or off the board.
5. The traveler is never inside something solid, in open water or beside a fire.
6. A hint never misleads. Once one has shown a way, following them gets the traveler to shelter. One that has no way to show says how many times to press u to reach a board from which it has.
7. Every scene that the game lets anyone play can be solved, and any move can be taken back.
8. A par is the fewest moves, and "no way" means that there's none. A search that gives up says "can't tell".
9. A search is limited by work and not by time, so a file gets the same verdict everywhere, the workshop included.
10. A saved scene opens as exactly the scene that was designed.
11. Only s in the workshop, or y at its question, changes a file, and contents that s finds changed are never replaced without that y. With no arguments no file is touched.
12. Writing a title or a story never changes the map or the verdict.
13. In the workshop, u takes back edits of every kind one at a time, the newest first.
14. A key pressed with Alt never changes a game, a design, what's being typed or a file.
15. A verdict is always that of the design as it now stands, and the same as `--check` gives.

## Other rules that a player would notice
### Playing
- A letter can move between any two words in the scene, wherever the traveler stands, but not within its own word.
- A word can be pushed over flat ground, but it can't grow onto it.
- Fire uses nothing up. It makes the squares beside it too hot to enter, and it spreads through dry words for as long as they touch it.
- A push moves one word, never a chain. The traveler steps into the square that it left.
- A word that floats is afloat as soon as one tile is on water. All of it can then be walked on, and it can't be pushed.
- A shift is refused if it would sink a word, turn the ground under a word or the traveler into something else that can't bear them, or light a fire beside the traveler.
- Heat and fire don't pass across corners. A square that's too hot to enter has a `^`. On ground, water, a boat or a shelter, that's to the right of the letter and of the pattern below it. Water has it whether or not the scene has a boat.
- A word that floats doesn't look hot while it's on land, since it's pushed and not entered.
- A letter that's covered shows in small type below whatever is on it, and can still be moved. While the cursor is on it, it trades places with the letter above. A letter underfoot that the cursor or a hint marks shows inside the traveler, as `([E])`.
- With 16 colors, every letter on the board differs from its background, whether or not bold is shown as bright.
- Undo also takes back the walking since that move. A restart doesn't ask and can't be undone, and opening a scene restarts it, even the one that's open.
- Stars last until the program ends, and q quits the game without asking.
- While a letter is being chosen, every letter key jumps, so h, u, r and q don't do their usual jobs until Esc is pressed.
- At a dead end, a hint says how many times to press u, which takes back one move each time. That's the fewest presses that will do, unless the hint says that it can't tell.
- The screen waits while a hint or a verdict is searched for. Keys that are pressed meanwhile, even Ctrl-C, take effect in order once that search has ended.
- Every scene is open from the start.
- With Alt, even Esc, Ctrl-C and Ctrl-Z do nothing, here or in the workshop.

### Scene files
- A trailing line of nothing but spaces or tabs counts as blank. A space in the map, a blank line inside it and a byte order mark are mistakes. Spaces in the title and the story are kept.
- Only one of a file's mistakes is reported.
- If several of the files to be played have no par, each one's line is printed.
- More than seven files to play, `--check` with no file, and `--edit` with any other argument are mistakes in the command line, and exit 2. `--edit` exits 1 for a bad or unreadable file.

### The workshop
- A file has one thing on a square, so neither a word nor the traveler can be put on ground, water or a shelter.
- While a word is being typed, every letter key types, and the arrows move the word. A refused word stays there to be mended. If more words begin that way than fit beside the board, the rest are counted.
- While a title or a story is being written, every character types and the arrows do nothing. Enter makes it one edit, unless it hasn't changed.
- A title or a story is held to what a file can have. A character that isn't printable ASCII, or is one too many, is refused as it's typed, and Enter refuses an empty title. Each refusal says why, and the writing goes on. Spaces are kept, even in a title that has nothing else.
- What's being written shows below the board in full rows, which may break inside a word, so that every space can be seen.
- Text that's pasted into a title or a story goes in whole, or is refused whole.
- Only the last search's verdict is kept, so going back to an earlier map after p on another costs a new search.
- Work is unsaved when the design differs from the one that was opened or last saved, so an edit that's undone isn't. A new file isn't made until s is pressed.
- When q asks, y quits, and n or Esc goes back. Ctrl-C ends the program without asking, but waits for a search that's under way.
- If the terminal becomes too small while a title or a story is being written, q is the only key, and it counts what's been written as unsaved work.
- s writes Unix line ends, and no trailing blank lines. It replaces the file whole.
- s compares a file's bytes, so it asks even if only the line ends or blank lines have changed. After n or Esc, the next s asks again. While it's asking, even q does nothing.
- y replaces whatever the file has by then, even if it has changed again since the question, unless it can no longer be read.
- If a failing disk reports its error only after the file has been replaced, s says that it couldn't save, though the file may have the new scene. If it has, the next s asks before replacing it.
