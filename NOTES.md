# Notes

## Open questions about the spec
- **What does "burns" do, if no letter may be destroyed?** Here fire uses nothing up. It makes the squares beside it too hot to enter, and it spreads through dry words for as long as they touch it.
- **How far can the player reach?** The spec doesn't say, so a letter can move between any two words in the scene, wherever the traveler stands.
- **Is flat ground "occupied"?** Here it is. A word can be pushed over a DESERT, but it can't grow onto one.
- **Should one key be able to throw an attempt away?** Here r and 1 to 7 do, with no question and no undo. It's easy to do by mistake, since r also jumps to an R while a letter is being chosen. The alternative is to let u take back a restart.
- **Should stars be saved?** Here they last until the program ends, and q quits without asking. Saving them would need access to a file.

## Rules that must always hold
1. No letter is ever created or destroyed.
2. Every object spells a listed word, so a transfer that would leave either one unlisted is refused.
3. An object behaves like what it spells now, whatever it spelled before.
4. A word never grows into a square that another word or the traveler is on, or off the board.
5. The traveler is never inside something solid, in open water or beside a fire.
6. A hint never misleads: following hints gets the traveler to shelter, and "no way" means that there's none.
7. Every scene can be solved, and any move can be taken back.

## Other rules that a player would notice
- A letter can't move within its own word.
- A push moves one word, never a chain. The traveler steps into the square that it left.
- A word that floats is afloat as soon as one tile is on water. All of it can then be walked on, and it can't be pushed.
- A shift is refused if it would sink a word, turn the ground under a word or the traveler into something else that can't bear them, or light a fire beside the traveler.
- Heat and fire don't pass across corners. Only an empty square is drawn hot, though ground, a boat or a shelter beside a fire is too hot as well. That can't come about in any of the seven scenes.
- A letter that's covered shows in small type below whatever is on it, and can still be moved. While the cursor is on it, it trades places with the letter above. A letter underfoot that the cursor or a hint marks shows inside the traveler, as `([E])`.
- Undo also takes back the walking since that move. A restart can't be undone, and opening a scene restarts it, even the one that's open.
- While a letter is being chosen, every letter key jumps, so h, u, r and q don't do their usual jobs until Esc is pressed.
- At a dead end, a hint says how many times to press u, which takes back one move each time.
- Every scene is open from the start.
