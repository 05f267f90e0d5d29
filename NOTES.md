# Notes

## Open questions about the spec
- **What does "burns" do, if no letter may be destroyed?** Here fire uses nothing up. It makes the squares beside it too hot to enter, and it spreads through dry words for as long as they touch it.
- **How far can the player reach?** The spec doesn't say, so a letter can move between any two words in the scene, wherever the traveler stands.
- **Is flat ground "occupied"?** Here it is. A word can be pushed over a DESERT, but it can't grow onto one.

## Rules that must always hold
1. No letter is ever created or destroyed.
2. Every object spells a listed word, so a transfer that would leave either one unlisted is refused.
3. An object behaves like what it spells now, whatever it spelled before.
4. A word never grows into a square that another word or the traveler is on, or off the board.
5. The traveler is never inside something solid, in open water or beside a fire.
6. A hint never misleads: following hints gets the traveler to shelter, and "no way" means that there's none.
7. Every scene can be solved, and any move can be taken back.
