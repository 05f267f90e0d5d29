# One Letter Out of Place

A landscape puzzle for the terminal, in which everything is made of its own name. Take the R from a BROOK and it's a BOOK. Give it to a CAT, and that's a CART, which rolls. Shift letters and push words to get the traveler, `(I)`, to shelter in seven small scenes.

    stet build
    tmp/main

It needs a UTF-8 terminal of at least 80 by 24. Colors help, but it can be played without them.

| Key | What it does |
|-|-|
| Arrows | Walk, push a word, or sail one that's afloat |
| Space or Enter | Start choosing a letter, then lift it, then put it down. In between, the arrows choose, typing a letter jumps to it, and Esc goes back |
| h | Give a hint. For a shift, the first press is only a nudge |
| u, r | Undo a move, or restart the scene |
| 1 to 7 | Open a scene |
| ? | Show the rules and the word list |
| q | Quit |

For a first move, press Space, r, Space, Space.

Each word in the list blocks, slides, rolls, floats, burns or kindles, or is water, ground or shelter. A word shrinks and grows at its right end. A shift, a push and a square of sailing are one move each, and walking is free. Par is the fewest moves possible, and earns a ★.

## What's proved
src/rules.stet states the rules a tile at a time, apart from the code that plays them. These hold on any board, and not just in the seven scenes.

- **Letters.** Whatever is played or undone, the board has exactly the letters that the scene began with.
- **The board.** Every tile is on it, and two words share a square only if one stands on ground or floats on water. The traveler is never in a word that's solid, in water without a boat, or beside a word that's on fire. Each move's result is checked for these as the game runs, and the check is proved to refuse just the boards that break one.
- **Fire.** The words on fire are exactly those that burn, and those that kindle from them along a chain of neighbors.
- **A shift** puts the chosen letter in the chosen gap, and changes nothing else. A word never grows onto a square that has another word or the traveler on it.
- **A step** takes the traveler one square that way, respells nothing, and moves at most one word: the loose one ahead, or the boat underfoot if there's open water ahead. That word goes the same way and passes through nothing. It goes one square, or if it rolls, until it has no room.
- **No legal move is refused,** whether it's a step or a shift. The list of places for a letter has every legal one, counting both sides of a double letter as one, and none of them moves another letter.
- **A game** begins on the scene's own board with no moves made, and is won exactly when the traveler is in a shelter.
- **Undo** brings back the board as it was just before the last move. Walking isn't counted as a move, and a refused action changes nothing.
- **The solver's plan** can be played, and ends in a shelter. It says "no way" only when no plan of any length would win.
- **A hint** is the beginning of a plan that wins, whenever there is one. Its path starts under the traveler and joins up, and it names the word that's really pushed or sailed. At a dead end, taking back as many moves as it says leads to a board that can be won, and one fewer doesn't.

An object's word is nothing but a place in the word list, so it can't be unlisted, and its behavior is always that entry's. The build fails if a word is listed twice.

The proofs stop at the board, the game, the solver and a hint's data, and don't cover the keys or the screen. They're about calls that return, so they don't rule out a panic or an endless search. They take on trust each word's kind, the four directions, and the board that a scene's map is read as.

## What's only tested
- That the solver answers at all, and that its plan has the fewest moves. It's compared with a plain search on 3,000 small boards.
- That each scene can be solved at its par, and that one hint after another gets there, without going in circles. For each position that a player can reach in the seven scenes, the solver answers, and if there's a way, the hint leads one move nearer. That's tried from one of the squares that the traveler can walk between.
- What a hint shows. A test player reads the arrows, the marked letter and the sentence from the screen, and each has to come true.
- That every letter can be seen just once, even under a boat, the traveler or the cursor, that the traveler can always be seen, that the right empty squares are drawn hot, and that only a win at par earns a ★.
- The kind of a word from each family, the directions, the reading of maps, and all else about the screen and the keys.

The moves are also compared with a separate model of the rules, in case a claim and the code share a mistake.

## The code
| In src/ | |
|-|-|
| words, scenes, maps | The word list, the scenes, and the reader of their maps |
| grid, things, fire, board, game | The rules, and undo |
| rules, proofs/ | The rules as the claims state them, and the solver's lemmas. None of it runs |
| solver, hints | The search, and the advice that's made from it |
| app, tiles, narration | The state of the interface, its cursor, and what the traveler says |
| view, landscape, guide, main | The screen and the keys |
