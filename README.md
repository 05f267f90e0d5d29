# One Letter Out of Place

A landscape puzzle for the terminal, in which everything is made of its own name. Take the R from a BROOK and it's a BOOK. Give it to a CAT, and that's a CART, which rolls. Shift letters and push words to get the traveler, `(I)`, to shelter in seven small scenes.

    stet build
    tmp/main

It needs a UTF-8 terminal of at least 80 by 24. Colors help, but it can be played without them.

| Key | What it does |
|-|-|
| Arrows | Walk, push a word, or sail one that's afloat |
| Space or Enter | Start choosing a letter, then lift it, then put it down. In between, the arrows choose, typing a letter jumps to it, and Esc goes back |
| h | Give a hint. For a shift, the first press is only a nudge |
| u, r | Undo a move, or restart the scene |
| 1 to 7 | Open a scene |
| ? | Show the rules and the word list |
| q | Quit |

For a first move, press Space, r, Space, Space.

Each word in the list blocks, slides, rolls, floats, burns or kindles, or is water, ground or shelter. A word shrinks and grows at its right end. A shift, a push and a square of sailing are one move each, and walking is free. Par is the fewest moves possible, and earns a ★.

## What's proved
- Whatever is played or undone, the board has exactly the letters that the scene began with.
- A shift puts the chosen letter in the chosen gap, and changes nothing else.
- A word never grows onto a square that has another word or the traveler on it.
- A step respells nothing, and moves only words that slide, roll or float.
- Undo brings back the board as it was just before the last move, and a refused action changes nothing.
- Every tile is on the board, and two words share a square only if one stands on ground or floats on water. The traveler is never in a word that's solid, in water without something that floats, or beside a word of the kind that burns. Each move's result is checked for these, and the move is refused if it breaks one.

An object's word is nothing but a place in the word list, so it can't be unlisted, and its behavior is always that entry's.

## What's only tested
- That every legal move is allowed, where a pushed word stops, sailing, and how fire spreads. These are compared with a separate model of the rules.
- That the solver finds the fewest moves, and says "no way" only when there's none. It's compared with a plain search on 3,000 small boards.
- That each scene can be solved at its par, and that following the hints gets there.
- That no word is listed twice, and everything about the screen and the keys.

## The code
| In src/ | |
|-|-|
| words, scenes, maps | The word list, the scenes, and the reader of their maps |
| grid, things, fire, board, game | The rules, and undo |
| solver, hints | The search, and the advice that's made from it |
| app, tiles, narration | The state of the interface, its cursor, and what the traveler says |
| view, landscape, guide, main | The screen and the keys |
