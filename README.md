# One Letter Out of Place

This is a puzzle game for the terminal, in which everything is made of its own name. Take the R from a BROOK and it's a BOOK. Give that R to a CAT, and it's a CART, which rolls. You move letters and push words to get a traveler to shelter in seven small scenes, and then you can make scenes of your own.

## Your first game
Build the game with Stet, and run it in a UTF-8 terminal of at least 80 by 24. Colors help, but you can play without them.

```sh
stet build
tmp/main
```

The first scene has this board. You are the traveler, `(I)`, and you want to get HOME.

```text
▏B │ I │ R │ C │ H   ·   ·   ·   ·   ·   ·  ▏E │ L │ M
▀█▀ ▀█▀ ▀█▀ ▀█▀ ▀█▀                         ▀█▀ ▀█▀ ▀█▀
 ·  ▏H │ O │ M │ E   ·   ·   ·   ·   ·   ·  ▏Y │ E │ W
    ▌∩▐ ▌∩▐ ▌∩▐ ▌∩▐                         ▀█▀ ▀█▀ ▀█▀
 ·   ·   ·   ·   ·   ·   ·   ·   ·   ·   ·   ·   ·   ·

▏F │ E │ N │ C │ E  ▏C │ A │ T   ·  ▏C │ L │ I │ F │ F
▀▀▀ ▀▀▀ ▀▀▀ ▀▀▀ ▀▀▀ ▛▀▜ ▛▀▜ ▛▀▜     ▀▀▀ ▀▀▀ ▀▀▀ ▀▀▀ ▀▀▀
▏O │ A │ K   ·   ·   ·   ·   ·  ▏W │ I │ L │ L │ O │ W
▀█▀ ▀█▀ ▀█▀                     ▀█▀ ▀█▀ ▀█▀ ▀█▀ ▀█▀ ▀█▀
▏E │ L │ M   ·   ·   ·   ·   ·   ·   ·  ▏T │ R │ E │ E
▀█▀ ▀█▀ ▀█▀                             ▀█▀ ▀█▀ ▀█▀ ▀█▀
▏H │ I │ L │ L  ▏B   R   O   O   K  ▏A │ S │ P │ E │ N
▀▀▀ ▀▀▀ ▀▀▀ ▀▀▀  ~  ~ ~  ~  ~ ~  ~  ▀█▀ ▀█▀ ▀█▀ ▀█▀ ▀█▀
▏Y │ E │ W   ·  (I)  ·   ·   ·   ·   ·   ·   ·   ·   ·
▀█▀ ▀█▀ ▀█▀     / \
```

1. Press Space to start choosing a letter, and then r to jump to the R of BROOK.
2. Press Space to lift the R, and Space again to put it down. You now have a BOOK and a CART.
3. Press Right four times, Up twice and Left once, to stand below the CART.
4. Press Up three times, which sends the CART rolling out of your way.
5. Press Left three times and Up once. The traveler says "Shelter at last, in 2 moves! It can't be done in fewer."

## How to play
Every object spells a word from the game's word list, and behaves like what it spells. The pattern below a word shows which kind it is.

| Pattern | Kind | What it does |
|-|-|-|
| `▀▀▀` `▀█▀` `▛▀▜` | blocks | A FENCE, an OAK or a CAT won't budge. |
| `═══` | slides | A BOOK goes one square when you push it. |
| `o o` | rolls | A CART that you push goes on until something stops it. |
| `╰─╯` | floats | You can push a BOAT onto water, walk aboard and sail it. |
| `^^^` | burns | A FIRE makes the squares beside it too hot to enter. |
| `\\|/` | kindles | HAY catches fire from a burning word beside it. |
| `~ ~` | water | You can't cross a BROOK without something that floats. |
| `. .` | ground | You can walk on SAND. |
| `▌∩▐` | shelter | You win by walking into a HUT, or any other shelter. |

Moving a letter from one word to another is called a *shift*. You can shift between any two words, wherever you stand, as long as both end up in the word list. A word shrinks and grows at its right end, and needs an empty square to grow into.

A shift, a push and a square of sailing are one move each, and walking is free. A scene's *par* is the fewest moves that can win it, and winning at par earns a ★.

| Key | What it does |
|-|-|
| Arrows | Walk, push a word, or sail one that's afloat. |
| Space or Enter | Start choosing a letter, then lift it, then put it down. In between, the arrows choose, typing a letter jumps to it, and Esc or Backspace goes back. |
| h | Give a hint. For a shift, the first press is only a nudge. |
| u, r | Undo a move, or restart the scene. |
| 1 to 7 | Open a scene. |
| ? | Show the rules and the word list. |
| q | Quit. |

## Making a scene
A scene is a small text file. These commands write one, make a copy that has a ROCK in place of its COAT, and ask whether each can be won.

```sh
cat > ford.txt <<'END'
The Ford
I need something that floats.
Hut......
RiverPond
.........
..Bat....
@..Coat..
END
sed s/Coat/Rock/ ford.txt > rock.txt
tmp/main --check ford.txt rock.txt
```

They print a *verdict* for each file.

```text
ford.txt: par 3
rock.txt: no way
```

A verdict is `par N`, `no way` or `can't tell`, or else it says what's wrong with the file. `--check` needs no terminal, and exits 0 if every file has a par and otherwise 1.

To play your scene, run `tmp/main ford.txt`. You can name up to seven files, which take the place of the game's own scenes. Only files that have a par can be played.

A file's first line is a title of 1 to 17 characters, and its second is a story of up to 200. Both are printable ASCII. Then comes the map, in 1 to 8 equal rows of 1 to 14 squares. A capital begins a listed word, small letters continue it, a dot is an empty square, and one @ is the traveler, who can't start beside a fire. Windows line ends and trailing blank lines are fine.

### The workshop
You can also design a scene on the screen. `tmp/main --edit ford.txt` opens that file in the workshop, and a name that has no file yet begins an empty board.

For a first design, run `tmp/main --edit mine.txt`, press Space, type `hut` and press Enter. Press p to play it, Esc to come back, s to save and q to quit.

| Workshop key | What it does |
|-|-|
| Arrows | Move the cursor. |
| Space | Begin a word. Type it, and Enter lays it, Backspace erases a letter, and Esc gives up. |
| x, @ | Remove the word under the cursor, or put the traveler there. |
| t, w | Edit the title, or the story. Type at its end, and Enter keeps it, Backspace erases a character, and Esc gives up. |
| u | Undo an edit of any kind. |
| p | Give the verdict, and play the scene if it has a par. Esc while walking comes back. |
| s | Save, whatever the verdict, asking first if the file has changed elsewhere. |
| q | Quit, asking first if there's unsaved work. |

The workshop refuses a title or a story that a file couldn't have, and says why. It keeps a map's size. To change that, use a text editor.

## Limits and warnings
### Keeping your work
**Only q asks about unsaved work.** Ctrl-C loses it, and so does a signal that ends the program, as when its terminal is closed.

If the file's contents aren't what the workshop last read or wrote, or a file has appeared where there was none, s writes nothing yet and asks. Only y replaces the file, and n or Esc goes back. A file that has been deleted is saved without asking, and one that can't be read is left alone. **A change that's made during the save itself can be missed,** and lost, if it comes between s's last look at the file and its replacing it.

### The limit on a search
Verdicts and hints come from a search of the possible moves. A search gives up after **3,500,000,000 units of work**, so a file gets the same verdict on any machine. src/work.stet says what each square walked and each move tried counts for. On an open 14 by 8 board with nine words, the limit comes to about 150,000 positions. Across 45 roomy boards, giving up took 2.5 to 4.8 seconds on the machine where it was set, and up to 360 MB. A crowded board can take more than 360 MB. If a scene gets `can't tell`, give it fewer loose words or less room.

The workshop says when it's searching, and keys wait for that one search, even Ctrl-C. While the map and the traveler's square stay as they are, p then gives the same verdict at once.

A hint gets an eighth more in all, since it may search earlier boards too. If it can't tell, it says how many times to press u to reach a board from which it knows the way. It keeps each way that it finds, so following it never depends on another search.

### Alt and Ctrl-H
On every screen, Ctrl-H does what Backspace does, and any key that's pressed with Alt does nothing, even Esc, Ctrl-C or Ctrl-Z. A terminal sends Alt as an Esc just before the key, so an Esc that's followed at once by another key, within about 50 ms, counts as Alt, and both are ignored. Keys that are typed during a search are read together when it ends, so the same goes for an Esc among those.

## What's proved
Stet's prover shows that each of these holds on any board, and not just in the seven scenes. The proofs judge the code by src/rules.stet, which states the rules a second time, apart from the code that plays them.

- **Letters.** Whatever is played or undone, the board has exactly the letters that the scene began with.
- **The board.** Every tile is on it, and two words share a square only if one stands on ground or floats on water. The traveler is never in a word that's solid, in water without a boat, or beside a word that's on fire. Each move's result is checked for these as the game runs, and the check is proved to refuse just the boards that break one.
- **Fire.** The words on fire are exactly those that burn, and those that kindle from them along a chain of neighbors.
- **A shift** puts the chosen letter in the chosen gap, and changes nothing else. A word never grows onto a square that has another word or the traveler on it.
- **A step** takes the traveler one square that way, respells nothing, and moves at most one word: the loose one ahead, or the boat underfoot if there's open water ahead. That word goes the same way and passes through nothing. It goes one square, or if it rolls, until it has no room.
- **No legal move is refused,** whether it's a step or a shift. The list of places for a letter has every legal one, counting both sides of a double letter as one, and none of them moves another letter.
- **A game** begins on the scene's own board with no moves made, and is won exactly when the traveler is in a shelter.
- **Undo** brings back the board as it was just before the last move. Walking isn't counted as a move, and a refused action changes nothing.
- **The solver's plan** can be played, ends in a shelter, and has the fewest moves of any. It says "no way" only when no plan of any length would win, and "can't tell" only once its own count of its work has reached the limit.
- **Every scene that can be played** can be solved at its par, and in no fewer moves. That goes for the seven, for files and for the workshop's p.
- **A hint that shows a move** is the beginning of a plan that wins. Its path starts under the traveler and joins up, and it names the word that's really pushed or sailed. That the move brings shelter nearer is only tested.
- **Any other hint says to undo.** Taking back as many moves as it says leads to a board from which it will show a way. Unless it says that it can't tell, there's no way from here, and taking back one move fewer wouldn't do. It's unsure whether there's a way from here only when a full search has given up.
- **An edit** that's allowed does just one thing: it adds a word, removes one, moves the traveler, or sets the title or the story. Nothing else changes. A title or a story is allowed exactly when it's printable ASCII of the right length. Which edits to the map are refused is only tested.
- **Writing a title or a story** changes nothing in the design until it's kept, and never changes the map. The verdict comes from the map alone.
- **The workshop's undo** brings back the design as it was just before the newest edit that's left, whatever its kind. Something that changes nothing isn't an edit.
- **The workshop's verdict** is the one that a new search of the map as it now stands would give, even when it was kept from before. Asking again about the same map makes no search.
- **Files.** Only s or y in the workshop changes one, and with no arguments none is touched. s writes only where it has found no file, or just the bytes that the workshop remembers. That those are what it last read or wrote, and that y counts only at s's question, are only tested. Every save first checks that its text would open as exactly the design.

An object's word is nothing but a place in the word list, so it can't be unlisted, and its behavior is always that entry's. The build fails if a word is listed twice.

All of these share three gaps:
- The keys and the screen are only tested, apart from the rule that only s or y saves. So it isn't proved that a key asks for the right move or edit, with the letter, square or text that you chose, or that a board, a verdict or a hint is shown as it is.
- The proofs don't rule out a panic or an endless search.
- They take on trust each word's kind, the four directions, and the reading of a scene's map.

## What's only tested
Tests try these on many cases, but nothing proves them.

- The solver answers at all. It's compared with a plain search on 3,000 small boards. How long it takes was measured by hand.
- One hint after another gets to shelter, without going in circles or losing the way, even where searches give up. For each position that a player can reach in the seven scenes, the solver answers well within its limit, and if there's a way, the hint leads one move nearer. That's tried from one of the squares that the traveler can walk between.
- A well-formed file opens, any other gets the right complaint, and the exit codes are right.
- An edit to the map is refused just when a file couldn't hold it, and every design can be saved. A save that fails on a full disk or a forbidden file keeps the old one.
- A title or a story is shown and kept just as it's typed, playing leaves the design alone, and q and s ask just when they should.
- Keys with Alt do nothing, Ctrl-H is Backspace, and the screen says when p is searching.
- What a hint shows comes true, for a test player who reads the arrows, the marked letter and the sentence from the screen.
- Every letter can be seen just once, even under a boat, the traveler or the cursor, and the traveler can always be seen. The right squares are drawn hot, no letter has its background's color with 16 colors, and only a win at par earns a ★.
- A word from each family has the right kind, the directions point the right way, and maps are read as they're written. All else about the screen and the keys is only tested too.

The moves are also compared with a separate model of the rules, in case a claim and the code share a mistake.

## The code
To check a change, run `stet prove --thorough` and then `stet test --thorough --scripts`. AGENTS.md says how the tests are laid out.

| In src/ | What it has |
|-|-|
| words, built_in, maps | The word list, the seven scenes, and the reader and writer of maps |
| designs, design_reader | A scene as a file has it and its edits, and the reader of such a file |
| scenes, scene_files | A scene that has a par, and the disk |
| grid, things, fire, board, game | The rules, and undo |
| rules, proofs/ | The rules as the claims state them, and the terms and lemmas for the board's and the solver's proofs, none of which runs |
| solver, work, ways, hints | The search, its limit, the ways that it has found, and the advice that's made from them |
| app, tiles, narration | The state of the game's interface, its cursor, and what the traveler says |
| workshop | The state of the workshop |
| view, guide, workshop_view | The game's screen and keys, its page of rules, and the workshop's screen and keys |
| layout, landscape, pressed | The parts of a page, the picture of a board, and the reading of arrows and letters, which both screens share |
| keyboard | The keys that terminals send in ways that need mending: Ctrl-H and Alt-Esc |
| main | The command line |
