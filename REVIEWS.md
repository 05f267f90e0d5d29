# Reviews

## 2027-01-07, at d6bb042
Two bugs, both in the workshop's keys. I saw no wrong move, par or hint, and no panic.

### Bugs
**1. Alt-Backspace throws away the story that's being written, and what's typed next can damage the file.**
- Input: `--edit ford.txt`, with the README's ford.txt. Press w and type ` I see two cars`. Press Alt-Backspace, which erases a word in a shell and on a Mac, and type `axes`.
- Right: the writing goes on, whether Alt-Backspace erases something or nothing, and the map and the file stay as they were. The README and NOTES.md name only Esc as giving up, and the ticket says that s and the rest don't do their usual jobs meanwhile.
- Seen: the writing ends without a word, and its text is gone. Pressing u at that point says "There's nothing to undo." The x of `axes` then removes the HUT, the s saves, and ford.txt's first map row is `.........`.
- Alt with a letter, such as Alt-B, ends the writing too. Alt-Left, Ctrl-Left and Ctrl-W rightly do nothing.

**2. Pressing p again during a search can lock the workshop for over a minute, and Ctrl-C doesn't end it.**
- Input: `--edit yard.txt`, with the file below, which `--check` calls `can't tell` in 2.5 seconds. Nothing on the screen shows that p was taken, so press it five times, or hold it for a second, which is 30 presses. Then press Ctrl-C.
- Right: one wait of a few seconds, since the design hasn't changed. NOTES.md says that the screen waits for a verdict, but also that Ctrl-C "ends the program at once".
- Seen: the verdict shows after about 4 seconds, but the program stays deaf. It ended after 15 seconds with five presses, and after 74 with thirty. Even with one press, Ctrl-C waits for the search.

      Yard
      A yard.
      .HutElm.......
      .Forest.......
      Bed@..........
      ..............
      ..Bell...Mat..
      ..............
      .Rod..Bowl.Pod
      ..............

### For the owner to decide
- **s overwrites another program's changes,** as NOTES.md says. I widened ford.txt's map from outside while the workshop had it open. Then s, with no edit made, put the old map back and said "Saved." The README sends designers to a text editor for just that job.
- **A path that can't be saved to opens as a new scene.** With `--edit nodir/x.txt` or `--edit newdir/`, the first sign is the refusal at s, after the work is done, and there's no way to save elsewhere.
- **Ctrl-H isn't Backspace** while a title or a story is being written. On a terminal whose Backspace key sends that, `Untitled` can't be erased.
- **A crowded board can take more memory than the README's 360 MB,** which was measured on roomy ones. One with 24 words like CAT, COAT and BOAT took 464 MB.

### What I tried
- `--check` on odd files: line ends, blank lines, a missing story line, one scene after another, the largest map and a row more, a folder, a pipe and the program's own output.
- 120 random 14 by 8 boards with up to 30 words, some with the traveler walled in. None took over 3 seconds.
- The built program on a terminal: 32,000 random keys over 56 generated scenes with water, boats and fire, and 10,000 random keys and words in the workshop. This looked only for a panic, or a saved file that wouldn't open.
- Saving through links, a dangling link, a 250-character name and a missing folder. Links and the file's mode are kept.
- Pastes in the workshop, keys with Alt and Ctrl, keys typed during a search, and q on a terminal that shrank while a story was being written.
- Not tried: a file or a folder that's forbidden, since I ran as root.

## 2027-01-07, a second look, at 0b5f703
One small bug, in how heat is drawn. I saw no wrong move, par or hint, and no panic. The code hasn't changed since the review above, so its two bugs are still open, and both matter more than this one.

### Bugs
**1. Water that's too hot to sail onto has no `^`, and looks just like water that isn't.**
- Input: play the file below, and press Right five times, which launches the LOG and boards it. Then press Right again, to sail onto the C of OCEAN.
- Right: the C, E, A and N each have a `^`. NOTES.md says "A square that's too hot to enter has a `^`", and excepts only a word that floats while it's on land, "since it's pushed and not entered". Water is entered, by sailing.
- Seen: the last press is refused with "It's too hot to stand beside the burning FIRE.", but no square of the OCEAN has a `^`. The empty square beside the FIRE has one. The refusal is right, and nothing is lost.

      Hot Water
      I can sail.
      ......Fire
      @Log.Ocean
      Hut.......

### For the owner to decide
- **Stone's letters may be invisible on a 16-color terminal.** With `TERM=xterm`, `screen` or `linux`, FENCE and its like are sent as bold black on bright black (`1;30;100`). Where bold is shown as bright, that's gray on the same gray. I saw the codes, but had no such terminal to look at. With `NO_COLOR=1` the letters are plain.
- **A new scene's first s replaces a file that has appeared since.** I opened `--edit n.txt` with no such file, wrote The Ford there from outside, and pressed s. It said "Saved.", and The Ford was gone. Two workshops on one new name would do the same. It's the same choice as s overwriting changes, above.
- **A signal, such as the SIGHUP of a closed terminal, loses unsaved work.** NOTES.md warns only of Ctrl-C.
- **With Caps Lock on, S, U and Q do nothing in the workshop, and nothing says why.** Words are shown in capitals, so a designer may well have it on.

### What I tried
- 16,000 generated scenes of up to 14 by 8, with water, boats, fire and repeated words. A model of my own, in Python, could finish 15,500 of them, and agreed with `--check` on each.
- 1,080 of those, at par 2 to 24, in the built program on a terminal. I wandered at random, and then followed the hints as the screen gave them, 12,500 in all, of which 46 said to undo. Every game reached shelter, and the letters, the count of moves and the ★ were right throughout. The UI library survives a panic and prints it at the end, so I looked there too.
- 280 stories with odd spacing and long words, at four widths. Two lost their ends to a `…` at 81 columns, but one had a word of 79 characters and the other a run of 80 spaces, so I don't count them.
- Saving when the file had been deleted or had become a folder, when its folder was replaced, to a pipe, and past a limit on file size. Each worked or said why not, and the failed write kept the old file. Saving parts a file from its hard links.
- Keys behind the question at q, that question over the guide, Ctrl-Z in the middle of a story, terminals from 1 by 1 to 900 by 300, and a game of 3,000 moves.
- Signals during a search. The program ends within about 5 seconds, and puts the terminal back.
- 800 more boards that were made to be costly. None took over 2.2 seconds or 370 MB, and the workshop gives the memory back after each search.
- File names that begin with a dash or aren't UTF-8, and a 3 GB file, which `--check` reads whole before refusing it.
- Still not tried: a file or a folder that's forbidden, since I ran as root.
