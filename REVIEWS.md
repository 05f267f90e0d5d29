# Reviews

## 2027-01-07, at d6bb042
Two bugs, both in the workshop's keys. I saw no wrong move, par or hint, and no panic.

### Bugs
**1. Alt-Backspace throws away the story that's being written, and what's typed next can damage the file.**
- Input: `--edit ford.txt`, with the README's ford.txt. Press w and type ` I see two cars`. Press Alt-Backspace, which erases a word in a shell and on a Mac, and type `axes`.
- Right: the writing goes on, whether Alt-Backspace erases something or nothing, and the map and the file stay as they were. The README and NOTES.md name only Esc as giving up, and the ticket says that s and the rest don't do their usual jobs meanwhile.
- Seen: the writing ends without a word, and its text is gone. Pressing u at that point says "There's nothing to undo." The x of `axes` then removes the HUT, the s saves, and ford.txt's first map row is `.........`.
- Alt with a letter, such as Alt-B, ends the writing too. Alt-Left, Ctrl-Left and Ctrl-W rightly do nothing.

**2. Pressing p again during a search can lock the workshop for over a minute, and Ctrl-C doesn't end it.**
- Input: `--edit yard.txt`, with the file below, which `--check` calls `can't tell` in 2.5 seconds. Nothing on the screen shows that p was taken, so press it five times, or hold it for a second, which is 30 presses. Then press Ctrl-C.
- Right: one wait of a few seconds, since the design hasn't changed. NOTES.md says that the screen waits for a verdict, but also that Ctrl-C "ends the program at once".
- Seen: the verdict shows after about 4 seconds, but the program stays deaf. It ended after 15 seconds with five presses, and after 74 with thirty. Even with one press, Ctrl-C waits for the search.

      Yard
      A yard.
      .HutElm.......
      .Forest.......
      Bed@..........
      ..............
      ..Bell...Mat..
      ..............
      .Rod..Bowl.Pod
      ..............

### For the owner to decide
- **s overwrites another program's changes,** as NOTES.md says. I widened ford.txt's map from outside while the workshop had it open. Then s, with no edit made, put the old map back and said "Saved." The README sends designers to a text editor for just that job.
- **A path that can't be saved to opens as a new scene.** With `--edit nodir/x.txt` or `--edit newdir/`, the first sign is the refusal at s, after the work is done, and there's no way to save elsewhere.
- **Ctrl-H isn't Backspace** while a title or a story is being written. On a terminal whose Backspace key sends that, `Untitled` can't be erased.
- **A crowded board can take more memory than the README's 360 MB,** which was measured on roomy ones. One with 24 words like CAT, COAT and BOAT took 464 MB.

### What I tried
- `--check` on odd files: line ends, blank lines, a missing story line, one scene after another, the largest map and a row more, a folder, a pipe and the program's own output.
- 120 random 14 by 8 boards with up to 30 words, some with the traveler walled in. None took over 3 seconds.
- The built program on a terminal: 32,000 random keys over 56 generated scenes with water, boats and fire, and 10,000 random keys and words in the workshop. This looked only for a panic, or a saved file that wouldn't open.
- Saving through links, a dangling link, a 250-character name and a missing folder. Links and the file's mode are kept.
- Pastes in the workshop, keys with Alt and Ctrl, keys typed during a search, and q on a terminal that shrank while a story was being written.
- Not tried: a file or a folder that's forbidden, since I ran as root.
