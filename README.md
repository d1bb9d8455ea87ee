# The Unraveled Sweater

This is a puzzle game for the terminal. Someone painted a flock of sheep on a hand-knit sweater, and someone else unraveled it into one strand of about 6,000 colored units. You fold the strand back and forth into rows until a piece comes into focus, and then you pin it. There are seven to find: two yokes, two bodies, two sleeves and a collar.

## Your first pin
You need Stet, and a color terminal of at least 80 by 24. Build the game, and begin sweater number 1:

    stet build
    tmp/main --seed 1

1. Press Enter to close the help.
2. Press + seven times, which makes the rows 31 stitches wide.
3. Press ↑ five times and → nine times, which moves the start to 164. The picture is sharp, and the hint reads 63%.
4. Press Enter. The game says "That's the front yoke!", and shows it on the sweater.

Press Tab to go back to the strand, or q to save and quit. With no options, `tmp/main` resumes your latest unfinished sweater, or else begins a random one. `--seed N` resumes or begins sweater N, and `--new` begins a random one that you haven't saved.

## How to play
Rows go from the bottom up, as on a knitting chart. Bring a piece into focus with its bottom edge on the first row, and press Enter. A wrong pin costs nothing.

| Keys | What they do |
|-|-|
| ↑ ↓, PgUp PgDn, Home End | Scroll along the strand by one row, by ten, or to an end |
| ← → | Move the start by one unit |
| - + | Change the width |
| r R | Rib more rows or fewer. Ribbing is red, and takes twice the yarn |
| t T | Set the taper: how many rows pass before each edge gains a stitch |
| 0 | Clear the ribbing and the taper |
| u | Take back your last change to the folding, but leave your pins in |
| Enter | Pin |
| Tab, Space | See the sweater, and turn it over |
| b | Open the basket of saved sweaters |
| ?, q | Show the help, or quit |

At the right width you see a double image, and at the right start it joins. The hint is the share of stitches in the lowest 14 rows that match the stitch under them, and a sharp piece usually reads 55% to 75%. The lamp beside each row shows the same for that row alone, and turns bright green at 100%. A yoke often reads higher one row off, so look for where the speckles end. The collar is only four rows tall, so slide until its three lamps are green.

If a piece is sharp but begins one to four rows away, Enter says "Nearly!", and tells you how far. For "lower", press ↓ for each row, but first r if the row under the line is ribbing. A sleeve may also need a narrower width. For "higher", press ↑ for each row, and then R if that row was ribbed.

## Saving
The game saves your pins and your folding when you pin, open the basket or leave, whether by q, Ctrl-C, SIGTERM or closing the terminal. Saves are files such as `seed-1.json`, in `$XDG_STATE_HOME/unraveled-sweater`, or else in `~/.local/state/unraveled-sweater`.

The basket lists your sweaters, the latest first. Select one with ↑ and ↓, and press Enter to resume it, or x and then y to unravel it, which removes all its pins. Esc or b goes back.

If a save fails, you can play on, and the title line says "not saved" until one succeeds. [NOTES.md](NOTES.md) has the rules for such rare cases, including damaged saves and several windows.

## Terminals
The game looks best in 256 colors, and a larger window gives larger stitches. It refuses to start, and exits with 1, if there's no terminal, if TERM is `dumb`, empty or unset, or if NO_COLOR has a value. Any other terminal is sent at least 16 colors, even `vt100` or `xterm-mono`.

## What's proved
`stet prove` checks these rules for every input. They cover what the game does once it's asked to move, pin or save, and not which key asks for what, or what's drawn. Working out a move can't panic. Elsewhere, the rules hold unless a run-time check of an index or of arithmetic fails.

- **Folding.** The rows that the screen and the hint meter are given are the strand, folded at your setting, with every unit in its order. Of the stitches that sit on another, the meter gives the share that match it, rounded down. That it's given the lowest 14 rows is only tested.
- **Winning.** Every seed gives all seven pieces, and each has a setting that restores it stitch for stitch. From any position, moves and pins can finish the sweater.
- **Pinning.** A pin succeeds exactly when the folding gives the picture of an unpinned piece, whatever the setting. It pins only that piece, or the taller if there are two. A refused pin changes neither your folding nor your pins.
- **"Nearly!"** If the folding shows no piece, a near miss is found exactly when an unpinned piece, or its mirror image, is one to four rows off, with at least four of its rows left if any are cut off. Its direction, count and ribbing are right.
- **Keeping pins.** No key changes the strand or unpins a piece in your window, except by resuming another sweater or unraveling this one. A sweater is unraveled only after its question reports a yes, and only its file is removed.
- **Taking back.** A move or a pin is a step exactly when it changes the setting. After any number of steps in a row, taking back as many gives the folding that you had, and changes no pin.
- **When it saves.** A pin has been saved, or marked "not saved", before it's announced, and q tries to save before it quits. Asked to save, the game tries exactly when the sweater has changed or its save has been found damaged. Both go by the window's own record of its save.
- **What it saves.** A save holds this window's folding, and exactly the pins that this window has or that were read from the earlier save. Its text decodes to what was saved, and the sweater that's rebuilt from it has that folding and those pins.
- **The picture.** Every stitch on the sweater comes from a pinned piece, and lies where the pattern says. In 256 colors and in 16, no dye has the color of another, of the background or of a missing piece.

## What's only tested
`stet test --scripts` checks the rest by examples, generated inputs and simulated faults.

- Tests cover what each key does, the dialogs, the wording of messages, and starting and stopping on a terminal. They read the screen's colors back, and compare the folding, its lamps and the hint with a separate model.
- That a sweater comes back as you left it is only partly proved. Finding and reading its file, telling a good save from a damaged one, the window's record of it on opening, and keeping other windows out are tested. So is saving on Ctrl-C or a signal, even on a hung terminal, and being told if a save or an unraveling failed.
- A simulation kills the game, cuts the power and fails the disk while two windows pin at once. Another test compares two windows with a plain model, and one checks that a key copies none of a million steps.
- On a sample of seeds, each piece shows only on its own stretch of the strand, a near miss is found just where a piece really begins, and the pieces fit together into the painting with every sheep whole. That they stay inside the picture is checked on every call.
