# Reviews

## 2027-01-08, at 67485dd
One small bug. A setting is (start, width, ribbing, taper).

### Bug: SIGTERM loses the folding if the terminal has stalled
- **Input:** With an empty basket, run `--seed 1` on an 80 by 24 pseudo-terminal, with TERM=xterm-256color. Press Enter, + and +, and read the screen, which shows (0, 26, 0, 0). Now stop reading but keep the terminal open, as a hung connection does. Press → ten times, 33 ms apart, and send SIGTERM.
- **Right answer:** Seed 1 is saved, with a width of 26. README.md says that the setting is saved on SIGTERM, and the save folder is fine.
- **What it did:** It ended by the signal about 12 seconds later, and saved nothing. That happened every time, even with just two presses of →. It did save if the terminal was closed or read again within two seconds of the signal, but not if it was closed after six. Pins are saved as they're made, so what's lost is the folding.

### For the owner to decide
Each of these was seen, and could be deliberate.
1. **A save that's damaged during play isn't mended on q.** Pin a piece, cut its save short, and press q with no other move. The window still has the pin, but neither saves nor asks. With no options, the next run begins a random sweater without a word. One move before q would have kept the pin.
2. **A pin that's "not saved" is easy to lose.** If the save fails again, Ctrl-C or a closed terminal drops it with no further message. And y at q's question doesn't try again, even if the folder is free by then.
3. **Another window can undo an unraveling.** If it has that seed open, one move and q bring back its pins. So do Enter and q in a basket that it had opened earlier, though the folding then goes to (0, 24, 0, 0). NOTES.md says that Enter acts as `--seed` does when the save has gone, which would leave no pins.
4. **b and then Enter forgets every step,** without asking, since the changed sweater is the one selected. After a slip onto Home, the old folding is then gone for good.
5. **A good save counts as damaged** if it's a symbolic link, or has one unknown field. Its seed begins afresh, and the file is set aside. A linked folder works.
6. **TERM=vt100 and xterm-mono start the game** in 16 colors, though NOTES.md says that a terminal without color is refused. TERM=dumb is refused.

### Tried, with no bug found
- Twelve whole games through the built program, with seeds from 0 to 4294967295, against a separate model: 127,000 keys and 2,374 screens. It compared the setting, the stitches above the start, the facing, the hint and the message. The games had Enter at one to five rows off each piece, the dials' ends, repeated pins, u across pins and back to the opening, and quitting and resuming.
- 200,000 steps, after which u took under a millisecond. With 10,000 sweaters in the basket, a save took half a second.
- Seven windows that each pinned a different piece at once, and a lock that was kept too long.
- Saves that were cut short, empty, doubled, reformatted, deeply nested, out of range, a pipe or a folder, and stray files with odd names. A save folder that was linked, unusable, or removed or replaced during play. Odd values of HOME and XDG_STATE_HOME.
- Four signals, Ctrl-C in dialogs, and closing the terminal in mid-draw 60 times. Ctrl-Z followed by fg, bg, kill or closing the terminal.
- Windows from 0 by 0 to 500 by 150, pasted text, invalid UTF-8, keys typed after q, bad options, and piping the program into itself.

Not tried: a save without read permission, a full disk and a power cut.

## 2027-01-08, at 31e61a7
A second review of the same code, which looked where the first didn't. Two more small bugs. Disk errors and delays were injected into the built program with strace.

### Bug: closing the terminal while q is saving loses the folding
- **Input:** With an empty save folder, run `--seed 1`, and press Enter, + and +, which gives (0, 26, 0, 0). Hold an exclusive `flock` on the folder for one second, as another window's save would. Press q as that second begins, and half a second later close the terminal, or send SIGTERM.
- **Right answer:** Seed 1 is saved, with a width of 26. README.md says that q, SIGTERM and a closed terminal each save, and the folder is free well within the 2 seconds that NOTES.md allows.
- **What it did:** It ended by the signal, saved nothing and said nothing. It saves if q is left out, if b or Ctrl-C is pressed in its place, or if the terminal stays open. Unlike in the first review's bug, the terminal hasn't stalled.
- **It needs no lock:** The same happened with each fsync slowed by 300 ms, and the terminal closed 150 ms after q. With no fault at all, it happened 16 times out of 16 when the terminal closed 1 ms after q, and never from 4 ms on. I saw no pin lost this way.

### Bug: "couldn't be unraveled", when the save has gone
- **Input:** With seed 1, pin at (164, 31, 0, 0), and quit. Run `strace -f -o /dev/null -e inject=fsync:error=EIO tmp/main --seed 1`, as on a failing disk. Press b, x, y and q.
- **Right answer:** Either the sweater is unraveled and starts afresh, or the game says that it couldn't be and the pin is kept. NOTES.md says that when the basket says so, "nothing is unpinned".
- **What it did:** It showed "Seed 1 couldn't be unraveled.", "Your basket is empty." and "1 of 7 pinned" together, without "not saved". q asked nothing, and the next run had 0 of 7. The harm is slight, since the player had asked to unravel it.

### For the owner to decide
1. **A folding that q can't save is dropped without a word.** On a full disk, resume a sweater, and press → and q. It exits with 0, and "not saved" is never shown.
2. **A save that couldn't be read loses its folding once it can be.** Save seed 1 at (164, 31, 0, 0), and let just the first read fail. After "That save couldn't be read.", → and q replace the folding with (1, 24, 0, 0). The pins are kept. With no options, a save that can't be read is passed over silently for an older one.
3. **At 80 by 24, the help covers "That save was damaged"** and "That save couldn't be read.", leaving only "Tha". After q from the help, the damaged save has been set aside, and the player is never told.
4. **TERM=linux is sent bright backgrounds** (SGR 100 to 107), though its terminfo has 8 colors. If a terminal shows those as the plain ones, grass looks like dark grass, and fleece like curl, on every other row. I saw only the bytes, and had no such console.

### Tried, with no bug found
- Every seed below 100,000, and the highest 5,000, through a scratch caller. None panicked, or had overlapping pieces, two of one shape, a sheep or sun cut off, or other yarn that looks like the collar or its mirror image. Within a row of the collar, its three lamps are green only at the two starts that restore it. Of the other pieces, 97% read 55% to 75%.
- 480 screens of the built program, resized during play from 80 by 24 upward, in 256 colors and in 16. The rows above the start (facing either way), their lamps, the map's marker and both sides of the finished sweater were drawn as a separate model expected.
- A full disk, a quota, a denied read, write or removal, and a failing lock, fsync or rename. Each pin that failed showed "not saved". SIGKILL at the write, the fsync and the rename left the old save whole, and the next save cleared up the temporary file.
- Eleven other runs of SIGTERM, SIGHUP, Ctrl-C and a closed terminal in quick succession, as at a logout, 30 times each. All saved.
- A basket of 60, with paging, clicks, the wheel, keys typed ahead, unraveling its last entry, and arrows, clicks and a pasted "yes" at the question.
- Other terminals' codes for Home, End and the function keys, Alt keys, and 21 settings of TERM, the color variables and the locale.
- Three saves written by a build from before u (37f266b), which came back with the same pins and picture.

Not tried: a real power cut, or a network file system.
