# Reviews

## 2027-01-08, at 67485dd
One small bug. A setting is (start, width, ribbing, taper).

### Bug: SIGTERM loses the folding if the terminal has stalled
- **Input:** With an empty basket, run `--seed 1` on an 80 by 24 pseudo-terminal, with TERM=xterm-256color. Press Enter, + and +, and read the screen, which shows (0, 26, 0, 0). Now stop reading but keep the terminal open, as a hung connection does. Press → ten times, 33 ms apart, and send SIGTERM.
- **Right answer:** Seed 1 is saved, with a width of 26. README.md says that the setting is saved on SIGTERM, and the save folder is fine.
- **What it did:** It ended by the signal about 12 seconds later, and saved nothing. That happened every time, even with just two presses of →. It did save if the terminal was closed or read again within two seconds of the signal, but not if it was closed after six. Pins are saved as they're made, so what's lost is the folding.

### For the owner to decide
Each of these was seen, and could be deliberate.
1. **A save that's damaged during play isn't mended on q.** Pin a piece, cut its save short, and press q with no other move. The window still has the pin, but neither saves nor asks. With no options, the next run begins a random sweater without a word. One move before q would have kept the pin.
2. **A pin that's "not saved" is easy to lose.** If the save fails again, Ctrl-C or a closed terminal drops it with no further message. And y at q's question doesn't try again, even if the folder is free by then.
3. **Another window can undo an unraveling.** If it has that seed open, one move and q bring back its pins. So do Enter and q in a basket that it had opened earlier, though the folding then goes to (0, 24, 0, 0). NOTES.md says that Enter acts as `--seed` does when the save has gone, which would leave no pins.
4. **b and then Enter forgets every step,** without asking, since the changed sweater is the one selected. After a slip onto Home, the old folding is then gone for good.
5. **A good save counts as damaged** if it's a symbolic link, or has one unknown field. Its seed begins afresh, and the file is set aside. A linked folder works.
6. **TERM=vt100 and xterm-mono start the game** in 16 colors, though NOTES.md says that a terminal without color is refused. TERM=dumb is refused.

### Tried, with no bug found
- Twelve whole games through the built program, with seeds from 0 to 4294967295, against a separate model: 127,000 keys and 2,374 screens. It compared the setting, the stitches above the start, the facing, the hint and the message. The games had Enter at one to five rows off each piece, the dials' ends, repeated pins, u across pins and back to the opening, and quitting and resuming.
- 200,000 steps, after which u took under a millisecond. With 10,000 sweaters in the basket, a save took half a second.
- Seven windows that each pinned a different piece at once, and a lock that was kept too long.
- Saves that were cut short, empty, doubled, reformatted, deeply nested, out of range, a pipe or a folder, and stray files with odd names. A save folder that was linked, unusable, or removed or replaced during play. Odd values of HOME and XDG_STATE_HOME.
- Four signals, Ctrl-C in dialogs, and closing the terminal in mid-draw 60 times. Ctrl-Z followed by fg, bg, kill or closing the terminal.
- Windows from 0 by 0 to 500 by 150, pasted text, invalid UTF-8, keys typed after q, bad options, and piping the program into itself.

Not tried: a save without read permission, a full disk and a power cut.
