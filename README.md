# The Unraveled Sweater

Someone painted a flock of sheep on a hand-knit sweater, and someone else unraveled it into one strand of about 6,000 colored units. Fold the strand back and forth into rows until a piece comes into focus, and pin it. There are seven to find: two yokes, two bodies, two sleeves and a collar.

    stet build
    tmp/main            # resume your latest unfinished sweater, or else begin a random one
    tmp/main --seed 7   # resume that sweater, or begin it
    tmp/main --new      # begin a random sweater that isn't in your basket

It needs a terminal of 80 by 24 with color. It looks best in 256 colors, and has bolder dyes for 16. A larger window gives larger stitches.

## Playing
Rows go from the bottom up, as on a knitting chart. Bring a piece into focus with its bottom edge on the first row, and press Enter.

| Keys | What they do |
|-|-|
| ↑ ↓, PgUp PgDn, Home End | Scroll along the strand by one row, by ten, or to an end |
| ← → | Move the start by one unit |
| - + | Change the width |
| r R | Rib more rows or fewer. Ribbing is red, and takes twice the yarn |
| t T | Set the taper: how many rows pass before each edge gains a stitch |
| 0 | Clear the ribbing and the taper |
| u | Take back your last step |
| Enter | Pin |
| Tab, Space | See the sweater, and turn it over |
| b | Open the basket |
| ?, q | Help, quit |

At the right width you see a double image, and at the right start it joins. The hint meter is the share of stitches in the lowest 14 rows that match the stitch under them, and the lamp beside each row shows the same for that row alone. Lamps brighten from gray to gold (or to white in 16 colors), and turn bright green at 100%. Green says only that two rows agree, and not that they're in a piece. A sheep doesn't match the grass under it, so a sharp piece usually reads 55% to 75%. A yoke often reads a little higher one row off, so find its bottom edge by eye, where the speckles end, or press Enter to ask. The collar is only four rows tall, so go by its lamps, and slide until all three are green.

If a piece that you haven't pinned is sharp, but begins one to four rows from the first, Enter is refused with "Nearly!", which says where it begins. That costs nothing, and names no piece.

| It says | What's wrong | What to do, for each row |
|-|-|-|
| Nearly! It begins 2 rows lower. | The piece's lowest rows are cut off. At least four have to be left, so the collar never gets this | ↓ |
| Nearly! It begins 2 rows lower, with ribbing. | The same, and some or all of those rows are ribbed | ↓, but first r if the row under the line is ribbing |
| Nearly! It begins 2 rows higher. | The whole piece sits on other yarn | ↑, and then R if that row was ribbed |

A sleeve widens above its cuff, so it may need a narrower width as you go down.

A step is any key press that changed the start, the width, the ribbing or the taper. On the strand, u takes them back one at a time, all the way to when you opened the sweater, and there's no redo. A pin is a step too, since it moves the start: u brings back the folding that you pinned, and the piece stays pinned. Steps aren't saved, and are forgotten when you quit, resume any sweater from the basket or unravel this one.

## The basket
Your pins, your setting and the way the folding faces are saved for each seed. That happens when you pin, when you open the basket, and on q, Ctrl-C, SIGTERM or a closed terminal, even if one comes while another is saving, or the terminal has hung. A sweater that you've only looked at isn't saved. If two windows have the same seed, the pins of both are kept, with the folding that was saved later.

b lists your sweaters, the latest saved first, with the selected one's front beside them.

| Keys | What they do |
|-|-|
| ↑ ↓ | Select a sweater |
| Enter | Resume it |
| x, then y | Unravel it again, which removes it and all its pins. If you're playing it, it starts afresh |
| Esc or b, q | Go back, quit |

A sweater counts as unraveled once its save has gone from the folder, even on a failing disk. The basket says that it couldn't be only if the save may still be there, and then nothing is unpinned.

Saves are kept in `$XDG_STATE_HOME/unraveled-sweater`, or else in `~/.local/state/unraveled-sweater`, with names such as `seed-7.json`.

If a save fails, you play on, and the title line says "not saved" until one succeeds. If a pin couldn't be saved, q and resuming another sweater ask first. If you end by q, y or Ctrl-C, and the sweater that you're playing needed saving but couldn't be saved, the game says so on standard error once the terminal is back to normal: `sweater: seed 7 couldn't be saved`. It still exits with 0, or with 130 after Ctrl-C.

A damaged save is left out of the basket. Its seed begins afresh, and its contents stay in the folder, as `seed-7.damaged-1`. If the save of a sweater that you resumed or saved is damaged while you play, it's set aside and written again when you leave or open the basket, even if you've changed nothing. If that fails, none of your pins counts as saved. An unchanged sweater isn't written if its save is whole, or has been removed.

## What's proved
These rules are about what the game does once it's asked to move, pin, save and so on. Which key asks for what, and what's drawn, are only tested. A move is a scroll, a jump to an end, or a change to one of the dials. Working out its new setting can't panic. Elsewhere, as in u and in drawing, indexes and arithmetic are checked at run time, and the rules hold unless such a check fails.

**Folding**
- The rows that the game gives the screen and the meter are the strand, folded at your setting. Pulled straight, they're exactly the stretch that was folded. The rows under the start are the yarn just before it.
- Every seed gives all seven pieces, each with the shape and height that its pattern says, and none pinned.
- Every piece has a setting, within the dials' ranges, that restores it stitch for stitch. From any position, moves and pins can finish the sweater.
- Of the stitches that sit on another, the meter gives the share that match it, rounded down. Which rows it's given is only tested.

**Pinning**
- A pin succeeds exactly when the folding gives the picture of a piece that isn't pinned yet, whatever the setting, and whichever side the screen shows it from. It pins that piece and no other, or the taller if there are two.
- When the folding shows no piece, pinned or not, you get "Nearly!" exactly when an unpinned piece, or its mirror image, is one to four rows off as above. Its direction, count and ribbing are right. If several fit, it takes the fewest rows, then "lower", then the taller piece. Putting that into words is only tested.
- A refused pin leaves your folding and your pins as they were, with "Nearly!" or without.
- No key, on any screen, changes the strand or unpins a piece in your window, except by resuming another sweater or unraveling this one.

**Taking back**
- A move or a pin is a step exactly when it changes the setting.
- After any number of steps in a row, taking back as many gives the setting and the facing that you had, with the earlier steps still there.
- Taking one back clears the message and changes no pin. With none left, it only says so.
- Resuming a sweater from the basket, or unraveling this one, leaves no steps. Unraveling another keeps them.

**Saving**

That a sweater comes back as you left it is only partly proved. Reading a save, telling a good one from a damaged one, giving each seed a file name of its own, and keeping other windows out during a save are only tested. These parts are proved:
- Before a pin is announced, it has been saved, or the game has been marked "not saved".
- Asked to save, the game looks at any save that it resumed or wrote. It tries exactly when the sweater has changed, or that save has been found damaged and not written since. It's marked "not saved" if that fails, and the mark is cleared if it succeeds.
- The game is asked to save before q or y ends it.
- A save is written to its seed's file. Its text holds this window's folding, and exactly the pins that this window has or that were read from the earlier save.
- Once a save has been read, the sweater that's rebuilt from it has its pins and no others, its setting and its facing.
- A sweater is unraveled only after the question about its seed reports a yes, and only that seed's file is removed. Which key means yes is only tested.

In the first two, "saved" and "changed" go by the window's own record of what it last opened or saved. A file that has been removed or replaced since then doesn't change that. That the record is right when a sweater is opened, including whether it had a save, is only tested.

**The picture**
- When the sweater is laid out, every stitch on it comes from a pinned piece, and lies where the pattern says. Only unpinned pieces are marked as missing, and no piece has a hole. That the pieces stay inside the picture is checked on every call, and that they fit together is only tested.
- In 256 colors and in 16, no dye has the color of another, of the background or of a missing piece. That the right set reaches the terminal is only tested, and how the 16 look is up to its theme.

## What's only tested
- What each key does, the dialogs and the messages, and starting and stopping on a terminal.
- That u works only on the strand, and that visiting the sweater, the basket, the help or a question keeps your steps. That a key doesn't copy the steps, which would slow it down, is tested with a million of them.
- That the basket and each way of leaving save the sweater, which sweater opens at the start, the basket's order and picture, and what happens to a save that's damaged or can't be read.
- That the pins and the folding outlast any mix of ways to leave, at drawn moments of a save that's kept waiting. That a signal saves on a hung terminal is tested with a fake one and with the built program.
- That quitting by a key says "couldn't be saved" just when the next run would show something else, after drawn histories of moves, pins, damage and a full disk.
- That the basket says "couldn't be unraveled" just when the save is still there, with each of an unraveling's disk calls failing in turn.
- That a pin outlasts a kill, a power cut or a failing disk, with two windows pinning at once on a simulated machine. Another test compares two windows that pin, save, resume and unravel in any order, while saves are damaged, with a plain model.
- What's drawn. Tests read the colors back from the screen. They compare the folding, its lamps and the 14-row meter with a separate model that knows only the strand and the setting, at five window sizes. They also check the map, the straight strand, and the sweater from half size to triple size. In 16 colors, they check only that the dyes stay apart, and the lamps of a collar and a cuff.
- On a sample of seeds, that each piece has its own shape, that its own setting pins it and not another piece, that no other stretch of the strand shows it or its mirror image, and that together they rebuild the painting with every sheep whole.
- On a sample of seeds and of foldings around each piece, that a near miss is found just where the piece really begins that far off on the strand. The proof goes only by the picture.
- On a sample of seeds, that a piece's rows, taken all together, agree better at its own setting than at a wrong one whose start, width, ribbing or taper is off by one. That's not true of the 14 rows on the meter, or of scrolling by a row.
