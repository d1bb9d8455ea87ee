# Notes

## Rules that must always hold
1. However I fold the strand, its units stay in order, and none is lost or repeated.
2. Every piece has a setting that restores it exactly, and I can reach that setting with the keys.
3. If my folding shows a piece's picture, my pin is accepted, whatever setting I used. If it doesn't, it's refused, which changes neither my folding nor my pins.
4. "Nearly!" is such a refusal. It's always true of a piece that I haven't pinned, in its direction and its count, and I get it whenever the rules call for it.
5. The hint meter and the lamps tell me only how well neighboring rows agree. They know nothing of the answer.
6. When every piece is pinned, I see the whole sweater, with the flock as it was painted.
7. After any number of steps, as many presses of u bring back the folding that I had, facing the same way. The keys feel as quick after thousands of steps as after none.
8. My work is kept. A piece stays pinned until I unravel its sweater, however the game ends and whatever another window saves, unless the game said "not saved" or something else damaged the save. If the save folder works, leaving by q, Ctrl-C, SIGTERM or a closed terminal keeps my pins and my folding, at any moment and in any combination. The limits on that are what another window saves or unravels, and a damaged save that another window has set aside, which counts as removed.
9. If I quit by a key and the sweater that I'm playing couldn't be saved, I'm told.
10. A sweater comes back just as it was saved, with no pin that I didn't make, and nothing that I do to one sweater changes another.
11. Whatever is in the save folder, the game starts, and I can finish my sweater.
12. What the basket says about an unraveling agrees with what I find when I come back, unless another window has saved that sweater since.

## Other rules
### Folding and pinning
- The front yoke is always first on the strand. The other pieces are shuffled, with scrap yarn between them.
- The width runs from 4 to 36, and the ribbing and the taper up to 8. A row that tapers out past 36 stitches is cropped on the screen, and no piece is that wide.
- A ribbed stitch takes two units, and shows the first.
- Scrolling keeps the picture facing the same way, so a piece may be seen, and pinned, from its wrong side, as its mirror image. Ribbed rows are the exception: they take twice the yarn, so they flip with each row scrolled while the plain rows above them move by two. A taper is folded afresh from the new first row.
- A pin judges only as many rows as the piece has. Afterward, the start moves to the end of that piece, and the ribbing and taper are cleared.
- A sleeve or the collar is a tube, so its one stretch of yarn fills in both sides of the sweater.
- For "Nearly!", as for a pin, only the picture counts. Unlike for a pin, so does its mirror image, with every row reversed. It names no piece, and adds "with ribbing" if a row that's cut off was ribbed.
- A pin and "You've already pinned" come before any near miss. If several of those fit, the fewest rows win, then "lower", then the taller piece, then the earlier on the strand.
- u works only on the strand, and there's no redo. It leaves the same side of the sweater up, whether Space or a pin turned it over.
- My steps are forgotten only when I quit, resume any sweater from the basket, or unravel the one that I'm playing.
- Every row on the screen has a lamp, except the first row, the lowest of those under it, and one with no stitch that sits on another.
- In 16 colors the table is blue, all missing pieces are one gray, and the lamps go from gray through red and yellow to white, in place of gray to gold. The green lamp has the grass's color there.

### Saving and leaving
- A sweater counts as changed if its pins, setting or facing differ from when this window opened it or last saved it. One that hasn't changed is written only if its save is damaged. So a sweater that I've only looked at, or a move that I take back, leaves no trace.
- If two windows have the same seed, the pins of both are kept, with the folding that was saved later.
- "Latest" goes by the order of the saves, whatever the clock said.
- A save fails if another window keeps the folder busy for 2 seconds.
- "not saved" stays even if I resume another sweater.
- q, and resuming another sweater, ask first just if a pin couldn't be saved. y at q's question tries the save once more. Ctrl-C never asks.
- q and y exit with 0, and Ctrl-C with 130. If the sweater couldn't be saved, they print `sweater: seed 7 couldn't be saved` on standard error, once the terminal is back to normal. A signal alone prints nothing.
- Ctrl-Z gives the terminal back without saving.
- A signal leaves the game 5 seconds to finish what it's doing and to save. On a hung terminal it saves at once, but may take about 12 seconds to end, and keys that it hadn't read are dropped.

### The basket
- The basket lists what was saved when I opened it, or last unraveled a sweater, with the selected one's front beside it. Enter on another sweater reads its save again, and acts as `--seed` does.
- Enter on the sweater that I'm playing first saves it, as leaving does. It then brings in another window's pins and folding, but keeps all my pins, and a folding that I couldn't save.
- A window that still has an unraveled sweater open keeps its pins, and its next save brings them back. Enter on that sweater, in a basket that it opened earlier, keeps them too, though it shows the help and begins the folding afresh.
- A sweater counts as unraveled once its save has gone, even on a failing disk. The basket says that it couldn't be only if the save may still be there, and then I keep my pins and my steps.
- Once I've unraveled the sweater that I'm playing, it starts afresh, and leaving the basket goes to its strand, with no help.

### Damaged saves
- A save is damaged if its text makes no sense, if it holds another seed's sweater, or if it's anything but an ordinary file, such as a symbolic link. It's left out of the basket, and its seed begins afresh.
- A damaged save is never removed. It's set aside, as `seed-7.damaged-1`, when its seed is opened, saved or unraveled. If it can't be moved, nothing is saved over it.
- If a save that my window resumed or wrote is damaged, it's written again when I leave or open the basket. From then until a save succeeds, none of my pins counts as saved, whatever happens to that file. But if another window sets the file aside first, it counts as removed, so my window writes it again only if I've changed something.
- A save that can't be read, as for lack of permission, isn't damaged, and is never written over. It's left out of the basket. Its seed begins afresh with "That save couldn't be read.", and is "not saved" until it can be.
