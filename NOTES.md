# Notes

## Open questions
- If my save is damaged, and another window sets it aside by opening that seed, should my window write it again? To my window the save has been removed, just as by an unraveling, so for now it's written only if I've changed something.

## Rules that must always hold
1. However I fold the strand, its units stay in order, and none is lost or repeated.
2. Every piece has a setting that restores it exactly, and I can reach that setting with the keys.
3. If my folding shows a piece's picture, my pin is accepted, whatever setting I used. If it doesn't, it's refused.
4. The hint meter and the lamps tell me only how well neighboring rows agree. They know nothing of the answer.
5. A piece that I've pinned stays pinned until I unravel its sweater, and a wrong pin costs me nothing.
6. When every piece is pinned, I see the whole sweater, with the flock as it was painted.
7. "Nearly!" is always true of a piece that I haven't pinned, in its direction and its count, and I get it whenever the rules below call for it.
8. "Nearly!" is a refusal, and changes neither my folding nor my pins.
9. A piece that I saw pinned is still pinned when I come back, however the game ended and whatever another window saved. The only exceptions are that I unraveled it, that the game said "not saved", or that something else damaged the save.
10. A sweater comes back just as it was saved, with no pin that I didn't make, and nothing that I do to one sweater changes another.
11. Whatever is in the save folder, the game starts, and I can finish my sweater.
12. After any number of steps, as many presses of u bring back the folding that I had, facing the same way.
13. The keys feel as quick after thousands of steps as after none.
14. If the save folder works, leaving by q, Ctrl-C, SIGTERM or a closed terminal keeps my pins and my folding, whenever it happens and in any combination. The only exception is what another window saves or unravels.
15. If I quit by a key and the sweater that I'm playing couldn't be saved, I'm told.
16. What the basket says about an unraveling agrees with what I find when I come back.

## Other rules
- A ribbed stitch takes two units, and shows the first.
- A pin judges only as many rows as the piece has. Whatever lies above them doesn't matter.
- If a folding shows two pieces that aren't pinned, the taller is pinned.
- Enter says "Nearly! It begins N rows lower" if the folding shows an unpinned piece without its lowest N rows, and at least four are left. It adds "with ribbing" if any missing row was knitted ribbed. It says "N rows higher" if the folding shows the whole piece on top of N other rows. N is from 1 to 4.
- For "Nearly!", as for a pin, only the picture counts. Unlike for a pin, so does its mirror image, with every row reversed.
- If several near misses fit, the fewest rows win, then "lower", then the taller piece, then the earlier on the strand. A pin and "You've already pinned" come before them all.
- After a pin, the start moves to the end of that piece, and the ribbing and taper are cleared.
- u brings back only the setting and the way the folding faces, so a piece stays pinned. The sweater keeps the same side up, whether Space or a pin turned it over.
- Enter on the sweater that I'm playing forgets my steps, as resuming any other does. I keep them if I unravel another sweater, answer no to a question, or this one can't be unraveled.
- The front yoke is always first on the strand. The other pieces are shuffled, with scrap yarn between them.
- The width runs from 4 to 36, and the ribbing and the taper up to 8. A row that tapers out past 36 stitches is cropped on the screen, and no piece is that wide.
- Scrolling keeps the picture facing the same way, so a piece may be seen, and pinned, from its wrong side, as its mirror image. Ribbed rows are the exception: they take twice the yarn, so they flip with each row scrolled while the plain rows above them move by two and keep facing the same way. A taper is folded afresh from the new first row.
- Every row on the screen has a lamp, except the first row, the lowest of those under it, and one with no stitch that sits on another. A lamp is bright green just when its row agrees by 100%, in a piece or out of one.
- A sleeve or the collar is a tube, so its one stretch of yarn fills in both sides of the sweater.
- Leaving a sweater, by q or by resuming another, tries to save it, and asks first just if it has a pin that couldn't be saved. y at q's question tries once more. Ctrl-C saves and quits without asking, with 130. A signal alone prints nothing, even if its save fails.
- A sweater counts as changed if its pins, setting or facing differ from when this window opened it or last saved it. So a move that I take back leaves no trace.
- Once a window has found its save damaged, the sweater needs saving until a save succeeds, whatever happens to that file meanwhile.
- "Latest" goes by the order of the saves, whatever the clock said.
- A save fails if another window keeps the folder busy for 2 seconds.
- A signal leaves the game 5 seconds to finish what it's doing and to save. On a hung terminal it saves at once, but may take about 12 seconds to end, and keys that it hadn't read are dropped.
- "not saved" stays until a save succeeds, even if I resume another sweater meanwhile.
- The basket lists what was saved when I opened it, or last unraveled a sweater. Enter reads the save again, and acts as `--seed` does if it has gone or been damaged since.
- Enter on the sweater that I'm playing first saves it, as leaving does. It then brings in another window's pins, and keeps whatever I couldn't save.
- Once I've unraveled the sweater that I'm playing, leaving the basket goes to its strand, with no help.
- A save is also damaged if it holds another seed's sweater, or isn't an ordinary file. It's set aside when its seed is opened, saved or unraveled, and never removed. If it can't be moved, it stays where it is, and nothing is saved over it.
- A save that can't be read, as for lack of permission, isn't damaged, and is never written over. It's left out of the basket. Its seed begins afresh with "That save couldn't be read.", and is "not saved" until it can be.
- In 16 colors the table is blue, all missing pieces are one gray, and the lamps go from gray through red and yellow to white. The green lamp has the grass's color there.
- With no terminal, or one without color, the program says so and exits with 1.
