# Notes

## Open questions
None.

## Rules that must always hold
1. However I fold the strand, its units stay in order, and none is lost or repeated.
2. Every piece has a setting that restores it exactly, and I can reach that setting with the keys.
3. If my folding shows a piece's picture, my pin is accepted, whatever setting I used. If it doesn't, it's refused.
4. The hint meter and the lamps tell me only how well neighboring rows agree. They know nothing of the answer.
5. A piece that I've pinned stays pinned, and a wrong pin costs me nothing.
6. When every piece is pinned, I see the whole sweater, with the flock as it was painted.
7. "Nearly!" is always true of a piece that I haven't pinned, in its direction and its count, and I get it whenever the rules below call for it.
8. "Nearly!" is a refusal, and changes neither my folding nor my pins.

## Other rules
- A ribbed stitch takes two units, and shows the first.
- A pin judges only as many rows as the piece has. Whatever lies above them doesn't matter.
- If a folding shows two pieces that aren't pinned, the taller is pinned.
- Enter says "Nearly! It begins N rows lower" if the folding shows an unpinned piece without its lowest N rows, and at least four are left. It adds "with ribbing" if any missing row was knitted ribbed. It says "N rows higher" if the folding shows the whole piece on top of N other rows. N is from 1 to 4.
- For "Nearly!", as for a pin, only the picture counts. Unlike for a pin, so does its mirror image, with every row reversed.
- If several near misses fit, the fewest rows win, then "lower", then the taller piece, then the earlier on the strand. A pin and "You've already pinned" come before them all.
- After a pin, the start moves to the end of that piece, and the ribbing and taper are cleared.
- The front yoke is always first on the strand. The other pieces are shuffled, with scrap yarn between them.
- The width runs from 4 to 36, and the ribbing and the taper up to 8. A row that tapers out past 36 stitches is cropped on the screen, and no piece is that wide.
- Scrolling keeps the picture facing the same way, so a piece may be seen, and pinned, from its wrong side, as its mirror image. Ribbed rows are the exception: they take twice the yarn, so they flip with each row scrolled while the plain rows above them move by two and keep facing the same way. A taper is folded afresh from the new first row.
- Every row on the screen has a lamp, except the first row, the lowest of those under it, and one with no stitch that sits on another. A lamp is bright green just when its row agrees by 100%, in a piece or out of one.
- A sleeve or the collar is a tube, so its one stretch of yarn fills in both sides of the sweater.
- Quitting with q asks first if some pieces are pinned, but not all. Ctrl-C quits at once, with 130.
- There are no saved games. A seed brings back the same sweater, unpinned.
- In 16 colors the table is blue, all missing pieces are one gray, and the lamps go from gray through red and yellow to white. The green lamp has the grass's color there.
- With no terminal, or one without color, the program says so and exits with 1.
