# Notes

## Open questions
- The spec doesn't say how ribbing takes its extra yarn. Here a ribbed stitch takes two units, and shows the first.
- It doesn't ask for saved games, so there are none. A seed brings back the same sweater, unpinned.
- Should the hints single out the right start? For 43% of yokes the meter reads higher one row off, where Enter is refused (seed 1, width 31: 63% at 164, which is right, and 66% at 195). The collar's lamps are just as bright six units off. The spec lets them measure only agreement. A refusal could say "one row off" instead, and a perfect row could have a lamp of its own.
- Should scrolling hold ribbed and tapered rows still? Both are counted from the first row, so they travel with it, and a sharp sleeve blurs until it's scrolled back. The alternative is a second kind of scrolling, which moves the view and not the start.
- Should Ctrl-C ask before it throws pins away, as q does? It quits at once, with 130.

## Rules that must always hold
1. However I fold the strand, its units stay in order, and none is lost or repeated.
2. Every piece has a setting that restores it exactly, and I can reach that setting with the keys.
3. If my folding shows a piece's picture, my pin is accepted, whatever setting I used. If it doesn't, it's refused.
4. The hint meter tells me only how well neighboring rows agree. It knows nothing of the answer.
5. A piece that I've pinned stays pinned, and a wrong pin costs me nothing.
6. When every piece is pinned, I see the whole sweater, with the flock as it was painted.

## Other rules
- A pin judges only as many rows as the piece has. Whatever lies above them doesn't matter.
- If a folding shows two pieces that aren't pinned, the taller is pinned.
- After a pin, the start moves to the end of that piece, and the ribbing and taper are cleared.
- The front yoke is always first on the strand. The other pieces are shuffled, with scrap yarn between them.
- The width runs from 4 to 36, and the ribbing and the taper up to 8. A row that tapers out past 36 stitches is cropped on the screen, and no piece is that wide.
- Scrolling keeps the picture facing the same way, so a piece may be seen, and pinned, from its wrong side, as its mirror image. Ribbed rows are the exception: they take twice the yarn, so they flip with each row scrolled while the plain rows above them move by two and keep facing the same way. A taper is folded afresh from the new first row.
- The first row has no lamp, and neither do the rows under it.
- A sleeve or the collar is a tube, so its one stretch of yarn fills in both sides of the sweater.
- Quitting with q asks first if some pieces are pinned, but not all.
- In 16 colors the table is blue, all missing pieces are one gray, and the lamps go from gray through red and yellow to white.
- With no terminal, or one without color, the program says so and exits with 1.
