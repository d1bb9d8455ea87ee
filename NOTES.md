# Notes

## Open questions
- The spec doesn't say how ribbing takes its extra yarn. Here a ribbed stitch takes two units, and shows the first.
- It doesn't ask for saved games, so there are none. A seed brings back the same sweater, unpinned.

## Rules that must always hold
1. However I fold the strand, its units stay in order, and none is lost or repeated.
2. Every piece has a setting that restores it exactly, and I can reach that setting with the keys.
3. If my folding shows a piece's picture, my pin is accepted, whatever setting I used. If it doesn't, it's refused.
4. The hint meter tells me only how well neighboring rows agree. It knows nothing of the answer.
5. A piece that I've pinned stays pinned, and a wrong pin costs me nothing.
6. When every piece is pinned, I see the whole sweater, with the flock as it was painted.
