# The Unraveled Sweater

Someone painted a flock of sheep on a hand-knit sweater, and someone else unraveled it into one strand of about 6,000 colored units. Fold the strand back and forth into rows until a piece comes into focus, and pin it. There are seven to find: two yokes, two bodies, two sleeves and a collar.

    stet build
    tmp/main            # a random sweater
    tmp/main --seed 7   # the same sweater each time

It needs a terminal of 80 by 24 with color, and is drawn for 256 colors. A larger window gives larger stitches.

## Playing
Rows go from the bottom up, as on a knitting chart. Bring a piece into focus with its bottom edge on the first row, and press Enter.

| Keys | What they do |
|-|-|
| ↑ ↓, PgUp PgDn, Home End | Scroll along the strand by one row, by ten, or to an end |
| ← → | Move the start by one unit |
| - + | Change the width |
| r R | Rib more rows or fewer. Ribbing is red, and takes twice the yarn |
| t T | Set the taper: how many rows pass before each edge gains a stitch |
| 0 | Clear the ribbing and the taper |
| Enter | Pin |
| Tab, Space | See the sweater, and turn it over |
| ?, q | Help, quit |

At the right width you see a double image, and at the right start it joins. The hint meter is the share of stitches in the lowest 14 rows that match the stitch under them, and the lamp beside each row shows the same for that row alone. A sheep doesn't match the grass under it, so a sharp piece reads about 65%. The collar is only four rows tall, so go by its lamps.

## What's proved
These hold for every call that returns. Indexes and arithmetic are checked at run time.
- Folded rows, pulled straight, are exactly the stretch of strand that was folded. No move or pin changes the strand.
- Every piece has a setting, within the dials' ranges, that restores it stitch for stitch.
- A pin succeeds exactly when the folding gives the picture of a piece that isn't pinned yet, whatever the setting.
- A refused pin changes nothing, and no move or pin unpins a piece.
- The meter's counts are exactly the stitches that sit on another in the row below, and those that match it.

## What's only tested
- The keys, and what's drawn on the screen, including the meter's percentage and which rows it's given.
- That each piece has its own shape, and that together they rebuild the painting with no sheep cut off.
- That a piece's rows, taken all together, agree better at its own setting than at a wrong one whose start, width, ribbing or taper is off by one. That's not promised of the 14 rows on the meter, or of scrolling by a row, which for a rare seed agrees as well.
