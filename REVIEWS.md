# Reviews

## 2027-01-08, at 39e4b28

I tried the built page in Chromium, by mouse, keys and touch, at 1366×768 and 390 wide.
- About 1,000 strings with many middles, and with pins on the edge, at 85°, opposite each other and over a pole. Lengths, rulers, breaks and centering were compared with a separate model.
- About 2,000 places and turns of the lands and the ready-made islands, checked for area, corners, ink and streaks. About 1,000 more for thin, hollow, tiny and board-filling drawings, checked for ×1.00 on the maps that keep areas. One drawing of 600 corners.
- Drags far off every map, a stroke off the board, Escape in a stroke, Clear and Undo, a launch in a second tab, Back, a reload, and links to chapters.

I found one bug. Nothing panicked, and no drawing was lost.

### Bug: a string over a pole is broken at the edge, even after "Center on the string"

**Input.** Under "Put the pins anywhere", set From to 30° N, 90° W and To to 60° N, 90° E. Press "Center on the string". The middle becomes 90° W, which puts the To pin on the edge.

**Right answer.** The string is in one piece, Mercator says "Runs off the map", and the plate carrée, Gall–Peters, Mollweide and Winkel tripel say "Bends". README.md says that a pin that the middle puts on the edge is "drawn on the side that its string is on, so the string doesn't break there". The mirror image, from 30° N, 90° E to 60° N, 90° W, does just that.

**What it did.** All five say "Breaks at the edge". On the plate carrée the string goes up the middle and along the top to the *left* corner, while the pin and the rest of the string are on the *right* edge. The Mollweide says that it breaks, under a string that has no gap.

Of the 179 strings from 30° N at a western longitude to 60° N on the opposite meridian, 116 break after centering and 63 don't. From 130° W it's whole, and from 120° W it's broken.

It happens at a middle of 0° too, with neither pin near the edge. There the string above runs out along the top to both corners and "Breaks at the edge", as all 179 do. But its mirror image "Bends", and so does 60° N, 90° W to 60° N, 90° E, which is on the same two meridians.

### For the owner to decide

- **A pin at "180°" has a side that isn't printed.** README.md says that a pin stops just short of 180°. With the middle at 0° and To at 0°, 170° W, put From on the equator at the right end of its slider. Mercator says "Breaks at the edge" and "3,400% longer". At the left end it says "Looks straight" and "just as short". From reads "0°, 180°" both times. On any other edge, the pin would be put on its string's side.
- **Opposite pins can vanish from the globe.** With 40° N, 20° E and 40° S, 160° W, the string runs from rim to rim, and neither pin is drawn there. The maps show both.
- **A long ruler's last figure can be one out.** From 85° N to 85° S along 179° E, the Mollweide's reads 21,720 km, and my model gives 21,734. No other kind of route was over 12 km out.
