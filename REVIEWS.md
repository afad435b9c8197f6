# Reviews

## 2027-01-08, at 39e4b28

I tried the built page in Chromium, by mouse, keys and touch, at 1366×768 and 390 wide.
- About 1,000 strings with many middles, and with pins on the edge, at 85°, opposite each other and over a pole. Lengths, rulers, breaks and centering were compared with a separate model.
- About 2,000 places and turns of the lands and the ready-made islands, checked for area, corners, ink and streaks. About 1,000 more for thin, hollow, tiny and board-filling drawings, checked for ×1.00 on the maps that keep areas. One drawing of 600 corners.
- Drags far off every map, a stroke off the board, Escape in a stroke, Clear and Undo, a launch in a second tab, Back, a reload, and links to chapters.

I found one bug. Nothing panicked, and no drawing was lost.

### Bug: a string over a pole is broken at the edge, even after "Center on the string"

**Input.** Under "Put the pins anywhere", set From to 30° N, 90° W and To to 60° N, 90° E. Press "Center on the string". The middle becomes 90° W, which puts the To pin on the edge.

**Right answer.** The string is in one piece, Mercator says "Runs off the map", and the plate carrée, Gall–Peters, Mollweide and Winkel tripel say "Bends". README.md says that a pin that the middle puts on the edge is "drawn on the side that its string is on, so the string doesn't break there". The mirror image, from 30° N, 90° E to 60° N, 90° W, does just that.

**What it did.** All five say "Breaks at the edge". On the plate carrée the string goes up the middle and along the top to the *left* corner, while the pin and the rest of the string are on the *right* edge. The Mollweide says that it breaks, under a string that has no gap.

Of the 179 strings from 30° N at a western longitude to 60° N on the opposite meridian, 116 break after centering and 63 don't. From 130° W it's whole, and from 120° W it's broken.

It happens at a middle of 0° too, with neither pin near the edge. There the string above runs out along the top to both corners and "Breaks at the edge", as all 179 do. But its mirror image "Bends", and so does 60° N, 90° W to 60° N, 90° E, which is on the same two meridians.

### For the owner to decide

- **A pin at "180°" has a side that isn't printed.** README.md says that a pin stops just short of 180°. With the middle at 0° and To at 0°, 170° W, put From on the equator at the right end of its slider. Mercator says "Breaks at the edge" and "3,400% longer". At the left end it says "Looks straight" and "just as short". From reads "0°, 180°" both times. On any other edge, the pin would be put on its string's side.
- **Opposite pins can vanish from the globe.** With 40° N, 20° E and 40° S, 160° W, the string runs from rim to rim, and neither pin is drawn there. The maps show both.
- **A long ruler's last figure can be one out.** From 85° N to 85° S along 179° E, the Mollweide's reads 21,720 km, and my model gives 21,734. No other kind of route was over 12 km out.

## 2027-01-08, second review, at e7ef17e

The code is as it was at the first review, so that one's bug is still open. I tried the built page in Chromium, where the first review didn't look. Touch was Chromium's emulation, and not a real phone.
- About 20 window sizes from 320×568 to 2560×1440, with phones on their sides and tablets, and swipes that really scroll the page.
- 300 places and turns of Star and Square. Every map's "×" figure, its angles, "split", "runs off the map" and "×∞" agreed with a separate model.
- The lands, the copy and the island on the globe from 150 viewpoints, 180 drags of a pin with random middles, and 210 still presses on turned islands, with each map as the large one. All were right.
- Storage that's blocked (the page says that it couldn't save) or full (the older island survives), 150 steps of Undo, double clicks, where the focus goes, and Back when the page has to load afresh.

I found three small bugs, all on phones or tablets. Nothing panicked, and I saw no wrong figure.

### Bug: scrolling past a map strands the island partway through its voyage

**Input.** On a 390×844 touch screen, tap "Lay Hrimland on Solmara". About a second later, swipe up from the open sea on the large map, to bring the other five maps into view.

**Right answer.** The page scrolls, and Hrimland goes on to 0°, 51° E, where Mercator says ×1.01 and "Looks 8.5% of Solmara". That's what the button promises, and she only scrolled. The same swipe from the reading just below the map gives exactly that. With no voyage under way, a swipe from the sea leaves the island alone.

**What it did.** The page scrolled, and Hrimland stopped for good at 28° N, 51° E. Mercator said ×1.30 and "Looks 11% of Solmara", and nothing said that the voyage had been cut short. "Home" fails in the same way: Ombria, from 40° N, 0° and turned to 90°, was left at 17° N, 77° E, and still turned by 41°.

### Bug: on a tablet, a tap on "Enlarge" can move a pin or the island instead

**Input.** On an 820×1180 touch screen, put the From pin at 70° N, 170° E, and tap the very center of "Enlarge Gall–Peters". The button is in plain view, with the pin drawn below it.

**Right answer.** Gall–Peters becomes the large map, and the pin stays where it is.

**What it did.** Mercator stayed large, and the pin jumped to 85° N, 176° W, which is across the edge. With the island at 70° N, 170° E, its own "Enlarge Gall–Peters" moved it to 167° E and enlarged nothing. Both go wrong at 1180×820 too. It takes a pin or an island near that map's top right corner. At 1366×768 and at 390 wide, a pin there didn't block the button's center.

### Bug: on a narrow phone, the next map covers the ruler's length

**Input.** At 360×740 or 320×568, tap "Across the edge", and look at the small maps.

**Right answer.** Each reading can be read whole, as it can at 375 and 390 wide. The plate carrée's is "The ruler’s way is 170% longer: 23,960 km".

**What it did.** The four small maps that say "Breaks at the edge" spill out of their cards at every width tried from 320 to 360. At 360, the next card cuts off the foot of the plate carrée's and Gall–Peters's last lines. At 320, those two and the Mollweide's end at "longer:", and their kilometers are wholly hidden. This was with this machine's fonts, and a phone's may wrap at other widths.

### For the owner to decide

- **With a phone on its side, "Launch" is hard to reach.** At 844×390 the drawing dialog shows just its title and the board. The advice, Undo, Clear, Close and Launch are all below. A swipe on the board draws on her island, and one beside the dialog does nothing. She has to flick the title quickly, or find a strip about 8 px wide at either side.
- **After a reload, a crossed coast says "Carry on round, or undo", but Undo is disabled.** The sketch is kept and its steps aren't, so the only way to take back one bad corner is to clear the whole drawing.
