# Flattening the Globe

This web page shows what six map projections do to area, shape and shortest routes. It's for anyone who has wondered why northern lands look huge on a wall map. It has three parts:

- **In the story,** a globe with invented continents unrolls into one map after another as you scroll.
- **In "Slide an island",** you draw an island, take a ready-made one or lift one of the six lands. You can drag it on any map or on the globe, turn it, and lay it on another land. Each map says how big it looks and how far its angles are bent.
- **In "Stretch a string",** you tie a string between two ports, or drag its pins anywhere. Each map shows it bending or breaking, and says how much longer a ruler's straight line would be. You can also choose the longitude that's in the middle of these maps.

The page runs in the browser, with no server. It's written in Stet, whose pages are experimental, and it has been tried only in Chromium.

## Try it

You need Stet, and Node 22.15 or later. Run this in the project's top folder:

    stet run

1. Open http://127.0.0.1:8080, and press **Slide an island** at the top of the page.
2. Press **Square**. Its true area is 5.56 million km², and it has 4 corners.
3. Press **North**. The island sails to 60° N, 28° W, and its true area and its corners stay the same.

Mercator now says "×4.33 looks like 24.1 million km²". Gall–Peters and Mollweide keep areas, so they say "×1.00 looks like 5.56 million km²".

These are the other commands:

    stet run --watch    # serves the page, and reloads it as you edit
    stet test           # runs the tests, some of them in Chromium, in several minutes
    stet prove          # proves the claims
    stet release        # writes the site to site/dist

## The rules

The rules in bold must always hold. The others settle what SPEC.md leaves open.

### The maps and the world

- **A map is described as preserving area or angles only when its projection does.** A picture that's partway between two maps has no label.
- **Shapes that cross the map's edge are split there, with no streak across the page.**
- **No coast of the world crosses itself or another, and a land's true area is the area that its ink covers.**
- The world is the size of the Earth. All six maps start from a globe of one size, and an apparent area is measured at that globe's scale. So it can be under ×1, as in the middle of the Winkel tripel.
- Mercator is cut off at 85°. The part of an island that runs off it still counts, and an island over a pole is ×∞. Its close-up then stops about ten meters from the pole.

### Moving the island

- **Moving or turning an island never changes its true area or its number of corners, and never shifts an isle against its mainland.**
- **Scrolling the page never changes where the island ends up, or its turn.**
- An island keeps its turn from north as it moves, and passes over land. So if it's pulled off a pole by its far side, it swings round. A spot that's far to the east or west of its balance point can't reach a pole, so it follows the pointer as nearly as it can.
- A press on the sea calls the island over only if it's further out than every corner, isles included. A nearer press holds the island by that spot, and a swipe that starts on the island is a drag.
- A voyage, such as the one that "North" starts, waits while a map or the globe is pressed. A tap or a drag then ends it, and a touch that scrolls or is interrupted lets it go on. One that's asked for during the press sails until the pointer next moves. Each of the island's sliders ends a voyage, and that includes Turn.
- A land is lifted with its isles. That ends any drag or voyage, so that it lies on its original. Any other island takes the last one's place and carries on, and if that was on its way home, it makes for its own.
- A land is "split" only when the edge cuts one of its coasts, and "runs off the map" may hide that word. If the edge passes between the mainland and an isle, the close-up still brings them together.

### Comparing the island

- **The true share never changes as the island moves or turns, and a map that keeps areas prints exactly that share.**
- **Moving the island never moves or changes the copy or the world's lands.**
- The island can be compared with a land, or with a copy that you've left behind. "The copy" is in the list only while there is one.
- The panel gives the island's true share of the other, and each map gives the share that it seems to have. A share that rounds to 10.0% reads "10%".
- A lifted land, a turn and a comparison don't outlast a reload.

### Drawing an island

- A drawn island needs 3 to 600 corners and 100,000 km², and its coast can't cross itself. A coast's length has no limit, and the page needs no shape that's larger than its own lands.
- Small loops, such as a hand's overshoot, are cut off as it's drawn, unless they'd take over a quarter of its corners or a twentieth of its land.
- The browser keeps the last island that you launched and any unfinished sketch, and its tabs share both. The dialog says when a launch will replace that island.

### The string

- **A map says "Breaks at the edge" only when the string really crosses its edge.**
- **Changing the maps' middle never moves a pin on the globe or changes the string's length.**
- **With the middle back at 0°, every map and reading is just as it was.**
- The string goes as a bird flies, over land too. Its ends stay within 85° of the equator and just short of the true 180°, whatever the middle is.
- A string keeps its true route near a pole, so it really does run along the top or the bottom of some maps. It goes right over the pole if its pins' meridians are opposite to within 0.01°, as "180°" and 0° are, and the pins aren't at opposite places. **It then runs unbroken from one pin's meridian to the other's, whatever the middle,** though it still runs off Mercator.
- A press picks up the pin that looks nearest. A port catches a pin that's dragged near it, but not one that's moved by a slider.
- The readings, the rulers and dragging go by the maps as they're drawn, and printed longitudes stay the true ones. A reload brings the middle back to 0°.
- "Center on the string" moves the maps at once. Between opposite places it goes by the string that's drawn, which sets off east.
- When the middle puts a pin exactly on the maps' edge, it's drawn on the side that its string is on, so the string doesn't break there. A port's name is nudged inward at a map's side.

### Keys, fingers and small screens

- The drawing board, the buttons, the lists and the sliders all work from the keyboard. The story's globe stops when it has the focus, and the left and right arrows turn it.
- A slider goes to a finger once that slides sideways or lifts, and not as it lands.
- From 320 pixels wide up, a map's card keeps room for its longest reading, so a short one leaves some blank. If a wider font or a freak figure needs more, the card grows.
- In a window that's 600 pixels high or less, such as a phone on its side, the advice and the buttons are beside the drawing board. From 568×320 up, all of them are in view together.

## Known limits

- On a tablet, a pin or an island near a small map's top right corner can take a tap that's meant for "Enlarge".
- A pin at "180°" keeps the side that its slider was at.
- Exactly opposite pins may both be hidden on the globe.
- A very long ruler can be about 15 km out.
- Undo doesn't outlast a reload, though the advice may suggest it.
- On a narrow upright phone, the board can shift a little when the 600th corner is added. It moves 10 pixels at 320×568.

## What is proved, and what is only tested

A proof covers every input, and a test covers only those that it tries. The proofs here are about what the page works out. It's only tested that the page draws and prints those answers, and that each control asks for the right thing. The page's tests read the figures and the paths back, and compare them with answers that were worked out separately.

**Moving the island.** It's proved that no drag, canceled drag, slider or voyage changes the island's outline, its true area or its number of corners, and that one formula places every corner of the mainland and the isles. It's only tested that the area was measured correctly, that the formula keeps distances, that Turn goes clockwise and leaves the island in its place, and that a lifted land lies on its original.

**Scrolling.** A browser tells the page that a touch was only a scroll by canceling it. It's proved that a press, a drag or a cancel never ends or changes a voyage, and never turns the island. It's also proved that letting go does end the voyage, and that a cancel puts back an island that has only been dragged since the press. It's only tested that a voyage waits and then goes on to its end, and that a swipe from a slider leaves that slider alone. Those tests scroll from each map, the globe and each of the island's sliders, with Chromium's emulated touch.

**Comparing.** It's proved that no drag, canceled drag, slider or voyage changes the copy or the land that the island is compared with. It's also proved that the true share depends only on that and on the island's outline, and that a map labeled "Keeps areas" is given that very number. It's only tested that this is the right figure, and that measuring on those maps gives the same to one part in 10,000. The other maps' shares, every "×" figure and the story's bars are only tested too.

**Splitting at the edge.** A coast or a string is traced as points of longitude and latitude, split into pieces, and then drawn. These things are proved of the splitting:

- Every piece stays between the map's two sides, and no step in it covers more than 3° of longitude or of latitude. Traced points are joined the short way round, with no detour.
- A line loses nothing and gains nothing. It breaks only at the edge, and goes on from the same latitude on the other side.
- A filled shape's pieces have all of its coast just once, add only the cut along the edge, and each end where they began. A coast that circles a pole is first closed by way of the pole that it comes nearer to.

That pole is the right one only if the shape is well within a hemisphere, and it's only tested that the lands and the drawing board are. The tracing and the drawing are only tested too. The tests look for streaks and misplaced ink all through the story, in lifted lands at many places and turns, and at all 361 middles. They find an island's ink within about 3% of its printed size from pole to pole.

**The string.** It's proved that setting or centering the middle leaves the pins, the length, the Ruler switch and any drag as they were, and that the middle becomes exactly the number that it's set to. It's also proved that moving a pin, or picking a port or a route, leaves the middle alone. It's only tested that centering finds the right longitude, that the maps, the rulers and a drag go by the middle, and that all is as it was back at 0°. Which way the string is traced, and whether a map says that it breaks, are tested against a model that goes by the pins' meridians.

**The world.** Nothing is proved about its coasts. They come from a fixed seed, so the tests try every side against the others, and find each land's ink on Gall–Peters within 0.05% of its true area. It's only tested that moving the island leaves them as they were.

**The labels and the story.** Nothing is proved about these either. The tests measure each projection at every 5°, and require a label exactly when the measurements bear it out. They also measure each sentence of a map's chapter on that map, and the ending's sentence about Mercator. A new or reworded sentence fails until it's given a measurement in story/chapters.tests. Nothing checks that a measurement captures its sentence, and nothing checks the history.

**Which control may do what.** The compiler checks that only the islands' buttons, the drawing dialog and the story's button can choose another island, and that only the dialog can save one. It checks that only the controls for comparing can leave a copy, that only they and the story's button can pick what to compare with, and that only the middle's slider and button can set the middle. A new function in island/state.stet, island/comparison.stet or string/state.stet could get round these checks. They and the proofs about the controls rely on Stet's experimental model of a page.

## The code

In site/src, geometry/ has the sphere, the projections and the splitting (seam.stet). world/ has the continents, and drawing/ turns shapes into SVG. story/, island/ and string/ are the page's three parts, and the last two share the layout, the sliders and the dragging in bench/.

Tests are beside the code that they check. A helper that one file of tests uses stays in that file, and one that several use goes in testing/. There, browser.tests opens the page and points at its maps, island_page.tests and string_page.tests work the two experiments, drawn.tests measures paths, and samples.tests has inputs for the tests that open no page.

The page uses Stet's look, icons, widgets/dialog and extra/undo. Its short lists and its sliders are the browser's own. It leaves out extra/zoomable and extra/gestures, since they pan and zoom a picture, and here a drag moves something on a map that has to stay whole. There's no table, as each figure is printed beside its own map.
