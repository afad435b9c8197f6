# Flattening the Globe

A web page that shows what six map projections do to area, shape and shortest routes. It runs in the browser, with no server. It's written in Stet, whose pages are experimental, and has been tried only in Chromium.

- **Scroll,** and a globe with invented continents unrolls into one map after another.
- **Slide an island.** Draw one, or take the cat, and drag it on any map or on the globe. Each map shows how big it looks and how far its angles are bent. The last island that you launched is kept in your browser, and so is an unfinished sketch.
- **Lay one land on another.** Lift any of the six lands with its isles, turn it, and compare it with a land or with a copy that you've left behind. The panel gives its true share of the other, and each map the share that it seems to have. None of this outlasts a reload.
- **Stretch a string** between two ports, or drag its pins anywhere. Each map shows it bending or breaking, and how much longer a ruler's straight line would be.
- **Choose the middle** of the string's six maps with a slider, or center them on the string. The readings, the rulers and dragging go by the maps as they're drawn, and printed longitudes stay the true ones. A reload brings back 0°.

The drawing board, the buttons, the lists and the sliders for the island, the pins and the middle all work from the keyboard. The story's globe stops when it has the focus, and the left and right arrows turn it.

    stet run --watch    # serves the page, and needs Node 22.15 or later
    stet test           # runs the tests, some of them in Chromium
    stet prove          # proves the claims
    stet release        # writes the site to site/dist

## The rules that it keeps

Two gaps are shared by all of these rules:
- **The proofs are about what the page works out, and not what it shows.** That it draws and prints those answers is only tested. So is that each control asks for the right thing, such as the place that a drag, a slider or a voyage sends the island to.
- **The proofs about the controls rely on Stet's experimental model of a page.** The compiler checks which controls can change the island, the comparison and the middle. A new function in island/state.stet, island/comparison.stet or string/state.stet could get round that check.

**Moving or turning an island never changes its true area or its number of corners, and never shifts an isle against its mainland.**
- Proved: no drag, canceled drag, slider or voyage changes the island's outline, its true area or its number of corners. One formula places every corner on the globe, for the isles and the mainland alike.
- Checked by the compiler: only the islands' buttons, the drawing dialog and the story's button can choose another island.
- Only tested: that the area was measured correctly, and that the formula keeps distances, so the corners still enclose that area. Also that the Turn slider turns the island clockwise and leaves it in its place, that a drag keeps its turn, and that a lifted land lies on its original.

**Scrolling the page never changes where the island ends up, or its turn.** A browser tells the page that a touch was only a scroll by canceling it.
- Proved: a press, a drag or a cancel never ends a voyage or changes where it's bound, and none of them turns the island. Letting go of the island does end its voyage. A cancel puts back an island that has only been dragged since the press.
- Only tested: that a voyage waits while the island is held and then goes on to its end, and that a swipe from a slider leaves that alone. The tests really scroll from each map, the globe and each of the island's sliders, with Chromium's emulated touch.

**The true share never changes as the island moves or turns, and a map that keeps areas prints exactly that share.**
- Proved: the true share depends only on the island's outline and on what it's compared with, and no move changes either. A map that's labeled "Keeps areas" is given that very number as its share, in place of a measurement.
- Only tested: that the true share is the right figure, and that measuring a land on those maps gives the same to one part in 10,000. The other maps' shares, every map's "×" figure and the story's bars are measured, and are only tested too.

**Moving the island never moves or changes the copy or the world's lands.**
- Proved: no drag, canceled drag, slider or voyage changes the copy or the land that the island is compared with.
- Checked by the compiler: only the controls for comparing can leave a copy. Only they and the story's button can pick something else to compare with.
- Only tested: that the world's lands stay as they were. They come from a fixed seed, and nothing stores them where they could be changed.

**Changing the maps' middle never moves a pin on the globe or changes the string's length.**
- Proved: setting the middle, or centering it on the string, leaves both pins and the length exactly as they were. Moving a pin, or picking a port or a route, leaves the middle as it was.
- Checked by the compiler: only the middle's slider and its button can set it.
- Only tested: that those two controls do nothing else, that centering finds the right longitude, and that the maps, the rulers and a drag go by the middle.

**With the middle back at 0°, every map and reading is just as it was.**
- Proved: the middle becomes exactly the number that it's set to. The pins, the Ruler switch and any drag that's under way stay as they were.
- Only tested: that the maps and the readings then come out the same.

**Shapes that cross the map's edge are split there, with no streak across the page.** A coast or a string is first traced as points of longitude and latitude, then split into pieces, and then drawn on a map. The splitting is proved, and the tracing and the drawing are only tested.
- Proved of every piece: it stays between the map's two sides, and no step in it covers more than 3° of longitude or of latitude. Traced points are joined the short way round, with no detour.
- Proved of a line: splitting it loses nothing and adds nothing. It breaks only at the edge, and goes on from the same latitude on the other side.
- Proved of a filled shape: its pieces have all of its coast, just once, and add only the cut along the edge. Each piece ends where it began. A coast that circles a pole is first closed by way of the pole that it comes nearer to.
- Not proved: that the nearer pole is the one inside the coast. That needs a shape that's well within a hemisphere, and a test finds that the lands and the whole drawing board are.
- Only tested: that tracing visits every corner by shortest routes, that the ink falls inside the coast, and that the string joins its pins. Tests look for streaks or misplaced ink all through the story, in lifted lands at many places and turns, and in the lands and the grid at all 361 middles. An island's ink is within about 3% of its printed size from pole to pole.

**A map says "Breaks at the edge" only when the string really crosses its edge.** A string that goes right over a pole runs unbroken along the top or the bottom, from one pin's meridian to the other's, whatever the middle. It still runs off Mercator.
- Proved: only that a traced line is broken nowhere but at the edge, as above.
- Only tested: which way the string is traced, and the reading. Both are compared with a model that goes by the pins' meridians, for generated strings, and for strings over each pole from every meridian and with every middle.

**No coast of the world crosses itself or another, and a land's true area is the area that its ink covers.** None of this is proved.
- Only tested: the world is fixed, so the tests try every side of every coast against the others. Each land's ink on Gall–Peters, filled as a browser fills it, is within 0.05% of its true area.

**A map is described as preserving area or angles only when its projection does.** None of this is proved.
- Only tested: the labels come from one table. The tests measure each projection at every 5°, and require a label exactly when the measurements bear it out. A picture that's partway between two maps has no label.
- Only tested: each sentence of a map's chapter is read off the page and measured on that map, as is the ending's sentence about Mercator's angles. A new or reworded one fails until it's given a measurement in story/chapters.tests. Whether a measurement captures its sentence is left to whoever writes it, and the history isn't checked.

Page tests also read the figures and the drawn paths back, and compare them with answers that were worked out separately.

## Known limits

- On a tablet, a pin or an island near a small map's top right corner can take a tap that's meant for "Enlarge".
- A pin at "180°" keeps the side that its slider was at.
- Exactly opposite pins may both be hidden on the globe.
- A very long ruler can be about 15 km out.
- Undo doesn't outlast a reload, though the advice may suggest it.

## What the owner has settled

- One saved drawing is enough.
- A string over a pole keeps its true route.
- No shape larger than these lands is wanted.
- A coast's length has no limit.
- The choices below about lifting, turning and comparing all stand, and "runs off the map" may hide "split".

## What was decided where the brief is silent

- The world is the size of the Earth. All six maps start from a globe of one size, and an island's apparent area is measured at that globe's scale. So it can be under ×1, as in the middle of the Winkel tripel.
- Mercator is cut off at 85°. The part of an island that runs off it still counts, and an island over a pole is ×∞. Its close-up then stops about ten meters from the pole.
- An island keeps its turn from north as it moves, and passes over land. So if it's pulled off a pole by its far side, it swings round. And a spot that's far to the east or west of its balance point can't reach a pole, so it follows the pointer as nearly as it can.
- Lifting a land ends any drag or voyage, so that it lies on its original. Any other island takes the last one's place and carries on, and if that was on its way home, it makes for its own. The Turn slider ends a voyage, as the other sliders do.
- A voyage waits while a map or the globe is pressed. A tap or a drag then ends it, and a touch that scrolls or is interrupted lets it go on. A swipe that starts on the island is a drag.
- A slider goes to a finger once that slides sideways or lifts, and not as it lands.
- A press on the sea calls the island over only if it's further out than every corner, isles included. A nearer one holds the island by that spot.
- A land is "split" only when the edge cuts one of its coasts. If the edge passes between the mainland and an isle, the close-up still brings them together.
- From 320 wide up, a card keeps room for its longest reading, so a short one leaves some blank. If a wider font or a freak figure needs more, the card grows.
- A share that rounds to 10.0% reads "10%". "The copy" is in the list only while there is one.
- A drawn island needs 3 to 600 corners and 100,000 km², and its coast can't cross itself. Small loops, such as a hand's overshoot, are cut off as it's drawn, unless they'd take over a quarter of its corners or a twentieth of its land.
- In a window that's 600 pixels high or less, such as a phone on its side, the advice and the buttons are beside the drawing board. From 568×320 up, all of them are in view together.
- One drawn island is kept, and the dialog says when a launch will replace it. Tabs share it and the sketch.
- The string goes as a bird flies, over land too, and its ends stay within 85° of the equator and just short of the true 180°, whatever the middle is. One that passes close to a pole really does run along the top or the bottom of some maps.
- A string goes right over a pole if its pins' meridians are opposite to within 0.01°, and the pins aren't at opposite places. So one from "180°" to 0° counts.
- When the middle puts a pin exactly on the maps' edge, it's drawn on the side that its string is on, so the string doesn't break there. A port's name is nudged inward at a map's side.
- "Center on the string" moves the maps at once. Between opposite places it goes by the string that's drawn, which sets off east.
- A press picks up the pin that looks nearest. A port catches a pin that's dragged near it, but not one that's moved by a slider.

## The code

In site/src, geometry/ has the sphere, the projections and the splitting (seam.stet). world/ has the continents, and drawing/ turns shapes into SVG. story/, island/ and string/ are the page's three parts, and the last two share the layout, the sliders and the dragging in bench/.

It uses Stet's look, icons, widgets/dialog and extra/undo. Its short lists and its sliders are the browser's own. It leaves out extra/zoomable and extra/gestures, since they pan and zoom a picture, and here a drag moves something on a map that has to stay whole. There's no table, as each figure is printed beside its own map.
