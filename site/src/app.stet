import ./drawing/layers
import ./island/controls
import ./island/demonstration
import ./island/experiment as island
import ./island/helm
import ./island/island as islands { Island }
import ./island/state
import ./island/studio
import ./story/story { Story }
import ./string/experiment as string
import ./island/comparison
import ./string/controls as string_controls
import ./string/state as string_state

// Only the islands' buttons, the drawing dialog and the story's button can choose another island.
// These claims cover any handler or task that's added later, but not a new function in
// island/state.stet.
claim never uses state.choose except [controls.Choice, studio.Easel, demonstration.Demonstration]
claim never uses Island.new except [state.choose, state.first_island]

// They all go through the helm, which deals with any drag or voyage that's under way.
claim never uses state.choose except [helm.choose]

// Only the drawing dialog can replace the island that's saved.
claim never uses state.save_drawing except [studio.Easel]

// Nothing else can leave a copy or take it away, so no move can.
claim never uses comparison.leave_copy except [controls.Comparing]
claim never uses comparison.pick except [controls.Comparing, demonstration.Demonstration]

// Only the middle's own slider and button can move it.
claim never uses string_state.set_middle except [string_controls.MiddleControls]

view Page() {
  <main class="dark">
    <layers.Sunlight/>
    <nav aria-label="Experiments">
      <a href="#island">"Slide an island"</a>
      <a href="#string">"Stretch a string"</a>
    </nav>
    <Story/>
    <island.Experiment/>
    <string.Experiment/>
    <Ending/>
  </main>
}

view Ending() {
  <footer>
    <h2>"Every flat map gives " <em>"something"</em> " up"</h2>
    <p>
      "An orange peel won’t lie flat unless it stretches, and in 1827 Gauss proved that no piece of "
      "a globe will either. A map can keep areas or it can keep angles, but never both. Mercator "
      "chose angles, and the far north swelled to pay for them. On our own planet, that’s how "
      "Greenland comes to look as big as Africa, which would hold it fourteen times."
    </p>
    <p class="method">
      "All six maps are made from a globe of one size, and then scaled to fit the page. An island "
      "“looks like” the area that you’d get by measuring it with that globe’s scale, counting any "
      "part that runs off Mercator’s top or bottom."
    </p>
    <a href="#globe">"Back to the globe"</a>
  </footer>
}
