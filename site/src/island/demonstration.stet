// The story's way into the experiment.
import page
import ../world/scenery
import ./comparison
import ./helm
import ./ready_made

pub view Demonstration() {
  fn lay_hrimland_on_solmara() {
    Window.scroll_to("island")

    // The keys go on from there. On a phone, this also brings the map up from below the controls.
    Window.focus_match("#island .large", 0)
    helm.choose(ready_made.lifted(scenery.atlas, :hrimland))
    comparison.pick(:solmara)
    helm.lay_on_top()
  }

  <button class="primary" on.click={lay_hrimland_on_solmara()}>"Lay Hrimland on Solmara"</button>
}
