// The layout that both experiments share: a column of controls, beside all six maps.
import icons { Icon }
import page
import ../badge { Badge }
import ../drawing/layers
import ../drawing/paths
import ../geometry/projection { Projection }
import ../world/scenery { Scenery }
import ./pad { Gesture, Pad }

pub view Bench(
  id: HtmlName,
  title: Str,
  intro: view(),
  globe: view(),
  controls: view(),
  maps: view(),
) {
  <section class="bench" id={id} aria-label={title}>
    <header><h2>{title}</h2><p>intro()</p></header>
    <div class="maps">maps()</div>
    globe()
    <div class="controls">controls()</div>
  </section>
}

// `large` is the one map that's drawn large.
pub view MapCard(
  map: Projection,
  world: Scenery,
  edit large: Projection,
  on.gesture: Gesture,
  overlay: view(),
  reading: view(),
) {
  var id = page.uuid()

  // On a phone, the large map's place may be out of sight.
  fn enlarge() {
    @large = map
    await next_draw()
    Window.scroll_into_view("map-{@id}")
  }

  <article
    id="map-{@id}"
    class="map {map.name}"
    class.large={@large == map}
    aria-label={map.title}
    tabindex="-1"
  >
    <header>
      <h3>{map.title}</h3>
      <Badge map={map}/>
      if @large != map {
        <button
          class="ghost icon small"
          aria-label="Enlarge {map.title}"
          on.click={await enlarge()}
        >
          <Icon name={icons.maximize_2}/>
        </button>
      }
    </header>
    <div class="picture">
      <Pad ground={:map(map)} aria-label="{map.title} map" on.gesture={on.gesture(value)}>
        <layers.World world={world} on={:flat(map)}/>
        overlay()
      </Pad>
    </div>
    <footer>reading()</footer>
  </article>
}

// The maps are drawn at different scales, and this keeps their lettering about the same size.
pub fn name_size(map: Projection) -> F64 { map.reach().length() * paths.units / 23.0 }
