import ./drawing/layers
import ./drawing/paths
import ./geometry/projection { Projection }
import ./world/scenery

view Page() {
  <main class="dark">
    <h1>"Flattening the Globe"</h1>
    <div class="columns">
      for map in Projection.all {
        <figure>
          <figcaption>"{map.title}: {map.keeps.label}"</figcaption>
          <svg viewBox={paths.view_box(map.reach())} role="img" aria-label={map.title}>
            <layers.World world={scenery.fixed} on={:flat(map)}/>
          </svg>
        </figure>
      }
    </div>
  </main>
}
