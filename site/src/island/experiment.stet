// The first experiment: one island, on every map at once.
import ../bench/bench { Bench, MapCard }
import ../bench/globe { Globe }
import ../bench/pad { Handle }
import ../drawing/layers
import ../drawing/paths
import ../drawing/surface { Surface }
import ../geometry/figure { Figure }
import ../geometry/projection { Projection }
import ../geometry/sphere { Place }
import ../world/scenery
import ./comparison
import ./controls { Controls }
import ./helm
import ./reading { Reading }
import ./state

pub view Experiment() {
  var large = Projection.mercator

  <Bench id="island" title="Slide an island">
    view intro() {
      "Drag it toward a pole on any map. The island never changes, so all that you see is the "
      "map’s doing. In each close-up, the white outline is its true size and shape."
    }
    view globe() {
      <Globe
        focus={state.current.center}
        label="The island as it truly is"
        on.gesture={helm.follow(value)}
      >
        view overlay(frame) {
          <Shape
            traced={figure.shapes_in(frame, state.current.coasts())}
            center={frame.local_place(state.current.center)}
            other={figure.shapes_in(frame, comparison.other?.coasts else [])}
            on={surface.globe}
          />
        }
      </Globe>
    }
    view controls() { <Controls/> }
    view maps() {
      for survey in state.surveys {
        <MapCard
          map={survey.map}
          world={scenery.fixed}
          large={edit @large}
          on.gesture={helm.follow(value)}
        >
          view overlay() {
            if @large == survey.map {
              <layers.Names
                on={:flat(@large)}
                center={Place(0.0, 0.0)}
                size={bench.name_size(@large)}
                left_out={comparison.other?.land}
              />
            }
            <Shape
              traced={state.traced}
              center={state.current.center}
              other={comparison.traced}
              on={:flat(survey.map)}
            />
            if @large == survey.map and comparison.other?.land is some(land) {
              at = @large.point(Place(land.longitude, land.latitude))
              <layers.Name land={land} at={at} size={bench.name_size(@large)} has_halo={true}/>
            }
          }
          view reading() { <Reading survey={survey}/> }
        </MapCard>
      }
    }
  </Bench>
}

// The island, and the `other` that it's compared with, if there is one.
view Shape(traced: [Figure], center: Place, other: [Figure], on: Surface) {
  if comparison.is_copy { <path class="copy" d={paths.fills(other, on)}/> }
  <Handle at={on.point(center)}>
    <path class="island" d={paths.fills(traced, on)}/>
    <path class="shore" d={paths.lines(traced, on)}/>
  </Handle>
  if not other.is_empty() { <OtherCoast traced={other} on={on}/> }
}

view OtherCoast(traced: [Figure], on: Surface) {
  live path = paths.lines(traced, on)

  <path class="halo" d={@path}/>
  <path class="compared" d={@path}/>
}
