// The second experiment: the shortest route between two ports, on every map at once.
import ../bench/bench { Bench, MapCard }
import ../bench/globe { Globe }
import ../geometry/projection { Projection }
import ../geometry/sphere { Place }
import ../wording
import ../world/scenery
import ./controls { Controls }
import ./rigging
import ./state

pub view Experiment() {
  var large = Projection.mercator
  live world = scenery.centered_on(Place(F64(state.middle), 0.0))

  <Bench id="string" title="Stretch a string">
    view intro() {
      "Drag either pin. The red string is pulled tight on the globe, so it’s the shortest way a "
      "bird could fly. The dashed line is what a ruler on the map would tell you."
    }
    view globe() {
      <Globe
        focus={Place.under(state.current.midpoint())}
        label="The string, and the {@large.title} ruler"
        on.gesture={state.follow(value, :globe)}
      >
        view overlay(frame) {
          <rigging.OnGlobe frame={frame} ruled_on={@large}/>
        }
      </Globe>
    }
    view controls() { <Controls/> }
    view maps() {
      for map in Projection.all {
        <MapCard
          map={map}
          world={@world}
          large={edit @large}
          on.gesture={state.follow(value, :map)}
        >
          view overlay() {
            <rigging.OnMap
              map={map}
              name_size={if @large == map { bench.name_size(map) } else { none }}
            />
          }
          view reading() { <Reading map={map}/> }
        </MapCard>
      }
    }
  </Bench>
}

view Reading(map: Projection) {
  live fate = state.chart.fate_on(map)
  live ruler_km = state.chart.ruler_km(map)

  <div class="reading">
    <p class="fate {@fate.name}">{@fate.label}</p>
    <p class="detail">{describe_ruler(@ruler_km, state.current.string_km())}</p>
  </div>
}

fn describe_ruler(ruler_km: F64, string_km: F64) -> Text {
  if string_km < 1.0 { return "Both pins are in the same place" }
  if ruler_km - string_km < 0.5 { return "The ruler’s way is just as short" }
  percent = (ruler_km / string_km - 1.0) * 100.0
  extra = if percent < 1.0 { "under 1" } else { wording.to_nearest(percent, 1) }
  "The ruler’s way is {extra}% longer: {wording.distance(ruler_km)}"
}
