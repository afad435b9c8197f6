// The picture that stays in view through the story.
import ../drawing/layers
import ../drawing/paths
import ../drawing/surface { Surface }
import ../geometry/sphere { Place }
import ../motion
import ../world/scenery
import ./plot

const degrees_a_second = 5.0
const degrees_a_key = 15.0

pub view Stage(progress: F64) {
  var spin = 35.0
  var is_held = false
  var was_touched = false
  live on = plot.surface_at(progress)
  live is_globe = plot.spin_left(progress) == 1.0
  live center = Place(@spin * plot.spin_left(progress), 0.0)
  live world = scenery.centered_on(@center)
  live circles = scenery.test_circles(@center)

  task turn_slowly {
    run while @is_globe and not @was_touched

    if not motion.is_reduced() {
      await motion.each_frame(seconds => turn(seconds * degrees_a_second))
    }
  }

  fn turn(degrees: F64) { @spin = sphere.wrap_degrees(@spin - degrees) }

  <svg
    id="stage"
    class.spins={@is_globe}
    viewBox={paths.view_of(@on)}
    role="img"
    aria-labelledby="stage-caption"
    tabindex={if @is_globe { 0 } else { -1 }}
    on.focus={@was_touched = true}
    on.keydown.left={if @is_globe { turn(-degrees_a_key) }}
    on.keydown.right={if @is_globe { turn(degrees_a_key) }}
    on.pointerdown={(@is_held, @was_touched) = (@is_globe and event.button == 0, true)}
    on.pointermove={if @is_held { turn(event.dx / event.height * 120.0) }}
    on.pointerup={@is_held = false}
    on.pointercancel={@is_held = false}
  >
    if @on is :curled(_) and not @is_globe { <path class="underside" d={paths.underside(@on)}/> }
    <layers.World world={@world} on={@on}/>
    <path class="circles" d={paths.fills(@circles, @on)}/>
    <layers.Names on={@on} center={@center} size={name_size(@on)}/>
    if @on is :curled(sheet) {
      <layers.Shading on={@on} strength={sheet.sideways}/>
    }
  </svg>
}

// The view pulls back as the globe opens, so the names have to grow to stay legible.
fn name_size(on: Surface) -> F64 {
  if on is :curled(sheet) { 1250.0 - 600.0 * sheet.sideways } else { 1250.0 }
}
