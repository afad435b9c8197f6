// The small globe beside the maps, which turns to keep the experiment in view.
import ../drawing/layers
import ../drawing/surface
import ../geometry/sphere { Frame, Place }
import ../motion
import ../world/scenery
import ./pad { Gesture, Pad }

// The overlay is given the rotation that has been applied to the rest of the world.
pub view Globe(focus: Place, label: Str, on.gesture: Gesture, overlay: view(Frame)) {
  var center = focus
  var is_held = false
  live world = scenery.centered_on(@center)

  // It waits while it's being dragged on, or the ground would slide out from under the pointer.
  task catch_up {
    run while not @is_held and @center != focus

    await motion.each_frame(seconds => {
      next = @center.toward(focus, min(seconds * 14.0, 1.0))
      @center = if motion.is_reduced() or next.is_almost(focus) { focus } else { next }
    })
  }

  <div class="globe">
    <Pad
      ground={:globe(@center)}
      aria-label={label}
      on.gesture={
        @is_held = value is :press(_) | :drag(_)
        on.gesture(value)
      }
    >
      <layers.World world={@world} on={surface.globe}/>
      <layers.Shading on={surface.globe}/>
      overlay(Frame.at(@center))
    </Pad>
  </div>
}
