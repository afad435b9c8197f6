// A picture of the world that turns a pointer's movements into places.
import vectors { vec2, vec3 }
import ../drawing/paths
import ../drawing/surface
import ../geometry/projection { Point, Projection }
import ../geometry/sphere { Frame, Place }

// A press is followed by any number of drags, and then by a release or a cancel.
pub type Gesture = press(Aim) | drag(Place) | release(Place) | cancel

pub type Ground = map(Projection) | globe(center: Place)

fn Ground.reach(self) -> Point {
  match self {
    :map(map) => map.reach()
    :globe(_) => vec2(1.0, 1.0)
  }
}

fn Ground.place(self, point: Point) -> Place {
  match self {
    :map(map) => map.place(point)
    :globe(center) => {
      height = max(1.0 - point.length_squared(), 0.0).sqrt()
      Place.under(Frame.at(center).to_world(vec3(point.x, point.y, height)))
    }
  }
}

fn Ground.has(self, point: Point) -> Bool {
  match self {
    :map(map) => map.has(point)
    :globe(_) => point.length() <= 1.0
  }
}

// A point of a picture that's been pressed.
pub type Aim { ground: Ground, point: Point }

pub fn Aim.place(self) -> Place { @ground.place(@point) }

// How far away a place looks in the picture, which can be very unlike how far it is on the globe.
pub fn Aim.distance_to(self, place: Place) -> F64 {
  drawn = match @ground {
    :map(map) => map.point(place)
    :globe(center) => surface.globe.point(Frame.at(center).local_place(place))
  }

  (drawn - @point).length()
}

// All the pads share this, so that a second finger on any of them can't confuse a drag.
var pointer: Int? = none

pub view Pad(ground: Ground, children: view(), on.gesture: Gesture, ...svg) {
  fn press(event: PointerEvent) {
    point = point_under(event, ground.reach())
    is_second_finger = event.touch and @pointer is not none

    // A handle can hang over the rim.
    is_on_something = ground.has(point) or not event.target_is_self
    if event.button != 0 or is_second_finger or not is_on_something { return }
    @pointer = event.id
    on.gesture(:press(Aim { ground, point }))
  }

  fn finish(event: PointerEvent, gesture: Gesture) {
    if @pointer != event.id { return }
    @pointer = none
    on.gesture(gesture)
  }

  fn place_under(event: PointerEvent) -> Place { ground.place(point_under(event, ground.reach())) }

  <svg
    class="pad"
    role="img"
    viewBox={paths.view_box(ground.reach())}
    on.pointerdown={press(event)}
    on.pointermove={if @pointer == event.id { on.gesture(:drag(place_under(event))) }}
    on.pointerup={finish(event, :release(place_under(event)))}
    on.pointercancel={finish(event, :cancel)}
    ...
  >
    children()
  </svg>
}

// A finger scrolls the page from anywhere on a pad, except from a handle. That's at least as wide
// as a fingertip, however small the thing in it is.
pub view Handle(at: Point, children: view()) {
  <g class="handle" on.touchstart={event.prevent_default()}>
    children()
    <path class="fingertip" d={paths.dot(at)}/>
  </g>
}

// The picture is centered in its element, and is as large as will fit.
fn point_under(event: PointerEvent, reach: Point) -> Point {
  half = vec2(event.width, event.height) / 2.0
  vec2(event.x - half.x, half.y - event.y) * max(reach.x / half.x, reach.y / half.y)
}
