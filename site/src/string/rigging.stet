// Draws the string, a ruler's line and the ports, on a map or on the globe.
import vectors { vec2 }
import ../bench/pad { Handle }
import ../drawing/paths
import ../drawing/surface { Surface }
import ../geometry/figure
import ../geometry/projection { Point, Projection }
import ../geometry/sphere { Frame }
import ./ports { Port }
import ./state

// The ends are named if there's a `name_size`.
pub view OnMap(map: Projection, name_size: F64?) {
  <Rigging on={:flat(map)} frame={state.chart.frame} ruled_on={map} name_size={name_size}/>
}

// The globe is turned by a `frame` of its own, and shows the ground under one map's ruler.
pub view OnGlobe(frame: Frame, ruled_on: Projection) {
  <Rigging on={surface.globe} frame={frame} ruled_on={ruled_on} name_size={800.0}/>
}

// The chart says where everything is on the globe, and `frame` only turns that to face the reader.
view Rigging(on: Surface, frame: Frame, ruled_on: Projection, name_size: F64?) {
  live ruler = figure.line(frame.all_to_local(state.chart.ruler(ruled_on)))
  live string = figure.line(frame.all_to_local(state.chart.string()))
  live harbors =
    Port.all.map(port => frame.local_place(port.place())).filter(place => on.shows(place))

  <path class="ports" d={@harbors.map(place => paths.dot(on.point(place))).join("")}/>
  if state.shows_ruler { <path class="ruler" d={paths.line(@ruler, on)}/> }
  <path class="string" d={paths.line(@string, on)}/>
  for i, end in [state.current.from, state.current.to] key i {
    place = frame.local_place(end)
    <g class.behind={not on.shows(place)}>
      <Pin at={on.point(place)}/>
      if name_size is some(size) and ports.port_at(end) is some(port) {
        <Name port={port} on={on} at={on.point(place)} size={size}/>
      }
    </g>
  }
}

view Pin(at: Point) {
  <Handle at={at}>
    <path class="pin" d={paths.dot(at)}/>
    <path class="pin-head" d={paths.dot(at)}/>
  </Handle>
}

// About half the width of the longest port's name, in ems.
const half_name = 3.5

view Name(port: Port, on: Surface, at: Point, size: F64) {
  // The middle can put a port at a map's side, and its name would hang off there.
  live x = match on {
    :flat(map) => min(at.x.abs(), map.reach().x - half_name * size / paths.units).copysign(at.x)
    else => at.x
  }

  <text x={paths.across(vec2(@x, at.y))} y={paths.down(at)} dy="1.7em" font-size={size}>
    {port.title}
  </text>
}
