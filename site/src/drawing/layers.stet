// The layers that make up a map. Each is drawn inside an <svg>.
import ../geometry/projection { Point }
import ../geometry/sphere { Frame, Place }
import ../world/lands { Land }
import ../world/scenery { Scenery }
import ./paths
import ./surface { Surface }

pub view World(world: Scenery, on: Surface) {
  <path class="sea" d={paths.sea(on)}/>
  for (land, shapes) in world.lands key land {
    <path class="land {land.name}" d={paths.fills(shapes, on)}/>
    <path class="coast" d={paths.lines(shapes, on)}/>
  }
  <path class="grid" d={paths.lines(world.grid, on)}/>
  <path class="grid equator" d={paths.line(world.equator, on)}/>
}

// `center` is the place that the world has been turned to, and `size` is in SVG units.
pub view Names(on: Surface, center: Place, size: F64, left_out: Land? = none) {
  for land in Land.all {
    if land == left_out { continue }
    place = Frame.at(center).local_place(Place(land.longitude, land.latitude))

    // A name that's near the horizon would hang off the globe.
    if not on.shows(Place(place.longitude.abs() + 32.0, place.latitude)) { continue }
    <Name land={land} at={on.point(place)} size={size}/>
  }
}

pub view Name(land: Land, at: Point, size: F64, has_halo: Bool = false) {
  <text class.haloed={has_halo} x={paths.across(at)} y={paths.down(at)} font-size={size}>
    {land.title}
  </text>
}

// Light and shadow, which make a globe look round.
pub view Shading(on: Surface, strength: F64 = 1.0) {
  <path d={paths.sea(on)} fill="url(#sunlight)" opacity={strength}/>
}

// The page draws this once, for every Shading to share.
pub view Sunlight() {
  <svg class="sr-only" aria-hidden="true">
    <radialGradient id="sunlight" cx="0.4" cy="0.34" r="0.72">
      <stop offset="0" stop-color="#fff" stop-opacity="0.28"/>
      <stop offset="0.5" stop-color="#fff" stop-opacity="0"/>
      <stop offset="0.5" stop-color="#06202f" stop-opacity="0"/>
      <stop offset="0.75" stop-color="#06202f" stop-opacity="0.18"/>
      <stop offset="1" stop-color="#06202f" stop-opacity="0.6"/>
    </radialGradient>
  </svg>
}
