// The layers that make up a map. Each is drawn inside an <svg>.
import ../world/scenery { Scenery }
import ./paths
import ./surface { Surface }

pub view World(world: Scenery, on: Surface) {
  <path class="sea" d={paths.sea(on)}/>
  for (land, shapes) in world.lands key land {
    <path class="land {land.name}" d={paths.fills(shapes, on)}/>
    <path class="coast" d={paths.lines(shapes, on)}/>
  }
  <path class="grid" d={paths.lines(world.grid, on)}/>
  <path class="grid equator" d={paths.lines([world.equator], on)}/>
}
