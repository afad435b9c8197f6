import random
import ../testing/drawn { is_inked }
import ./outline { Flaw, Outline }

fn sketch_of(dots: [Dot]) -> Sketch {
  var sketch = Sketch()
  for dot in dots { sketch.add(dot) }
  sketch
}

fn from_middle(x: F64, y: F64) -> Dot {
  Dot { x: (300.0 + x).to_int_clamped(0, 600), y: (300.0 + y).to_int_clamped(0, 600) }
}

test "a double click, or a click back on the first corner, adds no corner" {
  clicks = plane.dots_at([(100, 100), (500, 100), (500, 101), (300, 500), (103, 98)])
  expect sketch_of(clicks).coast() == plane.dots_at([(100, 100), (500, 100), (300, 500)])
}

test "a freehand loop that overshoots its start is still an island" {
  spiral = sketch_of(List.filled_by(72, i => {
    (angle, radius) = (F64(i) / 10.0, 200.0 - F64(i) / 3.0)
    from_middle(radius * angle.cos(), radius * angle.sin())
  }))

  expect Outline(spiral.dots) fails Flaw.crosses_itself
  expect Outline(spiral.coast()).corner_count() >= 60
}

test "a figure of eight isn't cut down to one of its halves" {
  eight = sketch_of(List.filled_by(62, i => {
    from_middle(250.0 * (F64(i) / 10.0).cos(), 120.0 * (F64(i) / 5.0).sin())
  }))

  expect eight.coast() == eight.dots
  expect Outline(eight.coast()) fails Flaw.crosses_itself
}

test "a coast is either untangled or left as it was drawn" (dots: List<Dot>) {
  sketch = sketch_of(dots)
  expect sketch.coast() == sketch.dots or plane.first_crossing(sketch.coast()) is none
}

test "a scribble stops growing once the sketch is full" {
  scribble = sketch_of(List.filled_by(1000, i => Dot { x: i * 37 % 600, y: i * 91 % 600 }))
  expect scribble.is_full() and scribble.dots.size == 600
}

test "a last click that just misses the first corner doesn't cost half of the island" {
  square = sketch_of(plane.dots_at([
    (50, 50), (550, 50), (550, 200), (550, 300), (550, 550), (300, 550), (50, 550), (60, 38),
  ]))

  expect square.coast() == plane.dots_at([
    (60, 50), (550, 50), (550, 200), (550, 300), (550, 550), (300, 550), (50, 550),
  ])
}

test "a large loop isn't cut off for having few corners" {
  traced = List.filled_by(20, i => {
    angle = 0.8 + F64(i) / 4.0
    from_middle(50.0 * angle.cos() - 200.0, 50.0 * angle.sin())
  })

  eight = sketch_of(traced + plane.dots_at([(400, 580), (590, 300), (400, 20)]))
  expect eight.coast() == eight.dots
}

// Whether each of 2,000 spots, which are scattered over the board, is inside the coast.
fn land_of(dots: [Dot]) -> List<Bool> {
  shapes = [dots.map(dot => (F64(dot.x), F64(dot.y)))]
  var rng = random.new(1)
  List.filled_by(2000, _ => is_inked(shapes, (rng.float() * 600.0, rng.float() * 600.0)))
}

// Goes round the board once or a little more, in steps of any length, and sometimes doubles back.
fn unsteady_ring(seed: u32) -> Sketch {
  var rng = random.new(seed), ring = Sketch(), angle = 0.0, radius = 180.0
  (stride, end) = (0.3 + rng.float(), 6.0 + rng.float())
  while angle < end {
    ring.add(from_middle(radius * angle.cos(), radius * angle.sin()))
    angle += (rng.float() - 0.15) * stride
    radius = (radius + (rng.float() - 0.5) * stride * 200.0).clamp(20.0, 290.0)
  }

  ring
}

test "a coast encloses very nearly the land that was drawn" (seed: u32) {
  set_time_limit(120s)
  sketch = unsteady_ring(seed)
  if sketch.coast() == sketch.dots { return }
  (drawn, kept) = (land_of(sketch.dots), land_of(sketch.coast()))
  changed = List.filled_by(drawn.size, i => drawn[i] != kept[i]).count(is_changed => is_changed)

  // The ten spots allow for the luck of the scatter.
  expect changed <= kept.count(is_land => is_land) / 10 + 10
}

test "a coast that runs back over its first side is closed along it" {
  ring = plane.dots_at([
    (200, 100), (400, 100), (500, 200), (500, 400), (400, 500), (200, 500), (100, 400), (100, 100),
  ])

  coast = sketch_of(ring + plane.dots_at([(300, 100)])).coast()
  expect Outline(coast).area.is_near(Outline(ring).area, 1e-12)
}

test "a steady hand's loop is untangled, though it overshoots by up to a sixth of a turn" {
  var rng = random.new(1), tangled = 0
  for _ in 0..1000 {
    var ring = Sketch(), radius = 100.0 + rng.float() * 140.0
    for i in 0..63 + rng.below(12) {
      radius += (rng.float() - 0.5) * 10.0
      ring.add(from_middle(radius * (F64(i) / 10.0).cos(), radius * (F64(i) / 10.0).sin()))
    }

    if plane.first_crossing(ring.coast()) is not none { tangled += 1 }
  }

  expect tangled == 0
}
