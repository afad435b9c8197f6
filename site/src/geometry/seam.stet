// Splits lines and shapes where they cross the map's edge, at 180° east and west.
//
// A line is first followed round the globe without ever wrapping its longitude, so 181° comes after
// 179°. Each 360° of that is a lap, and each lap is then moved onto the map. Positions are whole
// numbers here, so that the splitting is exact and can be proved.

pub const degree = 1_000_000
pub const pole = 90 * degree
pub const edge = 180 * degree
const lap_width = 360 * degree

// Nothing that's drawn jumps further than this, so nothing can streak across the map.
pub const longest_step = 3 * degree

// A longitude and a latitude, in millionths of a degree.
pub data Mark { east: Int, north: Int }

pub fn are_close(a: Mark, b: Mark) -> Bool {
  (a.east - b.east).abs() <= longest_step and (a.north - b.north).abs() <= longest_step
}

// A part of a line or of a shape, which is ready to draw.
pub type Piece { pub readonly marks: List<Mark> }
  claim @marks.size > 0
  // The limits are written out, so that a slip in the code's constants can't loosen them too.
  claim every mark in @marks { mark.east.abs() <= 180_000_000 }
  claim every i in 1..@marks.size {
    (from, to) = (@marks[i - 1], @marks[i])
    (to.east - from.east).abs() <= 3_000_000 and (to.north - from.north).abs() <= 3_000_000
  }

pub fn Piece.end(self) -> Mark { @marks[@marks.size - 1] }

// A line that hasn't been split. It has a mark wherever it crosses the edge.
pub type Track { marks: List<Mark> }
  claim @marks.size > 0
  claim every i in 1..@marks.size { are_close(@marks[i - 1], @marks[i]) }
  claim every i in 1..@marks.size { not straddles_edge(@marks[i - 1], @marks[i]) }

// The lap that a step's western end is in. The map itself is lap 0.
fn lap_of(a: Mark, b: Mark) -> Int { (min(a.east, b.east) + edge).floor_div(lap_width) }

fn next_edge(a: Mark, b: Mark) -> Int { lap_of(a, b) * lap_width + edge }

fn straddles_edge(a: Mark, b: Mark) -> Bool { max(a.east, b.east) > next_edge(a, b) }

fn Mark.moved_back(self, laps: Int) -> Mark { Mark { ..self, east: @east - laps * lap_width } }

pub fn Track.new(start: Mark) -> Track { Track { marks: [start] } }

pub fn Track.start(self) -> Mark { @marks[0] }

pub fn Track.end(self) -> Mark { @marks[@marks.size - 1] }

// Whether two marks are at one place on the globe, though they may be whole laps apart.
pub spec fn coincide(a: Mark, b: Mark) -> Bool {
  a.north == b.north and (a.east - b.east).floor_mod(lap_width) == 0
}

spec fn is_between(mark: Mark, a: Mark, b: Mark) -> Bool {
  min(a.east, b.east) <= mark.east <= max(a.east, b.east)
    and min(a.north, b.north) <= mark.north <= max(a.north, b.north)
}

// Whether `longer` is `track` and then some marks that go no further in any direction than they
// must. A detour across the map would be a streak too, however small its steps were.
spec fn extends_directly(longer: Track, track: Track) -> Bool {
  kept = track.marks.size
  kept <= longer.marks.size and every i in 0..longer.marks.size {
    mark = longer.marks[i]
    if i < kept { mark == track.marks[i] } else { is_between(mark, track.end(), longer.end()) }
  }
}

// Goes on to `goal` the short way round, even if that's over the edge.
pub fn Track.go_to(edit self, goal: Mark) {
  claim coincide(@end(), goal)
  claim (@end().east - (old @end()).east).abs() <= edge
  claim extends_directly(self, old self)

  from = @end()
  eastward = (goal.east - from.east + edge).floor_mod(lap_width) - edge
  @walk_to(Mark { ..goal, east: from.east + eastward })
}

// Goes straight on to `goal`, however far east or west that is. It's private, since a caller who
// used it in place of `go_to` would draw a streak.
fn Track.walk_to(edit self, goal: Mark) {
  claim @end() == goal
  claim extends_directly(self, old self)

  from = @end()
  if not are_close(from, goal) {
    @walk_to(Mark { east: (from.east + goal.east) / 2, north: (from.north + goal.north) / 2 })
    @walk_to(goal)
    return
  }

  if straddles_edge(from, goal) { @marks.push(crossing(from, goal)) }
  @marks.push(goal)
}

fn crossing(a: Mark, b: Mark) -> Mark {
  require straddles_edge(a, b)

  claim result.east == next_edge(a, b)
  claim min(a.north, b.north) <= result.north <= max(a.north, b.north)

  east = next_edge(a, b)
  (south, north) = if a.north <= b.north { (a, b) } else { (b, a) }
  rise = share_of(north.north - south.north, (east - south.east).abs(), (a.east - b.east).abs())
  Mark { east, north: south.north + rise }
}

fn share_of(amount: Int, part: Int, whole: Int) -> Int {
  require amount >= 0, 0 <= part < whole

  claim 0 <= result <= amount

  amount * part / whole
}

// Whether a line that leaves the map at `exit` comes back on the other side at `entry`.
spec fn are_opposite(exit: Mark, entry: Mark) -> Bool {
  exit.east.abs() == edge and entry.east == -exit.east and entry.north == exit.north
}

// A step as it is on the globe, where one lap is the same as another.
spec data Step { east: Int, north: Int, eastward: Int, northward: Int }

spec fn step_between(from: Mark, to: Mark) -> Step {
  Step {
    east: from.east.floor_mod(360_000_000),
    north: from.north,
    eastward: to.east - from.east,
    northward: to.north - from.north,
  }
}

spec fn steps_along(marks: [Mark]) -> [Step] {
  range_list(0, marks.size - 1).map(i => step_between(marks[i], marks[i + 1]))
}

// The track as lines to draw, with a break wherever it crosses the edge.
pub fn Track.split_line(self) -> List<Piece> {
  // No step is lost, and none is added.
  claim result.sum(piece => piece.marks.size - 1) == @marks.size - 1

  // On the globe, the pieces take exactly the track's steps, in the same order.
  claim result.flat_map(piece => steps_along(piece.marks)) == steps_along(@marks)

  // The line breaks only at the edge, and goes on from the same latitude on the other side.
  claim every i in 1..result.size { are_opposite(result[i - 1].end(), result[i].marks[0]) }

  var pieces = List<Piece>(), from = 0
  while from < @marks.size - 1 {
    invariant pieces.flat_map(piece => steps_along(piece.marks)) == steps_along(@marks)[..from]
    invariant if pieces.last() is some(last) {
      from > 0
        and last.end() == @marks[from].moved_back(@lap_after(from - 1))
        and (from == @marks.size - 1 or @lap_after(from) != @lap_after(from - 1))
    }

    lap = @lap_after(from)
    var to = from + 1
    while to < @marks.size - 1 and @lap_after(to) == lap { to += 1 }
    piece = Piece { marks: @marks[from..to + 1].map(mark => mark.moved_back(lap)) }
    prove steps_along(piece.marks) == steps_along(@marks)[from..to]
    pieces.push(piece)
    from = to
  }

  pieces
}

fn Track.lap_after(self, index: Int) -> Int { lap_of(@marks[index], @marks[index + 1]) }

// Whether the piece's step from `index` is the same as the ring's, on the globe.
spec fn Piece.follows(self, ring: Track, index: Int) -> Bool {
  0 <= index < min(@marks.size, ring.marks.size) - 1
    and step_between(@marks[index], @marks[index + 1])
      == step_between(ring.marks[index], ring.marks[index + 1])
}

// Whether the piece's step from `index` goes straight up or down one side of the map.
spec fn Piece.runs_along_edge(self, index: Int) -> Bool {
  0 <= index < @marks.size - 1
    and @marks[index].east.abs() == edge
    and @marks[index + 1].east == @marks[index].east
}

// The inside of a closed track as shapes to fill, from west to east, with one for each lap.
pub fn Track.split_shape(self) -> List<Piece> {
  spec whole = @closed_through_pole()
  spec step_count = whole.marks.size - 1
  proved require coincide(@end(), @start())

  // A browser closes a shape with a straight side, which would be a streak if it had any length.
  claim every piece in result { piece.end() == piece.marks[0] }

  // Nothing is left out, on either side of the edge.
  claim every i in 0..step_count {
    any piece in result { piece.follows(whole, i) }
  }

  // Nothing is added but the cut along the edge.
  claim every piece in result {
    every i in 0..piece.marks.size - 1 { piece.follows(whole, i) or piece.runs_along_edge(i) }
  }

  // Nothing is drawn twice.
  claim every later in 0..result.size {
    every earlier in 0..later {
      every i in 0..step_count {
        result[earlier].runs_along_edge(i) or result[later].runs_along_edge(i)
      }
    }
  }

  ring = @closed_through_pole()
  pieces = ring.laps().map(lap => ring.part_in(lap))
  prove every i in 0..ring.marks.size - 1 {
    ring.laps().find(ring.lap_after(i)) is some(own) and pieces[own].follows(ring, i)
  }

  pieces
}

// The laps that the track has a step in, from west to east.
fn Track.laps(self) -> List<Int> {
  claim every i in 0..@marks.size - 1 { result.has(@lap_after(i)) }
  claim every later in 0..result.size {
    every earlier in 0..later { result[earlier] < result[later] }
  }

  var laps = Set<Int>()
  for i in 0..@marks.size - 1 { laps.add(@lap_after(i)) }
  laps.keys().sorted()
}

// Whatever is outside the lap is pressed flat against the edge, where it covers nothing.
fn Track.part_in(self, lap: Int) -> Piece {
  claim result.marks.size == @marks.size
  claim every i in 0..@marks.size {
    (drawn, mark) = (result.marks[i], @marks[i])
    east = mark.east - lap * lap_width
    drawn.north == mark.north and drawn.east == max(-edge, min(east, edge))
  }

  claim every i in 0..@marks.size - 1 {
    if @lap_after(i) == lap { result.follows(self, i) } else { result.runs_along_edge(i) }
  }

  marks = @marks.map(mark => Mark { ..mark, east: mark.moved_back(lap).east.clamp(-edge, edge) })
  Piece { marks }
}

// A closed track that goes round a pole ends a whole lap from where it began.
pub fn Track.circles_pole(self) -> Bool { @end().east != @marks[0].east }

// Whether a step goes along the pole at `north`, or along the meridian at one of the track's ends.
// Those are one and the same meridian on the globe, so a way out and back by them encloses nothing.
spec fn closes_by_pole(a: Mark, b: Mark, track: Track, north: Int) -> Bool {
  (a.north == north and b.north == north)
    or (a.east == b.east and (a.east == track.start().east or a.east == track.end().east))
}

// Closes such a track along the top or the bottom of the map, whichever it comes nearer to.
fn Track.closed_through_pole(self) -> Track {
  proved require coincide(@end(), @start())

  claim result.end() == result.start()
  claim result.marks.starts_with(@marks)
  claim if @end() == @start() { result.marks == @marks }
  claim every i in @marks.size..result.marks.size {
    closes_by_pole(result.marks[i - 1], result.marks[i], self, @nearer_pole())
  }

  if not @circles_pole() { return self }
  (start, end, north) = (@start(), @end(), @nearer_pole())
  var ring = self
  ring.walk_to(Mark { ..end, north })
  ring.walk_to(Mark { ..start, north })
  ring.walk_to(start)
  ring
}

// A coast that's well within a hemisphere always comes nearer to the pole that it encloses.
fn Track.nearer_pole(self) -> Int {
  claim result.abs() == 90_000_000
  claim any nearest in @marks {
    every mark in @marks {
      mark.north.abs() <= if result > 0 { nearest.north } else { -nearest.north }
    }
  }

  nearest = @marks.max_by(mark => mark.north.abs()) else @start()
  if nearest.north > 0 { pole } else { -pole }
}
