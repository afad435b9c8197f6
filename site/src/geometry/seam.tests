import ../testing/samples { AnyPlace }

fn at(longitude: Int, latitude: Int) -> Mark {
  Mark { east: longitude * degree, north: latitude * degree }
}

fn through(marks: [Mark]) -> Track {
  var track = Track(marks[0])
  for mark in marks[1..] { track.go_to(mark) }
  track
}

fn square_degrees(piece: Piece) -> Int {
  var twice = 0
  for i in 1..piece.marks.size {
    (a, b) = (piece.marks[i - 1], piece.marks[i])
    twice += (b.east - a.east) * (a.north + b.north)
  }

  twice.abs() / (2 * degree * degree)
}

test "a line that stays on the map is one piece" {
  pieces = through([at(10, 0), at(12, 2)]).split_line()
  expect pieces.map(piece => piece.marks) == [[at(10, 0), at(12, 2)]]
}

test "a line that crosses the edge is cut exactly there" {
  pieces = through([at(179, 10), at(-178, 13)]).split_line()
  expect pieces.size == 2
  expect pieces[0].marks == [at(179, 10), at(180, 11)]
  expect pieces[1].marks == [at(-180, 11), at(-178, 13)]
}

test "a line that only touches the edge isn't cut" {
  side = each(1, -1)
  expect through([at(178 * side, 0), at(180, 1), at(178 * side, 2)]).split_line().size == 1
}

test "a box that crosses the edge is shared between the two sides" {
  box = through([at(170, 0), at(-160, 0), at(-160, 10), at(170, 10), at(170, 0)])
  expect not box.circles_pole()
  expect box.split_shape().map(square_degrees) == [100, 200]
}

test "a ring round a pole is filled up to that pole" {
  latitude = each(70, -70)
  ring = through([30, 150, -90, 30].map(longitude => at(longitude, latitude)))
  expect ring.circles_pole()
  expect ring.split_shape().sum(square_degrees) == 360 * 20
}

test "every stop on a line is drawn" (start: AnyPlace, next: AnyPlace, rest: List<AnyPlace>) {
  stops = ([start, next] + rest).map(stop => at(stop.longitude, stop.latitude))
  drawn = through(stops).split_line().flat_map(piece => piece.marks)
  for stop in stops {
    is_on_edge = stop.east.abs() == edge
    expect drawn.has(stop) or (is_on_edge and drawn.has(Mark { ..stop, east: -stop.east }))
  }
}
