fn along_equator(from: F64, to: F64) -> Figure {
  figure.line([Place(from, 0.0).vector(), Place(to, 0.0).vector()])
}

test "a line on the back of the globe isn't drawn" {
  side = each(1.0, -1.0)
  expect line(along_equator(100.0 * side, 170.0 * side), surface.globe) == ""
}

test "a line that goes behind the globe is drawn right up to its rim" {
  path = line(along_equator(0.0, -130.0), surface.globe)
  expect path.starts_with("M0 0L") and path.ends_with("L-10000 0")
}
