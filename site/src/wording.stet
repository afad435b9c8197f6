// How the page writes its figures.
import ./geometry/sphere

// About three significant figures.
pub fn rounded(number: F64) -> Text {
  if number < 9.995 { return number.to_fixed(2) }
  if number < 99.95 { number.to_fixed(1) } else { to_nearest(number, 1) }
}

pub fn area(size: F64) -> Text {
  square_km = sphere.square_km(size)
  if square_km < 999_500.0 { return "{to_nearest(square_km, 1000)} km²" }
  "{rounded(square_km / 1e6)} million km²"
}

// `part` is 1 for the whole.
pub fn share(part: F64) -> Text {
  percent = part * 100.0
  if percent < 0.1 { return "under 0.1%" }
  if percent < 9.95 { "{percent.to_fixed(1)}%" } else { "{to_nearest(percent, 1)}%" }
}

pub fn distance(km: F64) -> Text { "{to_nearest(km, 10)} km" }

pub fn to_nearest(number: F64, step: Int) -> Text {
  ((number / F64(step)).round().to_int_clamped() * step).with_commas()
}

pub fn latitude(degrees: F64) -> Text { bearing(degrees, "N", "S") }
pub fn longitude(degrees: F64) -> Text { bearing(degrees, "E", "W") }

fn bearing(degrees: F64, positive: Str, negative: Str) -> Text {
  whole = degrees.abs().round().to_int_clamped()
  if whole == 0 or whole == 180 { return "{whole}°" }
  "{whole}° {if degrees > 0.0 { positive } else { negative }}"
}

pub fn turn(degrees: F64) -> Text {
  whole = degrees.round().to_int_clamped()
  if whole < 0 { "−{whole.abs()}°" } else { "{whole}°" }
}

expect [1.0, 9.996, 99.96, 1234.5].map(rounded) == ["1.00", "10.0", "100", "1,235"]
expect [0.01, 0.02463, 1.0].map(area) == ["406,000 km²", "1.00 million km²", "40.6 million km²"]
expect [-0.2, 59.6, -90.0].map(latitude) == ["0°", "60° N", "90° S"]
expect [-179.7, -30.0, 12.0].map(longitude) == ["180°", "30° W", "12° E"]
expect [-180.0, -0.4, 89.6].map(turn) == ["−180°", "0°", "90°"]
expect [0.0, 0.00099, 0.001, 0.05].map(share) == ["under 0.1%", "under 0.1%", "0.1%", "5.0%"]
expect [0.0994, 0.0996, 0.996, 10.666].map(share) == ["9.9%", "10%", "100%", "1,067%"]
