import ../testing/samples { AnyPlace, AnyTurn, atlas }
import ./ready_made

test "the share that a map keeping areas prints is also the one that's measured on it" (
  lifted: Land,
  land: Land,
  at: AnyPlace,
  turn: AnyTurn,
) {
  set_time_limit(120s)
  other = Yardstick.of_land(atlas, land)
  var subject = Island(ready_made.lifted(atlas, lifted), at.place())
  subject.turn_to(F64(turn))
  for i, seen in survey.on_every_map(subject) {
    if seen.map.keeps != :areas { continue }
    expect ((seen.growth else 0.0) / (other.surveys[i].growth else 0.0)).is_near(1.0, 1e-4)
    expect other.apparent_share(subject, seen) == other.true_share(subject)
  }
}
