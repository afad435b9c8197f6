// The story's words.
import icons { Icon }
import ../badge { Badge }
import ../geometry/projection { Projection }
import ../island/demonstration { Demonstration }
import ../wording
import ../world/scenery

pub view Opening() {
  <header class="chapter" id="globe">
    <h1>"Flattening " <em>"the Globe"</em></h1>
    <p class="lead">"Why do northern lands look so huge on a wall map?"</p>
    <p>
      "Here is an invented world, the size of ours. Every red circle on it is "
      "{scenery.circle_km.with_commas()} km wide. Keep an eye on them, and on snowy little Hrimland."
    </p>
    <p class="cue"><Icon name={icons.arrow_down}/>"Scroll to unroll it"</p>
  </header>
}

pub view Chapter(map: Projection) {
  <section class="chapter" id={map.name} aria-label={map.title}>
    <p class="eyebrow">{origin(map)}</p>
    <div class="title"><h2>{map.title}</h2><Badge map={map}/></div>
    <p>{account(map)}</p>
    <div class="comparison">
      <p>"Hrimland’s size, as a share of Solmara’s"</p>
      <Bar label="On the globe" share={scenery.true_area(:hrimland) / scenery.true_area(:solmara)}/>
      <Bar
        label="On this map"
        share={scenery.area_on(:hrimland, map) / scenery.area_on(:solmara, map)}
      />
    </div>
    if map == :mercator { <p><Demonstration/></p> }
    if Projection.all.last() == map {
      <p class="cue"><Icon name={icons.arrow_down}/>"Now test all six yourself"</p>
    }
  </section>
}

view Bar(label: Str, share: F64) {
  <div class="bar">
    <span>{label}</span>
    <i style.width="{share * 36.0}%"></i>
    <b>{wording.share(share)}</b>
  </div>
}

table origin(map: Projection) -> Str {
  :plate_carree  => "Marinus of Tyre, about AD 100"
  :mercator      => "Gerardus Mercator, 1569"
  :gall_peters   => "James Gall, 1855"
  :mollweide     => "Karl Mollweide, 1805"
  :winkel_tripel => "Oswald Winkel, 1921"
  :polar         => "Al-Biruni, about 1000"
}

fn account(map: Projection) -> Text {
  match map {
    :plate_carree => "Slit the globe down the back and press it flat. Each pole was a single "
      + "point, and is now as long as the equator, so the circles near them are pulled sideways."
    :mercator => "To make the circles round again, pull them upward just as far. Now a compass "
      + "course is a straight line, which sailors loved. But the far north has been stretched "
      + "both ways, and that’s why it looks so huge on the wall."
    :gall_peters => "Or do the opposite: wherever the map is pulled wide, squash it by as much. "
      + "Every circle now takes the same amount of ink. The price is shape, with the tropics "
      + "drawn tall and the far north flat."
    :mollweide => "Let the poles shrink back to points, and the world becomes an oval. Sizes are "
      + "still fair, and the middle looks more like itself, but lands near the rim lean badly."
    :winkel_tripel => "If no map can be right about everything, try being a little wrong about "
      + "all of it. Sizes, angles and distances are each somewhat off here, and many atlases "
      + "think that’s the best bargain."
    :polar => "Or be exact about one place. Every distance from the North Pole is true. The South "
      + "Pole pays for it: that single point is now the whole rim, with Farsouth smeared round it."
  }
}
