// The island's true figures, and the controls that choose, move and compare it.
import ../bench/slider { Slider }
import ../geometry/sphere { Place }
import ../wording
import ../world/lands { Land }
import ../world/scenery
import ./comparison
import ./helm
import ./outline { Outline }
import ./ready_made { ReadyMade }
import ./state
import ./studio { Studio }
import ./voyages { Destination }

pub view Controls() {
  live center = state.current.center

  <dl class="facts">
    <div><dt>"True area"</dt><dd>{wording.area(state.current.true_area())}</dd></div>
    <div><dt>"Corners"</dt><dd>"{state.current.corner_count()}"</dd></div>
  </dl>
  <div class="group">
    <Studio/>
    <div class="choices" role="group" aria-label="Islands">
      if state.drawn is some(drawn) { <Choice title="Yours" shape={drawn}/> }
      for made in ReadyMade.all { <Choice title={made.title} shape={made.outline()}/> }
    </div>
    <div class="choices lands" role="group" aria-label="Lands">
      for land in Land.all {
        <Choice title={land.title} shape={ready_made.lifted(scenery.atlas, land)}/>
      }
    </div>
  </div>
  <div class="group">
    <Slider
      label="Latitude"
      limit={90}
      degrees={@center.latitude}
      text={wording.latitude(@center.latitude)}
      on.slide={helm.move_to(Place { ..@center, latitude: value })}
    />
    <Slider
      label="Longitude"
      limit={180}
      degrees={@center.longitude}
      text={wording.longitude(@center.longitude)}
      on.slide={helm.move_to(Place { ..@center, longitude: value })}
    />
    <Slider
      label="Turn"
      limit={180}
      degrees={state.current.turn}
      text={wording.turn(state.current.turn)}
      on.slide={helm.turn_to(value)}
    />
    <div class="choices voyages" role="group" aria-label="Sail to">
      <span>"Sail to"</span>
      for destination in Destination.all {
        <button on.click={helm.sail_to(destination.from(@center))}>{destination.title}</button>
      }
      <button on.click={helm.sail_home()}>"Home"</button>
    </div>
  </div>
  <Comparing/>
}

view Comparing() {
  <div class="group">
    <label>
      <span>"Compare with"</span>
      <select
        value={
          if comparison.is_copy { "copy" } else { comparison.other?.land?.name else "nothing" }
        }
        on.change={if value != "copy" { comparison.pick(Land.from_name(value)) }}
      >
        <option value="nothing">"Nothing"</option>
        for land in Land.all { <option value={land.name}>{land.title}</option> }
        if comparison.is_copy { <option value="copy">"The copy"</option> }
      </select>
    </label>
    <div class="choices">
      <button on.click={comparison.leave_copy()}>"Leave a copy"</button>
      <button disabled={comparison.other is none} on.click={helm.lay_on_top()}>
        "Lay it on top"
      </button>
    </div>
    <p class="truly" role="status">
      if comparison.other is some(other) {
        "Truly {wording.share(other.true_share(state.current))} of {other.name()}"
      }
    </p>
  </div>
}

view Choice(title: Str, shape: Outline) {
  <button aria-pressed={state.current.outline == shape} on.click={helm.choose(shape)}>
    {title}
  </button>
}
