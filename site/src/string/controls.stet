// The string's length, and the controls for its ends, its ruler and the middle of its maps.
import ../bench/slider { Slider }
import ../geometry/sphere { Place }
import ../wording
import ./ports { Port }
import ./state { End, Example }

pub view Controls() {
  <div class="summary">
    <dl class="facts">
      <div>
        <dt>"Length of the string"</dt><dd>{wording.distance(state.current.string_km())}</dd>
      </div>
    </dl>
    <label>
      <input
        type="checkbox"
        role="switch"
        checked={state.shows_ruler}
        on.change={state.show_ruler(checked)}
      />
      "Ruler"
    </label>
  </div>
  <div class="pair">
    <PortPicker label="From" end={:from} place={state.current.from}/>
    <PortPicker label="To" end={:to} place={state.current.to}/>
  </div>
  <details>
    <summary>"Put the pins anywhere"</summary>
    <PinSliders label="From" end={:from} place={state.current.from}/>
    <PinSliders label="To" end={:to} place={state.current.to}/>
  </details>
  <div class="choices pair" role="group" aria-label="Routes to try">
    for example in Example.all {
      <button aria-pressed={state.current == example.route()} on.click={state.show(example)}>
        {example.title}
      </button>
    }
  </div>
  <MiddleControls/>
}

pub view MiddleControls() {
  <div class="middle">
    <Slider
      label="Map's middle"
      limit={180}
      degrees={F64(state.middle)}
      text={wording.longitude(F64(state.middle))}
      on.slide={state.set_middle(value.to_int() else panic("a slider gives whole degrees"))}
    />
    <div class="choices">
      <button on.click={state.center_on_string()}>"Center on the string"</button>
    </div>
  </div>
}

view PortPicker(label: Str, end: End, place: Place) {
  live moored_at = ports.port_at(place)

  <label>
    {label}
    <select
      value={@moored_at?.name else "elsewhere"}
      on.change={if Port.from_name(value) is some(port) { state.tie(end, port.place()) }}
    >
      if @moored_at is none {
        <option value="elsewhere">
          "{wording.latitude(place.latitude)}, {wording.longitude(place.longitude)}"
        </option>
      }
      for port in Port.all { <option value={port.name}>{port.title}</option> }
    </select>
  </label>
}

// No port catches a pin that's moved by these, or a key's small step could never leave one.
view PinSliders(label: Str, end: End, place: Place) {
  <Slider
    label="{label}: latitude"
    limit={ports.furthest_latitude.to_int_clamped()}
    degrees={place.latitude}
    text={wording.latitude(place.latitude)}
    on.slide={state.tie(end, ports.within_bounds(Place { ..place, latitude: value }))}
  />
  <Slider
    label="{label}: longitude"
    limit={180}
    degrees={place.longitude}
    text={wording.longitude(place.longitude)}
    on.slide={state.tie(end, ports.within_bounds(Place { ..place, longitude: value }))}
  />
}
