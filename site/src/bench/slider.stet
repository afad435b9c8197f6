// A latitude, a longitude or a turn, in whole degrees from -limit to limit.
pub view Slider(label: Str, limit: Int, degrees: F64, text: Str, on.slide: F64) {
  // A slider jumps to a finger as it lands, even if that only goes on to scroll the page. So the
  // jump is held back until the finger slides or lifts.
  var is_landing = false
  var held_back: Int? = none
  live shown = @held_back else degrees.round().to_int_clamped()

  fn slide(to: Int) {
    @held_back = if @is_landing { to } else { none }
    if not @is_landing { on.slide(F64(to)) }
    @is_landing = false
  }

  fn finish(is_kept: Bool) {
    @is_landing = false
    if @held_back.take() is some(to) and is_kept { slide(to) }
  }

  <label class="slider">
    <span>{label}</span>
    <input
      type="range"
      aria-label={label}
      aria-valuetext={text}
      min={-limit}
      max={limit}
      value={@shown}
      on.pointerdown={@is_landing = event.touch or event.pen}
      on.input={slide(value)}
      on.pointerup={finish(true)}
      on.pointercancel={finish(false)}
    />
    <span class="position">{text}</span>
  </label>
}
