// A latitude, a longitude or a turn, in whole degrees from -limit to limit.
pub view Slider(label: Str, limit: Int, degrees: F64, text: Str, on.slide: F64) {
  <label class="slider">
    <span>{label}</span>
    <input
      type="range"
      aria-label={label}
      aria-valuetext={text}
      min={-limit}
      max={limit}
      value={degrees.round().to_int_clamped()}
      on.input={on.slide(F64(value))}
    />
    <span class="position">{text}</span>
  </label>
}
