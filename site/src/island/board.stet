// The patch of sea that an island is drawn on, with a pointer or with the keys.
import ./outline
import ./plane { Dot, board_size }
import ./sketch { Sketch }

const key_step = 25

// `stroke` is the sketch with the line that's being drawn. It's only kept once the pointer lifts.
pub view Board(
  sketch: Sketch,
  edit stroke: Sketch?,
  coast: [Dot],
  is_sound: Bool,
  on.draw: Sketch,
) {
  var pointer: Int? = none
  var pen = Dot { x: board_size / 2, y: board_size / 2 }
  var is_using_keys = false

  fn press(event: PointerEvent) {
    if event.button != 0 or (event.touch and @pointer is not none) { return }
    (@pointer, @stroke, @is_using_keys) = (event.id, sketch, false)
    extend(event)
  }

  fn extend(event: PointerEvent) {
    if @pointer != event.id { return }
    if edit @stroke is some(line) { line.add(dot_under(event)) }
  }

  fn finish(event: PointerEvent, is_kept: Bool) {
    if @pointer != event.id { return }
    @pointer = none
    line = @stroke.take() else return
    if is_kept { on.draw(line) }
  }

  fn use_key(event: KeyEvent) {
    match event.key {
      "ArrowLeft" => @pen.x = max(@pen.x - key_step, 0)
      "ArrowRight" => @pen.x = min(@pen.x + key_step, board_size)
      "ArrowUp" => @pen.y = max(@pen.y - key_step, 0)
      "ArrowDown" => @pen.y = min(@pen.y + key_step, board_size)
      "Enter" | " " => {
        var longer = sketch
        longer.add(@pen)
        on.draw(longer)
      }
      else => return
    }

    @is_using_keys = true
    event.prevent_default()
  }

  <svg
    id="board"
    viewBox="0 0 {board_size} {board_size}"
    role="application"
    aria-label="Drawing board. The arrow keys move the pen, and Enter adds a corner."
    tabindex="0"
    on.pointerdown={press(event)}
    on.pointermove={extend(event)}
    on.pointerup={finish(event, true)}
    on.pointercancel={finish(event, false)}
    on.keydown={use_key(event)}
  >
    <Squares/>
    <polygon class.sound={is_sound} points={coast.map(dot => "{dot.x},{dot.y}").join(" ")}/>
    for i, dot in coast key i {
      <circle cx={dot.x} cy={dot.y} r={if i == 0 { 6 } else { 3 }}/>
    }
    if coast.is_empty() {
      <text class="hint" x="300" y="270">"Trace a coast, or click its corners"</text>
    }
    if @is_using_keys {
      <path class="pen" d="M {@pen.x - 12} {@pen.y} h 24 m -12 -12 v 24"/>
    }
  </svg>
}

view Squares() {
  side = 1000.0 / outline.km_per_unit

  for i in -2..=2 {
    at = F64(board_size / 2) + F64(i) * side
    <path class="rule" d="M {at} 0 V {board_size} M 0 {at} H {board_size}"/>
  }
  <text x="300" y="582">"Each square is about 1,000 km across"</text>
}

fn dot_under(event: PointerEvent) -> Dot {
  scale = F64(board_size) / event.width
  Dot {
    x: (event.x * scale).round().to_int_clamped(0, board_size),
    y: (event.y * scale).round().to_int_clamped(0, board_size),
  }
}
