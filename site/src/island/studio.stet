// The button and the dialog for drawing an island. A sketch is kept until it's launched or cleared.
import icons { Icon }
import storage
import extra/undo
import widgets/dialog
import ../wording
import ./board { Board }
import ./helm
import ./outline { Outline }
import ./plane { Dot }
import ./sketch { Sketch }
import ./state

var is_open = false
var history = undo.History<Sketch>.new()

// Tabs share the sketch, so an old step to undo could erase what was drawn in another.
live saved = storage.slot("sketch", Sketch(), on.outside_change: @history.clear())
live drawing = @saved.value

fn redraw(next: Sketch) {
  if next == @drawing { return }
  @history.record(@drawing)
  @saved.set(next)
}

fn step_back() {
  var earlier = copy @drawing
  if @history.undo(edit earlier) { @saved.set(earlier) }
}

fn launch(coast: [Dot]) {
  shape = state.save_drawing(coast) catch _ { panic("a coast with a flaw was launched") }
  helm.choose(shape)
  helm.move_to(state.home)
  redraw(Sketch())
  @is_open = false
}

pub view Studio() {
  <button class="primary" on.click={@is_open = true}>
    <Icon name={icons.pencil}/>"Draw your own island"
  </button>
  if @is_open { <Easel/> }
}

view Easel() {
  var stroke: Sketch? = none
  live shown = @stroke else @drawing
  live coast = @shown.coast()
  live verdict = judge(@coast)

  <dialog.Dialog class="studio" aria-label="Draw an island" on.close={@is_open = false}>
    <h2>"Draw an island"</h2>
    <div class="board">
      <Board
        sketch={@drawing}
        stroke={edit @stroke}
        coast={@coast}
        is_sound={@verdict.is_sound}
        on.draw={redraw(value)}
      />
    </div>
    <p role="status">
      {@verdict.text}
      if @shown.is_full() { " There’s no room for more corners." }
      if @verdict.is_sound and state.drawn is not none { " It will replace your last island." }
    </p>
    <div class="row">
      <button class="ghost" disabled={not @history.can_undo()} on.click={step_back()}>
        "Undo"
      </button>
      <button class="ghost" disabled={@drawing.dots.is_empty()} on.click={redraw(Sketch())}>
        "Clear"
      </button>
      <button class="ghost end" on.click={@is_open = false}>"Close"</button>
      <button class="primary" disabled={not @verdict.is_sound} on.click={launch(@coast)}>
        "Launch"
      </button>
    </div>
  </dialog.Dialog>
}

type Verdict { text: Text, is_sound: Bool = false }

fn judge(coast: [Dot]) -> Verdict {
  shape = Outline(coast) catch flaw { return Verdict { text: advice(flaw) } }
  Verdict {
    text: "{wording.area(shape.area)}, with {shape.corner_count()} corners.",
    is_sound: true,
  }
}

fn advice(flaw: outline.Flaw) -> Text {
  match flaw {
    :too_few_corners => "An island needs at least three corners."
    :crosses_itself => "The coast crosses itself. Carry on round, or undo."
    :too_small =>
      "Make it bigger: it needs {outline.least_square_km.with_commas()} km² to show on a world map."
  }
}
