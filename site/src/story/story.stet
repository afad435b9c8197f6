// The globe unrolls into one map after another as the reader scrolls past their chapters.
import page
import ../badge { Badge }
import ../geometry/projection { Projection }
import ./chapters
import ./plot
import ./stage { Stage }

// How many chapters have scrolled past the top of the window.
var progress = 0.0
live nearest_chapter = @progress.round().to_int_clamped()

task follow_scroll {
  loop {
    await Window.wait_for(["scroll", "resize"])
    first = page.rect("#globe") else continue
    @progress = (-first.y / max(first.height, 1.0)).clamp(0.0, F64(Projection.all.size))
  }
}

pub view Story() {
  <div class="story">
    <div class="theater">
      <Stage progress={@progress}/>
      <p id="stage-caption">
        // Halfway between two maps that keep areas is one that doesn't, so it gets no badge.
        match plot.surface_at(@progress) {
          :flat(map) => { <span>{map.title}</span><Badge map={map}/> }
          :curled(sheet) => if sheet.upright == 1.0 { "The globe" } else { "Unrolling…" }
          :between(_, _, _) => "Between maps…"
        }
      </p>
      <nav aria-label="Maps">
        <a href="#globe" aria-label="Go to the globe" aria-current={@nearest_chapter == 0}></a>
        for i, map in Projection.all key i {
          <a
            href="#{map.name}"
            aria-label="Go to {map.title}"
            aria-current={@nearest_chapter == i + 1}
          ></a>
        }
      </nav>
    </div>
    <div class="chapters">
      <chapters.Opening/>
      for map in Projection.all { <chapters.Chapter map={map}/> }
    </div>
  </div>
}
