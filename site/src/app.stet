import ./drawing/layers
import ./island/experiment as island
import ./story/story { Story }
import ./string/experiment as string

view Page() {
  <main class="dark">
    <layers.Sunlight/>
    <Story/>
    <island.Experiment/>
    <string.Experiment/>
  </main>
}
