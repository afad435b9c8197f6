import ./drawing/layers
import ./island/experiment { IslandExperiment }
import ./story/story { Story }

view Page() {
  <main class="dark">
    <layers.Sunlight/>
    <Story/>
    <IslandExperiment/>
  </main>
}
