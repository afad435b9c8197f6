import ./drawing/layers
import ./story/story { Story }

view Page() {
  <main class="dark">
    <layers.Sunlight/>
    <Story/>
  </main>
}
