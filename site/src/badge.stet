import ./geometry/projection { Projection }

// Every label that says what a map keeps is drawn here.
pub view Badge(map: Projection) {
  <span class="promise {map.keeps.name}">{map.keeps.label}</span>
}
