import ./drawing/sheet { height, margin, width }
import ./rules/sample
import ./views/atlas { Atlas }

view Page() {
  <main>
    <svg
      viewBox="{-margin} {-margin} {width + 2.0 * margin} {height + 2.0 * margin}"
      role="img"
      aria-label="Map"
    >
      <Atlas shown={sample.sample_town()}/>
    </svg>
  </main>
}
