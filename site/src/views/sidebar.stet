// The atlas's front matter and back matter, beside the map.
import ../rules/index
import ../state/desk
import ./street_index { StreetIndex }

pub view Sidebar() {
  <aside aria-label="Atlas">
    <header>
      <p class="overline">"A street atlas of"</p>
      <h1>{desk.current.name}</h1>
      <p class="census">{index.census(desk.current)}</p>
    </header>
    <div class="leaf"><StreetIndex/></div>
  </aside>
}
