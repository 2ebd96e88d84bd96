// A house's address, and those that it used to have.
import ../rules/grid { Tile }
import ../state/desk

pub view HouseCard(plot: Tile) {
  live present = desk.current.addresses().get(plot)?.text()
  live former = desk.current.old_addresses(plot)

  <article aria-label="House">
    <h2 class="address">{@present else "Waiting for a road"}</h2>
    if not @former.is_empty() {
      <p class="old-addresses muted">"Formerly {@former.join(", ")}."</p>
    }
  </article>
}
