// A house's address, and those that it used to have.
import icons { Icon }

import ../rules/grid { Tile }
import ../state/desk
import ./edit_form { EditForm }

pub view HouseCard(plot: Tile) {
  var is_changing = false
  live present = desk.current.addresses().get(plot)
  live number = @present?.home.number.text()
  live former = desk.current.old_addresses(plot)

  // The form was filled in with one number, and saving it after an Undo would bring that back.
  task drop_a_stale_form {
    restart on @number

    @is_changing = false
  }

  fn close_form() {
    @is_changing = false
    Window.focus("change-number")
  }

  <article aria-label="House">
    <h2 class="address">{@present?.text() else "Waiting for a road"}</h2>
    if not @former.is_empty() {
      <p class="old-addresses muted">"Formerly {@former.join(", ")}."</p>
    }
    if @number is some(number) {
      <button id="change-number" class="small" on.click={@is_changing = true}>
        <Icon name={icons.pencil}/>"Change number"
      </button>
      if @is_changing {
        <EditForm
          label="New number"
          present={number}
          save={typed => desk.change_number(plot, typed)}
          on.close={close_form()}
        />
      }
    }
  </article>
}
