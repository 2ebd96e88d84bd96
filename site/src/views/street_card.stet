// All that's known about one street: its name, why it has it, and its doors.
import icons { Icon }

import ../rules/gazette
import ../rules/index
import ../rules/streets { Street }
import ../state/desk
import ../state/renumberer
import ./edit_form { EditForm }

pub view StreetCard(street: Street) {
  var is_renaming = false
  live joins = gazette.joins(desk.current.notices)
  live former = gazette.former_names(desk.current.notices, @joins, street)

  <article aria-label={street.name.text}>
    <h2 class="nameplate">{street.name.text}<small>{index.squares(street)}</small></h2>
    <div class="row">
      <button class="small" on.click={@is_renaming = true}>
        <Icon name={icons.pencil}/>"Rename"
      </button>
      if not street.layout.homes.is_empty() and not renumberer.is_open {
        <button class="small" on.click={renumberer.begin()}>
          <Icon name={icons.list_ordered}/>"Renumber"
        </button>
      }
    </div>
    if @is_renaming {
      <EditForm
        label="New name"
        present={street.name.text}
        save={typed => desk.name_street(street.id, typed)}
        on.close={@is_renaming = false}
      />
    }
    <p class="reason">{street.name.explanation()}</p>
    if street.name.origin == :chosen {
      <button class="link" on.click={desk.release_name(street.id)}>
        "Let the council name it"
      </button>
    }
    if not @former.is_empty() {
      <p class="formerly muted">"Formerly {@former.join(", ")}."</p>
    }
    <div class="sides">
      <Side street={street} is_odd={true}/>
      <Side street={street} is_odd={false}/>
    </div>
  </article>
}

view Side(street: Street, is_odd: Bool) {
  doors = index.doors(street, is_odd)

  <section class={if is_odd { "odd" } else { "even" }}>
    <h3>
      if is_odd { "Odd side" } else { "Even side" }
    </h3>
    if doors.is_empty() { <p class="muted">"No homes yet."</p> }
    <ul>
      for door in doors { <li>{door}</li> }
    </ul>
  </section>
}
