// The atlas's front matter and back matter, beside the map.
import icons { Icon }

import ../rules/index
import ../state/desk
import ../state/finder
import ./name_form { NameForm }
import ./street_card { StreetCard }
import ./street_index { StreetIndex }

pub view Sidebar() {
  <aside aria-label="Atlas">
    <Title/>
    <div class="leaf" tabindex="-1">
      if finder.chosen is some(street) {
        <StreetCard key={street.id} street={street}/>
      } else {
        <StreetIndex/>
      }
    </div>
  </aside>
}

view Title() {
  var is_renaming = false

  <header>
    <p class="overline">"A street atlas of"</p>
    <h1>{desk.current.name}</h1>
    <button
      class="ghost icon small rename"
      aria-label="Rename the town"
      data-tip="Rename the town"
      on.click={@is_renaming = true}
    >
      <Icon name={icons.pencil}/>
    </button>
    if @is_renaming {
      <NameForm subject={:whole_town} name={desk.current.name} on.close={@is_renaming = false}/>
    } else {
      <p class="census">{index.census(desk.current)}</p>
    }
  </header>
}
