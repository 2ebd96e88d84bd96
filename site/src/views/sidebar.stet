// The atlas's front matter and back matter, beside the map.
import icons { Icon }
import widgets/tabs

import ../rules/index
import ../state/desk
import ../state/finder
import ./edit_form { EditForm }
import ./house_card { HouseCard }
import ./notices { Notices }
import ./street_card { StreetCard }
import ./street_index { StreetIndex }

table Section | title: Str {
  index       | "Index"
  gazette     | "Gazette"
}

pub view Sidebar() {
  var section = Section.index

  // These outlast the index, so that Back finds it as it was left.
  var typed = ""
  var sort = ""
  var with_former_names = false

  <aside aria-label="Atlas" tabindex="-1">
    <Title/>
    if finder.chosen is not none or finder.house is not none {
      <Cards/>
    } else {
      <tabs.Tabs
        id="sections"
        class="sections"
        aria-label="Sections"
        items={Section.all}
        selected={@section}
        on.select={@section = value}
      >
        view label(item) { {item.title} }
      </tabs.Tabs>
      <tabs.Panel id="sections" class="leaf">
        match @section {
          :index => <StreetIndex
            typed={edit @typed}
            sort={edit @sort}
            with_former_names={edit @with_former_names}
          />
          :gazette => <Notices/>
        }
      </tabs.Panel>
    }
    if desk.is_sample {
      <footer>
        <p>"This town is a sample. Draw on it, or start your own."</p>
        <button class="primary" on.click={desk.start_blank()}>"Blank map"</button>
      </footer>
    }
  </aside>
}

view Cards() {
  <div class="leaf cards">
    <button class="ghost small" on.click={finder.close()}>
      <Icon name={icons.arrow_left}/>"Back"
    </button>
    if finder.house is some(plot) { <HouseCard key={plot} plot={plot}/> }
    if finder.chosen is some(street) { <StreetCard key={street.id} street={street}/> }
  </div>
}

view Title() {
  var is_renaming = false

  <header>
    <p class="overline">"A street atlas of"</p>
    <h1>{desk.current.name}</h1>
    <button
      class="ghost icon small rename"
      aria-label="Rename the town"
      data-tip="Rename the town"
      on.click={@is_renaming = true}
    >
      <Icon name={icons.pencil}/>
    </button>
    if @is_renaming {
      <EditForm
        label="New name"
        present={desk.current.name}
        save={desk.name_town}
        on.close={@is_renaming = false}
      />
    }
    <p class="census" class.covered={@is_renaming}>{index.census(desk.current)}</p>
  </header>
}
