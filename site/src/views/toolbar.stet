import icons { Icon }
import widgets/menus { Menu, MenuItem }

import ../rules/ground { Landmark }
import ../rules/tools { Tool }
import ../state/commands
import ../state/desk
import ../state/pen
import ./scenery { Building }

pub view Toolbar() {
  <div class="tools" role="group" aria-label="Tools">
    <ToolButton tool={:look} icon={icons.hand}/>
    <ToolButton tool={:road} icon={icons.route}/>
    <ToolButton tool={:piece(:house)} icon={icons.house}/>
    <ToolButton tool={:piece(:trees)} icon={icons.trees}/>
    <ToolButton tool={:piece(:water)} icon={icons.droplets}/>
    <ToolButton tool={:eraser} icon={icons.eraser}/>
  </div>
  <div class="tools landmarks" role="group" aria-label="Landmarks">
    for landmark in Landmark.all {
      tool = Tool.piece(:landmark(landmark))
      <button
        class="plain"
        aria-label={tools.label(tool)}
        data-tip={tools.label(tool)}
        aria-pressed={pen.tool == tool}
        on.click={pen.pick(tool)}
      >
        <svg viewBox="-24 -26 48 48" aria-hidden="true"><Building landmark={landmark}/></svg>
      </button>
    }
  </div>
  <Actions/>
}

view Actions() {
  <div class="tools actions">
    <button
      class="plain"
      aria-label="Undo"
      data-tip="Undo"
      disabled={not desk.can_undo}
      on.click={desk.take_back()}
    >
      <Icon name={icons.undo_2}/>
    </button>
    <button
      class="plain"
      aria-label="Redo"
      data-tip="Redo"
      disabled={not desk.can_redo}
      on.click={desk.redo()}
    >
      <Icon name={icons.redo_2}/>
    </button>
    <button class="plain" aria-label="Help" data-tip="Help" on.click={commands.run(:help)}>
      <Icon name={icons.circle_question_mark}/>
    </button>
    <Menu class="plain" aria-label="Town menu">
      view label() { <Icon name={icons.menu}/> }
      <MenuItem on.click={desk.start_blank()}>"Start a blank map"</MenuItem>
      <MenuItem on.click={desk.open_sample()}>"Open the sample town"</MenuItem>
      <MenuItem on.click={commands.print()}>"Print the atlas"</MenuItem>
    </Menu>
  </div>
}

view ToolButton(tool: Tool, icon: icons.Drawing) {
  <button class="plain" aria-pressed={pen.tool == tool} on.click={pen.pick(tool)}>
    <Icon name={icon}/>
    {tools.label(tool)}
  </button>
}
