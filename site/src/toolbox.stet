// The buttons that pick a tool, the controls that all tools share, and what each tool is for.
import icons { Drawing, Icon }
import ./kit
import ./tool { Tool }

pub table name_of(tool: Tool) -> Str {
  :water   => "Water"
  :ink     => "Ink"
  :wash    => "Wash"
  :wax     => "Wax"
  :blotter => "Blotter"
  :dryer   => "Hair dryer"
}

pub fn advice_on(tool: Tool) -> Text {
  if tool is :blotter | :dryer { return use_of(tool) }
  "{use_of(tool)} To paint on an island, begin the stroke inside it."
}

table use_of(tool: Tool) -> Str {
  :water   => "Brush on clear water where you want ink to bleed. Hold still to make a puddle."
  :ink     => "Ink keeps its line on dry paper, and comes apart on wet. Hold still to feed a bloom."
  :wash    => "Each stroke adds a coat. Wet runs and wakes dry ink, and Damp stays put on dry paper."
  :wax     => "Water can't cross wax, so a closed loop fences off an island. It only sticks to dry paper."
  :blotter => "Press on wet ink to stop it and lift some of its color. Dry ink stays put."
  :dryer   => "Hold it over a bleed to stop it there, with all of its color."
}

table icon_of(tool: Tool) -> Drawing {
  :water   => icons.brush
  :ink     => icons.pen_tool
  :wash    => icons.paintbrush_vertical
  :wax     => icons.pencil
  :blotter => icons.stamp
  :dryer   => icons.wind
}

pub view Toolbox() {
  <div class="toolbox" role="group" aria-label="Tools">
    for tool in Tool.all {
      <button class="plain tool" aria-pressed={kit.tool == tool} on.click={kit.pick_tool(tool)}>
        <Icon class="symbol" name={icon_of(tool)}/>
        {name_of(tool)}
      </button>
    }
    <label class="mirror">
      <input
        type="checkbox"
        role="switch"
        checked={kit.is_mirrored}
        on.change={kit.switch_mirror()}
      />
      "Mirror"
    </label>
    <label class="size">
      "Size"
      <input type="range" min="1" max="9" value={Int(kit.grip.size)} on.input={kit.resize(value)}/>
    </label>
  </div>
}
