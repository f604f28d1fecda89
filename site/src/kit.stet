// What the painter has chosen to paint with.
import ./dye { Dye }
import ./ink { Ink, Mix, max_drops }
import ./tool { Grip, Tool, ToolSize }
import ./wash { Wash }

pub var tool = Tool.water
pub var mix = Ink.black.mix
pub var wash = Wash {}
pub var is_mirrored = false

// Each tool keeps its own size.
var sizes: List<ToolSize> = [8, 4, 8, 4, 7, 6]

pub live grip = Grip {
  tool: @tool,
  size: @sizes[Int(@tool)],
  mix: @mix,
  wash: @wash,
  is_mirrored: @is_mirrored,
}

pub fn pick_tool(choice: Tool) { @tool = choice }

pub fn resize(size: Int) { @sizes[Int(@tool)] = size.clamp(1, 9) }

pub fn set_wash(choice: Wash) { @wash = choice }

pub fn switch_mirror() { @is_mirrored = not @is_mirrored }

pub fn pick_mix(choice: Mix) {
  @mix = choice
  take_up_ink()
}

pub fn set_drops(dye: Dye, drops: Int) {
  @mix[Int(dye)] = drops.clamp(0, max_drops)
  take_up_ink()
}

// Whoever chooses an ink means to draw with it, unless they're already brushing it on.
fn take_up_ink() {
  if @tool != :wash { @tool = :ink }
}
