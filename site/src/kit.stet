// What the painter has chosen to paint with.
import ./dye { Dye }
import ./ink { Ink, Mix, max_drops }
import ./tool { Grip, Tool, ToolSize }

pub var tool = Tool.water
pub var mix = Ink.black.mix

// Each tool keeps its own size.
var sizes: List<ToolSize> = [8, 4, 8, 4, 7, 6]

pub live grip = Grip { tool: @tool, size: @sizes[Int(@tool)], mix: @mix }

pub fn pick_tool(choice: Tool) { @tool = choice }

pub fn resize(size: Int) { @sizes[Int(@tool)] = size.clamp(1, 9) }

// Whoever chooses an ink means to draw with it.
pub fn pick_mix(choice: Mix) {
  @mix = choice
  @tool = :ink
}

pub fn set_drops(dye: Dye, drops: Int) {
  @mix[Int(dye)] = drops.clamp(0, max_drops)
  @tool = :ink
}
