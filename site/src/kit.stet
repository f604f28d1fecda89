// What the painter has chosen to paint with.
import ./tool { Grip, Tool, ToolSize }

pub var tool = Tool.water

// Each tool keeps its own size.
var sizes: List<ToolSize> = [8, 4, 4, 7, 6]

pub live grip = Grip { tool: @tool, size: @sizes[Int(@tool)] }

pub fn pick_tool(choice: Tool) { @tool = choice }

pub fn resize(size: Int) { @sizes[Int(@tool)] = size.clamp(1, 9) }
