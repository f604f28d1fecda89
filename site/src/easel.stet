// The sheet and the tool that's on it. This module runs as Wasm, and the page holds an Easel as a
// handle, so that only commands and pictures are copied between them.
import ./paper { Paper }
import ./picture { Picture, grain_of, picture_of }
import ./point { Point }
import ./sheet { Sheet }
import ./stroke { Stroke }
import ./tool { Grip }

pub type Command = press(Grip, Point) | drag(Point) | lift | tick

// What the page needs to know about the easel, besides how it looks.
pub data Report { paper: Paper, wet_cells: Int = 0, is_pressed: Bool = false }

// Whether time would pass without changing anything.
pub fn Report.is_still(self) -> Bool { @wet_cells == 0 and not @is_pressed }

pub unique type Easel { sheet: Sheet, stroke: Stroke? = none }

export fn Easel.new(paper: Paper) -> Easel { Easel { sheet: Sheet(paper) } }

export fn Easel.run(edit self, command: Command) {
  match command {
    :press(grip, at) => @stroke = Stroke.start(edit @sheet, grip, at)
    :drag(to) => if edit @stroke is some(stroke) { stroke.drag(edit @sheet, to) }
    :lift => @stroke = none
    :tick => @tick()
  }
}

fn Easel.tick(edit self) {
  if edit @stroke is some(stroke) { stroke.hold(edit @sheet) }
  @sheet.tick()
}

export fn Easel.report(self) -> Report {
  Report {
    paper: @sheet.paper,
    wet_cells: @sheet.cells.count(cell => not cell.is_dry()),
    is_pressed: @stroke is not none,
  }
}

export fn Easel.picture(self) -> Picture { picture_of(@sheet.paper, @sheet.cells) }

export fn Easel.grain(self) -> Picture { grain_of(@sheet.paper) }
