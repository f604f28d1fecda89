// Every way in which the painter can change a sheet, for the tests that have to try them all.
import test_tabs { BrowserTab }
import ./painter { glance, paint, the_sheet }

// Undo leaves a lesson and Redo does nothing in one. New sheet asks in a dialog of its own.
pub table Way | joins_lesson: Bool | raises_question: Bool {
  pointer     | true               | true
  finger      | true               | true
  space_bar   | true               | true
  soak_button | true               | true
  soak_key    | true               | true
  dry_button  | true               | true
  dry_key     | true               | true
  undo_button | false              | true
  undo_key    | false              | true
  redo_button | false              | true
  redo_key    | false              | true
  new_sheet   | false              | false
}

// Leaves something to dry, to undo and to redo, in a place that's different for each way.
pub fn prepare_for(tab: BrowserTab, way: Way) {
  for y in [100, 300] { paint(tab, "Ink", [(40 + Int(way) * 40, y)]) }
  tab.click("Undo")
  glance()
}

pub fn try_way(tab: BrowserTab, way: Way) {
  take_steps(tab, way)
  glance()
}

// No frame passes, and a way that uses the tool holds it down until `end_way`.
pub fn begin_way(tab: BrowserTab, way: Way) {
  match way {
    :pointer => {
      tab.hover(the_sheet())
      tab.pointer_down()
    }
    :finger => tab.finger_down(the_sheet(), 20.0, 300.0)
    :space_bar => {
      tab.focus(the_sheet())
      tab.key_down("space")
    }
    else => take_steps(tab, way)
  }
}

pub fn end_way(tab: BrowserTab, way: Way) {
  match way {
    :pointer => tab.pointer_up()
    :finger => tab.finger_up()
    :space_bar => tab.key_up("space")
    else => {}
  }
}

fn take_steps(tab: BrowserTab, way: Way) {
  match way {
    :pointer => tab.click(the_sheet())
    :finger => tab.tap(the_sheet())
    :space_bar => tab.press_in(the_sheet(), "space")
    :soak_button => tab.click("Wet it all")
    :soak_key => tab.press("a")
    :dry_button => tab.click("Dry it now")
    :dry_key => tab.press("d")
    :undo_button => tab.click("Undo")
    :undo_key => tab.press("ctrl+z")
    :redo_button => tab.click("Redo")
    :redo_key => tab.press("ctrl+shift+z")
    :new_sheet => for button in ["New sheet", "Start this sheet"] { tab.click(button) }
  }
}
