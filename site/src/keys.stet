// The keyboard shortcuts, and the popover that lists them.
import icons { Icon }
import widgets/menus
import widgets/shortcuts { Command }
import ./kit
import ./studio
import ./tool { Tool }

type Shortcut = pick(Tool) | resize(by: Int) | mirror | soak | dry | undo | redo | save

const commands: List<Command<Shortcut>> = [
  Command { id: :pick(:water), label: "Water", keys: "w" },
  Command { id: :pick(:ink), label: "Ink", keys: "i" },
  Command { id: :pick(:wash), label: "Wash", keys: "s" },
  Command { id: :pick(:wax), label: "Wax", keys: "x" },
  Command { id: :pick(:blotter), label: "Blotter", keys: "b" },
  Command { id: :pick(:dryer), label: "Hair dryer", keys: "h" },
  Command { id: :resize(-1), label: "Smaller", keys: "[" },
  Command { id: :resize(1), label: "Larger", keys: "]" },
  Command { id: :mirror, label: "Mirror", keys: "m" },
  Command { id: :soak, label: "Wet it all", keys: "a" },
  Command { id: :dry, label: "Dry it now", keys: "d" },
  Command { id: :undo, label: "Undo", keys: "mod+z" },
  Command { id: :redo, label: "Redo", keys: "mod+shift+z" },
  Command { id: :save, label: "Save picture", keys: "mod+s" },
]

var listener = shortcuts.Listener()

pub fn hear(event: KeyEvent) {
  shortcut = @listener.press(event, commands) else return

  // A key that's held down mustn't flicker a switch, or fill the history or the folder of
  // downloads.
  if event.repeat and shortcut is :mirror | :soak | :dry | :save { return }
  match shortcut {
    :pick(tool) => kit.pick_tool(tool)
    :resize(by) => kit.resize(kit.grip.size + by)
    :mirror => kit.switch_mirror()
    :soak => studio.begin_change(:soak)
    :dry => if studio.report.wet_cells > 0 { studio.begin_change(:dry) }
    :undo => if studio.report.can_undo { studio.undo() }
    :redo => if studio.report.can_redo { studio.redo() }
    :save => studio.save_picture()
  }
}

pub view KeyHelp() {
  <menus.Popover class="ghost icon key-help" aria-label="Keys" data-tip="Keys" popup_label="Keys">
    view label() { <Icon name={icons.keyboard}/> }
    <shortcuts.Sheet commands={commands}/>
    <p class="muted">
      "On the sheet, the arrow keys move the tool, and Space holds it down. Shift takes small steps."
    </p>
  </menus.Popover>
}
