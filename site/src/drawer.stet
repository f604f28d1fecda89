// Keeps the painter's sheet in the browser between visits.
import page
import widgets/toasts
import ./device { KeptFiles }

const key = "sheet"
const owner_key = "sheet-owner"

var tab_id = page.uuid()
var was_painted_in = false

// If the drawer couldn't be read, there may be a painting in it that mustn't be written over.
var is_stuck = false

var has_warned = false

pub fn take_out() -> List<u8>? {
  match await KeptFiles.read(key) {
    :found(contents) => return contents
    :missing => {}
    else => @is_stuck = true
  }

  none
}

// The drawer holds one sheet, which is that of the tab that was painted in last.
pub fn take_over() {
  @was_painted_in = true
  if @is_stuck { return }

  // If there's no room for this tab's id, the old one still has to go.
  if not Storage.set(:local, owner_key, @tab_id) { _ = Storage.set(:local, owner_key, none) }
}

pub action put_away(contents: List<u8>) {
  restart if running

  if not @was_painted_in { return }

  // A stuck tab never takes over, but its painter still has to be told.
  if not @is_stuck and Storage.get(:local, owner_key) is some(owner) and owner != @tab_id { return }
  file = Files.from_bytes(key, "application/octet-stream", contents)
  is_kept = not @is_stuck and await Storage.set_file(key, file)
  if not is_kept and not @has_warned {
    toasts.show(
      "This browser can't keep your sheet, so save a picture before you go.",
      kind: :warning,
    )
  }

  @has_warned = not is_kept
}
