// Keeps the painter's sheet in the browser between visits.
//
// The drawer holds one sheet. Each change that the painter makes, in any tab, begins a new edition
// of it, and only a tab that has the latest edition may write there.
import page
import widgets/toasts
import ./device { KeptFiles }
import ./easel { Easel }

const key = "sheet"
const unread_key = "sheet.unread"
const kept_edition_key = "sheet-edition"

// Tabs of an older build check this key too, so it keeps its name.
const latest_edition_key = "sheet-owner"

// A tab has none until it has restored a sheet, or been painted in. It's empty if there was no room
// to store its id.
var edition: Text? = none

// If the drawer couldn't be read, there may be a painting in it that mustn't be written over.
var is_stuck = false

// Kept bytes that aren't a sheet, though they may be one to another version of the page. They're
// copied to `unread_key` before they're written over.
var unread: List<u8>? = none

var has_warned = false

// Puts the kept sheet on the easel. Returns false if there's none to put there.
pub fn take_out(edit easel: Easel) -> Bool {
  // This is written after the sheet and read before it, so an old sheet can't pass for a newer one.
  kept_edition = Storage.get(:local, kept_edition_key)
  match await KeptFiles.read(key) {
    :found(contents) => {
      if easel.restore(contents) {
        @edition = kept_edition
        return true
      }

      @unread = contents
    }
    :missing => return false
    else => @is_stuck = true
  }

  toasts.show("The sheet from your last visit couldn't be opened.", kind: :warning)
  false
}

// Makes this tab's sheet the latest edition.
pub fn take_over() {
  @edition = page.uuid()
  if @is_stuck or Storage.set(:local, latest_edition_key, @edition) { return }

  // If there's no room for the new edition's id, the old one still has to go.
  _ = Storage.set(:local, latest_edition_key, none)
  @edition = ""
}

pub action put_away(contents: List<u8>) {
  restart if running

  mine = @edition else return

  // A stuck tab never takes over, but its painter still has to be told.
  if not @is_stuck and mine != (Storage.get(:local, latest_edition_key) else "") { return }
  if @unread is some(unread) and await Storage.set_file(unread_key, file_of(unread)) {
    @unread = none
  }

  is_kept = not @is_stuck and @unread is none and await Storage.set_file(key, file_of(contents))
  if is_kept and not mine.is_empty() { _ = Storage.set(:local, kept_edition_key, mine) }
  if not is_kept and not @has_warned {
    toasts.show(
      "This browser can't keep your sheet, so save a picture before you go.",
      kind: :warning,
    )
  }

  @has_warned = not is_kept
}

fn file_of(contents: [u8]) -> File { Files.from_bytes(key, "application/octet-stream", contents) }
