// Keeps the painter's sheet in the browser between visits.
//
// The drawer holds one sheet. Each change that the painter makes, in any tab, begins a new edition
// of it, and only a tab that has the latest edition may write there.
import page
import widgets/toasts
import ./device { KeptFiles }
import ./easel { Easel }

const key = "sheet"
const unread_key = "sheet.unread"
const kept_edition_key = "sheet-edition"

// Tabs of an older build check this key too, so it keeps its name.
const latest_edition_key = "sheet-owner"

// A tab has none until it has restored a sheet, or been painted in. It's empty if there was no room
// to store its id.
var edition: Text? = none

// If the drawer couldn't be read, there may be a painting in it that mustn't be written over.
var is_stuck = false

// Kept bytes that aren't a sheet, though they may be one to another version of the page. They're
// copied to `unread_key` before they're written over.
var unread: List<u8>? = none

// Whether the last try at keeping this tab's sheet failed.
pub var is_refused = false

// What the two editions' keys held when this tab opened, or last wrote to them.
var seen_kept = Storage.get(:local, kept_edition_key)
var seen_latest = Storage.get(:local, latest_edition_key)

// Whether the sheet in the drawer is one that another tab has put there since then.
pub var is_replaced = false

var was_ever_replaced = false

// A tab that's frozen doesn't hear of another's writes, so it looks again when it's shown.
task follow_other_tabs {
  loop {
    await Window.wait_for(["storage", "visibilitychange", "pageshow"])
    look_for_other_tabs()
  }
}

// Whether another tab has kept a sheet since this one opened, or is about to.
pub fn has_other_tab_kept() -> Bool {
  look_for_other_tabs()
  @was_ever_replaced
}

pub fn look_for_other_tabs() {
  latest = Storage.get(:local, latest_edition_key)
  @is_replaced = Storage.get(:local, kept_edition_key) != @seen_kept
  if @is_replaced or (latest is not none and latest != @seen_latest) { @was_ever_replaced = true }
}

// Puts the kept sheet on the easel. Returns false if there's none to put there.
pub fn take_out(edit easel: Easel) -> Bool {
  // This is written after the sheet and read before it, so an old sheet can't pass for a newer one.
  kept_edition = Storage.get(:local, kept_edition_key)
  match await KeptFiles.read(key) {
    :found(contents) => {
      if easel.restore(contents) {
        @edition = kept_edition
        return true
      }

      @unread = contents
    }
    :missing => return false
    else => @is_stuck = true
  }

  toasts.show("The sheet from your last visit couldn't be opened.", kind: :warning)
  false
}

// Makes this tab's sheet the latest edition.
pub fn take_over() {
  look_for_other_tabs()
  @edition = page.uuid()
  if @is_stuck { return }
  @seen_latest = store_id(latest_edition_key, @edition)
  @edition = @seen_latest else ""
}

// Returns what the key now holds. If there's no room for the new id, the old one still has to go.
fn store_id(id_key: Str, id: Str?) -> Text? {
  if Storage.set(:local, id_key, id) { return id }
  _ = Storage.set(:local, id_key, none)
  none
}

fn is_latest(id: Str) -> Bool { id == (Storage.get(:local, latest_edition_key) else "") }

pub action put_away(contents: List<u8>) {
  restart if running

  mine = @edition else return

  // A stuck tab never takes over, but its painter still has to be told.
  if not @is_stuck and not is_latest(mine) { return }
  if @unread is some(unread) and await Storage.set_file(unread_key, file_of(unread)) {
    @unread = none
  }

  is_kept = not @is_stuck and @unread is none and await Storage.set_file(key, file_of(contents))
  if is_kept and is_latest(mine) { tell_other_tabs() }
  @is_refused = not is_kept
}

fn tell_other_tabs() {
  // They can only tell this sheet from theirs by its id, for which there may be room by now.
  if @edition == "" { take_over() }
  @seen_kept = store_id(kept_edition_key, if @edition == "" { none } else { @edition })
  @is_replaced = false
}

fn file_of(contents: [u8]) -> File { Files.from_bytes(key, "application/octet-stream", contents) }
