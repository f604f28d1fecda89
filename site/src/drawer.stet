// Keeps the painter's sheet in the browser between visits.
//
// The drawer holds one sheet. Each change that the painter makes, in any tab, begins a new edition
// of it, and only a tab that has the latest edition may write there. It can't begin one in place
// of another tab's until the painter has given that up.
import page
import widgets/toasts
import ./device { KeptFiles }
import ./easel { Easel }

const key = "sheet"
const unread_key = "sheet.unread"
const kept_edition_key = "sheet-edition"

// Tabs of an older build check this key too, so it keeps its name.
const latest_edition_key = "sheet-owner"

// A tab has none until it has restored a sheet, or been painted in. It's empty if there was no room
// to store its id or its sheet.
var edition: Text? = none

// If the drawer couldn't be read, there may be a painting in it that mustn't be written over.
var is_stuck = false

// Kept bytes that aren't a sheet, though they may be one to another version of the page. They're
// copied to `unread_key` before they're written over.
var unread: List<u8>? = none

// Whether the last try at keeping this tab's sheet failed.
pub var is_refused = false

// What the two editions' keys held when this tab opened, or last wrote to them.
var seen_kept = Storage.get(:local, kept_edition_key)
var seen_latest = Storage.get(:local, latest_edition_key)

// Whether another tab has put a sheet in the drawer since then, or is about to.
pub var is_replaced = false

// The editions of those sheets, and the ones that the painter has agreed to lose.
var others: List<Text> = []
var given_up: List<Text> = []

var was_ever_replaced = false

// A tab that's frozen doesn't hear of another's writes, so it looks again when it's shown.
task follow_other_tabs {
  loop {
    await Window.wait_for(["storage", "visibilitychange", "pageshow"])
    look_for_other_tabs()
  }
}

// Whether another tab has kept a sheet since this one opened, or is about to.
pub fn has_other_tab_kept() -> Bool {
  look_for_other_tabs()
  @was_ever_replaced
}

pub fn look_for_other_tabs() {
  (kept, latest) = (Storage.get(:local, kept_edition_key), Storage.get(:local, latest_edition_key))
  @others = []
  if kept != @seen_kept and kept is some(id) { @others.push(id) }
  if latest != @seen_latest and latest is some(id) { @others.push(id) }
  @is_replaced = kept != @seen_kept or not @others.is_empty()
  if @is_replaced { @was_ever_replaced = true }
}

// Whether keeping this tab's sheet would replace another tab's that the painter hasn't given up.
pub fn needs_consent() -> Bool {
  look_for_other_tabs()
  not @is_stuck and @others.any(id => not @given_up.has(id))
}

// Lets this tab's sheet replace the one that's kept now, but none that another tab keeps later.
// Returns false, and doesn't, if it's another tab's and the painter wasn't told so.
pub fn give_up_kept(was_told: Bool) -> Bool {
  look_for_other_tabs()
  if @is_replaced and not was_told { return false }
  @given_up = @others
  true
}

// Puts the kept sheet on the easel. Returns false if there's none to put there.
pub fn take_out(edit easel: Easel) -> Bool {
  // This is written after the sheet and read before it, so an old sheet can't pass for a newer one.
  kept_edition = Storage.get(:local, kept_edition_key)
  match await KeptFiles.read(key) {
    :found(contents) => {
      if easel.restore(contents) {
        @edition = kept_edition
        return true
      }

      @unread = contents
    }
    :missing => return false
    else => @is_stuck = true
  }

  toasts.show("The sheet from your last visit couldn't be opened.", kind: :warning)
  false
}

// Makes this tab's sheet the latest edition. Returns false, and doesn't, if that needs consent.
pub fn take_over() -> ignorable Bool {
  if needs_consent() { return false }
  if @is_stuck { @edition = page.uuid() } else { announce(page.uuid()) }
  true
}

fn announce(id: Str?) {
  @seen_latest = store_id(latest_edition_key, id)
  @edition = @seen_latest else ""
}

// Returns what the key now holds. If there's no room for the new id, the old one still has to go.
fn store_id(id_key: Str, id: Str?) -> Text? {
  if Storage.set(:local, id_key, id) { return id }
  _ = Storage.set(:local, id_key, none)
  none
}

fn is_latest(id: Str) -> Bool { id == (Storage.get(:local, latest_edition_key) else "") }

pub action put_away(contents: List<u8>) {
  restart if running

  // Whatever led here, the drawer has just seen that no other tab's painting is in the way.
  claim before Storage.set_file(written, _) {
    written != key or last needs_consent() returned false
  }

  mine = @edition else return

  // A stuck tab never takes over, but its painter still has to be told.
  if not @is_stuck and not is_latest(mine) { return }
  if @unread is some(unread) and await Storage.set_file(unread_key, file_of(unread)) {
    @unread = none
  }

  if needs_consent() { return }
  is_kept = not @is_stuck and @unread is none and await Storage.set_file(key, file_of(contents))
  if is_kept and is_latest(mine) { tell_other_tabs() }

  // Other tabs mustn't go on expecting an edition that never reached the drawer.
  if not is_kept and is_latest(mine) and mine != @seen_kept { announce(none) }
  @is_refused = not is_kept
}

fn tell_other_tabs() {
  // They can only tell this sheet from theirs by its id, for which there may be room by now.
  if @edition == "" { take_over() }
  @seen_kept = store_id(kept_edition_key, if @edition == "" { none } else { @edition })
  look_for_other_tabs()
}

fn file_of(contents: [u8]) -> File { Files.from_bytes(key, "application/octet-stream", contents) }
