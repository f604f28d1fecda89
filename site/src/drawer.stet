// Keeps the painter's sheet in the browser between visits.
//
// The drawer holds one sheet, which all tabs share. Only the tab that has the latest edition may
// write there, and not over another tab's painting until the painter has given that up.
import widgets/toasts
import ./device { KeptFiles }
import ./easel { Easel }
import ./editions

const key = "sheet"
const unread_key = "sheet.unread"

type Condition =
  | in_order
  // It holds bytes that aren't a sheet, though they may be one to another version of the page.
  | holds_unread(List<u8>)
  // It couldn't be read. There may be a painting in it, so this tab never writes there.
  | stuck

var condition = Condition.in_order

// Whether the last try at keeping this tab's sheet failed.
pub var is_refused = false

// Puts the kept sheet on the easel. Returns false if there's none to put there.
pub fn take_out(edit easel: Easel) -> Bool {
  // This is written after the sheet and read before it, so an old sheet can't pass for a newer one.
  kept_id = editions.kept_id()
  match await KeptFiles.read(key) {
    :found(contents) => {
      if easel.restore(contents) {
        if kept_id is some(id) { editions.resume(id) }
        return true
      }

      @condition = :holds_unread(contents)
    }
    :missing => return false
    else => @condition = :stuck
  }

  toasts.show("The sheet from your last visit couldn't be opened.", kind: :warning)
  false
}

pub type Finding = nothing_at_stake | needs_consent

// Looks afresh for another tab's painting that a change in this tab would replace.
pub fn look() -> Finding {
  editions.refresh()
  is_at_stake = editions.is_other_at_stake and @condition is not :stuck
  if is_at_stake { :needs_consent } else { :nothing_at_stake }
}

// Begins an edition for a sheet that the painter has changed. Returns false, and doesn't, if that
// needs consent. A stuck tab begins none either, so its sheet is refused here.
pub fn take_over() -> Bool {
  if look() == :needs_consent { return false }
  if @condition is :stuck { @is_refused = true } else { editions.begin() }
  true
}

pub action put_away(contents: List<u8>) {
  restart if running

  // Whatever led here, the drawer has just seen that no other tab's painting is in the way.
  claim before Storage.set_file(written, _) {
    written != key or last look() returned :nothing_at_stake
  }

  if not editions.is_own_latest() { return }
  if @condition is :holds_unread(unread) { await rescue(unread) }
  if look() == :needs_consent { return }
  is_kept = @condition is :in_order and await Storage.set_file(key, file_of(contents))
  if is_kept { editions.confirm() } else { editions.withdraw() }
  @is_refused = not is_kept
}

// Nothing is written over unread bytes until they've been copied aside.
fn rescue(unread: [u8]) {
  if await Storage.set_file(unread_key, file_of(unread)) { @condition = :in_order }
}

fn file_of(contents: [u8]) -> File { Files.from_bytes(key, "application/octet-stream", contents) }
