// Tells this tab's sheet from another tab's, by two ids in local storage.
//
// Each change that the painter makes, in any tab, begins a new edition of the kept sheet. The tab
// stores its id as the *latest* before it writes the sheet, and as the *kept* one afterward. So the
// other tabs know of a sheet even while it's being written.
import page

const kept_key = "sheet-edition"

// Tabs of an older build check this key too, so it keeps its name.
const latest_key = "sheet-owner"

data Ids { kept: Text?, latest: Text? }

// A tab is `untouched` until it has restored a sheet that has an id, or been painted in. Its
// edition is `nameless` if there was no room to store the id, or the sheet.
type Edition = untouched | named(id: Text) | nameless

// Whether another tab's sheet is in the drawer, or on its way there. It's `there` with no ids if
// the kept id has only been removed, which is also what clearing the site's data does.
type OtherSheet = not_yet | there(ids: List<Text>) | gone

var edition = Edition.untouched

// What the keys held when this tab opened, or last wrote to them. Anything else is another tab's.
var seen = stored_ids()

// Only `refresh` changes this, so call that before acting on the live values below.
var other_sheet = OtherSheet.not_yet

// The other tabs' editions that the painter has agreed to lose.
var given_up: List<Text> = []

pub live is_replaced = @other_sheet is :there(_)

pub live was_ever_replaced = @other_sheet is not :not_yet

// Whether writing this tab's sheet would replace another tab's that the painter hasn't given up.
pub live is_other_at_stake = @other_sheet is :there(ids) and ids.any(id => not @given_up.has(id))

// A tab that's frozen doesn't hear of another's writes, so it looks again when it's shown.
task follow_other_tabs {
  loop {
    await Window.wait_for(["storage", "visibilitychange", "pageshow"])
    refresh()
  }
}

pub fn refresh() {
  now = stored_ids()
  var ids = List<Text>()
  if now.kept != @seen.kept and now.kept is some(id) { ids.push(id) }
  if now.latest != @seen.latest and now.latest is some(id) { ids.push(id) }
  if now.kept != @seen.kept or not ids.is_empty() {
    @other_sheet = :there(ids)
  } else if @is_replaced {
    @other_sheet = :gone
  }
}

// Lets this tab's sheet replace the one that's kept now, but none that another tab keeps later.
// Returns false, and doesn't, if it's another tab's and the painter wasn't told so.
pub fn give_up_kept(was_told: Bool) -> Bool {
  refresh()
  if @is_replaced and not was_told { return false }
  @given_up = if @other_sheet is :there(ids) { ids } else { [] }
  true
}

pub fn kept_id() -> Text? { Storage.get(:local, kept_key) }

// Carries on an edition that this tab has restored.
pub fn resume(id: Str) { @edition = :named(id) }

// Makes this tab's sheet the latest edition.
pub fn begin() { announce(page.uuid()) }

// Whether this tab has an edition, and no other has been begun since.
pub fn is_own_latest() -> Bool {
  match @edition {
    :untouched => false
    :named(id) => stored_ids().latest == id
    :nameless => stored_ids().latest is none
  }
}

// Tells the other tabs that this one's edition has reached the drawer.
pub fn confirm() {
  if not is_own_latest() { return }

  // They can only tell this sheet from theirs by its id, for which there may be room by now.
  if @edition is :nameless {
    refresh()
    if not @is_other_at_stake { begin() }
  }

  @seen.kept = store_id(kept_key, if @edition is :named(id) { id } else { none })
  refresh()
}

// Other tabs mustn't go on expecting an edition that never reached the drawer.
pub fn withdraw() {
  if is_own_latest() and @edition is :named(id) and id != @seen.kept { announce(none) }
}

fn announce(id: Str?) {
  @seen.latest = store_id(latest_key, id)
  @edition = if @seen.latest is some(stored) { :named(stored) } else { :nameless }
}

fn stored_ids() -> Ids {
  Ids { kept: kept_id(), latest: Storage.get(:local, latest_key) }
}

// Returns what the key now holds. If there's no room for the new id, the old one still has to go.
fn store_id(key: Str, id: Str?) -> Text? {
  if Storage.set(:local, key, id) { return id }
  _ = Storage.set(:local, key, none)
  none
}
