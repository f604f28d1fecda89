// Asks the painter before the kept painting is replaced, and says what Undo can bring back.
//
// Whether a change needs their consent is checked at three moments:
//
// - `studio.begin_change` checks as a tool or a button is pressed, so that what raises the
//   question leaves no mark.
// - `studio.bring_back` checks for Undo and Redo at the next frame, since only then is it known
//   that there's something to bring back.
// - The drawer checks again whenever `keeper` gives it the sheet, since another tab may have kept
//   one in the middle of a stroke. It never asks. The sheet stays unkept, and the next change asks.
//
// The first two are there to ask in good time, and the last is what makes the other painting safe.
import widgets/dialog
import ./editions

const no_way_back = "It was painted in another tab, so Undo here won't bring it back."

// What New sheet's dialog says, which is all the asking that a new sheet gets.
pub live cost_of_new_sheet: Text = if editions.is_replaced {
  "The new sheet replaces the kept painting. {no_way_back}"
} else {
  "The new sheet replaces the kept one, and Undo brings that back only during this visit."
}

live cost_of_joining: Text = if editions.is_replaced {
  "The kept painting will be replaced by the lesson's sheet. {no_way_back}"
} else {
  "The kept painting will be replaced by the lesson's sheet. Undo brings it back only during this visit."
}

const cost_of_replacing = "The kept painting was painted in another tab, and this tab's sheet would replace it. Undo won't bring that painting back. If you keep it, reloading this page shows it."

// Returns whether the painter agrees. If the words go stale, it asks again in new ones.
pub fn ask_to_join() -> Bool {
  loop {
    return await ask("Join this lesson?", @cost_of_joining, "my painting") else continue
  }
}

// Returns whether the painter agrees. If the words go stale, there's nothing left to ask.
pub fn ask_to_replace() -> Bool {
  await ask("Replace another tab's painting?", cost_of_replacing, "that painting") == true
}

// Asks the painter to give up the kept painting. The words depend on whose it is, so if that
// changes before they've answered, the question goes and this gives none.
fn ask(title: Text, detail: Text, painting: Text) -> Bool? {
  was_replaced = editions.is_replaced
  answer = await race(
    () => some(
      await dialog.confirm(
        title,
        detail: detail,
        accept: "Replace {painting}",
        decline: "Keep {painting}",
        is_destructive: true,
      )
    ),
    () => {
      await until editions.is_replaced != was_replaced
      none
    },
  )
  if answer == true and not editions.give_up_kept(was_told: was_replaced) { none } else { answer }
}
