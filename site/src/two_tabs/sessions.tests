// Whatever the painter does, and in whichever tab, the browser has to keep the right sheet.
import random
import test_tabs { BrowserTab, css }
import ../dye { Dye }
import ../painter {
  glance, kept_counts, open_scrap, open_studio, paint, tally, the_sheet, watch_lesson,
}

with test_tabs

type Step =
  | draw
  | undo
  | undo_once_too_often
  | redo
  | watch
  | watch_with_finger_down
  | decline
  | leave
  | new_sheet
  | reload

// A sheet is known by its counts of dye, which time doesn't change.
type Counts = List<Text>

// The painter's own sheets in one tab, from the oldest. A lesson isn't one until they join in.
data Visit {
  sheets: List<Counts>,
  at: Int = 0,
  is_watching: Bool = false,
  has_other_kept: Bool = false,
  is_replaced: Bool = false,
}

fn Visit.add(edit self, take sheet: Counts) {
  @at += 1
  @sheets.truncate(@at)
  @sheets.push(sheet)
  @is_watching = false
}

fn blank() -> Counts { Dye.all.map(dye => "{dye.label} 0 0") }

fn Visit.is_asked_to_join(self) -> Bool { @sheets[@at] != blank() or @has_other_kept }

fn Visit.allows(self, step: Step) -> Bool {
  match step {
    :undo => @is_watching or @at > 0
    :undo_once_too_often => @is_watching and @at == 0
    :redo => not @is_watching and @at < @sheets.size - 1
    :leave => @is_watching
    :decline => @is_watching and @is_asked_to_join()
    else => true
  }
}

// Takes the step in the tab and in the account. Returns whether the tab's sheet should be kept.
fn Visit.follow(edit self, step: Step, tab: BrowserTab, edit rng: random.Rng) -> Bool {
  if @is_replaced and not @is_watching and step is :draw | :undo | :redo | :watch_with_finger_down {
    tab.click(if step == :undo { "Undo" } else if step == :redo { "Redo" } else { the_sheet() })
    glance()
    is_agreed = rng.below(2) == 0
    tab.click(if is_agreed { "Replace that painting" } else { "Keep that painting" })
    return is_agreed
  }

  if @is_watching and step is :draw | :watch_with_finger_down {
    if @is_asked_to_join() {
      for target in [the_sheet(), "Replace my painting"] { tab.click(target) }
      glance()
    }

    @add(tally(tab))
  }

  match step {
    :draw => {
      paint(tab, "Ink", [(rng.between(100, 500), rng.between(100, 320))])
      @add(tally(tab))
    }
    :undo if not @is_watching => {
      tab.click("Undo")
      @at -= 1
    }
    :undo | :leave => {
      if step == :leave { tab.click("Use your own sheet") } else { tab.press("ctrl+z") }
      @is_watching = false
      return false
    }
    :undo_once_too_often => {
      tab.double_click("Undo")
      @is_watching = false
      return false
    }
    :decline => {
      for target in [the_sheet(), "Keep my painting"] { tab.click(target) }
      return false
    }
    :redo => {
      tab.click("Redo")
      @at += 1
    }
    :watch => {
      @watch(tab)
      return false
    }
    :watch_with_finger_down => {
      tab.click("Hair dryer")
      tab.finger_down(the_sheet(), 20.0, 100.0)
      @add(tally(tab))
      @watch(tab)
      tab.finger_up()
    }
    :new_sheet => {
      for button in ["New sheet", "Start this sheet"] { tab.click(button) }
      @add(blank())
    }
    :reload => {
      self = Visit { sheets: [kept_counts(tab)] }
      tab.reload()
      return false
    }
  }

  true
}

fn Visit.watch(edit self, tab: BrowserTab) {
  watch_lesson(tab, "Water on ink")
  @is_watching = true
}

test "the browser keeps the last sheet that the painter chose to keep, and a lesson leaves no trace" {
  set_time_limit(10m)
  var rng = random.new(each(1, 2))
  tabs = [open_scrap(), open_studio()]
  var kept = kept_counts(tabs[0])
  var visits = List.filled(2, Visit { sheets: [kept] })
  for _ in 0..40 {
    which = rng.below(2)
    tab = tabs[which]
    edit visit = visits[which]
    steps = Step.all.filter(step => visit.allows(step))
    is_changed = visit.follow(steps[rng.below(steps.size)], tab, edit rng)
    if is_changed { kept = visit.sheets[visit.at] }
    glance()
    expect kept_counts(tab) == kept and tab.count(css("dialog")) == 0
    expect tab.is_visible("Use your own sheet") == visit.is_watching
    expect visit.is_watching or tally(tab) == visit.sheets[visit.at]
    expect tab.is_disabled("Undo") != visit.allows(:undo)
    expect tab.is_disabled("Redo") != visit.allows(:redo)
    if is_changed {
      visit.is_replaced = false
      visits[1 - which] = Visit { ..visits[1 - which], has_other_kept: true, is_replaced: true }
    }

    for i, each_visit in visits {
      is_warned = each_visit.is_replaced and each_visit.sheets[each_visit.at] != blank()
      expect tabs[i].count(css(".alert")) == Int(is_warned)
    }
  }
}
