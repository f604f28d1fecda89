// How strong a coat of Wash is, how wet, and whether it's graded.
import browser
import ./kit
import ./wash { Wash }

pub view WashControls() {
  <section class="wash-controls" aria-label="Wash settings" on.mount={scroll_panel_to_top(element)}>
    <div class="strength">
      "Strength"
      <input
        type="range"
        aria-label="Strength"
        min="1"
        max="9"
        value={Int(kit.wash.strength)}
        on.input={kit.set_wash(Wash { ..kit.wash, strength: value.clamp(1, 9) })}
      />
      <span class="figure">"{kit.wash.strength}"</span>
    </div>
    <div class="segmented" role="group" aria-label="Wet or Damp">
      for is_damp in [false, true] {
        <button
          aria-pressed={kit.wash.is_damp == is_damp}
          on.click={kit.set_wash(Wash { ..kit.wash, is_damp })}
        >
          if is_damp { "Damp" } else { "Wet" }
        </button>
      }
    </div>
    <label>
      <input
        type="checkbox"
        role="switch"
        checked={kit.wash.is_graded}
        on.change={kit.set_wash(Wash { ..kit.wash, is_graded: checked })}
      />
      "Graded"
    </label>
  </section>
}

// In a short window the side panel may have been scrolled past their place.
fn scroll_panel_to_top(controls: HTMLElement) {
  if controls.parent_element is some(panel) { panel.scroll_top = 0.0 }
}
