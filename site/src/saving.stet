// Saves the sheet as a picture, just as it looks at this moment.
import browser
import widgets/toasts
import ./canvas { png_of }
import ./picture { Picture }

pub action save(colors: Picture, grain: Picture, is_wet: Bool) {
  skip if running

  png = await png_of(colors, grain) else {
    toasts.show("This browser couldn't make the picture.", kind: :error)
    return
  }

  Files.download(File([png], "ink-on-wet-paper.png", type: "image/png"))
  if is_wet {
    toasts.show("Saved with its wet patches. Dry the sheet first for a cleaner picture.")
  } else {
    toasts.show("Saved.", kind: :success)
  }
}
