// Saves the sheet as a picture, just as it looks at this moment.
import browser
import widgets/toasts
import ./studio

pub action save_picture() {
  skip if running

  canvas = document.element("canvas#sheet")
  is_wet = studio.report.wet_cells > 0
  png = await canvas.blob("image/png") else {
    toasts.show("This browser couldn't make the picture.", kind: :error)
    return
  }

  Files.download(File([png], "ink-on-wet-paper.png", type: "image/png"))
  if is_wet {
    toasts.show("Saved with its wet patches. Dry the sheet first for a cleaner picture.")
  } else {
    toasts.show("Saved.", kind: :success)
  }
}
