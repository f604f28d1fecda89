// Tells the painter that their sheet isn't the kept one, for as long as that's so.
import ./drawer
import ./editions
import ./studio

pub view Warning() {
  if drawer.is_refused {
    <p class="alert warning" role="alert">
      "This browser can't keep your sheet, so save a picture before you go."
    </p>
  } else if editions.is_replaced and studio.report.has_painting {
    <p class="alert warning" role="alert">
      "Your sheet is no longer the kept one. Another tab's has replaced it, so save a picture before you go."
    </p>
  }
}
