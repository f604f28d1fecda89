// How much of the sheet is wet, and the buttons that wet or dry all of it.
import icons { Icon }
import ./studio

pub view Wetness() {
  live percent = studio.report.wet_percent()

  <div class="wetness" role="group" aria-label="The whole sheet">
    <button on.click={studio.begin_change(:soak)}><Icon name={icons.droplets}/>"Wet it all"</button>
    <span id="wetness">
      if @percent == 0 { "Dry" } else { "{@percent}% wet" }
    </span>
    <button disabled={@percent == 0} on.click={studio.begin_change(:dry)}>
      <Icon name={icons.wind}/>
      "Dry it now"
    </button>
  </div>
}
